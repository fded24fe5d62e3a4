// Laws about several calls. This file is only here for its proofs, and users can't import it.

import ./together { Recommender }

// A basket that was just added can be removed, and that puts every count back as it was.
pub fn add_then_remove(edit shop: Recommender<Int>, basket: [Int]) {
  claim succeeds
  claim every first: Int, second: Int {
    shop.counts(first, second) == (old shop).counts(first, second)
  }

  shop.add(basket)
  shop.remove(basket)
}

// An item that everyone takes is never suggested.
pub proof fn staples_are_left_out(shop: Recommender<Int>, basket: [Int], limit: Size) {
  claim every suggestion in shop.recommend(basket, limit) {
    shop.count(suggestion.item) < shop.basket_count()
  } by {
    together.counts_are_consistent(shop, suggestion.supports[0].item, suggestion.item)
  }
}

// Nothing else calls `similarity` on Ints, so its claim is proved here.
pub fn similarity_of(shop: Recommender<Int>, first: Int, second: Int) -> F64 {
  shop.similarity(first, second)
}
