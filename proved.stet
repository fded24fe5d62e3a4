// Laws about several calls. This file is only here for its proofs, and users can't import it.

import ./together { Recommender }

// A basket that was just added can be removed, and that puts every count back as it was.
pub fn add_then_remove(edit shop: Recommender<Int>, basket: [Int]) {
  claim succeeds
  claim every first: Int, second: Int {
    shop.counts(first, second) == (old shop).counts(first, second)
  }

  shop.add(basket)
  shop.remove(basket)
}
