// Laws about several calls. This file is only here for its proofs, and users can't import it.

import ./together { Recommender }

// Removing a basket puts every count back as it was before the basket was added.
pub fn add_then_remove(edit shop: Recommender<Int>, basket: [Int]) {
  claim if succeeds {
    every first: Int, second: Int {
      shop.counts(first, second) == (old shop).counts(first, second)
    }
  }

  shop.add(basket)
  shop.remove(basket)
}
