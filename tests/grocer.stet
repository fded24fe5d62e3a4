// A made-up grocer, whose products are picked without regard to one another. The only real ties are
// between some products and their companions.

import random
import together { Recommender }

// The products are numbered from 1, and a draw picks product k with a chance in proportion to 1/k.
// The companion of product k is the item -k.
pub type Grocer { rng: random.Rng, running_weights: List<F64>, accompanied: Set<Int> }

pub fn Grocer.new(seed: Int, products: Size, accompanied: [Int]) -> Grocer {
  var running_weights = List<F64>(), total = 0.0
  for product in 1..=products {
    total += 1.0 / F64(product)
    running_weights.push(total)
  }

  Grocer { rng: random.new(seed), running_weights, accompanied: Set.of(accompanied) }
}

// Each order has one of these numbers of draws. A companion joins its product one time in four.
pub fn Grocer.shop(edit self, orders: Size, sizes: [Int]) -> Recommender<Int> {
  var shop = Recommender<Int>.new()
  for _ in 0..orders {
    size = sizes[@rng.below(sizes.size)]
    products = @draw(size)
    companions = @companions(products).filter(_ => @rng.below(4) == 0)
    shop.add(products + companions)
  }

  shop
}

// A cart holds no companions, and at least one product that has one.
pub fn Grocer.cart(edit self, draws: Size) -> List<Int> {
  loop {
    cart = @draw(draws)
    if not @companions(cart).is_empty() { return cart }
  }
}

pub fn Grocer.companions(self, products: [Int]) -> List<Int> {
  products.filter(product => @accompanied.has(product)).map(product => -product)
}

fn Grocer.draw(edit self, draws: Int) -> List<Int> {
  var products = Set<Int>()
  for _ in 0..draws {
    point = @rng.float() * @running_weights[@running_weights.size - 1]
    products.add(1 + @running_weights.partition_point(weight => weight < point))
  }

  products.keys()
}
