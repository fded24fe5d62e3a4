// A made-up grocer, whose products are picked without regard to one another. The only real ties are
// between some products and their companions.

import random
import together { Recommender }

// A companion joins this percentage of the orders that have drawn its product.
pub data Ties { companion_of: Map<Int, Int>, percent: Int }

// The companion of product k is the item -k, which is in no other order.
pub fn own_companions(products: [Int]) -> Ties {
  Ties { companion_of: Map.of(products, product => (product, -product)), percent: 25 }
}

// The companions are the best sellers 2 to 6, which are also drawn like any other product.
pub fn best_selling_companions(products: [Int]) -> Ties {
  Ties { companion_of: Map.of(products, product => (product, 2 + product / 5 % 5)), percent: 60 }
}

// The companions are the lesser best sellers 7 to 11, and join fewer orders.
pub fn weak_companions(products: [Int]) -> Ties {
  Ties { companion_of: Map.of(products, product => (product, 7 + product / 5 % 5)), percent: 25 }
}

// The companion of product k is product k + 1, which is about as popular.
pub fn neighboring_companions(products: [Int]) -> Ties {
  Ties { companion_of: Map.of(products, product => (product, product + 1)), percent: 50 }
}

// The products are numbered from 1, and a draw picks product k with a chance in proportion to 1/k.
pub type Grocer { rng: random.Rng, running_weights: List<F64>, ties: Ties }

pub fn Grocer.new(seed: Int, products: Size, take ties: Ties) -> Grocer {
  var running_weights = List<F64>(), total = 0.0
  for product in 1..=products {
    total += 1.0 / F64(product)
    running_weights.push(total)
  }

  Grocer { rng: random.new(seed), running_weights, ties }
}

// An item that says nothing about an order but that it's large.
pub const crate = 0

// Each order has one of these numbers of draws. One of at least `crate_from` items takes a crate.
pub fn Grocer.shop(
  edit self,
  orders: Size,
  sizes: [Int],
  crate_from: Int? = none,
) -> Recommender<Int> {
  var shop = Recommender<Int>.new()
  for _ in 0..orders {
    size = sizes[@rng.below(sizes.size)]
    var order = @order(size)
    if crate_from is some(least) and Set.of(order).size >= least { order.push(crate) }
    shop.add(order)
  }

  shop
}

pub fn Grocer.order(edit self, draws: Int) -> List<Int> {
  products = @draw(draws)
  products + @companions(products).filter(_ => @rng.below(100) < @ties.percent)
}

// A cart is drawn like an order, but no companion joins it. At least one product in it has one.
pub fn Grocer.cart(edit self, draws: Size) -> List<Int> {
  loop {
    cart = @draw(draws)
    if not @companions(cart).is_empty() { return cart }
  }
}

pub fn Grocer.companions(self, products: [Int]) -> List<Int> {
  products.filter_map(product => @ties.companion_of.get(product))
}

fn Grocer.draw(edit self, draws: Int) -> List<Int> {
  var products = Set<Int>()
  for _ in 0..draws {
    point = @rng.float() * @running_weights[@running_weights.size - 1]
    products.add(1 + @running_weights.partition_point(weight => weight < point))
  }

  products.keys()
}
