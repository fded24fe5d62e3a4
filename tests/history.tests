// The same baskets give the same answers, whatever was added and removed along the way.

import random
import together { Recommender, Settings }

const products = 400

// A few products that are near one another, and a best seller. Many are rare enough to leave the
// shop and come back, and to tie.
fn order(edit rng: random.Rng) -> List<Text> {
  aisle = rng.below(products - 8)
  var numbers = List.filled_by(rng.below(7), _ => aisle + rng.below(8))
  numbers.push(rng.below(5))
  numbers.map(number => "product {number}")
}

// The shop fills up and nearly empties, so that its ids go to other items, and then fills again.
// Returns the baskets that it's left with.
fn churn(edit shop: Recommender<Text>, edit rng: random.Rng) -> List<List<Text>> {
  var held = List<List<Text>>()
  for (added, kept) in [(500, 20), (500, 300)] {
    for _ in 0..added {
      basket = order(edit rng)
      shop.add(basket)
      held.push(basket)
    }

    rng.shuffle(edit held)
    for basket in held.split_off(kept) { shop.remove(basket.reversed()) }
  }

  held
}

test "a shop with a long history answers as a new one with its baskets does" {
  var rng = random.new(each(0..5))
  settings = each(Settings {}, Settings { min_together: 1, shrinkage: 0 })

  // The settings that a shop had earlier leave no trace either.
  var used = Recommender<Text>.new(Settings { min_together: 9, shrinkage: 50 })
  held = churn(edit used, edit rng)
  used.settings = settings

  var fresh = Recommender<Text>.new(settings)
  for basket in held.sorted() { fresh.add(basket + basket) }

  var compared = 0
  for orders in 1..=30 {
    var cart = List.filled_by(orders, _ => order(edit rng)).flatten()
    all = used.recommend(cart, products)
    rng.shuffle(edit cart)
    expect fresh.recommend(cart, products) == all
    expect fresh.recommend(cart) == all.first_items(10)
    expect fresh.recommend_with(cart, (a, b) => a > b) == used.recommend_with(cart, (a, b) => a > b)
    compared += all.size
  }

  expect compared >= 500
}
