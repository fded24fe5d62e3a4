// The same baskets and withheld items give the same answers, whatever was added, removed, withheld
// and released along the way.

import random
import together { Recommender, Settings }

const products = 400

// A few products that are near one another, and a best seller. Many are rare enough to leave the
// shop and come back, and to tie.
fn order(edit rng: random.Rng) -> List<Text> {
  aisle = rng.below(products - 8)
  var numbers = List.filled_by(rng.below(7), _ => aisle + rng.below(8))
  numbers.push(rng.below(5))
  numbers.map(number => "product {number}")
}

// The shop fills up and nearly empties, so that its ids go to other items, and then fills again.
// Returns the baskets that it's left with.
fn churn(edit shop: Recommender<Text>, edit rng: random.Rng) -> List<List<Text>> {
  var held = List<List<Text>>()
  for (added, kept) in [(500, 20), (500, 300)] {
    for _ in 0..added {
      basket = order(edit rng)
      shop.add(basket)
      held.push(basket)
    }

    rng.shuffle(edit held)
    for basket in held.split_off(kept) { shop.remove(basket.reversed()) }
  }

  held
}

test "a shop with a long history answers as a new one with its baskets does" {
  var rng = random.new(each(0..5))
  settings = each(
    Settings {},
    Settings { min_together: 1, shrinkage: 0 },
    Settings { shrinkage: 1, believed_only: true },
  )

  // The settings that a shop had earlier leave no trace either.
  var used = Recommender<Text>.new(Settings { min_together: 9, shrinkage: 50 })
  held = churn(edit used, edit rng)
  used.settings = settings

  var fresh = Recommender<Text>.new(settings)
  for basket in held.sorted() { fresh.add(basket + basket) }

  var compared = 0
  for orders in 1..=40 {
    var cart = List.filled_by(orders, _ => order(edit rng)).flatten()
    all = used.recommend(cart, products)
    rng.shuffle(edit cart)
    expect fresh.recommend(cart, products) == all
    expect fresh.recommend(cart) == all.first_items(10)
    expect fresh.recommend_with(cart, (a, b) => a > b) == used.recommend_with(cart, (a, b) => a > b)
    expect fresh.recommend_with(cart, (a, b) => a > b, all.size + 20, fill: true)
      == used.recommend_with(cart, (a, b) => a > b, all.size + 20, fill: true)
    compared += all.size
  }

  expect compared >= 500
}

test "items that were withheld and released along the way leave no trace" {
  var rng = random.new(each(0..3))
  var used = Recommender<Text>.new(), held = List<List<Text>>(), withheld = Set<Text>()
  for _ in 0..2 {
    for _ in 0..products {
      item = "product {rng.below(products)}"
      if rng.below(2) == 0 {
        used.withhold(item)
        withheld.add(item)
      } else {
        used.release(item)
        withheld.swap_remove(item)
      }
    }

    held.append(churn(edit used, edit rng))
  }

  var open = Recommender<Text>.new()
  for basket in held.sorted() { open.add(basket) }
  var fresh = open
  for item in withheld.keys().sorted() { fresh.withhold(item) }

  var taken_out = 0
  for orders in 1..=30 {
    cart = List.filled_by(orders, _ => order(edit rng)).flatten()
    full = open.recommend_with(cart, (a, b) => a > b, products)
    left = full.filter(it => not withheld.has(it.item) and not it.item.contains("7"))
    for shop in [used, fresh] {
      expect shop.recommend_with(cart, (a, b) => a > b, 5, item => not item.contains("7"))
        == left.first_items(5)
    }

    expect used.recommend(cart, products, fill: true)
      == open.recommend(cart, products, fill: true).filter(it => not withheld.has(it.item))
    taken_out += full.size - left.size
  }

  expect taken_out >= 500
}
