// A small shop's main pair goes together, though it makes up much of the trade.

import together { Counts, Recommender }
import ./pasta { add_times, items }

// It has this many times of every order but the soap's.
fn diner(meal: Str, meals: Int, burgers: Int, times: Int = 1) -> Recommender<Text> {
  var shop = Recommender<Text>.new()
  for (count, words) in [
    (meals, meal),
    (burgers, "burger"),
    (100, "fries"),
    (100, "coffee"),
    (20, "coffee cake"),
    (100, "tea scone jam cream butter"),
  ] {
    add_times(edit shop, count * times, words)
  }

  add_times(edit shop, 2, "burger soap")
  shop
}

test "a burger gets fries before the soap that met it twice, however long the shop has traded" {
  times = each(1, 100)
  shop = diner("burger fries", meals: 500, burgers: 200, times)
  best = shop.recommend(["burger"])[0]
  expect best.item == "fries" and best.supports[0].believed
  expect best.supports[0].counts == Counts {
    together: 500 * times,
    first: 700 * times + 2,
    second: 600 * times,
    baskets: 1020 * times + 2,
  }

  expect items(shop.recommend(["fries"], limit: 1)) == "burger"
  expect items(shop.recommend(["coffee"], limit: 1)) == "cake"
}

test "a burger gets the rest of a meal of three" {
  shop = diner("burger fries cola", meals: 1000, burgers: 100)
  expect items(shop.recommend(["burger"], limit: 2)) == "cola fries"
}

test "a coffee gets the croissant before the gum that met it twice" {
  var shop = Recommender<Text>.new()
  for (times, words) in [
    (400, "coffee croissant"),
    (300, "coffee"),
    (100, "croissant"),
    (200, "tea"),
    (2, "coffee gum"),
  ] {
    add_times(edit shop, times, words)
  }

  best = shop.recommend(["coffee"])[0]
  expect best.item == "croissant" and best.supports[0].believed
}

test "fries that are as common without a burger as with one don't go with it" {
  var shop = Recommender<Text>.new()
  for (times, words) in [(420, "burger fries"), (280, "burger"), (180, "fries"), (120, "coffee")] {
    add_times(edit shop, times, words)
  }

  expect shop.similarity("burger", "fries") == 0.0 and shop.recommend(["burger"]).is_empty()
}
