// A small shop's main pair goes together, though it makes up much of the trade.

import together { Counts, Recommender }
import ./shops { diner }
import ./words { add_times, items, outranks, padded, shop_of }

test "a burger gets fries before the soap that met it twice, however long the shop has traded" {
  times = each(1, 100)
  shop = diner("burger fries", meals: 500, burgers: 200, times)
  best = shop.recommend(["burger"])[0]
  expect best.item == "fries" and best.supports[0].believed
  expect best.supports[0].counts == Counts {
    together: 500 * times,
    first: 700 * times + 2,
    second: 600 * times,
    baskets: 1020 * times + 2,
  }

  expect items(shop.recommend(["fries"], limit: 1)) == "burger"
  expect items(shop.recommend(["coffee"], limit: 1)) == "cake"
}

test "a burger gets the rest of a meal of three" {
  shop = diner("burger fries cola", meals: 1000, burgers: 100)
  expect items(shop.recommend(["burger"], limit: 2)) == "cola fries"
}

test "a coffee gets the croissant before the gum that met it twice" {
  shop = shop_of([
    (400, "coffee croissant"),
    (300, "coffee"),
    (100, "croissant"),
    (200, "tea"),
    (2, "coffee gum"),
  ])

  best = shop.recommend(["coffee"])[0]
  expect best.item == "croissant" and best.supports[0].believed
}

test "fries that are as common without a burger as with one don't go with it" {
  shop = shop_of([(420, "burger fries"), (280, "burger"), (180, "fries"), (120, "coffee")])
  expect shop.similarity("burger", "fries") == 0.0 and shop.recommend(["burger"]).is_empty()
}

test "a pair is a main pair until one is in more than twice as many baskets as the other" {
  var shop = shop_of([(300, "burger fries"), (300, "burger"), (200, "coffee")])
  as_main_pair = shop.similarity("burger", "fries")
  expect as_main_pair.to_fixed(4) == "0.1118"
  shop.add(["burger"])
  expect shop.similarity("burger", "fries").to_fixed(4) == "0.0589"
  shop.remove(["burger"])
  expect shop.similarity("burger", "fries") == as_main_pair
}

type Meals = Int where 100 <= it <= 600
type Percent = Int where 0 <= it <= 100
type Sides = Int where 0 <= it <= 5
type Count = Int where 0 <= it <= 600
type SmallSize = Int where 1 <= it <= 7
type LargeSize = Int where 8 <= it <= 40
type FewOrders = Int where 0 <= it <= 10

// Some orders of one kind, whose number is a share of the meals'.
type Orders { share: Percent, sides: Sides }
type Trade = List<(Count, SmallSize)> where it.size <= 3
type Catering { orders: FewOrders, size: LargeSize, has_burger: Bool, has_fries: Bool }

// Each of the two is in about two thirds of the other's orders or more, and a third of the rest or
// fewer.
test "two chance meetings don't outrank a steady companion, whatever share of the trade it is" (
  meals: Meals,
  with_sides: Orders,
  burgers: Orders,
  fries: Orders,
  other_size: SmallSize,
  trade: Trade,
  catering: Catering,
) {
  set_time_limit(120s)
  var shop = Recommender<Text>.new()
  larger = meals * with_sides.share / 100
  add_times(edit shop, larger, padded("burger fries", "side", with_sides.sides))
  add_times(edit shop, meals - larger, "burger fries")
  add_times(edit shop, meals * burgers.share / 200, padded("burger", "side", burgers.sides))
  add_times(edit shop, meals * fries.share / 200, padded("fries", "dip", fries.sides))

  others = 40 + meals * max(burgers.share, fries.share) / 100
  add_times(edit shop, others, padded("", "cake", other_size))
  for (count, size) in trade { add_times(edit shop, count, padded("", "tea", size)) }

  burger = if catering.has_burger { "burger" } else { "" }
  both = if catering.has_fries { "{burger} fries" } else { burger }
  add_times(edit shop, catering.orders, padded(both, "tray", catering.size))
  add_times(edit shop, 2, "burger soap")
  expect outranks(shop, "burger", "fries", "soap", limit: 1000)
}

// Here most burgers may be sold alone, and most fries too.
test "nor do they where orders have one or two items, and fries are 25 points likelier with a burger" (
  meals: Meals,
  burgers: Count,
  fries: Count,
  coffees: Count,
) {
  set_time_limit(120s)
  with_burger = 100 * meals / (meals + burgers)
  if with_burger < 25 or 100 * fries >= (with_burger - 25) * (fries + coffees + 100) { return }

  shop = shop_of([
    (meals, "burger fries"),
    (burgers, "burger"),
    (fries, "fries"),
    (coffees + 100, "coffee"),
    (2, "burger soap"),
  ])

  expect outranks(shop, "burger", "fries", "soap", limit: 1000)
}

// A long search with the test above found this one.
test "nor where each of the two is in under a third of the orders" {
  shop = shop_of([
    (100, "burger fries"),
    (99, "burger"),
    (105, "fries"),
    (316, "coffee"),
    (2, "burger soap"),
  ])

  expect outranks(shop, "burger", "fries", "soap", limit: 1000)
}
