// Holds the README to its small examples under "Where a companion can't be told from luck". The
// ones that take a full-sized grocer are in test/limits.stet.

import ./shops { dairy, diner }
import ./words { basket, first_for, items, outranks, padded, shop_of }

test "the limit between a companion and luck lies where the README says" {
  expect first_for(dairy(cereal: 50, soap: 40, cereal_and_soap: 2), "cereal") == "soap"
  expect first_for(dairy(cereal: 110, soap: 40, cereal_and_soap: 2), "cereal") == "milk"
  expect first_for(dairy(cereal: 600, soap: 40, cereal_and_soap: 8), "cereal") == "milk"
  expect first_for(dairy(cereal: 600, soap: 40, cereal_and_soap: 9), "cereal") == "soap"
  expect first_for(dairy(cereal: 600, soap: 12, cereal_and_soap: 6), "cereal") == "soap"
}

test "two rare items pass for companions where the README says" {
  var shop = dairy(cereal: 600, soap: 40, cereal_and_soap: 2)
  for _ in 0..3 { shop.add(basket("caviar candles")) }
  expect first_for(shop, "cereal caviar") == "milk"
  shop.add(basket("caviar candles"))
  expect first_for(shop, "cereal caviar") == "candles"
}

test "the bag passes for a companion where the README says" {
  thousands = each(40, 100)
  bagless = each("voucher", "voucher card")
  shop = shop_of([
    (20, "bag pasta sauce"),
    (300 * thousands - 20, "bag pasta"),
    (600 * thousands, "bag bread"),
    (100 * thousands, bagless),
  ])

  is_bag_first = thousands == 100 and bagless == "voucher card"
  expect first_for(shop, "pasta") == if is_bag_first { "bag" } else { "sauce" }
}

// Nothing tells the bag from a companion of the pasta.
test "believed_only keeps a bag that some orders never take, so it has to be withheld" {
  var shop =
    shop_of([(7, "bag pasta sauce"), (293, "bag pasta"), (600, "bag bread"), (100, "voucher card")])

  expect items(shop.recommend(["pasta"])) == "sauce bag"
  shop.settings.believed_only = true
  expect items(shop.recommend(["pasta"])) == "bag"
  shop.withhold("bag")
  expect shop.recommend(["pasta"]).is_empty()
}

test "the bag and the pasta pass for a main pair where the README says" {
  pasta = each(400, 600)
  shop = shop_of([
    (20, "bag pasta sauce"),
    (pasta - 20, "bag pasta"),
    (900 - pasta, "bag bread"),
    (100, "voucher"),
  ])
  expect first_for(shop, "pasta") == if pasta == 400 { "sauce" } else { "bag" }
}

test "a companion that's only met in the largest orders is lost where the README says" {
  extras = each(0, 8)
  shop = dairy(cereal: 600, soap: 40, cereal_and_soap: 6, extras)
  expect outranks(shop, "cereal", "milk", "soap") == (extras == 0)
}

test "a repeated basket stops being a bundle at the size that the README says" {
  size = each(127, 128)
  shop = shop_of([(40, padded("hit", "song", size - 1)), (2, "hit soap"), (5000, "bread milk")])
  expect first_for(shop, "hit") == if size < 128 { "song0" } else { "soap" }
  expect shop.recommend(["hit"], limit: 200).size == size
}

test "a meal is too large for its items to be mainstays at the size that the README says" {
  size = each(7, 8)
  shop = diner(padded("burger fries", "side", size - 2), meals: 500, burgers: 200)
  expect (shop.similarity("burger", "fries") > shop.similarity("burger", "soap")) == (size < 8)
}

test "a pair that only meets in the largest small orders is lost where the README says" {
  shop = shop_of([
    (280, "burger fries cola salad pie"),
    (270, "burger beans tea"),
    (130, "fries dip"),
    (210, "coffee"),
    (370, "coffee cake"),
    (2, "burger soap"),
  ])

  expect shop.similarity("burger", "fries") < shop.similarity("burger", "soap")
}
