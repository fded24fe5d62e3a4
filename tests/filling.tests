// A request can have its empty places filled with best sellers. In the pasta shop, bread is in 855
// baskets, milk in 852, pasta in 112, cheese in 60, sauce in 40, wine in 33, basil and pesto in 23
// each, and soap in 2.

import together { Recommender }
import ./shops { diner, pasta_shop }
import ./words { add_times, basket, filled, scores }

test "an empty cart or a new product gets the best sellers, but only if the request asks" {
  shop = pasta_shop()
  cart = each("", "truffle")
  expect filled(shop, cart, 3) == "bread, milk, pasta"
  expect shop.recommend(basket(cart), limit: 3).is_empty()
}

test "fillers follow the usual suggestions, and a pair that isn't believed doesn't stop one" {
  var shop = pasta_shop()
  expect filled(shop, "wine", 5) == "cheese 0.6134, pesto 0.0002, bread, milk, pasta"
  shop.settings.believed_only = true
  expect filled(shop, "wine", 5) == "cheese 0.6134, bread, milk, pasta, sauce"
  expect filled(shop, "wine", 20) == "cheese 0.6134, bread, milk, pasta, sauce, basil, pesto, soap"
}

test "a full answer is left as it is, and a longer one stops when the items run out" {
  shop = pasta_shop()
  usual = "sauce 0.5090, basil 0.3137, pesto 0.3137, cheese 0.2388, soap 0.0008"
  expect filled(shop, "pasta", 5) == usual
  expect shop.recommend(["pasta"], limit: 5, fill: true) == shop.recommend(["pasta"], limit: 5)
  expect filled(shop, "pasta", each(20, 1 << 56)) == "{usual}, bread, milk, wine"
  expect filled(shop, "pasta", 0) == ""
}

test "fillers that tie go in the items' order, or in the caller's" {
  shop = pasta_shop()
  expect filled(shop, "", 7) == "bread, milk, pasta, cheese, sauce, wine, basil"
  expect scores(shop.recommend_with([], (a, b) => a > b, limit: 7, fill: true))
    == "bread, milk, pasta, cheese, sauce, wine, pesto"
}

test "a best seller that's in the cart or already in the answer uses up no place" {
  expect filled(pasta_shop(), "bread", 3) == "milk 0.1433, pasta, cheese"
}

test "nor does one that's withheld or refused" {
  var shop = pasta_shop()
  shop.withhold("bread")
  refused = basket("milk cheese")
  answer = shop.recommend(["wine"], limit: 3, allow: item => not refused.has(item), fill: true)
  expect scores(answer) == "pesto 0.0002, pasta, sauce"
}

test "a withheld half of a main pair gives its place to a filler, and still gets the other half" {
  var shop = diner("burger fries", meals: 500, burgers: 200)
  shop.settings.believed_only = true
  expect filled(shop, "burger", 4) == "fries 0.0662, coffee, butter, cream"
  shop.withhold("fries")
  expect filled(shop, "burger", 4) == "coffee, butter, cream, jam"
  expect filled(shop, "fries", 4) == "burger 0.0662, coffee, butter, cream"
  expect scores(shop.recommend_with(["fries"], (a, b) => a > b, limit: 4, fill: true))
    == "burger 0.0662, coffee, tea, scone"
}

test "fillers follow the baskets as they come and go, and a repeat counts once" {
  var shop = pasta_shop()
  add_times(edit shop, 3, "milk milk")
  expect filled(shop, "", 2) == "bread, milk"
  shop.add(["milk"])
  expect filled(shop, "", 2) == "milk, bread"
  shop.remove(["milk"])
  expect filled(shop, "", 2) == "bread, milk"
}

test "an item that's in no basket any more isn't a filler" {
  var shop = pasta_shop()
  shop.remove(["pasta", "soap"])
  expect filled(shop, "", 20) == "bread, milk, pasta, cheese, sauce, wine, basil, pesto, soap"
  shop.remove(["pasta", "soap"])
  expect filled(shop, "", 20) == "bread, milk, pasta, cheese, sauce, wine, basil, pesto"
}

test "fillers take the places of the pairs that fall below the minimum" {
  var shop = pasta_shop()
  shop.settings.min_together = 30
  expect filled(shop, "pasta", 3) == "sauce 0.5090, cheese 0.2388, bread"
  shop.settings.min_together = 31
  expect filled(shop, "pasta", 3) == "sauce 0.5090, bread, milk"
  shop.settings.min_together = 41
  expect filled(shop, "pasta", 3) == "bread, milk, cheese"
}

test "no setting stops an item from being a filler" {
  var shop = pasta_shop()
  shop.settings.min_together = 1000
  shop.settings.shrinkage = 1000
  expect filled(shop, "pasta", 20) == "bread, milk, cheese, sauce, wine, basil, pesto, soap"
}

test "an item that's in every basket isn't a filler, until a basket lacks it" {
  var shop = Recommender<Text>.new()
  expect filled(shop, "", 5) == ""
  shop.add(["bag", "tea"])
  expect filled(shop, "", 5) == ""
  shop.add(["bag", "jam"])
  expect filled(shop, "", 2) == "jam, tea"
  shop.add(["tea"])
  expect filled(shop, "", 2) == "bag, tea"
}
