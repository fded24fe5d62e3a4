// The README's shop fills its five places with what it can offer, and with best sellers rather than
// luck.

import together { Recommender, Settings }

fn open_shop(orders: [List<Text>]) -> Recommender<Text> {
  var shop = Recommender<Text>.new(Settings { believed_only: true })
  for order in orders { shop.add(order) }
  shop.withhold("bag")  // It's never worth suggesting.
  shop
}

fn set_stock(edit shop: Recommender<Text>, item: Text, stock: Int) {
  if stock == 0 { shop.withhold(item) } else if item != "bag" { shop.release(item) }
}

fn five_places(shop: Recommender<Text>, cart: [Text], dismissed: Set<Text>) -> List<Text> {
  best = shop.recommend(cart, limit: 5, allow: item => not dismissed.has(item), fill: true)
  best.map(it => if it.supports.is_empty() { "{it.item} (Popular)" } else { it.item })
}

test "the next best take the places, and a place that only luck could fill gets a best seller" {
  var orders = List<List<Text>>()
  for (times, item) in [
    (50, "bag"),
    (45, "sauce"),
    (40, "cheese"),
    (35, "basil"),
    (30, "pesto"),
    (25, "oil"),
    (20, "garlic"),
    (15, "olives"),
    (2, "soap"),
  ] {
    for _ in 0..times { orders.push(["pasta", item]) }
  }

  for _ in 0..1000 { orders.push(["bread", "milk"]) }
  var shop = open_shop(orders), dismissed = Set<Text>()
  expect five_places(shop, ["pasta"], dismissed).join(" ") == "sauce cheese basil pesto oil"

  set_stock(edit shop, "sauce", 0)
  dismissed.add("basil")
  expect five_places(shop, ["pasta"], dismissed).join(" ") == "cheese pesto oil garlic olives"

  dismissed.add("oil")
  expect five_places(shop, ["pasta"], dismissed).join(" ")
    == "cheese pesto garlic olives bread (Popular)"

  for item in ["sauce", "bag"] { set_stock(edit shop, item, 12) }
  expect five_places(shop, ["pasta"], dismissed).join(" ") == "sauce cheese pesto garlic olives"

  // The bag would be next after the pasta, but it's withheld.
  expect five_places(shop, [], dismissed)
    == ["bread", "milk", "pasta", "sauce", "cheese"].map(item => "{item} (Popular)")
}
