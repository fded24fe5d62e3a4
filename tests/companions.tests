// A real companion comes first, ahead of items that are merely popular and of chance meetings.

import together { Counts, Recommender }

// Each basket is written as words, after the number of times that it's added.
fn shop_of(baskets: [(Int, Str)]) -> Recommender<Text> {
  var shop = Recommender<Text>.new()
  for (times, words) in baskets {
    for _ in 0..times { shop.add(basket(words)) }
  }

  shop
}

fn basket(words: Str) -> List<Text> { words.words().map(word => Text(word)) }

fn first_for(shop: Recommender<Text>, cart: Str) -> Text { shop.recommend(basket(cart))[0].item }

test "the sauce comes before the bag that nine orders in ten take" {
  shop =
    shop_of([(20, "bag pasta sauce"), (280, "bag pasta"), (600, "bag bread"), (100, "voucher")])
  best = shop.recommend(["pasta"])[0]
  expect best.item == "sauce"
  expect best.supports.map(support => support.item) == ["pasta"]
  expect best.supports[0].counts == Counts { together: 20, first: 300, second: 20, baskets: 1000 }
}

test "a popular item that's a real companion keeps its place" {
  shop = shop_of([
    (90, "cereal milk"),
    (4, "cereal jam"),
    (6, "cereal"),
    (6, "jam"),
    (210, "milk"),
    (684, "bread"),
  ])

  expect first_for(shop, "cereal") == "milk"
}

test "the sauce comes before the soap that met the pasta twice" {
  shop =
    shop_of([(30, "pasta sauce"), (2, "pasta soap"), (68, "pasta"), (30, "sauce"), (870, "bread")])

  expect first_for(shop, "pasta") == "sauce"
}
