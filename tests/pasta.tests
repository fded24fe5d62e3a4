// A small shop whose counts are easy to follow, and ways to write its baskets and answers as words.

import together { Recommender, Suggestion }

pub fn basket(words: Str) -> List<Text> { words.words().map(word => Text(word)) }

pub fn add_times(edit shop: Recommender<Text>, times: Int, words: Str) {
  for _ in 0..times { shop.add(basket(words)) }
}

// Each basket is written as words, after the number of times that it's added.
pub fn shop_of(baskets: [(Int, Str)]) -> Recommender<Text> {
  var shop = Recommender<Text>.new()
  for (times, words) in baskets { add_times(edit shop, times, words) }
  shop
}

// It has 1,000 baskets.
pub fn pasta_shop() -> Recommender<Text> {
  shop_of([
    (40, "pasta sauce"),
    (30, "pasta cheese"),
    (20, "pasta basil"),
    (20, "pasta pesto"),
    (2, "pasta soap"),
    (30, "wine cheese"),
    (3, "wine pesto"),
    (3, "basil bread"),
    (852, "bread milk"),
  ])
}

pub fn items(answer: [Suggestion<Text>]) -> Text { answer.map(it => it.item).join(" ") }

pub fn scores(answer: [Suggestion<Text>]) -> Text {
  answer.map(it => "{it.item} {it.score.to_fixed(4)}").join(", ")
}
