// Ways to write baskets, shops and answers as words, such as "tea milk".

import together { Recommender, Settings, Suggestion }

pub fn basket(words: Str) -> List<Text> { words.words().map(word => Text(word)) }

// The words, and this many more items whose names begin with the label.
pub fn padded(words: Str, label: Str, count: Int) -> Text {
  "{words} {List.filled_by(count, at => "{label}{at}").join(" ")}"
}

pub fn add_times(edit shop: Recommender<Text>, times: Int, words: Str) {
  for _ in 0..times { shop.add(basket(words)) }
}

// Each basket comes after the number of times that it's added.
pub fn shop_of(baskets: [(Int, Str)], settings: Settings = Settings {}) -> Recommender<Text> {
  var shop = Recommender<Text>.new(settings)
  for (times, words) in baskets { add_times(edit shop, times, words) }
  shop
}

pub fn items(answer: [Suggestion<Text>]) -> Text { answer.map(it => it.item).join(" ") }

// Each item with its score. Only a filler is shown without one.
pub fn scores(answer: [Suggestion<Text>]) -> Text {
  answer
    .map(it => {
      is_filler = it.score == 0.0 and it.supports.is_empty()
      if is_filler { it.item } else { "{it.item} {it.score.to_fixed(4)}" }
    })
    .join(", ")
}

pub fn supporters(suggestion: Suggestion<Text>) -> Text {
  suggestion.supports.map(support => support.item).join(" ")
}

pub fn filled(shop: Recommender<Text>, cart: Str, limit: Size) -> Text {
  scores(shop.recommend(basket(cart), limit, fill: true))
}

pub fn first_for(shop: Recommender<Text>, cart: Str) -> Text {
  shop.recommend(basket(cart))[0].item
}

// Whether the companion is suggested within the limit, and the rival is behind it or left out.
pub fn outranks(
  shop: Recommender<Text>,
  cart: Str,
  companion: Str,
  rival: Str,
  limit: Size = 10,
) -> Bool {
  ranking = shop.recommend(basket(cart), limit).map(suggestion => suggestion.item)
  place = ranking.find(Text(companion)) else return false
  not ranking[..place].has(Text(rival))
}
