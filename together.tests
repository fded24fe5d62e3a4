// Makes a recommender from baskets that are written as words, such as "tea milk".
fn shop_of(baskets: [Str], settings: Settings = Settings {}) -> Recommender<Text> {
  var shop = Recommender<Text>.new(settings)
  for words in baskets { shop.add(basket(words)) }
  shop
}

fn basket(words: Str) -> List<Text> { words.words().map(word => Text(word)) }

test "repeats within a basket count once" {
  shop = shop_of(["tea tea milk tea milk", "tea", "jam"])
  expect shop.counts("tea", "milk") == Counts { together: 1, first: 2, second: 1, baskets: 3 }
  expect shop.counts("tea", "soap") == Counts { together: 0, first: 2, second: 0, baskets: 3 }
}

test "a basket is removed by its items, in any order, once for each time that it was added" {
  var shop = shop_of(["tea milk", "milk tea", "tea jam"])
  shop.remove(basket("milk milk tea"))
  expect shop.counts("tea", "milk") == Counts { together: 1, first: 2, second: 1, baskets: 2 }
  shop.remove(basket("tea milk"))
  expect shop.counts("tea", "milk") == Counts { together: 0, first: 1, second: 0, baskets: 1 }
  expect shop.remove(basket("tea milk")) fails UnknownBasket {}
}

test "a removal is refused, and changes nothing, unless that very basket is held" {
  var shop = shop_of(["tea milk jam", "bread"])
  before = shop
  unknown = each("tea milk", "tea milk jam bread", "tea milk jam soap", "soap")
  expect shop.remove(basket(unknown)) fails UnknownBasket {}
  expect shop == before
}

test "an empty basket is ignored" {
  var shop = shop_of(["", "tea"])
  expect shop.basket_count() == 1
  shop.remove([])
  shop.remove([])
  expect shop.basket_count() == 1
}

test "an item that has gone is forgotten, and a new one inherits none of its counts" {
  var shop = shop_of(["tea milk", "tea"])
  milk = shop.catalog.id_of("milk")
  shop.remove(basket("tea milk milk"))
  shop.add(basket("soap"))
  expect shop.catalog.id_of("milk") is none and shop.catalog.id_of("soap") == milk
  expect shop.counts("tea", "soap") == Counts { together: 0, first: 1, second: 1, baskets: 2 }
}

test "a similarity follows the baskets and the settings" {
  var shop = shop_of(["tea milk", "jam", "soap"], Settings { shrinkage: 1 })
  expect shop.similarity("tea", "milk") == 0.0
  shop.add(basket("tea milk"))

  // The pair's baskets hold 4 of the 6 items, so chance predicts 4/3 meetings and 2/3 are beyond
  // it. The correlation is 2/3, the surprise is 1/3, the thinness is 27/8, and the mismatch is 8/5.
  // The luck is at its floor, since e^-2 is more than 4/9 of e^-8/5.
  trust = 1.0 / (1.0 + 27.0 / 8.0 + 4.0 * (-2.0).exp())
  expect shop.similarity("tea", "milk").to_fixed(12) == (2.0 / 9.0 * trust).to_fixed(12)
  expect shop.similarity("milk", "tea") == shop.similarity("tea", "milk")
  shop.settings.min_together = 3
  expect shop.similarity("tea", "milk") == 0.0
}

fn suggested(shop: Recommender<Text>, words: Str, limit: Size = 10) -> Text {
  shop.recommend(basket(words), limit).map(suggestion => suggestion.item).join(" ")
}

// Everyone takes a bag, and pasta has met soap just once.
fn grocer() -> Recommender<Text> {
  shop_of([
    "bag pasta sauce cheese",
    "bag pasta sauce cheese",
    "bag pasta sauce soap",
    "bag wine cheese",
    "bag wine cheese",
    "bag tea milk",
    "bag tea milk",
    "bag tea",
    "bag milk",
    "bag",
  ])
}

test "companions are suggested, but not the bag or the coincidence" {
  expect suggested(grocer(), "pasta") == "sauce cheese"
  expect suggested(grocer(), "bag") == ""
}

test "a suggestion has its supports, strongest first, with their counts" {
  shop = grocer()
  [_, cheese] = shop.recommend(basket("pasta tea wine"))[..2] else panic("there are two")
  by_wine = shop.similarity("wine", "cheese")
  by_pasta = shop.similarity("pasta", "cheese")
  expect cheese.item == "cheese"
  expect cheese.score == (by_pasta * by_pasta + by_wine * by_wine).sqrt()
  expect cheese.supports == [
    Support {
      item: "wine",
      similarity: by_wine,
      counts: Counts { together: 2, first: 2, second: 4, baskets: 10 },
    },
    Support {
      item: "pasta",
      similarity: by_pasta,
      counts: Counts { together: 2, first: 3, second: 4, baskets: 10 },
    },
  ]
}

test "nothing that's in the basket is suggested" {
  expect suggested(grocer(), "pasta sauce") == "cheese"
  expect suggested(grocer(), "pasta sauce cheese wine") == ""
}

test "a pair below the minimum adds nothing, even to an item that's suggested anyway" {
  var shop = grocer()
  expect shop.recommend(basket("pasta soap")) == shop.recommend(basket("pasta"))
  shop.settings.min_together = 1
  expect shop.recommend(basket("pasta soap"))[0].supports.map(it => it.item) == ["pasta", "soap"]
  shop.settings.min_together = 3
  expect suggested(shop, "pasta") == "sauce"
}

test "repeats and unknown items in the basket change nothing" {
  shop = grocer()
  expect shop.recommend(basket("wine caviar pasta wine")) == shop.recommend(basket("pasta wine"))
  expect suggested(shop, "caviar") == "" and suggested(shop, "") == ""
  expect suggested(shop_of([]), "pasta") == ""
}

test "the limit keeps the best, and ties go in the items' order" {
  shop = shop_of(["tea z m a", "tea z m a", "soap"])
  expect suggested(shop, "tea", 0) == "" and suggested(shop, "tea", 2) == "a m"
  expect suggested(shop, "tea", 1 << 56) == "a m z"
}

type Herb = thyme | basil | sage | mint | dill

test "items with no order of their own have their ties broken by the caller" {
  var kitchen = Recommender<Herb>.new()
  for _ in 0..2 { kitchen.add([:thyme, :basil, :sage, :mint]) }
  kitchen.add([:dill])
  best = kitchen.recommend_with([:thyme, :mint], (a, b) => a.name < b.name)
  expect best.map(suggestion => suggestion.item.name).join(" ") == "basil sage"
  expect best[0].supports.map(support => support.item.name).join(" ") == "mint thyme"
  expect kitchen.recommend_with([:mint], (a, b) => a.name > b.name, limit: 1)[0].item == :thyme
}

test "the README's example suggests just the sauce" {
  var shop = shop_of(["bag pasta sauce", "bag pasta sauce soap", "bag tea milk", "bag tea"])
  shop.remove(basket("tea bag"))
  [sauce] = shop.recommend(["pasta"]) else panic("there's one suggestion")
  expect sauce.item == "sauce"
  expect sauce.supports.map(it => (it.item, it.counts.together)) == [("pasta", 2)]
}

// Each of x, y and z has met the basket's three items the same three numbers of times, but a
// different one of them most often. A float's sum depends on its order, which mustn't show.
test "items with the same evidence tie, whichever items of the basket it comes from" {
  meetings = [each(2..5), each(5..8), each(8..11)]
  var shop = shop_of(List.filled(200, "bread milk"))
  for row, chosen in ["a", "b", "c"] {
    for column, other in ["x", "y", "z"] {
      for _ in 0..meetings[(row + column) % 3] { shop.add([Text(chosen), Text(other)]) }
    }
  }

  expect suggested(shop, "a b c") == "x y z" and suggested(shop, "a b c", 1) == "x"
  best = shop.recommend(basket("a b c"))
  expect best.all(suggestion => suggestion.score == best[0].score)
}

// Three meetings are barely beyond chance here, so one support is about 1e-16 of the others.
test "items with the same evidence tie, even if some of it is very faint" {
  meetings = [3, 25, 17, 17]
  var shop = shop_of(List.filled(1035, "bread milk"))
  for row, chosen in ["a", "b", "c", "d"] {
    for column, other in ["w", "x", "y", "z"] {
      for _ in 0..meetings[(row + column) % 4] { shop.add([Text(chosen), Text(other)]) }
    }
  }

  expect suggested(shop, "a b c d") == "w x y z" and suggested(shop, "a b c d", 1) == "w"
}

fn songs_up_to(last: Size) -> List<Int> { List.filled_by(last, at => at + 1) }

// Its pairs would fill the memory if it were much longer, so the test keeps to 2,001 songs.
test "an enormous playlist isn't counted, and the program carries on" {
  var radio = Recommender<Int>.new()
  radio.add([1, 2])
  expect radio.add(songs_up_to(2001)) fails BasketTooLarge { size: 2001, limit: 2000 }
  expect radio.counts(1, 2001) == Counts { together: 0, first: 1, second: 0, baskets: 1 }
}
