// Makes a recommender from baskets that are written as words, such as "tea milk".
fn shop_of(baskets: [Str], settings: Settings = Settings {}) -> Recommender<Text> {
  var shop = Recommender<Text>.new(settings)
  for words in baskets { shop.add(basket(words)) }
  shop
}

fn basket(words: Str) -> List<Text> { words.words().map(word => Text(word)) }

test "repeats within a basket count once" {
  shop = shop_of(["tea tea milk tea milk", "tea", "jam"])
  expect shop.counts("tea", "milk") == Counts { together: 1, first: 2, second: 1, baskets: 3 }
  expect shop.counts("tea", "soap") == Counts { together: 0, first: 2, second: 0, baskets: 3 }
}

test "a basket is removed by its items, in any order, once for each time that it was added" {
  var shop = shop_of(["tea milk", "milk tea", "tea jam"])
  shop.remove(basket("milk milk tea"))
  expect shop.counts("tea", "milk") == Counts { together: 1, first: 2, second: 1, baskets: 2 }
  shop.remove(basket("tea milk"))
  expect shop.counts("tea", "milk") == Counts { together: 0, first: 1, second: 0, baskets: 1 }
  expect shop.remove(basket("tea milk")) fails UnknownBasket {}
}

test "a removal is refused, and changes nothing, unless that very basket is held" {
  var shop = shop_of(["tea milk jam", "bread"])
  before = shop
  unknown = each("tea milk", "tea milk jam bread", "tea milk jam soap", "soap")
  expect shop.remove(basket(unknown)) fails UnknownBasket {}
  expect shop == before
}

test "an empty basket is ignored" {
  var shop = shop_of(["", "tea"])
  expect shop.basket_count() == 1
  shop.remove([])
  shop.remove([])
  expect shop.basket_count() == 1
}

test "an item that has gone is forgotten, and a new one inherits none of its counts" {
  var shop = shop_of(["tea milk", "tea"])
  milk = shop.catalog.id_of("milk")
  shop.remove(basket("tea milk milk"))
  shop.add(basket("soap"))
  expect shop.catalog.id_of("milk") is none and shop.catalog.id_of("soap") == milk
  expect shop.counts("tea", "soap") == Counts { together: 0, first: 1, second: 1, baskets: 2 }
}

test "a similarity follows the baskets and the settings" {
  var shop = shop_of(["tea milk", "jam", "soap"], Settings { shrinkage: 1 })
  expect shop.similarity("tea", "milk") == 0.0
  shop.add(basket("tea milk"))
  expect shop.similarity("tea", "milk") == 0.5 and shop.similarity("milk", "tea") == 0.5
  shop.settings.min_together = 3
  expect shop.similarity("tea", "milk") == 0.0
}
