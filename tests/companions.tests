// A real companion comes first, ahead of items that are merely popular and of chance meetings.

import together { Counts, Recommender }
import ./grocer { Grocer, own_companions }

// Each basket is written as words, after the number of times that it's added.
fn shop_of(baskets: [(Int, Str)]) -> Recommender<Text> {
  var shop = Recommender<Text>.new()
  for (times, words) in baskets {
    for _ in 0..times { shop.add(basket(words)) }
  }

  shop
}

fn basket(words: Str) -> List<Text> { words.words().map(word => Text(word)) }

fn first_for(shop: Recommender<Text>, cart: Str) -> Text { shop.recommend(basket(cart))[0].item }

test "the sauce comes before the bag that nine orders in ten take" {
  bagless = each("voucher", "voucher card")
  shop = shop_of([(20, "bag pasta sauce"), (280, "bag pasta"), (600, "bag bread"), (100, bagless)])
  best = shop.recommend(["pasta"])[0]
  expect best.item == "sauce"
  expect best.supports.map(support => support.item) == ["pasta"]
  expect best.supports[0].counts == Counts { together: 20, first: 300, second: 20, baskets: 1000 }
}

test "a popular item that's a real companion keeps its place" {
  shop = shop_of([
    (90, "cereal milk"),
    (4, "cereal jam"),
    (6, "cereal"),
    (6, "jam"),
    (210, "milk"),
    (684, "bread"),
  ])

  expect first_for(shop, "cereal") == "milk"
}

test "the milk that most orders take comes before the soap that met the cereal six times" {
  shop = shop_of([
    (540, "cereal milk"),
    (6, "cereal soap"),
    (54, "cereal bread"),
    (34, "soap bread"),
    (20_460, "milk bread"),
    (8906, "bread eggs"),
  ])

  best = shop.recommend(["cereal"])[0]
  expect best.item == "milk"
  expect best.supports.map(support => support.item) == ["cereal"]
  expect best.supports[0].counts
    == Counts { together: 540, first: 600, second: 21_000, baskets: 30_000 }
}

test "the sauce comes before the soap that met the pasta twice" {
  shop =
    shop_of([(30, "pasta sauce"), (2, "pasta soap"), (68, "pasta"), (30, "sauce"), (870, "bread")])

  expect first_for(shop, "pasta") == "sauce"
}

test "the sauce comes before the soap that's only ever been seen with the caviar, twice" {
  shop =
    shop_of([(30, "pasta sauce"), (2, "caviar soap"), (55, "pasta"), (68, "sauce"), (800, "bread")])

  expect first_for(shop, "pasta caviar") == "sauce"
}

// Whether the companion is suggested, and the rival is either behind it or left out.
fn outranks(shop: Recommender<Text>, cart: Str, companion: Str, rival: Str) -> Bool {
  items = shop.recommend(basket(cart)).map(suggestion => suggestion.item)
  place = items.find(Text(companion)) else return false
  not items[..place].has(Text(rival))
}

type Draws = Int where 1 <= it <= 40
type OtherSizes = List<Draws> where it.size <= 3
type Vouchers = Int where 0 <= it <= 10_000

// The grocer's products have no ties to one another, so none belongs ahead of a companion.
test "no best seller outranks a companion, whatever the sizes of the orders" (
  seed: u32,
  other_sizes: OtherSizes,
  vouchers: Vouchers,
) {
  set_time_limit(120s)
  var store = Grocer.new(seed, 100, own_companions([20, 25, 30]))
  var shop = store.shop(3000, other_sizes + [30])
  for _ in 0..vouchers { shop.add([0]) }
  for _ in 0..10 {
    cart = store.cart(16)
    companions = store.companions(cart)
    best = shop.recommend(cart, companions.size).map(suggestion => suggestion.item)
    expect best.sorted() == companions.sorted()
  }
}

type Steady = Int where 15 <= it <= 60
type Orders = Int where 0 <= it <= 400
type Bagless = Int where 1 <= it <= 100

// At least six orders in seven take a bag. The others may be small or large.
test "an item that nearly everyone takes doesn't outrank a companion" (
  with_sauce: Steady,
  without_sauce: Orders,
  bagless: Bagless,
) {
  shop = shop_of([
    (with_sauce, "bag pasta sauce"),
    (without_sauce, "bag pasta"),
    (600, "bag bread"),
    (bagless, each("voucher", "voucher card", "voucher card ribbon box")),
  ])

  expect outranks(shop, "pasta", "sauce", "bag")
}

type Apart = Int where 0 <= it <= 70

// The soap is in just two orders, with the pasta or with the caviar, which is as rare as it is.
test "a couple of chance meetings don't outrank a steady companion" (
  pasta_alone: Apart,
  sauce_alone: Apart,
  more_bread: Orders,
) {
  shop = shop_of([
    (30, "pasta sauce"),
    (pasta_alone, "pasta"),
    (sauce_alone, "sauce"),
    (2, each("pasta soap", "caviar soap")),
    (800 + more_bread, "bread"),
  ])

  expect outranks(shop, "pasta caviar", "sauce", "soap")
}

type Milk = Int where 0 <= it <= 600

test "a popular companion outranks chance meetings, even if most orders take it" (milk: Milk) {
  shop = shop_of([
    (90, "cereal milk"),
    (2, "cereal soap"),
    (8, "cereal"),
    (milk, "milk"),
    (900 - milk, "bread"),
  ])

  expect outranks(shop, "cereal", "milk", "soap")
}
