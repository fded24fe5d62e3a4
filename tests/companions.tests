// A real companion comes first, ahead of items that are merely popular and of chance meetings.

import together { Counts, Recommender }
import ./grocer {
  Grocer, best_selling_companions, crate, neighboring_companions, own_companions, weak_companions,
}
import ./shops { dairy }
import ./words { basket, first_for, outranks, padded, shop_of }

test "the sauce comes before the bag that nine orders in ten take" {
  bagless = each("voucher", "voucher card")
  shop = shop_of([(20, "bag pasta sauce"), (280, "bag pasta"), (600, "bag bread"), (100, bagless)])
  best = shop.recommend(["pasta"])[0]
  expect best.item == "sauce"
  expect best.supports.map(support => support.item) == ["pasta"]
  expect best.supports[0].counts == Counts { together: 20, first: 300, second: 20, baskets: 1000 }
}

test "a popular item that's a real companion keeps its place" {
  shop = shop_of([
    (90, "cereal milk"),
    (4, "cereal jam"),
    (6, "cereal"),
    (6, "jam"),
    (210, "milk"),
    (684, "bread"),
  ])

  expect first_for(shop, "cereal") == "milk"
}

test "the milk that most orders take comes before the soap that met the cereal six times" {
  shop = dairy(cereal: 600, soap: 40, cereal_and_soap: 6)
  best = shop.recommend(["cereal"])[0]
  expect best.item == "milk"
  expect best.supports.map(support => support.item) == ["cereal"]
  expect best.supports[0].counts
    == Counts { together: 540, first: 600, second: 21_000, baskets: 30_000 }
}

test "the sauce comes before the soap that met the pasta twice" {
  shop =
    shop_of([(30, "pasta sauce"), (2, "pasta soap"), (68, "pasta"), (30, "sauce"), (870, "bread")])

  expect first_for(shop, "pasta") == "sauce"
}

test "the sauce comes before the soap that's only ever been seen with the caviar, twice" {
  shop =
    shop_of([(30, "pasta sauce"), (2, "caviar soap"), (55, "pasta"), (68, "sauce"), (800, "bread")])

  expect first_for(shop, "pasta caviar") == "sauce"
}

test "the sauce is still first after one order of a thousand items takes it and the pasta" {
  shop = shop_of([
    (30, "pasta sauce"),
    (2, "pasta soap"),
    (68, "pasta"),
    (30, "sauce"),
    (870, "bread"),
    (1, padded("pasta sauce", "tin", 998)),
  ])

  expect first_for(shop, "pasta") == "sauce"
}

type Draws = Int where 1 <= it <= 40
type OtherSizes = List<Draws> where it.size <= 3
type Vouchers = Int where 0 <= it <= 10_000

// The grocer's products have no ties to one another, so none belongs ahead of a companion.
test "no best seller outranks a companion, whatever the sizes of the orders" (
  seed: u32,
  other_sizes: OtherSizes,
  vouchers: Vouchers,
) {
  set_time_limit(120s)
  var store = Grocer.new(seed, 100, own_companions([20, 25, 30]))
  var shop = store.shop(3000, other_sizes + [30])
  for _ in 0..vouchers { shop.add([0]) }
  for _ in 0..10 {
    cart = store.cart(16)
    companions = store.companions(cart)
    best = shop.recommend(cart, companions.size).map(suggestion => suggestion.item)
    expect best.sorted() == companions.sorted()
  }
}

// Every rival of the companion has met the product by luck, and there are hundreds of them. Once in
// a few hundred shops, one has had dozens of meetings, and can't be told from a real companion.
test "a handful of chance meetings don't outrank a best-selling companion, in orders of any sizes" (
  seed: u32,
  other_sizes: OtherSizes,
) {
  set_time_limit(120s)
  products = [15, 20, 25]
  var store = Grocer.new(seed, 500, best_selling_companions(products))
  shop = store.shop(12_000, other_sizes + [24])
  for product in products {
    best = shop.recommend([product], limit: 3).map(suggestion => suggestion.item)
    place = best.find(store.companions([product])[0]) else panic("the companion is left out")
    expect best[..place].all(rival => shop.count_together(product, rival) > 30)
  }
}

// Product 378 met product 25 in 14 of its 34 orders, where chance predicts fewer than 5. That's
// about as unlikely as the companion's 487 meetings, where it predicts 455, so either may be first.
test "a weak best-selling companion is among the first three, even beside very lucky rivals" {
  var store = Grocer.new(9, 500, best_selling_companions([15, 20, 25]))
  shop = store.shop(4000, [24])
  expect shop.counts(25, 378) == Counts { together: 14, first: 536, second: 34, baskets: 4000 }
  expect shop.counts(25, 2) == Counts { together: 487, first: 536, second: 3395, baskets: 4000 }
  expect shop.recommend([25], limit: 3).any(suggestion => suggestion.item == 2)
}

test "a companion comes before the crate that every large order takes" {
  var store = Grocer.new(1, 500, best_selling_companions([15, 20]))
  shop = store.shop(6000, [2, 4, 8, 16, 40], crate_from: 20)
  cart = [10, 15, 30, 40]
  expect shop.recommend(cart, limit: 1).map(it => it.item) == store.companions(cart)
}

type CrateFrom = Int where 1 <= it <= 40

test "an item that goes with an order's size, and with no product, doesn't outrank a companion" (
  seed: u32,
  other_sizes: OtherSizes,
  crate_from: CrateFrom,
) {
  set_time_limit(120s)
  products = [15, 20]
  var store = Grocer.new(seed, 500, best_selling_companions(products))
  shop = store.shop(6000, other_sizes + [2, 4, 8, 16, 40], crate_from)
  for product in products {
    best = shop.recommend([product, 10, 30, 40]).map(suggestion => suggestion.item)
    place = best.find(store.companions([product])[0]) else panic("the companion is left out")
    expect not best[..place].has(crate)
  }
}

// No order here is large, so this fails if small orders are all taken to be of one size.
test "best sellers don't go together just because some small orders are larger than others" {
  var store = Grocer.new(each(1, 2), 200, own_companions([]))
  var shop = store.shop(10_000, [1, 7])
  shop.settings.believed_only = true
  expect shop.recommend([each(1, 2, 3)]).is_empty()
}

// With so few products, the best sellers 1 and 2 are both mainstays, and meet in the larger orders.
test "one mainstay doesn't outrank a companion just because it shares larger orders with another" {
  products = List.filled_by(19, at => 12 + at)
  var store = Grocer.new(each(1, 2, 3), 30, weak_companions(products))
  shop = store.shop(30_000, [1, each(5, 7)])
  for product in products {
    expect shop.recommend([2, product], limit: 1).map(it => it.item) == store.companions([product])
  }
}

type Steady = Int where 15 <= it <= 60
type Orders = Int where 0 <= it <= 400
type Bagless = Int where 1 <= it <= 100

// At least six orders in seven take a bag. The others may be small or large.
test "an item that nearly everyone takes doesn't outrank a companion" (
  with_sauce: Steady,
  without_sauce: Orders,
  bagless: Bagless,
) {
  shop = shop_of([
    (with_sauce, "bag pasta sauce"),
    (without_sauce, "bag pasta"),
    (600, "bag bread"),
    (bagless, each("voucher", "voucher card", "voucher card ribbon box")),
  ])

  expect outranks(shop, "pasta", "sauce", "bag")
}

type Apart = Int where 0 <= it <= 70

// The soap is in just two orders, with the pasta or with the caviar, which is as rare as it is.
test "a couple of chance meetings don't outrank a steady companion" (
  pasta_alone: Apart,
  sauce_alone: Apart,
  more_bread: Orders,
) {
  shop = shop_of([
    (30, "pasta sauce"),
    (pasta_alone, "pasta"),
    (sauce_alone, "sauce"),
    (2, each("pasta soap", "caviar soap")),
    (800 + more_bread, "bread"),
  ])

  expect outranks(shop, "pasta caviar", "sauce", "soap")
}

type BulkSize = Int where 0 <= it <= 600
type BulkOrder { others: BulkSize, has_pasta: Bool, has_sauce: Bool }
type BulkOrders = List<BulkOrder> where it.size <= 4

test "a few orders of any size, whatever they take, don't cost a steady companion its place" (
  pasta_alone: Apart,
  sauce_alone: Apart,
  bulk: BulkOrders,
) {
  set_time_limit(120s)
  var shop = shop_of([
    (30, "pasta sauce"),
    (pasta_alone, "pasta"),
    (sauce_alone, "sauce"),
    (2, "pasta soap"),
    (800, "bread"),
  ])

  for at, order in bulk {
    var items = basket(padded("", "aisle{at}-", order.others))
    if order.has_pasta { items.push("pasta") }
    if order.has_sauce { items.push("sauce") }
    shop.add(items)
  }

  expect first_for(shop, "pasta") == "sauce" and first_for(shop, "sauce") == "pasta"
}

type Wholesale = Int where 0 <= it <= 10

// A wholesale order is drawn like any other, and has most of the grocer's products.
test "wholesale orders don't hide companions that are also bought alone" (
  seed: u32,
  wholesale: Wholesale,
) {
  set_time_limit(120s)
  products = [15, 20, 25]
  var store = Grocer.new(seed, 400, neighboring_companions(products))
  var shop = store.shop(3000, [2, 4])
  for _ in 0..wholesale { shop.add(store.order(4000)) }
  for product in products {
    expect shop.recommend([product], limit: 1).map(it => it.item) == store.companions([product])
  }
}

// Most of the catalog is in no other order, so those items have met everything there and only
// there.
test "meetings in orders of the whole catalog don't outrank a companion" (
  seed: u32,
  wholesale: Wholesale,
) {
  set_time_limit(120s)
  var store = Grocer.new(seed, 100, own_companions([20, 25, 30]))
  var shop = store.shop(3000, [4, 16])
  catalog = List.filled_by(300, at => at + 1) + store.companions([20, 25, 30])
  for _ in 0..wholesale { shop.add(catalog) }
  for _ in 0..10 {
    cart = store.cart(16)
    expect store.companions(cart).has(shop.recommend(cart)[0].item)
  }
}

// An album is only ever bought whole, but two of its songs are also bought alone.
test "a bundle that's larger than every other order is still evidence" {
  shop = shop_of([
    (40, padded("hit single", "song", each(6, 14, 30, 100))),
    (10, "hit"),
    (10, "single"),
    (2, "hit soap"),
    (5000, "bread milk"),
  ])

  expect shop.recommend(["hit"], limit: 200).last()?.item == "soap"
  expect shop.similarity("hit", "single") > shop.similarity("hit", "soap")
}

type AlbumSize = Int where 3 <= it <= 127
type Plays = Int where 0 <= it <= 3000

// The album's songs are only in large baskets, as a crate is, but they do go with the hit.
test "a large bundle outranks chance meetings, however popular one of its items is" (
  size: AlbumSize,
  plays: Plays,
) {
  set_time_limit(120s)
  shop = shop_of([
    (40, padded("hit", "song", size - 1)),
    (plays, "hit bread"),
    (2, "hit soap"),
    (5000, "bread milk"),
  ])

  expect first_for(shop, "hit") == "song0"
}

type Milk = Int where 0 <= it <= 600

test "a popular companion outranks chance meetings, even if most orders take it" (milk: Milk) {
  shop = shop_of([
    (90, "cereal milk"),
    (2, "cereal soap"),
    (8, "cereal"),
    (milk, "milk"),
    (900 - milk, "bread"),
  ])

  expect outranks(shop, "cereal", "milk", "soap")
}

type Handful = Int where 2 <= it <= 8
type Soap = Int where 30 <= it <= 200
type MoreMilk = Int where 0 <= it <= 7200

// Nine orders of cereal in ten take milk, and up to three in four of the others do. The caviar and
// the candles are in just two orders. With the extras, the orders are of many sizes.
test "a popular companion outranks a handful of chance meetings with anything in the cart" (
  meetings: Handful,
  soap: Soap,
  milk: MoreMilk,
  has_extras: Bool,
) {
  set_time_limit(120s)
  extras = if has_extras { "eggs ham jam tea" } else { "" }
  shop = shop_of([
    (360, "cereal milk"),
    (meetings, "cereal soap"),
    (40 - meetings, "cereal bread"),
    (soap, "soap bread"),
    (2, "caviar candles"),
    (milk, "milk bread"),
    (9600 - milk, "bread rice {extras}"),
  ])

  expect first_for(shop, "cereal") == "milk"
  expect first_for(shop, "cereal caviar") == "milk"
}
