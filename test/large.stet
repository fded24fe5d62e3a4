// Runs a large shop, the longest playlist allowed and some far longer ones through the package, and
// prints how long each part takes. It panics if an answer is wrong.

import random
import together { BasketTooLarge, Recommender, UnknownBasket }

const orders = 200_000
const products = 50_000
const playlist_size = 2000

// Ten items, of which one is a bag. Low numbers are far more popular than high ones.
fn order(number: Int) -> List<Text> {
  var rng = random.new(number)
  var items = List.filled_by(9, _ => "product {F64(products).pow(rng.float()).floor()}")
  items.push("bag")
  items
}

fn timed<E>(what: Str, work: fn() fails E) {
  start = Clock.monotonic()
  work()
  Console.print("{what}: {(Clock.monotonic() - start).ms()} ms")
}

fn run_shop() {
  var shop = Recommender<Text>.new()
  timed("add {orders} orders", () => {
    for number in 0..orders { shop.add(order(number)) }
  })

  timed("recommend for 200 orders", () => {
    for number in 0..200 {
      if shop.recommend(order(number)).size != 10 { panic("order {number} lacks suggestions") }
    }
  })

  run_filling(shop)
  run_with_withheld(edit shop)
  run_filling(shop)
  timed("remove every order", () => {
    for number in 0..orders {
      shop.remove(order(number)) catch _ { panic("order {number} was refused") }
    }
  })

  if shop.basket_count() != 0 or shop.count("bag") != 0 { panic("a count was left behind") }
}

// Four products in five are withheld, and the places go to the best of the rest.
fn run_with_withheld(edit shop: Recommender<Text>) {
  rankings = List.filled_by(20, number => shop.recommend(order(number), products))
  timed("withhold {products / 5 * 4} products", () => {
    for number in 0..products {
      if number % 5 != 0 { shop.withhold("product {number}") }
    }
  })

  timed("recommend for 200 orders without them", () => {
    for number in 0..200 {
      if shop.recommend(order(number)).is_empty() { panic("order {number} lacks suggestions") }
    }
  })

  for number, full in rankings {
    left = full.filter(suggestion => suggestion.item.ends_with("5"))
    best = shop.recommend(order(number), limit: 5, allow: item => not item.ends_with("0"))
    if best != left.first_items(5) { panic("order {number} has the wrong suggestions") }
  }
}

// An empty cart has no usual suggestions, so all of its time goes to filling. The bag is in every
// order, so it's no filler.
fn run_filling(shop: Recommender<Text>) {
  best_sellers = List
    .filled_by(products, number => "product {number}")
    .filter(item => shop.count(item) > 0 and not shop.is_withheld(item))
    .sorted_by(item => (-shop.count(item), item[..]))

  timed("fill five places 200 times", () => {
    for _ in 0..200 { check_fillers(shop, best_sellers[..5], 5) }
  })

  timed("fill {best_sellers.size} places", () => check_fillers(shop, best_sellers, 1 << 56))
}

fn check_fillers(shop: Recommender<Text>, expected: [Text], limit: Size) {
  answer = shop.recommend([], limit, fill: true)
  if answer.map(filler => filler.item) != expected { panic("the wrong fillers came") }
}

// This is the most work for the shortlist, since each product ties with all that were added before
// it, and comes ahead of them.
fn run_tied_shop() {
  var shop = Recommender<Text>.new()
  names = List.filled_by(products, number => "product {number.zero_pad(5)}")
  for name in reverse names { shop.add([name]) }
  timed("fill five places 200 times from {products} ties", () => {
    for _ in 0..200 { check_fillers(shop, names[..5], 5) }
  })

  for name in names { shop.withhold(name) }
  timed("find that they're all withheld 200 times", () => {
    for _ in 0..200 { check_fillers(shop, [], 5) }
  })
}

fn run_playlist() {
  var radio = Recommender<Int>.new()
  songs = List.filled_by(playlist_size, song => song)
  radio.add([-1])
  timed("add a playlist of {playlist_size} songs twice", () => {
    radio.add(songs)
    radio.add(songs)
  })

  half = playlist_size / 2
  timed("suggest its second half from its first", () => {
    best = radio.recommend(songs[..half], playlist_size)
    if best.map(suggestion => suggestion.item) != songs[half..] { panic("the wrong songs came") }
  })
}

// No memory would hold this playlist's pairs, and just visiting them would take minutes or more.
fn run_enormous_playlist(size: Size) {
  var radio = Recommender<Int>.new()
  for songs in [[0, -1], [0, -1], [-2, -3]] { radio.add(songs) }
  before = radio.recommend([0])
  songs = List.filled_by(size, song => song)
  timed("refuse a playlist of {size} songs", () => {
    radio.add(songs) catch BasketTooLarge(e) {
      if e.size == size and e.limit == playlist_size { return }
    }

    panic("the playlist wasn't refused as it should be")
  })

  timed("suggest a song for it", () => {
    if before.size != 1 or radio.recommend(songs) != before { panic("the wrong songs came") }
  })

  timed("fill its other places", () => {
    answer = radio.recommend(songs, fill: true)
    if answer.map(it => it.item) != [-1, -3, -2] { panic("the wrong fillers came") }
  })

  timed("try to remove it", () => {
    radio.remove(songs) catch UnknownBasket(_) { return }
    panic("the playlist was held")
  })
}

fn main() {
  run_shop()
  run_tied_shop()
  run_playlist()
  for size in [100_000, 3_000_000] { run_enormous_playlist(size) }
}
