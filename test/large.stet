// Runs a large shop and a very long playlist through the package, and prints how long each part
// takes. It panics if an answer is wrong.

import random
import together { Recommender }

const orders = 200_000
const products = 50_000
const playlist_size = 2000

// Ten items, of which one is a bag. Low numbers are far more popular than high ones.
fn order(number: Int) -> List<Text> {
  var rng = random.new(number)
  var items = List.filled_by(9, _ => "product {F64(products).pow(rng.float()).floor()}")
  items.push("bag")
  items
}

fn timed<E>(what: Str, work: fn() fails E) {
  start = Clock.monotonic()
  work()
  Console.print("{what}: {(Clock.monotonic() - start).ms()} ms")
}

fn run_shop() {
  var shop = Recommender<Text>.new()
  timed("add {orders} orders", () => {
    for number in 0..orders { shop.add(order(number)) }
  })

  timed("recommend for 200 orders", () => {
    for number in 0..200 {
      if shop.recommend(order(number)).size != 10 { panic("order {number} lacks suggestions") }
    }
  })

  timed("remove every order", () => {
    for number in 0..orders {
      shop.remove(order(number)) catch _ { panic("order {number} was refused") }
    }
  })

  if shop.basket_count() != 0 or shop.count("bag") != 0 { panic("a count was left behind") }
}

fn run_playlist() {
  var radio = Recommender<Int>.new()
  songs = List.filled_by(playlist_size, song => song)
  radio.add([-1])
  timed("add a playlist of {playlist_size} songs twice", () => {
    radio.add(songs)
    radio.add(songs)
  })

  half = playlist_size / 2
  timed("suggest its second half from its first", () => {
    best = radio.recommend(songs[..half], playlist_size)
    if best.map(suggestion => suggestion.item) != songs[half..] { panic("the wrong songs came") }
  })
}

fn main() {
  run_shop()
  run_playlist()
}
