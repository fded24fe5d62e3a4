// Asks a full-sized grocer about 500 carts, and panics if too few get a real companion first.

import ../tests/grocer { Grocer, own_companions }

fn check(seed: Int, sizes: [Int], at_least: Int) {
  // Products 55, 60 and so on to 1,000 have companions.
  var store = Grocer.new(seed, 3000, own_companions(List.filled_by(190, at => 55 + 5 * at)))
  shop = store.shop(30_000, sizes)
  var right = 0
  for _ in 0..500 {
    cart = store.cart(16)
    if store.companions(cart).has(shop.recommend(cart)[0].item) { right += 1 }
  }

  Console.print("orders of {sizes} draws, seed {seed}: a companion is first for {right} carts")
  if right < at_least { panic("too few carts got a companion first") }
}

fn main() {
  for seed in 1..=3 {
    check(seed, [14], at_least: 495)
    check(seed, [2, 4, 8, 16, 40], at_least: 495)
  }
}
