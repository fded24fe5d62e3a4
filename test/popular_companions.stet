// Asks a full-sized grocer about 50 products whose companions are best sellers, and panics if too
// few get theirs first.

import ../tests/grocer { Grocer, best_selling_companions }

fn check(seed: Int, sizes: [Int], at_least: Int) {
  // Products 55, 60 and so on to 300 have companions.
  products = List.filled_by(50, at => 55 + 5 * at)
  var store = Grocer.new(seed, 3000, best_selling_companions(products))
  shop = store.shop(30_000, sizes)
  right = products.count(it => store.companions([it]).has(shop.recommend([it])[0].item))
  Console.print("orders of {sizes} draws, seed {seed}: the companion is first for {right} products")
  if right < at_least { panic("too few products got their companion first") }
}

fn main() {
  for seed in 1..=3 {
    check(seed, [2, 4, 8, 16, 40], at_least: 45)
    check(seed, [14], at_least: 48)
  }
}
