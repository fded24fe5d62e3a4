// Asks full-sized grocers about many carts. It panics if too few get a real companion first, or if
// `believed_only` loses a real companion or keeps any of the luck.

import ../tests/grocer { Grocer, Ties, best_selling_companions, own_companions }
import ../tests/trial { Trial }

// The numbers of draws that an order may have.
const one_size: List<Int> = [14]
const many_sizes: List<Int> = [2, 4, 8, 16, 40]

// The products that have companions are 55, 60 and so on.
fn products(count: Size) -> List<Int> { List.filled_by(count, at => 55 + 5 * at) }

fn open_grocer(seed: Int, sizes: [Int], take ties: Ties) -> Trial {
  var store = Grocer.new(seed, 3000, ties)
  shop = store.shop(30_000, sizes)
  Trial { store, shop }
}

// How many of the places in the answers go to a companion of the cart, and how many to luck.
type Places { companions: Int = 0, lucky: Int = 0 }

fn five_places(trial: Trial) -> Places {
  var places = Places {}
  for cart in trial.carts {
    for item in trial.best(cart, 5) {
      if trial.store.companions(cart).has(item) {
        places.companions += 1
      } else {
        places.lucky += 1
      }
    }
  }

  places
}

fn check_first_places(trial: Trial, at_least: Int) {
  right = trial.carts.count(cart => trial.is_companion_first(cart))
  Console.print("  a companion is first for {right} of {trial.carts.size} carts")
  if right < at_least { panic("too few carts got a companion first") }
}

fn check_believed_only(edit trial: Trial) {
  off = five_places(trial)
  trial.shop.settings.believed_only = true
  on = five_places(trial)
  Console.print(
    "  {on.companions} of {off.companions} companions stay, "
      + "and {on.lucky} of {off.lucky} lucky items"
  )

  if min(off.companions, off.lucky) < trial.carts.size { panic("the carts show too little") }
  if on.companions < off.companions { panic("a real companion was lost") }
  if on.lucky > 0 { panic("a lucky item was believed") }
}

// These companions are only bought with their products, and the carts are drawn like orders.
fn check_own_companions(seed: Int, sizes: [Int]) {
  Console.print("own companions in orders of {sizes} draws, seed {seed}:")
  var trial = open_grocer(seed, sizes, own_companions(products(190)))
  trial.draw_carts(500, draws: 16)
  check_first_places(trial, at_least: 495)
  if seed == 1 { check_believed_only(edit trial) }
}

// These companions are best sellers anyway, and each cart is one product.
fn check_best_selling_companions(seed: Int, sizes: [Int], at_least: Int) {
  Console.print("best-selling companions in orders of {sizes} draws, seed {seed}:")
  var trial = open_grocer(seed, sizes, best_selling_companions(products(50)))
  trial.carts = products(50).map(product => [product])
  check_first_places(trial, at_least)
}

fn main() {
  for seed in 1..=3 {
    check_own_companions(seed, one_size)
    check_own_companions(seed, many_sizes)
    check_best_selling_companions(seed, one_size, at_least: 48)
    check_best_selling_companions(seed, many_sizes, at_least: 45)
  }
}
