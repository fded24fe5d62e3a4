// Asks full-sized grocers about 50 products whose companions are best sellers, and panics if too
// few get theirs first.

import ../tests/full_grocer {
  check_first_places, five_places, many_sizes, one_size, open_grocer, products,
}
import ../tests/grocer { best_selling_companions }

fn check(seed: Int, sizes: [Int], at_least: Int) {
  var trial = open_grocer(seed, sizes, best_selling_companions(products(50)))
  trial.carts = products(50).map(product => [product])
  check_first_places(five_places(trial), at_least)
}

fn main() {
  for seed in 1..=3 {
    check(seed, one_size, at_least: 48)
    check(seed, many_sizes, at_least: 45)
  }
}
