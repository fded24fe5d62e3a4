// Asks full-sized grocers about 500 carts, whose companions are only bought with their products. It
// panics if too few get a companion first, or if `believed_only` loses one or keeps any luck.

import ../tests/full_grocer {
  Places, check_first_places, five_places, many_sizes, one_size, open_grocer, products,
}
import ../tests/grocer { own_companions }
import ../tests/trial { Trial }

// `off` is what the carts get without `believed_only`.
fn check_believed_only(edit trial: Trial, off: Places) {
  trial.shop.settings.believed_only = true
  on = five_places(trial)
  Console.print(
    "  {on.companions} of {off.companions} companions stay, "
      + "and {on.lucky} of {off.lucky} lucky items"
  )

  if min(off.companions, off.lucky) < trial.carts.size { panic("the carts show too little") }
  if on.companions < off.companions { panic("a real companion was lost") }
  if on.lucky > 0 { panic("a lucky item was believed") }
}

fn check(seed: Int, sizes: [Int]) {
  var trial = open_grocer(seed, sizes, own_companions(products(190)))
  trial.draw_carts(500, draws: 16)
  places = five_places(trial)
  check_first_places(places, at_least: 495)
  if seed == 1 { check_believed_only(edit trial, off: places) }
}

fn main() {
  for seed in 1..=3 {
    check(seed, one_size)
    check(seed, many_sizes)
  }
}
