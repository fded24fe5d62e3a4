// A grocer with 30,000 orders from 3,000 products, for the scripts that ask it for companions.

import ./grocer { Grocer, Ties }
import ./trial { Trial }

// The numbers of draws that an order may have.
pub const one_size: List<Int> = [14]
pub const many_sizes: List<Int> = [2, 4, 8, 16, 40]

// The products that have companions are 55, 60 and so on.
pub fn products(count: Size) -> List<Int> { List.filled_by(count, at => 55 + 5 * at) }

pub fn open_grocer(seed: Int, sizes: [Int], take ties: Ties) -> Trial {
  Console.print("orders of {sizes} draws, seed {seed}:")
  var store = Grocer.new(seed, 3000, ties)
  shop = store.shop(30_000, sizes)
  Trial { store, shop }
}

// How many places in the carts' answers go to a companion and to luck, and how many of the answers
// have a companion first.
pub data Places { companions: Int = 0, lucky: Int = 0, companions_first: Int = 0 }

pub fn five_places(trial: Trial) -> Places {
  var places = Places {}
  for cart in trial.carts {
    companions = trial.store.companions(cart)
    best = trial.best(cart, 5)
    places.companions += best.count(item => companions.has(item))
    places.lucky += best.count(item => not companions.has(item))
    places.companions_first += Int(companions.has(best[0]))
  }

  places
}

pub fn check_first_places(places: Places, at_least: Int) {
  right = places.companions_first
  Console.print("  a companion is first for {right} carts")
  if right < at_least { panic("too few carts got a companion first") }
}
