// Measures how often a believed companion is outranked, in the shops that the README gives as
// limits. It panics if that's not as often as the README says, or if the README's remedy doesn't
// work.

import ../tests/grocer {
  Grocer, Ties, best_selling_companions, crate, own_companions, weak_companions,
}
import ../tests/trial { Trial }

fn from_to(low: Int, high: Int) -> List<Int> { List.filled_by(high - low + 1, at => low + at) }

// Products 15, 20 and so on to 260 have companions.
fn products() -> List<Int> { List.filled_by(50, at => 15 + 5 * at) }

// Whether a companion of one of the cart's products is suggested, and believed to go with it.
fn has_believed_companion(trial: Trial, cart: [Int]) -> Bool {
  store = trial.store
  answer = trial.shop.recommend(cart, cart.size, item => store.companions(cart).has(item))
  answer.any(suggestion => {
    suggestion.supports.any(it => it.believed and store.companions([it.item]).has(suggestion.item))
  })
}

// Only the carts that have a believed companion count, and the range is in 100 of those.
fn check(trial: Trial, what: Str, range: (Int, Int), happens: fn(Trial, [Int]) -> Bool) {
  carts = trial.carts.filter(cart => has_believed_companion(trial, cart))
  count = carts.count(cart => happens(trial, cart))
  Console.print("{what}: {count} of {carts.size} carts")
  if carts.size < 30 or not (range.0 * carts.size <= 100 * count <= range.1 * carts.size) {
    panic("a limit isn't where the README says")
  }
}

fn is_crate_first(trial: Trial, cart: [Int]) -> Bool { trial.best(cart, 1) == [crate] }

fn is_crate_ahead(trial: Trial, cart: [Int]) -> Bool {
  rivals = trial.store.companions(cart) + [crate]
  trial.shop.recommend(cart, 1, item => rivals.has(item))[0].item == crate
}

fn is_companion_beaten(trial: Trial, cart: [Int]) -> Bool {
  not trial.store.companions(cart).has(trial.best(cart, 1)[0])
}

fn with_crates(take ties: Ties) -> Trial {
  var store = Grocer.new(1, 2000, ties)
  shop = store.shop(30_000, from_to(2, 40), crate_from: 25)
  Trial { store, shop }
}

fn check_crate() {
  var trial = with_crates(best_selling_companions(products()))
  for (draws, range) in [(2, (5, 10)), (4, (13, 21)), (16, (27, 31))] {
    trial.draw_carts(400, Size(draws))
    check(trial, "a crate is ahead for {draws} draws", range, is_crate_ahead)
    check(trial, "and is first", (2, 14), is_crate_first)
  }

  for is_on in [true, false] {
    trial.shop.settings.believed_only = is_on
    if trial.best([8, 25], 2) != [crate, 2] { panic("the crate isn't first for 8 and 25") }
  }

  trial.shop.withhold(crate)
  if trial.best([8, 25], 1) != [2] { panic("withholding the crate doesn't help") }
}

fn check_crate_beside_own_companions() {
  var trial = with_crates(own_companions(products()))
  trial.draw_carts(400, draws: 16)
  check(trial, "a crate is ahead of a companion that's no best seller", (0, 0), is_crate_ahead)
}

fn check_long_playlists() {
  var store = Grocer.new(1, 50_000, best_selling_companions(products()))
  shop = store.shop(20_000, from_to(10, 120))
  var trial = Trial { store, shop, carts: products().map(song => [song]) }
  check(trial, "luck is first", (10, 30), is_companion_beaten)
  if trial.best([80], 2) != [28_672, 3] { panic("luck isn't first for song 80") }

  trial.shop.settings.believed_only = true
  check(trial, "and is believed", (0, 5), is_companion_beaten)
  if trial.best([80], 1) != [3] { panic("believed_only doesn't keep the luck out") }
}

// Item 0 is fuel, which is always bought alone.
fn check_fuel_station() {
  var store = Grocer.new(1, 2000, weak_companions(products()))
  shop = store.shop(30_000, from_to(2, 7))
  var trial = Trial { store, shop, carts: products().map(product => [2, product]) }
  for (fuel, range) in [(30_000, (0, 0)), (100_000, (19, 40))] {
    while trial.shop.count(0) < fuel { trial.shop.add([0]) }
    check(trial, "a best seller is first beside {fuel} of fuel", range, is_companion_beaten)
  }
}

fn main() {
  check_crate()
  check_crate_beside_own_companions()
  check_long_playlists()
  check_fuel_station()
}
