// Fills five places for 500 carts in a full-sized grocer. It panics if `believed_only` loses a real
// companion, or keeps any of the luck.

import together { Recommender }
import ../tests/grocer { Grocer, own_companions }

type Places { companions: Int = 0, lucky: Int = 0 }

fn fill_places(shop: Recommender<Int>, store: Grocer, carts: [List<Int>]) -> Places {
  var places = Places {}
  for cart in carts {
    for suggestion in shop.recommend(cart, limit: 5) {
      if store.companions(cart).has(suggestion.item) {
        places.companions += 1
      } else {
        places.lucky += 1
      }
    }
  }

  places
}

fn check(sizes: [Int]) {
  // Products 55, 60 and so on to 1,000 have companions.
  var store = Grocer.new(1, 3000, own_companions(List.filled_by(190, at => 55 + 5 * at)))
  var shop = store.shop(30_000, sizes)
  carts = List.filled_by(500, _ => store.cart(16))
  off = fill_places(shop, store, carts)
  shop.settings.believed_only = true
  on = fill_places(shop, store, carts)
  Console.print(
    "orders of {sizes} draws: {on.companions} of {off.companions} companions stay, "
      + "and {on.lucky} of {off.lucky} lucky items"
  )

  if off.companions < carts.size or off.lucky < carts.size { panic("the carts show too little") }
  if on.companions < off.companions { panic("a real companion was lost") }
  if on.lucky > 0 { panic("a lucky item was believed") }
}

fn main() {
  check([14])
  check([2, 4, 8, 16, 40])
}
