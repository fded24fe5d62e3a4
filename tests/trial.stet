// A shop that a made-up grocer has filled, and the carts that a script asks it about.

import together { Recommender }
import ./grocer { Grocer }

pub data Trial { store: Grocer, shop: Recommender<Int>, carts: List<List<Int>> = [] }

pub fn Trial.draw_carts(edit self, count: Size, draws: Size) {
  @carts = List.filled_by(count, _ => @store.cart(draws))
}

pub fn Trial.best(self, cart: [Int], limit: Size) -> List<Int> {
  @shop.recommend(cart, limit).map(suggestion => suggestion.item)
}
