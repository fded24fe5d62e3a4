// Small shops whose counts are easy to follow, for the tests that share them.

import together { Recommender }
import ./words { padded, shop_of }

// It has 1,000 baskets.
pub fn pasta_shop() -> Recommender<Text> {
  shop_of([
    (40, "pasta sauce"),
    (30, "pasta cheese"),
    (20, "pasta basil"),
    (20, "pasta pesto"),
    (2, "pasta soap"),
    (30, "wine cheese"),
    (3, "wine pesto"),
    (3, "basil bread"),
    (852, "bread milk"),
  ])
}

// Milk is in 70% of 30,000 orders, and in 90% of those with cereal. Each order has two items, apart
// from the extras, which join those with both cereal and milk.
pub fn dairy(cereal: Int, soap: Int, cereal_and_soap: Int, extras: Int = 0) -> Recommender<Text> {
  with_milk = cereal * 9 / 10
  shop_of([
    (with_milk, padded("cereal milk", "extra", extras)),
    (cereal_and_soap, "cereal soap"),
    (cereal - with_milk - cereal_and_soap, "cereal bread"),
    (soap - cereal_and_soap, "soap bread"),
    (21_000 - with_milk, "milk bread"),
    (9000 - (cereal - with_milk) - (soap - cereal_and_soap), "bread eggs"),
  ])
}

// It has this many times of every order but the soap's.
pub fn diner(meal: Str, meals: Int, burgers: Int, times: Int = 1) -> Recommender<Text> {
  shop_of([
    (times * meals, meal),
    (times * burgers, "burger"),
    (times * 100, "fries"),
    (times * 100, "coffee"),
    (times * 20, "coffee cake"),
    (times * 100, "tea scone jam cream butter"),
    (2, "burger soap"),
  ])
}
