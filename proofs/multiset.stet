// Two collections of baskets that hold each basket equally often have the same totals, however
// they're listed.

import ../sizes { is_in_band }
import ../tally { have_same_items }

pub spec data Held<Item: Key + Copy + Owned> { items: List<Item>, times: Int }

pub spec fn times_in<Item: Key + Copy + Owned>(all: [Held<Item>], basket: [Item]) -> Int {
  all.sum(held => if have_same_items(held.items, basket) { held.times } else { 0 })
}

// What's added up: all baskets, those of one band of sizes, or that band's volume.
pub type Measure = baskets | baskets_in(Size) | volume_in(Size)

// The measure of the baskets that hold all of the needed items.
pub spec fn total<Item: Key + Copy + Owned>(
  all: [Held<Item>],
  needed: [Item],
  measure: Measure,
) -> Int {
  all.sum(held => weight(held.items, needed, measure) * held.times)
}

pub spec fn weight<Item: Key + Copy + Owned>(
  basket: [Item],
  needed: [Item],
  measure: Measure,
) -> Int {
  if every item in needed { basket.has(item) } { weight_of_size(basket.size, measure) } else { 0 }
}

pub spec fn weight_of_size(size: Int, measure: Measure) -> Int {
  match measure {
    :baskets => 1
    :baskets_in(at) => if is_in_band(size, at) { 1 } else { 0 }
    :volume_in(at) => if is_in_band(size, at) { size } else { 0 }
  }
}

pub spec fn has_no_repeats<Item: Key + Copy + Owned>(all: [Held<Item>]) -> Bool {
  every held in all { held.items.all_distinct(item => item) }
}

spec fn without_basket<Item: Key + Copy + Owned>(
  all: [Held<Item>],
  basket: [Item],
) -> [Held<Item>] {
  all.filter(held => not have_same_items(held.items, basket))
}

// Each step takes every copy of one basket out of both.
pub proof fn totals_agree<Item: Key + Copy + Owned>(
  a: [Held<Item>],
  b: [Held<Item>],
  needed: [Item],
  measure: Measure,
) {
  require has_no_repeats(a), has_no_repeats(b)
  require every held in a { times_in(a, held.items) == times_in(b, held.items) }
  require every held in b { times_in(a, held.items) == times_in(b, held.items) }
  decreases a.size + b.size
  claim total(a, needed, measure) == total(b, needed, measure)

  if a.size + b.size == 0 { return }
  basket = if a.size > 0 { a[0].items } else { b[0].items }
  prove have_same_items(basket, basket)
  rest_a = without_basket(a, basket)
  rest_b = without_basket(b, basket)
  total_splits(a, basket, needed, measure)
  total_splits(b, basket, needed, measure)

  // What's left of the two still holds each basket equally often.
  prove every held in rest_a { times_in(rest_a, held.items) == times_in(rest_b, held.items) } by {
    others_stay(a, basket, held.items)
  }

  // That goes for the second one's baskets too.
  prove every held in rest_b { times_in(rest_a, held.items) == times_in(rest_b, held.items) }

  totals_agree(rest_a, rest_b, needed, measure)
}

proof fn total_splits<Item: Key + Copy + Owned>(
  all: [Held<Item>],
  basket: [Item],
  needed: [Item],
  measure: Measure,
) {
  require has_no_repeats(all), basket.all_distinct(item => item)
  claim total(all, needed, measure)
    == total(without_basket(all, basket), needed, measure)
      + weight(basket, needed, measure) * times_in(all, basket)

  if all.last() is some(last) {
    total_splits(all[..all.size - 1], basket, needed, measure)
    if have_same_items(last.items, basket) { weights_agree(last.items, basket, needed, measure) }
  }
}

proof fn weights_agree<Item: Key + Copy + Owned>(
  a: [Item],
  b: [Item],
  needed: [Item],
  measure: Measure,
) {
  require a.all_distinct(item => item), b.all_distinct(item => item), have_same_items(a, b)
  claim weight(a, needed, measure) == weight(b, needed, measure)

  pigeonhole(a, item => item, b)
  pigeonhole(b, item => item, a)
}

proof fn others_stay<Item: Key + Copy + Owned>(all: [Held<Item>], gone: [Item], other: [Item]) {
  require not have_same_items(other, gone)
  claim times_in(without_basket(all, gone), other) == times_in(all, other)

  prove every held in all {
    not (have_same_items(held.items, gone) and have_same_items(held.items, other))
  }
}
