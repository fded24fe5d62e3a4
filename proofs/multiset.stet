// Two collections of baskets that hold each basket equally often have the same totals, however
// they're listed.

import ../tally { have_same_items }

pub spec data Held<Item: Key + Copy + Owned> { items: List<Item>, times: Int }

pub spec fn times_in<Item: Key + Copy + Owned>(all: [Held<Item>], basket: [Item]) -> Int {
  all.sum(held => if have_same_items(held.items, basket) { held.times } else { 0 })
}

// How many baskets hold all of the needed items, or their volume if it's `by_size`.
pub spec fn total<Item: Key + Copy + Owned>(
  all: [Held<Item>],
  needed: [Item],
  by_size: Bool,
) -> Int {
  all.sum(held => weight(held.items, needed, by_size) * held.times)
}

pub spec fn weight<Item: Key + Copy + Owned>(basket: [Item], needed: [Item], by_size: Bool) -> Int {
  if not every item in needed { basket.has(item) } { 0 } else if by_size { basket.size } else { 1 }
}

pub spec fn has_no_repeats<Item: Key + Copy + Owned>(all: [Held<Item>]) -> Bool {
  every held in all { held.items.all_distinct(item => item) }
}

spec fn without_basket<Item: Key + Copy + Owned>(
  all: [Held<Item>],
  basket: [Item],
) -> [Held<Item>] {
  all.filter(held => not have_same_items(held.items, basket))
}

// Each step takes every copy of one basket out of both.
pub proof fn totals_agree<Item: Key + Copy + Owned>(
  a: [Held<Item>],
  b: [Held<Item>],
  needed: [Item],
  by_size: Bool,
) {
  require has_no_repeats(a), has_no_repeats(b)
  require every held in a { times_in(a, held.items) == times_in(b, held.items) }
  require every held in b { times_in(a, held.items) == times_in(b, held.items) }
  decreases a.size + b.size
  claim total(a, needed, by_size) == total(b, needed, by_size)

  if a.size + b.size == 0 { return }
  basket = if a.size > 0 { a[0].items } else { b[0].items }
  prove have_same_items(basket, basket)
  rest_a = without_basket(a, basket)
  rest_b = without_basket(b, basket)
  total_splits(a, basket, needed, by_size)
  total_splits(b, basket, needed, by_size)

  // What's left of the two still holds each basket equally often.
  prove every held in rest_a { times_in(rest_a, held.items) == times_in(rest_b, held.items) } by {
    others_stay(a, basket, held.items)
  }

  // That goes for the second one's baskets too.
  prove every held in rest_b { times_in(rest_a, held.items) == times_in(rest_b, held.items) }

  totals_agree(rest_a, rest_b, needed, by_size)
}

proof fn total_splits<Item: Key + Copy + Owned>(
  all: [Held<Item>],
  basket: [Item],
  needed: [Item],
  by_size: Bool,
) {
  require has_no_repeats(all), basket.all_distinct(item => item)
  claim total(all, needed, by_size)
    == total(without_basket(all, basket), needed, by_size)
      + weight(basket, needed, by_size) * times_in(all, basket)

  if all.last() is some(last) {
    total_splits(all[..all.size - 1], basket, needed, by_size)
    if have_same_items(last.items, basket) { weights_agree(last.items, basket, needed, by_size) }
  }
}

proof fn weights_agree<Item: Key + Copy + Owned>(
  a: [Item],
  b: [Item],
  needed: [Item],
  by_size: Bool,
) {
  require a.all_distinct(item => item), b.all_distinct(item => item), have_same_items(a, b)
  claim weight(a, needed, by_size) == weight(b, needed, by_size)

  pigeonhole(a, item => item, b)
  pigeonhole(b, item => item, a)
}

proof fn others_stay<Item: Key + Copy + Owned>(all: [Held<Item>], gone: [Item], other: [Item]) {
  require not have_same_items(other, gone)
  claim times_in(without_basket(all, gone), other) == times_in(all, other)

  prove every held in all {
    not (have_same_items(held.items, gone) and have_same_items(held.items, other))
  }
}
