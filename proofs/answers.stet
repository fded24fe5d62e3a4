// Shows that the claims of `recommend` allow just one answer for the baskets that are held.

part of together

internal proof fn same_answers<Item: Key + Copy + Owned>(
  a: Recommender<Item>,
  b: Recommender<Item>,
  from_a: [Suggestion<Item>],
  from_b: [Suggestion<Item>],
  basket: [Item],
  limit: Size,
  before: fn(Item, Item) -> Bool,
  allow: fn(Item) -> Bool,
) {
  require a.holds_same_as(b),
    a.withholds_same_as(b),
    a.is_answer(from_a, basket, limit, before, allow),
    b.is_answer(from_b, basket, limit, before, allow)
  require every x: Item, y: Item { not (before(x, y) and before(y, x)) }
  claim identical(from_a, from_b)

  prove are_alike(a, b) by { same_baskets_are_alike(a, b) }

  winners_are_kept(a, b, from_a, from_b, basket, limit, before, allow)
  winners_are_kept(b, a, from_b, from_a, basket, limit, before, allow)
  prove every at in 0..min(from_a.size, from_b.size) {
    if from_a[at].item == from_b[at].item { identical(from_a[at], from_b[at]) }
  } by {
    same_supports(a, b, from_a[at], from_b[at], basket, before)
  }

  same_winners(from_a, from_b, limit, before, min(from_a.size, from_b.size))
}

spec fn are_alike<Item: Key + Copy + Owned>(a: Recommender<Item>, b: Recommender<Item>) -> Bool {
  every first: Item, second: Item {
    a.counts(first, second) == b.counts(first, second)
      and identical(a.similarity(first, second), b.similarity(first, second))
      and a.is_believed(first, second) == b.is_believed(first, second)
  }
}

proof fn same_baskets_are_alike<Item: Key + Copy + Owned>(
  a: Recommender<Item>,
  b: Recommender<Item>,
) {
  require a.holds_same_as(b)
  claim every first: Item, second: Item {
    a.counts(first, second) == b.counts(first, second)
      and identical(a.similarity(first, second), b.similarity(first, second))
      and a.is_believed(first, second) == b.is_believed(first, second)
  } by {
    same_similarity(a, b, first, second)
  }
}

proof fn same_supports<Item: Key + Copy + Owned>(
  a: Recommender<Item>,
  b: Recommender<Item>,
  from_a: Suggestion<Item>,
  from_b: Suggestion<Item>,
  basket: [Item],
  before: fn(Item, Item) -> Bool,
) {
  require are_alike(a, b), from_a.item == from_b.item
  require a.has_true_supports(from_a, basket),
    a.has_all_supports(from_a, basket),
    are_ranked(from_a.supports, before)
  require b.has_true_supports(from_b, basket),
    b.has_all_supports(from_b, basket),
    are_ranked(from_b.supports, before)
  claim identical(from_a.supports, from_b.supports)

  same_members_sorted(
    from_a.supports,
    from_b.supports,
    (x, y) => x.similarity > y.similarity
      or (x.similarity == y.similarity and before(x.item, y.item)),
  )
}

// Each of these suggestions is among the others too, unless they're a full list of better ones.
spec fn are_kept_or_beaten<Item: Key + Copy + Owned>(
  suggestions: [Suggestion<Item>],
  others: [Suggestion<Item>],
  limit: Size,
  before: fn(Item, Item) -> Bool,
) -> Bool {
  every suggestion in suggestions {
    (any other in others {
      other.item == suggestion.item and identical(other.score, suggestion.score)
    })
      or (others.size == limit and every other in others {
        other.score > suggestion.score
          or (other.score == suggestion.score and before(other.item, suggestion.item))
      })
  }
}

proof fn winners_are_kept<Item: Key + Copy + Owned>(
  a: Recommender<Item>,
  b: Recommender<Item>,
  from_a: [Suggestion<Item>],
  from_b: [Suggestion<Item>],
  basket: [Item],
  limit: Size,
  before: fn(Item, Item) -> Bool,
  allow: fn(Item) -> Bool,
) {
  require are_alike(a, b), a.withholds_same_as(b), a.is_answer(from_a, basket, limit, before, allow)
  require b.are_best(from_b, basket, limit, before, allow)
  claim are_kept_or_beaten(from_a, from_b, limit, before)

  prove every suggestion in from_a {
    identical(suggestion.score, b.score(basket, suggestion.item))
  }

  prove every suggestion in from_a {
    any chosen in basket { b.similarity(chosen, suggestion.item) > 0.0 }
  } by {
    prove b.similarity(suggestion.supports[0].item, suggestion.item) > 0.0
  }
}

// At the first place where two such lists differed, each would have to have the better item.
proof fn same_winners<Item: Key + Copy + Owned>(
  a: [Suggestion<Item>],
  b: [Suggestion<Item>],
  limit: Size,
  before: fn(Item, Item) -> Bool,
  places: Int,
) {
  require is_ranked(a, before), a.all_distinct(suggestion => suggestion.item), a.size <= limit
  require is_ranked(b, before), b.all_distinct(suggestion => suggestion.item), b.size <= limit
  require are_kept_or_beaten(a, b, limit, before), are_kept_or_beaten(b, a, limit, before)
  require every x: Item, y: Item { not (before(x, y) and before(y, x)) }
  require 0 <= places <= min(a.size, b.size)
  decreases places
  claim every at in 0..places { a[at].item == b[at].item }
  claim if places == min(a.size, b.size) { a.size == b.size }

  if places > 0 { same_winners(a, b, limit, before, places - 1) }
}

// What's left of the full ranking keeps all of the promises, so it's the one possible answer.
internal proof fn answer_is_cut_from_full<Item: Key + Copy + Owned>(
  shop: Recommender<Item>,
  open: Recommender<Item>,
  answer: [Suggestion<Item>],
  full: [Suggestion<Item>],
  basket: [Item],
  limit: Size,
  before: fn(Item, Item) -> Bool,
  allow: fn(Item) -> Bool,
) {
  require is_order(before),
    shop.holds_same_as(open),
    every item: Item { not open.is_withheld(item) }
  require shop.is_answer(answer, basket, limit, before, allow)
  require open.is_answer(full, basket, 1 << 56, before, allow_all), full.size < 1 << 56
  claim identical(answer, full.filter(it => shop.may_suggest(it.item, allow)).first_items(limit))

  left = full.filter(it => shop.may_suggest(it.item, allow))
  cut = left.first_items(limit)
  prove are_alike(shop, open) by { same_baskets_are_alike(shop, open) }
  prove is_ranked(left, before) and left.all_distinct(it => it.item)
  prove is_ranked(cut, before) and cut.all_distinct(it => it.item)
  prove every suggestion in cut {
    not basket.has(suggestion.item)
      and shop.may_suggest(suggestion.item, allow)
      and shop.has_true_supports(suggestion, basket)
      and shop.has_all_supports(suggestion, basket)
  }

  prove every item: Item {
    identical(shop.score(basket, item), open.score(basket, item))
  }

  prove shop.are_best(left, basket, 1 << 56, before, allow)
  prove shop.are_best(cut, basket, limit, before, allow)
  same_answers(shop, shop, answer, cut, basket, limit, before, allow)
}

// The same usual answer can be filled in just one way.
internal proof fn same_filling<Item: Key + Copy + Owned>(
  a: Recommender<Item>,
  b: Recommender<Item>,
  from_a: [Suggestion<Item>],
  from_b: [Suggestion<Item>],
  usual: [Suggestion<Item>],
  basket: [Item],
  limit: Size,
  before: fn(Item, Item) -> Bool,
  allow: fn(Item) -> Bool,
) {
  require is_order(before), a.holds_same_as(b), a.withholds_same_as(b)
  require a.is_filled(from_a, basket, usual, limit, before, allow),
    b.is_filled(from_b, basket, usual, limit, before, allow)
  claim identical(from_a, from_b)

  fillers_a = from_a[usual.size..]
  fillers_b = from_b[usual.size..]
  places = limit - usual.size
  prove every item: Item { a.counts(item, item) == b.counts(item, item) } by {
    same_similarity(a, b, item, item)
  }

  prove a.are_fillers(fillers_b, basket, usual, places, before, allow)
  same_fillers(
    a,
    fillers_a,
    fillers_b,
    usual,
    basket,
    places,
    before,
    allow,
    min(fillers_a.size, fillers_b.size),
  )
}

// At the first place where two such lists differed, each one's item would outsell the other's.
proof fn same_fillers<Item: Key + Copy + Owned>(
  shop: Recommender<Item>,
  a: [Suggestion<Item>],
  b: [Suggestion<Item>],
  usual: [Suggestion<Item>],
  basket: [Item],
  places: Int,
  before: fn(Item, Item) -> Bool,
  allow: fn(Item) -> Bool,
  compared: Int,
) {
  require is_order(before), 0 <= compared <= min(a.size, b.size)
  require shop.are_fillers(a, basket, usual, places, before, allow),
    shop.are_fillers(b, basket, usual, places, before, allow)
  decreases compared
  claim every at in 0..compared { a[at].item == b[at].item }
  claim if compared == min(a.size, b.size) { a.size == b.size }

  if compared > 0 {
    same_fillers(shop, a, b, usual, basket, places, before, allow, compared - 1)
  }
}
