// Carries the tally's claims, which are about ids, over to items.

part of together

// `count_together` for the middle of a change, when the two halves don't make a valid Recommender.
spec fn pair_count<Item: Key + Copy + Owned>(
  names: Catalog<Item>,
  counted: Tally,
  first: Item,
  second: Item,
) -> Int {
  first_id = names.id_of(first) else return 0
  second_id = names.id_of(second) else return 0
  counted.together(first_id, second_id)
}

// `times_held`, likewise.
spec fn held_count<Item: Key + Copy + Owned>(
  names: Catalog<Item>,
  counted: Tally,
  basket: [Item],
) -> Int {
  if knows_all(names, basket) { counted.times_held(ids_for(names, basket)) } else { 0 }
}

spec fn knows_all<Item: Key + Copy + Owned>(names: Catalog<Item>, basket: [Item]) -> Bool {
  every item in basket { names.id_of(item) is not none }
}

spec fn ids_for<Item: Key + Copy + Owned>(names: Catalog<Item>, basket: [Item]) -> List<Id> {
  basket.map(item => names.id_of(item) else 0)
}

// Two baskets have the same items just when they have the same ids.
proof fn same_baskets<Item: Key + Copy + Owned>(
  names: Catalog<Item>,
  ids: [Id],
  basket: [Item],
  other: [Item],
) {
  require names.are_ids_of(ids, basket)
  claim have_same_items(basket, other)
    == (knows_all(names, other) and have_same_items(ids, ids_for(names, other)))
}

// Knowing more items makes no difference to which baskets are held, if those items have no counts.
proof fn idle_items_hold_nothing<Item: Key + Copy + Owned>(
  fewer: Catalog<Item>,
  more: Catalog<Item>,
  counted: Tally,
  basket: [Item],
) {
  require more.extends(fewer)
  require every item: Item {
    if fewer.id_of(item) is none and more.id_of(item) is some(id) { counted.count(id) == 0 }
  }

  claim held_count(fewer, counted, basket) == held_count(more, counted, basket)

  tally.baskets_need_items(counted, ids_for(more, basket))
}

// So registering or forgetting such items changes no answer.
proof fn idle_items_change_nothing<Item: Key + Copy + Owned>(
  fewer: Catalog<Item>,
  more: Catalog<Item>,
  counted: Tally,
) {
  require more.extends(fewer)
  require every item: Item {
    if fewer.id_of(item) is none and more.id_of(item) is some(id) { counted.count(id) == 0 }
  }

  claim every first: Item, second: Item {
    pair_count(fewer, counted, first, second) == pair_count(more, counted, first, second)
  } by {
    tally.pairs_need_items(counted)
  }

  claim every basket: List<Item> {
    held_count(fewer, counted, basket) == held_count(more, counted, basket)
  } by {
    idle_items_hold_nothing(fewer, more, counted, basket)
  }
}

// Adding (1) or removing (-1) a basket's ids has the same effect on the counts of its items.
proof fn ids_stand_for_items<Item: Key + Copy + Owned>(
  names: Catalog<Item>,
  ids: [Id],
  basket: [Item],
  before: Tally,
  after: Tally,
  change: Int,
) {
  require names.are_ids_of(ids, basket)
  require every first: Id, second: Id {
    after.together(first, second)
      == before.together(first, second)
        + if ids.has(first) and ids.has(second) { change } else { 0 }
  }

  require every other: List<Id> {
    after.times_held(other)
      == before.times_held(other) + if have_same_items(ids, other) { change } else { 0 }
  }

  claim every first: Item, second: Item {
    pair_count(names, after, first, second)
      == pair_count(names, before, first, second)
        + if basket.has(first) and basket.has(second) { change } else { 0 }
  } by {
    catalog.same_members(names, ids, basket)
  }

  claim every other: List<Item> {
    held_count(names, after, other)
      == held_count(names, before, other) + if have_same_items(basket, other) { change } else { 0 }
  } by {
    same_baskets(names, ids, basket, other)
  }
}

// A pair is in no more baskets than either of its items is.
internal proof fn counts_are_consistent<Item: Key + Copy + Owned>(
  shop: Recommender<Item>,
  first: Item,
  second: Item,
) {
  claim shop.count_together(first, second) <= min(shop.count(first), shop.count(second))

  tally.pairs_need_items(shop.tally)
}

internal proof fn order_of_pair_is_ignored<Item: Key + Copy + Owned>(
  shop: Recommender<Item>,
  first: Item,
  second: Item,
) {
  claim identical(shop.similarity(first, second), shop.similarity(second, first))

  if shop.catalog.id_of(first) is some(a) and shop.catalog.id_of(second) is some(b) {
    tally.pairs_are_mutual(shop.tally, a, b)
    tally.chance_is_mutual(shop.tally, a, b)
    similarity.sides_can_swap(
      shop.pair_counts(a, b, shop.tally.together(a, b)),
      shop.chance(a, b),
      shop.settings,
    )
  }
}

internal proof fn no_shrinkage_believes_all<Item: Key + Copy + Owned>(
  shop: Recommender<Item>,
  first: Item,
  second: Item,
) {
  claim if shop.settings.shrinkage == 0 and shop.similarity(first, second) > 0.0 {
    shop.is_believed(first, second)
  }

  if shop.catalog.id_of(first) is some(a) and shop.catalog.id_of(second) is some(b) {
    similarity.no_shrinkage_leaves_no_doubt(
      shop.pair_counts(a, b, shop.tally.together(a, b)),
      shop.chance(a, b),
      shop.settings,
    )
  }
}
