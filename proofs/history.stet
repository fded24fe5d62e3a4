// Shows that the answers depend only on which baskets are held, and not on the ids that their items
// happened to get.

part of together

// The held baskets, as items.
spec fn Recommender.held(self) -> [Held<Item>] {
  @tally.held().map(held => Held { items: @items_for(held.key), times: held.value })
}

spec fn Recommender.items_for(self, ids: [Id]) -> List<Item> {
  claim if every id in ids { @catalog.item_of(id) is not none } { @catalog.are_ids_of(ids, result) }

  last = ids.last() else return []
  rest = @items_for(ids[..ids.size - 1])
  if @catalog.item_of(last) is some(item) { rest + [item] } else { rest }
}

proof fn held_ids_have_items<Item: Key + Copy + Owned>(shop: Recommender<Item>) {
  claim every held in shop.tally.held() {
    shop.catalog.are_ids_of(held.key, shop.items_for(held.key))
  }

  claim multiset.has_no_repeats(shop.held())

  tally.held_baskets_are_counted(shop.tally)
}

proof fn times_are_recounts<Item: Key + Copy + Owned>(shop: Recommender<Item>, basket: [Item]) {
  claim shop.times_held(basket) == multiset.times_in(shop.held(), basket)

  held_ids_have_items(shop)
  prove every held in shop.tally.held() {
    have_same_items(shop.items_for(held.key), basket)
      == (knows_all(shop.catalog, basket)
        and have_same_items(held.key, ids_for(shop.catalog, basket)))
  } by {
    same_baskets(shop.catalog, held.key, shop.items_for(held.key), basket)
  }
}

proof fn counts_are_totals<Item: Key + Copy + Owned>(
  shop: Recommender<Item>,
  first: Item,
  second: Item,
) {
  claim shop.count_together(first, second) == multiset.total(shop.held(), [first, second], :baskets)
  claim shop.basket_count() == multiset.total<Item>(shop.held(), [], :baskets)

  held_ids_have_items(shop)
  tally.counts_are_recounts(
    shop.tally,
    shop.catalog.id_of(first) else 0,
    shop.catalog.id_of(second) else 0,
  )
  prove every held in shop.tally.held() {
    items = shop.items_for(held.key)
    items.size == held.key.size
      and items.has(first) == (shop.catalog.id_of(first) is some(a) and held.key.has(a))
      and items.has(second) == (shop.catalog.id_of(second) is some(b) and held.key.has(b))
  } by {
    // A basket holds an item just when it holds the item's id.
    catalog.same_members(shop.catalog, held.key, shop.items_for(held.key))
  }
}

// A band of the baskets that hold the item, or of all of them, is a total too.
proof fn bands_are_totals<Item: Key + Copy + Owned>(
  shop: Recommender<Item>,
  needed: [Item],
  id: Id?,
  at: Size,
) {
  require shop.stands_for(id, needed)
  claim shop.tally.band(id, at).baskets == multiset.total(shop.held(), needed, :baskets_in(at))
  claim shop.tally.band(id, at).volume == multiset.total(shop.held(), needed, :volume_in(at))

  held_ids_have_items(shop)
  tally.bands_are_recounts(shop.tally, id, at)
  prove every held in shop.tally.held() {
    items = shop.items_for(held.key)
    multiset.weight(items, needed, :baskets_in(at))
        == (if tally.is_in(held.key, id, at) { 1 } else { 0 })
      and multiset.weight(items, needed, :volume_in(at))
        == if tally.is_in(held.key, id, at) { held.key.size } else { 0 }
  } by {
    catalog.same_members(shop.catalog, held.key, shop.items_for(held.key))
  }
}

// Whether it's the id of the one item that's needed, or there's no id and no such item.
spec fn Recommender.stands_for(self, id: Id?, needed: [Item]) -> Bool {
  if id is none { needed.size == 0 } else { needed.size == 1 and @catalog.id_of(needed[0]) == id }
}

proof fn same_totals<Item: Key + Copy + Owned>(
  a: Recommender<Item>,
  b: Recommender<Item>,
  needed: [Item],
  measure: multiset.Measure,
) {
  require a.holds_same_as(b)
  claim multiset.total(a.held(), needed, measure) == multiset.total(b.held(), needed, measure)

  held_ids_have_items(a)
  held_ids_have_items(b)

  // Each basket of the first shop is held as often by the second.
  prove every held in a.held() {
    multiset.times_in(a.held(), held.items) == multiset.times_in(b.held(), held.items)
  } by {
    times_are_recounts(a, held.items)
  }

  // It's the same the other way around.
  prove every held in b.held() {
    multiset.times_in(a.held(), held.items) == multiset.times_in(b.held(), held.items)
  }

  multiset.totals_agree(a.held(), b.held(), needed, measure)
}

proof fn same_counts<Item: Key + Copy + Owned>(
  a: Recommender<Item>,
  b: Recommender<Item>,
  first: Item,
  second: Item,
) {
  require a.holds_same_as(b)
  claim a.count_together(first, second) == b.count_together(first, second)
  claim a.basket_count() == b.basket_count()

  counts_are_totals(a, first, second)
  counts_are_totals(b, first, second)
  same_totals(a, b, [first, second], :baskets)
  same_totals(a, b, [], :baskets)
}

proof fn same_bands<Item: Key + Copy + Owned>(
  a: Recommender<Item>,
  b: Recommender<Item>,
  needed: [Item],
  in_a: Id?,
  in_b: Id?,
) {
  require a.holds_same_as(b), a.stands_for(in_a, needed), b.stands_for(in_b, needed)
  claim every at: Size { a.tally.band(in_a, at) == b.tally.band(in_b, at) } by {
    bands_are_totals(a, needed, in_a, at)
    bands_are_totals(b, needed, in_b, at)
    same_totals(a, b, needed, :baskets_in(at))
    same_totals(a, b, needed, :volume_in(at))
  }
}

internal proof fn same_similarity<Item: Key + Copy + Owned>(
  a: Recommender<Item>,
  b: Recommender<Item>,
  first: Item,
  second: Item,
) {
  require a.holds_same_as(b)
  claim a.counts(first, second) == b.counts(first, second)
  claim identical(a.similarity(first, second), b.similarity(first, second))
  claim a.is_believed(first, second) == b.is_believed(first, second)

  same_counts(a, b, first, second)
  same_counts(a, b, first, first)
  same_counts(a, b, second, second)
  if a.catalog.id_of(first) is some(first_in_a)
      and b.catalog.id_of(first) is some(first_in_b)
      and a.catalog.id_of(second) is some(second_in_a)
      and b.catalog.id_of(second) is some(second_in_b) {
    same_bands(a, b, [], none, none)
    same_bands(a, b, [first], first_in_a, first_in_b)
    same_bands(a, b, [second], second_in_a, second_in_b)
    tally.bands_decide_chance(
      a.tally,
      b.tally,
      (first_in_a, first_in_b),
      (second_in_a, second_in_b),
    )
  }
}
