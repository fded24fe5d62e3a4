// What follows from a tally's counts being those of the baskets that it holds.

part of tally

// A pair is in no more baskets than either of its items.
pub proof fn pairs_need_items(tally: Tally) {
  claim every first: Id, second: Id {
    tally.together(first, second) <= min(tally.count(first), tally.count(second))
  } by {
    recounts_overlap(tally.copies.entry_list(), first, second)
  }
}

// A basket is held no more often than any of its items.
pub proof fn baskets_need_items(tally: Tally, ids: [Id]) {
  claim tally.times_held(ids) >= 0
  claim every id in ids { tally.times_held(ids) <= tally.count(id) }
}

// The baskets that hold one item or the other are no more than all of them.
pub proof fn pairs_fit_in_baskets(tally: Tally) {
  claim every first: Id, second: Id {
    tally.count(first) + tally.count(second) - tally.together(first, second) <= tally.baskets
  } by {
    recounts_overlap(tally.copies.entry_list(), first, second)
  }
}

proof fn recounts_overlap(copies: [MapEntry<List<Id>, Size>], first: Id, second: Id) {
  require every held in copies { held.value >= 0 }
  claim recount_entries(copies, first, second) <= recount_entries(copies, first, first)
  claim recount_entries(copies, first, second) <= recount_entries(copies, second, second)
  claim recount_entries(copies, first, first) + recount_entries(copies, second, second)
    <= recount_entries(copies, first, second) + copies.sum(held => held.value)

  if copies.size > 0 { recounts_overlap(copies[..copies.size - 1], first, second) }
}

spec fn recount_entries(copies: [MapEntry<List<Id>, Size>], first: Id, second: Id) -> Int {
  copies.sum(held => if held.key.has(first) and held.key.has(second) { held.value } else { 0 })
}

pub proof fn pairs_are_mutual(tally: Tally, first: Id, second: Id) {
  claim tally.together(first, second) == tally.together(second, first)

  prove tally.together(first, second) == recount(tally.copies, first, second)
  prove tally.together(second, first) == recount(tally.copies, second, first)
}

// A held basket has no repeats, and each of its items has a count.
pub proof fn held_baskets_are_counted(tally: Tally) {
  claim every held in tally.held() { held.key.all_distinct(id => id) }
  claim every held in tally.held() {
    every id in held.key { tally.count(id) > 0 }
  }
}

pub proof fn counts_are_recounts(tally: Tally, first: Id, second: Id) {
  claim tally.together(first, second)
    == tally.held()
      .sum(held => if held.key.has(first) and held.key.has(second) { held.value } else { 0 })
  claim tally.baskets == tally.held().sum(held => held.value)
}

pub proof fn bands_are_recounts(tally: Tally, id: Id?, at: Size) {
  claim tally.band(id, at).baskets
    == tally.held().sum(held => if is_in(held.key, id, at) { held.value } else { 0 })
  claim tally.band(id, at).volume == tally.held()
    .sum(held => if is_in(held.key, id, at) { held.key.size * held.value } else { 0 })

  prove tally.band(id, at).volume == recount_volume(tally.copies, id, at)
}

pub proof fn chance_is_mutual(tally: Tally, first: Id, second: Id) {
  claim tally.chance_meetings(first, second) == tally.chance_meetings(second, first)

  if first < tally.rows.size and second < tally.rows.size {
    chance.items_can_swap(tally.rows[first].sizes, tally.rows[second].sizes, tally.sizes)
  }
}

// Two tallies predict the same for a pair that has the same bands in both, whatever its ids are.
pub proof fn bands_decide_chance(a: Tally, b: Tally, first: (Id, Id), second: (Id, Id)) {
  require a.count(first.0) > 0, a.count(second.0) > 0, b.count(first.1) > 0, b.count(second.1) > 0
  require every at: Size { a.band(none, at) == b.band(none, at) }
  require every at: Size { a.band(first.0, at) == b.band(first.1, at) }
  require every at: Size { a.band(second.0, at) == b.band(second.1, at) }
  claim a.chance_meetings(first.0, second.0) == b.chance_meetings(first.1, second.1)
  claim a.sizes.total == b.sizes.total

  sizes.bands_decide(a.sizes, b.sizes)
  sizes.bands_decide(a.rows[first.0].sizes, b.rows[first.1].sizes)
  sizes.bands_decide(a.rows[second.0].sizes, b.rows[second.1].sizes)
}
