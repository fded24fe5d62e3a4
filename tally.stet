// Counts how many baskets hold each item, and each pair of items. It knows items only by their ids.

part proofs/tally

import ./catalog { Id }
import ./chance
import ./sizes { Band, Sizes, is_in_band }

// One item's counts. `partners` has an entry for each other item that shares a basket with it.
type Row {
  baskets: Size = 0,
  sizes: Sizes = Sizes.new(),
  partners: Map<Id, Size> = Map(),

  // How many partners have left since the map last gave back its spare room.
  departed: Size = 0,
}

// `rows` is indexed by id. `copies` says how many times each basket is held, so that one which was
// never added can't be subtracted from the others' counts.
pub type Tally {
  rows: List<Row> = [],
  copies: Map<List<Id>, Size> = Map(),
  pub readonly baskets: Size = 0,
  pub readonly sizes: Sizes = Sizes.new(),
}
  // Every count is what a recount of the held baskets would give.
  claim every first: Id, second: Id {
    stored(@rows, first, second) == recount(@copies, first, second)
  }
  claim @baskets == @copies.values().sum()
  claim every id: Id, at: Size {
    stored_band(@rows, id, at).baskets == recount_band(@copies, id, at)
  }
  claim every id: Id, at: Size {
    stored_band(@rows, id, at).volume == recount_volume(@copies, id, at)
  }
  claim every at: Size { @sizes.band(at).baskets == recount_band(@copies, none, at) }
  claim every at: Size { @sizes.band(at).volume == recount_volume(@copies, none, at) }
  claim every basket, count in @copies { count > 0 and is_ascending(basket) }

pub fn Tally.new() -> Tally {
  claim result.baskets == 0
  claim every other: List<Id> { result.times_held(other) == 0 }
  claim every first: Id, second: Id { result.together(first, second) == 0 }

  Tally {}
}

// Every id that has a count is below this.
pub fn Tally.id_count(self) -> Size { @rows.size }

// The number of baskets that hold the item.
pub fn Tally.count(self, id: Id) -> Size { @rows.get(id)?.baskets else 0 }

// The number of baskets that hold both items.
pub fn Tally.together(self, first: Id, second: Id) -> Size {
  if first == second { return @count(first) }
  row = @rows.get(first) else return 0
  row.partners.get(second) else 0
}

// How often chance would have two items meet in baskets of their sizes, times the whole volume.
pub fn Tally.chance_meetings(self, first: Id, second: Id) -> i128 {
  claim never panics except ["deep recursion"]
  claim result >= 0

  first_row = @rows.get(first) else return 0
  second_row = @rows.get(second) else return 0
  chance.chance_meetings(first_row.sizes, second_row.sizes, @sizes)
}

// The other items that share a basket with this one, and how many baskets each shares. The item has
// to have been in a basket.
pub fn Tally.partners(self, id: Id) -> read Map<Id, Size> { @rows[id].partners }

// Those of its partners that are wanted. It goes through whichever of the two are fewer.
pub fn Tally.partners_among(self, id: Id, wanted: Set<Id>) -> List<Id> {
  claim result.all_distinct(other => other)
  claim every other: Id {
    result.has(other) == (wanted.has(other) and @partners(id).has(other))
  }

  partners = @partners(id)
  if wanted.size < partners.size {
    wanted.keys().filter(other => partners.has(other))
  } else {
    partners.keys().filter(other => wanted.has(other))
  }
}

// Adds a basket, whose ids may come in any order and be repeated.
pub fn Tally.add(edit self, ids: [Id]) {
  claim @baskets == old @baskets + 1
  claim every other: List<Id> {
    @times_held(other) == (old self).times_held(other) + Int(have_same_items(ids, other))
  }

  claim every first: Id, second: Id {
    @together(first, second) == (old self).together(first, second) + meetings(ids, first, second)
  }

  basket = canonical(ids)
  prove every other: List<Id> {
    have_same_items(basket, other) == have_same_items(ids, other)
  }

  for at, id in basket {
    invariant every first: Id, second: Id {
      stored(@rows, first, second)
        == stored(old @rows, first, second) + Int(basket[..at].has(first) and basket.has(second))
    }

    invariant bands_have_changed(@rows, old @rows, basket[..at], basket.size, 1)

    @rows.grow_to(id + 1, Row {})
    @rows[id].add(id, basket)
  }

  @sizes.add(basket.size)
  @copies.get_or_insert(basket, 0) += 1
  @baskets += 1
}

// Removes one copy of a basket. If none is held, it changes nothing and returns false.
pub fn Tally.remove(edit self, ids: [Id]) -> Bool {
  claim result == ((old self).times_held(ids) > 0)
  claim if result {
    every other: List<Id> {
      @times_held(other) == (old self).times_held(other) - Int(have_same_items(ids, other))
    }
  }

  claim if result { @baskets == old @baskets - 1 } else { identical(self, old self) }
  claim if result {
    every first: Id, second: Id {
      @together(first, second) == (old self).together(first, second) - meetings(ids, first, second)
    }
  }

  basket = canonical(ids)
  prove every other: List<Id> {
    have_same_items(basket, other) == have_same_items(ids, other)
  }

  prove every held, _ in @copies {
    if have_same_items(held, ids) { held == basket }
  } by {
    if have_same_items(held, ids) { same_members_sorted(held, basket, (a, b) => a < b) }
  }

  if not @copies.has(basket) { return false }
  for at, id in basket {
    invariant every first: Id, second: Id {
      stored(@rows, first, second)
        == stored(old @rows, first, second) - Int(basket[..at].has(first) and basket.has(second))
    }

    invariant bands_have_changed(@rows, old @rows, basket[..at], basket.size, -1)

    @rows[id].remove(id, basket)
  }

  @sizes.remove(basket.size)
  remove_copy(edit @copies, basket)
  @baskets -= 1
  true
}

fn Row.add(edit self, own_id: Id, basket: [Id]) {
  proved require is_ascending(basket)
  claim @baskets == old @baskets + 1
  claim @sizes.has_changed_by(1, basket.size, old @sizes)
  claim every other: Id {
    count_in(@partners, other)
      == count_in(old @partners, other) + Int(other != own_id and basket.has(other))
  }

  @baskets += 1
  @sizes.add(basket.size)
  for at, id in basket {
    invariant every other: Id {
      count_in(@partners, other)
        == count_in(old @partners, other) + Int(other != own_id and basket[..at].has(other))
    }

    if id != own_id { @partners.get_or_insert(id, 0) += 1 }
  }
}

fn Row.remove(edit self, own_id: Id, basket: [Id]) {
  proved require is_ascending(basket)
  claim @baskets == old @baskets - 1
  claim @sizes.has_changed_by(-1, basket.size, old @sizes)
  claim every other: Id {
    count_in(@partners, other)
      == count_in(old @partners, other) - Int(other != own_id and basket.has(other))
  }

  @baskets -= 1
  @sizes.remove(basket.size)
  partner_count = @partners.size
  for id in basket {
    if id != own_id { decrement(edit @partners, id) }
  }

  // A map keeps the room of the entries that leave it. Giving that back visits each one that's
  // left, so it waits until as many have gone.
  @departed += partner_count - @partners.size
  if @departed >= @partners.size {
    @partners.shrink_to_fit()
    @departed = 0
  }
}

// The one spelling that all baskets with these ids share.
fn canonical(ids: [Id]) -> List<Id> {
  claim is_ascending(result)
  claim every id: Id { result.has(id) == ids.has(id) }

  var basket = ids.sorted()
  basket.dedup()
  basket
}

// This is a function of its own to keep the proof of `Tally.remove` short.
fn remove_copy(edit copies: Map<List<Id>, Size>, basket: List<Id>) {
  claim every other: List<Id> {
    recount_copies(copies, other)
      == recount_copies(old copies, other) - Int(have_same_items(basket, other))
  }

  claim every first: Id, second: Id {
    recount(copies, first, second)
      == recount(old copies, first, second) - meetings(basket, first, second)
  }

  claim every id: Id?, at: Size {
    recount_band(copies, id, at) == recount_band(old copies, id, at) - Int(is_in(basket, id, at))
  }

  claim every id: Id?, at: Size {
    recount_volume(copies, id, at)
      == recount_volume(old copies, id, at) - if is_in(basket, id, at) { basket.size } else { 0 }
  }

  decrement(edit copies, basket)
}

// A count that reaches zero is dropped, so that removed baskets leave nothing behind.
fn decrement<K: Key + Owned>(edit counts: Map<K, Size>, key: K) {
  edit count = counts[key]
  count -= 1
  if count == 0 { counts.swap_remove(key) }
}

// The claims are written in terms of these definitions, which are never compiled.

pub spec fn Tally.times_held(self, ids: [Id]) -> Int { recount_copies(@copies, ids) }

// Each different basket that's held, and how many times.
pub spec fn Tally.held(self) -> [MapEntry<List<Id>, Size>] { @copies.entry_list() }

pub spec fn have_same_items<T: Equal>(a: [T], b: [T]) -> Bool {
  opaque
  (every item in a { b.has(item) }) and every item in b { a.has(item) }
}

// What one basket adds to a pair's count, however often it repeats the items.
spec fn meetings(basket: [Id], first: Id, second: Id) -> Int {
  if basket.has(first) and basket.has(second) { 1 } else { 0 }
}

spec fn recount_copies(copies: Map<List<Id>, Size>, ids: [Id]) -> Int {
  copies.entry_list().sum(held => if have_same_items(held.key, ids) { held.value } else { 0 })
}

spec fn recount(copies: Map<List<Id>, Size>, first: Id, second: Id) -> Int {
  copies.entry_list()
    .sum(held => if held.key.has(first) and held.key.has(second) { held.value } else { 0 })
}

// How many of the held baskets are in this band, or of those that hold the id, if there is one.
spec fn recount_band(copies: Map<List<Id>, Size>, id: Id?, at: Size) -> Int {
  copies.entry_list().sum(held => if is_in(held.key, id, at) { held.value } else { 0 })
}

spec fn recount_volume(copies: Map<List<Id>, Size>, id: Id?, at: Size) -> Int {
  copies.entry_list()
    .sum(held => if is_in(held.key, id, at) { held.key.size * held.value } else { 0 })
}

pub spec fn is_in(basket: [Id], id: Id?, at: Size) -> Bool {
  is_in_band(basket.size, at) and if id is some(needed) { basket.has(needed) }
}

// One band of the baskets that hold the id, or of all of them.
pub spec fn Tally.band(self, id: Id?, at: Size) -> Band {
  if id is some(needed) { stored_band(@rows, needed, at) } else { @sizes.band(at) }
}

spec fn stored_band(rows: [Row], id: Id, at: Size) -> Band {
  if id < rows.size { rows[id].sizes.band(at) } else { Band {} }
}

// Whether each of the ids has this many more baskets of this size than before, and no other has.
spec fn bands_have_changed(rows: [Row], before: [Row], ids: [Id], size: Size, change: Int) -> Bool {
  every id: Id, at: Size {
    more = if ids.has(id) and is_in_band(size, at) { change } else { 0 }
    stored_band(rows, id, at).baskets == stored_band(before, id, at).baskets + more
      and stored_band(rows, id, at).volume == stored_band(before, id, at).volume + more * size
  }
}

spec fn stored(rows: [Row], first: Id, second: Id) -> Int {
  if first >= rows.size { return 0 }
  if first == second { rows[first].baskets } else { count_in(rows[first].partners, second) }
}

spec fn count_in(partners: Map<Id, Size>, id: Id) -> Int { partners.get(id) else 0 }

spec fn is_ascending(ids: [Id]) -> Bool {
  every i in 0..ids.size {
    every j in 0..i { ids[j] < ids[i] }
  }
}
