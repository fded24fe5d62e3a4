// Counts how many baskets hold each item, and each pair of items. It knows items only by their ids.

import ./catalog { Id }

// One item's counts. `partners` has an entry for each other item that shares a basket with it.
type Row { baskets: Size = 0, partners: Map<Id, Size> = Map() }

// `rows` is indexed by id. `copies` says how many times each basket is held, so that one which was
// never added can't be subtracted from the others' counts.
pub type Tally {
  rows: List<Row> = [],
  copies: Map<List<Id>, Size> = Map(),
  pub readonly baskets: Size = 0,
}

pub fn Tally.new() -> Tally { Tally {} }

// The number of baskets that hold the item.
pub fn Tally.count(self, id: Id) -> Size { @rows.get(id)?.baskets else 0 }

// The number of baskets that hold both items.
pub fn Tally.together(self, first: Id, second: Id) -> Size {
  if first == second { return @count(first) }
  row = @rows.get(first) else return 0
  row.partners.get(second) else 0
}

// The other items that share a basket with this one, and how many baskets each shares. The item has
// to have been in a basket.
pub fn Tally.partners(self, id: Id) -> read Map<Id, Size> { @rows[id].partners }

// Adds a basket, whose ids may come in any order and be repeated.
pub fn Tally.add(edit self, ids: [Id]) {
  basket = canonical(ids)
  for id in basket {
    @rows.grow_to(id + 1, Row {})
    @rows[id].add(id, basket)
  }

  @copies.get_or_insert(basket, 0) += 1
  @baskets += 1
}

// Removes one copy of a basket. If none is held, it changes nothing and returns false.
pub fn Tally.remove(edit self, ids: [Id]) -> Bool {
  basket = canonical(ids)
  if not @copies.has(basket) { return false }
  for id in basket { @rows[id].remove(id, basket) }
  decrement(edit @copies, basket)
  @baskets -= 1
  true
}

fn Row.add(edit self, own_id: Id, basket: [Id]) {
  @baskets += 1
  for id in basket {
    if id != own_id { @partners.get_or_insert(id, 0) += 1 }
  }
}

fn Row.remove(edit self, own_id: Id, basket: [Id]) {
  @baskets -= 1
  for id in basket {
    if id != own_id { decrement(edit @partners, id) }
  }

  // The id's next owner shouldn't inherit a table that was sized for a popular item.
  if @partners.is_empty() { @partners = Map() }
}

// The one spelling that all baskets with these ids share.
fn canonical(ids: [Id]) -> List<Id> {
  var basket = ids.sorted()
  basket.dedup()
  basket
}

// A count that reaches zero is dropped, so that removed baskets leave nothing behind.
fn decrement<K: Key + Owned>(edit counts: Map<K, Size>, key: K) {
  edit count = counts[key]
  count -= 1
  if count == 0 { counts.swap_remove(key) }
}
