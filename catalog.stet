// Gives each item a small number, so that an item is stored once however many pairs it's in.

pub type Id = Size

pub type Catalog<Item: Key + Copy + Owned> {
  ids: Map<Item, Id>,
  items: List<Item?>,
  vacant: List<Id>,
}
  // `ids` and `items` are each other's inverse, so no two items share an id.
  claim every item, id in @ids { id < @items.size and @items[id] == item }
  claim every id, slot in @items {
    if slot is some(item) { @ids.get(item) == id }
  }

  // A vacant id has no item, and is listed once.
  claim every id in @vacant { id < @items.size and @items[id] is none }
  claim every i in 0..@vacant.size {
    every j in 0..i { @vacant[i] != @vacant[j] }
  }

pub fn Catalog.new() -> Catalog<Item> {
  claim every item: Item { result.id_of(item) is none }

  Catalog { ids: Map(), items: [], vacant: [] }
}

pub fn Catalog.id_of(self, item: Item) -> Id? { @ids.get(item) }

pub fn Catalog.item_of(self, id: Id) -> read Item? { try try @items.get(id) }

// Returns the id of each item, or none if any of them lacks one.
pub fn Catalog.ids_of(self, items: [Item]) -> List<Id>? {
  claim (result is none) == items.any(item => @id_of(item) is none)
  claim if result is some(ids) { @are_ids_of(ids, items) }

  var ids = List<Id>()
  for item in items { ids.push(try @id_of(item)) }

  ids
}

// Returns the id of each item, after giving one to those that have none.
pub fn Catalog.register_all(edit self, items: [Item]) -> List<Id> {
  claim @are_ids_of(result, items)
  claim @extends(old self)
  claim every id: Id { result.has(id) or @item_of(id) == (old self).item_of(id) }

  var ids = List<Id>()
  for item in items { ids.push(@register(item)) }

  ids
}

// Returns the item's id, after giving it one if it has none.
pub fn Catalog.register(edit self, item: Item) -> Id {
  claim @id_of(item) == result
  claim (old self).id_of(item) == result
    or ((old self).id_of(item) is none and (old self).item_of(result) is none)
  claim every other: Item { other == item or @id_of(other) == (old self).id_of(other) }
  claim every other: Id {
    other == result or @item_of(other) == (old self).item_of(other)
  }

  if @ids.get(item) is some(known) { return known }
  id = @vacant.pop() else {
    @items.push(none)
    @items.size - 1
  }

  @items[id] = item
  @ids[item] = id
  id
}

// Forgets the item that has this id, if any does, so that the id can go to another.
pub fn Catalog.forget(edit self, id: Id) {
  claim @item_of(id) is none
  claim every item: Item {
    @id_of(item) == if (old self).id_of(item) == id { none } else { (old self).id_of(item) }
  }

  claim every other: Id { other == id or @item_of(other) == (old self).item_of(other) }

  edit slot = @items.get(id) else return
  item = slot.take() else return
  @ids.swap_remove(item)
  @vacant.push(id)
}

// The claims are written in terms of these definitions, which are never compiled.

pub spec fn Catalog.are_ids_of(self, ids: [Id], items: [Item]) -> Bool {
  ids.size == items.size and every at, item in items { @id_of(item) == ids[at] }
}

// Every item has kept its id, so any new item has an id that was free.
pub spec fn Catalog.extends(self, before: Catalog<Item>) -> Bool {
  every item: Item {
    if before.id_of(item) is some(id) { @id_of(item) == id }
  }
}

// A list of ids stands for exactly the items that it was made from.
pub proof fn same_members<Item: Key + Copy + Owned>(
  catalog: Catalog<Item>,
  ids: [Id],
  items: [Item],
) {
  require catalog.are_ids_of(ids, items)
  claim every item: Item {
    items.has(item) == (catalog.id_of(item) is some(id) and ids.has(id))
  }
}
