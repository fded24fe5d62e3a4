// Gives each item a small number, so that an item is stored once however many pairs it's in.

pub type Id = Size

pub type Catalog<Item: Key + Copy + Owned> {
  ids: Map<Item, Id>,
  items: List<Item?>,
  vacant: List<Id>,
}
  // `ids` and `items` are each other's inverse, so no two items share an id.
  claim every item, id in @ids { id < @items.size and @items[id] == item }
  claim every id, slot in @items {
    if slot is some(item) { @ids.get(item) == id }
  }

  // A vacant id has no item, and is listed once.
  claim every id in @vacant { id < @items.size and @items[id] is none }
  claim every i in 0..@vacant.size {
    every j in 0..i { @vacant[i] != @vacant[j] }
  }

pub fn Catalog.new() -> Catalog<Item> {
  claim every item: Item { result.id_of(item) is none }

  Catalog { ids: Map(), items: [], vacant: [] }
}

pub fn Catalog.id_of(self, item: Item) -> Id? { @ids.get(item) }

pub fn Catalog.item_of(self, id: Id) -> read Item? { try try @items.get(id) }

// Returns the item's id, after giving it one if it has none.
pub fn Catalog.register(edit self, item: Item) -> Id {
  claim @id_of(item) == result
  claim (old self).id_of(item) == result
    or ((old self).id_of(item) is none and (old self).item_of(result) is none)
  claim every other: Item { other == item or @id_of(other) == (old self).id_of(other) }
  claim every other: Id {
    other == result or @item_of(other) == (old self).item_of(other)
  }

  if @ids.get(item) is some(known) { return known }
  id = @vacant.pop() else {
    @items.push(none)
    @items.size - 1
  }

  @items[id] = item
  @ids[item] = id
  id
}

// Forgets the item that has this id, if any does, so that the id can go to another.
pub fn Catalog.release(edit self, id: Id) {
  claim every item: Item {
    @id_of(item) == if (old self).id_of(item) == id { none } else { (old self).id_of(item) }
  }

  claim every other: Id { other == id or @item_of(other) == (old self).item_of(other) }

  edit slot = @items.get(id) else return
  item = slot.take() else return
  @ids.swap_remove(item)
  @vacant.push(id)
}
