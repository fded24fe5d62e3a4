// Gives each item a small number, so that an item is stored once however many pairs it's in.

pub type Id = Size

// `items` is indexed by id, and has none at each id in `vacant`.
pub type Catalog<Item: Key + Copy + Owned> {
  ids: Map<Item, Id>,
  items: List<Item?>,
  vacant: List<Id>,
}

pub fn Catalog.new() -> Catalog<Item> { Catalog { ids: Map(), items: [], vacant: [] } }

pub fn Catalog.id_of(self, item: Item) -> Id? { @ids.get(item) }

pub fn Catalog.item_of(self, id: Id) -> read Item? { try try @items.get(id) }

// Returns the item's id, after giving it one if it has none.
pub fn Catalog.register(edit self, item: Item) -> Id {
  if @ids.get(item) is some(known) { return known }
  id = @vacant.pop() else {
    @items.push(none)
    @items.size - 1
  }

  @items[id] = item
  @ids[item] = id
  id
}

// Forgets the item that has this id, if any does, so that the id can go to another.
pub fn Catalog.release(edit self, id: Id) {
  edit slot = @items.get(id) else return
  item = slot.take() else return
  @ids.swap_remove(item)
  @vacant.push(id)
}
