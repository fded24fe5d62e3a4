// Keeps counts of which items are chosen together, and suggests what to add to a basket.
//
// A basket is any list of items. Their order doesn't matter, and a repeated item counts once.

pub module

import ./catalog { Catalog, Id }
import ./similarity
import ./tally { Tally }

pub type Counts = similarity.Counts
pub type Minimum = similarity.Minimum
pub type Settings = similarity.Settings

// No count depends on the settings, so they can be changed at any time.
pub type Recommender<Item: Key + Ordered + Copy + Owned> {
  pub settings: Settings,
  catalog: Catalog<Item>,
  tally: Tally,
}

// The basket was never added, or has been removed as many times as it was added.
pub data UnknownBasket {}

UnknownBasket is Shown {
  fn text(self) -> Text { "no basket with exactly these items is held" }
}

pub fn Recommender.new(settings: Settings = Settings {}) -> Recommender<Item> {
  Recommender { settings, catalog: Catalog.new(), tally: Tally.new() }
}

// Counts a basket. An empty one is ignored. The time and the memory that this takes grow with the
// square of the basket's size.
pub fn Recommender.add(edit self, basket: [Item]) {
  if basket.is_empty() { return }
  var ids = List<Id>()
  for item in basket { ids.push(@catalog.register(item)) }
  @tally.add(ids)
}

// Undoes one `add` of a basket with the same items. If it fails, nothing has changed.
pub fn Recommender.remove(edit self, basket: [Item]) fails UnknownBasket {
  if basket.is_empty() { return }
  ids = basket.filter_map(item => @catalog.id_of(item))
  if ids.size < basket.size or not @tally.remove(ids) { fail UnknownBasket {} }
  for id in ids {
    if @tally.count(id) == 0 { @catalog.release(id) }
  }
}

// The number of baskets that are held.
pub fn Recommender.basket_count(self) -> Size { @tally.baskets }

// The number of baskets that hold the item.
pub fn Recommender.count(self, item: Item) -> Size {
  id = @catalog.id_of(item) else return 0
  @tally.count(id)
}

// The number of baskets that hold both items.
pub fn Recommender.count_together(self, first: Item, second: Item) -> Size {
  first_id = @catalog.id_of(first) else return 0
  second_id = @catalog.id_of(second) else return 0
  @tally.together(first_id, second_id)
}

// All of the counts that the similarity of two items is worked out from.
pub fn Recommender.counts(self, first: Item, second: Item) -> Counts {
  Counts {
    together: @count_together(first, second),
    first: @count(first),
    second: @count(second),
    baskets: @basket_count(),
  }
}

// How well two items go together, from 0 to 1. It's the same in either order. It's 0 if they've met
// fewer times than the minimum, or no more often than chance predicts.
pub fn Recommender.similarity(self, first: Item, second: Item) -> F64 {
  similarity.of_counts(@counts(first, second), @settings)
}
