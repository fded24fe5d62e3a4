// Keeps counts of which items are chosen together, and suggests what to add to a basket.
//
// A basket is any list of items. Their order doesn't matter, and a repeated item counts once.

pub module

part rating, ranking, filling, shortlist, promises
part proofs/answers
part proofs/history
part proofs/ranking
part proofs/scores
part proofs/shortlist
part proofs/together

import ./catalog { Catalog, Id }
import ./proofs/multiset { Held }
import ./similarity
import ./squares { Squares }
import ./tally { Tally, have_same_items }

pub type Counts = similarity.Counts
pub type Minimum = similarity.Minimum
pub type Settings = similarity.Settings
pub type SizeLimit = similarity.SizeLimit

// No count depends on the settings, so they can be changed at any time.
pub type Recommender<Item: Key + Copy + Owned> {
  pub settings: Settings,
  catalog: Catalog<Item>,
  tally: Tally,

  // These are items and not ids, since an item stays withheld while it's in no basket.
  withheld: Set<Item>,
}
  // An item has an id just while it's in a basket, so a free id has no counts to pass on.
  claim every id: Id { (@catalog.item_of(id) is none) == (@tally.count(id) == 0) }

// An item to add to a basket. Its strongest support comes first, and its score is the square root
// of the sum of the squares of their similarities. Only a filler has no supports.
pub data Suggestion<Item: Owned> { item: Item, score: F64, supports: List<Support<Item>> }

// An item in the basket that's similar to a suggested one. In the counts, this item is the first,
// and the suggested item is the second.
pub data Support<Item: Owned> {
  item: Item,
  similarity: F64,
  counts: Counts,

  // Whether the pair's luck, times the square of the shrinkage, is below 1. The default is for
  // callers that build a Support from just the other fields.
  believed: Bool = false,
}

// The basket has `size` different items, which is more than `limit`, the `max_basket_size` setting.
pub data BasketTooLarge { size: Size, limit: SizeLimit }

BasketTooLarge is Shown {
  fn text(self) -> Text {
    "the basket has {@size} different items, and max_basket_size is {@limit}"
  }
}

// The basket was never added, or has been removed as many times as it was added.
pub data UnknownBasket {}

UnknownBasket is Shown {
  fn text(self) -> Text { "no basket with exactly these items is held" }
}

pub fn Recommender.new(settings: Settings = Settings {}) -> Recommender<Item> {
  claim result.settings == settings and result.basket_count() == 0
  claim every item: Item { not result.is_withheld(item) }
  claim every other: List<Item> { result.times_held(other) == 0 }
  claim every first: Item, second: Item { result.count_together(first, second) == 0 }

  Recommender { settings, catalog: Catalog.new(), tally: Tally.new(), withheld: Set() }
}

// Counts a basket. An empty one is ignored. The time and the memory that this takes grow with the
// square of the basket's size, so one that's over `max_basket_size` is refused. If it fails,
// nothing has changed.
pub fn Recommender.add(edit self, basket: [Item]) fails BasketTooLarge {
  claim fails == (different_items(basket).size > @settings.max_basket_size)
  claim if fails BasketTooLarge { size, limit } {
    size == different_items(basket).size and limit == @settings.max_basket_size
  }

  claim if fails { identical(self, old self) }
  claim @settings == old @settings and @withholds_same_as(old self)

  // Whatever it's given, one call never takes on the pairs of more items than the limit.
  claim every items: List<Item> {
    if items.all_distinct(item => item)
        and every item in items { @count(item) != (old self).count(item) } {
      items.size <= @settings.max_basket_size
    }
  } by {
    if items.all_distinct(item => item) and every item in items { basket.has(item) } {
      pigeonhole(items, item => item, different_items(basket))
    }
  }

  claim if succeeds {
    @basket_count() == (old self).basket_count() + Int(basket.size > 0)
  }

  claim if succeeds {
    every other: List<Item> {
      @times_held(other)
        == (old self).times_held(other) + Int(basket.size > 0 and have_same_items(basket, other))
    }
  }

  claim if succeeds {
    every first: Item, second: Item {
      @count_together(first, second)
        == (old self).count_together(first, second) + Int(basket.has(first) and basket.has(second))
    }
  }

  if basket.is_empty() { return }
  limit = @settings.max_basket_size

  // Nearly every list is within the limit even with its repeats, and can be used as it is.
  chosen: [Item] = if basket.size <= limit { basket } else { without_repeats(basket) }
  if chosen.size > limit { fail BasketTooLarge { size: chosen.size, limit } }
  prove every other: List<Item> {
    have_same_items(chosen, other) == have_same_items(basket, other)
  }

  ids = @catalog.register_all(chosen)
  prove every item: Item {
    if (old @catalog).id_of(item) is none and @catalog.id_of(item) is some(id) {
      (old @catalog).item_of(id) is none and @tally.count(id) == 0
    }
  }

  proof idle_items_change_nothing(old @catalog, @catalog, @tally)
  @tally.add(ids)
  proof ids_stand_for_items(@catalog, ids, chosen, old @tally, @tally, 1)
}

fn without_repeats<Item: Key + Copy + Owned>(basket: [Item]) -> List<Item> {
  claim result.size == different_items(basket).size
  claim every item: Item { result.has(item) == basket.has(item) }

  items = Set.of(basket).into_list()
  proof pigeonhole(items, item => item, different_items(basket))
  proof pigeonhole(different_items(basket), item => item, items)
  items
}

// Undoes one `add` of a basket with the same items. If it fails, nothing has changed.
pub fn Recommender.remove(edit self, basket: [Item]) fails UnknownBasket {
  claim succeeds == (basket.size == 0 or (old self).times_held(basket) > 0)
  claim if fails { identical(self, old self) }
  claim @settings == old @settings and @withholds_same_as(old self)
  claim if succeeds {
    every other: List<Item> {
      @times_held(other)
        == (old self).times_held(other) - Int(basket.size > 0 and have_same_items(basket, other))
    }
  }

  claim if succeeds {
    @basket_count() == (old self).basket_count() - Int(basket.size > 0)
  }

  claim if succeeds {
    every first: Item, second: Item {
      @count_together(first, second)
        == (old self).count_together(first, second) - Int(basket.has(first) and basket.has(second))
    }
  }

  if basket.is_empty() { return }
  ids = @catalog.ids_of(basket) else fail UnknownBasket {}
  prove ids == ids_for(@catalog, basket)
  if not @tally.remove(ids) { fail UnknownBasket {} }
  proof ids_stand_for_items(@catalog, ids, basket, old @tally, @tally, -1)
  for at, id in ids {
    invariant every other: Id {
      if @tally.count(other) == 0 and @catalog.item_of(other) is not none { ids[at..].has(other) }
    }

    invariant every item: Item {
      @catalog.id_of(item) == (old @catalog).id_of(item)
        or (@catalog.id_of(item) is none
          and (old @catalog).id_of(item) is some(gone)
          and @tally.count(gone) == 0)
    }

    invariant every other: Id {
      if @catalog.item_of(other) is none { @tally.count(other) == 0 }
    }

    if @tally.count(id) == 0 { @catalog.forget(id) }
  }

  proof idle_items_change_nothing(@catalog, old @catalog, @tally)
}

// Keeps an item from being suggested until it's released, whether or not it's in any basket. It's
// still counted, and still supports other items.
pub fn Recommender.withhold(edit self, item: Item) {
  claim identical(self, Recommender { ..old self, withheld: @withheld })
  claim every other: Item {
    @is_withheld(other) == (other == item or (old self).is_withheld(other))
  }

  @withheld.add(item)
}

// Lets an item be suggested again. If it isn't withheld, nothing changes.
pub fn Recommender.release(edit self, item: Item) {
  claim identical(self, Recommender { ..old self, withheld: @withheld })
  claim every other: Item {
    @is_withheld(other) == (other != item and (old self).is_withheld(other))
  }

  @withheld.swap_remove(item)
}

pub fn Recommender.is_withheld(self, item: Item) -> Bool { @withheld.has(item) }

// The number of baskets that are held.
pub fn Recommender.basket_count(self) -> Size { @tally.baskets }

// The number of baskets that hold the item.
pub fn Recommender.count(self, item: Item) -> Size {
  claim result == @count_together(item, item)

  id = @catalog.id_of(item) else return 0
  @tally.count(id)
}

// The number of baskets that hold both items.
pub fn Recommender.count_together(self, first: Item, second: Item) -> Size {
  first_id = @catalog.id_of(first) else return 0
  second_id = @catalog.id_of(second) else return 0
  @tally.together(first_id, second_id)
}

// The counts that the similarity of two items is worked out from, along with the baskets' sizes.
pub fn Recommender.counts(self, first: Item, second: Item) -> Counts {
  Counts {
    together: @count_together(first, second),
    first: @count(first),
    second: @count(second),
    baskets: @basket_count(),
  }
}

// How well two items go together, from 0 to 1. It's the same in either order. It's 0 if they've met
// fewer times than the minimum, or no more often than chance predicts for baskets of their sizes.
// With `believed_only`, it's also 0 if the pair isn't believed.
pub fn Recommender.similarity(self, first: Item, second: Item) -> F64 {
  claim if @is_within_a_billion() and similarity.exp_decays() { 0.0 <= result <= 1.0 }

  proof tally.pairs_need_items(@tally)
  proof tally.pairs_fit_in_baskets(@tally)
  first_id = @catalog.id_of(first) else return 0.0
  second_id = @catalog.id_of(second) else return 0.0
  @rating(first_id, second_id, @tally.together(first_id, second_id)).similarity
}

// Returns up to `limit` items to add to a basket, with the best first. Ties go in the items' own
// order. The basket needn't have been added, and may have items that have never been seen.
//
// An item that's withheld, or that `allow` returns false for, is left out and uses up none of the
// limit. `allow` is only asked about some items, and in no particular order, so its answer for one
// shouldn't depend on which others it has seen.
//
// With `fill`, any places that are left go to the other items that are in the most baskets, most
// first. Such a filler has a score of 0 and no supports. An item that's in every basket isn't one.
pub fn Recommender.recommend<Item: Key + Ordered + Copy + Owned>(
  self,
  basket: [Item],
  limit: Size = 10,
  allow: fn(Item) -> Bool = allow_all,
  fill: Bool = false,
) -> List<Suggestion<Item>> {
  claim result.size <= limit
  claim every suggestion in result { not basket.has(suggestion.item) }
  claim every suggestion in result { @may_suggest(suggestion.item, allow) }
  claim every suggestion in result { @has_true_supports(suggestion, basket) }
  claim result.all_distinct(suggestion => suggestion.item)

  spec usual = usual_part(result)

  claim every suggestion in usual { @has_all_supports(suggestion, basket) }
  claim is_ranked(usual, (a, b) => a < b)
  claim @are_best(usual, basket, limit, (a, b) => a < b, allow)
  claim if fill {
    @is_filled(result, basket, usual, limit, (a, b) => a < b, allow)
  } else {
    identical(result, usual)
  }

  @recommend_with(basket, (a, b) => a < b, limit, allow, fill)
}

// Like `recommend`, for items that have no `<`, such as a variant's cases. `before(a, b)` says
// whether `a` comes first in a tie, and should put any two different items in an order.
pub fn Recommender.recommend_with(
  self,
  basket: [Item],
  before: fn(Item, Item) -> Bool,
  limit: Size = 10,
  allow: fn(Item) -> Bool = allow_all,
  fill: Bool = false,
) -> List<Suggestion<Item>> {
  claim result.size <= limit
  claim every suggestion in result { not basket.has(suggestion.item) }
  claim every suggestion in result { @may_suggest(suggestion.item, allow) }
  claim every suggestion in result { @has_true_supports(suggestion, basket) }
  claim result.all_distinct(suggestion => suggestion.item)

  spec usual = usual_part(result)

  claim every suggestion in usual { @has_all_supports(suggestion, basket) }
  claim if is_order(before) {
    is_ranked(usual, before) and @are_best(usual, basket, limit, before, allow)
  }

  claim if fill {
    @is_filled(result, basket, usual, limit, before, allow)
  } else {
    identical(result, usual)
  }

  var answer = @usual_answer(basket, before, limit, allow)
  if fill and answer.size < limit {
    answer.append(@fillers(basket, answer, limit - answer.size, before, allow))
  }

  answer
}

// The test for a request that gives none.
pub fn allow_all<Item>(_item: Item) -> Bool { true }

fn Recommender.item(self, id: Id) -> read Item {
  @catalog.item_of(id) else panic("an id that has counts belongs to an item")
}

// The claims are written in terms of these definitions, which are never compiled.

// Each of the basket's items once. How many there are is the basket's size.
pub spec fn different_items<Item: Key + Copy + Owned>(basket: [Item]) -> [Item] {
  claim result.all_distinct(item => item) and result.size <= basket.size
  claim every item: Item { result.has(item) == basket.has(item) }

  last = basket.last() else return []
  rest = different_items(basket[..basket.size - 1])
  if rest.has(last) { rest } else { rest + [last] }
}

// How many of the held baskets have exactly these items.
pub spec fn Recommender.times_held(self, basket: [Item]) -> Int {
  claim result >= 0 by { tally.baskets_need_items(@tally, ids_for(@catalog, basket)) }

  held_count(@catalog, @tally, basket)
}

// Whether the second item is in a larger share of the first one's baskets than of all baskets.
pub spec fn Recommender.is_beyond_chance(self, first: Item, second: Item) -> Bool {
  @count_together(first, second) * @basket_count() > @count(second) * @count(first)
}

// Whether two items have a similarity, and their luck times the square of the shrinkage is below 1.
pub spec fn Recommender.is_believed(self, first: Item, second: Item) -> Bool {
  first_id = @catalog.id_of(first) else return false
  second_id = @catalog.id_of(second) else return false
  @is_believed_by_ids(first_id, second_id)
}

// How far the proof about a similarity's range goes. The package has no such limit.
pub spec fn Recommender.is_within_a_billion(self) -> Bool {
  max(max(@basket_count(), @tally.sizes.total.volume), @settings.shrinkage) <= similarity.billion
}

// Whether both hold each basket equally often, and score by the same settings. Their limits on a
// basket's size may differ.
pub spec fn Recommender.holds_same_as(self, other: Recommender<Item>) -> Bool {
  @settings.min_together == other.settings.min_together
    and @settings.shrinkage == other.settings.shrinkage
    and @settings.believed_only == other.settings.believed_only
    and every basket: List<Item> { @times_held(basket) == other.times_held(basket) }
}

pub spec fn Recommender.withholds_same_as(self, other: Recommender<Item>) -> Bool {
  every item: Item { @is_withheld(item) == other.is_withheld(item) }
}
