// Keeps counts of which items are chosen together, and suggests what to add to a basket.
//
// A basket is any list of items. Their order doesn't matter, and a repeated item counts once.

pub module

part ranking, proofs/together

import ./catalog { Catalog, Id }
import ./similarity
import ./squares { Squares }
import ./tally { Tally, have_same_items }

pub type Counts = similarity.Counts
pub type Minimum = similarity.Minimum
pub type Settings = similarity.Settings

// No count depends on the settings, so they can be changed at any time.
pub type Recommender<Item: Key + Copy + Owned> {
  pub settings: Settings,
  catalog: Catalog<Item>,
  tally: Tally,
}
  // An item has an id just while it's in a basket, so a free id has no counts to pass on.
  claim every id: Id { (@catalog.item_of(id) is none) == (@tally.count(id) == 0) }

// An item to add to a basket. It has at least one support, and the strongest comes first. Its score
// is the square root of the sum of the squares of their similarities.
pub data Suggestion<Item: Owned> { item: Item, score: F64, supports: List<Support<Item>> }

// An item in the basket that's similar to a suggested one. In the counts, this item is the first,
// and the suggested item is the second.
pub data Support<Item: Owned> { item: Item, similarity: F64, counts: Counts }

// The basket was never added, or has been removed as many times as it was added.
pub data UnknownBasket {}

UnknownBasket is Shown {
  fn text(self) -> Text { "no basket with exactly these items is held" }
}

pub fn Recommender.new(settings: Settings = Settings {}) -> Recommender<Item> {
  claim result.settings == settings and result.basket_count() == 0
  claim every other: List<Item> { result.times_held(other) == 0 }
  claim every first: Item, second: Item { result.count_together(first, second) == 0 }

  Recommender { settings, catalog: Catalog.new(), tally: Tally.new() }
}

// Counts a basket. An empty one is ignored. The time and the memory that this takes grow with the
// square of the basket's size.
pub fn Recommender.add(edit self, basket: [Item]) {
  claim @basket_count() == (old self).basket_count() + Int(basket.size > 0)
  claim every other: List<Item> {
    @times_held(other)
      == (old self).times_held(other) + Int(basket.size > 0 and have_same_items(basket, other))
  }

  claim every first: Item, second: Item {
    @count_together(first, second)
      == (old self).count_together(first, second) + Int(basket.has(first) and basket.has(second))
  }

  if basket.is_empty() { return }
  ids = @catalog.register_all(basket)
  prove every item: Item {
    if (old @catalog).id_of(item) is none and @catalog.id_of(item) is some(id) {
      (old @catalog).item_of(id) is none and @tally.count(id) == 0
    }
  }

  proof idle_items_change_nothing(old @catalog, @catalog, @tally)
  @tally.add(ids)
  proof ids_stand_for_items(@catalog, ids, basket, old @tally, @tally, 1)
}

// Undoes one `add` of a basket with the same items. If it fails, nothing has changed.
pub fn Recommender.remove(edit self, basket: [Item]) fails UnknownBasket {
  claim succeeds == (basket.size == 0 or (old self).times_held(basket) > 0)
  claim if fails { identical(self, old self) }
  claim if succeeds {
    every other: List<Item> {
      @times_held(other)
        == (old self).times_held(other) - Int(basket.size > 0 and have_same_items(basket, other))
    }
  }

  claim if succeeds {
    @basket_count() == (old self).basket_count() - Int(basket.size > 0)
  }

  claim if succeeds {
    every first: Item, second: Item {
      @count_together(first, second)
        == (old self).count_together(first, second) - Int(basket.has(first) and basket.has(second))
    }
  }

  if basket.is_empty() { return }
  ids = @catalog.ids_of(basket) else fail UnknownBasket {}
  prove ids == ids_for(@catalog, basket)
  if not @tally.remove(ids) { fail UnknownBasket {} }
  proof ids_stand_for_items(@catalog, ids, basket, old @tally, @tally, -1)
  for at, id in ids {
    invariant every other: Id {
      if @tally.count(other) == 0 and @catalog.item_of(other) is not none { ids[at..].has(other) }
    }

    invariant every item: Item {
      @catalog.id_of(item) == (old @catalog).id_of(item)
        or (@catalog.id_of(item) is none
          and (old @catalog).id_of(item) is some(gone)
          and @tally.count(gone) == 0)
    }

    invariant every other: Id {
      if @catalog.item_of(other) is none { @tally.count(other) == 0 }
    }

    if @tally.count(id) == 0 { @catalog.release(id) }
  }

  proof idle_items_change_nothing(@catalog, old @catalog, @tally)
}

// The number of baskets that are held.
pub fn Recommender.basket_count(self) -> Size { @tally.baskets }

// The number of baskets that hold the item.
pub fn Recommender.count(self, item: Item) -> Size {
  claim result == @count_together(item, item)

  id = @catalog.id_of(item) else return 0
  @tally.count(id)
}

// The number of baskets that hold both items.
pub fn Recommender.count_together(self, first: Item, second: Item) -> Size {
  first_id = @catalog.id_of(first) else return 0
  second_id = @catalog.id_of(second) else return 0
  @tally.together(first_id, second_id)
}

// The counts that the similarity of two items is worked out from, along with the baskets' sizes.
pub fn Recommender.counts(self, first: Item, second: Item) -> Counts {
  Counts {
    together: @count_together(first, second),
    first: @count(first),
    second: @count(second),
    baskets: @basket_count(),
  }
}

// How well two items go together, from 0 to 1. It's the same in either order. It's 0 if they've met
// fewer times than the minimum, or no more often than chance predicts for baskets of their sizes.
pub fn Recommender.similarity(self, first: Item, second: Item) -> F64 {
  first_id = @catalog.id_of(first) else return 0.0
  second_id = @catalog.id_of(second) else return 0.0
  @strength(first_id, second_id, @tally.together(first_id, second_id))
}

// Returns up to `limit` items to add to a basket, with the best first. Ties go in the items' own
// order. The basket needn't have been added, and may have items that have never been seen.
pub fn Recommender.recommend<Item: Key + Ordered + Copy + Owned>(
  self,
  basket: [Item],
  limit: Size = 10,
) -> List<Suggestion<Item>> {
  claim result.size <= limit
  claim every suggestion in result { not basket.has(suggestion.item) }
  claim every suggestion in result { @has_true_supports(suggestion, basket) }
  claim every suggestion in result { @has_all_supports(suggestion, basket) }
  claim result.all_distinct(suggestion => suggestion.item)
  claim is_ranked(result, (a, b) => a < b)
  claim @are_best(result, basket, limit, (a, b) => a < b)

  @recommend_with(basket, (a, b) => a < b, limit)
}

// Like `recommend`, for items that have no `<`, such as a variant's cases. `before(a, b)` says
// whether `a` comes first in a tie, and should put any two different items in an order.
pub fn Recommender.recommend_with(
  self,
  basket: [Item],
  before: fn(Item, Item) -> Bool,
  limit: Size = 10,
) -> List<Suggestion<Item>> {
  claim result.size <= limit
  claim every suggestion in result { not basket.has(suggestion.item) }
  claim every suggestion in result { @has_true_supports(suggestion, basket) }
  claim every suggestion in result { @has_all_supports(suggestion, basket) }
  claim result.all_distinct(suggestion => suggestion.item)
  claim is_ranked(result, before)
  claim @are_best(result, basket, limit, before)

  chosen = @known_ids(basket, before)
  scores = @scores(chosen)
  best = @best(scores, limit, before)
  suggestions = best.map(candidate => Suggestion {
    item: @item(candidate.id),
    score: candidate.score,
    supports: @supports(chosen, candidate.id, before),
  })

  proof best_ids_give_best_items(self, basket, chosen, scores, best, suggestions, limit, before)
  suggestions
}

// The claims are written in terms of these definitions, which are never compiled.

// How many of the held baskets have exactly these items.
pub spec fn Recommender.times_held(self, basket: [Item]) -> Int {
  claim result >= 0 by { tally.baskets_need_items(@tally, ids_for(@catalog, basket)) }

  held_count(@catalog, @tally, basket)
}

// Whether the second item is in a larger share of the first one's baskets than of all baskets.
pub spec fn Recommender.is_beyond_chance(self, first: Item, second: Item) -> Bool {
  @count_together(first, second) * @basket_count() > @count(second) * @count(first)
}

// Each support is an item of the basket, with the counts and the similarity that the other calls
// return. Neither a rare coincidence nor mere popularity is ever one.
pub spec fn Recommender.has_true_supports(
  self,
  suggestion: Suggestion<Item>,
  basket: [Item],
) -> Bool {
  every support in suggestion.supports {
    basket.has(support.item)
      and support.counts == @counts(support.item, suggestion.item)
      and identical(support.similarity, @similarity(support.item, suggestion.item))
      and support.similarity > 0.0
      and @count_together(support.item, suggestion.item) >= @settings.min_together
      and @is_beyond_chance(support.item, suggestion.item)
  }
}

// There's a support, and no item of the basket that's similar to the suggestion is left out.
pub spec fn Recommender.has_all_supports(
  self,
  suggestion: Suggestion<Item>,
  basket: [Item],
) -> Bool {
  suggestion.supports.size > 0 and every item in basket {
    if @similarity(item, suggestion.item) > 0.0 {
      any support in suggestion.supports { support.item == item }
    }
  }
}

// The best suggestion comes first, and so does its strongest support. Ties go by `before`.
pub spec fn is_ranked<Item: Key + Copy + Owned>(
  suggestions: [Suggestion<Item>],
  before: fn(Item, Item) -> Bool,
) -> Bool {
  suggestions.strictly_sorted(
    (a, b) => a.score > b.score or (a.score == b.score and before(a.item, b.item))
  ) and every suggestion in suggestions { are_ranked(suggestion.supports, before) }
}

pub spec fn are_ranked<Item: Key + Copy + Owned>(
  supports: [Support<Item>],
  before: fn(Item, Item) -> Bool,
) -> Bool {
  supports.all_distinct(support => support.item)
    and supports.strictly_sorted(
      (a, b) => a.similarity > b.similarity
        or (a.similarity == b.similarity and before(a.item, b.item))
    )
}

// The suggestions are the best ones, by scores that are added up in the order of the basket's
// items.
pub spec fn Recommender.are_best(
  self,
  suggestions: [Suggestion<Item>],
  basket: [Item],
  limit: Size,
  before: fn(Item, Item) -> Bool,
) -> Bool {
  any held: List<Item> {
    @is_in_order(held, basket, before) and @are_best_for(suggestions, held, basket, limit, before)
  }
}

// `held` has the items of the basket that have been seen, once each and in order.
spec fn Recommender.is_in_order(
  self,
  held: [Item],
  basket: [Item],
  before: fn(Item, Item) -> Bool,
) -> Bool {
  held.strictly_sorted(before)
    and every item: Item { held.has(item) == (basket.has(item) and @count(item) > 0) }
}

// Each suggestion has its own score. Any other item that's similar to one in the basket is only
// left out because the list is full of better ones.
spec fn Recommender.are_best_for(
  self,
  suggestions: [Suggestion<Item>],
  held: [Item],
  basket: [Item],
  limit: Size,
  before: fn(Item, Item) -> Bool,
) -> Bool {
  (every suggestion in suggestions { identical(suggestion.score, @score(held, suggestion.item)) })
    and every item: Item {
      if not basket.has(item) and (any chosen in basket { @similarity(chosen, item) > 0.0 }) {
        score = @score(held, item)
        (any suggestion in suggestions { suggestion.item == item })
          or (suggestions.size == limit and every suggestion in suggestions {
            suggestion.score > score
              or (suggestion.score == score and before(suggestion.item, item))
          })
      }
    }
}

// The root of the sum of the squares of an item's similarities to these.
spec fn Recommender.score(self, items: [Item], suggested: Item) -> F64 {
  (@squares_of_items(items, suggested) else Squares {}).root()
}

spec fn Recommender.squares_of_items(self, items: [Item], suggested: Item) -> Squares? {
  last = items.last() else return none
  with_link(@squares_of_items(items[..items.size - 1], suggested), @similarity(last, suggested))
}
