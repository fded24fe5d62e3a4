// Keeps counts of which items are chosen together, and suggests what to add to a basket.
//
// A basket is any list of items. Their order doesn't matter, and a repeated item counts once.

pub module

import ./catalog { Catalog, Id }
import ./similarity
import ./tally { Tally, have_same_items }

pub type Counts = similarity.Counts
pub type Minimum = similarity.Minimum
pub type Settings = similarity.Settings

// No count depends on the settings, so they can be changed at any time.
pub type Recommender<Item: Key + Ordered + Copy + Owned> {
  pub settings: Settings,
  catalog: Catalog<Item>,
  tally: Tally,
}
  // An item has an id just while it's in a basket, so a free id has no counts to pass on.
  claim every id: Id { (@catalog.item_of(id) is none) == (@tally.count(id) == 0) }

// An item to add to a basket. It has at least one support, and the strongest comes first. Its score
// is the square root of the sum of the squares of their similarities.
pub data Suggestion<Item: Owned> { item: Item, score: F64, supports: List<Support<Item>> }

// An item in the basket that's similar to a suggested one. In the counts, this item is the first,
// and the suggested item is the second.
pub data Support<Item: Owned> { item: Item, similarity: F64, counts: Counts }

// The basket was never added, or has been removed as many times as it was added.
pub data UnknownBasket {}

UnknownBasket is Shown {
  fn text(self) -> Text { "no basket with exactly these items is held" }
}

pub fn Recommender.new(settings: Settings = Settings {}) -> Recommender<Item> {
  claim result.settings == settings and result.basket_count() == 0
  claim every other: List<Item> { result.times_held(other) == 0 }
  claim every first: Item, second: Item { result.count_together(first, second) == 0 }

  Recommender { settings, catalog: Catalog.new(), tally: Tally.new() }
}

// Counts a basket. An empty one is ignored. The time and the memory that this takes grow with the
// square of the basket's size.
pub fn Recommender.add(edit self, basket: [Item]) {
  claim @basket_count() == (old self).basket_count() + Int(basket.size > 0)
  claim every other: List<Item> {
    @times_held(other)
      == (old self).times_held(other) + Int(basket.size > 0 and have_same_items(basket, other))
  }

  claim every first: Item, second: Item {
    @count_together(first, second)
      == (old self).count_together(first, second) + Int(basket.has(first) and basket.has(second))
  }

  if basket.is_empty() { return }
  ids = @catalog.register_all(basket)
  proof catalog.same_members(@catalog, ids, basket)
  proof tally.pairs_need_items(@tally)
  prove every item: Item {
    if (old @catalog).id_of(item) is none and @catalog.id_of(item) is some(id) {
      (old @catalog).item_of(id) is none and @tally.count(id) == 0
    }
  }

  prove every first: Item, second: Item {
    pair_count(@catalog, @tally, first, second) == pair_count(old @catalog, @tally, first, second)
  }

  prove every other: List<Item> {
    held_count(@catalog, @tally, other) == held_count(old @catalog, @tally, other)
  } by {
    idle_items_hold_nothing(old @catalog, @catalog, @tally, other)
  }

  prove every id in ids { @catalog.item_of(id) is not none }

  @tally.add(ids)
  prove every other: List<Item> {
    held_count(@catalog, @tally, other)
      == held_count(@catalog, old @tally, other) + Int(have_same_items(basket, other))
  } by {
    same_baskets(@catalog, ids, basket, other)
  }
}

// Undoes one `add` of a basket with the same items. If it fails, nothing has changed.
pub fn Recommender.remove(edit self, basket: [Item]) fails UnknownBasket {
  claim succeeds == (basket.size == 0 or (old self).times_held(basket) > 0)
  claim if fails { identical(self, old self) }
  claim if succeeds {
    every other: List<Item> {
      @times_held(other)
        == (old self).times_held(other) - Int(basket.size > 0 and have_same_items(basket, other))
    }
  }

  claim if succeeds {
    @basket_count() == (old self).basket_count() - Int(basket.size > 0)
  }

  claim if succeeds {
    every first: Item, second: Item {
      @count_together(first, second)
        == (old self).count_together(first, second) - Int(basket.has(first) and basket.has(second))
    }
  }

  if basket.is_empty() { return }
  ids = @catalog.ids_of(basket) else fail UnknownBasket {}
  proof catalog.same_members(@catalog, ids, basket)
  prove ids == ids_for(@catalog, basket)
  if not @tally.remove(ids) { fail UnknownBasket {} }
  prove every other: List<Item> {
    held_count(@catalog, @tally, other)
      == held_count(@catalog, old @tally, other) - Int(have_same_items(basket, other))
  } by {
    same_baskets(@catalog, ids, basket, other)
  }

  proof tally.pairs_need_items(@tally)
  prove every first: Item, second: Item {
    pair_count(@catalog, @tally, first, second)
      == pair_count(@catalog, old @tally, first, second)
        - Int(basket.has(first) and basket.has(second))
  }

  for at, id in ids {
    invariant every other: Id {
      if @tally.count(other) == 0 and @catalog.item_of(other) is not none { ids[at..].has(other) }
    }

    invariant every item: Item {
      @catalog.id_of(item) == (old @catalog).id_of(item)
        or (@catalog.id_of(item) is none
          and (old @catalog).id_of(item) is some(gone)
          and @tally.count(gone) == 0)
    }

    invariant every other: Id {
      if @catalog.item_of(other) is none { @tally.count(other) == 0 }
    }

    if @tally.count(id) == 0 { @catalog.release(id) }
  }

  prove every other: List<Item> {
    held_count(@catalog, @tally, other) == held_count(old @catalog, @tally, other)
  } by {
    idle_items_hold_nothing(@catalog, old @catalog, @tally, other)
  }

  prove every first: Item, second: Item {
    pair_count(@catalog, @tally, first, second) == pair_count(old @catalog, @tally, first, second)
  }
}

// The number of baskets that are held.
pub fn Recommender.basket_count(self) -> Size { @tally.baskets }

// The number of baskets that hold the item.
pub fn Recommender.count(self, item: Item) -> Size {
  claim result == @count_together(item, item)

  id = @catalog.id_of(item) else return 0
  @tally.count(id)
}

// The number of baskets that hold both items.
pub fn Recommender.count_together(self, first: Item, second: Item) -> Size {
  first_id = @catalog.id_of(first) else return 0
  second_id = @catalog.id_of(second) else return 0
  @tally.together(first_id, second_id)
}

// All of the counts that the similarity of two items is worked out from.
pub fn Recommender.counts(self, first: Item, second: Item) -> Counts {
  Counts {
    together: @count_together(first, second),
    first: @count(first),
    second: @count(second),
    baskets: @basket_count(),
  }
}

// How well two items go together, from 0 to 1. It's the same in either order. It's 0 if they've met
// fewer times than the minimum, or no more often than chance predicts.
pub fn Recommender.similarity(self, first: Item, second: Item) -> F64 {
  similarity.of_counts(@counts(first, second), @settings)
}

// Returns up to `limit` items to add to a basket, with the best first. Ties go in the items' own
// order. The basket needn't have been added, and may have items that have never been seen.
pub fn Recommender.recommend(self, basket: [Item], limit: Size = 10) -> List<Suggestion<Item>> {
  claim result.size <= limit
  claim every suggestion in result { not basket.has(suggestion.item) }
  claim every suggestion in result { suggestion.supports.size > 0 }
  claim every suggestion in result {
    every support in suggestion.supports {
      basket.has(support.item) and support.counts == @counts(support.item, suggestion.item)
    }
  }

  // Neither a rare coincidence nor mere popularity ever supports a suggestion.
  claim every suggestion in result {
    every support in suggestion.supports {
      @count_together(support.item, suggestion.item) >= @settings.min_together
        and @is_beyond_chance(support.item, suggestion.item)
    }
  }

  chosen = @known_ids(basket)
  @best(@scores(chosen), limit).map(candidate => Suggestion {
    item: @item(candidate.id),
    score: candidate.score,
    supports: @supports(chosen, candidate.id),
  })
}

// The ids are in the items' order. That fixes the order in which floats are added up, and so which
// scores tie.
fn Recommender.known_ids(self, basket: [Item]) -> Set<Id> {
  claim every item: Item {
    if @catalog.id_of(item) is some(id) { result.has(id) == basket.has(item) }
  }

  Set.of(basket.sorted().filter_map(item => @catalog.id_of(item)))
}

// Scores each item that isn't chosen, and is similar to one that is. A popular item has met nearly
// everything, and is slightly similar to much of it by luck. In a plain sum, that would add up to
// first place for a large basket, so the similarities are squared.
fn Recommender.scores(self, chosen: Set<Id>) -> Map<Id, F64> {
  claim every id, _ in result { not chosen.has(id) and @is_supported(chosen, id) }

  var scores = Map<Id, F64>()
  for id in chosen {
    for partner, together in @tally.partners(id) {
      strength = similarity.of_counts(@pair_counts(id, partner, together), @settings)
      if strength > 0.0 and not chosen.has(partner) {
        scores.get_or_insert(partner, 0.0) += strength * strength
      }
    }
  }

  for _, edit score in scores { score = score.sqrt() }
  scores
}

type Candidate { id: Id, score: F64 }

// Returns the best few candidates, in order, without sorting the rest.
fn Recommender.best(self, scores: Map<Id, F64>, limit: Size) -> List<Candidate> {
  claim result.size == min(limit, scores.size)
  claim every candidate in result { scores.has(candidate.id) }

  // The worst of those that are kept is at the top of the heap.
  var kept = Heap<Candidate>()
  for id, score in scores {
    candidate = Candidate { id, score }
    if kept.size < limit {
      kept.push(candidate, (a, b) => @outranks(b, a))
    } else if kept.peek() is some(worst) and @outranks(candidate, worst) {
      kept.replace_first(candidate, (a, b) => @outranks(b, a))
    }
  }

  var best = kept.into_list()
  best.sort_with((a, b) => @outranks(a, b))
  best
}

fn Recommender.outranks(self, a: Candidate, b: Candidate) -> Bool {
  if a.score == b.score { @item(a.id) < @item(b.id) } else { a.score > b.score }
}

// Explains a score. It's a second pass, so that only the winners' supports are built.
fn Recommender.supports(self, chosen: Set<Id>, suggested: Id) -> List<Support<Item>> {
  claim if @is_supported(chosen, suggested) { result.size > 0 }
  claim every support in result {
    @catalog.id_of(support.item) is some(id)
      and chosen.has(id)
      and support.counts == @pair_counts(id, suggested, @tally.together(id, suggested))
      and similarity.is_evidence(support.counts, @settings)
  }

  var supports = List<Support<Item>>()
  for id in chosen {
    counts = @pair_counts(id, suggested, @tally.together(id, suggested))
    strength = similarity.of_counts(counts, @settings)
    if strength > 0.0 {
      supports.push(Support { item: @item(id), similarity: strength, counts })
    }
  }

  supports.sort_by(support => -support.similarity)
  supports
}

fn Recommender.pair_counts(self, first: Id, second: Id, together: Size) -> Counts {
  Counts {
    together,
    first: @tally.count(first),
    second: @tally.count(second),
    baskets: @tally.baskets,
  }
}

fn Recommender.item(self, id: Id) -> read Item {
  @catalog.item_of(id) else panic("an id that has counts belongs to an item")
}

// `count_together` for the middle of a change, when the two halves don't make a valid Recommender.
spec fn pair_count<Item: Key + Copy + Owned>(
  names: Catalog<Item>,
  counted: Tally,
  first: Item,
  second: Item,
) -> Int {
  first_id = names.id_of(first) else return 0
  second_id = names.id_of(second) else return 0
  counted.together(first_id, second_id)
}

// Whether the second item is in a larger share of the first one's baskets than of all baskets.
pub spec fn Recommender.is_beyond_chance(self, first: Item, second: Item) -> Bool {
  @count_together(first, second) * @basket_count() > @count(second) * @count(first)
}

spec fn Recommender.is_supported(self, chosen: Set<Id>, suggested: Id) -> Bool {
  any id in chosen {
    similarity.of_counts(@pair_counts(id, suggested, @tally.together(id, suggested)), @settings)
      > 0.0
  }
}

// How many of the held baskets have exactly these items.
pub spec fn Recommender.times_held(self, basket: [Item]) -> Int {
  claim result >= 0 by { tally.baskets_need_items(@tally, ids_for(@catalog, basket)) }

  held_count(@catalog, @tally, basket)
}

spec fn held_count<Item: Key + Copy + Owned>(
  names: Catalog<Item>,
  counted: Tally,
  basket: [Item],
) -> Int {
  if knows_all(names, basket) { counted.times_held(ids_for(names, basket)) } else { 0 }
}

spec fn knows_all<Item: Key + Copy + Owned>(names: Catalog<Item>, basket: [Item]) -> Bool {
  every item in basket { names.id_of(item) is not none }
}

spec fn ids_for<Item: Key + Copy + Owned>(names: Catalog<Item>, basket: [Item]) -> List<Id> {
  basket.map(item => names.id_of(item) else 0)
}

// Two baskets have the same items just when they have the same ids.
proof fn same_baskets<Item: Key + Copy + Owned>(
  names: Catalog<Item>,
  ids: [Id],
  basket: [Item],
  other: [Item],
) {
  require names.are_ids_of(ids, basket)
  claim have_same_items(basket, other)
    == (knows_all(names, other) and have_same_items(ids, ids_for(names, other)))
}

// Knowing more items makes no difference to which baskets are held, if those items have no counts.
proof fn idle_items_hold_nothing<Item: Key + Copy + Owned>(
  fewer: Catalog<Item>,
  more: Catalog<Item>,
  counted: Tally,
  basket: [Item],
) {
  require more.extends(fewer)
  require every item: Item {
    if fewer.id_of(item) is none and more.id_of(item) is some(id) { counted.count(id) == 0 }
  }

  claim held_count(fewer, counted, basket) == held_count(more, counted, basket)

  tally.baskets_need_items(counted, ids_for(more, basket))
}

// A pair is in no more baskets than its first item is.
internal proof fn counts_are_consistent<Item: Key + Ordered + Copy + Owned>(
  shop: Recommender<Item>,
  first: Item,
  second: Item,
) {
  claim shop.count_together(first, second) <= shop.count(first)

  tally.pairs_need_items(shop.tally)
}
