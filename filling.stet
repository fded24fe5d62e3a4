// Fills the places that the usual suggestions leave empty with the items in the most baskets.

part of together

fn Recommender.fillers(
  self,
  basket: [Item],
  usual: [Suggestion<Item>],
  places: Size,
  before: fn(Item, Item) -> Bool,
  allow: fn(Item) -> Bool,
) -> List<Suggestion<Item>> {
  claim @are_fillers(result, basket, usual, places, before, allow)

  var taken = Set.of(basket.filter_map(item => @catalog.id_of(item)))
  taken.extend(usual.filter_map(suggestion => @catalog.id_of(suggestion.item)))
  prove every item: Item {
    @may_fill(item, basket, usual, allow)
      == (@catalog.id_of(item) is some(id) and @is_spare(id, taken, allow))
  }

  best = @best_sellers(taken, places, before, allow)
  fillers =
    best.map(candidate => Suggestion<Item> { item: @item(candidate.id), score: 0.0, supports: [] })

  prove every at, filler in fillers {
    @catalog.id_of(filler.item) == best[at].id and @count(filler.item) == best[at].score
  }

  fillers
}

// Returns the few items in the most baskets that may be suggested and aren't taken, in order. It
// looks at every count, since keeping them sorted would slow down each `add` and `remove`.
fn Recommender.best_sellers(
  self,
  taken: Set<Id>,
  limit: Size,
  before: fn(Item, Item) -> Bool,
  allow: fn(Item) -> Bool,
) -> List<Candidate<Int>> {
  claim result.size <= limit
  claim every candidate in result {
    candidate.score == @tally.count(candidate.id) and @is_spare(candidate.id, taken, allow)
  }

  claim result.all_distinct(candidate => candidate.id)
  claim if is_order(before) { result.strictly_sorted((a, b) => @beats(a, b, before)) }
  claim if is_order(before) {
    every id: Id {
      if @is_spare(id, taken, allow) {
        @is_kept_or_beaten(id, @tally.count(id), result, limit, before)
      }
    }
  }

  @shortlist(@tally.id_count(), id => @as_filler(id, taken), limit, before, allow)
}

// The id and its count, unless it's taken, in no basket or in every one. An item that's in every
// basket is never suggested, even as a filler. This is inline since it runs for every id.
inline fn Recommender.as_filler(self, id: Id, taken: Set<Id>) -> (Id, Int)? {
  count = @tally.count(id)
  if 0 < count < @tally.baskets and not taken.has(id) { (id, count) } else { none }
}
