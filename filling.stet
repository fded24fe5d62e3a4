// Fills the places that the usual suggestions leave empty with the items in the most baskets.

part of together

fn Recommender.fillers(
  self,
  basket: [Item],
  usual: [Suggestion<Item>],
  places: Size,
  before: fn(Item, Item) -> Bool,
  allow: fn(Item) -> Bool,
) -> List<Suggestion<Item>> {
  var taken = Set.of(basket.filter_map(item => @catalog.id_of(item)))
  taken.extend(usual.filter_map(suggestion => @catalog.id_of(suggestion.item)))
  best = @best_sellers(taken, places, before, allow)
  best.map(candidate => Suggestion { item: @item(candidate.id), score: 0.0, supports: [] })
}

// Returns the few items in the most baskets that may be suggested and aren't taken, in order. It
// looks at every count, since keeping them sorted would slow down each `add` and `remove`.
fn Recommender.best_sellers(
  self,
  taken: Set<Id>,
  limit: Size,
  before: fn(Item, Item) -> Bool,
  allow: fn(Item) -> Bool,
) -> List<Candidate<Size>> {
  var kept = Heap<Candidate<Size>>()
  for id in 0..@tally.id_count() {
    // An item that's in every basket is never suggested, even as a filler.
    count = @tally.count(id)
    if 0 < count < @tally.baskets and not taken.has(id) {
      @offer(edit kept, Candidate { id, score: count }, limit, before, allow)
    }
  }

  var best = kept.into_list()
  best.sort_with((a, b) => @outranks(a, b, before))
  best
}
