// The terms that the shortlist makes its claims in, and the lemmas about its heap.

part of together

// Each of the candidates below `count` has an item, and no two have the same one.
spec fn Recommender.are_candidates<Item: Key + Copy + Owned, S: Number>(
  self,
  count: Size,
  candidate_at: fn(Size) -> (Id, S)?,
) -> Bool {
  every at in 0..count {
    if candidate_at(at) is some((id, _)) {
      @catalog.item_of(id) is not none and every earlier in 0..at {
        if candidate_at(earlier) is some((other, _)) { other != id }
      }
    }
  }
}

spec fn is_among<S: Number>(
  candidate: Candidate<S>,
  count: Size,
  candidate_at: fn(Size) -> (Id, S)?,
) -> Bool {
  any at in 0..count {
    candidate_at(at) is some((id, score))
      and id == candidate.id
      and identical(score, candidate.score)
  }
}

// Each of the candidates below `count` that may be suggested is kept or beaten.
spec fn Recommender.misses_none<Item: Key + Copy + Owned, S: Number>(
  self,
  kept: [Candidate<S>],
  count: Size,
  candidate_at: fn(Size) -> (Id, S)?,
  limit: Size,
  before: fn(Item, Item) -> Bool,
  allow: fn(Item) -> Bool,
) -> Bool {
  every at in 0..count {
    if candidate_at(at) is some((id, score)) and @is_open(id, allow) {
      @is_kept_or_beaten(id, score, kept, limit, before)
    }
  }
}

spec fn Recommender.is_before(self, first: Id, second: Id, before: fn(Item, Item) -> Bool) -> Bool {
  @catalog.item_of(first) is some(a) and @catalog.item_of(second) is some(b) and before(a, b)
}

// Whether the id's item may be suggested.
spec fn Recommender.is_open(self, id: Id, allow: fn(Item) -> Bool) -> Bool {
  @catalog.item_of(id) is some(item) and @may_suggest(item, allow)
}

// A candidate is only left out if the list is full of better ones.
spec fn Recommender.is_kept_or_beaten<Item: Key + Copy + Owned, S: Number>(
  self,
  id: Id,
  score: S,
  kept: [Candidate<S>],
  limit: Size,
  before: fn(Item, Item) -> Bool,
) -> Bool {
  (any candidate in kept { candidate.id == id }) or @is_beaten(id, score, kept, limit, before)
}

spec fn Recommender.is_beaten<Item: Key + Copy + Owned, S: Number>(
  self,
  id: Id,
  score: S,
  kept: [Candidate<S>],
  limit: Size,
  before: fn(Item, Item) -> Bool,
) -> Bool {
  kept.size == limit and every candidate in kept {
    candidate.score > score or (candidate.score == score and @is_before(candidate.id, id, before))
  }
}

// A candidate only drops out for better ones, and one that was beaten before still is.
spec fn Recommender.only_improves<Item: Key + Copy + Owned, S: Number>(
  self,
  earlier: [Candidate<S>],
  now: [Candidate<S>],
  limit: Size,
  before: fn(Item, Item) -> Bool,
) -> Bool {
  (every candidate in earlier {
    @is_kept_or_beaten(candidate.id, candidate.score, now, limit, before)
  })
    and every id: Id, score: S {
      if @is_beaten(id, score, earlier, limit, before) { @is_beaten(id, score, now, limit, before) }
    }
}

spec fn Recommender.beats<Item: Key + Copy + Owned, S: Number>(
  self,
  a: Candidate<S>,
  b: Candidate<S>,
  before: fn(Item, Item) -> Bool,
) -> Bool {
  a.score > b.score or (a.score == b.score and @is_before(a.id, b.id, before))
}

spec fn Recommender.is_shortlist<Item: Key + Copy + Owned, S: Number>(
  self,
  kept: [Candidate<S>],
  limit: Size,
  before: fn(Item, Item) -> Bool,
) -> Bool {
  kept.size <= limit
    and kept.all_distinct(candidate => candidate.id)
    and (every candidate in kept { @catalog.item_of(candidate.id) is not none })
    and if is_order(before) { is_heap(kept, (a, b) => @beats(b, a, before)) }
}

// Candidates can be ranked, and the top of the heap is the worst.
proof fn shortlist_is_ordered<Item: Key + Copy + Owned, S: Number>(
  shop: Recommender<Item>,
  kept: [Candidate<S>],
  candidate: Candidate<S>,
  limit: Size,
  before: fn(Item, Item) -> Bool,
) {
  require is_order(before), shop.is_shortlist(kept, limit, before)
  require shop.catalog.item_of(candidate.id) is not none
  claim is_strict_weak_order(kept + [candidate], (a, b) => shop.beats(b, a, before))
  claim every other in kept { not shop.beats(kept[0], other, before) }
}

proof fn replacing_worst_improves<Item: Key + Copy + Owned, S: Number>(
  shop: Recommender<Item>,
  earlier: [Candidate<S>],
  now: [Candidate<S>],
  better: Candidate<S>,
  limit: Size,
  before: fn(Item, Item) -> Bool,
) {
  require is_order(before), shop.is_shortlist(earlier, limit, before), earlier.size == limit > 0
  require shop.beats(better, earlier[0], before),
    is_permutation(now, earlier.with_item_at(0, better))
  require every other in earlier { not shop.beats(earlier[0], other, before) }
  claim shop.only_improves(earlier, now, limit, before)

  worst = earlier[0]
  prove every at in 1..earlier.size { shop.beats(earlier[at], worst, before) }

  // Whatever the worst of the list beat, the better ones beat too.
  prove every id: Id, score: S {
    if shop.is_beaten(id, score, earlier, limit, before) {
      shop.is_beaten(id, score, now, limit, before)
    }
  }
}
