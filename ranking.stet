// The steps of `recommend`: score the candidates, keep the best, and explain them.

part of together

// The ids are in the items' order. That fixes the order in which floats are added up.
fn Recommender.known_ids(self, basket: [Item], before: fn(Item, Item) -> Bool) -> List<Id> {
  claim every item: Item {
    if @catalog.id_of(item) is some(id) { result.has(id) == basket.has(item) }
  }

  claim every id in result { @catalog.item_of(id) is not none }
  claim result.all_distinct(id => id) and result.strictly_sorted((a, b) => @is_before(a, b, before))

  var ids = Set.of(basket.filter_map(item => @catalog.id_of(item))).keys()
  ids.sort_with((a, b) => before(@item(a), @item(b)))
  ids
}

// Scores each item that isn't chosen, and is similar to one that is. A popular item has met nearly
// everything, and is slightly similar to much of it by luck. In a plain sum, that would add up to
// first place for a large basket, so the similarities are squared.
fn Recommender.scores(self, chosen: [Id]) -> Map<Id, Squares> {
  claim every other: Id {
    identical(result.get(other), if chosen.has(other) { none } else { @squares(chosen, other) })
  }

  var scores = Map<Id, Squares>()
  excluded = Set.of(chosen)
  for at, id in chosen {
    invariant every other: Id {
      identical(
        scores.get(other),
        if chosen.has(other) { none } else { @squares(chosen[..at], other) },
      )
    }

    @score_partners(edit scores, id, excluded)
  }

  scores
}

// Adds one chosen item's part to each score.
fn Recommender.score_partners(self, edit scores: Map<Id, Squares>, id: Id, chosen: Set<Id>) {
  proved require chosen.has(id)
  claim every other: Id {
    identical(
      scores.get(other),
      if chosen.has(other) {
        (old scores).get(other)
      } else {
        with_link((old scores).get(other), @link(id, other))
      },
    )
  }

  partners = @tally.partners(id)
  for partner, together in partners {
    invariant every other: Id {
      identical(
        scores.get(other),
        if chosen.has(other) or _rest.has(other) {
          (old scores).get(other)
        } else {
          with_link((old scores).get(other), @link(id, other))
        },
      )
    }

    strength = @strength(id, partner, together)
    if strength > 0.0 and not chosen.has(partner) {
      edit squares = scores.get_or_insert(partner, Squares {})
      squares = squares.plus(strength)
    }
  }
}

// A NaN would spoil the order of the other scores.
type Score = F64 where it >= 0.0
type Candidate { id: Id, score: Score }

// Returns the best few candidates, in order, without sorting the rest.
fn Recommender.best(
  self,
  scores: Map<Id, Squares>,
  limit: Size,
  before: fn(Item, Item) -> Bool,
) -> List<Candidate> {
  proved require every id, _ in scores { @catalog.item_of(id) is not none }
  claim result.size == min(limit, scores.size)
  claim every candidate in result { scores.has(candidate.id) }
  claim result.all_distinct(candidate => candidate.id)
  claim result.strictly_sorted((a, b) => @outranks(a, b, before))

  // The worst of those that are kept is at the top of the heap.
  var kept = Heap<Candidate>()
  for id, squares in scores {
    invariant kept.items().all_distinct(candidate => candidate.id)
    invariant every candidate in kept.items() {
      scores.has(candidate.id) and not _rest.has(candidate.id)
    }

    candidate = Candidate { id, score: squares.root() }
    if kept.size < limit {
      kept.push(candidate, (a, b) => @outranks(b, a, before))
    } else if kept.peek() is some(worst) and @outranks(candidate, worst, before) {
      kept.replace_first(candidate, (a, b) => @outranks(b, a, before))
    }
  }

  var best = kept.into_list()
  best.sort_with((a, b) => @outranks(a, b, before))
  best
}

fn Recommender.outranks(self, a: Candidate, b: Candidate, before: fn(Item, Item) -> Bool) -> Bool {
  if a.score == b.score { before(@item(a.id), @item(b.id)) } else { a.score > b.score }
}

// Explains a score. It's a second pass, so that only the winners' supports are built.
fn Recommender.supports(
  self,
  chosen: [Id],
  suggested: Id,
  before: fn(Item, Item) -> Bool,
) -> List<Support<Item>> {
  claim every support in result {
    @catalog.id_of(support.item) is some(id)
      and chosen.has(id)
      and support.counts == @pair_counts(id, suggested, @tally.together(id, suggested))
      and identical(support.similarity, @link(id, suggested))
      and support.similarity > 0.0
  }

  claim every id in chosen {
    if @link(id, suggested) > 0.0 {
      any support in result { @catalog.id_of(support.item) == id }
    }
  }

  claim if chosen.all_distinct(id => id) { are_ranked(result, before) }

  var supports = List<Support<Item>>()
  for at, id in chosen {
    invariant if chosen.all_distinct(id => id) { supports.all_distinct(support => support.item) }
    invariant every support in supports {
      @catalog.id_of(support.item) is some(other) and chosen[..at].has(other)
    }

    invariant every other in chosen[..at] {
      if @link(other, suggested) > 0.0 {
        any support in supports { @catalog.id_of(support.item) == other }
      }
    }

    counts = @pair_counts(id, suggested, @tally.together(id, suggested))
    strength = @strength(id, suggested, counts.together)
    if strength > 0.0 {
      supports.push(Support { item: @item(id), similarity: strength, counts })
    }
  }

  supports.sort_with((a, b) => {
    if a.similarity == b.similarity { before(a.item, b.item) } else { a.similarity > b.similarity }
  })

  supports
}

// The similarity of two items that are together in this many baskets.
fn Recommender.strength(self, first: Id, second: Id, together: Size) -> F64 {
  claim if together == @tally.together(first, second) { identical(result, @link(first, second)) }

  volumes = similarity.Volumes {
    first: @tally.volume_with(first),
    second: @tally.volume_with(second),
    all: @tally.volume,
  }

  similarity.of_counts(@pair_counts(first, second, together), volumes, @settings)
}

fn Recommender.pair_counts(self, first: Id, second: Id, together: Size) -> Counts {
  Counts {
    together,
    first: @tally.count(first),
    second: @tally.count(second),
    baskets: @tally.baskets,
  }
}

fn Recommender.item(self, id: Id) -> read Item {
  @catalog.item_of(id) else panic("an id that has counts belongs to an item")
}

// The claims are written in terms of these definitions, which are never compiled.

// The similarity of two ids. Few proofs need to look at the formula.
spec fn Recommender.link(self, first: Id, second: Id) -> F64 {
  opaque

  claim if result > 0.0 { @catalog.item_of(second) is not none } by {
    tally.pairs_need_items(@tally)
  }

  claim if result > 0.0 {
    similarity.is_evidence(@pair_counts(first, second, @tally.together(first, second)), @settings)
  }

  volumes = similarity.Volumes {
    first: @tally.volume_with(first),
    second: @tally.volume_with(second),
    all: @tally.volume,
  }

  similarity.of_counts(
    @pair_counts(first, second, @tally.together(first, second)),
    volumes,
    @settings,
  )
}

// The squares of an item's similarities to these, added in order, or none if they're all 0.
spec fn Recommender.squares(self, ids: [Id], suggested: Id) -> Squares? {
  claim (result is not none) == any id in ids { @link(id, suggested) > 0.0 }

  last = ids.last() else return none
  with_link(@squares(ids[..ids.size - 1], suggested), @link(last, suggested))
}

spec fn with_link(squares: Squares?, strength: F64) -> Squares? {
  if strength > 0.0 { (squares else Squares {}).plus(strength) } else { squares }
}

spec fn Recommender.is_before(self, first: Id, second: Id, before: fn(Item, Item) -> Bool) -> Bool {
  @catalog.item_of(first) is some(a) and @catalog.item_of(second) is some(b) and before(a, b)
}
