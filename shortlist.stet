// Picks the best few of many candidates, for the usual suggestions and for the fillers.

part of together

// A score is a float, or for a filler a count. A NaN would spoil the order of the others.
type Candidate<S: Number> { id: Id, score: S } where score >= 0

// Returns up to `limit` of the best candidates that may be suggested, in order, without sorting the
// rest. `candidate_at` gives the id and the score at each position below `count`, or none to skip
// it, so that no list of them is built.
fn Recommender.shortlist<Item: Key + Copy + Owned, S: Number>(
  self,
  count: Size,
  candidate_at: fn(Size) -> (Id, S)?,
  limit: Size,
  before: fn(Item, Item) -> Bool,
  allow: fn(Item) -> Bool,
) -> List<Candidate<S>> {
  proved require @are_candidates(count, candidate_at)
  claim result.size <= limit
  claim every candidate in result {
    is_among(candidate, count, candidate_at) and @is_open(candidate.id, allow)
  }

  claim result.all_distinct(candidate => candidate.id)
  claim if is_order(before) { result.strictly_sorted((a, b) => @beats(a, b, before)) }
  claim if is_order(before) {
    @misses_none(result, count, candidate_at, limit, before, allow)
  }

  var kept = Heap<Candidate<S>>()
  for at in 0..count {
    // The heap stays valid, which is what `offer` needs.
    invariant @is_shortlist(kept.items(), limit, before)
    invariant every candidate in kept.items() {
      is_among(candidate, at, candidate_at) and @is_open(candidate.id, allow)
    }

    invariant if is_order(before) {
      @misses_none(kept.items(), at, candidate_at, limit, before, allow)
    }

    if candidate_at(at) is some((id, score)) {
      @offer(edit kept, Candidate { id, score }, limit, before, allow)
    }
  }

  var best = kept.into_list()
  best.sort_with((a, b) => @outranks(a, b, before))
  best
}

// Keeps the candidate if it may be suggested, and is among the best so far. The worst of those is
// at the top of the heap.
fn Recommender.offer<Item: Key + Copy + Owned, S: Number>(
  self,
  edit kept: Heap<Candidate<S>>,
  candidate: Candidate<S>,
  limit: Size,
  before: fn(Item, Item) -> Bool,
  allow: fn(Item) -> Bool,
) {
  proved require @is_shortlist(kept.items(), limit, before)
  proved require @catalog.item_of(candidate.id) is not none
  proved require every other in kept.items() { other.id != candidate.id }
  claim @is_shortlist(kept.items(), limit, before)
  claim kept.size == min(old kept.size + Int(@is_open(candidate.id, allow)), limit)
  claim every now in kept.items() {
    (identical(now, candidate) and @is_open(candidate.id, allow))
      or any earlier in (old kept).items() { identical(now, earlier) }
  }

  claim if is_order(before) {
    @only_improves((old kept).items(), kept.items(), limit, before)
  }

  claim if is_order(before) and @is_open(candidate.id, allow) {
    @is_kept_or_beaten(candidate.id, candidate.score, kept.items(), limit, before)
  }

  proof if is_order(before) {
    shortlist_is_ordered(self, kept.items(), candidate, limit, before)
    prove is_strict_weak_order(kept.items() + [candidate], (a, b) => @outranks(b, a, before))
    prove is_heap(kept.items(), (a, b) => @outranks(b, a, before))
  }

  // Most candidates stop here, which saves looking up their items and running the caller's test.
  has_room = kept.size < limit
  if not (has_room or (kept.peek() is some(worst) and @outranks(candidate, worst, before))) {
    return
  }

  item = @item(candidate.id)
  if @is_withheld(item) or not allow(item) { return }

  if has_room {
    kept.push(candidate, (a, b) => @outranks(b, a, before))
    prove if is_order(before) { is_heap(kept.items(), (a, b) => @outranks(b, a, before)) }
  } else {
    prove if is_order(before) {
      is_strict_weak_order(
        kept.items().with_item_at(0, candidate),
        (a, b) => @outranks(b, a, before),
      )
    }

    kept.replace_first(candidate, (a, b) => @outranks(b, a, before))
    proof if is_order(before) {
      prove is_heap(kept.items(), (a, b) => @outranks(b, a, before))
      replacing_worst_improves(self, (old kept).items(), kept.items(), candidate, limit, before)
    }
  }
}

fn Recommender.outranks<Item: Key + Copy + Owned, S: Number>(
  self,
  a: Candidate<S>,
  b: Candidate<S>,
  before: fn(Item, Item) -> Bool,
) -> Bool {
  if a.score == b.score { before(@item(a.id), @item(b.id)) } else { a.score > b.score }
}
