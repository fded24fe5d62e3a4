// The steps of `recommend`: score the candidates, keep the best, and explain them.

part of together

// The answer without filling.
fn Recommender.usual_answer(
  self,
  basket: [Item],
  before: fn(Item, Item) -> Bool,
  limit: Size,
  allow: fn(Item) -> Bool,
) -> List<Suggestion<Item>> {
  claim result.size <= limit
  claim every suggestion in result { not basket.has(suggestion.item) }
  claim every suggestion in result { @may_suggest(suggestion.item, allow) }
  claim every suggestion in result { @has_true_supports(suggestion, basket) }
  claim every suggestion in result { @has_all_supports(suggestion, basket) }
  claim result.all_distinct(suggestion => suggestion.item)
  claim if is_order(before) {
    is_ranked(result, before) and @are_best(result, basket, limit, before, allow)
  }

  chosen = @known_ids(basket)
  scores = @scores(chosen)
  best = @best(scores, limit, before, allow)
  winners = Set.of(best.map(candidate => candidate.id))
  meetings = @met_by(chosen, winners)
  suggestions = best.map(candidate => Suggestion {
    item: @item(candidate.id),
    score: candidate.score,
    supports: @supports(meetings[candidate.id], candidate.id, before),
  })

  prove every at, suggestion in suggestions {
    @has_true_supports(suggestion, basket) and @has_all_supports(suggestion, basket)
  } by {
    meetings_hold_supports(self, meetings, chosen, winners, suggestion.supports, best[at].id)
    supports_explain(self, basket, chosen, suggestion, best[at].id)
  }

  proof if is_order(before) {
    best_ids_give_best_items(self, basket, chosen, scores, best, suggestions, limit, before, allow)
  }

  suggestions
}

// The id of each item of the basket that has one, without repeats.
fn Recommender.known_ids(self, basket: [Item]) -> List<Id> {
  claim @are_known_ids(result, basket)

  known = basket.filter_map(item => @catalog.id_of(item))
  ids = Set.of(known).keys()
  prove every id: Id { ids.has(id) == known.has(id) }
  ids
}

// Scores each item that isn't chosen, and is similar to one that is. A popular item has met nearly
// everything, and is slightly similar to much of it by luck. In a plain sum, that would add up to
// first place for a large basket, so the similarities are squared.
fn Recommender.scores(self, chosen: [Id]) -> Map<Id, Squares> {
  claim @are_scores(result, chosen)

  var scores = Map<Id, Squares>()
  excluded = Set.of(chosen)
  for at, id in chosen {
    invariant every other: Id {
      identical(
        scores.get(other),
        if chosen.has(other) { none } else { @squares(chosen[..at], other) },
      )
    }

    @score_partners(edit scores, id, excluded)
  }

  scores
}

// Adds one chosen item's part to each score.
fn Recommender.score_partners(self, edit scores: Map<Id, Squares>, id: Id, chosen: Set<Id>) {
  proved require chosen.has(id)
  claim every other: Id {
    identical(
      scores.get(other),
      if chosen.has(other) {
        (old scores).get(other)
      } else {
        with_similarity((old scores).get(other), @similarity_by_ids(id, other))
      },
    )
  }

  partners = @tally.partners(id)
  for partner, together in partners {
    invariant every other: Id {
      identical(
        scores.get(other),
        if chosen.has(other) or _rest.has(other) {
          (old scores).get(other)
        } else {
          with_similarity((old scores).get(other), @similarity_by_ids(id, other))
        },
      )
    }

    rating = @rating(id, partner, together)
    if rating.similarity > 0.0 and not chosen.has(partner) {
      edit squares = scores.get_or_insert(partner, Squares {})
      squares = squares.plus(rating.similarity)
    }
  }
}

// Returns the best few candidates that may be suggested, in order.
fn Recommender.best(
  self,
  scores: Map<Id, Squares>,
  limit: Size,
  before: fn(Item, Item) -> Bool,
  allow: fn(Item) -> Bool,
) -> List<Candidate<F64>> {
  proved require every id, _ in scores { @catalog.item_of(id) is not none }
  claim result.size <= limit
  claim every candidate in result {
    is_scored(candidate, scores) and @is_open(candidate.id, allow)
  }

  claim result.all_distinct(candidate => candidate.id)
  claim if is_order(before) { result.strictly_sorted((a, b) => @beats(a, b, before)) }
  claim if is_order(before) {
    every id, squares in scores {
      if @is_open(id, allow) {
        @is_kept_or_beaten(id, squares.root(), result, limit, before)
      }
    }
  }

  @shortlist(scores.size, at => scored_at(scores, at), limit, before, allow)
}

// The id and the score at this position, if there's one.
inline fn scored_at(scores: Map<Id, Squares>, at: Size) -> (Id, F64)? {
  if at < scores.size { (scores.key_at(at), scores.value_at(at).root()) } else { none }
}

// For each winner, the chosen items that it has met. Trying every chosen item with every winner
// would take minutes for a large basket's full ranking.
fn Recommender.met_by(self, chosen: [Id], winners: Set<Id>) -> Map<Id, List<Id>> {
  proved require chosen.all_distinct(id => id)
  claim @are_meetings(result, chosen, winners)

  var meetings = Map<Id, List<Id>>()
  for at, id in chosen {
    invariant @are_meetings(meetings, chosen[..at], winners)

    add_to_each(edit meetings, @tally.partners_among(id, winners), id)
  }

  meetings
}

fn add_to_each(edit lists: Map<Id, List<Id>>, keys: [Id], id: Id) {
  proved require keys.all_distinct(key => key)
  claim every key: Id {
    list_at(lists, key)
      == if keys.has(key) { list_at(old lists, key) + [id] } else { list_at(old lists, key) }
  }

  for at, next in keys {
    invariant every key: Id {
      list_at(lists, key)
        == if keys[..at].has(key) {
          list_at(old lists, key) + [id]
        } else {
          list_at(old lists, key)
        }
    }

    lists.get_or_insert(next, []).push(id)
  }
}

// Explains a score from the chosen items that the suggested one has met. It's a second pass, so
// that only the winners' supports are built.
fn Recommender.supports(
  self,
  met: [Id],
  suggested: Id,
  before: fn(Item, Item) -> Bool,
) -> List<Support<Item>> {
  claim @are_supports(result, met, suggested)
  claim if is_order(before) and met.all_distinct(id => id) { are_ranked(result, before) }

  var supports = List<Support<Item>>()
  for at, id in met {
    invariant if met.all_distinct(id => id) { supports.all_distinct(support => support.item) }
    invariant every support in supports {
      @catalog.id_of(support.item) is some(other) and met[..at].has(other)
    }

    invariant every other in met[..at] {
      if @similarity_by_ids(other, suggested) > 0.0 {
        any support in supports { @catalog.id_of(support.item) == other }
      }
    }

    counts = @pair_counts(id, suggested, @tally.together(id, suggested))
    rating = @rating(id, suggested, counts.together)
    if rating.similarity > 0.0 {
      supports.push(Support {
        item: @item(id),
        similarity: rating.similarity,
        counts,
        believed: rating.believed,
      })
    }
  }

  supports.sort_with((a, b) => {
    if a.similarity == b.similarity { before(a.item, b.item) } else { a.similarity > b.similarity }
  })

  supports
}
