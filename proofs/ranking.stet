// The terms that the steps of `recommend` make their claims in, which are about ids, and the lemmas
// that carry those claims over to items.

part of together

// The ids are those of the basket's items that have been seen, once each.
spec fn Recommender.are_known_ids(self, ids: [Id], basket: [Item]) -> Bool {
  (every item: Item {
    if @catalog.id_of(item) is some(id) { ids.has(id) == basket.has(item) }
  })
    and (every id in ids { @catalog.item_of(id) is not none })
    and ids.all_distinct(id => id)
}

spec fn Recommender.are_scores(self, scores: Map<Id, Squares>, chosen: [Id]) -> Bool {
  every id: Id {
    identical(scores.get(id), if chosen.has(id) { none } else { @squares(chosen, id) })
  }
}

// Each winner's list has chosen ids, once each, and lacks none that it has met.
spec fn Recommender.are_meetings(
  self,
  meetings: Map<Id, List<Id>>,
  chosen: [Id],
  winners: Set<Id>,
) -> Bool {
  every winner: Id {
    list_at(meetings, winner).all_distinct(id => id)
      and (every id in list_at(meetings, winner) { chosen.has(id) })
      and every id in chosen {
        if winners.has(winner) and id != winner and @tally.together(id, winner) > 0 {
          list_at(meetings, winner).has(id)
        }
      }
  }
}

spec fn list_at(lists: Map<Id, List<Id>>, key: Id) -> [Id] {
  if lists.get(key) is some(list) { list } else { [] }
}

// There's a support for each of the ids that's similar to the suggested one, and for no other.
spec fn Recommender.are_supports(
  self,
  supports: [Support<Item>],
  ids: [Id],
  suggested: Id,
) -> Bool {
  (every support in supports {
    @catalog.id_of(support.item) is some(id)
      and ids.has(id)
      and support.counts == @pair_counts(id, suggested, @tally.together(id, suggested))
      and identical(support.similarity, @similarity_by_ids(id, suggested))
      and support.similarity > 0.0
      and support.believed == @is_believed_by_ids(id, suggested)
  })
    and every id in ids {
      if @similarity_by_ids(id, suggested) > 0.0 {
        any support in supports { @catalog.id_of(support.item) == id }
      }
    }
}

// The similarity of two ids. Few proofs need to look at the formula.
spec fn Recommender.similarity_by_ids(self, first: Id, second: Id) -> F64 {
  opaque

  claim if result > 0.0 { @catalog.item_of(second) is not none } by {
    tally.pairs_need_items(@tally)
  }

  claim if result > 0.0 {
    similarity.is_evidence(@pair_counts(first, second, @tally.together(first, second)), @settings)
  }

  similarity.of_counts(
    @pair_counts(first, second, @tally.together(first, second)),
    @chance(first, second),
    @settings,
  ).similarity
}

spec fn Recommender.is_believed_by_ids(self, first: Id, second: Id) -> Bool {
  opaque

  similarity.is_believed(
    @pair_counts(first, second, @tally.together(first, second)),
    @chance(first, second),
    @settings,
  )
}

// The squares of an item's similarities to these, or none if they're all 0.
spec fn Recommender.squares(self, ids: [Id], suggested: Id) -> Squares? {
  claim (result is not none) == any id in ids { @similarity_by_ids(id, suggested) > 0.0 }

  last = ids.last() else return none
  with_similarity(@squares(ids[..ids.size - 1], suggested), @similarity_by_ids(last, suggested))
}

// The total with one more similarity's square, unless that's 0.
spec fn with_similarity(squares: Squares?, next: F64) -> Squares? {
  if next > 0.0 { (squares else Squares {}).plus(next) } else { squares }
}

// Whether the id's item may be a filler.
spec fn Recommender.is_spare(self, id: Id, taken: Set<Id>, allow: fn(Item) -> Bool) -> Bool {
  0 < @tally.count(id) < @tally.baskets and not taken.has(id) and @is_open(id, allow)
}

spec fn is_scored(candidate: Candidate<F64>, scores: Map<Id, Squares>) -> Bool {
  scores.get(candidate.id) is some(squares) and identical(candidate.score, squares.root())
}

proof fn similarities_agree<Item: Key + Copy + Owned>(shop: Recommender<Item>) {
  claim every first: Item, second: Item {
    identical(
      shop.similarity(first, second),
      if shop.catalog.id_of(first) is some(a) and shop.catalog.id_of(second) is some(b) {
        shop.similarity_by_ids(a, b)
      } else {
        0.0
      },
    )
  }
}

// An id that never met the winner doesn't support it, so nothing is lost by leaving those out.
proof fn meetings_hold_supports<Item: Key + Copy + Owned>(
  shop: Recommender<Item>,
  meetings: Map<Id, List<Id>>,
  chosen: [Id],
  winners: Set<Id>,
  supports: [Support<Item>],
  id: Id,
) {
  require shop.are_meetings(meetings, chosen, winners), winners.has(id), not chosen.has(id)
  require shop.are_supports(supports, list_at(meetings, id), id)
  claim shop.are_supports(supports, chosen, id)
}

proof fn supports_explain<Item: Key + Copy + Owned>(
  shop: Recommender<Item>,
  basket: [Item],
  chosen: [Id],
  suggestion: Suggestion<Item>,
  id: Id,
) {
  require shop.are_known_ids(chosen, basket), shop.catalog.id_of(suggestion.item) == id
  require shop.are_supports(suggestion.supports, chosen, id), shop.squares(chosen, id) is not none
  claim shop.has_true_supports(suggestion, basket)
  claim shop.has_all_supports(suggestion, basket)

  similarities_agree(shop)
  prove every item in basket {
    if shop.similarity(item, suggestion.item) > 0.0 {
      shop.catalog.id_of(item) is some(other)
        and chosen.has(other)
        and shop.similarity_by_ids(other, id) > 0.0
    }
  }
}

// What the steps of `recommend` claim of ids is true of the suggested items.
proof fn best_ids_give_best_items<Item: Key + Copy + Owned>(
  shop: Recommender<Item>,
  basket: [Item],
  chosen: [Id],
  scores: Map<Id, Squares>,
  best: [Candidate<F64>],
  suggestions: [Suggestion<Item>],
  limit: Size,
  before: fn(Item, Item) -> Bool,
  allow: fn(Item) -> Bool,
) {
  require is_order(before), shop.are_known_ids(chosen, basket), shop.are_scores(scores, chosen)
  require every candidate in best { is_scored(candidate, scores) }
  require every id, squares in scores {
    if shop.is_open(id, allow) {
      shop.is_kept_or_beaten(id, squares.root(), best, limit, before)
    }
  }

  require suggestions.size == best.size, chosen.size <= 1 << 48
  require every at, suggestion in suggestions {
    shop.catalog.id_of(suggestion.item) == best[at].id
      and identical(suggestion.score, best[at].score)
  }

  claim shop.are_best(suggestions, basket, limit, before, allow)

  prove every item: Item {
    if shop.catalog.id_of(item) is some(id) {
      identical(shop.squares(chosen, id), shop.squares_of_items(different_items(basket), item))
    }
  } by {
    known_ids_give_squares(shop, basket, chosen, item)
  }

  prove every item: Item {
    if not basket.has(item)
        and shop.may_suggest(item, allow)
        and (any other in basket { shop.similarity(other, item) > 0.0 }) {
      shop.catalog.id_of(item) is some(id)
        and scores.has(id)
        and shop.is_kept_or_beaten(id, shop.score(basket, item), best, limit, before)
    }
  }
}
