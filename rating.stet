// Rates a pair of ids from the tally, for `similarity` and for the steps of `recommend`.

part of together

// Rates two items that are together in this many baskets.
fn Recommender.rating(self, first: Id, second: Id, together: Size) -> similarity.Rating {
  claim if together == @tally.together(first, second) {
    identical(result.similarity, @similarity_by_ids(first, second))
      and result.believed == @is_believed_by_ids(first, second)
  }

  // Most pairs stop here, which saves looking at their baskets' sizes.
  if together < @settings.min_together { return similarity.unrelated }
  counts = @pair_counts(first, second, together)
  if similarity.beyond_count(counts) <= 0 { return similarity.unrelated }
  similarity.of_counts(counts, @chance(first, second), @settings)
}

fn Recommender.chance(self, first: Id, second: Id) -> similarity.Chance {
  similarity.Chance {
    meetings: @tally.chance_meetings(first, second),
    scale: @tally.sizes.total.volume,
  }
}

fn Recommender.pair_counts(self, first: Id, second: Id, together: Size) -> Counts {
  Counts {
    together,
    first: @tally.count(first),
    second: @tally.count(second),
    baskets: @tally.baskets,
  }
}
