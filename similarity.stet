// Turns the counts for a pair of items into a similarity.

// What's known about a pair of items. Each field is a number of baskets: those that hold both
// items, the first item, the second item, and anything at all.
pub data Counts { together: Size, first: Size, second: Size, baskets: Size }

pub type Minimum = Int where it >= 1

pub data Settings {
  // A pair that's in fewer baskets than this has no similarity, and supports no suggestion.
  min_together: Minimum = 2,

  // How much evidence it takes to be half believed. A pair that has met this many times more than
  // chance predicts keeps half of its correlation. With 0, thin evidence isn't discounted.
  shrinkage: Size = 5,
}

// Returns a number from 0 to 1. It's the correlation between the two items being chosen (the phi
// coefficient), shrunk toward 0 when few baskets bear it out. Unlike the cosine or a plain count,
// the correlation gives an item nothing for being popular.
internal fn of_counts(counts: Counts, settings: Settings) -> F64 {
  claim if result > 0.0 { is_evidence(counts, settings) }

  if counts.together < settings.min_together { return 0.0 }

  // This is exact, so that rounding can't make a pair that meets only by chance look related.
  scaled_excess = i128(counts.together) * counts.baskets - i128(counts.first) * counts.second
  if scaled_excess <= 0 { return 0.0 }

  // An item that's in every basket or in none has no excess, so neither spread is zero here.
  spreads = spread(counts.first, counts.baskets) * spread(counts.second, counts.baskets)
  correlation = F64(scaled_excess) / spreads.sqrt()

  // The evidence is the meetings beyond chance, and not all of the meetings. Otherwise two items
  // that are both missing from just one basket would seem to be a perfect, well attested match.
  excess = F64(scaled_excess) / F64(counts.baskets)
  correlation * (excess / (excess + F64(settings.shrinkage)))
}

// The variance of whether a basket holds the item, times the square of the number of baskets.
fn spread(count: Size, baskets: Size) -> F64 { F64(i128(count) * (baskets - count)) }

// Whether a pair has met the minimum number of times, and more often than chance predicts.
internal spec fn is_evidence(counts: Counts, settings: Settings) -> Bool {
  counts.together >= settings.min_together
    and counts.together * counts.baskets > counts.first * counts.second
}
