// Turns the counts for a pair of items into a similarity.

part proofs/similarity

// What's known about a pair of items. Each field is a number of baskets: those that hold both
// items, the first item, the second item, and anything at all.
pub data Counts { together: Size, first: Size, second: Size, baskets: Size }

// How often chance would have a pair meet in baskets of their sizes, as `meetings` / `scale`.
internal data Chance { meetings: i128, scale: Size } where meetings >= 0

pub type Minimum = Int where it >= 1
pub type SizeLimit = Int where it >= 1

pub data Settings {
  // A pair that's in fewer baskets than this has no similarity, and supports no suggestion.
  min_together: Minimum = 2,

  // How much evidence it takes to be half believed. A pair that has met this many times more than
  // chance predicts keeps half of its similarity, or less if that may well be luck. With 0, neither
  // thin evidence nor luck is discounted.
  shrinkage: Size = 5,

  // `add` refuses a basket with more different items than this, since its pairs could fill the
  // memory. Nothing else depends on it, so the baskets that are already held stay as they are.
  max_basket_size: SizeLimit = 2000,

  // Whether a pair that isn't believed has no similarity, like one below the minimum. A pair is
  // believed if its luck, times the square of the shrinkage, is below 1.
  believed_only: Bool = false,
}

// A pair's similarity, and whether it's believed.
internal data Rating { similarity: F64, believed: Bool }

internal const unrelated = Rating { similarity: 0.0, believed: false }

// The similarity is from 0 to 1. It's the correlation between the two items being chosen (the phi
// coefficient, less what the baskets' sizes explain), shrunk toward 0 when most of their meetings
// are by chance, when few baskets bear it out, and when it may well be luck.
internal fn of_counts(counts: Counts, by_volume: Chance, settings: Settings) -> Rating {
  claim if result.similarity > 0.0 {
    is_evidence(counts, settings) and is_beyond_sizes(counts, by_volume)
  }

  claim if are_realistic(counts)
      and max(by_volume.scale, settings.shrinkage) <= billion
      and exp_decays() {
    0.0 <= result.similarity <= 1.0
  }

  if counts.together < settings.min_together { return unrelated }

  scaled_excess = beyond_chance(counts, by_volume) else return unrelated

  // An item that nearly everyone takes can correlate well with another, though chance explains
  // nearly all of their meetings.
  surprise = scaled_excess / F64(i128(counts.together) * counts.baskets)
  excess = scaled_excess / F64(counts.baskets)
  correlation = correlation_of(counts, scaled_excess)
  doubt = doubt_in(counts, excess, surprise, settings.shrinkage)
  trust = trust_in(excess, doubt, settings.shrinkage)
  proof if is_excess(scaled_excess, counts) and settings.shrinkage <= billion and exp_decays() {
    excess_is_bounded(counts, scaled_excess)
    product_is_bounded(correlation, surprise, trust)
  }

  similarity = correlation * surprise * trust
  believed = similarity > 0.0 and doubt < 1.0
  if settings.believed_only and not believed { unrelated } else { Rating { similarity, believed } }
}

fn correlation_of(counts: Counts, scaled_excess: F64) -> F64 {
  // Rounding can take it a little past 1, but the surprise is always further below.
  claim if is_excess(scaled_excess, counts) { 0.0 <= result <= 1.0 + 1e-10 }

  // An item that's in every basket or in none has no excess, so neither spread is zero here.
  spreads = spread(counts.first, counts.baskets) * spread(counts.second, counts.baskets)
  proof if is_excess(scaled_excess, counts) { spreads_cover_excess(counts, scaled_excess) }
  scaled_excess / spreads.sqrt()
}

// A pair is believed while this is below 1.
fn doubt_in(counts: Counts, excess: F64, surprise: F64, shrinkage: Size) -> F64 {
  claim if fits_kinds(excess, counts)
      and 0.0 <= surprise <= 1.0
      and shrinkage <= billion
      and exp_decays() {
    0.0 <= result <= 1e28
  }

  F64(shrinkage).powi(2) * luck(counts, excess, surprise)
}

fn trust_in(excess: F64, doubt: F64, shrinkage: Size) -> F64 {
  claim if 4e-10 <= excess <= 1e10 and 0.0 <= doubt <= 1e28 and shrinkage <= billion {
    0.0 <= result <= 1.0
  }

  // The evidence is the meetings beyond chance, and not all of the meetings. Otherwise two items
  // that are both missing from just one basket would seem to be a well attested match. It's cubed
  // so that two rare items that met a couple of times stay behind a steady pair.
  thinness = (F64(shrinkage) / excess).powi(3)

  // A popular companion has a low correlation and surprise, and a lucky item can beat it on both.
  1.0 / (1.0 + thinness + doubt)
}

// A rough measure of how readily luck would give some pair this excess. The more baskets there are,
// the more pairs have met, and the luckier the luckiest of them is.
fn luck(counts: Counts, excess: F64, surprise: F64) -> F64 {
  claim if fits_kinds(excess, counts) and 0.0 <= surprise <= 1.0 and exp_decays() {
    0.0 <= result <= 2e9
  }

  // The mismatch by itself underrates a pair that chance would hardly ever have meet.
  likelihood = (1.0 - surprise).powi(2) * (-mismatch(counts, excess)).exp()

  // Two items that are only ever seen together would otherwise be certain after a couple of
  // meetings, which could be one customer's repeated order.
  F64(counts.baskets) * max(likelihood, (-3.0 * excess).exp())
}

// How far the baskets are from what chance predicts, as a chi-square sum. They're of four kinds:
// with both items, with just one or the other, and with neither. Each kind is out by the excess.
fn mismatch(counts: Counts, excess: F64) -> F64 {
  claim if fits_kinds(excess, counts) { result >= 0.0 }

  only_first = counts.first - counts.together
  only_second = counts.second - counts.together
  neither = counts.baskets - counts.first - only_second
  prove if fits_kinds(excess, counts) {
    excess <= 1e10 and -excess <= 1.5 * F64(only_first) and -excess <= 1.5 * F64(only_second)
  }

  // The sums are grouped so that they round the same way for the items in either order.
  too_many = deviation(counts.together, excess) + deviation(neither, excess)
  too_few = deviation(only_first, -excess) + deviation(only_second, -excess)
  too_many + too_few
}

// One kind's part of the mismatch, if `surplus` more of it were seen than chance predicts.
fn deviation(seen: Int, surplus: F64) -> F64 {
  claim if 0 <= seen <= billion and 4e-10 <= surplus.abs() <= 1e10 and surplus <= 1.5 * F64(seen) {
    0.0 <= result <= 1e40
  }

  predicted = F64(seen) - surplus
  surplus * surplus / (F64(seen) + predicted)
}

// The meetings beyond chance, times the number of baskets, or none if there aren't any. Chance is
// worked out in two ways, and the pair has to beat both. The differences are exact, so that
// rounding can't make a pair that meets only by chance look related.
fn beyond_chance(counts: Counts, by_volume: Chance) -> F64? {
  claim (result is not none) == (count_excess(counts) > 0 and is_beyond_sizes(counts, by_volume))
  claim if result is some(scaled_excess) and are_realistic(counts) and by_volume.scale <= billion {
    is_excess(scaled_excess, counts)
  }

  over_count = beyond_count(counts)
  if over_count <= 0 { return none }

  // Here an item is likelier to land in a large basket, which is where unrelated items meet.
  over_volume = i128(counts.together) * by_volume.scale - by_volume.meetings
  if over_volume <= 0 { return none }

  proof if are_realistic(counts) and by_volume.scale <= billion {
    excess_is_not_tiny(Int(over_count), Int(over_volume), counts.baskets, by_volume.scale)
  }

  min(F64(over_count), F64(over_volume) * F64(counts.baskets) / F64(by_volume.scale))
}

// The meetings beyond chance, times the number of baskets, if an item is as likely to land in one
// basket as in another. It may be negative.
internal fn beyond_count(counts: Counts) -> i128 {
  i128(counts.together) * counts.baskets - i128(counts.first) * counts.second
}

// The variance of whether a basket holds the item, times the square of the number of baskets.
fn spread(count: Size, baskets: Size) -> F64 { F64(i128(count) * (baskets - count)) }

// Whether a pair has a similarity, and its luck times the square of the shrinkage is below 1.
internal spec fn is_believed(counts: Counts, by_volume: Chance, settings: Settings) -> Bool {
  scaled_excess = beyond_chance(counts, by_volume) else return false
  surprise = scaled_excess / F64(i128(counts.together) * counts.baskets)
  excess = scaled_excess / F64(counts.baskets)
  of_counts(counts, by_volume, Settings { ..settings, believed_only: false }).similarity > 0.0
    and F64(settings.shrinkage).powi(2) * luck(counts, excess, surprise) < 1.0
}

// Whether a pair has met the minimum number of times, and more often than chance predicts.
internal spec fn is_evidence(counts: Counts, settings: Settings) -> Bool {
  counts.together >= settings.min_together
    and counts.together * counts.baskets > counts.first * counts.second
}

// Whether a pair has met more often than chance predicts for baskets of their sizes.
internal spec fn is_beyond_sizes(counts: Counts, by_volume: Chance) -> Bool {
  counts.together * by_volume.scale > by_volume.meetings
}

// The prover only follows the rounding of products that fit in an Int, so the claims about a
// similarity's range stop here. The code has no such limit.
internal const billion = 1_000_000_000

// Whether up to a billion baskets could have these counts.
internal spec fn are_realistic(counts: Counts) -> Bool {
  counts.together <= min(counts.first, counts.second)
    and counts.first + counts.second - counts.together <= counts.baskets <= billion
}

// This is true, but the prover can't see inside `exp`, so claims have to say that they rely on it.
internal spec fn exp_decays() -> Bool {
  every power: F64 {
    if power <= 0.0 { 0.0 <= power.exp() <= 1.0 }
  }
}
