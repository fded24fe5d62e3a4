// Shows that a similarity is from 0 to 1, and the same in either order, in spite of rounding.

part of similarity

// The meetings beyond those that the counts alone predict, times the number of baskets.
spec fn count_excess(counts: Counts) -> Int {
  counts.together * counts.baskets - counts.first * counts.second
}

// Whether `beyond_chance` could return this for realistic counts.
spec fn is_excess(scaled_excess: F64, counts: Counts) -> Bool {
  are_realistic(counts)
    and 0 < count_excess(counts) <= billion * billion
    and counts.baskets > 0
    and 5e-10 * F64(counts.baskets) <= scaled_excess <= F64(count_excess(counts))
}

// The excess is no more than the baskets that hold both items, or neither, with room for rounding.
spec fn fits_kinds(excess: F64, counts: Counts) -> Bool {
  neither = counts.baskets - counts.first - counts.second + counts.together
  are_realistic(counts)
    and 4e-10 <= excess <= 1.5 * F64(counts.together)
    and excess <= 1.5 * F64(neither)
}

proof fn excess_is_not_tiny(over_count: Int, over_volume: Int, baskets: Int, volume: Int) {
  require 1 <= over_count <= billion * billion, 1 <= over_volume <= billion * billion
  require 1 <= baskets <= billion, 1 <= volume <= billion
  claim 5e-10 * F64(baskets) <= F64(over_count)
  claim 5e-10 * F64(baskets) <= F64(over_volume) * F64(baskets) / F64(volume)
}

// Chance always explains at least one meeting in a billion, which leaves room for rounding.
proof fn excess_is_bounded(counts: Counts, scaled_excess: F64) {
  require is_excess(scaled_excess, counts)
  claim 1 <= counts.together * counts.baskets <= billion * billion
  claim 0.0 <= scaled_excess / F64(counts.together * counts.baskets) <= 1.0 - 5e-10
  claim fits_kinds(scaled_excess / F64(counts.baskets), counts)

  excess = count_excess(counts)
  neither = counts.baskets - counts.first - counts.second + counts.together

  // This is the textbook form of the excess, which shows that `neither` bounds it too.
  prove excess
    == counts.together * neither
      - (counts.first - counts.together) * (counts.second - counts.together)
  quotient_is_bounded(scaled_excess, excess, neither, counts.baskets)
}

proof fn quotient_is_bounded(part: F64, most: Int, seen: Int, baskets: Int) {
  require 1 <= seen <= billion, 1 <= baskets <= billion, 1 <= most <= seen * baskets
  require 5e-10 * F64(baskets) <= part <= F64(most)
  claim 4e-10 <= part / F64(baskets) <= 1.5 * F64(seen)
}

// Two items can't meet more often than either is chosen, so a correlation is at most 1.
proof fn spreads_cover_excess(counts: Counts, scaled_excess: F64) {
  require is_excess(scaled_excess, counts)
  claim 0.0
    <= scaled_excess
      / (spread(counts.first, counts.baskets) * spread(counts.second, counts.baskets)).sqrt()
    <= 1.0 + 1e-10

  without_first = counts.baskets - counts.first
  without_second = counts.baskets - counts.second
  prove count_excess(counts) <= counts.first * without_second
  prove count_excess(counts) <= counts.second * without_first
  prove counts.first >= 1 and counts.second >= 1 and without_first >= 1 and without_second >= 1
  root_covers(scaled_excess, counts.first, without_first, counts.second, without_second)
}

proof fn root_covers(part: F64, a: Int, b: Int, c: Int, d: Int) {
  require 1 <= a <= billion, 1 <= b <= billion, 1 <= c <= billion, 1 <= d <= billion
  require 1e-10 <= part <= F64(a * d), part <= F64(c * b)
  claim 0.0 <= part / (F64(a * b) * F64(c * d)).sqrt() <= 1.0 + 1e-10

  products_regroup(a, b, c, d)
  square_is_under_product(part, F64(a * d), F64(c * b))
  root_of_square(part, F64(a * b) * F64(c * d))
}

proof fn products_regroup(a: Int, b: Int, c: Int, d: Int) {
  require 1 <= a <= billion, 1 <= b <= billion, 1 <= c <= billion, 1 <= d <= billion
  claim F64(a * d) * F64(c * b) <= F64(a * b) * F64(c * d) * (1.0 + 1e-11)
  claim 1.0 <= F64(a * b) * F64(c * d) <= 1e38
}

proof fn square_is_under_product(part: F64, x: F64, y: F64) {
  require 1e-10 <= part <= x <= 1e19, part <= y <= 1e19
  claim part * part <= x * y
}

proof fn root_of_square(part: F64, square: F64) {
  require 1e-10 <= part <= 1e19, 1.0 <= square <= 1e38, part * part <= square * (1.0 + 1e-11)
  claim 0.0 <= part / square.sqrt() <= 1.0 + 1e-10
}

proof fn product_is_bounded(correlation: F64, surprise: F64, trust: F64) {
  require 0.0 <= correlation <= 1.0 + 1e-10, 0.0 <= surprise <= 1.0 - 5e-10
  require 0.0 <= trust <= 1.0
  claim 0.0 <= correlation * surprise * trust <= 1.0
}

spec fn swapped(counts: Counts) -> Counts {
  Counts { ..counts, first: counts.second, second: counts.first }
}

// Every step rounds the same way for the items in either order.
internal proof fn sides_can_swap(counts: Counts, by_volume: Chance, settings: Settings) {
  claim identical(
    of_counts(counts, by_volume, settings),
    of_counts(swapped(counts), by_volume, settings),
  )

  if beyond_chance(counts, by_volume) is some(scaled_excess) {
    excess = scaled_excess / F64(counts.baskets)
    surprise = scaled_excess / F64(i128(counts.together) * counts.baskets)
    factors_can_swap(counts, scaled_excess, excess, surprise, settings.shrinkage)
  }
}

proof fn factors_can_swap(
  counts: Counts,
  scaled_excess: F64,
  excess: F64,
  surprise: F64,
  shrinkage: Size,
) {
  claim identical(
    correlation_of(counts, scaled_excess),
    correlation_of(swapped(counts), scaled_excess),
  )
  claim identical(
    doubt_in(counts, excess, surprise, shrinkage),
    doubt_in(swapped(counts), excess, surprise, shrinkage),
  )

  floats_can_swap(spread(counts.first, counts.baskets), spread(counts.second, counts.baskets))

  prove identical(mismatch(counts, excess), mismatch(swapped(counts), excess)) by {
    unfold mismatch
  }
}

proof fn floats_can_swap(a: F64, b: F64) {
  claim identical(a + b, b + a) and identical(a * b, b * a)
}

internal proof fn rating_tells_belief(counts: Counts, by_volume: Chance, settings: Settings) {
  claim of_counts(counts, by_volume, settings).believed == is_believed(counts, by_volume, settings)
}

internal proof fn no_shrinkage_leaves_no_doubt(
  counts: Counts,
  by_volume: Chance,
  settings: Settings,
) {
  claim if settings.shrinkage == 0 and of_counts(counts, by_volume, settings).similarity > 0.0 {
    is_believed(counts, by_volume, settings)
  }
}
