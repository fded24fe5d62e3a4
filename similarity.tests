// What chance predicts if every basket is of one size.
fn one_size(counts: Counts) -> Chance {
  Chance { meetings: i128(counts.first) * counts.second, scale: counts.baskets }
}

fn score(together: Size, first: Size, second: Size, baskets: Size) -> F64 {
  counts = Counts { together, first, second, baskets }
  of_counts(counts, one_size(counts), Settings { min_together: 1 }).similarity
}

test "a case that was worked out by hand" {
  // Chance predicts 20 * 50 / 100 = 10 meetings, so 5 are beyond it. The correlation is
  // 500 / sqrt(20 * 80 * 50 * 50) = 0.25, the surprise is 5 / 15, and the thinness is 1. The kinds
  // of basket number 15, 5, 35 and 45, where chance predicts 10, 10, 40 and 40. So the mismatch is
  // 25/25 + 25/15 + 25/75 + 25/85 = 56/17.
  doubt = 25.0 * 100.0 * (4.0 / 9.0) / (56.0 / 17.0).exp()
  expect score(15, 20, 50, 100).to_fixed(15)
    == (0.25 * (5.0 / 15.0) / (1.0 + 1.0 + doubt)).to_fixed(15)
}

test "a perfect match that happened twice may be luck, however unlikely chance makes it" {
  counts = Counts { together: 2, first: 2, second: 2, baskets: 1 << 56 }
  expect luck(counts, 2.0, 1.0) == F64(counts.baskets) * (-6.0).exp()
}

test "a pair is believed while its luck is below 1 over the square of the shrinkage" {
  // As worked out above, the luck of these counts is 100 * (4/9) / e^(56/17), or about 1.6.
  lucky = Counts { together: 15, first: 20, second: 50, baskets: 100 }
  expect of_counts(lucky, one_size(lucky), Settings { shrinkage: 0 }).believed
  expect not of_counts(lucky, one_size(lucky), Settings { shrinkage: 1 }).believed

  // Three times the evidence makes it 300 * (4/9) / e^(168/17), which is about 1 / 12.1².
  steady = Counts { together: 45, first: 60, second: 150, baskets: 300 }
  expect of_counts(steady, one_size(steady), Settings { shrinkage: 12 }).believed
  expect not of_counts(steady, one_size(steady), Settings { shrinkage: 13 }).believed
}

test "a pair counts from the minimum on" {
  counts = Counts { together: 3, first: 3, second: 3, baskets: 9 }
  expect of_counts(counts, one_size(counts), Settings { min_together: 4 }) == unrelated
  expect of_counts(counts, one_size(counts), Settings { min_together: 3, shrinkage: 0 })
    == Rating { similarity: 2.0 / 3.0, believed: true }
}

test "meeting no more often than chance is no similarity" {
  expect score(10, 20, 50, 100) == 0.0 and score(9, 20, 50, 100) == 0.0
  expect score(20, 20, 100, 100) == 0.0 and score(100, 100, 100, 100) == 0.0
  expect score(0, 0, 0, 0) == 0.0
}

test "chance predicts more meetings in large baskets, but no fewer in small ones" {
  counts = Counts { together: 15, first: 20, second: 50, baskets: 100 }

  expect beyond_chance(counts, Chance { meetings: 15_000, scale: 1000 }) is none
  expect beyond_chance(counts, Chance { meetings: 12_500, scale: 1000 }) == 2.5 * 100.0
  expect beyond_chance(counts, Chance { meetings: 2000, scale: 1000 }) == 5.0 * 100.0
}

test "a real companion beats a popular item that's seen with the item more often" {
  expect score(20, 100, 50, 1000) > 5.0 * score(97, 100, 950, 1000)
}

test "a steady companion beats a perfect match that happened once" {
  expect score(30, 100, 60, 1000) > score(1, 1, 1, 1000)
}

test "being left out of one basket together is a coincidence too" {
  expect score(999, 999, 999, 1000) < score(1, 1, 1, 1000) / 900.0
}

// The baskets that hold both items, just one of them, or neither. Four of these add up to a Size.
type Cell = Int where 0 <= it <= 1 << 54

test "a similarity is symmetric, and from 0 to 1" (
  both: Cell,
  only_first: Cell,
  only_second: Cell,
  neither: Cell,
  drawn: Chance,
  settings: Settings,
) {
  first = both + only_first
  second = both + only_second
  baskets = first + only_second + neither
  counts = Counts { together: both, first, second, baskets }

  // What's drawn often leaves no excess, so baskets of one size are tried too.
  for by_volume in [drawn, one_size(counts)] {
    for believed_only in [false, true] {
      tried = Settings { ..settings, believed_only }
      forward = of_counts(counts, by_volume, tried)
      backward = of_counts(Counts { ..counts, first: second, second: first }, by_volume, tried)
      expect forward == backward and 0.0 <= forward.similarity <= 1.0
    }
  }
}

test "more of the same evidence raises a similarity" {
  times = each(1..50)
  more = times + 1
  expect score(3 * more, 4 * more, 5 * more, 20 * more)
    > score(3 * times, 4 * times, 5 * times, 20 * times)
}

// The proof of a similarity's range takes this for granted.
test "e to a power that isn't positive is from 0 to 1" (drawn: F64) {
  for size in [drawn.abs(), 0.0, 5e-324, 1e-17, 709.0, 745.0, 746.0, F64.infinity()] {
    expect size.is_nan() or 0.0 <= (-size).exp() <= 1.0
  }
}
