// Shows that what chance predicts depends only on the bands, and not on the order of the two items.

part of sizes

pub proof fn bands_decide(a: Sizes, b: Sizes) {
  require every at: Size { a.band(at) == b.band(at) }
  claim identical(a, b)
}

pub proof fn items_can_swap(first: Sizes, second: Sizes, all: Sizes) {
  claim chance_meetings(first, second, all) == chance_meetings(second, first, all)

  passes_can_swap(all.bands.size, first, second, all, first.total, second.total, all.total)
}

// What `chance_meetings` has yet to add, when its loop has come down to `end`. The prover can't
// compare two runs of a loop, but it can compare two calls of this.
spec fn meetings_below(
  end: Size,
  first: Sizes,
  second: Sizes,
  all: Sizes,
  with_first: Band,
  with_second: Band,
  rest: Band,
) -> Int {
  decreases end

  scale = all.total.volume
  rarer = min(with_first.baskets, with_second.baskets)
  if end == 0 or end > 57 or not stands_apart(end - 1, all.band(end - 1), rest, rarer) {
    return landings(with_first, with_second, rest.volume, scale)
  }

  at = end - 1
  landings(first.band(at), second.band(at), all.band(at).volume + (1 << at), scale)
    + meetings_below(
      at,
      first,
      second,
      all,
      less(with_first, first.band(at)),
      less(with_second, second.band(at)),
      less(rest, all.band(at)),
    )
}

spec fn less(whole: Band, part: Band) -> Band {
  Band { baskets: max(whole.baskets - part.baskets, 0), volume: max(whole.volume - part.volume, 0) }
}

proof fn passes_can_swap(
  end: Size,
  first: Sizes,
  second: Sizes,
  all: Sizes,
  with_first: Band,
  with_second: Band,
  rest: Band,
) {
  decreases end
  claim meetings_below(end, first, second, all, with_first, with_second, rest)
    == meetings_below(end, second, first, all, with_second, with_first, rest)

  if end > 0 {
    at = end - 1
    passes_can_swap(
      at,
      first,
      second,
      all,
      less(with_first, first.band(at)),
      less(with_second, second.band(at)),
      less(rest, all.band(at)),
    )
  }
}
