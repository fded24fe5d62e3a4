// Each pair is a number of baskets and their size.
fn sizes_of(baskets: [(Size, Size)]) -> Sizes {
  var sizes = Sizes.new()
  for (count, size) in baskets {
    for _ in 0..count { sizes.add(size) }
  }

  sizes
}

test "an item lands in a basket in proportion to its size, and the lower figure is used" {
  all = sizes_of([(50, 5), (50, 15)])
  second = sizes_of([(50, 15)])

  // The second item's baskets hold 3/4 of everything, and so 15 of the first item's 20 by chance.
  expect chance_meetings(sizes_of([(20, 15)]), second, all) == 15 * 1000

  // The first item's baskets hold 1/4, and so 12.5 of the second item's 50, which is lower.
  expect chance_meetings(sizes_of([(15, 15), (5, 5)]), second, all) == 12_500
}

test "a basket that both items are sure to land in has at most one of their meetings" {
  // Each item has 40 of the 200 places in the small baskets, where they'd meet 20 * 40 / 200 times.
  // The large one adds 100 / (100 + 64), which is 183 / 300 when it's rounded up.
  item = sizes_of([(20, 2), (1, 100)])
  expect chance_meetings(item, item, sizes_of([(100, 2), (1, 100)])) == 4 * 300 + 183
}

test "huge baskets stand apart even for items that are in no other" {
  // That's 3 * 384 / (384 + 128) = 9/4 meetings. A size lower, they'd share all of the volume.
  huge = sizes_of([(3, 128)])
  expect chance_meetings(huge, huge, sizes_of([(3, 128), (1000, 2)])) == 9 * 2384 / 4
  large = sizes_of([(3, 127)])
  expect chance_meetings(large, large, sizes_of([(3, 127), (1000, 2)])) == 3 * 381
}

test "the bands raise the figure for an item that's only in large baskets" {
  // The other item has 300 places in 9,000, so the crate would land there 20 times. But it's in 30
  // of the crate's baskets, whose 4,800 places have room for 600 + 32 * 8 more.
  crate = sizes_of([(600, 8)])
  other = sizes_of([(30, 8), (30, 2)])
  all = sizes_of([(600, 8), (2100, 2)])
  expect chance_meetings(crate, other, all) == (30 * 4800 * 9000).ceil_div(4800 + 600 + 32 * 8)

  // It goes no higher than if the other item landed in proportion to size.
  expect chance_meetings(crate, sizes_of([(30, 8), (10, 2)]), all) == 40 * 4800
}

test "the bands below size 8 don't raise it" {
  crate = sizes_of([(600, 7)])
  expect chance_meetings(crate, sizes_of([(30, 7), (30, 2)]), sizes_of([(600, 7), (2100, 2)]))
    == 600 * 270
}

test "a mainstay is an eighth of the small baskets' volume, or its baskets are half of it" {
  all = sizes_of([(72, 1), (24, 7), (500, 8)])
  expect is_mainstay(sizes_of([(30, 1)]), all) and not is_mainstay(sizes_of([(29, 1)]), all)
  expect is_mainstay(sizes_of([(1, 1), (17, 7)]), all) and not is_mainstay(sizes_of([(17, 7)]), all)
}

test "most of a mainstay's baskets are small" {
  all = sizes_of([(50, 7), (500, 8)])
  expect is_mainstay(sizes_of([(50, 7), (49, 8)]), all)
  expect not is_mainstay(sizes_of([(50, 7), (50, 8)]), all)
}

test "the sizes add nothing for two mainstays whose baskets average three items or fewer" {
  all = sizes_of([(30, 3), (150, 1)])
  mainstay = sizes_of([(30, 3)])
  expect chance_meetings(mainstay, mainstay, all) == 30 * 30 * 240 / 180
  expect chance_meetings(mainstay, sizes_of([(29, 3)]), all) == 29 * 90
}

test "for other mainstays, what the sizes add is cut by the pair's share of the small baskets" {
  // The plain counts give 30 * 30 / 150 = 6 meetings, and the sizes 30 * 120 / 240 = 15.
  mainstay = sizes_of([(30, 4)])
  expect chance_meetings(mainstay, mainstay, sizes_of([(30, 4), (120, 1)])) == 6 * 240 + 9 * 120
}

test "nothing is cut if one mainstay is in more than twice as many baskets as the other" {
  all = sizes_of([(61, 2), (39, 1)])
  rarer = sizes_of([(30, 2)])
  expect chance_meetings(sizes_of([(60, 2)]), rarer, all) == 60 * 30 * 161 / 100
  expect chance_meetings(sizes_of([(61, 2)]), rarer, all) == 61 * 60
}
