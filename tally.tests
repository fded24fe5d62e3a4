test "items and pairs are counted once for each basket" {
  var tally = Tally.new()
  tally.add([2, 0, 2, 2])
  tally.add([0, 1, 2])
  expect tally.baskets == 2
  expect tally.count(0) == 2 and tally.count(1) == 1 and tally.count(2) == 2
  expect tally.together(0, 2) == 2 and tally.together(2, 0) == 2 and tally.together(1, 2) == 1
  expect tally.together(2, 2) == 2
  expect tally.count(9) == 0 and tally.together(0, 9) == 0 and tally.together(9, 0) == 0
}

test "a basket is refused unless it's held, even if all of its pairs are" {
  var tally = Tally.new()
  for (first, second) in [(0, 1), (1, 2), (0, 2)] { tally.add([first, second]) }
  before = tally
  expect not tally.remove([0, 1, 2]) and not tally.remove([0])
  expect tally == before
}

type SmallId = Int where 0 <= it <= 5

test "removing every basket leaves no entry behind" (baskets: List<List<SmallId>>) {
  var tally = Tally.new()
  for basket in baskets { tally.add(basket.map(id => Id(id))) }
  for basket in baskets { expect tally.remove(basket.reversed().map(id => Id(id))) }
  expect tally.baskets == 0 and tally.copies.is_empty()
  expect tally.rows.all(row => row == Row {})
}

test "an item's wanted partners are found, whether more or fewer are wanted than it has" {
  var tally = Tally.new()
  tally.add([0, 1, 2, 3])
  tally.add([4, 5])
  expect tally.partners_among(0, Set.of([2, 4])) == [2]
  expect tally.partners_among(0, Set.of([0, 1, 3, 4, 5])).sorted() == [1, 3]
}

// The volume of all the baskets, and of those with the items 0 and 1.
fn volumes(tally: Tally) -> List<Int> {
  [tally.sizes.total.volume, tally.rows[0].sizes.total.volume, tally.rows[1].sizes.total.volume]
}

test "a volume adds up the sizes of baskets, with repeats counted once" {
  var tally = Tally.new()
  tally.add([0, 1, 1, 2])
  tally.add([0, 3])
  expect volumes(tally) == [5, 5, 3]
  expect tally.remove([2, 2, 1, 0])
  expect volumes(tally) == [2, 2, 0]
}

test "an item's baskets are counted by size, and so are all of them" {
  var tally = Tally.new()
  tally.add([0, 1, 1, 2])
  tally.add([0, 3])
  tally.add([0, 1, 2, 3])
  expect tally.sizes.band(1) == Band { baskets: 2, volume: 5 }
  expect tally.rows[1].sizes.band(1) == Band { baskets: 1, volume: 3 }
  expect tally.rows[1].sizes.band(2) == Band { baskets: 1, volume: 4 }
  expect tally.remove([2, 2, 1, 0])
  expect tally.sizes.band(1) == Band { baskets: 1, volume: 2 }
  expect tally.rows[1].sizes.band(1) == Band {}
}
