expect [1, 2, 3, 4, 7, 8, 127, 128].map(size => band_of(Size(size))) == [0, 1, 1, 2, 2, 3, 6, 7]

test "a band has the number and the volume of its baskets" {
  var sizes = Sizes.new()
  for size in [1, 4, 7, 7] { sizes.add(Size(size)) }
  expect sizes.band(0) == Band { baskets: 1, volume: 1 }
  expect sizes.band(2) == Band { baskets: 3, volume: 18 }
  expect sizes.band(1) == Band {} and sizes.band(3) == Band {}
}

test "a basket that's removed leaves no trace" (others: List<u16>, size: u16) {
  var sizes = Sizes.new()
  for other in others { sizes.add(other) }
  before = sizes
  sizes.add(size)
  sizes.remove(size)
  expect sizes == before
}
