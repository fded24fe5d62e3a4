// Counts baskets by their size, in bands of 1, 2 to 3, 4 to 7, and so on.

// Some baskets. Their volume is the sum of their sizes.
pub data Band { baskets: Size = 0, volume: Size = 0 }

pub type Sizes { pub readonly total: Band, bands: List<Band> }
  claim @bands.size <= 57
  claim @total.baskets == @bands.sum(band => band.baskets)
  claim @total.volume == @bands.sum(band => band.volume)

  // The same baskets always give the same list.
  claim @bands.last() != Band {}

pub fn Sizes.new() -> Sizes {
  claim every at: Size { result.band(at) == Band {} }

  Sizes { total: Band {}, bands: [] }
}

pub fn band_of(size: Size) -> Size { (size / 2).bit_width() }

pub fn Sizes.band(self, at: Size) -> Band { @bands.get(at) else Band {} }

pub fn Sizes.add(edit self, size: Size) {
  claim @has_changed_by(1, size, old self)

  at = band_of(size)
  @bands.grow_to(at + 1, Band {})
  @bands[at].baskets += 1
  @bands[at].volume += size
  @total.baskets += 1
  @total.volume += size
}

// A basket of this size has to have been added.
pub fn Sizes.remove(edit self, size: Size) {
  claim @has_changed_by(-1, size, old self)

  at = band_of(size)
  @bands[at].baskets -= 1
  @bands[at].volume -= size
  @total.baskets -= 1
  @total.volume -= size
  while @bands.last() == Band {} { _ = @bands.pop() }
}

// No basket is in this band or a later one.
pub fn Sizes.band_count(self) -> Size { @bands.size }

// The baskets of the bands below `end`.
pub fn Sizes.below(self, end: Size) -> Band {
  var sum = Band {}
  for at in 0..min(end, @bands.size) {
    invariant sum.baskets == @bands[..at].sum(band => band.baskets)
    invariant sum.volume == @bands[..at].sum(band => band.volume)

    sum.baskets += @bands[at].baskets
    sum.volume += @bands[at].volume
  }

  sum
}

pub fn Band.without(self, part: Band) -> Band {
  Band { baskets: @baskets - part.baskets, volume: @volume - part.volume }
}

// The claims are written in terms of these definitions, which are never compiled.

// Whether `rest` has at least the baskets of the bands below `end`.
pub spec fn Sizes.is_below(self, end: Int, rest: Band) -> Bool {
  bands = @bands[..min(end, @bands.size)]
  rest.baskets >= bands.sum(band => band.baskets) and rest.volume >= bands.sum(band => band.volume)
}

// Whether it has this many more baskets of this size than before, and is otherwise the same.
pub spec fn Sizes.has_changed_by(self, change: Int, size: Size, before: Sizes) -> Bool {
  every at: Size {
    more = if is_in_band(size, at) { change } else { 0 }
    @band(at).baskets == before.band(at).baskets + more
      and @band(at).volume == before.band(at).volume + more * size
  }
}

pub spec fn is_in_band(size: Int, at: Size) -> Bool {
  opaque

  0 <= size <= 1 << 56 and band_of(size) == at
}

// The same bands always give the same sizes.
pub proof fn bands_decide(a: Sizes, b: Sizes) {
  require every at: Size { a.band(at) == b.band(at) }
  claim identical(a, b)
}
