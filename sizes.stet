// Counts baskets by their size, in bands of 1, 2 to 3, 4 to 7, and so on.

// Some baskets. Their volume is the sum of their sizes.
pub data Band { baskets: Size = 0, volume: Size = 0 }

pub type Sizes { bands: List<Band> }
  // The same baskets always give the same list.
  claim @bands.last() != Band {}

pub fn Sizes.new() -> Sizes {
  claim every at: Size { result.band(at) == Band {} }

  Sizes { bands: [] }
}

pub fn band_of(size: Size) -> Size { (size / 2).bit_width() }

pub fn Sizes.band(self, at: Size) -> Band { @bands.get(at) else Band {} }

pub fn Sizes.add(edit self, size: Size) {
  claim @has_changed_by(1, size, old self)

  at = band_of(size)
  @bands.grow_to(at + 1, Band {})
  @bands[at].baskets += 1
  @bands[at].volume += size
}

// A basket of this size has to have been added.
pub fn Sizes.remove(edit self, size: Size) {
  claim @has_changed_by(-1, size, old self)

  at = band_of(size)
  @bands[at].baskets -= 1
  @bands[at].volume -= size
  @bands.truncate((@bands.find_last_where(band => band != Band {}) else -1) + 1)
}

// The claims are written in terms of this definition, which is never compiled.

// Whether it has this many more baskets of this size than before, and is otherwise the same.
pub spec fn Sizes.has_changed_by(self, change: Int, size: Size, before: Sizes) -> Bool {
  every at: Size {
    more = if at == band_of(size) { change } else { 0 }
    @band(at).baskets == before.band(at).baskets + more
      and @band(at).volume == before.band(at).volume + more * size
  }
}
