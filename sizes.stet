// Counts baskets by their size, in bands of 1, 2 to 3, 4 to 7, and so on. From that, it works out
// how often chance would have two items meet.

part proofs/sizes

// Some baskets. Their volume is the sum of their sizes.
pub data Band { baskets: Size = 0, volume: Size = 0 }

pub type Sizes { pub readonly total: Band, bands: List<Band> }
  claim @bands.size <= 57
  claim @total.baskets == @bands.sum(band => band.baskets)
  claim @total.volume == @bands.sum(band => band.volume)

  // The same baskets always give the same list.
  claim @bands.last() != Band {}

pub fn Sizes.new() -> Sizes {
  claim every at: Size { result.band(at) == Band {} }

  Sizes { total: Band {}, bands: [] }
}

pub fn band_of(size: Size) -> Size { (size / 2).bit_width() }

pub fn Sizes.band(self, at: Size) -> Band { @bands.get(at) else Band {} }

pub fn Sizes.add(edit self, size: Size) {
  claim @has_changed_by(1, size, old self)

  at = band_of(size)
  @bands.grow_to(at + 1, Band {})
  @bands[at].baskets += 1
  @bands[at].volume += size
  @total.baskets += 1
  @total.volume += size
}

// A basket of this size has to have been added.
pub fn Sizes.remove(edit self, size: Size) {
  claim @has_changed_by(-1, size, old self)

  at = band_of(size)
  @bands[at].baskets -= 1
  @bands[at].volume -= size
  @total.baskets -= 1
  @total.volume -= size
  while @bands.last() == Band {} { _ = @bands.pop() }
}

// Returns how often two items would meet if they fell into baskets at random, times the whole
// volume. It's given the sizes of the baskets that hold each item, and of all baskets.
pub fn chance_meetings(first: Sizes, second: Sizes, all: Sizes) -> i128 {
  claim never panics
  claim result >= 0
  claim result
    == meetings_below(all.bands.size, first, second, all, first.total, second.total, all.total)

  scale = all.total.volume

  // These are the baskets of the bands that haven't been set apart.
  var with_first = first.total, with_second = second.total, rest = all.total
  var meetings = i128(0)
  for at in reverse 0..all.bands.size {
    invariant 0 <= meetings <= (all.bands.size - at) * (1 << 114)
    invariant first.is_below(at, with_first) and second.is_below(at, with_second)
    invariant all.is_below(at, rest)
    invariant meetings + meetings_below(at, first, second, all, with_first, with_second, rest)
      == meetings_below(all.bands.size, first, second, all, first.total, second.total, all.total)

    band = all.band(at)
    if not stands_apart(at, band, rest, min(with_first.baskets, with_second.baskets)) { break }

    // The extra room keeps a pair that's in every basket of the band a little beyond chance.
    meetings += landings(first.band(at), second.band(at), band.volume + (1 << at), scale)
    with_first = with_first.without(first.band(at))
    with_second = with_second.without(second.band(at))
    rest = rest.without(band)
  }

  meetings + landings(with_first, with_second, rest.volume, scale)
}

// The band of sizes from 128. A basket that large holds rare items far more readily than its size
// suggests, so the smaller baskets say nothing about it.
const first_huge_band = 7

// Whether the largest band of the rest has to be judged by itself, for a pair whose rarer item is
// in this many of the rest. It does if it's huge, or if even that item would land in each of its
// baskets once or more. Otherwise one basket would be expected to hold many of the pair's meetings.
fn stands_apart(at: Size, band: Band, rest: Band, rarer: Size) -> Bool {
  rarer > 0
    and (at >= first_huge_band or i128(rarer) * band.volume >= i128(rest.volume) * band.baskets)
}

fn Band.without(self, part: Band) -> Band {
  Band { baskets: @baskets - part.baskets, volume: @volume - part.volume }
}

// The meetings in some baskets, times `scale`, if an item lands in one in proportion to its size.
// That overrates a popular item, so either is tried as the one that lands, and the lower figure is
// used. It's rounded up, so that rounding can't make a pair that meets only by chance look related.
fn landings(first: Band, second: Band, room: Room, scale: Size) -> i128 {
  claim never panics
  claim 0 <= result <= 1 << 114

  hits = min(i128(first.baskets) * second.volume, i128(second.baskets) * first.volume)
  rarer = i128(min(first.baskets, second.baskets))
  if hits >= rarer * room { return rarer * scale }
  if room == scale { return hits }

  // The whole meetings are taken out first, so that no product can overflow.
  hits / room * scale + (hits % room * scale + room - 1) / room
}

type Room = Int where 0 <= it <= 1 << 57

// The claims are written in terms of these definitions, which are never compiled.

// Whether `rest` has at least the baskets of the bands below `end`.
spec fn Sizes.is_below(self, end: Int, rest: Band) -> Bool {
  bands = @bands[..min(end, @bands.size)]
  rest.baskets >= bands.sum(band => band.baskets) and rest.volume >= bands.sum(band => band.volume)
}

// Whether it has this many more baskets of this size than before, and is otherwise the same.
pub spec fn Sizes.has_changed_by(self, change: Int, size: Size, before: Sizes) -> Bool {
  every at: Size {
    more = if is_in_band(size, at) { change } else { 0 }
    @band(at).baskets == before.band(at).baskets + more
      and @band(at).volume == before.band(at).volume + more * size
  }
}

pub spec fn is_in_band(size: Int, at: Size) -> Bool {
  opaque

  0 <= size <= 1 << 56 and band_of(size) == at
}
