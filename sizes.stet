// Counts baskets by their size, in bands of 1, 2 to 3, 4 to 7, and so on. From that, it works out
// how often chance would have two items meet.

part proofs/sizes

// Some baskets. Their volume is the sum of their sizes.
pub data Band { baskets: Size = 0, volume: Size = 0 }

pub type Sizes { pub readonly total: Band, bands: List<Band> }
  claim @bands.size <= 57
  claim @total.baskets == @bands.sum(band => band.baskets)
  claim @total.volume == @bands.sum(band => band.volume)

  // The same baskets always give the same list.
  claim @bands.last() != Band {}

pub fn Sizes.new() -> Sizes {
  claim every at: Size { result.band(at) == Band {} }

  Sizes { total: Band {}, bands: [] }
}

pub fn band_of(size: Size) -> Size { (size / 2).bit_width() }

pub fn Sizes.band(self, at: Size) -> Band { @bands.get(at) else Band {} }

pub fn Sizes.add(edit self, size: Size) {
  claim @has_changed_by(1, size, old self)

  at = band_of(size)
  @bands.grow_to(at + 1, Band {})
  @bands[at].baskets += 1
  @bands[at].volume += size
  @total.baskets += 1
  @total.volume += size
}

// A basket of this size has to have been added.
pub fn Sizes.remove(edit self, size: Size) {
  claim @has_changed_by(-1, size, old self)

  at = band_of(size)
  @bands[at].baskets -= 1
  @bands[at].volume -= size
  @total.baskets -= 1
  @total.volume -= size
  while @bands.last() == Band {} { _ = @bands.pop() }
}

// Returns how often two items would meet if they fell into baskets at random, times the whole
// volume. It's given the sizes of the baskets that hold each item, and of all baskets.
pub fn chance_meetings(first: Sizes, second: Sizes, all: Sizes) -> i128 {
  claim never panics except ["deep recursion"]
  claim result >= 0

  whole = Group { first: first.total, second: second.total, all: all.total }
  by_size = meetings_below(all.bands.size, whole, first, second, all)

  // An item that's far more common than the other may be a bag, which the sizes help to hold back.
  is_even = max(first.total.baskets, second.total.baskets) <= 2 * whole.rarer()
  if not (is_even and is_mainstay(second, all) and is_mainstay(first, all)) { return by_size }
  small = Group { first: first.small(), second: second.small(), all: all.small() }
  for_main_pair(by_size, whole, small)
}

// Whether the item is mostly in small baskets, and makes up much of them: it's an eighth of what
// they hold, or its own hold half.
fn is_mainstay(item: Sizes, all: Sizes) -> Bool {
  own = item.small()
  max(8 * own.baskets, 2 * own.volume) >= all.small().volume
    and 2 * own.baskets > item.total.baskets
}

// Two mainstays set the small baskets' sizes themselves, since an order has two items because it
// has a burger and fries. So what the sizes add to the plain counts' figure is cut by the pair's
// share of those baskets. If they hold little else, none of it is kept.
fn for_main_pair(by_size: i128, whole: Group, small: Group) -> i128 {
  proved require 0 <= by_size <= i128(1) << 120
  claim never panics
  claim result >= 0

  hit_count = i128(whole.first.baskets) * whole.second.baskets
  by_count = whole.landings(hit_count, whole.all.baskets, whole.all.volume)
  if by_size <= by_count { return by_size }

  others = small.all.volume - min(small.first.volume, small.second.volume)
  if others <= 0 or small.first.is_tiny() or small.second.is_tiny() { return by_count }
  by_count + scaled(by_size - by_count, others, small.all.volume)
}

// Whether the baskets average three items or fewer.
fn Band.is_tiny(self) -> Bool { @volume <= 3 * @baskets }

// The baskets of the bands below `first_large_band`.
fn Sizes.small(self) -> Band {
  var small = Band {}
  for at in 0..min(first_large_band, @bands.size) {
    invariant small.baskets == @bands[..at].sum(band => band.baskets)
    invariant small.volume == @bands[..at].sum(band => band.volume)

    small.baskets += @bands[at].baskets
    small.volume += @bands[at].volume
  }

  small
}

// The baskets of one or more bands: those that hold each item of a pair, and all of them.
data Group { first: Band, second: Band, all: Band }

// The same for the bands below `end`, whose baskets are `group`.
fn meetings_below(end: Size, group: Group, first: Sizes, second: Sizes, all: Sizes) -> i128 {
  proved require end <= all.bands.size and all.is_below(end, group.all)
  proved require first.is_below(end, group.first) and second.is_below(end, group.second)
  decreases end
  claim never panics except ["deep recursion"]
  claim 0 <= result <= end * (1 << 114)

  if end == 0 or group.rarer() == 0 { return 0 }
  scale = all.total.volume
  at = end - 1
  band = Group { first: first.band(at), second: second.band(at), all: all.band(at) }
  is_apart = stands_apart(at, band.all, group)
  if at < first_large_band and not is_apart { return group.fewest(group.all.volume, scale) }

  // allow(deep-input): there's one call for each band, and there are at most 57.
  in_smaller = meetings_below(at, group.without(band), first, second, all)

  // The extra room keeps a pair that's in every basket of the band a little beyond chance.
  if is_apart {
    return in_smaller + band.fewest(band.all.volume + (1 << at), scale)
  }

  // An item that's only in large baskets, such as a crate, meets more than the fewest by chance,
  // and the bands show how much more. They can't be taken alone, since a few large baskets may be
  // copies of one bundle, and a companion makes its own basket larger. The extra room allows for
  // both.
  room = band.all.volume + (spare_baskets << at) + band.all.baskets
  by_band = in_smaller + band.fewest(room, scale)
  fewest = group.fewest(group.all.volume, scale)
  if by_band <= fewest { fewest } else { min(by_band, group.most(group.all.volume, scale)) }
}

// The band of sizes from 8. A smaller basket's size may be mostly the pair's own doing.
const first_large_band = 3

// The band of sizes from 128. A basket that large holds rare items far more readily than its size
// suggests, so the smaller baskets say nothing about it.
const first_huge_band = 7

// A band needs about this many baskets before it's half believed.
const spare_baskets = 32

// Whether the group's largest band has to be judged by itself. It does if it's huge, or if even the
// rarer item would land in each of its baskets once or more. Otherwise one basket would be expected
// to hold many of the pair's meetings.
fn stands_apart(at: Size, band: Band, group: Group) -> Bool {
  at >= first_huge_band
    or i128(group.rarer()) * band.volume >= i128(group.all.volume) * band.baskets
}

fn Group.rarer(self) -> Size { min(@first.baskets, @second.baskets) }

fn Group.without(self, part: Group) -> Group {
  Group {
    first: @first.without(part.first),
    second: @second.without(part.second),
    all: @all.without(part.all),
  }
}

fn Band.without(self, part: Band) -> Band {
  Band { baskets: @baskets - part.baskets, volume: @volume - part.volume }
}

// Say that one item lands in a basket in proportion to its size. That overrates a popular item, and
// underrates one that's only in large baskets. So either is tried as the one that lands, and these
// are the lower and the higher figure for their meetings, times `scale`.
fn Group.fewest(self, room: Room, scale: Size) -> i128 {
  @landings(min(hits(@first, @second), hits(@second, @first)), room, scale)
}

fn Group.most(self, room: Room, scale: Size) -> i128 {
  @landings(max(hits(@first, @second), hits(@second, @first)), room, scale)
}

fn hits(lander: Band, other: Band) -> Hits { i128(lander.baskets) * other.volume }

// Returns hits * scale / room, up to one meeting for each basket of the rarer item. It's rounded
// up, so that rounding can't make a pair that meets only by chance look related.
fn Group.landings(self, hit_count: Hits, room: Room, scale: Size) -> i128 {
  claim never panics
  claim 0 <= result <= 1 << 114

  rarer = i128(@rarer())
  if hit_count >= rarer * room { return rarer * scale }
  if room == scale { return hit_count }
  scaled(hit_count, scale, room)
}

// Returns amount * part / whole, rounded up. The whole multiples are taken out first, so that no
// product is larger than the result or than part * whole.
fn scaled(amount: i128, part: Size, whole: Room) -> i128 {
  amount / whole * part + (amount % whole * part + whole - 1) / whole
}

type Hits = i128 where 0 <= it <= i128(1) << 112
type Room = Int where 0 <= it <= 1 << 58

// The claims are written in terms of these definitions, which are never compiled.

// Whether `rest` has at least the baskets of the bands below `end`.
spec fn Sizes.is_below(self, end: Int, rest: Band) -> Bool {
  bands = @bands[..min(end, @bands.size)]
  rest.baskets >= bands.sum(band => band.baskets) and rest.volume >= bands.sum(band => band.volume)
}

// Whether it has this many more baskets of this size than before, and is otherwise the same.
pub spec fn Sizes.has_changed_by(self, change: Int, size: Size, before: Sizes) -> Bool {
  every at: Size {
    more = if is_in_band(size, at) { change } else { 0 }
    @band(at).baskets == before.band(at).baskets + more
      and @band(at).volume == before.band(at).volume + more * size
  }
}

pub spec fn is_in_band(size: Int, at: Size) -> Bool {
  opaque

  0 <= size <= 1 << 56 and band_of(size) == at
}
