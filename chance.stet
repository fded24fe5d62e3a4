// Works out how often chance would have two items meet, from the sizes of their baskets. This is
// the README's `by_volume`.

part main_pair
part proofs/chance

import ./sizes { Band, Sizes }

// The band of sizes from 8. A smaller basket's size may be mostly the pair's own doing.
const first_large_band = 3

// The band of sizes from 128. A basket that large holds rare items far more readily than its size
// suggests, so the smaller baskets say nothing about it.
const first_huge_band = 7

// A band needs about this many baskets before it's half believed.
const spare_baskets = 32

// The baskets of one or more bands: those that hold each item of a pair, and all of them.
data Group { first: Band, second: Band, all: Band }

type Hits = i128 where 0 <= it <= i128(1) << 112
type Room = Int where 0 <= it <= 1 << 58

// Returns how often two items would meet if they fell into baskets at random, times the whole
// volume. It's given the sizes of the baskets that hold each item, and of all baskets.
pub fn chance_meetings(first: Sizes, second: Sizes, all: Sizes) -> i128 {
  claim never panics except ["deep recursion"]
  claim result >= 0

  whole = Group { first: first.total, second: second.total, all: all.total }
  by_volume = meetings_below(all.band_count(), whole, first, second, all)
  if not is_main_pair(first, second, all) { return by_volume }
  small = Group {
    first: small_baskets(first),
    second: small_baskets(second),
    all: small_baskets(all),
  }

  for_main_pair(by_volume, whole, small)
}

// Returns how often the two would meet by chance in the bands below `end`, times the whole volume.
// `group` is the baskets of those bands.
fn meetings_below(end: Size, group: Group, first: Sizes, second: Sizes, all: Sizes) -> i128 {
  proved require end <= all.band_count() and all.is_below(end, group.all)
  proved require first.is_below(end, group.first) and second.is_below(end, group.second)
  decreases end
  claim never panics except ["deep recursion"]
  claim 0 <= result <= end * (1 << 114)

  if end == 0 or group.rarer() == 0 { return 0 }
  scale = all.total.volume
  at = end - 1
  band = Group { first: first.band(at), second: second.band(at), all: all.band(at) }
  is_apart = stands_apart(at, band.all, group)
  if at < first_large_band and not is_apart { return group.fewest(group.all.volume, scale) }

  // allow(deep-input): there's one call for each band, and there are at most 57.
  in_smaller = meetings_below(at, group.without(band), first, second, all)

  // The extra room keeps a pair that's in every basket of the band a little beyond chance.
  if is_apart {
    return in_smaller + band.fewest(band.all.volume + (1 << at), scale)
  }

  // An item that's only in large baskets, such as a crate, meets more than the fewest by chance,
  // and the bands show how much more. They can't be taken alone, since a few large baskets may be
  // copies of one bundle, and a companion makes its own basket larger. The extra room allows for
  // both.
  room = band.all.volume + (spare_baskets << at) + band.all.baskets
  by_band = in_smaller + band.fewest(room, scale)
  fewest = group.fewest(group.all.volume, scale)
  if by_band <= fewest { fewest } else { min(by_band, group.most(group.all.volume, scale)) }
}

// Whether the group's largest band has to be judged by itself. It does if it's huge, or if even the
// rarer item would land in each of its baskets once or more. Otherwise one basket would be expected
// to hold many of the pair's meetings.
fn stands_apart(at: Size, band: Band, group: Group) -> Bool {
  at >= first_huge_band
    or i128(group.rarer()) * band.volume >= i128(group.all.volume) * band.baskets
}

fn Group.rarer(self) -> Size { min(@first.baskets, @second.baskets) }

fn Group.without(self, part: Group) -> Group {
  Group {
    first: @first.without(part.first),
    second: @second.without(part.second),
    all: @all.without(part.all),
  }
}

// Say that one item lands in a basket in proportion to its size. That overrates a popular item, and
// underrates one that's only in large baskets. So either is tried as the one that lands, and these
// are the lower and the higher figure for their meetings, times `scale`.
fn Group.fewest(self, room: Room, scale: Size) -> i128 {
  @landings(min(hits(@first, @second), hits(@second, @first)), room, scale)
}

fn Group.most(self, room: Room, scale: Size) -> i128 {
  @landings(max(hits(@first, @second), hits(@second, @first)), room, scale)
}

fn hits(lander: Band, other: Band) -> Hits { i128(lander.baskets) * other.volume }

// Returns hits * scale / room, up to one meeting for each basket of the rarer item. It's rounded
// up, so that rounding can't make a pair that meets only by chance look related.
fn Group.landings(self, hit_count: Hits, room: Room, scale: Size) -> i128 {
  claim never panics
  claim 0 <= result <= 1 << 114

  rarer = i128(@rarer())
  if hit_count >= rarer * room { return rarer * scale }
  if room == scale { return hit_count }
  scaled(hit_count, scale, room)
}

// Returns amount * part / whole, rounded up. The whole multiples are taken out first, so that no
// product is larger than the result or than part * whole.
fn scaled(amount: i128, part: Size, whole: Room) -> i128 {
  amount / whole * part + (amount % whole * part + whole - 1) / whole
}
