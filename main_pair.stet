// Two items that make up much of a small shop's trade, such as a burger and fries, set the small
// baskets' sizes themselves. An order has two items because it has both. So for such a main pair,
// the sizes count for less.

part of chance

// An item makes up much of the small baskets if it's at least one in this many of their items.
const mainstay_one_in = 8

// Neither item of a main pair is in more than this many times as many baskets as the other. One
// that's far more common may be a bag, which the sizes help to hold back.
const max_count_ratio = 2

// Baskets that average this many items or fewer hold little but the pair.
const max_tiny_size = 3

fn is_main_pair(first: Sizes, second: Sizes, all: Sizes) -> Bool {
  are_similarly_common(first.total, second.total)
    and is_mainstay(second, all)
    and is_mainstay(first, all)
}

fn are_similarly_common(first: Band, second: Band) -> Bool {
  max(first.baskets, second.baskets) <= max_count_ratio * min(first.baskets, second.baskets)
}

// Whether the item is mostly in small baskets, and makes up much of them, either by itself or
// because its own baskets are half of their volume.
fn is_mainstay(item: Sizes, all: Sizes) -> Bool {
  own = small_baskets(item)
  volume = small_baskets(all).volume
  is_mostly_small = 2 * own.baskets > item.total.baskets
  has_half_the_volume = 2 * own.volume >= volume
  is_mostly_small and (mainstay_one_in * own.baskets >= volume or has_half_the_volume)
}

// Cuts what the sizes add to the plain counts' figure, by the pair's share of the small baskets. If
// those of either item hold little else, none of it is kept.
fn for_main_pair(by_volume: i128, whole: Group, small: Group) -> i128 {
  proved require 0 <= by_volume <= i128(1) << 120
  claim never panics
  claim result >= 0

  hit_count = i128(whole.first.baskets) * whole.second.baskets
  by_count = whole.landings(hit_count, whole.all.baskets, whole.all.volume)
  if by_volume <= by_count { return by_volume }

  others = small.all.volume - min(small.first.volume, small.second.volume)
  if others <= 0 or are_tiny(small.first) or are_tiny(small.second) { return by_count }
  by_count + scaled(by_volume - by_count, others, small.all.volume)
}

fn small_baskets(counted: Sizes) -> Band { counted.below(first_large_band) }

fn are_tiny(band: Band) -> Bool { band.volume <= max_tiny_size * band.baskets }
