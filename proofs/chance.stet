// Shows that what chance predicts doesn't depend on the order of the two items.

part of chance

pub proof fn items_can_swap(first: Sizes, second: Sizes, all: Sizes) {
  claim chance_meetings(first, second, all) == chance_meetings(second, first, all)

  whole = Group { first: first.total, second: second.total, all: all.total }
  bands_can_swap(all.band_count(), whole, first, second, all)
}

proof fn bands_can_swap(end: Size, group: Group, first: Sizes, second: Sizes, all: Sizes) {
  require end <= all.band_count() and all.is_below(end, group.all)
  require first.is_below(end, group.first) and second.is_below(end, group.second)
  decreases end

  spec swapped = Group { first: group.second, second: group.first, all: group.all }

  claim meetings_below(end, group, first, second, all)
    == meetings_below(end, swapped, second, first, all)

  if end > 0 {
    at = end - 1
    band = Group { first: first.band(at), second: second.band(at), all: all.band(at) }
    bands_can_swap(at, group.without(band), first, second, all)
  }
}
