// Asks for every suggestion for libraries of thousands of songs. It panics if an answer is wrong,
// or takes too long.

import random
import together { Counts, Recommender }
import unix { Process }

// Scripts run side by side, so this counts only the time that this one has a processor.
fn time_used() -> Duration {
  :ok(user, system, _) = Process.resource_usage() else panic("the time can't be read")
  Duration.from_ms((user + system) / 1000)
}

// There are 20,000 albums of ten, and the library has the first song of each.
fn rank_albums<Song: Key + Ordered + Copy + Owned>(song: fn(Int) -> Song) {
  var radio = Recommender<Song>.new()
  for album in 0..20_000 {
    for _ in 0..2 { radio.add(List.filled_by(10, at => song(10 * album + at))) }
  }

  library = List.filled_by(20_000, album => song(10 * album))
  start = time_used()
  ranking = radio.recommend(library, limit: 200_000)
  taken = time_used() - start
  Console.print("rank {ranking.size} songs: {taken.ms()} ms")
  if taken >= 2s { panic("the full ranking took too long") }

  others = List.filled_by(200_000, number => number).filter(number => number % 10 != 0)
  if ranking.size != others.size { panic("a song is missing") }
  counts = Counts { together: 2, first: 2, second: 2, baskets: 40_000 }
  for at, number in others {
    suggestion = ranking[at]
    if suggestion.item != song(number) or suggestion.score != ranking[0].score {
      panic("the songs don't tie in their own order")
    }

    [support] = suggestion.supports else panic("a song doesn't have just one support")
    if support.item != song(number / 10 * 10) or support.counts != counts {
      panic("a song has the wrong support")
    }
  }
}

// Albums overlap at random, a hit is in some of them, and long playlists hold songs that aren't in
// the library.
fn drawn_radio(edit rng: random.Rng, library_size: Int) -> Recommender<Int> {
  var radio = Recommender<Int>.new()
  other_songs = library_size * (1 + rng.below(8))
  for song in 0..library_size {
    var album = List.filled_by(1 + rng.below(6), _ => library_size + rng.below(other_songs))
    album.push(song)
    if rng.below(4) == 0 { album.push(rng.below(library_size)) }
    if rng.below(4) == 0 { album.push(0) }
    for _ in 0..2 { radio.add(album) }
  }

  for _ in 0..rng.below(10) {
    radio.add(List.filled_by(rng.below(600), _ => library_size + rng.below(other_songs)))
  }

  radio
}

// Asking about each song alone visits the same meetings, and builds at least the same supports. So
// it's a yardstick that doesn't depend on the machine.
fn compare_with_single_songs(seed: Int) {
  var rng = random.new(seed)
  library = List.filled_by(4000 + rng.below(8000), song => song)
  radio = drawn_radio(edit rng, library.size)

  start = time_used()
  singly = library.sum(song => radio.recommend([song], 1 << 56).size)
  halfway = time_used()
  at_once = radio.recommend(library, 1 << 56).size
  (yardstick, taken) = (halfway - start, time_used() - halfway)
  Console.print("{library.size} songs: {yardstick.ms()} ms singly, and {taken.ms()} ms at once")
  if not (library.size / 2 < at_once <= singly) { panic("the ranking has the wrong size") }
  if taken > yardstick * 10 + 50ms { panic("the time didn't follow the library's meetings") }
}

fn main() {
  for seed in 1..=8 { compare_with_single_songs(seed) }
  rank_albums(number => number)
  rank_albums(number => "song {number.zero_pad(6)}")
}
