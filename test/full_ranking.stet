// Asks for every suggestion for a library of 20,000 songs. It panics if the answer is wrong, or
// takes too long.

import together { Counts, Recommender, Suggestion }
import unix { Process }

// Scripts run side by side, so this counts only the time that this one has a processor.
fn time_used() -> Duration {
  :ok(user, system, _) = Process.resource_usage() else panic("the time can't be read")
  Duration.from_ms((user + system) / 1000)
}

// There are 20,000 albums of ten, and the library has the first song of each.
fn rank_albums<Song: Key + Ordered + Copy + Owned>(song: fn(Int) -> Song) {
  var radio = Recommender<Song>.new()
  for album in 0..20_000 {
    for _ in 0..2 { radio.add(List.filled_by(10, at => song(10 * album + at))) }
  }

  library = List.filled_by(20_000, album => song(10 * album))
  start = time_used()
  ranking = radio.recommend(library, limit: 200_000)
  taken = time_used() - start
  Console.print("rank {ranking.size} songs: {taken.ms()} ms")
  if taken >= 2s { panic("the full ranking took too long") }

  others = List.filled_by(200_000, number => number).filter(number => number % 10 != 0)
  if ranking.size != others.size { panic("a song is missing") }
  counts = Counts { together: 2, first: 2, second: 2, baskets: 40_000 }
  for at, number in others {
    suggestion = ranking[at]
    if suggestion.item != song(number) or suggestion.score != ranking[0].score {
      panic("the songs don't tie in their own order")
    }

    [support] = suggestion.supports else panic("a song doesn't have just one support")
    if support.item != song(number / 10 * 10) or support.counts != counts {
      panic("a song has the wrong support")
    }
  }
}

fn main() {
  rank_albums(number => number)
  rank_albums(number => "song {number.zero_pad(6)}")
}
