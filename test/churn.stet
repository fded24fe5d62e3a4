// Adds playlists to a catalog of 200,000 songs, and removes each at once. It panics as soon as the
// program's memory has passed 500 MB, where the catalog and the longest playlist take about 380.

import random
import together { Recommender }
import unix { Process }

const songs = 200_000
const max_megabytes = 500

fn peak_megabytes() -> Int {
  :ok(_, _, bytes) = Process.resource_usage() else panic("the peak can't be read")
  bytes / 1_000_000
}

fn come_and_go(edit radio: Recommender<Int>, playlists: Int, playlist: fn(Int) -> List<Int>) {
  for number in 0..playlists {
    chosen = playlist(number)
    radio.add(chosen)
    radio.remove(chosen)
    if peak_megabytes() > max_megabytes {
      Log.line("{peak_megabytes()} MB after {number + 1} playlists of {chosen.size}")
      panic("removed playlists have kept their memory")
    }
  }

  Console.print("after {playlists} more playlists, the peak is {peak_megabytes()} MB")
}

fn main() {
  var radio = Recommender<Int>.new(), rng = random.new(1)
  for album in 0..songs / 10 { radio.add(List.filled_by(10, at => 10 * album + at)) }
  Console.print("with the albums, the peak is {peak_megabytes()} MB")

  come_and_go(edit radio, 50, number => List.filled_by(2000, at => 2000 * number + at))
  for (playlists, size) in [(1000, 500), (10_000, 100)] {
    come_and_go(edit radio, playlists, _ => List.filled_by(size, _ => rng.below(songs)))
  }

  if radio.basket_count() != 20_000 { panic("the wrong baskets are held") }
  if radio.count_together(0, 1) != 1 or radio.count_together(0, 10) != 0 {
    panic("a count wasn't restored")
  }
}
