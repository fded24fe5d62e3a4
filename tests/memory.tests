// The memory in use follows the most that's held at one time, however many baskets come and go.

import random
import sim
import tasks
import together { Recommender }

const songs = 900

type AlbumSize = Int where 1 <= it <= 10
type PlaylistSize = Int where 1 <= it <= 50
type AtOnce = Int where 1 <= it <= 4
type Percent = Int where 0 <= it <= 100

// The albums stay throughout. A playlist has a share of new songs, which are in no other basket.
type Habits { album_size: AlbumSize, longest: PlaylistSize, at_once: AtOnce, new_songs: Percent }

fn catalog(habits: Habits) -> Recommender<Int> {
  var radio = Recommender<Int>.new()
  for album in List.filled_by(songs, song => song).chunks(habits.album_size) { radio.add(album) }
  radio
}

// No moment of `listen` holds more songs, or much more than this many pairs.
fn hold_the_most(habits: Habits) {
  var radio = catalog(habits)
  for number in 0..habits.at_once {
    radio.add(List.filled_by(habits.longest, at => songs + number * habits.longest + at))
  }
}

// The playlists are of many lengths, and leave in any order.
fn listen(habits: Habits, seed: Int) {
  var radio = catalog(habits), held = List<List<Int>>(), rng = random.new(seed)
  for number in 1..=200 {
    if held.size == habits.at_once { radio.remove(held.swap_remove(rng.below(held.size))) }
    playlist = List.filled_by(1 + rng.below(habits.longest), at => {
      if rng.below(100) < habits.new_songs { number * songs + at } else { rng.below(songs) }
    })

    radio.add(playlist)
    held.push(playlist)
  }
}

test "any history fits in twice the memory that it takes to hold its most at once" (
  habits: Habits,
  seed: u32,
) {
  set_time_limit(120s)
  memory = 2 * sim.bytes_allocated(() => hold_the_most(habits))
  expect tasks.isolated(limits: tasks.Limits { memory }, () => listen(habits, seed)) succeeds
}
