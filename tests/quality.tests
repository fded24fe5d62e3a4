// Plants known groups of items among hits and noise, and checks that the suggestions find them.

import random
import together { Recommender }

// This is also the test that a caller's own record can be an item.
data Song { genre: Int, number: Int }

Song is Ordered

const genres = 40
const songs_in_genre = 25

// Hits and flukes belong to no genre.
const hits = -1
const flukes = -2

// Each playlist has a few songs of one genre, a stray song, and a song that nobody else plays. Ten
// hits turn up in 10% to 100% of all playlists.
fn listened(playlists: Int, seed: Int) -> Recommender<Song> {
  var rng = random.new(seed), radio = Recommender<Song>.new()
  for playlist in 0..playlists {
    genre = rng.below(genres)
    var songs = List.filled_by(5, _ => Song { genre, number: rng.below(songs_in_genre) })
    songs.push(Song { genre: rng.below(genres), number: rng.below(songs_in_genre) })
    songs.push(Song { genre: flukes, number: playlist })
    for number in 0..10 {
      if rng.below(10) <= number { songs.push(Song { genre: hits, number }) }
    }

    radio.add(songs)
  }

  radio
}

fn songs_of(genre: Int, count: Int) -> List<Song> {
  List.filled_by(count, number => Song { genre, number })
}

test "the best suggestions are of the playlist's genre, and not hits or flukes" {
  var radio = listened(4000, 1)
  for min_together in 1..=2 {
    radio.settings.min_together = min_together
    for genre in 0..genres {
      for size in [3, 20] {
        best = radio.recommend(songs_of(genre, size), 3)
        expect best.map(suggestion => suggestion.item.genre) == [genre, genre, genre]
      }
    }
  }
}

test "hits in a playlist don't drown out its genre" {
  radio = listened(4000, 2)
  for genre in 0..genres {
    best = radio.recommend(songs_of(genre, 3) + songs_of(hits, 10), 3)
    expect best.map(suggestion => suggestion.item.genre) == [genre, genre, genre]
  }
}

// A hit has met every song, so each song can lend it a little similarity by luck.
test "luck doesn't add up to a hit being suggested for a very long playlist" {
  radio = listened(4000, 3)
  var songs = List<Song>()
  for genre in 0..genres { songs.append(songs_of(genre, 10)) }
  expect radio.recommend(songs, 20).all(suggestion => suggestion.item.genre >= 0)
}
