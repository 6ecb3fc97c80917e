import random { Rng }
import ./helpers { birthday, fur_elise, scales, song_of }
import ./performance { Performance }
import ./piece { Paces }
import ./rack { Bell, HungBell }
import ./songbook
import ./tune { Tune }

// It checks each rack on the way down.
fn fewest_bells(song: Song, most: Room = 8) -> Rack? {
  rack = try rack_for(song, most)
  expect Performance(song.played_on(rack)).misses() == 0
  expect Set.of(rack.bells()).size == rack.places.size <= most
  if rack.places.size == 1 {
    rack
  } else {
    fewest_bells(song, most: rack.places.size - 1) else rack
  }
}

fn names_of(rack: Rack?) -> Text {
  (rack?.bells() else []).sorted_by(bell => bell.center).map(bell => bell.name()).join(" ")
}

test "the fewest bells depend on the paces" {
  set_time_limit(120s)
  expect names_of(fewest_bells(song_of(birthday, amber: 2))) == "G4–B4 A4–C5 D5–F5 E5–G5"
  expect fewest_bells(song_of(birthday))?.places.size == 6
  expect fewest_bells(song_of(fur_elise)) is none
  expect fewest_bells(song_of(fur_elise, amber: 2))?.places.size == 6
  expect fewest_bells(song_of(fur_elise, jade: 2))?.places.size == 6
}

test "the longest tune is cast" {
  set_time_limit(120s)
  expect names_of(fewest_bells(song_of(scales, amber: 2, jade: 2))) == "C4–E4 D4–F4 G4–B4 A4–C5"
}

test "pitches that are no third apart need a bell each, even at the ends of the range" {
  eight = "C3:8 C#3:8 D3:8 C4:8 D4:8 A#5:8 B5:8 C6"
  expect fewest_bells(song_of(eight))?.places.size == 8
  expect fewest_bells(song_of("{eight} C5")) is none
  expect fewest_bells(song_of("C3"))?.places.size == 1
}

test "each tune in the songbook can be cast with as few bells as it has" {
  set_time_limit(120s)
  puzzle = songbook.puzzles[each(0..12)]
  song = Song { title: "Any", tune: puzzle.tune, beats_a_minute: 100, paces: puzzle.paces }
  expect fewest_bells(song, most: puzzle.solution.places.size) is not none
}

// A few quick notes, with up to five pitches that are often a third apart.
fn random_song(edit rng: Rng) -> Song {
  pitches = rng.sample(List.filled_by(9, at => 60 + at), rng.between(2, 5))
  var tune = Tune { ticks: [] }
  for _ in 0..rng.between(2, 8) {
    tune.add(pitches[rng.below(pitches.size)], [1, 1, 1, 2, 3, 4][rng.below(6)])
  }

  paces = Paces { amber: rng.between(1, 2), jade: rng.between(1, 2) }
  Song { title: "Any", tune, beats_a_minute: 100, paces }
}

// This model tries every rack that begins with `hung`, and has `more` other bells for the song.
fn some_rack_plays(song: Song, hung: [HungBell], more: Int) -> Bool {
  pitches = song.tune.pitches().keys()
  lacking = pitches.count(note => hung.all(it => it.bell.center != note and it.bell.edge != note))
  if lacking > more * 2 { return false }
  if more == 0 { return Performance(song.played_on(Rack(hung))).misses() == 0 }
  for center in 56..=68 {
    for edge in [center + 3, center + 4] {
      bell = Bell { center, edge }
      if not (pitches.has(center) or pitches.has(edge)) or hung.any(it => it.bell == bell) {
        continue
      }

      for is_turned in [false, true] {
        if some_rack_plays(song, hung + [HungBell { bell, is_turned }], more - 1) { return true }
      }
    }
  }

  false
}

test "up to three bells, it finds as few as trying every rack does" (seed: Int) {
  set_time_limit(120s)
  var rng = random.new(seed)
  song = random_song(edit rng)
  expect fewest_bells(song, most: 3)?.places.size
    == [1, 2, 3].first_where(count => some_rack_plays(song, [], count))
}
