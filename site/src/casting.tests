import random { Rng }
import ./helpers { birthday, every_hanging, fur_elise, scales, song_of }
import ./performance { Performance }
import ./piece { Paces }
import ./rack { Bell }
import ./songbook
import ./tune { Tune }

// It checks each rack on the way down.
fn fewest_bells(song: Song, most: Room = 8) -> Rack? {
  rack = Rack(try cast(song, most)?.solution)
  expect Performance(song.played_on(rack)).misses() == 0
  expect Set.of(rack.bells()).size == rack.places.size <= most
  if rack.places.size == 1 {
    rack
  } else {
    fewest_bells(song, most: rack.places.size - 1) else rack
  }
}

fn names_of(rack: Rack?) -> Text {
  (rack?.bells() else []).sorted_by(bell => bell.center).map(bell => bell.name()).join(" ")
}

test "the fewest bells depend on the paces" {
  set_time_limit(120s)
  expect names_of(fewest_bells(song_of(birthday, amber: 2))) == "G4–B4 A4–C5 D5–F5 E5–G5"
  expect fewest_bells(song_of(birthday))?.places.size == 6
  expect fewest_bells(song_of(fur_elise)) is none
  expect fewest_bells(song_of(fur_elise, amber: 2))?.places.size == 6
  expect fewest_bells(song_of(fur_elise, jade: 2))?.places.size == 6
}

test "the longest tune is cast" {
  set_time_limit(120s)
  expect names_of(fewest_bells(song_of(scales, amber: 2, jade: 2))) == "C4–E4 D4–F4 G4–B4 A4–C5"
}

test "pitches that are no third apart need a bell each, even at the ends of the range" {
  eight = "C3:8 C#3:8 D3:8 C4:8 D4:8 A#5:8 B5:8 C6"
  expect fewest_bells(song_of(eight))?.places.size == 8
  expect fewest_bells(song_of("{eight} C5")) is none
  expect fewest_bells(song_of("C3"))?.places.size == 1
}

test "each tune in the songbook can be cast with as few bells as it has" {
  set_time_limit(120s)
  puzzle = songbook.puzzles[each(0..12)]
  song = Song { title: "Any", tune: puzzle.tune, beats_a_minute: 100, paces: puzzle.paces }
  expect fewest_bells(song, most: puzzle.solution.places.size) is not none
}

fn misses(song: Song, places: [HungBell]) -> Int {
  Performance(song.played_on(Rack(places))).misses()
}

test "a tune is too easy if no set of its fewest bells can miss a note" {
  (notes, fewest) = each(
    ("C4 E4 C4 E4", 1),
    ("C4:4 D4:4 E4:4 F4:4", 2),
    ("C3:7 D3:7 E3:7 F#3:7 G3:7 A3:7 C5:7 D5:7 G5:7 C6", 8),
  )

  song = song_of(notes)
  expect fewest_bells(song)?.places.size == fewest
  expect cast(song, fewest)?.first_rack is none and recast(song, fewest) is none
}

test "but not if one set can, such as the one that parts two quick notes" {
  song = song_of("C4:0.5 E4:4 G4")
  casting = recast(song, 2) else panic("C4 and E4 can be on different bells")
  expect names_of(Rack(casting.solution)) == "C4–D♯4 E4–G4" and misses(song, casting.solution) == 0
  expect casting.first_rack is some(rack) and misses(song, rack) == 1
}

// A few notes, with up to five pitches that are often a third apart.
fn random_song(edit rng: Rng) -> Song {
  pitches = rng.sample(List.filled_by(9, at => 60 + at), rng.between(2, 5))
  var tune = Tune { ticks: [] }
  for _ in 0..rng.between(2, 8) {
    tune.add(pitches[rng.below(pitches.size)], [1, 1, 1, 2, 3, 4][rng.below(6)])
  }

  paces = Paces { amber: rng.between(1, 2), jade: rng.between(1, 2) }
  Song { title: "Any", tune, beats_a_minute: 100, paces }
}

// Every set of thirds from G♯3 to C5.
fn every_set(count: Int, from: Int = 0) -> List<List<Bell>> {
  if count == 0 { return [[]] }
  var sets = List<List<Bell>>()
  for at in from..26 {
    bell = Bell { center: 56 + at / 2, edge: 59 + at / 2 + at % 2 }
    for rest in every_set(count - 1, from: at + 1) { sets.push(rest + [bell]) }
  }

  sets
}

// This model tries every rack. For each set of bells that can play the song, it says whether that
// set can also miss a note.
fn playable_sets(song: Song, count: Int) -> List<Bool> {
  pitches = song.tune.pitches().keys()
  every_set(count).filter_map(bells => {
    voices = bells.flat_map(bell => [bell.center, bell.edge])
    if not pitches.all(note => voices.has(note)) { return none }
    tallies = every_hanging(bells).map(rack => misses(song, rack.places))
    if tallies.has(0) { tallies.any(tally => tally > 0) } else { none }
  })
}

test "up to three bells, it finds as few as trying every rack does, and a puzzle if there is one" (
  seed: Int,
) {
  set_time_limit(120s)
  var rng = random.new(seed)
  song = random_song(edit rng)
  fewest = fewest_bells(song, most: 3)?.places.size
  for count in 1..=3 {
    sets = playable_sets(song, count)
    expect sets.is_empty() == (fewest != count)
    if sets.is_empty() { continue }

    expect (recast(song, count) is not none) == sets.has(true)
    if recast(song, count) is some(Casting { solution, first_rack: some(first) }) {
      expect solution.size == count and Rack(solution).has_same_bells(first)
      expect misses(song, solution) == 0 and misses(song, first) > 0
    }

    break
  }
}
