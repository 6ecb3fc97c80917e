import random
import ./helpers { birthday, birthday_id, rack_of, scales, song_of }

fn birthday_tune(title: Str = "Happy Birthday") -> OwnTune {
  song = song_of(birthday, amber: 2, title: title)
  OwnTune.of(song, rack_of("D5/F5 G4/B4 E5/G5 C5/A4"), rack_of("G4/B4 A4/C5 D5/F5 E5/G5"))
    else panic("that's a puzzle")
}

test "an id gives back the whole puzzle" {
  own = birthday_tune(title: each("Happy Birthday", "x", "<b>&#?\"\n", "🔔".repeat(40)))
  id = id_of(own, copy_number: each(0, 1, 4_000_000_000))
  puzzle = find(id) else panic("that's an id")
  expect (puzzle.id, puzzle.title, puzzle.tune) == (id, own.song.title, own.song.tune)
  expect (puzzle.beats_a_minute, puzzle.paces) == (100, Paces { amber: 2, jade: 1 })
  expect (puzzle.first_rack, puzzle.solution) == (own.first_rack, own.solution)
  expect summary(id) == (own.song.title, 4)
}

test "an id that was shared still opens the same puzzle" {
  expect id_of(birthday_tune()) == birthday_id
}

test "the longest id leaves plenty of room for the rest of an address" {
  song = song_of(scales, amber: 2, jade: 2, title: "🔔".repeat(40))
  spare = "C3/E3 D3/F3 E3/G3 F3/A3"
  (first_rack, solution) =
    (rack_of("C4/E4 G4/B4 {spare} D4/F4 A4/C5"), rack_of("C4/E4 D4/F4 G4/B4 A4/C5 {spare}"))
  id = id_of(OwnTune.of(song, first_rack, solution) else panic("that's a puzzle"))
  expect id.size == 539 and find(id) is not none
}

test "an id that's cut short, or has any one character wrong, added or dropped, names nothing" {
  set_time_limit(120s)
  id = id_of(birthday_tune(title: "Happy Birthday"[..each(10..=14)]))
  for at in 0..=id.size {
    (before, after) = (id[..at], id[min(at + 1, id.size)..])
    if at < id.size { expect find(before) is none and find(before + after) is none }
    for char in "abcdefghijklmnopqrstuvwxyz234567AQ01.-= é".chars {
      expect find("{before}{char}{id[at..]}") is none
      if "{before}{char}{after}" != id { expect find("{before}{char}{after}") is none }
    }
  }
}

// Anyone can work out a checksum.
fn forged(
  title: [u8] = "Forged".bytes,
  settings: [u8] = [100, 1, 1],
  ticks: [u8] = [60, 62],
  first_rack: [u8] = [60, 64, 62, 65],
  solution: [u8] = [60, 64, 65, 62],
) -> Puzzle? {
  find(seal([title, settings, ticks, first_rack, solution, "0".bytes]))
}

test "a forged id opens only if it holds a puzzle that's within the limits" {
  expect forged()?.title == "Forged"
  expect forged(first_rack: [64, 60, 62, 65]) is none
  expect forged(solution: [62, 65, 60, 64]) is none
  expect forged(solution: [60, 63, 65, 62]) is none
  expect forged(first_rack: [], solution: []) is none
  expect forged(first_rack: [60, 65, 62, 65], solution: [60, 65, 65, 62]) is none
  expect forged(first_rack: [60, 64, 62, 65, 62, 65], solution: [60, 64, 65, 62, 62, 65]) is none
  for title in [List<u8>(), List.filled(41, u8('x')), List.filled(1, u8(255))] {
    expect forged(title: title) is none
  }

  for (tempo, amber, jade) in [(0, 1, 1), (39, 1, 1), (201, 1, 1), (100, 0, 1), (100, 1, 3)] {
    expect forged(settings: [u8(tempo), u8(amber), u8(jade)]) is none
  }

  expect forged(ticks: []) is none and forged(ticks: [0, 60, 62]) is none
  expect forged(ticks: [60, 62, 200]) is none
  expect forged(ticks: [47, 62], first_rack: [47, 50, 62, 65], solution: [47, 50, 65, 62]) is none
  for size in [128, 129] {
    ticks = List.filled_by(size, at => if at < 2 { u8(60 + at * 2) } else { u8(0) })
    expect (forged(ticks: ticks) is none) == (size == 129)
  }

  for count in [8, 9] {
    spare = List.filled_by((count - 2) * 2, at => u8(70 + at / 2 + at % 2 * 3))
    puzzle = forged(first_rack: concat([[60, 64, 62, 65], spare]), solution: concat([
      [60, 64, 65, 62],
      spare,
    ]))
    expect (puzzle is none) == (count == 9)
  }
}

test "whatever bytes are forged, a puzzle that opens is a real one" (seed: Int) {
  var rng = random.new(seed), parts = unseal(id_of(birthday_tune())) else panic("that's an id")
  for _ in 0..rng.between(1, 2) {
    edit part = parts[rng.below(parts.size)]
    (at, other) = (rng.below(part.size), rng.below(part.size))
    if rng.chance(0.5) { part.swap(at, other) } else { part[at] = u8(rng.below(256)) }
  }

  puzzle = find(seal(parts)) else return
  expect Performance(puzzle.played_on(puzzle.solution)).misses() == 0
  expect Performance(puzzle.played_on(puzzle.first_rack)).misses() > 0
}
