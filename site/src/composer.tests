import codec
import sha256
import ./catalog { find }
import ./helpers { rack_of, tune_of }

test "every air begins with silent notes, and can be played with none" (number: Int) {
  puzzle = compose(number)
  expect Performance(puzzle.played_on(puzzle.first_rack)).misses() > 0
  expect Performance(puzzle.played_on(puzzle.solution)).misses() == 0
  expect puzzle.first_rack.has_same_bells(puzzle.solution.places)
  expect Set.of(puzzle.solution.bells()).size == puzzle.solution.places.size
}

test "an air is found by its id" {
  expect find(id_of(7))?.title == "Air No. 7"
  expect find(each("air-0", "air-00", "air-+0", "air--0"))?.id == "air-0"
  expect find("air-7")?.tune != find("air-8")?.tune
  expect find(each("air-", "air-x", "7", "air-99999999999999999999")) is none
}

test "an air's id leads back to it, unless its number is negative" (number: i32) {
  expect find(id_of(number))?.title == if number >= 0 { "Air No. {number}" } else { none }
}

// People share airs by their addresses, so these have to stay as they are for good. The candidate
// that's chosen depends on the planner's count and on `random` too. A new way of composing needs a
// new prefix for its ids, and not new answers here.
test "a shared air keeps its rack and its tune" {
  air = find("air-1") else panic("there's no such air")
  expect (air.paces.amber, air.paces.jade, air.beats_a_minute) == (1, 1, 96)
  expect air.first_rack == rack_of("C5/A4 D5/B4 D4/B3 C4/A3 B4/G4 E4/G4")
  expect air.solution == rack_of("G4/E4 C4/A3 B4/G4 D5/B4 A4/C5 B3/D4")
  expect air.tune == tune_of("""
    G4 D5 E4:0.5 A4:0.5 E4 | A4 G4:0.5 A4:0.5 G4:2 | C5:1.5 D5:0.5 D5 C5 | A4 D4 C5:2
    A4 C5 D5:0.5 C5:0.5 A4 | C5 D5:0.5 D5:0.5 C5:2
    """)
}

// This is only ever hashed, so its lengths stay in ticks, as they were when the hash was taken.
fn written_out(id: Str) -> Text {
  air = find(id) else panic("there's no such air")
  notes = air.tune.notes().map(note => "{pitch.name(note.pitch)}:{note.length}")
  """
    paces {air.paces.amber} and {air.paces.jade}, at {air.beats_a_minute} beats a minute
    from {voices_of(air.first_rack)}
    to {voices_of(air.solution)}
    {notes.join(" ")}
    """
}

fn voices_of(rack: Rack) -> Text {
  rack.places
    .map(hung => "{pitch.name(hung.facing(:amber))}/{pitch.name(hung.facing(:jade))}")
    .join(" ")
}

test "so do a hundred more, from all over the numbers that the page hands out" {
  set_time_limit(120s)
  airs = List.filled_by(100, index => written_out("air-{99_999 - index * 1009}"))
  expect codec.hex(sha256.sha256(airs.join("\n")))
    == "a5a1afe3a0296c5ab41cd1027ccd58fd97893cbde2f6f1e1e112cfa4727c4c0f"
}
