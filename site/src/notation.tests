import random

// Each note, times how many half beats it lasts.
fn notes_in(text: Str) -> Text {
  read(text).notes().map(note => "{pitch.name(note.pitch)}×{note.length}").join(" ")
}

test notes_in {
  "R:2 bb3:0.5 R:0.5 C#4|Db4:1.5 B♯3" => "A♯3×2 C♯4×2 C♯4×3 C4×2"
  "b3 e♭4 r Cb6 B#2"                  => "B3×2 D♯4×4 B5×2 C3×2"
  "|C3\r\n\tC6||A4\u{a0}A4\u{3000}G4" => "C3×2 C6×2 A4×2 A4×2 G4×2"
  "C4:.5 D4:1.50 E4:02.0 F4:10"       => "C4×1 D4×3 E4×4 F4×20"
  "R:99999999999999999999 C4:63 R"    => "C4×128"
}

test "a note lasts for a beat unless it says otherwise" {
  melody = read("C4 D4:0.5 | E4:1.5")
  expect melody.ticks == [60, none, 62, 64, none, none]
  expect melody.notes().map(note => (note.tick, note.length)) == [(0, 2), (2, 1), (3, 3)]
}

test "the first bad word is the one that's quoted" {
  expect read("C4 H4 X9") fails Mistake.not_a_note("H4")
  expect read("C4:65 D E") fails Mistake.not_a_note("D")
  expect read("R:0 H4") fails Mistake.bad_length("R:0")
}

test "a word that isn't a note is refused" {
  word = each("D", "4", "R4", "C##4", "BB3", "C44", "C-1", "C4,", ":2", "♯4", "C٤", "钟")
  expect read("C4 {word}") fails Mistake.not_a_note(word)
}

test "so is a note below C3 or above C6" {
  word = each("C#6", "Cb3", "B2:2", "Cb0", "B#9")
  expect read("C4 {word}") fails Mistake.out_of_range(word)
}

test "and a length that isn't in whole halves" {
  length =
    each("0.3", "0", "0.0", "", ".", "2.", "-1", "+1", "1e1", "0.55", "0.05", "1:1", "½", "x")
  expect read("C4:{length}") fails Mistake.bad_length("C4:{length}")
}

expect read(each("", " | \n", "R R")) fails Mistake.no_note
expect read(each("C4:64 D4:0.5", "C4:64.5", "C4:64 R", "C4:99999999999")) fails Mistake.too_long
expect read("C4:{"9".repeat(400)}") fails Mistake.too_long

test "a tune that's written out reads back the same" (seed: Int) {
  var rng = random.new(seed), tune = Tune { ticks: [] }
  for _ in 0..rng.between(1, 16) { tune.add(rng.between(48, 84), rng.between(1, 8)) }
  expect read(write(tune)) == tune
}

expect write(read("bb3:0.5 C4 | D4:2 R:0.5 E4:3")) == "A#3:0.5 C4 D4:2.5 E4:3"
