import ./helpers { rack_of }
import ./songbook

const twinkle = songbook.puzzles[0]

table Hanging | bells: Str                | is_answer: Bool {
  first       | "C4/E4 F4/A4 D4/B3 G4/B4" | false
  one_silent  | "E4/C4 F4/A4 D4/B3 G4/B4" | false
  in_a_row    | "D4/B3 E4/C4 F4/A4 G4/B4" | true
  another_way | "D4/B3 C4/E4 F4/A4 B4/G4" | true
}

test "the answer is the last rack that missed no note, from an older save too" (
  left: Hanging,
  hangings: List<Hanging>,
) {
  var attempt = Attempt { places: rack_of(left.bells).places }
  var answer = if left.is_answer { rack_of(left.bells) } else { none }
  expect attempt.answer(twinkle) == answer
  for hanging in hangings {
    attempt.record(twinkle, rack_of(hanging.bells), hanging.is_answer)
    if hanging.is_answer { answer = rack_of(hanging.bells) }
    expect attempt.answer(twinkle) == answer
  }
}

// The first two would play the whole tune, but one has a bell too many, and one an A♯ for a B.
test "an answer that has other bells, or misses a note, is ignored" {
  bells = each(
    "D4/B3 E4/C4 F4/A4 G4/B4 G4/B4",
    "D4/B3 E4/C4 F4/A4 G4/A♯4",
    "D4/B3 E4/C4 F4/A4",
    Hanging.one_silent.bells,
  )

  attempt = Attempt { places: twinkle.first_rack.places, earlier_answer: rack_of(bells).places }
  expect attempt.answer(twinkle) is none
}

test "there's work on a tune once it has been solved, or left with another rack than its first" {
  (first, other) = (twinkle.first_rack, twinkle.solution)
  expect not each(Attempt {}, Attempt { places: first.places }).has_work(first)
  expect each(
    Attempt { places: other.places },
    Attempt { places: first.places, was_solved: true },
    Attempt { earlier_answer: other.places },
  ).has_work(first)
}
