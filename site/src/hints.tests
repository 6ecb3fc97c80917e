import random { Rng }
import ./composer
import ./helpers { rack_of }
import ./performance { Performance }
import ./songbook

fn expect_hints_solve(puzzle: Puzzle, edit rng: Rng) {
  var rack = puzzle.first_rack.shuffled(edit rng)
  for _ in 0..2 * puzzle.solution.places.size {
    hint = next(puzzle, rack) else break
    place = rack.place_of(hint.bell) else panic("the hint names no bell")
    match hint.change {
      :turn => rack.turn(place)
      :move(to) => rack.move(place, to)
    }
  }

  expect Performance(puzzle.played_on(rack)).misses() == 0
}

test "following the hints solves any tune, from any rack" (seed: Int) {
  var rng = random.new(seed)
  puzzle = songbook.puzzles[rng.below(songbook.puzzles.size)]
  expect_hints_solve(puzzle, edit rng)
}

type AirNumber = Int where it >= 0

test "they solve an air too" (seed: AirNumber) {
  var rng = random.new(seed)
  air = composer.compose(seed)
  expect_hints_solve(air, edit rng)
}

fn hint_for(bells: Str) -> Text? {
  rack = rack_of(bells)
  next(songbook.puzzles[0], rack).map(hint => hint.words(rack))
}

test "a hint leads to the nearest reflection of the solution" {
  expect hint_for("D4/B3 E4/C4 F4/A4 B4/G4") == "Try turning the G4–B4 bell."
  expect hint_for("E4/C4 D4/B3 F4/A4 G4/B4") == "Try moving the B3–D4 bell to the far left."
  expect hint_for("D4/B3 E4/C4 G4/B4 F4/A4") == "Try moving the F4–A4 bell to just right of C4–E4."
}
