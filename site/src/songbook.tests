import ./performance { Performance }

test "every tune begins with silent notes, and can be played with none" {
  puzzle = puzzles[each(0..puzzles.size)]
  expect Performance(puzzle.played_on(puzzle.first_rack)).misses() > 0
  expect Performance(puzzle.played_on(puzzle.solution)).misses() == 0
  expect puzzle.first_rack.has_same_bells(puzzle.solution.places)
}

// The page tells bells apart by their pitches, and tunes by their ids.
test "no two bells in a rack are alike, and no two tunes share an id" {
  expect puzzles.all(puzzle => Set.of(puzzle.solution.bells()).size == puzzle.solution.places.size)
  expect Set.of(puzzles.map(puzzle => puzzle.id)).size == puzzles.size
}
