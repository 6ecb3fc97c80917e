import ./performance { Performance }

test "every tune begins with silent notes, and can be played with none" {
  puzzle = puzzles[each(0..puzzles.size)]
  expect Performance(puzzle.played_on(puzzle.first_rack)).misses() > 0
  expect Performance(puzzle.played_on(puzzle.solution)).misses() == 0
  expect puzzle.first_rack.has_same_bells(puzzle.solution.places)
}

// The page tells bells apart by their pitches, and tunes by their ids.
test "no two bells in a rack are alike, and no two tunes share an id" {
  expect puzzles.all(puzzle => Set.of(puzzle.solution.bells()).size == puzzle.solution.places.size)
  expect Set.of(puzzles.map(puzzle => puzzle.id)).size == puzzles.size
}

test "each tune opens with these silent notes, notes in all, and beats" {
  counts = puzzles.map(puzzle => {
    silent = Performance(puzzle.played_on(puzzle.first_rack)).misses()
    "{puzzle.id} {silent} {puzzle.tune.notes().size} {F64(puzzle.tune.ticks.size) / 2.0}"
  })

  expect counts == [
    "twinkle 3 14 16", "london-bridge 8 24 32", "ode-to-joy 10 32 32", "sakura 8 22 24",
    "frere-jacques 9 32 32", "jasmine-flower 8 29 24", "auld-lang-syne 9 29 32",
    "greensleeves 6 18 22", "korobeiniki 11 37 32", "jesu-joy 13 37 38", "mountain-king 10 26 16",
    "minuet 12 33 24",
  ]
}
