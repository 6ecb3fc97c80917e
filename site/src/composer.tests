test "every air begins with silent notes, and can be played with none" (number: Int) {
  puzzle = compose(number)
  expect Performance(puzzle.played_on(puzzle.first_rack)).misses() > 0
  expect Performance(puzzle.played_on(puzzle.solution)).misses() == 0
  expect puzzle.first_rack.has_same_bells(puzzle.solution.places)
  expect Set.of(puzzle.solution.bells()).size == puzzle.solution.places.size
}

test "an air is found by its id" {
  expect find(id_of(7))?.title == "Air No. 7"
  expect find("air-7")?.tune != find("air-8")?.tune
  expect find(each("air-", "air-x", "7", "air-99999999999999999999")) is none
}
