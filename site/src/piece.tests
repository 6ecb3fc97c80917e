import ./helpers { piece_of }

test "a ringer strikes only the note that faces them, and only from right at its bell" {
  piece = piece_of("C4/E4 F4/D4", "D4")
  expect piece.strike(0, Stance { amber: 0, jade: 2 }) == Strike { ringer: :jade, place: 1 }
  expect piece.strike(0, Stance { amber: 2, jade: 0 }) is none
  expect piece.strike(0, Stance { amber: 0, jade: each(1, 3) }) is none
}

test "a tick with no note isn't a miss" {
  piece = piece_of("C4/E4", "D4")
  expect piece.misses_at(0, Stance { amber: 0, jade: 0 }) == 1
  expect piece.misses_at(1, Stance { amber: 0, jade: 0 }) == 0
}
