import ./helpers { piece_of }

test "a missed note isn't sounded, and damps the bells before it" {
  piece = piece_of("C4/E4 D4/F4 G4/B4", "C4 G4:0.5 F4:0.5 C4")
  chimes = of_performance(Performance(piece), 0.25, 1.0)
  expect chimes.map(chime => (chime.pitch, chime.start)) == [(60, 1.0), (65, 1.75), (60, 2.0)]
  expect chimes.map(chime => chime.damped_at) == [1.5, none, none]
  expect chimes.map(chime => chime.is_center) == [true, false, true]
  expect chimes[0].pan < 0.0 and chimes[1].pan == 0.0
  expect of_tune(piece.tune, 0.25, 1.0).map(chime => chime.start) == [1.0, 1.5, 1.75, 2.0]
}
