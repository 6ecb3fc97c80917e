import ./helpers { piece_of, random_piece }

test "each note has a cue, and one that's out of reach has no strike" {
  performance = Performance(piece_of("C4/E4 D4/F4 G4/B4", "C4 G4:1 F4:1 C4"))
  expect performance.misses() == 1
  expect performance.cues() == [
    Cue { tick: 0, pitch: 60, length: 2, strike: Strike { ringer: :amber, place: 0 } },
    Cue { tick: 2, pitch: 67, length: 1, strike: none },
    Cue { tick: 3, pitch: 65, length: 1, strike: Strike { ringer: :jade, place: 1 } },
    Cue { tick: 4, pitch: 60, length: 2, strike: Strike { ringer: :amber, place: 0 } },
  ]
}

test "a ringer walks evenly between ticks, and waits at each end of the tune" {
  performance = Performance(piece_of("C4/E4 D4/F4", "C4 D4:1"))
  positions = [-3.0, 0.0, 0.5, 1.0, 2.0, 9.0].map(time => performance.position(:amber, time))
  expect positions == [0.0, 0.0, 0.25, 0.5, 1.0, 1.0]
}

// Eighths of a tick are exact as floats, and a tick is half a beat.
test "a ringer is drawn at each bell that they strike, and never outruns their pace" (seed: Int) {
  piece = random_piece(seed)
  performance = Performance(piece)
  for cue in performance.cues() {
    strike = cue.strike else continue
    expect performance.position(strike.ringer, F64(cue.tick)) == F64(strike.place)
  }

  for (ringer, pace) in [(Ringer.amber, piece.paces.amber), (Ringer.jade, piece.paces.jade)] {
    for eighths in -8..(piece.tune.ticks.size + 1) * 8 {
      here = performance.position(ringer, F64(eighths) / 8.0)
      there = performance.position(ringer, F64(eighths + 1) / 8.0)
      expect (there - here).abs() <= F64(pace) / 16.0
      expect 0.0 <= here <= F64(piece.rack.places.size - 1)
    }
  }
}
