import ./helpers { piece_of }

test "each note has a cue, and one that's out of reach has no strike" {
  performance = Performance(piece_of("C4/E4 D4/F4 G4/B4", "C4 G4:0.5 F4:0.5 C4"))
  expect performance.misses() == 1
  expect performance.cues() == [
    Cue { tick: 0, pitch: 60, length: 2, strike: Strike { ringer: :amber, place: 0 } },
    Cue { tick: 2, pitch: 67, length: 1, strike: none },
    Cue { tick: 3, pitch: 65, length: 1, strike: Strike { ringer: :jade, place: 1 } },
    Cue { tick: 4, pitch: 60, length: 2, strike: Strike { ringer: :amber, place: 0 } },
  ]
}
