import ./helpers { piece_of, random_piece }

fn remark(notes: Str, index: Int) -> Text {
  performance = Performance(piece_of("C4/E4 D4/F4 G4/B4", notes))
  about(performance, performance.cues()[index])
}

test "a played note has its ringer and its spot" {
  expect remark("C4:1 F4", 0) == "Amber plays C4 on beat 1, at the center of the C4–E4 bell."
  expect remark("C4:1 F4", 1) == "Jade plays F4 on beat 1½, at the edge of the D4–F4 bell."
}

test "a silent note has the walk that's too long" {
  expect remark("C4:3 G4", 1)
    == "G4 on beat 2½ is silent. To get there from C4, Amber would have to walk 2 places in 1½ beats."
  expect remark("E4:1 B4:1 B4", 0)
    == "E4 on beat 1 is silent. To go on to B4, Jade would have to walk 2 places in half a beat."
}

test "a silent note has a reason for each bell that could have given it" (seed: Int) {
  performance = Performance(random_piece(seed))
  for cue in performance.cues().filter(cue => cue.strike is none) {
    bells = performance.piece.rack.bells().count(bell => [bell.center, bell.edge].has(cue.pitch))
    expect about(performance, cue).words().list().count(word => word == "walk") == bells
  }
}
