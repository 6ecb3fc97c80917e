import random
import ./helpers { piece_of, random_piece }
import ./rack { Ringer }
import ./songbook

fn remark(notes: Str, index: Int) -> Text {
  performance = Performance(piece_of("C4/E4 D4/F4 G4/B4", notes))
  about(performance, performance.cues()[index])
}

test "a played note has its ringer and its spot" {
  expect remark("C4:0.5 F4", 0) == "Amber plays C4 on beat 1, at the center of the C4–E4 bell."
  expect remark("C4:0.5 F4", 1) == "Jade plays F4 on beat 1½, at the edge of the D4–F4 bell."
}

test "a silent note has the walk that's too long" {
  expect remark("C4:1.5 G4", 1)
    == "G4 on beat 2½ is silent. To get there from C4, Amber would have to walk 2 places in 1½ beats."
  expect remark("E4:0.5 B4:0.5 B4", 0)
    == "E4 on beat 1 is silent. To go on to B4, Jade would have to walk 2 places in half a beat."
}

test "a silent note has a reason for each bell that could have given it" (seed: Int) {
  performance = Performance(random_piece(seed))
  for cue in performance.cues().filter(cue => cue.strike is none) {
    bells = performance.piece.rack.bells().count(bell => [bell.center, bell.edge].has(cue.pitch))
    expect about(performance, cue).words().list().count(word => word == "walk") == bells
  }
}

test beats {
  1 => "half a beat"
  2 => "1 beat"
  3 => "1½ beats"
  4 => "2 beats"
  5 => "2½ beats"
}

// The model looks back for the ringer's last note and then ahead for their next, and reckons in
// beats.
fn expected_reason(performance: Performance, silent: Cue, ringer: Ringer, place: Int) -> Text {
  paces = performance.piece.paces
  (who, pace) = if ringer == :amber { ("Amber", paces.amber) } else { ("Jade", paces.jade) }
  own = performance.cues().filter(cue => cue.strike?.ringer == ringer)
  for (aim, neighbor) in [
    ("get there from", own.filter(cue => cue.tick < silent.tick).max_by(cue => cue.tick)),
    ("go on to", own.filter(cue => cue.tick > silent.tick).min_by(cue => cue.tick)),
  ] {
    cue = neighbor else continue
    strike = cue.strike else continue
    (places, ticks) = ((strike.place - place).abs(), (cue.tick - silent.tick).abs())
    if F64(places) > F64(pace) * F64(ticks) / 2.0 {
      distance = if places == 1 { "1 place" } else { "{places} places" }
      return "To {aim} {pitch.name(cue.pitch)}, {who} would have to walk {distance} in {beats(ticks)}."
    }
  }

  panic("the note could have been played")
}

fn expect_true_reasons(performance: Performance) {
  for cue in performance.cues().filter(cue => cue.strike is none) {
    var expected = "{pitch.name(cue.pitch)} on beat {tune.beat_name(cue.tick)} is silent."
    for place, hung in performance.piece.rack.places {
      if cue.pitch != hung.bell.center and cue.pitch != hung.bell.edge { continue }
      is_ambers = (cue.pitch == hung.bell.center) != hung.is_turned
      ringer: Ringer = if is_ambers { :amber } else { :jade }
      expected.add(" {expected_reason(performance, cue, ringer, place)}")
    }

    expect about(performance, cue) == expected
  }
}

test "each reason has the right ringer, note, places and beats" (seed: Int) {
  expect_true_reasons(Performance(random_piece(seed)))
}

test "so it does in the real tunes, however their bells hang" (seed: Int) {
  var rng = random.new(seed)
  puzzle = songbook.puzzles[rng.below(songbook.puzzles.size)]
  expect_true_reasons(Performance(puzzle.played_on(puzzle.first_rack.shuffled(edit rng))))
}
