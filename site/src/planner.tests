import ./helpers { piece_of, random_piece }
import ./tune { Note, Tune }

// Writes A for each note of Amber's, J for each of Jade's, and a dot for each that's missed.
fn division(piece: Piece) -> Text {
  route = best_route(piece)
  marks = piece.tune.notes().map(note => {
    strike = piece.strike(note.tick, route[note.tick]) else return "."
    if strike.ringer == :amber { "A" } else { "J" }
  })

  marks.join("")
}

const three_bells = "C4/E4 D4/F4 G4/B4"

test "a ringer covers a place in a beat, and no more" {
  expect division(piece_of(three_bells, "C4 D4 G4")) == "AAA"
  expect division(piece_of(three_bells, "C4 G4 C4")) == "A.A"
  expect division(piece_of(three_bells, "C4:1.5 G4:1.5 C4")) == "A.A"
  expect division(piece_of(three_bells, "C4:2 G4:2 C4")) == "AAA"
  expect division(piece_of(three_bells, "C4:0.5 D4:0.5 C4")) == "A.A"
}

test "each ringer has their own pace" {
  expect division(piece_of(three_bells, "C4 G4 C4 E4 B4 E4", amber: 2)) == "AAAJ.J"
  expect division(piece_of(three_bells, "C4 G4 C4 E4 B4 E4", jade: 2)) == "A.AJJJ"
}

test "one ringer walks while the other plays" {
  expect division(piece_of(three_bells, "C4 E4 G4")) == "AJA"
}

test "a note that could be struck is given up, if that saves two" {
  expect division(piece_of(three_bells, "C4:0.5 G4:0.5 G4:0.5")) == ".AA"
}

test "when either of two notes has to go, it's the later one" {
  expect division(piece_of(three_bells, "C4 G4 G4")) == "A.A"
}

test "a note that both ringers have goes to the one who's free" {
  expect division(piece_of("E4/G4 D4/F4 C4/E4", "C4:0.5 E4:0.5 C4:2 G4:0.5 E4:0.5 G4")) == "AJAJAJ"
}

test "a tune may be empty, or have notes that no bell gives" {
  expect division(Piece { ..piece_of("C4/E4", "C4"), tune: Tune { ticks: [] } }) == ""
  expect division(piece_of("C4/E4", "D4 E4 D4")) == ".J."
}

test "the ringers set off early, and don't wander" {
  route = best_route(piece_of(three_bells, "G4:2.5 D4:0.5 F4:0.5"))
  expect route.map(stance => stance.amber) == [4, 3, 2, 2, 2, 2, 2]
  expect route.all(stance => stance.jade == 2)
}

test "a ringer begins at the far end, if then nobody has to walk" {
  route = best_route(piece_of("C4/E4 D4/F4 G4/B4 A3/C4", "C4:2 D4"))
  expect route.size == 6 and route.all(stance => stance == Stance { amber: 2, jade: 6 })
}

data LastStrike { beat: F64, place: Int }

// This model knows nothing of steps or routes. It tries every way to hand out the notes.
fn fewest_misses(piece: Piece, notes: [Note], amber: LastStrike?, jade: LastStrike?) -> Int {
  note = notes.first() else return 0
  beat = F64(note.tick) / 2.0
  var fewest = 1 + fewest_misses(piece, notes[1..], amber, jade)
  for place, hung in piece.rack.places {
    here = LastStrike { beat, place }
    if hung.facing(:amber) == note.pitch and has_time(amber, here, piece.paces.amber) {
      fewest = min(fewest, fewest_misses(piece, notes[1..], here, jade))
    }

    if hung.facing(:jade) == note.pitch and has_time(jade, here, piece.paces.jade) {
      fewest = min(fewest, fewest_misses(piece, notes[1..], amber, here))
    }
  }

  fewest
}

fn has_time(last: LastStrike?, next: LastStrike, pace: Int) -> Bool {
  from = last else return true
  F64((next.place - from.place).abs()) <= F64(pace) * (next.beat - from.beat)
}

test "it misses as few as trying every division does" (seed: Int) {
  piece = random_piece(seed)
  missed = division(piece).bytes.count(mark => mark == '.')
  expect missed == fewest_misses(piece, piece.tune.notes(), none, none)
}

// Less is better, in this order: the notes missed, how early they come, and the places walked.
fn best_cost(
  piece: Piece,
  notes: [Note],
  amber: LastStrike?,
  jade: LastStrike?,
) -> (Int, Int, Int) {
  note = notes.first() else return (0, 0, 0)
  (misses, earliness, walked) = best_cost(piece, notes[1..], amber, jade)
  var best = (misses + 1, earliness - note.tick, walked)
  for place, hung in piece.rack.places {
    here = LastStrike { beat: F64(note.tick) / 2.0, place }
    if hung.facing(:amber) == note.pitch and has_time(amber, here, piece.paces.amber) {
      rest = best_cost(piece, notes[1..], here, jade)
      best = min(best, (rest.0, rest.1, rest.2 + (place - (amber?.place else place)).abs()))
    }

    if hung.facing(:jade) == note.pitch and has_time(jade, here, piece.paces.jade) {
      rest = best_cost(piece, notes[1..], amber, here)
      best = min(best, (rest.0, rest.1, rest.2 + (place - (jade?.place else place)).abs()))
    }
  }

  best
}

test "among equal divisions it misses the latest notes, and then walks the least" (seed: Int) {
  piece = random_piece(seed)
  route = best_route(piece)
  missed = piece.tune.notes().filter(note => piece.strike(note.tick, route[note.tick]) is none)
  var steps = 0
  for tick in 1..route.size {
    steps += (route[tick].amber - route[tick - 1].amber).abs()
    steps += (route[tick].jade - route[tick - 1].jade).abs()
  }

  (misses, earliness, walked) = best_cost(piece, piece.tune.notes(), none, none)
  expect (missed.size, -missed.sum(note => note.tick), steps) == (misses, earliness, 2 * walked)
}
