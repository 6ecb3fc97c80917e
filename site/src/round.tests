import random
import ./composer
import ./helpers { piece_of, random_piece }
import ./performance { Performance }
import ./rack { Ringer }
import ./songbook

fn repeating(performance: Performance, from: Int = 0) -> Round {
  var round = Round(performance)
  round.go_on(from)
  round
}

fn walk_of(round: Round, ringer: Ringer, ticks: Int) -> List<Int> {
  List.filled_by(ticks, tick => round.step(ringer, tick))
}

const four_bells = "C4/E4 D4/F4 G4/B4 A4/C5"

test "rounds are a whole number of beats apart" {
  (notes, length) = each(("C4:0.5", 2), ("C4", 2), ("C4:1.5", 4), ("C4 C4:4.5", 12))
  expect repeating(Performance(piece_of(four_bells, notes))).length == length
}

test "the next round waits for a ringer who has far to walk back" {
  (pace, length) = each((1, 12), (2, 10), (3, 8))
  round = repeating(Performance(piece_of(four_bells, "C4 D4 G4 A4", amber: pace)))
  expect round.length == length
  if pace == 1 {
    expect walk_of(round, :amber, 13) == [0, 1, 2, 3, 4, 5, 6, 5, 4, 3, 2, 1, 0]
  }
}

test "a ringer whose first note comes late is still walking back as the next round begins" {
  round = repeating(Performance(piece_of(four_bells, "E4 E4 C4 D4 G4 A4")))
  expect round.length == 12
  next = round.next() else panic("it repeats")
  expect next.start == 12 and walk_of(next, :amber, 7) == [4, 3, 2, 1, 0, 1, 2]
}

test "the later Repeat is switched on, the longer the ringers need" {
  twinkle = songbook.puzzles[0]
  performance = Performance(twinkle.played_on(twinkle.first_rack))

  // Amber's last note is at tick 26, two places from her first.
  lengths = [-1, 28, 29, 30, 31, 32, 33, 99].map(tick => repeating(performance, from: tick).length)
  expect lengths == [32, 32, 34, 34, 36, 36, 38, 104]
}

test "once the ringers are back, the next round begins on the first beat that's still to come" {
  var round = repeating(Performance(piece_of(four_bells, "C4 D4:2")))
  (tick, length) = each((6, 6), (7, 8), (8, 8), (9, 10))
  round.finish(5)
  round.go_on(tick)
  expect round.length == length
}

test "in the last round, only a ringer who has already set off walks back" {
  var round = repeating(Performance(piece_of(four_bells, "C4 D4:2")))
  (tick, walk) = each((2, [0, 1, 2, 2, 2, 2]), (3, [0, 1, 2, 1, 0, 0]))
  round.finish(tick)
  expect walk_of(round, :amber, 6) == walk and round.next() is none
}

// It tries each number of beats in turn, against every pair of one ringer's notes.
fn fewest_beats(performance: Performance) -> Int {
  var beats = 1
  while 2 * beats < performance.piece.tune.ticks.size or has_to_hurry(performance, beats) {
    beats += 1
  }

  beats
}

fn has_to_hurry(performance: Performance, beats: Int) -> Bool {
  for one in performance.cues() {
    for other in performance.cues() {
      (some(from), some(to)) = (one.strike, other.strike) else continue
      half_beats = 2 * beats + other.tick - one.tick
      pace = performance.piece.paces.of(from.ringer)
      if from.ringer == to.ringer and 2 * (to.place - from.place).abs() > pace * half_beats {
        return true
      }
    }
  }

  false
}

test "each round follows as soon as a model says that it can" (seed: Int) {
  performance = Performance(random_piece(seed))
  var round = repeating(performance)
  for number in 1..=3 {
    round = round.next() else panic("it repeats")
    expect round.start == number * 2 * fewest_beats(performance)
  }
}

test "the twelve tunes and some airs come round when the model says, solved or not" {
  airs = List.filled_by(12, number => composer.compose(number))
  for puzzle in songbook.puzzles + airs {
    for rack in [puzzle.first_rack, puzzle.solution] {
      performance = Performance(puzzle.played_on(rack))
      expect repeating(performance).length == 2 * fewest_beats(performance)
    }
  }
}

test "however it's switched, nobody hurries, and everyone is at their bell in time" (seed: Int) {
  piece = random_piece(seed)
  var rng = random.new(seed), round = repeating(Performance(piece)), tick = 0
  for _ in 0..80 {
    for cue in round.performance.cues().filter(it => it.tick == tick) {
      if cue.strike is some(strike) {
        expect round.step(strike.ringer, tick) == 2 * strike.place
      } else {
        // Nor does the way back take anyone to a note that the score calls silent.
        expect piece.ways_to_sound(cue.pitch)
          .all(way => round.step(way.ringer, tick) != 2 * way.place)
      }
    }

    // They're already on their way to the next tick when the switch is pressed.
    before = Ringer.all.map(ringer => (round.step(ringer, tick), round.step(ringer, tick + 1)))
    tick += 1
    if rng.chance(0.1) { round.finish(tick) }
    if rng.chance(0.5) { round.go_on(tick) }
    if round.length == tick { (round, tick) = (round.next() else panic("it repeats"), 0) }
    for index, ringer in Ringer.all {
      (from, to) = before[index]
      expect round.step(ringer, tick) == to and (to - from).abs() <= piece.paces.of(ringer)
    }
  }
}

test "a ringer walks evenly between ticks, and waits at each end of the tune" {
  round = Round(Performance(piece_of("C4/E4 D4/F4", "C4 D4:0.5")))
  positions = [-3.0, 0.0, 0.5, 1.0, 2.0, 9.0].map(time => round.position(:amber, time))
  expect positions == [0.0, 0.0, 0.25, 0.5, 1.0, 1.0]
}

// Eighths of a tick are exact as floats, and a tick is half a beat.
test "a ringer is drawn at each bell that they strike, and never outruns their pace" (seed: Int) {
  piece = random_piece(seed)
  round = Round(Performance(piece))
  for cue in round.performance.cues() {
    strike = cue.strike else continue
    expect round.position(strike.ringer, F64(cue.tick)) == F64(strike.place)
  }

  for (ringer, pace) in [(Ringer.amber, piece.paces.amber), (Ringer.jade, piece.paces.jade)] {
    for eighths in -8..(piece.tune.ticks.size + 1) * 8 {
      here = round.position(ringer, F64(eighths) / 8.0)
      there = round.position(ringer, F64(eighths + 1) / 8.0)
      expect (there - here).abs() <= F64(pace) / 16.0
      expect 0.0 <= here <= F64(piece.rack.places.size - 1)
    }
  }
}

test "a round's cues have its neighbors' on either side" {
  first = repeating(Performance(piece_of(four_bells, "C4 D4:0.5")), from: 3)
  var second = first.next() else panic("it repeats")
  expect first.nearby_cues().map(cue => cue.tick) == [0, 2, 6, 8]
  expect second.nearby_cues().map(cue => cue.tick) == [-6, -4, 0, 2, 4, 6]
  second.finish(1)
  expect second.nearby_cues().map(cue => cue.tick) == [-6, -4, 0, 2]
}
