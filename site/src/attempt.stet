// What's remembered of the player's work on one tune.
import json { Json }
import ./performance { Performance }
import ./puzzle { Puzzle }
import ./rack { HungBell, Rack }

// With no `places`, the tune is at its first rack. `earlier_answer` is the last rack before
// `places` that missed no note. It comes from a save, so only `answer` should take it for one.
pub data Attempt is Json {
  places: List<HungBell> = [],
  was_solved: Bool = false,
  earlier_answer: List<HungBell> = [],
}

// The player's last rack that missed no note, which may be the one that they left.
pub fn Attempt.answer(self, puzzle: Puzzle) -> Rack? {
  // Whatever was saved, it has just the tune's own bells, and no note is missed on it.
  claim if result is some(rack) {
    is_permutation(rack.bells(), puzzle.first_rack.bells())
      and Performance(puzzle.played_on(rack)).misses() == 0
  }

  as_answer(puzzle, @places) else as_answer(puzzle, @earlier_answer)
}

// Whether starting the tune afresh would lose anything.
pub fn Attempt.has_work(self, first_rack: Rack) -> Bool {
  if @was_solved { return true }
  if @places.is_empty() { not @earlier_answer.is_empty() } else { @places != first_rack.places }
}

pub fn Attempt.record(edit self, puzzle: Puzzle, rack: Rack, is_solved: Bool) {
  claim @places == rack.places and @was_solved == (old @was_solved or is_solved)

  // A rack that misses no note becomes the answer, and no other rack changes it or erases it.
  claim if puzzle.first_rack.has_same_bells(rack.places) {
    @answer(puzzle)
      == if Performance(puzzle.played_on(rack)).misses() == 0 {
        some(rack)
      } else {
        (old self).answer(puzzle)
      }
  }

  if as_answer(puzzle, @places) is some(left) { @earlier_answer = left.places }
  @places = rack.places
  if is_solved { @was_solved = true }
}

fn as_answer(puzzle: Puzzle, places: [HungBell]) -> Rack? {
  if not puzzle.first_rack.has_same_bells(places) { return none }
  rack = Rack(places)
  if Performance(puzzle.played_on(rack)).misses() == 0 { rack } else { none }
}
