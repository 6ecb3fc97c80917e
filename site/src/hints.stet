// Suggests one change at a time, on the way to a puzzle's known solution.
import ./puzzle { Puzzle }
import ./rack { Bell, HungBell, Rack }

pub type Change = turn | move(to: Int)
pub data Hint { bell: Bell, change: Change }

// There's no hint once the rack is the known solution, or one of its reflections.
pub fn next(puzzle: Puzzle, rack: Rack) -> Hint? {
  plans = known_solutions(puzzle).map(goal => plan(rack, goal))
  shortest = try plans.min_by(hints => hints.size)
  shortest.first()
}

pub fn Hint.words(self, rack: Rack) -> Text {
  bell = "the {@bell.name()} bell"
  match @change {
    :turn => "Try turning {bell}."
    :move(0) => "Try moving {bell} to the far left."
    :move(to) => "Try moving {bell} to just right of {rack.places[to - 1].bell.name()}."
  }
}

// A solution works from either end. If the ringers have one pace, they can swap sides too.
fn known_solutions(puzzle: Puzzle) -> List<List<HungBell>> {
  places = puzzle.solution.places
  if puzzle.paces.amber != puzzle.paces.jade { return [places, places.reversed()] }
  swapped = places.map(hung => HungBell { ..hung, is_turned: not hung.is_turned })
  [places, places.reversed(), swapped, swapped.reversed()]
}

// The changes that make a rack match the goal, working from the left.
fn plan(take rack: Rack, goal: [HungBell]) -> List<Hint> {
  var hints = List<Hint>()
  for place, wanted in goal {
    from = rack.place_of(wanted.bell) else panic("the solution has other bells")
    if from != place {
      rack.move(from, place)
      hints.push(Hint { bell: wanted.bell, change: :move(place) })
    }

    if rack.places[place] != wanted { hints.push(Hint { bell: wanted.bell, change: :turn }) }
  }

  hints
}
