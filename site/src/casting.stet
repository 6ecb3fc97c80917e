// Casts bells for a song. This can take any length of time, so the page runs it in a worker.
import ./conditions { Conditions, Room, can_be_played, no_rack_is_overlooked }
import ./opening
import ./rack { HungBell, Rack }
import ./solver
import ./song { Song }
import ./thirds

// No note is missed on the solution. The first rack has the same bells, and misses some. They're
// lists, since a Rack can't be passed out of Wasm.
pub data Casting { solution: List<HungBell>, first_rack: List<HungBell>? }

// A worker can't answer this until it has both its own script and this module.
export fn has_arrived() -> Bool { true }

// Finds so many bells or fewer that can play the song. It doesn't look long for a first rack.
export fn cast(song: Song, room: Room) -> Casting? {
  // It never gives up on a song that some bells can play.
  claim if can_be_played(song, room) { result is not none }

  conditions = Conditions(song, room)
  proof no_rack_is_overlooked(conditions)
  solution = conditions.rack_from(try solver.solve(conditions.clauses))
  Casting {
    solution: solution.places,
    first_rack: opening.by_shuffling(song.played_on(solution))?.places,
  }
}

// Goes through every set of `fewest` bells, for one that has both a solution and a first rack.
export fn recast(song: Song, fewest: Room) -> Casting? {
  conditions = Conditions(song, fewest)
  for bells in thirds.covering_sets(song.tune.pitches().keys(), fewest) {
    rack = Rack(bells.map(bell => HungBell { bell }))
    first_rack = opening.by_searching(song.played_on(rack)) else continue
    values = solver.solve(copy conditions.clauses + conditions.keeping_to(bells)) else continue
    return Casting { solution: conditions.rack_from(values).places, first_rack: first_rack.places }
  }

  none
}
