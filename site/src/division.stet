// The brief's own terms, which have no steps or routes. A division hands out a tune's notes: for
// each tick it has a strike, or none. The planner works with routes, and that loses nothing.
import ./piece { Piece, Stance, Strike, misses_are_unstruck_notes, nobody_hurries, steps_per_place }
import ./rack { Ringer }

part proofs/division

// The note that's due faces that ringer, on that bell.
pub spec fn gives_the_note(piece: Piece, strike: Strike, tick: Int) -> Bool {
  0 <= tick < piece.tune.ticks.size
    and 0 <= strike.place < piece.rack.places.size
    and piece.tune.ticks[tick] == piece.rack.places[strike.place].facing(strike.ringer)
}

// One ringer has both strikes, and too little time to get from one to the other.
pub spec fn clash(piece: Piece, one: Strike?, tick: Int, other: Strike?, other_tick: Int) -> Bool {
  one is some(first)
    and other is some(second)
    and first.ringer == second.ringer
    and not piece.paces.have_time(
      first.ringer,
      (first.place - second.place).abs(),
      (tick - other_tick).abs(),
    )
}

pub spec fn is_playable(piece: Piece, division: [Strike?]) -> Bool {
  division.size == piece.tune.ticks.size
    and (every tick, given in division {
      if given is some(strike) { gives_the_note(piece, strike, tick) }
    })
    and (every tick, one in division {
      every other_tick, other in division { not clash(piece, one, tick, other, other_tick) }
    })
}

pub spec fn notes_left_out(piece: Piece, division: [Strike?]) -> Int {
  piece.tune.due_ticks().count(tick => division.get(tick) is not some(some(_)))
}

pub spec fn strikes_along(piece: Piece, route: [Stance]) -> [Strike?] {
  range_list(0, route.size).map(tick => piece.strike(tick, route[tick]))
}

// Every route gives a division that's just as good.
pub proof fn route_gives_a_division(piece: Piece, route: [Stance]) {
  require piece.is_walkable(route)
  claim is_playable(piece, strikes_along(piece, route))
  claim notes_left_out(piece, strikes_along(piece, route)) == piece.misses_from(0, route)

  every_strike_is_in_time(piece, route)
  misses_are_unstruck_notes(piece, route, 0)
}

// And every division has a route that's at least as good.
pub proof fn division_has_a_route(piece: Piece, division: [Strike?]) {
  require is_playable(piece, division)
  claim any route: List<Stance> {
    piece.is_walkable(route) and piece.misses_from(0, route) <= notes_left_out(piece, division)
  }

  route_through_is_good(piece, division)
}
