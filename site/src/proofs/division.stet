part of division

// How to walk a division. Each strike keeps its ringer within a certain distance of its bell, which
// grows with the time before or after it. The ringer stays as far left as all of them allow.

// The leftmost step that one strike allows.
spec fn held_at(piece: Piece, ringer: Ringer, tick: Int, given: Strike?, given_tick: Int) -> Int {
  strike = given else return 0
  if strike.ringer != ringer { return 0 }
  strike.place * steps_per_place - piece.paces.of(ringer) * (tick - given_tick).abs()
}

// The leftmost step that the strikes before `end` allow.
spec fn leftmost(piece: Piece, division: [Strike?], ringer: Ringer, tick: Int, end: Int) -> Int {
  claim result >= 0
  decreases end

  if not (0 < end <= division.size) { return 0 }
  max(
    leftmost(piece, division, ringer, tick, end - 1),
    held_at(piece, ringer, tick, division[end - 1], end - 1),
  )
}

spec fn stance_at(piece: Piece, division: [Strike?], tick: Int) -> Stance {
  last = piece.floor_size() - 1
  Stance {
    amber: min(leftmost(piece, division, :amber, tick, division.size), last),
    jade: min(leftmost(piece, division, :jade, tick, division.size), last),
  }
}

spec fn route_through(piece: Piece, division: [Strike?]) -> [Stance] {
  range_list(0, division.size).map(tick => stance_at(piece, division, tick))
}

proof fn keeps_to_the_pace(piece: Piece, division: [Strike?], ringer: Ringer, tick: Int, end: Int) {
  require 0 <= end <= division.size
  claim (
    leftmost(piece, division, ringer, tick, end) - leftmost(piece, division, ringer, tick - 1, end)
  ).abs() <= piece.paces.of(ringer)
  decreases end

  if end > 0 { keeps_to_the_pace(piece, division, ringer, tick, end - 1) }
}

// A ringer is right at each of their bells, since none of their other strikes holds them beyond it.
proof fn is_at_the_bell(piece: Piece, division: [Strike?], strike: Strike, tick: Int, end: Int) {
  require is_playable(piece, division) and 0 <= end <= division.size
  require 0 <= tick < division.size and division[tick] == some(strike)

  spec step = leftmost(piece, division, strike.ringer, tick, end)
  claim step <= strike.place * steps_per_place
  claim if tick < end { step == strike.place * steps_per_place }

  decreases end

  if end > 0 { is_at_the_bell(piece, division, strike, tick, end - 1) }
}

proof fn route_through_is_good(piece: Piece, division: [Strike?]) {
  require is_playable(piece, division)

  spec route = route_through(piece, division)
  claim piece.is_walkable(route)
  claim piece.misses_from(0, route) <= notes_left_out(piece, division)

  prove every tick in 1..route.size { piece.is_within_a_tick(route[tick - 1], route[tick]) } by {
    keeps_to_the_pace(piece, division, :amber, tick, division.size)

    // The same goes for Jade.
    keeps_to_the_pace(piece, division, :jade, tick, division.size)
  }

  prove every tick, given in division {
    if given is some(strike) { piece.is_fair(strike, tick, route[tick]) }
  } by {
    if given is some(struck) { is_at_the_bell(piece, division, struck, tick, division.size) }
  }

  misses_are_unstruck_notes(piece, route, 0)
}

proof fn every_strike_is_in_time(piece: Piece, route: [Stance]) {
  require piece.is_walkable(route)
  claim every tick in 0..route.size {
    every other in 0..route.size {
      not clash(
        piece,
        piece.strike(tick, route[tick]),
        tick,
        piece.strike(other, route[other]),
        other,
      )
    }
  } by {
    nobody_hurries(piece, route, :amber, min(tick, other), max(tick, other))
    nobody_hurries(piece, route, :jade, min(tick, other), max(tick, other))
  }
}
