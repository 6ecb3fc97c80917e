part of commentary

// Why a silent note always has an explanation.

spec fn is_in_the_way(piece: Piece, cue: Cue?, tick: Int, wanted: Strike) -> Bool {
  cue is some(other) and division.clash(piece, other.strike, other.tick, wanted, tick)
}

// If a strike clashed with none of the performance's, adding it would make a better division.
proof fn something_clashes(performance: Performance, cues: [Cue], tick: Int, wanted: Strike) {
  spec (piece, route) = (performance.piece, performance.route)

  require division.gives_the_note(performance.piece, wanted, tick)
  require performance.piece.strike(tick, performance.route[tick]) is none
  require cues.map(cue => cue.tick) == performance.piece.tune.due_ticks()
  require every cue in cues {
    0 <= cue.tick < performance.route.size
      and cue.strike == performance.piece.strike(cue.tick, performance.route[cue.tick])
  }

  claim any cue in cues { is_in_the_way(piece, cue, tick, wanted) }

  spec played = division.strikes_along(piece, route)
  spec better = played.with_item_at(tick, some(wanted))
  division.route_gives_a_division(piece, route)
  prove division.notes_left_out(piece, better) < division.notes_left_out(piece, played)
  if division.is_playable(piece, better) { division.division_has_a_route(piece, better) }

  // No route misses fewer than the performance does, so the added strike has to be at fault.
  prove not division.is_playable(piece, better)
  prove any other, given in played { division.clash(piece, given, other, wanted, tick) }
  prove every other, given in played {
    if given is not none {
      any cue in cues { cue.tick == other and cue.strike == given }
    }
  } by {
    prove piece.tune.due_ticks().has(other)
  }
}

// A ringer who can't get here from an earlier note can't do it by way of a later one either.
proof fn nearer_note_clashes_too(piece: Piece, far: Cue, near: Cue, tick: Int, wanted: Strike) {
  claim if is_in_the_way(piece, far, tick, wanted)
      and near.strike?.ringer == wanted.ringer
      and (far.tick <= near.tick <= tick or tick <= near.tick <= far.tick)
      and not division.clash(piece, far.strike, far.tick, near.strike, near.tick) {
    is_in_the_way(piece, near, tick, wanted)
  }
}
