part of planner

// What it means for the planner's charts to be right, and why right charts give the best route.

spec fn covers_floor(piece: Piece, chart: Chart) -> Bool {
  chart.rows.size == piece.floor_size()
    and every row in chart.rows { row.size == piece.floor_size() }
}

spec fn can_move(piece: Piece, from: Stance, to: Stance) -> Bool {
  piece.is_on_floor(to) and piece.is_within_a_tick(from, to)
}

spec fn is_best_move(piece: Piece, from: Stance, best: Stance, later: Chart) -> Bool {
  covers_floor(piece, later) and can_move(piece, from, best) and every to: Stance {
    if can_move(piece, from, to) { later.at(best).misses <= later.at(to).misses }
  }
}

// The same, among the moves that a search has tried before it comes to these two steps.
spec fn is_best_so_far(
  piece: Piece,
  from: Stance,
  best: Stance,
  later: Chart,
  amber: Int,
  jade: Int,
) -> Bool {
  covers_floor(piece, later) and can_move(piece, from, best) and every to: Stance {
    if can_move(piece, from, to) and (to.amber < amber or (to.amber == amber and to.jade < jade)) {
      later.at(best).misses <= later.at(to).misses
    }
  }
}

spec fn is_right_outlook(
  piece: Piece,
  tick: Int,
  stance: Stance,
  outlook: Outlook,
  later: Chart,
) -> Bool {
  0 <= tick < piece.tune.ticks.size
    and is_best_move(piece, stance, outlook.next, later)
    and outlook.misses == piece.misses_at(tick, stance) + later.at(outlook.next).misses
}

spec fn is_right_row(piece: Piece, tick: Int, amber: Int, row: [Outlook], later: Chart) -> Bool {
  0 <= amber < piece.floor_size()
    and row.size == piece.floor_size()
    and every jade, outlook in row {
      is_right_outlook(piece, tick, Stance { amber, jade }, outlook, later)
    }
}

spec fn is_right_chart(piece: Piece, tick: Int, chart: Chart, later: Chart) -> Bool {
  covers_floor(piece, chart) and every stance: Stance {
    if piece.is_on_floor(stance) {
      is_right_outlook(piece, tick, stance, chart.at(stance), later)
    }
  }
}

spec fn is_finished(piece: Piece, chart: Chart) -> Bool {
  covers_floor(piece, chart) and every stance: Stance {
    if piece.is_on_floor(stance) { chart.at(stance).misses == 0 }
  }
}

spec fn are_right_from(piece: Piece, charts: [Chart], first: Int) -> Bool {
  ticks = piece.tune.ticks.size
  first >= 0
    and charts.size == ticks + 1
    and is_finished(piece, charts[ticks])
    and every tick in first..ticks { is_right_chart(piece, tick, charts[tick], charts[tick + 1]) }
}

spec fn follows(piece: Piece, charts: [Chart], route: [Stance]) -> Bool {
  are_right_from(piece, charts, 0)
    and piece.is_walkable(route)
    and every tick in 1..route.size { route[tick] == charts[tick - 1].at(route[tick - 1]).next }
}

// Wherever a route has got to, it goes on to miss at least as many notes as the chart says.
proof fn no_route_beats_the_charts(piece: Piece, charts: [Chart], route: [Stance], tick: Int) {
  require are_right_from(piece, charts, 0) and piece.is_walkable(route) and tick >= 0
  claim if tick < route.size {
    charts[tick].at(route[tick]).misses <= piece.misses_from(tick, route)
  }

  decreases route.size - tick

  if tick < route.size { no_route_beats_the_charts(piece, charts, route, tick + 1) }
}

// A route that follows the charts misses just as many as they say.
proof fn charted_route_is_exact(piece: Piece, charts: [Chart], route: [Stance], tick: Int) {
  require follows(piece, charts, route) and tick >= 0
  claim if tick < route.size {
    charts[tick].at(route[tick]).misses == piece.misses_from(tick, route)
  }

  decreases route.size - tick

  if tick < route.size { charted_route_is_exact(piece, charts, route, tick + 1) }
}
