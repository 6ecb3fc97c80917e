// Finds the route that misses the fewest notes, which also settles who plays each one.
//
// It works back from the end of the tune. For each tick and each stance, it records the best that
// can be done from there on. Then it picks the best stance to begin in, and follows the records.
import ./piece { Piece, Stance }

part proofs/planner

// The best future of a stance: the notes it misses, the steps it takes, and where it goes first.
// `lateness` adds up the ticks of the missed notes.
data Outlook { misses: Int, lateness: Int, steps: Int, next: Stance }

fn Outlook.cost(self) -> (Int, Int, Int) { (@misses, -@lateness, @steps) }

// One tick's outlooks, by Amber's step and then by Jade's.
data Chart { rows: List<List<Outlook>> }

fn Chart.at(self, stance: Stance) -> Outlook { @rows[stance.amber][stance.jade] }

pub fn best_route(piece: Piece) -> List<Stance> {
  claim piece.is_walkable(result)
  claim every other: List<Stance> {
    if piece.is_walkable(other) { piece.misses_from(0, result) <= piece.misses_from(0, other) }
  }

  charts = chart_tune(piece)
  start = best_start(piece, charts[0])
  route = follow(piece, charts, start)
  proof charted_route_is_exact(piece, charts, route, 0)
  prove every other: List<Stance> {
    if piece.is_walkable(other) { piece.misses_from(0, route) <= piece.misses_from(0, other) }
  } by {
    no_route_beats_the_charts(piece, charts, other, 0)
  }

  route
}

// There's a chart for each tick, and one more for after the end, when nothing is left to miss.
fn chart_tune(piece: Piece) -> List<Chart> {
  claim are_right_from(piece, result, 0)

  (size, ticks) = (piece.floor_size(), piece.tune.ticks.size)
  finished = Outlook { misses: 0, lateness: 0, steps: 0, next: Stance { amber: 0, jade: 0 } }
  var charts =
    List.filled(ticks + 1, Chart { rows: List.filled(size, List.filled(size, finished)) })
  for tick in reverse 0..ticks {
    // The charts that are done are right, and the next is made from the earliest of them.
    invariant are_right_from(piece, charts, tick)

    charts[tick] = chart_tick(piece, tick, charts[tick + 1])
  }

  charts
}

fn chart_tick(piece: Piece, tick: Int, later: Chart) -> Chart {
  proved require covers_floor(piece, later) and 0 <= tick < piece.tune.ticks.size
  claim is_right_chart(piece, tick, result, later)

  var rows = List<List<Outlook>>()
  for amber in 0..piece.floor_size() { rows.push(chart_row(piece, tick, amber, later)) }

  Chart { rows }
}

fn chart_row(piece: Piece, tick: Int, amber: Int, later: Chart) -> List<Outlook> {
  proved require covers_floor(piece, later) and 0 <= tick < piece.tune.ticks.size
  proved require 0 <= amber < piece.floor_size()
  claim is_right_row(piece, tick, amber, result, later)

  var row = List<Outlook>()
  for jade in 0..piece.floor_size() {
    row.push(best_outlook(piece, tick, Stance { amber, jade }, later))
  }

  row
}

fn best_outlook(piece: Piece, tick: Int, stance: Stance, later: Chart) -> Outlook {
  proved require covers_floor(piece, later) and piece.is_on_floor(stance)

  next = best_move(piece, stance, later)
  (missed, rest) = (piece.misses_at(tick, stance), later.at(next))
  Outlook {
    misses: missed + rest.misses,
    lateness: missed * tick + rest.lateness,
    steps: steps_between(stance, next) + rest.steps,
    next,
  }
}

fn best_move(piece: Piece, from: Stance, later: Chart) -> Stance {
  proved require covers_floor(piece, later) and piece.is_on_floor(from)
  claim is_best_move(piece, from, result, later)

  (amber_first, amber_end) = reach(from.amber, piece.paces.amber, piece.floor_size())
  (jade_first, jade_end) = reach(from.jade, piece.paces.jade, piece.floor_size())
  var best = from
  for amber in amber_first..amber_end {
    for jade in jade_first..jade_end {
      invariant is_best_so_far(piece, from, best, later, amber, jade)

      if is_better(from, Stance { amber, jade }, best, later) { best = Stance { amber, jade } }
    }
  }

  best
}

// The first step that a ringer can get to in a tick, and the one after the last.
fn reach(step: Int, pace: Int, floor_size: Int) -> (Int, Int) {
  (max(step - pace, 0), min(step + pace + 1, floor_size))
}

// Misses matter most. Among equals they come as late as they can on average, so that a tune seldom
// opens with a silence. After that, the ringers walk as little as they can, and set off early.
fn is_better(from: Stance, to: Stance, rival: Stance, later: Chart) -> Bool {
  (ours, theirs) = (later.at(to), later.at(rival))
  if ours.misses != theirs.misses { return ours.misses < theirs.misses }
  if ours.lateness != theirs.lateness { return ours.lateness > theirs.lateness }
  (our_move, their_move) = (steps_between(from, to), steps_between(from, rival))
  (our_move + ours.steps, ours.steps) < (their_move + theirs.steps, theirs.steps)
}

fn steps_between(from: Stance, to: Stance) -> Int {
  (to.amber - from.amber).abs() + (to.jade - from.jade).abs()
}

// Before the tune begins there's time to go anywhere, so getting there doesn't count as walking.
fn best_start(piece: Piece, first: Chart) -> Stance {
  proved require covers_floor(piece, first)
  claim piece.is_on_floor(result)
  claim every other: Stance {
    if piece.is_on_floor(other) { first.at(result).misses <= first.at(other).misses }
  }

  var best = Stance { amber: 0, jade: 0 }
  for amber in 0..piece.floor_size() {
    for jade in 0..piece.floor_size() {
      stance = Stance { amber, jade }
      if first.at(stance).cost() < first.at(best).cost() { best = stance }
    }
  }

  best
}

fn follow(piece: Piece, charts: [Chart], start: Stance) -> List<Stance> {
  proved require are_right_from(piece, charts, 0) and piece.is_on_floor(start)
  claim piece.is_walkable(result) and follows(piece, charts, result)
  claim result.is_empty() or result[0] == start

  var route = List<Stance>(), stance = start
  for tick in 0..piece.tune.ticks.size {
    invariant route.size == tick and piece.is_on_floor(stance)
    invariant every earlier in route { piece.is_on_floor(earlier) }
    invariant every at in 1..tick { route[at] == charts[at - 1].at(route[at - 1]).next }
    invariant if tick == 0 {
      stance == start
    } else {
      route[0] == start and stance == charts[tick - 1].at(route[tick - 1]).next
    }

    route.push(stance)
    stance = charts[tick].at(stance).next
  }

  route
}
