// The rules of ringing: how far a ringer may walk, and which notes they can strike.
import ./pitch { Pitch }
import ./rack { Rack, Ringer }
import ./tune { Tune, ticks_per_beat }

// Distance is counted in steps. A place has as many of them as a beat has ticks, so a pace in
// places per beat is also one in steps per tick. A ringer who's between two bells can't strike.
pub const steps_per_place = ticks_per_beat

// How many places a ringer may move in a beat.
pub type Pace = Int where it >= 1

pub data Paces { amber: Pace, jade: Pace }

pub fn Paces.of(self, ringer: Ringer) -> Pace {
  if ringer == :amber { @amber } else { @jade }
}

// The places are at most the pace times the beats, multiplied out to keep to whole numbers.
// division.stet proves that routes allow the same walks between bells as this does.
pub spec fn Paces.have_time(self, ringer: Ringer, places: Int, ticks: Int) -> Bool {
  places * ticks_per_beat <= @of(ringer) * ticks
}

pub fn Paces.allow(self, ringer: Ringer, places: Int, ticks: Int) -> Bool {
  claim result == @have_time(ringer, places, ticks)

  places * steps_per_place <= @of(ringer) * ticks
}

// Where the ringers stand, in steps from the leftmost bell.
pub data Stance { amber: Int, jade: Int }

pub fn Stance.of(self, ringer: Ringer) -> Int {
  if ringer == :amber { @amber } else { @jade }
}

pub data Strike { ringer: Ringer, place: Int }

// A tune, with the rack and the ringers that have to play it.
pub data Piece { rack: Rack, tune: Tune, paces: Paces }

// How many different steps a ringer can stand on.
pub fn Piece.floor_size(self) -> Int {
  claim every place in 0..@rack.places.size { place * steps_per_place < result }

  (@rack.places.size - 1) * steps_per_place + 1
}

pub spec fn Piece.is_on_floor(self, stance: Stance) -> Bool {
  0 <= stance.amber < @floor_size() and 0 <= stance.jade < @floor_size()
}

pub spec fn Piece.is_within_a_tick(self, from: Stance, to: Stance) -> Bool {
  (to.amber - from.amber).abs() <= @paces.amber and (to.jade - from.jade).abs() <= @paces.jade
}

// A route has a stance for each tick of the tune. It may begin anywhere.
pub spec fn Piece.is_walkable(self, route: [Stance]) -> Bool {
  route.size == @tune.ticks.size
    and (every stance in route { @is_on_floor(stance) })
    and (every tick in 1..route.size { @is_within_a_tick(route[tick - 1], route[tick]) })
}

// Between any two moments, the places that a ringer has moved are at most their pace times the
// beats that have passed. Both sides are multiplied out, to keep to whole numbers.
pub proof fn nobody_hurries(piece: Piece, route: [Stance], ringer: Ringer, from: Int, to: Int) {
  require piece.is_walkable(route) and 0 <= from <= to < route.size
  claim (route[to].of(ringer) - route[from].of(ringer)).abs() * ticks_per_beat
    <= piece.paces.of(ringer) * (to - from) * steps_per_place

  if from < to { nobody_hurries(piece, route, ringer, from, to - 1) }
}

// The ringer is right at the bell, and the note that faces them is the one that's due.
pub spec fn Piece.is_fair(self, strike: Strike, tick: Int, stance: Stance) -> Bool {
  0 <= tick < @tune.ticks.size
    and 0 <= strike.place < @rack.places.size
    and stance.of(strike.ringer) == strike.place * steps_per_place
    and @tune.ticks[tick] == @rack.places[strike.place].facing(strike.ringer)
}

// Who strikes the note that's due, if either can. When both can, it's Amber's.
pub fn Piece.strike(self, tick: Int, stance: Stance) -> Strike? {
  claim if result is some(strike) { @is_fair(strike, tick, stance) }
  claim if result is none {
    every strike: Strike { not @is_fair(strike, tick, stance) }
  }

  @strike_by(:amber, tick, stance.amber) else @strike_by(:jade, tick, stance.jade)
}

fn Piece.strike_by(self, ringer: Ringer, tick: Int, step: Int) -> Strike? {
  if step % steps_per_place != 0 { return none }
  place = step / steps_per_place
  (hung, due) = (try @rack.places.get(place), try @tune.ticks.get(tick))
  if due == hung.facing(ringer) { Strike { ringer, place } } else { none }
}

pub spec fn Piece.sounds(self, strike: Strike, note: Pitch) -> Bool {
  0 <= strike.place < @rack.places.size and @rack.places[strike.place].facing(strike.ringer) == note
}

// Every strike that would give this note, from left to right.
pub fn Piece.ways_to_sound(self, note: Pitch) -> List<Strike> {
  claim every strike: Strike { result.has(strike) == @sounds(strike, note) }

  var strikes = List<Strike>()
  for place, hung in @rack.places {
    invariant every strike: Strike {
      strikes.has(strike) == (strike.place < place and @sounds(strike, note))
    }

    for ringer in Ringer.all {
      if hung.facing(ringer) == note { strikes.push(Strike { ringer, place }) }
    }
  }

  strikes
}

// This is 1 if a note is due and nobody can strike it, and otherwise 0.
pub fn Piece.misses_at(self, tick: Int, stance: Stance) -> Int {
  spec is_due = 0 <= tick < @tune.ticks.size and @tune.ticks[tick] is not none
  spec is_in_reach = any strike: Strike { @is_fair(strike, tick, stance) }
  claim result == if is_due and not is_in_reach { 1 } else { 0 }

  if @tune.ticks.get(tick) is some(some(_)) and @strike(tick, stance) is none { 1 } else { 0 }
}

// How many notes a route misses, from this tick to its end.
pub spec fn Piece.misses_from(self, tick: Int, route: [Stance]) -> Int {
  decreases route.size - tick

  if not (0 <= tick < route.size) { return 0 }
  @misses_at(tick, route[tick]) + @misses_from(tick + 1, route)
}

// That's the number of the tune's notes that nobody strikes.
pub proof fn misses_are_unstruck_notes(piece: Piece, route: [Stance], from: Int) {
  require route.size == piece.tune.ticks.size and 0 <= from <= route.size
  claim piece.misses_from(from, route)
    == range_list(from, route.size)
      .filter(tick => piece.tune.is_due(tick))
      .count(tick => piece.strike(tick, route[tick]) is none)

  decreases route.size - from

  if from < route.size { misses_are_unstruck_notes(piece, route, from + 1) }
}
