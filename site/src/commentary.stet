// Says in words who plays a note, or why nobody can.
import ./performance { Cue, Performance }
import ./piece { Paces, Strike }
import ./pitch
import ./tune { ticks_per_beat }

pub fn about(performance: Performance, cue: Cue) -> Text {
  note = "{pitch.name(cue.pitch)} on beat {tune.beat_name(cue.tick)}"
  if cue.strike is some(strike) {
    hung = performance.piece.rack.places[strike.place]
    spot = if hung.shows_center_to(strike.ringer) { "center" } else { "edge" }
    return "{strike.ringer.title} plays {note}, at the {spot} of the {hung.bell.name()} bell."
  }

  ways = performance.piece.ways_to_sound(cue.pitch)
  reasons = ways.map(strike => " {obstacle(performance, cue.tick, strike)}")
  "{note} is silent.{reasons.join("")}"
}

// The bell must be too far from the ringer's previous note or from their next. Otherwise they could
// have fitted it in, and the performance wouldn't be one that misses the fewest.
fn obstacle(performance: Performance, tick: Int, wanted: Strike) -> Text {
  who = wanted.ringer.title
  own = performance.cues().filter(cue => cue.strike?.ringer == wanted.ringer)
  paces = performance.piece.paces
  if own.last_where(cue => cue.tick < tick) is some(previous)
      and overlong_walk(previous, wanted.place, tick, paces) is some(walk) {
    return "To get there from {pitch.name(previous.pitch)}, {who} would have to walk {walk}."
  }

  next = own.first_where(cue => cue.tick > tick) else panic("the note was in reach")
  walk = overlong_walk(next, wanted.place, tick, paces) else panic("the note was in reach")
  "To go on to {pitch.name(next.pitch)}, {who} would have to walk {walk}."
}

// Describes the walk between a cue's bell and a place, if there's too little time for it.
fn overlong_walk(cue: Cue, place: Int, tick: Int, paces: Paces) -> Text? {
  strike = try cue.strike
  (places, ticks) = ((strike.place - place).abs(), (cue.tick - tick).abs())
  if paces.allow(strike.ringer, places, ticks) { return none }
  "{places.with_noun("place", "places")} in {beats(ticks)}"
}

fn beats(ticks: Int) -> Text {
  whole = ticks / ticks_per_beat
  if ticks % ticks_per_beat == 0 { return whole.with_noun("beat", "beats") }
  if whole == 0 { "half a beat" } else { "{whole}½ beats" }
}
