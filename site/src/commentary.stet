// Says in words who plays a note, or why nobody can.
import ./division
import ./performance { Cue, Performance }
import ./piece { Paces, Piece, Strike }
import ./pitch
import ./tune { ticks_per_beat }

part proofs/commentary

// The walk between a bell that was wanted and another of its ringer's notes.
data Walk { other: Cue, places: Int, ticks: Int }

pub fn about(performance: Performance, cue: Cue) -> Text {
  require performance.cues().has(cue)
  claim never panics except [Paces.allow]

  note = "{pitch.name(cue.pitch)} on beat {tune.beat_name(cue.tick)}"
  if cue.strike is some(strike) {
    hung = performance.piece.rack.places[strike.place]
    spot = if hung.shows_center_to(strike.ringer) { "center" } else { "edge" }
    return "{strike.ringer.title} plays {note}, at the {spot} of the {hung.bell.name()} bell."
  }

  ways = performance.piece.ways_to_sound(cue.pitch)
  reasons =
    ways.map(strike => " {excuse(cue.tick, strike, obstacle(performance, cue.tick, strike))}")
  "{note} is silent.{reasons.join("")}"
}

fn excuse(tick: Int, wanted: Strike, walk: Walk) -> Text {
  aim = if walk.other.tick < tick { "get there from" } else { "go on to" }
  distance = "{walk.places.with_noun("place", "places")} in {beats(walk.ticks)}"
  "To {aim} {pitch.name(walk.other.pitch)}, {wanted.ringer.title} would have to walk {distance}."
}

// The bell must be too far from the ringer's previous note or from their next. Otherwise they could
// have fitted it in, and the performance wouldn't be one that misses the fewest.
fn obstacle(performance: Performance, tick: Int, wanted: Strike) -> Walk {
  proved require division.gives_the_note(performance.piece, wanted, tick)
  proved require performance.piece.strike(tick, performance.route[tick]) is none
  claim never panics except [Paces.allow]

  // The ringer does play the other note, that far away, and has too little time.
  claim performance.cues().has(result.other)
  claim result.other.strike is some(strike)
    and strike.ringer == wanted.ringer
    and result.places == (strike.place - wanted.place).abs()
  claim result.ticks == (result.other.tick - tick).abs()
  claim not performance.piece.paces.have_time(wanted.ringer, result.places, result.ticks)

  cues = performance.cues()
  paces = performance.piece.paces
  previous = cues.last_where(cue => cue.tick < tick and cue.strike?.ringer == wanted.ringer)
  next = cues.first_where(cue => cue.tick > tick and cue.strike?.ringer == wanted.ringer)
  proof something_clashes(performance, cues, tick, wanted)
  prove every cue in cues {
    if is_in_the_way(performance.piece, cue, tick, wanted) {
      is_in_the_way(performance.piece, if cue.tick < tick { previous } else { next }, tick, wanted)
    }
  } by {
    if previous is some(near) {
      nearer_note_clashes_too(performance.piece, cue, near, tick, wanted)
    }

    if next is some(near) {
      nearer_note_clashes_too(performance.piece, cue, near, tick, wanted)
    }
  }

  overlong_walk(previous, wanted.place, tick, paces)
    else overlong_walk(next, wanted.place, tick, paces)
    else panic("the note was in reach")
}

// The walk between a cue's bell and a place, if there's too little time for it.
fn overlong_walk(cue: Cue?, place: Int, tick: Int, paces: Paces) -> Walk? {
  other = try cue
  strike = try other.strike
  (places, ticks) = ((strike.place - place).abs(), (other.tick - tick).abs())
  if paces.allow(strike.ringer, places, ticks) { none } else { Walk { other, places, ticks } }
}

fn beats(ticks: Int) -> Text {
  whole = ticks / ticks_per_beat
  if ticks % ticks_per_beat == 0 { return whole.with_noun("beat", "beats") }
  if whole == 0 { "half a beat" } else { "{whole}½ beats" }
}
