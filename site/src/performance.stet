// A piece as the ringers will play it. Everything that the page shows or sounds is read from here.
import ./division
import ./piece { Piece, Stance, Strike }
import ./pitch { Pitch }
import ./planner

// A note of the tune, and who strikes it. Without a strike, it's silent.
pub data Cue { key tick: Int, pitch: Pitch, length: Int, strike: Strike? }

pub type Performance { pub readonly piece: Piece, pub readonly route: List<Stance> }
  // Nobody walks too fast, and no other way of walking would miss fewer notes.
  claim @piece.is_walkable(@route)
  claim every other: List<Stance> {
    if @piece.is_walkable(other) {
      @piece.misses_from(0, @route) <= @piece.misses_from(0, other)
    }
  }

pub fn Performance.new(piece: Piece) -> Performance {
  claim result.piece == piece

  Performance { piece, route: planner.best_route(piece) }
}

pub fn Performance.cues(self) -> List<Cue> {
  // Each note has exactly one cue, in order, and lasts until the next.
  claim result.map(cue => cue.tick) == @piece.tune.due_ticks()
  claim every later in 0..result.size {
    every earlier in 0..later { result[earlier].tick < result[later].tick }
  }

  claim every index, cue in result {
    cue.tick + cue.length == (result.get(index + 1)?.tick else @piece.tune.ticks.size)
  }

  // Each ringer has time to get from any of their notes to any other.
  claim every one in result {
    every other in result {
      not division.clash(@piece, one.strike, one.tick, other.strike, other.tick)
    }
  }

  // No wrong note ever sounds, and no note is silent while a ringer stands at it.
  claim every cue in result {
    0 <= cue.tick < @route.size and @piece.tune.ticks[cue.tick] == cue.pitch and match cue.strike {
      some(strike) => @piece.is_fair(strike, cue.tick, @route[cue.tick])
      none => every strike: Strike { not @piece.is_fair(strike, cue.tick, @route[cue.tick]) }
    }
  }

  proof division.route_gives_a_division(@piece, @route)
  @piece.tune.notes().map(note => {
    strike = @piece.strike(note.tick, @route[note.tick])
    Cue { tick: note.tick, pitch: note.pitch, length: note.length, strike }
  })
}

pub fn Performance.misses(self) -> Int {
  claim result == @piece.misses_from(0, @route)
  claim result == @cues().count(cue => cue.strike is none)

  // No other division of the notes misses fewer.
  claim every other: List<Strike?> {
    if division.is_playable(@piece, other) { result <= division.notes_left_out(@piece, other) }
  } by {
    division.division_has_a_route(@piece, other)
  }

  var misses = 0
  for tick, stance in reverse @route { misses += @piece.misses_at(tick, stance) }

  proof piece.misses_are_unstruck_notes(@piece, @route, 0)
  prove @cues().count(cue => cue.strike is none)
    == @cues().map(cue => cue.tick).count(tick => @piece.strike(tick, @route[tick]) is none)
  misses
}
