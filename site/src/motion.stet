// How the ringers and the bells look at a moment of a performance. Times are in ticks.
import math { tau }
import ./performance { Cue }
import ./pitch { Pitch }
import ./rack { Ringer }

const swing_ticks = 0.7
const ringing_ticks = 4.0
const widest_sway_degrees = 5.0

// `strength` falls from 1 as the bell is struck, to 0 when it's still again.
pub data Ringing { ringer: Ringer, strength: F64 }

pub fn Ringing.sway(self) -> F64 {
  (@strength * 2.0 * tau).sin() * @strength * widest_sway_degrees
}

pub fn ringing(cues: [Cue], place: Int, time: F64?) -> Ringing? {
  now = try time
  cue = try cues.last_where(cue => F64(cue.tick) <= now and cue.strike?.place == place)
  strength = 1.0 - (now - F64(cue.tick)) / ringing_ticks
  if strength > 0.0 { Ringing { ringer: try cue.strike?.ringer, strength } } else { none }
}

// How far a ringer's mallet has swung, from 0 at rest to 1 on the bell.
pub fn swing(cues: [Cue], ringer: Ringer, time: F64?) -> F64 {
  now = time else return 0.0
  strokes = cues.filter(cue => cue.strike?.ringer == ringer)
  nearest = strokes.map(cue => (F64(cue.tick) - now).abs()).min() else return 0.0
  max(1.0 - nearest / swing_ticks, 0.0).pow(2.0)
}

// The note that should be sounding now, if it was missed.
pub fn missed_note(cues: [Cue], time: F64?) -> Pitch? {
  now = try time
  cue = try cues.last_where(cue => F64(cue.tick) <= now)
  if cue.strike is none { cue.pitch } else { none }
}
