// What's to be heard, and when. speaker.stet turns it into sound.
import ./performance { Performance }
import ./piece { Strike }
import ./pitch { Pitch }
import ./rack { Rack }
import ./tune { Tune }

// One stroke of a bell. Times are in seconds from now, and `pan` goes from -1 on the left to 1.
pub data Chime {
  pitch: Pitch,
  start: F64 = 0.0,
  damped_at: F64? = none,
  is_center: Bool = true,
  pan: F64 = 0.0,
}

const stereo_width = 0.9

pub fn of_strike(rack: Rack, strike: Strike, start: F64 = 0.0) -> Chime {
  claim result.pitch == rack.places[strike.place].facing(strike.ringer)

  hung = rack.places[strike.place]
  across = (F64(strike.place) + 0.5) / F64(rack.places.size)
  Chime {
    pitch: hung.facing(strike.ringer),
    start,
    is_center: hung.shows_center_to(strike.ringer),
    pan: (across - 0.5) * stereo_width,
  }
}

// Each bell is damped at the next missed note, or its ringing would cover the silence.
pub fn of_performance(performance: Performance, seconds_per_tick: F64, start: F64) -> List<Chime> {
  var chimes = List<Chime>(), next_silence: F64? = none
  for cue in performance.cues().reversed() {
    time = start + F64(cue.tick) * seconds_per_tick
    if cue.strike is some(strike) {
      chime = of_strike(performance.piece.rack, strike, start: time)
      chimes.push(Chime { ..chime, damped_at: next_silence })
    } else {
      next_silence = time
    }
  }

  chimes.reversed()
}

// The tune as it's meant to go, with every note.
pub fn of_tune(tune: Tune, seconds_per_tick: F64, start: F64) -> List<Chime> {
  tune.notes()
    .map(note => Chime { pitch: note.pitch, start: start + F64(note.tick) * seconds_per_tick })
}
