// What's to be heard, and when. speaker.stet turns it into sound.
import ./performance { Cue, Performance }
import ./piece { Strike }
import ./pitch { Pitch }
import ./rack { Rack }
import ./tune { Tune }

// One stroke of a bell. Times are in seconds by the speaker's clock, and `pan` goes from -1 on the
// left to 1.
pub data Chime {
  pitch: Pitch,
  start: F64,
  damped_at: F64? = none,
  is_center: Bool = true,
  pan: F64 = 0.0,
}

const stereo_width = 0.9

pub fn of_strike(rack: Rack, strike: Strike, start: F64) -> Chime {
  claim result.pitch == rack.places[strike.place].facing(strike.ringer)
  claim result.is_center == (result.pitch == rack.places[strike.place].bell.center)
  claim identical(result.start, start) and result.damped_at is none

  hung = rack.places[strike.place]
  across = (F64(strike.place) + 0.5) / F64(rack.places.size)
  Chime {
    pitch: hung.facing(strike.ringer),
    start,
    is_center: hung.shows_center_to(strike.ringer),
    pan: (across - 0.5) * stereo_width,
  }
}

spec fn time_of(tick: Int, seconds_per_tick: F64, start: F64) -> F64 {
  start + F64(tick) * seconds_per_tick
}

spec fn first_silence(cues: [Cue], seconds_per_tick: F64, start: F64) -> F64? {
  missed = try cues.first_where(cue => cue.strike is none)
  time_of(missed.tick, seconds_per_tick, start)
}

// The chime has the cue's pitch and time, and rings until the first later note that's missed.
spec fn is_heard_as(
  cue: Cue,
  chime: Chime,
  cues: [Cue],
  seconds_per_tick: F64,
  start: F64,
) -> Bool {
  later = cues.filter(other => other.tick > cue.tick)
  chime.pitch == cue.pitch
    and identical(chime.start, time_of(cue.tick, seconds_per_tick, start))
    and identical(chime.damped_at, first_silence(later, seconds_per_tick, start))
}

// Each bell is damped at the next missed note, or its ringing would cover the silence.
pub fn of_performance(performance: Performance, seconds_per_tick: F64, start: F64) -> List<Chime> {
  // Each note that's struck is heard once, and nothing else is.
  spec struck = performance.cues().filter(cue => cue.strike is not none)
  claim result.size == struck.size
  claim every index, cue in struck {
    is_heard_as(cue, result[index], performance.cues(), seconds_per_tick, start)
  }

  cues = performance.cues()
  var chimes = List<Chime>(), next_silence: F64? = none
  for index, cue in reverse cues {
    invariant chimes.size == cues[index..].filter(it => it.strike is not none).size
    invariant every at, it in cues[index..].filter(it => it.strike is not none) {
      is_heard_as(it, chimes[chimes.size - 1 - at], cues, seconds_per_tick, start)
    }

    invariant identical(next_silence, first_silence(cues[index..], seconds_per_tick, start))

    time = start + F64(cue.tick) * seconds_per_tick
    if cue.strike is some(strike) {
      chime = of_strike(performance.piece.rack, strike, time)
      chimes.push(Chime { ..chime, damped_at: next_silence })
      prove identical(cues.filter(other => other.tick > cue.tick), cues[index + 1..])
    } else {
      next_silence = time
    }
  }

  chimes.reversed()
}

// When the first note is missed, which is when the round before has to be damped.
pub fn first_miss(performance: Performance, seconds_per_tick: F64, start: F64) -> F64? {
  claim identical(result, first_silence(performance.cues(), seconds_per_tick, start))

  missed = try performance.cues().first_where(cue => cue.strike is none)
  start + F64(missed.tick) * seconds_per_tick
}

// The tune as it's meant to go, with every note.
pub fn of_tune(tune: Tune, seconds_per_tick: F64, start: F64) -> List<Chime> {
  claim result.size == tune.notes().size
  claim every index, note in tune.notes() {
    result[index].pitch == note.pitch
      and identical(result[index].start, time_of(note.tick, seconds_per_tick, start))
      and result[index].damped_at is none
  }

  tune.notes()
    .map(note => Chime { pitch: note.pitch, start: start + F64(note.tick) * seconds_per_tick })
}
