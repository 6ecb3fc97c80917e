// Plays a performance. The sound is handed to the speaker all at once, so that it keeps exact time,
// and the picture follows the speaker's clock, so that it waits whenever the sound is held up.
import ./chime
import ./performance { Cue, Performance }
import ./speaker { Speaker }

// In a preview the whole tune is heard, and the ringers stand still.
pub type Program = performance | preview

// When it began, by the page's clock and by the speaker's.
data Playing { program: Program, since: MonotonicTime, speaker_since: F64 }

const lead_in_seconds = 0.4
const ring_out_seconds = 0.8

pub helper playback(performance: Performance, seconds_per_tick: F64) {
  var playing: Playing? = none

  // How far the tune has got, in ticks.
  pub var playhead: F64? = none
  pub live program = @playing?.program

  // The moment that the ringers are acting out, if any.
  pub live stage_time = if @program is some(:preview) { none } else { @playhead }

  // The note that the playhead has been left on, while nothing is playing.
  pub live inspected =
    performance.cues().first_where(cue => @playing is none and @playhead == F64(cue.tick))

  pub fn toggle(chosen: Program) {
    was_playing = @program == chosen
    stop()
    if was_playing { return }

    Speaker.ring(match chosen {
      :performance => chime.of_performance(performance, seconds_per_tick, lead_in_seconds)
      :preview => chime.of_tune(performance.piece.tune, seconds_per_tick, lead_in_seconds)
    })

    @playing = Playing { program: chosen, since: Clock.monotonic(), speaker_since: Speaker.time() }
  }

  pub fn stop() {
    Speaker.hush()
    (@playing, @playhead) = (none, none)
  }

  // Freezes the performance at one note.
  pub fn inspect(cue: Cue) {
    stop()
    @playhead = F64(cue.tick)
    if cue.strike is some(strike) {
      Speaker.ring([chime.of_strike(performance.piece.rack, strike)])
    }
  }

  task hush_on_leaving {
    _leaving = on_exit(() => Speaker.hush())
    await until false
  }

  task follow_the_clock {
    run while @playing is not none

    loop {
      _ = await Window.next_frame()
      current = @playing else return
      heard = Speaker.time() - current.speaker_since
      passed = F64((Clock.monotonic() - current.since).ms()) / 1000.0

      // Until there's any sound, the picture goes on by itself, since there may never be.
      is_sounding = heard > 0.0
      seconds = (if is_sounding { heard } else { passed }) - lead_in_seconds
      @playhead = seconds / seconds_per_tick
      if seconds > F64(performance.route.size) * seconds_per_tick + ring_out_seconds {
        if not is_sounding { Speaker.hush() }
        (@playing, @playhead) = (none, none)
      }
    }
  }
}
