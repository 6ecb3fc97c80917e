// Plays a performance. The sound is handed to the speaker all at once, so that it keeps exact time,
// and the picture follows a timekeeper, which says when sound that's late has to be handed afresh.
import ./chime
import ./performance { Cue, Performance }
import ./speaker { Speaker }
import ./timekeeper { Timekeeper }

// In a preview the whole tune is heard, and the ringers stand still.
pub type Program = performance | preview

// It has when its button was pressed, by the page's clock and by the speaker's.
data Playing { program: Program, since: MonotonicTime, speaker_since: F64, keeper: Timekeeper }

const lead_in_seconds = 0.4
const ring_out_seconds = 0.8

pub helper playback(performance: Performance, seconds_per_tick: F64) {
  var playing: Playing? = none

  // How far the tune has got, in ticks.
  pub var playhead: F64? = none
  pub live program = @playing?.program

  // The moment that the ringers are acting out, if any.
  pub live stage_time = if @program is some(:preview) { none } else { @playhead }

  // The note that the playhead has been left on, while nothing is playing.
  pub live inspected =
    performance.cues().first_where(cue => @playing is none and @playhead == F64(cue.tick))

  pub fn toggle(chosen: Program) {
    was_playing = @program == chosen
    stop()
    if was_playing { return }

    ring_from(chosen, 0s)
    @playing = Playing {
      program: chosen,
      since: Clock.monotonic(),
      speaker_since: Speaker.time(),
      keeper: Timekeeper(),
    }
  }

  pub fn stop() {
    Speaker.hush()
    (@playing, @playhead) = (none, none)
  }

  // Freezes the performance at one note.
  pub fn inspect(cue: Cue) {
    stop()
    @playhead = F64(cue.tick)
    if cue.strike is some(strike) {
      Speaker.ring([chime.of_strike(performance.piece.rack, strike)])
    }
  }

  task hush_on_leaving {
    _leaving = on_exit(() => Speaker.hush())
    await until false
  }

  task follow_the_clock {
    run while @playing is not none

    loop {
      _ = await Window.next_frame()
      keep_time()
    }
  }

  // A hidden tab has no frames, but its sound can still be late.
  task listen_for_the_sound {
    run while @playing?.keeper.phase is some(:waiting | :alone)

    loop {
      await sleep(50ms)
      keep_time()
    }
  }

  fn keep_time() {
    var current = @playing else return
    heard = Duration.from_float_seconds(Speaker.time() - current.speaker_since)
      else panic("the speaker's time isn't a number")
    match current.keeper.advance(Clock.monotonic() - current.since, heard) {
      some(:give_up) => Speaker.hush()
      some(:join_in) => ring_from(current.program, current.keeper.elapsed)
      none => {}
    }

    seconds = current.keeper.elapsed.float_seconds() - lead_in_seconds
    if seconds > F64(performance.route.size) * seconds_per_tick + ring_out_seconds {
      (@playing, @playhead) = (none, none)
    } else {
      (@playing, @playhead) = (current, seconds / seconds_per_tick)
    }
  }

  // Hands the speaker the notes that the ringers haven't yet passed.
  fn ring_from(chosen: Program, elapsed: Duration) {
    start = lead_in_seconds - elapsed.float_seconds()
    chimes = match chosen {
      :performance => chime.of_performance(performance, seconds_per_tick, start)
      :preview => chime.of_tune(performance.piece.tune, seconds_per_tick, start)
    }

    Speaker.ring(chimes.filter(it => it.start >= 0.0))
  }
}
