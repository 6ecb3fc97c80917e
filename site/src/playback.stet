// What the puzzle's screen is playing or has stopped at, and the Repeat switch.
import ./chime
import ./performance { Cue, Performance }
import ./recital { Program, Recital }
import ./speaker { Speaker, hush_on_leaving }

type Activity = idle | inspecting(Cue) | playing(Recital)

// It outlasts the tune.
var repeats = false

pub helper playback(performance: Performance, seconds_per_tick: F64) {
  var activity = Activity.idle
  live _hushes = hush_on_leaving()

  live current = if @activity is :playing(recital) { recital } else { none }
  pub live program = @current?.program
  pub live is_repeating = @repeats

  // The note that the playhead has been left on, while nothing is playing.
  pub live inspected = if @activity is :inspecting(cue) { cue } else { none }

  // It's in ticks from the start of the round.
  pub live playhead = match @activity {
    :idle => none
    :inspecting(cue) => some(F64(cue.tick))
    :playing(recital) => some(recital.playhead())
  }

  // The round and the moment that the ringers are acting out, if any.
  pub live stage_round = if @program is some(:preview) { none } else { @current?.round }
  pub live stage_time = if @program is some(:preview) { none } else { @playhead }

  // While a performance is under way with Repeat on, another round always follows.
  tested claim if @program is some(:performance) and @repeats { @current?.round.length is not none }

  pub fn toggle(chosen: Program) {
    was_playing = @program == chosen
    stop()
    if was_playing { return }

    var recital = Recital.begin(chosen, performance, seconds_per_tick)
    recital.set_repeat(@repeats)
    @activity = :playing(recital)
  }

  pub fn set_repeat(is_on: Bool) {
    @repeats = is_on
    var recital = @current else return

    // A round that has begun since the last frame is already under way. But the performance isn't
    // over until its button has stopped saying Stop.
    recital.catch_up()
    recital.set_repeat(is_on)
    @activity = :playing(recital)
  }

  pub fn stop() {
    Speaker.hush()
    @activity = :idle
  }

  // Freezes the performance at one note.
  pub fn inspect(cue: Cue) {
    stop()
    @activity = :inspecting(cue)
    if cue.strike is some(strike) {
      Speaker.ring([chime.of_strike(performance.piece.rack, strike, Speaker.wake())])
    }
  }

  task keep_time {
    run while @current is not none
    restart on @current?.longest_nap()

    loop {
      await next_frame_within(@current?.longest_nap())
      var recital = @current else return
      recital.catch_up()
      @activity = if recital.has_rung_out() { :idle } else { :playing(recital) }
    }
  }
}

// A hidden tab has no frames.
fn next_frame_within(limit: Duration?) {
  time = limit else {
    _ = await Window.next_frame()
    return
  }

  await race(() => { _ = await Window.next_frame() }, () => await sleep(time))
}
