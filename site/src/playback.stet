// Plays a performance. The sound is handed to the speaker ahead of time, a whole round at once, so
// that it keeps exact time. The picture follows a timekeeper, which says when sound that's late has
// to be handed afresh.
import ./chime { Chime }
import ./performance { Cue, Performance }
import ./round { Round }
import ./speaker { Speaker }
import ./timekeeper { Timekeeper }

// In a preview the whole tune is heard, and the ringers stand still.
pub type Program = performance | preview

// It has when its button was pressed, by the page's clock and by the speaker's.
data Playing { program: Program, since: MonotonicTime, speaker_since: F64, keeper: Timekeeper }

const lead_in_seconds = 0.4
const ring_out_seconds = 0.8

// The speaker is kept this many notes ahead, which is at least 15 seconds. After half a minute of
// quiet, a hidden tab's timers can be a minute late. But a tune with such a gap has so few notes
// that these last longer than that.
const notes_ahead = 100

// It outlasts the tune.
var repeats = false

pub helper playback(performance: Performance, seconds_per_tick: F64) {
  var playing: Playing? = none

  // The round that's under way, and the first that the speaker hasn't been given.
  var under_way: Round? = none
  var unrung: Round? = none

  // How far the round has got, in ticks.
  pub var playhead: F64? = none
  pub live program = @playing?.program
  pub live is_repeating = @repeats

  // The round and the moment that the ringers are acting out, if any.
  pub live stage_round = if @program is some(:preview) { none } else { @under_way }
  pub live stage_time = if @program is some(:preview) { none } else { @playhead }

  // The note that the playhead has been left on, while nothing is playing.
  pub live inspected =
    performance.cues().first_where(cue => @playing is none and @playhead == F64(cue.tick))

  // How long it takes to strike `notes_ahead` notes.
  live ticks_ahead = F64(notes_ahead * performance.route.size)
    / F64(max(performance.cues().size - performance.misses(), 1))

  // While a performance is under way with Repeat on, another round always follows.
  tested claim if @program is some(:performance) and @repeats { @under_way?.length is not none }

  pub fn toggle(chosen: Program) {
    was_playing = @program == chosen
    stop()
    if was_playing { return }

    speaker_since = Speaker.wake()
    @playing = Playing {
      program: chosen,
      since: Clock.monotonic(),
      speaker_since,
      keeper: Timekeeper(),
    }

    @under_way = Round(performance)
    @unrung = @under_way
    ring_ahead()
    follow_the_switch()
  }

  pub fn set_repeat(is_on: Bool) {
    // A round that has begun since the last frame is already under way. But the performance isn't
    // over until its button has stopped saying Stop.
    catch_up()
    @repeats = is_on
    follow_the_switch()
  }

  fn follow_the_switch() {
    current = @playing else return
    var round = @under_way else return
    if current.program == :preview or (round.length is not none) == @repeats { return }

    passed = ticks_played(current).floor().to_int() else panic("the time isn't a number")
    coming = passed + 1 - round.start
    if @repeats {
      round.go_on(coming)
    } else {
      round.finish(coming)

      // This is safely after the start of this round, and before that of the next.
      if speaker_time(current, round.start + 1) is some(time) { Speaker.drop_rounds(time) }
    }

    (@under_way, @unrung) = (round, round.next())
    ring_ahead()
  }

  pub fn stop() {
    Speaker.hush()
    end()
  }

  fn end() {
    (@playing, @playhead, @under_way, @unrung) = (none, none, none, none)
  }

  // Freezes the performance at one note.
  pub fn inspect(cue: Cue) {
    stop()
    @playhead = F64(cue.tick)
    if cue.strike is some(strike) {
      Speaker.ring([chime.of_strike(performance.piece.rack, strike, Speaker.wake())])
    }
  }

  task hush_on_leaving {
    _leaving = on_exit(() => Speaker.hush())
    await until false
  }

  task follow_the_clock {
    run while @playing is not none

    loop {
      _ = await Window.next_frame()
      keep_time()
    }
  }

  // A hidden tab has no frames, but its sound can still be late.
  task listen_for_the_sound {
    run while @playing?.keeper.phase is some(:waiting | :alone)

    loop {
      await sleep(50ms)
      keep_time()
    }
  }

  // Without frames, the speaker would also run out of rounds.
  task keep_the_rounds_coming {
    run while @under_way?.length is not none

    loop {
      await sleep(1s)
      keep_time()
    }
  }

  fn keep_time() {
    catch_up()
    (some(round), some(into_round)) = (@under_way, @playhead) else return
    overtime = (into_round - F64(performance.route.size)) * seconds_per_tick
    if round.length is none and overtime > ring_out_seconds { end() }
  }

  fn catch_up() {
    var current = @playing else return
    heard = Duration.from_float_seconds(Speaker.time() - current.speaker_since)
      else panic("the speaker's time isn't a number")
    signal = current.keeper.advance(Clock.monotonic() - current.since, heard)

    var round = @under_way else panic("a performance always has a round under way")
    ticks = ticks_played(current)
    while round.length is some(length) and ticks >= F64(round.start + length) {
      round = round.next() else panic("a round with a length has another after it")
      @under_way = round
    }

    (@playing, @playhead) = (current, ticks - F64(round.start))
    match signal {
      some(:give_up) => Speaker.hush()
      some(:join_in) => @unrung = round
      none => {}
    }

    ring_ahead()
  }

  // Hands the speaker the rounds that are nearly due, but no note that the ringers have passed.
  fn ring_ahead() {
    (some(current), some(round)) = (@playing, @under_way) else return
    origin = speaker_time(current, 0) else return
    ticks = ticks_played(current)
    now = origin + ticks * seconds_per_tick
    while @unrung is some(due) and F64(due.start) < ticks + @ticks_ahead {
      start = origin + F64(due.start) * seconds_per_tick
      chimes = chimes_of(current.program, start)
      if due.start > round.start {
        Speaker.add_round(start, chimes, chime.first_miss(performance, seconds_per_tick, start))
      } else if due.start == round.start {
        Speaker.add_round(start, chimes.filter(it => it.start >= now), none)
      }

      @unrung = due.next()
    }
  }

  // This counts from the start of the first round, so that no error can build up.
  fn ticks_played(current: Playing) -> F64 {
    (current.keeper.elapsed.float_seconds() - lead_in_seconds) / seconds_per_tick
  }

  // When a tick is due by the speaker's clock, unless the ringers are going on without it.
  fn speaker_time(current: Playing, tick: Int) -> F64? {
    head_start = match current.keeper.phase {
      :waiting => 0s
      :alone => return none
      :with_sound(ahead) => ahead
    }

    current.speaker_since
      - head_start.float_seconds()
      + lead_in_seconds
      + F64(tick) * seconds_per_tick
  }

  fn chimes_of(chosen: Program, start: F64) -> List<Chime> {
    match chosen {
      :performance => chime.of_performance(performance, seconds_per_tick, start)
      :preview => chime.of_tune(performance.piece.tune, seconds_per_tick, start)
    }
  }
}
