// One performance or preview, from the press of its button until it has rung out. The sound is
// handed to the speaker ahead of time, a whole round at once, so that it keeps exact time. The
// picture follows a timekeeper, which says when sound that's late has to be handed afresh.
import ./chime { Chime }
import ./performance { Performance }
import ./round { Round }
import ./speaker { Speaker }
import ./timekeeper { Timekeeper }

// In a preview the whole tune is heard, and the ringers stand still.
pub type Program = performance | preview

const lead_in_seconds = 0.4
const ring_out_seconds = 0.8

// The speaker is kept this many notes ahead, which is at least 15 seconds. After half a minute of
// quiet, a hidden tab's timers can be a minute late. But a tune with such a gap has so few notes
// that these last longer than that.
const notes_ahead = 100

pub type Recital {
  pub readonly program: Program,
  seconds_per_tick: F64,
  // How long it takes to strike `notes_ahead` notes.
  ticks_ahead: F64,
  // When its button was pressed, by the speaker's clock and by the page's.
  speaker_since: F64,
  since: MonotonicTime,
  keeper: Timekeeper,
  // The round that's under way, and the first that the speaker hasn't been given.
  pub readonly round: Round,
  unrung: Round?,
}

pub fn Recital.begin(program: Program, performance: Performance, seconds_per_tick: F64) -> Recital {
  first = Round(performance)
  struck = performance.cues().size - performance.misses()
  var recital = Recital {
    program,
    seconds_per_tick,
    ticks_ahead: F64(notes_ahead * performance.route.size) / F64(max(struck, 1)),
    speaker_since: Speaker.wake(),
    since: Clock.monotonic(),
    keeper: Timekeeper(),
    round: first,
    unrung: first,
  }

  recital.ring_ahead()
  recital
}

// How far the round has got, in ticks.
pub fn Recital.playhead(self) -> F64 { @ticks_played() - F64(@round.start) }

pub fn Recital.goes_on(self) -> Bool { @round.length is not none }

pub fn Recital.has_rung_out(self) -> Bool {
  overtime = (@playhead() - F64(@round.performance.route.size)) * @seconds_per_tick
  not @goes_on() and overtime > ring_out_seconds
}

// How often it has to catch up even if nothing is drawn, so that late sound can join in, and the
// speaker doesn't run out of rounds.
pub fn Recital.longest_nap(self) -> Duration? {
  if @keeper.phase is :waiting | :alone { 50ms } else if @goes_on() { 1s } else { none }
}

pub fn Recital.catch_up(edit self) {
  heard = Duration.from_float_seconds(Speaker.time() - @speaker_since)
    else panic("the speaker's time isn't a number")
  signal = @keeper.advance(Clock.monotonic() - @since, heard)
  while @round.length is some(length) and @ticks_played() >= F64(@round.start + length) {
    @round = @round.next() else panic("a round with a length has another after it")
  }

  match signal {
    some(:give_up) => Speaker.hush()
    some(:join_in) => @unrung = @round
    none => {}
  }

  @ring_ahead()
}

// A preview plays once, whatever the switch says.
pub fn Recital.set_repeat(edit self, is_on: Bool) {
  if @program == :preview or @goes_on() == is_on { return }

  passed = @ticks_played().floor().to_int() else panic("the time isn't a number")
  coming = passed + 1 - @round.start
  if is_on {
    @round.go_on(coming)
  } else {
    @round.finish(coming)

    // This is safely after the start of this round, and before that of the next.
    if @speaker_time(@round.start + 1) is some(time) { Speaker.drop_rounds(time) }
  }

  @unrung = @round.next()
  @ring_ahead()
}

// Hands the speaker the rounds that are nearly due, but no note that the ringers have passed.
fn Recital.ring_ahead(edit self) {
  origin = @speaker_time(0) else return
  ticks = @ticks_played()
  now = origin + ticks * @seconds_per_tick
  while @unrung is some(due) and F64(due.start) < ticks + @ticks_ahead {
    start = origin + F64(due.start) * @seconds_per_tick
    chimes = @chimes_from(start)
    if due.start > @round.start {
      Speaker.add_round(start, chimes, chime.first_miss(due.performance, @seconds_per_tick, start))
    } else if due.start == @round.start {
      Speaker.add_round(start, chimes.filter(it => it.start >= now), none)
    }

    @unrung = due.next()
  }
}

// This counts from the start of the first round, so that no error can build up.
fn Recital.ticks_played(self) -> F64 {
  (@keeper.elapsed.float_seconds() - lead_in_seconds) / @seconds_per_tick
}

// When a tick is due by the speaker's clock, unless the ringers are going on without it.
fn Recital.speaker_time(self, tick: Int) -> F64? {
  head_start = match @keeper.phase {
    :waiting => 0s
    :alone => return none
    :with_sound(ahead) => ahead
  }

  @speaker_since - head_start.float_seconds() + lead_in_seconds + F64(tick) * @seconds_per_tick
}

fn Recital.chimes_from(self, start: F64) -> List<Chime> {
  match @program {
    :performance => chime.of_performance(@round.performance, @seconds_per_tick, start)
    :preview => chime.of_tune(@round.performance.piece.tune, @seconds_per_tick, start)
  }
}
