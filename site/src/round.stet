// One time through a performance, and when the next begins. Times are in ticks from the start of
// the round, apart from `start` itself, which is from the start of the first.
import ./division { clash }
import ./part { Part, has_time_between_rounds, keeps_pace }
import ./performance { Cue, Performance }
import ./piece { steps_per_place }
import ./rack { Ringer }
import ./tune { ticks_per_beat }

pub type Round {
  pub readonly performance: Performance,
  pub readonly start: Int,
  // How long it is until the next round begins. The last round has none.
  pub readonly length: Int?,
  length_before: Int?,
  amber: Part,
  jade: Part,
}
  claim is_part_in(@performance, :amber, @amber) and is_part_in(@performance, :jade, @jade)
  claim if @length is some(length) { @can_last(length) }

spec fn is_part_in(performance: Performance, ringer: Ringer, part: Part) -> Bool {
  part.pace == performance.piece.paces.of(ringer)
    and part.chart.size == performance.route.size
    and (every tick, stance in performance.route { part.chart[tick] == stance.of(ringer) })
    and (every cue in performance.cues() {
      if cue.strike?.ringer == ringer { part.first <= cue.tick <= part.last }
    })
}

// It's whole beats, the last note has had its length, and both ringers can be back in time.
pub spec fn Round.can_last(self, ticks: Int) -> Bool {
  ticks % ticks_per_beat == 0
    and ticks >= @performance.piece.tune.ticks.size
    and @amber.is_ready_at(ticks)
    and @jade.is_ready_at(ticks)
}

// Up to that tick, the ringers are in the same places in both.
pub spec fn Round.agrees_with(self, other: Round, until: Int) -> Bool {
  @performance == other.performance and @start == other.start and every ringer: Ringer {
    every tick in 0..=until { @step(ringer, tick) == other.step(ringer, tick) }
  }
}

// In every round, a ringer keeps to their pace, and is at the bell for each of their notes.
pub proof fn is_played_fairly(round: Round, ringer: Ringer, from: Int, to: Int) {
  require 0 <= from <= to
  claim (round.step(ringer, to) - round.step(ringer, from)).abs()
    <= round.performance.piece.paces.of(ringer) * (to - from)
  claim every cue in round.performance.cues() {
    if cue.strike is some(strike) {
      round.step(strike.ringer, cue.tick) == strike.place * steps_per_place
    }
  }

  keeps_pace(round.amber, from, to)
  keeps_pace(round.jade, from, to)
}

// Nobody is heard to play a note of the next round that they couldn't have walked to from this one.
pub proof fn leaves_time_to_walk(round: Round, length: Int, one: Cue, other: Cue) {
  require round.length == length
  require round.performance.cues().has(one) and round.performance.cues().has(other)
  claim not clash(round.performance.piece, one.strike, one.tick, other.strike, length + other.tick)

  if one.strike is some(strike) and other.strike?.ringer == strike.ringer {
    part = if strike.ringer == :amber { round.amber } else { round.jade }
    prove part.first <= one.tick <= part.last and part.first <= other.tick <= part.last
    has_time_between_rounds(part, length, one.tick, other.tick)
  }
}

// The first round, with none to follow it.
pub fn Round.new(performance: Performance) -> Round {
  require not performance.route.is_empty()
  claim result.performance == performance and result.start == 0 and result.length is none

  // The ringers walk just as the chart shows, and then stand still.
  claim every ringer: Ringer {
    every tick: Int {
      if tick >= 0 {
        result.step(ringer, tick)
          == performance.route[min(tick, performance.route.size - 1)].of(ringer)
      }
    }
  }

  (amber, jade) = (part_of(performance, :amber), part_of(performance, :jade))
  Round { performance, start: 0, length: none, length_before: none, amber, jade }
}

// A ringer who has no notes stays where they began.
fn part_of(performance: Performance, ringer: Ringer) -> Part {
  claim is_part_in(performance, ringer, result) and result.opening is none and result.leaves is none

  cues = performance.cues()
  first = cues.first_where(cue => cue.strike?.ringer == ringer)?.tick else 0
  last = cues.last_where(cue => cue.strike?.ringer == ringer)?.tick else 0
  chart = performance.route.map(stance => stance.of(ringer))
  Part(performance.piece.paces.of(ringer), chart, first, last)
}

// Where a ringer is, in steps from the leftmost bell.
pub fn Round.step(self, ringer: Ringer, tick: Int) -> Int {
  require tick >= 0

  if ringer == :amber { @amber.step(tick) } else { @jade.step(tick) }
}

// Where a ringer is, in places, at any time. They walk evenly from one tick to the next.
pub fn Round.position(self, ringer: Ringer, time: F64) -> F64 {
  tick = max(time.floor().to_int() else panic("the time isn't a number"), 0)
  (from, to) = (@step(ringer, tick), @step(ringer, tick + 1))
  progress = max(time - F64(tick), 0.0)
  (F64(from) + F64(to - from) * progress) / F64(steps_per_place)
}

// This round's cues, between those of the rounds on either side. A bell may still be ringing from
// the one, and a mallet already swinging for the other.
pub fn Round.nearby_cues(self) -> List<Cue> {
  cues = @performance.cues()
  starts = [@length_before.map(length => -length), some(0), @length].filter_map(start => start)
  starts.flat_map(start => cues.map(cue => Cue { ..cue, tick: start + cue.tick }))
}

// Has another round follow this one. `tick` is the next to come, so it's too late to change where
// anyone is until then.
pub fn Round.go_on(edit self, tick: Int) {
  claim @agrees_with(old self, tick)

  // However late that is, the next round begins on the first beat that can be met, and hasn't
  // passed.
  claim @length is some(length)
    and length >= tick
    and every shorter in tick..length { not @can_last(shorter) }

  back = max(@amber.send_back(tick), @jade.send_back(tick))
  earliest = max(back, max(tick, @performance.route.size))
  @length = earliest.ceil_div(ticks_per_beat) * ticks_per_beat
}

// Makes this round the last. `tick` is the next to come.
pub fn Round.finish(edit self, tick: Int) {
  claim @agrees_with(old self, tick) and @length is none

  @length = none
  @amber.hold(tick)
  @jade.hold(tick)
}

// The round after this one, which goes on in its turn.
pub fn Round.next(self) -> Round? {
  claim (result is none) == (@length is none)
  claim if result is some(next) and @length is some(length) {
    next.performance == @performance
      and next.start == @start + length
      and next.length is not none
      and every ringer: Ringer { next.step(ringer, 0) == @step(ringer, length) }
  }

  length = try @length
  var next = Round {
    performance: copy @performance,
    start: @start + length,
    length: none,
    length_before: length,
    amber: @amber.again(length),
    jade: @jade.again(length),
  }

  next.go_on(0)
  next
}
