// One time through a performance, and when the next begins. Times are in ticks from the start of
// the round, apart from `start` itself, which is from the start of the first.
import ./part { Part }
import ./performance { Cue, Performance }
import ./piece { steps_per_place }
import ./rack { Ringer }
import ./tune { ticks_per_beat }

pub type Round {
  pub readonly performance: Performance,
  pub readonly start: Int,
  // How long it is until the next round begins. The last round has none.
  pub readonly length: Int?,
  length_before: Int?,
  amber: Part,
  jade: Part,
}

// The first round, with none to follow it.
pub fn Round.new(performance: Performance) -> Round {
  require not performance.route.is_empty()

  (amber, jade) = (part_of(performance, :amber), part_of(performance, :jade))
  Round { performance, start: 0, length: none, length_before: none, amber, jade }
}

// A ringer who has no notes stays where they began.
fn part_of(performance: Performance, ringer: Ringer) -> Part {
  cues = performance.cues()
  first = cues.first_where(cue => cue.strike?.ringer == ringer)?.tick else 0
  last = cues.last_where(cue => cue.strike?.ringer == ringer)?.tick else 0
  chart = performance.route.map(stance => stance.of(ringer))
  Part(performance.piece.paces.of(ringer), chart, first, last)
}

// Where a ringer is, in steps from the leftmost bell.
pub fn Round.step(self, ringer: Ringer, tick: Int) -> Int {
  require tick >= 0

  if ringer == :amber { @amber.step(tick) } else { @jade.step(tick) }
}

// Where a ringer is, in places, at any time. They walk evenly from one tick to the next.
pub fn Round.position(self, ringer: Ringer, time: F64) -> F64 {
  tick = max(time.floor().to_int() else panic("the time isn't a number"), 0)
  (from, to) = (@step(ringer, tick), @step(ringer, tick + 1))
  progress = max(time - F64(tick), 0.0)
  (F64(from) + F64(to - from) * progress) / F64(steps_per_place)
}

// This round's cues, between those of the rounds on either side. A bell may still be ringing from
// the one, and a mallet already swinging for the other.
pub fn Round.nearby_cues(self) -> List<Cue> {
  cues = @performance.cues()
  starts = [@length_before.map(length => -length), some(0), @length].filter_map(start => start)
  starts.flat_map(start => cues.map(cue => Cue { ..cue, tick: start + cue.tick }))
}

// Has another round follow this one, unless its last note is already over. `tick` is the next to
// come, so it's too late to change where anyone is until then.
pub fn Round.go_on(edit self, tick: Int) {
  tune_length = @performance.route.size
  if tick > tune_length { return }
  earliest = max(tune_length, max(@amber.send_back(tick), @jade.send_back(tick)))
  @length = earliest.ceil_div(ticks_per_beat) * ticks_per_beat
}

// Makes this round the last. `tick` is the next to come.
pub fn Round.finish(edit self, tick: Int) {
  @length = none
  @amber.hold(tick)
  @jade.hold(tick)
}

// The round after this one, which goes on in its turn.
pub fn Round.next(self) -> Round? {
  length = try @length
  var next = Round {
    performance: copy @performance,
    start: @start + length,
    length: none,
    length_before: length,
    amber: @amber.again(length),
    jade: @jade.again(length),
  }

  next.go_on(0)
  next
}
