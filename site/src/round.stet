// One time through a performance, and when the next begins. Times are in ticks from the start of
// the round, apart from `start` itself, which is from the start of the first.
import ./part { Part }
import ./performance { Performance }
import ./rack { Ringer }
import ./tune { ticks_per_beat }

pub type Round {
  pub readonly performance: Performance,
  pub readonly start: Int,
  // How long it is until the next round begins. The last round has none.
  pub readonly length: Int?,
  amber: Part,
  jade: Part,
}

// The first round, with none to follow it.
pub fn Round.new(performance: Performance) -> Round {
  require not performance.route.is_empty()

  (amber, jade) = (part_of(performance, :amber), part_of(performance, :jade))
  Round { performance, start: 0, length: none, amber, jade }
}

// A ringer who has no notes stays where they began.
fn part_of(performance: Performance, ringer: Ringer) -> Part {
  cues = performance.cues()
  first = cues.first_where(cue => cue.strike?.ringer == ringer)?.tick else 0
  last = cues.last_where(cue => cue.strike?.ringer == ringer)?.tick else 0
  chart = performance.route.map(stance => stance.of(ringer))
  Part(performance.piece.paces.of(ringer), chart, first, last)
}

// Where a ringer is, in steps from the leftmost bell.
pub fn Round.step(self, ringer: Ringer, tick: Int) -> Int {
  require tick >= 0

  if ringer == :amber { @amber.step(tick) } else { @jade.step(tick) }
}

// Has another round follow this one, unless its last note is already over. `tick` is the next to
// come, so it's too late to change where anyone is until then.
pub fn Round.go_on(edit self, tick: Int) {
  tune_length = @performance.route.size
  if tick > tune_length { return }
  earliest = max(tune_length, max(@amber.send_back(tick), @jade.send_back(tick)))
  @length = earliest.ceil_div(ticks_per_beat) * ticks_per_beat
}

// Makes this round the last. `tick` is the next to come.
pub fn Round.finish(edit self, tick: Int) {
  @length = none
  @amber.hold(tick)
  @jade.hold(tick)
}

// The round after this one, which goes on in its turn.
pub fn Round.next(self) -> Round? {
  length = try @length
  var next = Round {
    performance: copy @performance,
    start: @start + length,
    length: none,
    amber: @amber.again(length),
    jade: @jade.again(length),
  }

  next.go_on(0)
  next
}
