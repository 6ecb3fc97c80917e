// Where one ringer is during a round of a performance. They walk as the score's chart shows, apart
// from the way back from their last note to their first, which may run on into the next round.
// Times are in ticks from the start of the round, and distances are in steps.
import ./piece { Pace }

pub type Part {
  pub readonly pace: Pace,
  // Where the chart has them at each tick.
  pub readonly chart: List<Int>,
  // When they strike their first note, and their last.
  pub readonly first: Int,
  pub readonly last: Int,
  // Where the round before left them, if there was one.
  pub readonly opening: Int?,
  // When they set off back, if they do.
  pub readonly leaves: Int?,
}
  claim 0 <= @first <= @last < @chart.size
  claim every tick in 1..@chart.size { (@chart[tick] - @chart[tick - 1]).abs() <= @pace }
  claim if @opening is some(step) { (step - @chart[@first]).abs() <= @pace * @first }
  claim if @leaves is some(tick) { @last <= tick }

pub fn Part.new(pace: Pace, take chart: List<Int>, first: Int, last: Int) -> Part {
  require 0 <= first <= last < chart.size
  proved require every tick in 1..chart.size { (chart[tick] - chart[tick - 1]).abs() <= pace }

  Part { pace, chart, first, last, opening: none, leaves: none }
}

pub fn Part.step(self, tick: Int) -> Int {
  require tick >= 0
  claim if @first <= tick <= @last { result == @chart[tick] }

  if @leaves is some(left) and tick > left { return @walk_back(@charted(left), tick - left) }
  if @opening is some(step) and tick < @first { return @walk_back(step, tick) }
  @charted(tick)
}

// However long they take over it, they go no further than their pace allows.
pub proof fn keeps_pace(part: Part, from: Int, to: Int) {
  require 0 <= from <= to
  claim (part.step(to) - part.step(from)).abs() <= part.pace * (to - from)

  if from < to { keeps_pace(part, from, to - 1) }
}

fn Part.charted(self, tick: Int) -> Int { @chart[min(tick, @chart.size - 1)] }

// How far they get toward their first bell in so many ticks.
fn Part.walk_back(self, from: Int, ticks: Int) -> Int {
  @chart[@first].clamp(from - @pace * ticks, from + @pace * ticks)
}

// Has them set off back as soon as they're free, but no sooner than `tick`. Returns the earliest
// tick at which they could then begin another round.
pub fn Part.send_back(edit self, tick: Int) -> Int {
  claim self == Part { ..old self, leaves: @leaves }
  claim every past in 0..=tick { @step(past) == (old self).step(past) }
  claim every start: Int { @is_ready_at(start) == (start >= max(result, @chart.size)) }

  left = @leaves else max(@last, tick)
  @leaves = left
  max(left, left + (@charted(left) - @chart[@first]).abs().ceil_div(@pace) - @first)
}

// Keeps them at their last bell, unless they've left it before `tick`.
pub fn Part.hold(edit self, tick: Int) {
  claim self == Part { ..old self, leaves: @leaves }
  claim every past in 0..=tick { @step(past) == (old self).step(past) }

  if @leaves is some(left) and left >= tick { @leaves = none }
}

// A round that begins at `tick` leaves them time to get to its first note.
pub spec fn Part.is_ready_at(self, tick: Int) -> Bool {
  left = @leaves else return false
  tick >= max(@chart.size, left)
    and (@charted(left) - @chart[@first]).abs() <= @pace * (tick + @first - left)
}

// They go from the one note to where they set off, back to their first bell, and on to the other.
pub proof fn has_time_between_rounds(part: Part, length: Int, one: Int, other: Int) {
  require part.is_ready_at(length)
  require part.first <= one <= part.last and part.first <= other <= part.last
  claim (part.chart[other] - part.chart[one]).abs() <= part.pace * (length + other - one)

  if part.leaves is some(left) {
    chart_keeps_pace(part, one, left)
    chart_keeps_pace(part, part.first, other)
  }
}

proof fn chart_keeps_pace(part: Part, from: Int, to: Int) {
  require 0 <= from <= to
  claim (part.charted(to) - part.charted(from)).abs() <= part.pace * (to - from)

  if from < to { chart_keeps_pace(part, from, to - 1) }
}

// Their part in a round that begins at `tick`.
pub fn Part.again(self, tick: Int) -> Part {
  proved require @is_ready_at(tick)
  claim result.step(0) == @step(tick)

  Part { ..copy self, opening: @step(tick), leaves: none }
}
