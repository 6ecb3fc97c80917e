// Where one ringer is during a round of a performance. They walk as the score's chart shows, apart
// from the way back from their last note to their first, which may run on into the next round.
// Times are in ticks from the start of the round, and distances are in steps.
import ./piece { Pace }

pub type Part {
  pub readonly pace: Pace,
  // Where the chart has them at each tick.
  pub readonly chart: List<Int>,
  // When they strike their first note, and their last.
  pub readonly first: Int,
  pub readonly last: Int,
  // Where the round before left them, if there was one.
  pub readonly opening: Int?,
  // When they set off back, if they do.
  pub readonly leaves: Int?,
}
  claim 0 <= @first <= @last < @chart.size
  claim every tick in 1..@chart.size { (@chart[tick] - @chart[tick - 1]).abs() <= @pace }
  claim if @opening is some(step) { (step - @chart[@first]).abs() <= @pace * @first }
  claim if @leaves is some(tick) { @last <= tick <= @chart.size }

pub fn Part.new(pace: Pace, take chart: List<Int>, first: Int, last: Int) -> Part {
  require 0 <= first <= last < chart.size
  proved require every tick in 1..chart.size { (chart[tick] - chart[tick - 1]).abs() <= pace }

  Part { pace, chart, first, last, opening: none, leaves: none }
}

pub fn Part.step(self, tick: Int) -> Int {
  require tick >= 0

  if @leaves is some(left) and tick > left { return @walk_back(@charted(left), tick - left) }
  if @opening is some(step) and tick < @first { return @walk_back(step, tick) }
  @charted(tick)
}

fn Part.charted(self, tick: Int) -> Int { @chart[min(tick, @chart.size - 1)] }

// How far they get toward their first bell in so many ticks.
fn Part.walk_back(self, from: Int, ticks: Int) -> Int {
  @chart[@first].clamp(from - @pace * ticks, from + @pace * ticks)
}

// Has them set off back as soon as they're free, but no sooner than `tick`. Returns the earliest
// tick at which they could then begin another round.
pub fn Part.send_back(edit self, tick: Int) -> Int {
  require tick <= @chart.size

  left = @leaves else max(@last, tick)
  @leaves = left
  left + (@charted(left) - @chart[@first]).abs().ceil_div(@pace) - @first
}

// Keeps them at their last bell, unless they've left it before `tick`.
pub fn Part.hold(edit self, tick: Int) {
  if @leaves is some(left) and left >= tick { @leaves = none }
}

// A round that begins at `tick` leaves them time to get to its first note.
pub spec fn Part.is_ready_at(self, tick: Int) -> Bool {
  tick >= @chart.size and (@step(tick) - @chart[@first]).abs() <= @pace * @first
}

// Their part in a round that begins at `tick`.
pub fn Part.again(self, tick: Int) -> Part {
  proved require @is_ready_at(tick)

  Part { ..copy self, opening: @step(tick), leaves: none }
}
