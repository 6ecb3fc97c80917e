// Looks for values that satisfy some clauses, by conflict-driven clause learning. It guesses, works
// out what's forced, and at each dead end learns a clause that keeps it from going there again.
import ./logic { Clause, Lesson, literal_of, opposite, variable_of }

const dead_ends_between_restarts = 500

// Each dead end counts for this much more than the one before it.
const warming = 1.05

// A long clause that was learned is forgotten after about this many dead ends that it had no part
// in.
const memory = 1_000
const longest_kept_for_good = 6

// A clause is looked at only when one of its first two literals turns false, and even then not if
// `other`, which is another of its literals, holds.
data Watch { clause: Int, other: Size }

data Variable {
  // How many guesses had been made when it got its value, and where that is in the trail.
  depth: Int = 0,
  time: Int = 0,
  // The clause that forced it, unless it was a guess.
  reason: Int? = none,
  was_true: Bool = false,
  is_blamed: Bool = false,
  // How often it has been to blame lately, and whether it's in the queue with that heat.
  heat: F64 = 0.0,
  is_queued: Bool = false,
}

data Candidate { variable: Int, heat: F64 }

fn is_hotter(one: Candidate, other: Candidate) -> Bool { one.heat > other.heat }

pub type Guesser {
  // They're numbered in the order that they were given or learned.
  clauses: List<Clause> = [],
  // Those that are too short to watch.
  short_clauses: List<Int> = [],
  // For a clause that may be forgotten, the last dead end that it had a part in.
  last_used: List<Int?> = [],
  variables: List<Variable> = [],
  // These two are by literal.
  holds: List<Bool> = [],
  watches: List<List<Watch>> = [],
  // The literals that hold, in order, and how many of them have been followed up.
  trail: List<Size> = [],
  followed: Int = 0,
  // Where each guess is in the trail.
  guesses: List<Int> = [],
  // Each variable that has no value is here, to be guessed. So are some that have one by now.
  queue: Heap<Candidate> = Heap(),
  heat_of_blame: F64 = 1.0,
  dead_ends: Int = 0,
}

pub fn Guesser.new(clauses: [Clause]) -> Guesser {
  var guesser = Guesser {}
  for clause in clauses {
    for literal in clause { guesser.introduce(variable_of(literal)) }
    guesser.add(clause, none)
  }

  guesser
}

pub fn Guesser.values(self) -> List<Bool> {
  List.filled_by(@variables.size, variable => @holds[literal_of(variable, true)])
}

// Goes on to the next dead end, and learns from it. There's no lesson if it satisfies every clause.
pub fn Guesser.advance(edit self) -> Lesson? {
  if @trail.is_empty() and @settle_short_clauses() is some(broken) { return @learn_from(broken) }
  loop {
    if @follow_up() is some(broken) { return @learn_from(broken) }
    variable = try @next_to_guess()
    @guesses.push(@trail.size)
    @settle(literal_of(variable, @variables[variable].was_true), none)
  }
}

fn Guesser.introduce(edit self, variable: Int) {
  while @variables.size <= variable {
    @variables.push(Variable {})
    @holds.grow_by(2, false)
    @watches.grow_by(2, [])
  }

  @enqueue(variable)
}

fn Guesser.enqueue(edit self, variable: Int) {
  if @variables[variable].is_queued { return }
  @variables[variable].is_queued = true
  @queue.push(Candidate { variable, heat: @variables[variable].heat }, is_hotter)
}

fn Guesser.next_to_guess(edit self) -> Int? {
  loop {
    variable = try @queue.pop(is_hotter)?.variable
    @variables[variable].is_queued = false
    literal = literal_of(variable, true)
    if not @holds[literal] and not @holds[opposite(literal)] { return variable }
  }
}

fn Guesser.add(edit self, clause: Clause, last_used: Int?) {
  id = @clauses.size
  if clause is [first, second, ..] {
    @watches[first].push(Watch { clause: id, other: second })
    @watches[second].push(Watch { clause: id, other: first })
  } else {
    @short_clauses.push(id)
  }

  @clauses.push(clause)
  @last_used.push(last_used)
}

fn Guesser.settle(edit self, literal: Size, reason: Int?) {
  edit variable = @variables[variable_of(literal)]
  variable.depth = @guesses.size
  variable.time = @trail.size
  variable.reason = reason
  variable.was_true = literal == literal_of(variable_of(literal), true)
  @holds[literal] = true
  @trail.push(literal)
}

fn Guesser.undo_from(edit self, time: Int) {
  while @trail.size > time and @trail.pop() is some(literal) {
    @holds[literal] = false
    @enqueue(variable_of(literal))
  }

  @followed = min(@followed, time)
  while @guesses.last() is some(guess) and guess >= time { _ = @guesses.pop() }
}

// This and the next two give a clause that's broken, if they meet one.
fn Guesser.settle_short_clauses(edit self) -> Int? {
  for id in copy @short_clauses {
    literal = @clauses[id].first() else return id
    if @holds[opposite(literal)] { return id }
    if not @holds[literal] { @settle(literal, id) }
  }

  none
}

fn Guesser.follow_up(edit self) -> Int? {
  while @followed < @trail.size {
    @followed += 1
    if @visit_watchers(opposite(@trail[@followed - 1])) is some(broken) { return broken }
  }

  none
}

// Each clause finds another literal to watch, or else forces its last one.
fn Guesser.visit_watchers(edit self, fallen: Size) -> Int? {
  var at = 0
  while at < @watches[fallen].size {
    Watch { clause: id, other } = @watches[fallen][at]
    at += 1
    if @holds[other] { continue }

    edit clause = @clauses[id]
    if clause[0] == fallen { clause.swap(0, 1) }
    first = clause[0]
    @watches[fallen][at - 1].other = first
    if @holds[first] { continue }

    if clause[2..].find_where(literal => not @holds[opposite(literal)]) is some(spare) {
      clause.swap(1, 2 + spare)
      at -= 1
      @watches[clause[1]].push(@watches[fallen].swap_remove(at))
    } else if @holds[opposite(first)] {
      return id
    } else {
      @settle(first, id)
    }
  }

  none
}

fn Guesser.learn_from(edit self, broken: Int) -> Lesson {
  @dead_ends += 1
  var blamed = List<Size>()
  @blame(broken, edit blamed)
  culprit = @trace_last_guess(edit blamed)
  clause = @sum_up(culprit, blamed)
  reasons = @reasons_for(clause, edit blamed) + [broken]

  @heat_of_blame *= warming
  for literal in blamed {
    edit variable = @variables[variable_of(literal)]
    variable.heat += @heat_of_blame
    variable.is_blamed = false
    variable.is_queued = false
  }

  @resume_with(clause)
  Lesson { clause, reasons }
}

// Adds a clause's literals to those that are to blame for the dead end, which are all false.
fn Guesser.blame(edit self, id: Int, edit blamed: List<Size>) {
  if @last_used[id] is not none { @last_used[id] = @dead_ends }
  for literal in @clauses[id] {
    edit variable = @variables[variable_of(literal)]
    if not variable.is_blamed { blamed.push(literal) }
    variable.is_blamed = true
  }
}

// Passes the blame back along the trail, until just one literal since the last guess is left with
// it.
fn Guesser.trace_last_guess(edit self, edit blamed: List<Size>) -> Size? {
  var suspects = 0, counted = 0
  for time in reverse (try @guesses.last())..@trail.size {
    literal = @trail[time]
    if not @variables[variable_of(literal)].is_blamed { continue }
    suspects += blamed[counted..].count(it => @depth_of(it) == @guesses.size) - 1
    counted = blamed.size
    if suspects == 0 { return opposite(literal) }
    @blame(@reason_of(literal), edit blamed)
  }

  panic("a dead end follows from the last guess")
}

// The culprit comes first, and then the literals from earlier guesses, with the latest first.
fn Guesser.sum_up(self, culprit: Size?, blamed: [Size]) -> Clause {
  first = culprit else return []
  earlier = blamed.filter(it => 0 < @depth_of(it) < @guesses.size and not @is_needless(it))
  [first] + earlier.sorted_by(it => -@depth_of(it))
}

// Others that are blamed, or that needed no guess, are enough to force it.
fn Guesser.is_needless(self, literal: Size) -> Bool {
  reason = @variables[variable_of(literal)].reason else return false
  @clauses[reason].all(it => @variables[variable_of(it)].is_blamed or @depth_of(it) == 0)
}

// What forced each blamed literal that the clause leaves out, and whatever those rest on, in order.
fn Guesser.reasons_for(edit self, clause: Clause, edit blamed: List<Size>) -> List<Int> {
  var forced = List<Size>(), at = 0
  while at < blamed.size {
    literal = blamed[at]
    at += 1
    if clause.has(literal) { continue }
    forced.push(literal)
    @blame(@reason_of(literal), edit blamed)
  }

  forced.sorted_by(it => @variables[variable_of(it)].time).map(it => @reason_of(it))
}

// Goes back to where the new clause forces its first literal, or now and then to the start.
fn Guesser.resume_with(edit self, clause: Clause) {
  id = @clauses.size
  @add(clause, if clause.size > longest_kept_for_good { @dead_ends } else { none })
  if clause.is_empty() or @dead_ends % dead_ends_between_restarts == 0 {
    @undo_from(0)
    if @dead_ends % memory == 0 { @tidy_up() }
  } else {
    @undo_from(@guesses[clause.get(1).map(it => @depth_of(it)) else 0])
    @settle(clause[0], id)
  }
}

fn Guesser.tidy_up(edit self) {
  for id, last_used in @last_used {
    if last_used is some(used) and used <= @dead_ends - memory { @clauses[id] = [] }
  }

  for edit watchers in @watches {
    watchers.retain(watch => not @clauses[watch.clause].is_empty())
  }

  // Otherwise the heat would overflow, and the queue would fill up with repeats.
  for edit variable in @variables {
    variable.heat /= @heat_of_blame
    variable.is_queued = false
  }

  @heat_of_blame = 1.0
  for candidate in replace(edit @queue, Heap()).into_list() { @enqueue(candidate.variable) }
}

fn Guesser.depth_of(self, literal: Size) -> Int { @variables[variable_of(literal)].depth }

fn Guesser.reason_of(self, literal: Size) -> Int {
  @variables[variable_of(literal)].reason else panic("only a guess has no reason")
}
