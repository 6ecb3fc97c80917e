import ./guesser { Guesser }
import ./logic { Clause, satisfies }

// Finds a value for each variable, so that every clause is satisfied. The guesser isn't proved, so
// each of its lessons is checked.
pub fn solve(clauses: [Clause]) -> List<Bool>? {
  claim every values: List<Bool> {
    if result is none { not satisfies(values, clauses) }
  }

  var known: List<Clause> = clauses, guesser = Guesser(clauses)
  loop {
    lesson = guesser.advance() else return guesser.values()
    if not lesson.follows_from(known) { panic("the guesser learned something that doesn't follow") }
    if lesson.clause.is_empty() { return none }
    known.push(lesson.clause)
  }
}
