// Clauses, and what follows from them.

// Literal 2n says that variable n is true, and 2n + 1 that it's false.
pub fn literal_of(variable: Int, is_true: Bool) -> Size {
  variable * 2 + if is_true { 0 } else { 1 }
}

pub fn variable_of(literal: Size) -> Int { literal / 2 }

pub fn opposite(literal: Size) -> Size {
  if literal % 2 == 0 { literal + 1 } else { literal - 1 }
}

// It says that at least one of its literals holds.
pub type Clause = List<Size>

pub spec fn holds(values: [Bool], literal: Size) -> Bool {
  (values.get(literal / 2) == true) == (literal % 2 == 0)
}

pub spec fn satisfies(values: [Bool], clauses: [Clause]) -> Bool {
  every clause in clauses {
    any literal in clause { holds(values, literal) }
  }
}

// A new clause, and why it follows. If all of its literals are false, each reason in turn has just
// one literal left that could hold, until the last has none. A reason is a known clause's position.
pub data Lesson { clause: Clause, reasons: List<Int> }

pub fn Lesson.follows_from(self, known: [Clause]) -> Bool {
  claim every values: List<Bool> {
    if result and satisfies(values, known) {
      any literal in @clause { holds(values, literal) }
    }
  }

  var ruled_out = Set.of(@clause)
  for reason in @reasons {
    invariant every values: List<Bool> {
      if satisfies(values, known) and (every literal in @clause { not holds(values, literal) }) {
        every literal in ruled_out { not holds(values, literal) }
      }
    }

    clause = known[reason]
    left = clause.first_where(literal => not ruled_out.has(literal)) else return true
    if clause.any(literal => literal != left and not ruled_out.has(literal)) { return false }
    ruled_out.add(opposite(left))
  }

  false
}

test "a lesson has to follow from its reasons" {
  (a, not_a, b, not_b) = (0, 1, 2, 3)
  known: List<Clause> = [[a, b], [not_a, b]]
  expect Lesson { clause: [b], reasons: [0, 1] }.follows_from(known)
  expect not Lesson { clause: [b], reasons: [0] }.follows_from(known)
  expect not Lesson { clause: [not_b], reasons: [0, 1] }.follows_from(known)
}
