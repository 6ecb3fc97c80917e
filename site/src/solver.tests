import random { Rng }
import ./logic { literal_of }

const variable_count = 8

fn random_clause(edit rng: Rng) -> Clause {
  size = if rng.chance(0.05) { 1 } else { rng.between(2, 4) }
  variables = rng.sample(List.filled_by(variable_count, at => at), size)
  variables.map(variable => literal_of(variable, rng.chance(0.5)))
}

// Each bit of `values` is a variable's value.
fn fits(values: Int, clauses: [Clause]) -> Bool {
  clauses.all(clause => clause.any(literal => ((values >> (literal / 2)) & 1) != literal % 2))
}

test "as clauses are added, it agrees with trying every set of values" (seed: Int) {
  var rng = random.new(seed), clauses = List<Clause>()
  var fitting = List.filled_by(1 << variable_count, at => at)
  while not fitting.is_empty() {
    clause = random_clause(edit rng)
    clauses.push(clause)
    fitting.retain(values => fits(values, [clause]))
    found = solve(clauses).map(values => bits_of(values))
    expect if found is some(values) { fitting.has(values) } else { fitting.is_empty() }
  }
}

fn bits_of(values: [Bool]) -> Int {
  List.filled_by(values.size, at => if values[at] { 1 << at } else { 0 }).sum()
}

fn pigeons_in_holes(pigeons: Int, holes: Int) -> List<Clause> {
  var clauses = List<Clause>()
  for pigeon in 0..pigeons {
    clauses.push(List.filled_by(holes, hole => literal_of(pigeon * holes + hole, true)))
    for other in 0..pigeon {
      for hole in 0..holes {
        clauses.push([pigeon, other].map(it => literal_of(it * holes + hole, false)))
      }
    }
  }

  clauses
}

// That takes thousands of dead ends, and so restarts and forgets many times.
test "nine pigeons don't fit in eight holes, but eight do" {
  set_time_limit(120s)
  expect solve(pigeons_in_holes(9, 8)) is none
  expect solve(pigeons_in_holes(8, 8)) is some(values) and values.count(it => it) == 8
}

expect solve([[0], []]) is none and solve([]) == some([])
