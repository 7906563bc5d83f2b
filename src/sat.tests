import random

fn is_met(clauses: [List<Literal>], holds: fn(Literal) -> Bool) -> Bool {
  clauses.all(clause => clause.any(literal => holds(literal)))
}

test "agrees with trying every assignment, as clauses are added" (seed: u32) {
  var rng = random.new(seed), solver = Solver(1_000_000), clauses = List<List<Literal>>()
  for _ in 0..8 { _ = solver.new_literal() }

  for _ in 0..60 {
    clause: List<Literal> = List.filled_by(rng.between(2, 4), _ => rng.below(16))
    clauses.push(clause)
    solver.add(clause)
    is_possible = any bits in 0..256 {
      is_met(clauses, literal => ((bits >> (literal / 2)) & 1) != literal % 2)
    }

    expect solver.solve() == if is_possible { :satisfied } else { :impossible }
    if is_possible { expect is_met(clauses, literal => solver.holds(literal)) }
  }
}

fn pigeons(count: Size, holes: Size, work_limit: Int) -> Answer {
  var solver = Solver(work_limit)
  seats = List.filled_by(count, _ => List.filled_by(holes, _ => solver.new_literal()))
  for at, pigeon in seats {
    solver.add(pigeon)
    for other in seats[..at] {
      for hole in 0..holes { solver.add([negated(pigeon[hole]), negated(other[hole])]) }
    }
  }

  solver.solve()
}

test "works through thousands of conflicts, and gives up at its limit" {
  expect pigeons(8, 8, 1_000_000_000) == :satisfied
  expect pigeons(8, 7, 1_000_000_000) == :impossible
  expect pigeons(8, 7, 20_000) == :gave_up
}
