// A small solver for Boolean satisfiability, which learns a clause from each conflict. Clauses may
// be added between calls of `solve`, and what it has learned is kept.

// A variable's literal is twice its number, and its negation is the next number up.
pub type Literal = Size

pub fn negated(literal: Literal) -> Literal { literal ^ 1 }

pub type Answer = satisfied | impossible | gave_up

data Variable {
  value: Bool? = none,
  last_value: Bool = false,
  level: Size = 0,
  reason: Size? = none,  // the clause that forced its value, and has its literal first
  activity: F64 = 0.0,
  is_queued: Bool = true,
}

pub type Solver {
  // counts steps and not seconds, so a run gives the same answer on any machine
  work_left: Int,
  variables: List<Variable> = [],
  clauses: List<List<Literal>> = [],
  watchers: List<List<Size>> = [],  // for each literal, the clauses that have it in their first two
  trail: List<Literal> = [],
  level_starts: List<Size> = [],
  propagated: Size = 0,
  queue: Heap<(F64, Size)> = Heap(),
  bump: F64 = 1.0,
  is_impossible: Bool = false,
}

// What each step costs in work. These are rough weights, which keep the work near to the time
// that's taken. Changing one changes which jobs the search gives up on.
const work_to_visit_a_clause = 1  // This is the commonest step, so it's the unit.
const work_to_make_active = 5  // The variable has also been put in a set, and will be queued again.
const work_to_add_a_clause = 20  // It's copied, sorted and watched.

const conflicts_per_restart = 200

pub fn Solver.new(work_limit: Int) -> Solver { Solver { work_left: work_limit } }

pub fn Solver.new_literal(edit self) -> Literal {
  @queue.push((0.0, @variables.size), more_active)
  @variables.push(Variable {})
  @watchers.grow_by(2, [])
  2 * (@variables.size - 1)
}

fn more_active(a: (F64, Size), b: (F64, Size)) -> Bool { a.0 > b.0 or (a.0 == b.0 and a.1 < b.1) }

// After `solve` has said that it's satisfied, and until the next clause, this gives its solution.
pub fn Solver.holds(self, literal: Literal) -> Bool {
  @variables[literal / 2].value == (literal % 2 == 0)
}

pub fn Solver.spend(edit self, work: Int) { @work_left -= work }

pub fn Solver.has_given_up(self) -> Bool { @work_left < 0 }

// Requires that at least one of the literals holds.
pub fn Solver.add(edit self, literals: [Literal]) {
  @undo_to(0)
  @spend(work_to_add_a_clause)
  if literals.any(literal => @holds(literal)) { return }

  var open = literals.filter(literal => not @holds(negated(literal))).sorted()
  open.dedup()
  match open.size {
    0 => @is_impossible = true
    1 => @assign(open[0], none)
    else => _ = @attach(open)
  }
}

pub fn Solver.solve(edit self) -> Answer {
  var conflicts = 0
  while not @is_impossible {
    if @has_given_up() { return :gave_up }

    if @propagate() is some(conflict) {
      @learn_from(conflict)
      conflicts += 1
      if conflicts % conflicts_per_restart == 0 { @undo_to(0) }
    } else if not @decide() {
      return :satisfied
    }
  }

  :impossible
}

fn Solver.attach(edit self, take clause: List<Literal>) -> Size {
  @watchers[clause[0]].push(@clauses.size)
  @watchers[clause[1]].push(@clauses.size)
  @clauses.push(clause)
  @clauses.size - 1
}

fn Solver.assign(edit self, literal: Literal, reason: Size?) {
  edit variable = @variables[literal / 2]
  variable.value = literal % 2 == 0
  variable.last_value = literal % 2 == 0
  variable.level = @level_starts.size
  variable.reason = reason
  @trail.push(literal)
}

fn Solver.undo_to(edit self, level: Size) {
  start = @level_starts.get(level) else return
  for literal in @trail.split_off(start) {
    edit variable = @variables[literal / 2]
    variable.value = none
    if not variable.is_queued { @queue.push((variable.activity, literal / 2), more_active) }

    variable.is_queued = true
  }

  @level_starts.truncate(level)
  @propagated = start
}

// Guesses the most active variable that has no value. Returns false if they all have one.
fn Solver.decide(edit self) -> Bool {
  while @queue.pop(more_active) is some((_, number)) {
    @variables[number].is_queued = false
    if @variables[number].value is not none { continue }

    @level_starts.push(@trail.size)
    @assign(if @variables[number].last_value { 2 * number } else { 2 * number + 1 }, none)
    return true
  }

  false
}

// Assigns all that's forced, and returns a clause that can't hold, if it meets one.
fn Solver.propagate(edit self) -> Size? {
  while @trail.get(@propagated) is some(literal) {
    @propagated += 1
    failed = negated(literal)
    var at = 0
    while @watchers[failed].get(at) is some(number) {
      @spend(work_to_visit_a_clause)
      if @clauses[number][0] == failed { @clauses[number].swap(0, 1) }

      first = @clauses[number][0]
      if @holds(first) {
        at += 1
      } else if @clauses[number][2..].find_where(other => not @holds(negated(other)))
          is some(spare) {
        @clauses[number].swap(1, spare + 2)
        @watchers[@clauses[number][1]].push(number)
        _ = @watchers[failed].swap_remove(at)
      } else if @holds(negated(first)) {
        return number
      } else {
        @assign(first, number)
        at += 1
      }
    }
  }

  none
}

// Traces a conflict back until just one of its causes is from the latest guess's level. The clause
// that forbids those causes then forces the opposite of that one, at an earlier level.
fn Solver.learn_from(edit self, conflict: Size) {
  level = @level_starts.size
  if level == 0 {
    @is_impossible = true
    return
  }

  var seen = Set<Size>()
  var learned = List<Literal>()
  var unresolved = 0
  var at = @trail.size
  var clause = conflict
  loop {
    for literal in copy @clauses[clause] {
      number = literal / 2
      if @variables[number].level == 0 or seen.has(number) { continue }

      seen.add(number)
      @make_active(number)
      if @variables[number].level == level { unresolved += 1 } else { learned.push(literal) }
    }

    at = @trail[..at].find_last_where(literal => seen.has(literal / 2)) else panic("it has a cause")
    unresolved -= 1
    if unresolved == 0 { break }

    clause = @variables[@trail[at] / 2].reason else panic("only a level's first value is a guess")
  }

  forced = negated(@trail[at])
  learned.sort_by(literal => -@variables[literal / 2].level)
  @undo_to(learned.first().map(literal => @variables[literal / 2].level) else 0)
  learned.insert(0, forced)
  reason: Size? = if learned.size > 1 { @attach(learned) } else { none }
  @assign(forced, reason)
  @age_activities()
}

// The variable has a value now, and goes back in the queue with its new activity when that's
// undone.
fn Solver.make_active(edit self, number: Size) {
  @spend(work_to_make_active)
  @variables[number].activity += @bump
  @variables[number].is_queued = false
}

// Recent conflicts count for more.
fn Solver.age_activities(edit self) {
  @bump *= 1.05
  if @bump < 1e100 { return }

  @queue.clear()
  for number, edit variable in @variables {
    variable.activity /= @bump
    variable.is_queued = true
    @queue.push((variable.activity, number), more_active)
  }

  @bump = 1.0
}
