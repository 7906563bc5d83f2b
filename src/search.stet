// Settles whether any plain lines at all can say a job within the limit.
//
// A solver picks each line's numbers. It starts by knowing only a few of the year's minutes. Each
// time that it offers lines, they're tried over the whole year, and it's told some minutes at which
// they were wrong. That ends with exact lines, or with minutes that no lines can all get right.
import random
import time { Date }
import ./bound
import ./cron { DateFields, Field, Fields, star_if_full }
import ./mask { Mask }
import ./sat { Literal, Solver, negated }
import ./schedule { Runs }
import ./timeline { Reading, Tick }

pub type Outcome = found(List<Fields>) | impossible | unsettled

// The question is NP-hard in general. This much work takes some ten seconds.
pub const usual_work = 150_000_000

// The solver counts only its own work, so the search charges it for the rest. These are rough
// weights, in the units of sat.stet. Changing either changes which jobs the search gives up on.
//
// Each round tries every line at every tick, which is far simpler work than visiting a clause. If
// it were free, a search with many easy rounds could go on far past its time.
const ticks_per_unit_of_work = 16

// A line's literals take time and memory, though it has few clauses at first. With this charge, the
// usual work runs out before 15,000 lines have been made.
const work_per_line = 10_000

const corrections_per_round = 120

// Tries the fewest lines that might do, then one more, and so on. The limit only says when to stop,
// since a solver that's given spare lines is slower, and uses them all.
pub fn plain_lines(runs: Runs, ticks: [Tick], limit: Int, work: Int = usual_work) -> Outcome {
  claim if result is :found(lines) { lines.size <= limit }

  // The bounds never rule out lines that exist. Only the solver is taken at its word.
  claim if result is :impossible and not solver_rules_out(limit, runs, ticks, work) {
    cron.is_beyond(limit, ticks, runs)
  }

  // The lines come from a count that doesn't depend on the limit, and any limit that reaches it
  // will do.
  spec fewest = bound.loners(runs, ticks).size
  claim if result is :found(_) {
    any count in fewest..=limit { ends_at(count, runs, ticks, work) }
  }

  claim every count in fewest..=limit {
    if ends_at(count, runs, ticks, work) { result == attempt(count, runs, ticks, work) }
  }

  // It can't give up at a limit that the bounds rule out.
  claim if bound.is_hopeless(runs, ticks) or limit < fewest { result is :impossible }

  if bound.is_hopeless(runs, ticks) { return :impossible }

  loners = bound.loners(runs, ticks)
  var outcome: Outcome = :impossible
  for line_count in loners.size..=limit {
    invariant outcome == attempt(line_count - 1, runs, ticks, work) and outcome is not :found(_)
    invariant every count in loners.size..line_count { not is_final_at(count, runs, ticks, work) }

    with_one_fewer = outcome
    outcome = solve(runs, ticks, loners, line_count, work)
    if is_final(outcome, with_one_fewer) { break }
  }

  outcome
}

// One more line sometimes helps a solver that gave up, but more than that seldom does.
fn is_final(outcome: Outcome, with_one_fewer: Outcome) -> Bool {
  outcome is :found(_) or (outcome is :unsettled and with_one_fewer is :unsettled)
}

// The bounds left this many lines open, and the solver then said that they won't do.
pub spec fn solver_rules_out(count: Int, runs: Runs, ticks: [Tick], work: Int) -> Bool {
  not bound.is_hopeless(runs, ticks)
    and count >= bound.loners(runs, ticks).size
    and attempt(count, runs, ticks, work) is :impossible
}

// A search with no limit would end once it had tried this many lines.
spec fn ends_at(count: Int, runs: Runs, ticks: [Tick], work: Int) -> Bool {
  not bound.is_hopeless(runs, ticks)
    and is_final_at(count, runs, ticks, work)
    and every fewer in bound.loners(runs, ticks).size..count {
      not is_final_at(fewer, runs, ticks, work)
    }
}

spec fn is_final_at(count: Int, runs: Runs, ticks: [Tick], work: Int) -> Bool {
  is_final(attempt(count, runs, ticks, work), attempt(count - 1, runs, ticks, work))
}

spec fn attempt(count: Int, runs: Runs, ticks: [Tick], work: Int) -> Outcome {
  loners = bound.loners(runs, ticks)
  if count < loners.size { :impossible } else { solve(runs, ticks, loners, count, work) }
}

fn solve(runs: Runs, ticks: [Tick], loners: [Size], line_count: Int, work: Int) -> Outcome {
  claim if result is :found(lines) { lines.size <= max(line_count, 0) }

  minute_twins = twins(runs, ticks, is_hours: false)
  hour_twins = twins(runs, ticks, is_hours: true)
  var puzzle = Puzzle { solver: Solver(work) }, rng = random.new(1)
  for _ in 0..line_count {
    if puzzle.solver.has_given_up() { return :unsettled }

    puzzle.add_line(minute_twins, hour_twins)
  }

  // Each of these needs a line of its own, and saying which spares the solver every other order.
  for line, at in loners {
    for literal in puzzle.matching(line, ticks[at].shown) { puzzle.solver.add([literal]) }
  }

  has_adjustments = ticks.any(tick => tick.is_adjusted())
  loop {
    match puzzle.solver.solve() {
      :impossible => return :impossible
      :gave_up => return :unsettled
      :satisfied => {}
    }

    lines = puzzle.lines.filter_map(line => line.chosen(puzzle.solver, has_adjustments))
    wrong = wrong_minutes(lines, runs, ticks)
    if wrong.is_empty() {
      return :found(lines.filter_map(fields => trimmed(fields, runs, ticks)))
    }

    // The extra one is for going through the ticks themselves.
    puzzle.solver.spend(ticks.size / ticks_per_unit_of_work * (lines.size + 1))
    for at in rng.sample(wrong, min(wrong.size, corrections_per_round)) {
      puzzle.require_minute(ticks[at], runs.has(at))
    }
  }
}

fn wrong_minutes(lines: [Fields], runs: Runs, ticks: [Tick]) -> List<Size> {
  var wrong = List<Size>()
  for at, tick in ticks {
    if lines.sum(fields => fields.fires(tick)) != (if runs.has(at) { 1 } else { 0 }) {
      wrong.push(at)
    }
  }

  wrong
}

// For each minute or hour, finds the first one that the whole year treats in just the same way. If
// any lines will do, so will some that list such twins together, so they can share a literal.
fn twins(runs: Runs, ticks: [Tick], is_hours: Bool) -> List<Size> {
  var stories = List.filled(if is_hours { 24 } else { 60 }, List<(Date, Int, Role)>())
  for at, tick in ticks {
    is_run = runs.has(at)
    for which in 0..=tick.made_up.size {
      reading = tick.made_up.get(which) else tick.shown
      (own, other) = if is_hours {
        (reading.hour, reading.minute)
      } else {
        (reading.minute, reading.hour)
      }

      role: Role = if is_run and not tick.made_up.is_empty() {
        :one_of_several(own)
      } else if which < tick.made_up.size {
        :skipped
      } else {
        :shown(is_run, tick.is_repeat)
      }

      stories[own].push((reading.date, other, role))
    }
  }

  stories.map(story => stories.find(story) else panic("it's its own twin"))
}

// Only one of the times that fire at a jump may start the job, so none of those has a twin.
type Role = shown(is_run: Bool, is_repeat: Bool) | skipped | one_of_several(Int)

// A literal for each number that a line might list. It matches a date by its day or its weekday.
data Unknowns {
  minutes: List<Literal>,
  hours: List<Literal>,
  days: List<Literal>,
  months: List<Literal>,
  weekdays: List<Literal>,
  has_star: Literal,  // for its minutes or its hours
  dates: Map<Date, Literal> = Map(),
}

data Puzzle { solver: Solver, lines: List<Unknowns> = [] }

fn Puzzle.literals(edit self, count: Size) -> List<Literal> {
  List.filled_by(count, _ => @solver.new_literal())
}

fn Puzzle.shared_literals(edit self, first_twins: [Size]) -> List<Literal> {
  var literals = List<Literal>()
  for at, twin in first_twins {
    literals.push(if twin < at { literals[twin] } else { @solver.new_literal() })
  }

  literals
}

fn Puzzle.add_line(edit self, minute_twins: [Size], hour_twins: [Size]) {
  line = Unknowns {
    minutes: @shared_literals(minute_twins),
    hours: @shared_literals(hour_twins),
    days: @literals(31),
    months: @literals(12),
    weekdays: @literals(7),
    has_star: @solver.new_literal(),
  }

  all_minutes = @all_of(line.minutes)
  all_hours = @all_of(line.hours)
  @solver.add([negated(line.has_star), all_minutes, all_hours])
  @solver.spend(work_per_line)
  @lines.push(line)
}

// Returns a new literal that holds just when all of these do.
fn Puzzle.all_of(edit self, parts: [Literal]) -> Literal {
  whole = @solver.new_literal()
  for part in parts { @solver.add([negated(whole), part]) }

  @solver.add(parts.map(part => negated(part)) + [whole])
  whole
}

fn Puzzle.any_of(edit self, parts: [Literal]) -> Literal {
  negated(@all_of(parts.map(part => negated(part))))
}

// Returns what all has to hold for a line to match a reading.
fn Puzzle.matching(edit self, line: Size, reading: Reading) -> List<Literal> {
  date = @lines[line].dates.get(reading.date) else {
    day = @any_of([@lines[line].days[reading.date.day - 1], @lines[line].weekdays[reading.weekday]])
    in_month = @all_of([day, @lines[line].months[reading.date.month - 1]])
    @lines[line].dates[reading.date] = in_month
    in_month
  }

  [@lines[line].minutes[reading.minute], @lines[line].hours[reading.hour], date]
}

// Says of unknown lines what `cron.Fields.fires` says of known ones.
fn Puzzle.require_minute(edit self, tick: Tick, is_run: Bool) {
  var firings = List<List<Literal>>()
  for line in 0..@lines.size {
    has_star = @lines[line].has_star
    firings.push(@matching(line, tick.shown) + if tick.is_repeat { [has_star] } else { [] })
    for skipped in tick.made_up { firings.push(@matching(line, skipped) + [negated(has_star)]) }
  }

  if not is_run {
    for parts in firings { @solver.add(parts.map(part => negated(part))) }

    return
  }

  var any_so_far = @any_of([])
  for parts in firings {
    fires = @all_of(parts)
    @solver.add([negated(any_so_far), negated(fires)])
    any_so_far = @any_of([any_so_far, fires])
  }

  @solver.add([any_so_far])
}

// Returns none for a line that the solver hasn't used.
fn Unknowns.chosen(self, solver: Solver, has_adjustments: Bool) -> Fields? {
  minutes = chosen_numbers(@minutes, 0, solver)
  hours = chosen_numbers(@hours, 0, solver)
  days = chosen_numbers(@days, 1, solver)
  months = chosen_numbers(@months, 1, solver)
  weekdays = chosen_numbers(@weekdays, 0, solver)
  if [minutes, hours, months, days.union(weekdays)].any(list => list.is_empty()) { return none }

  dates = date_fields(days, months, weekdays)
  if has_adjustments and not solver.holds(@has_star) { return Fields { minutes, hours, dates } }

  Fields { minutes: star_if_full(minutes, 60), hours: star_if_full(hours, 24), dates }
}

fn chosen_numbers(literals: [Literal], first: Int, solver: Solver) -> Mask {
  var numbers = Mask {}
  for at, literal in literals {
    if solver.holds(literal) { numbers.add(first + at) }
  }

  numbers
}

fn date_fields(days: Mask, months: Mask, weekdays: Mask) -> DateFields {
  every_day = DateFields { months: star_if_full(months, 12) }
  if days.count() == 31 or weekdays.count() == 7 { return every_day }

  DateFields { ..every_day, days: unless_empty(days), weekdays: unless_empty(weekdays) }
}

fn unless_empty(list: Mask) -> Field {
  if list.is_empty() { none } else { list }
}

// The solver may list numbers that never come into play, such as 30 in a line for February.
fn trimmed(fields: Fields, runs: Runs, ticks: [Tick]) -> Fields? {
  var used = List<Reading>()
  for at in runs.iter() {
    if fields.fires(ticks[at]) == 0 { continue }

    used.extend((ticks[at].made_up + [ticks[at].shown]).filter(reading => fields.matches(reading)))
  }

  if used.is_empty() { return none }

  by_weekday = fields.dates.weekdays
    else if fields.dates.days is none { Mask.span(0, 6) } else { Mask {} }
  Fields {
    minutes: fields.minutes.map(_ => Mask.of(used.map(reading => reading.minute))),
    hours: fields.hours.map(_ => Mask.of(used.map(reading => reading.hour))),
    dates: date_fields(
      Mask.of(
        used.filter(reading => not by_weekday.has(reading.weekday)).map(reading => reading.date.day)
      ),
      Mask.of(used.map(reading => reading.date.month)),
      Mask.of(
        used.filter(reading => by_weekday.has(reading.weekday)).map(reading => reading.weekday)
      ),
    ),
  }
}
