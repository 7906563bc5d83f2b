import ./clock
import ./mask
import ./plain
import ./samples { Place, at, runs_of }
import ./timeline { Timer }

fn settled(when: Str, server: Place, limit: Int, work: Int = usual_work) -> Text {
  ticks = timeline.ticks(Place.new_york.year(), server.zone())
  runs = runs_of(when, :new_york)
  match plain_lines(runs, ticks, limit, work) {
    :found(lines) => {
      expect cron.are_exact(cron.unguarded(lines), ticks, runs)
      lines.map(fields => fields.text()).sorted().join("; ")
    }
    :impossible => "impossible"
    :unsettled => "unsettled"
  }
}

test "finds lines that folding misses" {
  when = "the 1st in January and March; the 2nd in February and March"
  ticks = timeline.ticks(Place.new_york.year(), Place.new_york.zone())
  expect plain.fold(runs_of(when, :new_york), ticks)?.size == 3
  expect settled(when, :new_york, 2) == "0 0 1 1,3 *; 0 0 2 2,3 *"
}

test "shows that five lines won't do, though no six runs keep apart" {
  expect settled("at 9:00", :utc, 5) == "impossible"
}

test "takes no more lines for a higher limit" {
  expect settled("at 9:00", :utc, each(6, 7, 40)).split(';').count() == 6
}

test "says so when it runs out of work, however high the limit" {
  expect settled("at 9:00", :utc, each(5, Int.max_value()), work: 100_000) == "unsettled"
  expect settled("at 9:00", :utc, 5, work: 0) == "unsettled"
}

// A few values for each field, which include those of London's clock changes.
data Pick { minutes: u8, hours: u8, days: u8, months: u8, weekdays: u8 }

fn picked(bits: u8, values: [mask.Member]) -> Field {
  var list = Mask {}
  for at, value in values {
    if ((bits >> at) & 1) == 1 { list.add(value) }
  }

  unless_empty(list)
}

fn Pick.fields(self) -> Fields {
  Fields {
    minutes: picked(@minutes, [0, 30, 45]),
    hours: picked(@hours, [0, 1, 2]),
    dates: DateFields {
      days: picked(@days, [1, 28, 30, 31]),
      months: picked(@months, [3, 10]),
      weekdays: picked(@weekdays, [0, 1, 6]),
    },
  }
}

// Keeps each line that doesn't make the job start twice in a minute.
fn kept_apart(lines: [Fields], ticks: [Tick]) -> List<Fields> {
  var kept = List<Fields>()
  for fields in lines {
    kept.push(fields)
    if ticks.any(tick => kept.sum(line => line.fires(tick)) > 1) { _ = kept.pop() }
  }

  kept
}

fn runs_from(lines: [Fields], ticks: [Tick]) -> Runs {
  var runs = Runs()
  for minute, tick in ticks {
    if lines.any(fields => fields.fires(tick) > 0) { runs.add(minute) }
  }

  runs
}

// This is what makes "impossible" worth believing. It takes a few days for the year, to be quick.
test "runs that some plain lines give are always found in as many" (
  picks: [Pick; 3],
  timer: Timer,
  is_spring: Bool,
) {
  set_time_limit(120s)
  start = at(if is_spring { "2027-03-26 12:20" } else { "2027-10-29 12:20" })
  year = clock.Year { ..Place.utc.year(), start, size: if is_spring { 7 * 1440 } else { 4 * 1440 } }
  ticks = timeline.ticks(year, Place.london.zone(), timer)

  planted = kept_apart(picks.map(pick => pick.fields()), ticks)
  runs = runs_from(planted, ticks)
  count = planted.size
  :found(lines) = plain_lines(runs, ticks, count) else panic("the lines weren't found")
  expect lines.size <= count and cron.are_exact(cron.unguarded(lines), ticks, runs)

  // Folding may take more lines, but a job with room to spare mustn't depend on the search.
  expect plain.fold(runs, ticks) is some(folded)
    and cron.are_exact(cron.unguarded(folded), ticks, runs)
}

// Lists each number just if its first twin was listed.
fn following(field: Field, first_twins: [Size]) -> Field {
  list = try field
  Mask.of(numbers(0, first_twins.size - 1).filter(number => list.has(first_twins[number])))
}

// The solver only tries lines that list twins together, so it mustn't lose any others by that.
test "exact lines stay exact when each minute and hour follows its twin" (
  picks: [Pick; 3],
  server: Place,
  timer: Timer,
) {
  set_time_limit(120s)
  zone = server.zone()
  moment = zone.changes.get(each(0, 1))?.at else at("2027-03-28 01:00")
  year = clock.Year { ..Place.utc.year(), start: moment - 1000, size: each(1100, 3 * 1440) }
  ticks = timeline.ticks(year, zone, timer)
  lines = kept_apart(picks.map(pick => pick.fields()), ticks)
  runs = runs_from(lines, ticks)

  minute_twins = twins(runs, ticks, is_hours: false)
  hour_twins = twins(runs, ticks, is_hours: true)
  together = lines.map(fields => Fields {
    ..fields,
    minutes: following(fields.minutes, minute_twins),
    hours: following(fields.hours, hour_twins),
  })

  expect cron.are_exact(cron.unguarded(together), ticks, runs)
}

test "the skipped times of a jump that starts the job have no twins" {
  ticks = timeline.ticks(Place.london.year(), Place.london.zone(), :vixie)
  runs = runs_of("at 1:30 on March 28", :london)
  expect twins(runs, ticks, is_hours: false) == List.filled_by(60, minute => Size(minute))
}

// A star, or some of these values.
fn drawn(edit rng: random.Rng, values: [mask.Member]) -> Field {
  if rng.below(4) == 0 { return none }

  share = rng.between(1, 4)
  var list = Mask.of([values[rng.below(values.size)]])
  for value in values {
    if rng.below(5) < share { list.add(value) }
  }

  list
}

fn numbers(first: mask.Member, last: mask.Member) -> List<mask.Member> {
  Mask.span(first, last).list()
}

const few_minutes: List<mask.Member> = [0, 30, 45]
const few_hours: List<mask.Member> = [0, 1, 2, 3, 23]

fn drawn_line(edit rng: random.Rng) -> Fields {
  Fields {
    minutes: drawn(edit rng, few_minutes),
    hours: drawn(edit rng, few_hours),
    dates: DateFields {
      days: drawn(edit rng, numbers(1, 31)),
      months: drawn(edit rng, numbers(1, 12)),
      weekdays: drawn(edit rng, numbers(0, 6)),
    },
  }
}

// The solver is all that's taken on trust when a job gets guards, so it's tried on every kind of
// clock, over a whole year with both its ends. To be quick, the year has only a few times of day.
test "the solver never rules out plain lines that exist" (
  home: Place,
  server: Place,
  timer: Timer,
  seed: u32,
) {
  set_time_limit(120s)
  ticks = timeline.ticks(home.year(), server.zone(), timer)
    .filter(tick => few_minutes.has(tick.shown.minute) and few_hours.has(tick.shown.hour))

  var rng = random.new(seed)
  for _ in 0..3 {
    planted = kept_apart(List.filled_by(rng.between(1, 4), _ => drawn_line(edit rng)), ticks)
    runs = runs_from(planted, ticks)
    :found(lines) = plain_lines(runs, ticks, planted.size) else panic("the lines weren't found")
    expect lines.size <= planted.size and cron.are_exact(cron.unguarded(lines), ticks, runs)
  }
}
