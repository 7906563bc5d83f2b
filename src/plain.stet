// Folds a grid into lines without guards. They're few, though not always the fewest.
import ./blocks { Block, Split }
import ./cron { DateFields, Fields, star_if_full }
import ./grid { Row }
import ./mask { Mask }
import ./schedule { Runs }
import ./stars
import ./timeline { Tick }

// Returns none if it finds no way to say the runs in plain lines.
pub fn fold(runs: Runs, ticks: [Tick]) -> List<Fields>? {
  rows = grid.by_date(ticks, runs)
  by_the_clock = fold_rows(rows)
  if not ticks.any(tick => tick.is_adjusted()) { return by_the_clock }
  if with_fixed_lines(by_the_clock else [], runs, ticks) is some(lines) { return lines }

  // That left a run in a second pass without a star, so the lines with stars are chosen first.
  second_passes = runs.list().filter(at => ticks[at].is_repeat).map(at => ticks[at].shown)
  stars.choices(second_passes, rows)
    .filter_map(starred => with_fixed_lines(try lines_for(starred, rows), runs, ticks))
    .min_by(lines => lines.size)
}

// On a Vixie timer only the lines with a star are sure to follow the clock, so those are kept, and
// the rest of the runs are folded again.
fn with_fixed_lines(by_the_clock: [Fields], runs: Runs, ticks: [Tick]) -> List<Fields>? {
  starred = by_the_clock.filter(fields => not fields.is_fixed())
  var rest = Runs()
  for at in runs.iter() {
    if starred.all(fields => fields.fires(ticks[at]) == 0) { rest.add(at) }
  }

  fixed = try fold_rows(try grid.for_fixed_lines(ticks, rest))
  starred + fixed.map(fields => Fields {
    ..fields,
    minutes: fields.minutes else Mask.span(0, 59),
    hours: fields.hours else Mask.span(0, 23),
  })
}

fn fold_rows(rows: [Row]) -> List<Fields>? {
  if rows.any(row => row.contradicts_itself()) { return none }

  var best: List<Fields>? = none
  for division in blocks.divisions(rows).sorted_by(division => division.size) {
    // Each block takes at least a line.
    if best is some(lines) and lines.size <= division.size { break }

    found = lines_for(division, rows) else continue
    if best is not some(lines) or found.size < lines.size { best = found }
  }

  best
}

fn lines_for(division: [Block], rows: [Row]) -> List<Fields>? {
  var lines = List<Fields>()
  for block in division {
    if cover(block.split(rows)) is some(covers) {
      lines.extend(covers.map(dates => block.fields(dates)))
    } else {
      // The year may begin and end on the same day of the same month, at different times of day.
      lines.extend(try lines_for(try block.halves(), rows))
    }
  }

  lines
}

// Puts each month on the first line that can take it. No two lines share a month, so none overlap.
fn cover(split: Split) -> List<DateFields>? {
  var groups = List<Mask>()
  for month in Mask.of(split.wanted.map(row => row.date.month)).list() {
    alone = Mask.of([month])
    if groups.find_where(months => fields_for(split, months.union(alone)) is not none) is some(at) {
      groups[at].add(month)
    } else {
      groups.push(alone)
    }
  }

  var covers = List<DateFields>()
  for months in groups { covers.push(try fields_for(split, months)) }

  covers
}

// Looks for fields that match the wanted days of these months, and no unwanted one.
fn fields_for(split: Split, months: Mask) -> DateFields? {
  var bad_days = Mask {}, bad_weekdays = Mask {}
  for row in split.unwanted {
    if not months.has(row.date.month) { continue }

    bad_days.add(row.date.day)
    bad_weekdays.add(row.weekday)
  }

  var days = Mask {}, weekdays = Mask {}, other_days = Mask {}
  for row in split.wanted {
    if not months.has(row.date.month) { continue }

    days.add(row.date.day)
    if bad_weekdays.has(row.weekday) {
      other_days.add(row.date.day)
    } else {
      weekdays.add(row.weekday)
    }
  }

  every_day = DateFields { months: star_if_full(months, 12) }
  if bad_days.is_empty() { return every_day }
  if other_days.is_empty() { return DateFields { ..every_day, weekdays } }
  if not days.meets(bad_days) { return DateFields { ..every_day, days } }
  if other_days.meets(bad_days) { return none }

  DateFields { ..every_day, days: other_days, weekdays }
}
