// Quick ways to show that a job needs many plain lines.
import random
import ./clock { minutes_per_day }
import ./grid
import ./mask { Mask }
import ./schedule { Runs }
import ./timeline { Reading, Tick }

// Returns true if no number of plain lines will do.
pub fn is_hopeless(runs: Runs, ticks: [Tick]) -> Bool {
  // A time may be shown again in a repeated hour, or at the other end of the year.
  quiet = QuietDays.new(grid.for_any_line(ticks, runs))
  run_ticks = runs.list().map(at => ticks[at]).filter(tick => tick.made_up.is_empty())
  if run_ticks.any(tick => not quiet.can_share(tick.shown, tick.shown)) { return true }

  second_passes = run_ticks.filter(tick => tick.is_repeat).map(tick => tick.shown)
  not second_passes.is_empty() and stars_clash(second_passes, grid.by_date(ticks, runs))
}

// A Vixie timer needs a star for a second pass, which brings in every hour or every minute. If one
// run can only have the star for its minutes, and one only for its hours, their lines would cross.
// They may be the same run, which then can't have either.
fn stars_clash(second_passes: [Reading], rows: [grid.Row]) -> Bool {
  quiet = QuietDays.new(rows)
  all_hours = List.filled_by(24, hour => hour)
  all_minutes = List.filled_by(60, minute => minute)
  whole_hours = second_passes.filter(run => not quiet.can_match([run], all_hours, [run.minute]))
  all_day = second_passes.filter(run => not quiet.can_match([run], [run.hour], all_minutes))
  whole_hours.any(a => {
    row = rows.first_where(row => row.date == a.date) else panic("each tick has a row")
    all_day.any(b => b.date == a.date and row.runs[a.hour].has(b.minute))
  })
}

const tries = 30_000

// Looks for runs of which no two can share a plain line, so that each needs its own. Returns their
// positions in the year.
pub fn loners(runs: Runs, ticks: [Tick]) -> List<Size> {
  quiet = QuietDays.new(grid.for_any_line(ticks, runs))
  candidates = runs.list().filter(at => ticks[at].made_up.is_empty())
  var found = List<Size>(), rng = random.new(1)
  for _ in 0..tries {
    candidate = rng.choice(candidates) else break
    if found.has(candidate) { continue }

    partners = found.filter(at => quiet.can_share(ticks[at].shown, ticks[candidate].shown))
    if partners.size > 1 { continue }

    // A swap gains nothing by itself, but may make room for another.
    found.retain(at => not partners.has(at))
    found.push(candidate)
  }

  found
}

data DaysOff { days: Mask = Mask {}, weekdays: Mask = Mask {} }

// For each month and time of day, the days and the weekdays on which that time is ever quiet.
data QuietDays { cells: List<DaysOff> }

fn cell(month: Int, hour: Int, minute: Int) -> Int {
  (month - 1) * minutes_per_day + hour * 60 + minute
}

fn QuietDays.new(rows: [grid.Row]) -> QuietDays {
  var cells = List.filled(12 * minutes_per_day, DaysOff {})
  for row in rows {
    for hour in 0..24 {
      for minute in row.quiet[hour].list() {
        edit off = cells[cell(row.date.month, hour, minute)]
        off.days.add(row.date.day)
        off.weekdays.add(row.weekday)
      }
    }
  }

  QuietDays { cells }
}

fn QuietDays.can_share(self, a: Reading, b: Reading) -> Bool {
  @can_match([a, b], [a.hour, b.hour], [a.minute, b.minute])
}

// A line with these runs has all their months, and its hours and minutes, in every combination. It
// also has each run's day or weekday.
fn QuietDays.can_match(self, runs: [Reading], hours: [Int], minutes: [Int]) -> Bool {
  var days = Mask {}, weekdays = Mask {}
  for run in runs {
    for hour in hours {
      for minute in minutes {
        off = @cells[cell(run.date.month, hour, minute)]
        days = days.union(off.days)
        weekdays = weekdays.union(off.weekdays)
      }
    }
  }

  runs.all(run => not days.has(run.date.day) or not weekdays.has(run.weekday))
}
