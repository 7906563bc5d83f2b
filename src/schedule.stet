// Expands a schedule into the minutes of the year at which it means a job to run.
import bitset { BitSet }
import time { Date }
import ./clock { TimeOfDay, Year, Zone, midnight, minutes_per_day }
import ./days { Days, Workdays }
import ./moves { Direction }

pub type Interval = Int where it >= 1

// Part of a day, which includes its `last` minute. If that's before `first`, it's on the next day.
pub data Window { first: TimeOfDay, last: TimeOfDay }

pub const whole_day = Window { first: 0, last: minutes_per_day - 1 }

// Intervals are real minutes, whatever the clocks do meanwhile.
pub type Times =
  | at(List<TimeOfDay>)
  | repeating(Interval, Window)  // The count starts again each time that the window opens.
  | nonstop(Interval)            // The count runs on from the start of the year.

// A date has to be in both `days` and `office_days`. With a move, `days` picks the due dates, and
// it's the dates that they land on that have to be in `office_days`.
pub data Schedule {
  times: Times,
  days: Days = Days {},
  office_days: Days = Days {},
  move: Direction? = none,
}

// The minutes of a year at which a job runs, counted from the start of that year.
pub type Runs = BitSet

pub fn expand(schedules: [Schedule], year: Year, workdays: Workdays = Workdays {}) -> Runs {
  claim are_meant(result, schedules, year, workdays)

  var runs = BitSet()

  // The night of last New Year's Eve may reach into this year.
  eve = Date { year: year.number - 1, month: 12, day: 31 }
  dates = eve.through(Date { year: year.number, month: 12, day: 31 })
  for done, date in dates {
    invariant every minute: Int {
      runs.has(minute)
        == (0 <= minute < year.size and any earlier in dates[..done] {
          any schedule in schedules { schedule.means(year.start + minute, earlier, year, workdays) }
        })
    }

    add_runs(edit runs, schedules, date, year, workdays)
  }

  runs
}

fn add_runs(edit runs: Runs, schedules: [Schedule], date: Date, year: Year, workdays: Workdays) {
  claim every minute: Int {
    runs.has(minute)
      == ((old runs).has(minute)
        or 0 <= minute < year.size and any schedule in schedules {
          schedule.means(year.start + minute, date, year, workdays)
        })
  }

  for schedule in schedules {
    if not schedule.runs_on(date, workdays) { continue }

    add_instants(edit runs, schedule.times.instants_on(date, year), year)
  }
}

fn Schedule.runs_on(self, date: Date, workdays: Workdays) -> Bool {
  claim result == @falls_on(date, workdays)

  is_chosen = match @move {
    none => @days.has(date, workdays)
    some(direction) => moves.any_lands_on(date, direction, @days, workdays)
  }

  is_chosen and @office_days.has(date, workdays)
}

pub fn add_instants(edit runs: Runs, instants: [Int], year: Year) {
  claim every minute: Int {
    runs.has(minute)
      == ((old runs).has(minute) or 0 <= minute < year.size and instants.has(year.start + minute))
  }

  for instant in instants {
    if year.has(instant) { runs.add(instant - year.start) }
  }
}

fn Times.instants_on(self, date: Date, year: Year) -> List<Int> {
  claim every instant: Int { result.has(instant) == @means(instant, date, year) }

  match self {
    :at(times) => fixed_instants(times, date, year.home)
    :repeating(interval, window) => {
      (opens, closes) = window.instants_on(date, year.home)

      // A window that the clocks skip altogether still gets its first run.
      spaced(opens, max(closes, opens + 1), interval)
    }
    :nonstop(interval) => {
      (opens, closes) = whole_day.instants_on(date, year.home)
      wait = (year.start - opens).floor_mod(interval)
      if wait < closes - opens { spaced(opens + wait, closes, interval) } else { [] }
    }
  }
}

fn fixed_instants(times: [TimeOfDay], date: Date, home: Zone) -> List<Int> {
  // Whatever the clocks do, each time of day gives one run. It isn't early, and the clocks hadn't
  // reached that time a minute before.
  claim result.size == times.size
  claim every at, instant in result {
    instant + home.offset_at(instant) >= midnight(date) + times[at]
      and instant - 1 + home.offset_at(instant - 1) < midnight(date) + times[at]
  }

  times.map(time_of_day => home.first_reaching(midnight(date) + time_of_day))
}

// Returns the window's first instant, and the one after its last.
fn Window.instants_on(self, date: Date, home: Zone) -> (Int, Int) {
  (
    home.first_reaching(midnight(date) + @first),
    home.first_reaching(midnight(date) + @first + @size()),
  )
}

pub fn Window.size(self) -> Int { (@last - @first).floor_mod(minutes_per_day) + 1 }

fn spaced(first: Int, end: Int, interval: Interval) -> List<Int> {
  require first < end

  // The runs are exactly an interval apart, and go on until another wouldn't fit.
  claim every at, instant in result { instant == first + at * interval and instant < end }
  claim first + result.size * interval >= end
  claim every instant: Int {
    result.has(instant) == (first <= instant < end and (instant - first) % interval == 0)
  }

  instants = List.filled_by((end - 1 - first) / interval + 1, at => first + at * interval)
  prove every instant in first..end {
    if (instant - first) % interval == 0 { instants[(instant - first) / interval] == instant }
  }

  instants
}

// Whatever the clocks do, a job that's due at a time of day is neither missed nor run twice.
pub proof fn a_daily_job_runs_once(
  runs: Runs,
  daily: Schedule,
  time_of_day: TimeOfDay,
  date: Date,
  year: Year,
  workdays: Workdays,
) {
  require daily.times == :at([time_of_day]), daily.falls_on(date, workdays)
  require are_meant(runs, [daily], year, workdays), year.is_whole(), date.year == year.number

  spec due = date.day_number() * minutes_per_day + time_of_day
  spec reached = year.home.reaches(due)

  // It runs as the clocks reach its time, unless they jump from there into the next year.
  claim runs.has(reached - year.start)
    or year.home.shows(reached) >= clock.new_year(year.number + 1).day_number() * minutes_per_day

  // It has no other run until they show that time on the next day.
  claim every minute: Int {
    if runs.has(minute) and due <= year.home.shows(year.start + minute) < due + minutes_per_day {
      year.start + minute == reached
    }
  }

  first = clock.new_year(year.number)
  next = clock.new_year(year.number + 1)
  time.epoch_day_is_monotonic(date, next)
  clock.times_are_reached_in_order(year.home, first.day_number() * minutes_per_day, due)

  // Each run is when the clocks reach some date's time, and no later date's is reached so soon.
  prove every instant: Int {
    if is_meant(instant, [daily], year, workdays) {
      any other: Date {
        instant == year.home.reaches(other.day_number() * minutes_per_day + time_of_day)
      }
    }
  }
}

// The rest says what a schedule means, for the claims above. It shares no code with them.

// The runs are all the minutes of the year that a schedule means, and no others.
pub spec fn are_meant(runs: Runs, schedules: [Schedule], year: Year, workdays: Workdays) -> Bool {
  every minute: Int {
    runs.has(minute)
      == (0 <= minute < year.size and is_meant(year.start + minute, schedules, year, workdays))
  }
}

pub spec fn is_meant(instant: Int, schedules: [Schedule], year: Year, workdays: Workdays) -> Bool {
  any date: Date {
    (date.year == year.number or date == Date { year: year.number - 1, month: 12, day: 31 })
      and any schedule in schedules { schedule.means(instant, date, year, workdays) }
  }
}

pub spec fn Schedule.means(self, instant: Int, date: Date, year: Year, workdays: Workdays) -> Bool {
  @falls_on(date, workdays) and @times.means(instant, date, year)
}

pub spec fn Schedule.falls_on(self, date: Date, workdays: Workdays) -> Bool {
  @office_days.names(date, workdays) and match @move {
    none => @days.names(date, workdays)
    some(direction) => moves.gets_a_run(date, direction, @days, workdays)
  }
}

pub spec fn Times.means(self, instant: Int, date: Date, year: Year) -> Bool {
  home = year.home
  begins = date.day_number() * minutes_per_day
  match self {
    :at(times) => any time_of_day in times { instant == home.reaches(begins + time_of_day) }
    :repeating(interval, window) => {
      last = if window.last < window.first { window.last + minutes_per_day } else { window.last }
      opens = home.reaches(begins + window.first)
      instant == opens
        or opens < instant < home.reaches(begins + last + 1) and (instant - opens) % interval == 0
    }
    :nonstop(interval) => {
      home.reaches(begins) <= instant < home.reaches(begins + minutes_per_day)
        and (instant - year.start).floor_mod(interval) == 0
    }
  }
}
