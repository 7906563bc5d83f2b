// Expands a schedule into the minutes of the year at which it means a job to run.
import bitset { BitSet }
import time { Date }
import ./clock { TimeOfDay, Year, Zone, midnight, minutes_per_day }
import ./days { Days }

pub type Interval = Int where it >= 1

// Part of a day, which includes its `last` minute. If that's before `first`, it's on the next day.
pub data Window { first: TimeOfDay, last: TimeOfDay }

pub const whole_day = Window { first: 0, last: minutes_per_day - 1 }

// Intervals are real minutes, whatever the clocks do meanwhile.
pub type Times =
  | at(List<TimeOfDay>)
  | repeating(Interval, Window)  // The count starts again each time that the window opens.
  | nonstop(Interval)            // The count runs on from the start of the year.

// A date has to be in both `days` and `office_days`.
pub data Schedule { times: Times, days: Days = Days {}, office_days: Days = Days {} }

// The minutes of a year at which a job runs, counted from the start of that year.
pub type Runs = BitSet

pub fn expand(schedules: [Schedule], year: Year) -> Runs {
  var runs = BitSet()

  // The night of last New Year's Eve may reach into this year.
  eve = Date { year: year.number - 1, month: 12, day: 31 }
  for date in eve.through(Date { year: year.number, month: 12, day: 31 }) {
    for schedule in schedules {
      if not schedule.days.has(date) or not schedule.office_days.has(date) { continue }

      for instant in schedule.times.instants_on(date, year) {
        if year.has(instant) { runs.add(instant - year.start) }
      }
    }
  }

  runs
}

fn Times.instants_on(self, date: Date, year: Year) -> List<Int> {
  match self {
    :at(times) => fixed_instants(times, date, year.home)
    :repeating(interval, window) => {
      (opens, closes) = window.instants_on(date, year.home)

      // A window that the clocks skip altogether still gets its first run.
      spaced(opens, max(closes, opens + 1), interval)
    }
    :nonstop(interval) => {
      (opens, closes) = whole_day.instants_on(date, year.home)
      wait = (year.start - opens).floor_mod(interval)
      if wait < closes - opens { spaced(opens + wait, closes, interval) } else { [] }
    }
  }
}

fn fixed_instants(times: [TimeOfDay], date: Date, home: Zone) -> List<Int> {
  // Whatever the clocks do, each time of day gives one run. It isn't early, and the clocks hadn't
  // reached that time a minute before.
  claim result.size == times.size
  claim every at, instant in result {
    instant + home.offset_at(instant) >= midnight(date) + times[at]
      and instant - 1 + home.offset_at(instant - 1) < midnight(date) + times[at]
  }

  times.map(time_of_day => home.first_reaching(midnight(date) + time_of_day))
}

// Returns the window's first instant, and the one after its last.
fn Window.instants_on(self, date: Date, home: Zone) -> (Int, Int) {
  (
    home.first_reaching(midnight(date) + @first),
    home.first_reaching(midnight(date) + @first + @size()),
  )
}

pub fn Window.size(self) -> Int { (@last - @first).floor_mod(minutes_per_day) + 1 }

fn spaced(first: Int, end: Int, interval: Interval) -> List<Int> {
  require first < end

  // The runs are exactly an interval apart, and go on until another wouldn't fit.
  claim every at, instant in result { instant == first + at * interval and instant < end }
  claim first + result.size * interval >= end

  List.filled_by((end - 1 - first) / interval + 1, at => first + at * interval)
}
