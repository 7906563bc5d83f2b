// What the calendar lists for a job: its runs on each date of the home clock, with the evenly
// spaced ones as a range.
import time { Date }
import ./clock { Year, Zone, minutes_per_day }
import ./cron { Line }
import ./schedule { Interval, Runs }
import ./timeline { Tick }

// A day with more runs than this shows the evenly spaced ones as a range.
const most_listed = 6

// The instants from `first` to `last` that are `gap` apart. A lone run is both first and last.
pub data Stretch { first: Int, last: Int, gap: Interval = 1 }

pub data Day { date: Date, stretches: List<Stretch> }

pub fn of(runs: Runs, year: Year) -> List<Day> {
  claim lists_just(result, runs, year)
  claim every day in result { are_readable(day.stretches, year.home) }
  claim result.all_distinct(day => day.date)

  instants_by_date(runs, year)
    .entry_list()
    .map(entry => Day { date: entry.key, stretches: stretches_of(entry.value, year.home) })
}

fn instants_by_date(runs: Runs, year: Year) -> Map<Date, List<Int>> {
  claim every date: Date {
    every instant: Int {
      (result.get(date) is some(instants) and instants.has(instant))
        == (is_run(instant, runs, year) and is_on(instant, date, year.home))
    }
  }

  claim every _, instants in result { is_rising(instants) }

  var by_date = Map<Date, List<Int>>()
  all = runs.list()
  for done, run in all {
    invariant every date: Date {
      every instant: Int {
        (by_date.get(date) is some(instants) and instants.has(instant))
          == (all[..done].any(each => year.start + each == instant)
            and is_on(instant, date, year.home))
      }
    }

    invariant every _, instants in by_date {
      is_rising(instants)
        and every instant in instants { done > 0 and instant <= year.start + all[done - 1] }
    }

    instant = year.start + run
    by_date.get_or_insert(clock.date_of(year.home.wall_at(instant)), []).push(instant)
  }

  by_date
}

fn stretches_of(instants: [Int], home: Zone) -> List<Stretch> {
  proved require is_rising(instants)
  claim say_just(result, instants) and are_readable(result, home)

  var stretches = List<Stretch>(), done = 0
  while done < instants.size {
    invariant say_just(stretches, instants[..done]) and are_readable(stretches, home)

    rest = instants[done..]
    longest = if instants.size > most_listed { evenly_spaced(rest, home) } else { 1 }
    count = if longest > 3 { longest } else { 1 }
    stretches.push(stretch_of(rest[..count], home))
    done += count
  }

  stretches
}

// Counts the instants at the front that are all the same distance apart, with no clock change.
fn evenly_spaced(instants: [Int], home: Zone) -> Size {
  require not instants.is_empty()
  claim 1 <= result <= instants.size and is_even(instants[..result], home)

  offset = home.offset_at(instants[0])
  for at in 1..instants.size {
    is_in_step = instants[at] - instants[at - 1] == instants[1] - instants[0]
    if not is_in_step or home.offset_at(instants[at]) != offset { return at }
  }

  instants.size
}

fn stretch_of(instants: [Int], home: Zone) -> Stretch {
  proved require instants.size > 0 and is_rising(instants) and is_even(instants, home)
  claim result.first == instants[0] and result.last == instants[instants.size - 1]
  claim result.is_steady(home)
    and every instant: Int { result.has(instant) == instants.has(instant) }

  first = instants[0]
  if instants.size == 1 { return Stretch { first, last: first } }

  gap = instants[1] - first
  prove every at in 0..instants.size { instants[at] == first + at * gap }
  prove every instant in first..=instants[instants.size - 1] {
    if (instant - first) % gap == 0 { instants[(instant - first) / gap] == instant }
  }

  Stretch { first, last: instants[instants.size - 1], gap }
}

// The calendar lists a minute of the year just when a server's lines start the job in it.
pub proof fn lists_what_the_lines_start(
  listing: [Day],
  lines: [Line],
  ticks: [Tick],
  runs: Runs,
  year: Year,
  date: Date,
) {
  require lists_just(listing, runs, year), cron.fire_exactly(lines, ticks, runs)

  claim every at in 0..ticks.size {
    if is_on(year.start + at, date, year.home) {
      lines.sum(line => line.starts(ticks[at])) == Int(lists(listing, date, year.start + at))
    }
  }
}

// The rest says how a person reads a listing, for the claims above.

// Each run is under the date that the home clock shows then, and nothing else is listed.
spec fn lists_just(listing: [Day], runs: Runs, year: Year) -> Bool {
  every date: Date {
    every instant: Int {
      lists(listing, date, instant)
        == (is_run(instant, runs, year) and is_on(instant, date, year.home))
    }
  }
}

spec fn lists(listing: [Day], date: Date, instant: Int) -> Bool {
  any day in listing {
    day.date == date and day.stretches.any(stretch => stretch.has(instant))
  }
}

spec fn say_just(stretches: [Stretch], instants: [Int]) -> Bool {
  every instant: Int {
    stretches.any(stretch => stretch.has(instant)) == instants.has(instant)
  }
}

// They're in order and don't overlap, so no run is listed twice.
spec fn are_readable(stretches: [Stretch], home: Zone) -> Bool {
  (every stretch in stretches { stretch.is_steady(home) }) and every at, stretch in stretches {
    every before in 0..at { stretches[before].last < stretch.first }
  }
}

spec fn Stretch.has(self, instant: Int) -> Bool {
  @first <= instant <= @last and (instant - @first) % @gap == 0
}

// Both ends are runs, and the others can be counted off on the clock, since it doesn't change.
spec fn Stretch.is_steady(self, home: Zone) -> Bool {
  @has(@last) and every instant in @first..=@last {
    if @has(instant) { home.offset_then(instant) == home.offset_then(@first) }
  }
}

spec fn is_run(instant: Int, runs: Runs, year: Year) -> Bool {
  0 <= instant - year.start <= Int.max_value() and runs.has(instant - year.start)
}

spec fn is_on(instant: Int, date: Date, home: Zone) -> Bool {
  home.shows(instant).floor_div(minutes_per_day) == date.day_number()
}

spec fn is_rising(instants: [Int]) -> Bool {
  every at, instant in instants {
    every before in 0..at { instants[before] < instant }
  }
}

spec fn is_even(instants: [Int], home: Zone) -> Bool {
  every at in 1..instants.size {
    instants[at] - instants[at - 1] == instants[1] - instants[0]
      and home.offset_then(instants[at]) == home.offset_then(instants[0])
  }
}
