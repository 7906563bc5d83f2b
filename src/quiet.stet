// Tells when no plain line could match some runs without also matching a minute that's quiet.
import time { Hour, MinuteOrSecond, Month }
import ./clock { minutes_per_day }
import ./cron { DateFields, Fields, allows }
import ./mask { Mask, Member }
import ./schedule { Runs }
import ./timeline { Reading, Tick }

// The days and the weekdays on which one time of day is ever quiet in one month.
data QuietCell { days: Mask = Mask {}, weekdays: Mask = Mask {} }

// It has a cell for each month and time of day.
pub type QuietDays { cells: List<QuietCell> }
  claim @cells.size == 12 * minutes_per_day

fn cell(month: Month, hour: Hour, minute: MinuteOrSecond) -> Size {
  (month - 1) * minutes_per_day + hour * 60 + minute
}

// A line with no star is free to match a second pass, since a Vixie timer doesn't fire it then.
pub fn QuietDays.new(ticks: [Tick], runs: Runs, has_star: Bool) -> QuietDays {
  claim every fields: Fields {
    if keeps_quiet(fields, ticks, runs, has_star) { result.suit(fields) }
  }

  var cells = List.filled(12 * minutes_per_day, QuietCell {})
  for at, tick in ticks {
    if runs.has(at) or (tick.is_repeat and not has_star) { continue }

    cells[cell(tick.shown.date.month, tick.shown.hour, tick.shown.minute)].add(tick.shown)
  }

  QuietDays { cells }
}

fn QuietCell.add(edit self, shown: Reading) {
  claim every dates: DateFields {
    if (old self).suit(dates) and not takes_date(dates, shown) { @suit(dates) }
  }

  @days.add(shown.date.day)
  @weekdays.add(shown.weekday)
}

fn QuietCell.union(self, other: QuietCell) -> QuietCell {
  claim every dates: DateFields {
    if @suit(dates) and other.suit(dates) { result.suit(dates) }
  }

  QuietCell { days: @days.union(other.days), weekdays: @weekdays.union(other.weekdays) }
}

pub fn QuietDays.can_share(self, a: Reading, b: Reading) -> Bool {
  claim every fields: Fields {
    if @suit(fields) and fields.matches(a) and fields.matches(b) { result }
  }

  @can_match([a, b], [a.hour, b.hour], [a.minute, b.minute])
}

// A line with these runs has all their months, and its hours and minutes, in every combination. It
// also has each run's day or weekday.
pub fn QuietDays.can_match(
  self,
  runs: [Reading],
  hours: [Hour],
  minutes: [MinuteOrSecond],
) -> Bool {
  claim every fields: Fields {
    if @suit(fields) and has_all(fields, runs, hours, minutes) { result }
  }

  var quiet = QuietCell {}
  for run in runs {
    invariant every fields: Fields {
      if @suit(fields) and has_all(fields, runs, hours, minutes) { quiet.suit(fields.dates) }
    }

    for hour in hours {
      for minute in minutes {
        quiet = quiet.union(@cells[cell(run.date.month, hour, minute)])
      }
    }
  }

  runs.all(run => not quiet.days.has(run.date.day) or not quiet.weekdays.has(run.weekday))
}

// The rest is for the claims above.

pub spec fn keeps_quiet(fields: Fields, ticks: [Tick], runs: Runs, has_star: Bool) -> Bool {
  every at, tick in ticks {
    if fields.matches(tick.shown) { runs.has(at) or (tick.is_repeat and not has_star) }
  }
}

pub spec fn has_all(
  fields: Fields,
  runs: [Reading],
  hours: [Hour],
  minutes: [MinuteOrSecond],
) -> Bool {
  runs.all(run => fields.matches(run))
    and hours.all(hour => allows(fields.hours, hour))
    and minutes.all(minute => allows(fields.minutes, minute))
}

// At each time that the fields allow, they take no day or weekday that's ever quiet then.
pub spec fn QuietDays.suit(self, fields: Fields) -> Bool { all_suit(@cells, fields) }

spec fn all_suit(cells: [QuietCell], fields: Fields) -> Bool {
  every at, quiet in cells {
    if allows(fields.dates.months, at / minutes_per_day % 12 + 1)
        and allows(fields.hours, at / 60 % 24)
        and allows(fields.minutes, at % 60) {
      quiet.suit(fields.dates)
    }
  }
}

spec fn QuietCell.suit(self, dates: DateFields) -> Bool {
  every number: Member {
    not (@days.has(number) and takes_day(dates, number))
      and not (@weekdays.has(number) and takes_weekday(dates, number))
  }
}

// In a month that they allow, fields match a date just if they take its day or its weekday.
spec fn takes_date(dates: DateFields, shown: Reading) -> Bool {
  takes_day(dates, shown.date.day) or takes_weekday(dates, shown.weekday)
}

spec fn takes_day(dates: DateFields, day: Member) -> Bool {
  dates.days is some(days) and days.has(day)
}

spec fn takes_weekday(dates: DateFields, weekday: Member) -> Bool {
  if dates.weekdays is some(weekdays) { weekdays.has(weekday) } else { dates.days is none }
}
