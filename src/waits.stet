// Delays a job's runs for a server that waits, and carries them over New Year.
import time { Date }
import ./clock { Year, YearNumber }
import ./days { Days, Workdays }
import ./holidays { Holiday }
import ./moves
import ./schedule { Runs, Schedule, add_instants, are_meant, expand, is_meant }

// Lists the runs in last year's final `wait` minutes, which a server that waits so long starts in
// this one. They're counted from the start of this year, so they're negative.
pub fn late_runs(schedules: [Schedule], year: Year, workdays: Workdays, wait: Size) -> List<Int> {
  claim are_late(result, schedules, year, workdays, wait)

  if wait == 0 { return [] }

  // The whole year is expanded, since a nonstop interval is counted from its start.
  last_year = year.previous() else return []
  runs = expand(schedules, last_year, workdays)
  var late = List<Int>()
  for minute in -wait..0 {
    if runs.has(year.start + minute - last_year.start) { late.push(minute) }
  }

  late
}

// A run belongs to the year in which its wait ends.
pub fn delayed(runs: Runs, late: [Int], wait: Size, year: Year) -> Runs {
  claim every minute: Int {
    result.has(minute)
      == (0 <= minute < year.size and (runs.has(minute - wait) or late.has(minute - wait)))
  }

  var found = Runs()
  add_instants(edit found, late.map(run => year.start + run + wait), year)
  add_instants(edit found, runs.list().map(run => year.start + run + wait), year)
  found
}

// Each of the first server's runs is started just once by a server that waits: by the same year's
// table, or else by the next year's. Until the wait is over, that one starts nothing else.
pub proof fn two_years_share_the_waits(
  first: Runs,
  before: Runs,
  after: Runs,
  wait: Size,
  schedules: [Schedule],
  office: Days,
  all_holidays: [Holiday],
  year: Year,
  next: Year,
  workdays: Workdays,
  next_workdays: Workdays,
) {
  require year.precedes(next), next.is_whole(), wait <= 180
  require holidays.are_known(workdays, office, all_holidays, year.number)
  require holidays.are_known(next_workdays, office, all_holidays, next.number)
  require are_meant(first, schedules, year, workdays)
  require are_delayed(before, schedules, year, workdays, wait)
  require are_delayed(after, schedules, next, next_workdays, wait)

  claim every run in 0..year.size {
    Int(before.has(run + wait)) + Int(after.has(year.start + run + wait - next.start))
      == Int(first.has(run))
  }

  prove every instant in next.start - wait..next.start {
    is_meant(instant, schedules, year, workdays)
      == is_meant(instant, schedules, year, next_workdays)
  } by {
    prove every date: Date {
      every schedule in schedules {
        if date.year <= year.number {
          schedule.means(instant, date, year, workdays)
            == schedule.means(instant, date, year, next_workdays)
        }
      }
    } by {
      if date.year <= year.number and schedule.times.means(instant, date, year) {
        both_years_know_december(
          schedule, date, office, all_holidays, year.number, workdays, next_workdays,
        )
      }
    }
  }
}

// Both plans know the working days for a whole move on either side of the year's last days.
proof fn both_years_know_december(
  schedule: Schedule,
  date: Date,
  office: Days,
  all_holidays: [Holiday],
  year: YearNumber,
  workdays: Workdays,
  next_workdays: Workdays,
) {
  require holidays.are_known(workdays, office, all_holidays, year)
  require holidays.are_known(next_workdays, office, all_holidays, year + 1)
  require 0 < clock.new_year(year + 1).day_number() - date.day_number() <= 31

  claim schedule.falls_on(date, workdays) == schedule.falls_on(date, next_workdays)

  days.only_its_own_year_counts(schedule.days, date, workdays, next_workdays)
  days.only_its_own_year_counts(schedule.office_days, date, workdays, next_workdays)
  if schedule.move is some(direction) {
    prove every due: Date {
      (schedule.days.names(due, workdays)
          and moves.lands_on(due, date, direction, schedule.days, workdays))
        == (schedule.days.names(due, next_workdays)
          and moves.lands_on(due, date, direction, schedule.days, next_workdays))
    } by {
      if -31 <= due.day_number() - date.day_number() <= 31 {
        moves.two_years_agree(
          due, date, direction, schedule.days, office, all_holidays, year, workdays, next_workdays,
        )
      }
    }
  }
}

// The rest says what a wait means, for the claims above. It shares no code with them.

// The runs are all the minutes of the year that come just `wait` after one that a schedule means,
// this year or last.
pub spec fn are_delayed(
  runs: Runs,
  schedules: [Schedule],
  year: Year,
  workdays: Workdays,
  wait: Int,
) -> Bool {
  every minute: Int {
    runs.has(minute)
      == (0 <= minute < year.size
        and if minute < wait {
          was_meant(year.start + minute - wait, schedules, year, workdays)
        } else {
          is_meant(year.start + minute - wait, schedules, year, workdays)
        })
  }
}

// The runs are all the minutes that a schedule meant last year, within `wait` of its end.
pub spec fn are_late(
  runs: [Int],
  schedules: [Schedule],
  year: Year,
  workdays: Workdays,
  wait: Int,
) -> Bool {
  every minute: Int {
    runs.has(minute)
      == (-wait <= minute < 0 and was_meant(year.start + minute, schedules, year, workdays))
  }
}

pub spec fn was_meant(instant: Int, schedules: [Schedule], year: Year, workdays: Workdays) -> Bool {
  any last_year: Year {
    last_year.precedes(year)
      and last_year.start <= instant < last_year.start + last_year.size
      and is_meant(instant, schedules, last_year, workdays)
  }
}
