// Finds the exceptions that leave out nothing, and so are probably mistakes.
import time { Date }
import ./clock { Year }
import ./days { Days, Exception, Workdays }
import ./moves
import ./schedule { Runs, Schedule, are_meant, expand, is_meant }
import ./waits

// Returns the exceptions that leave out nothing. Each is judged as if it were the only one in
// `days`, so two that overlap are fine. Those in `office_days` are another line's, and stay.
// `wait` is the longest that any of the job's servers waits.
pub fn idle_in(
  schedule: Schedule,
  year: Year,
  workdays: Workdays = Workdays {},
  wait: Size = 0,
) -> List<Exception> {
  claim result == schedule.days.excluded.filter(
    exception => not loses_a_run_to(schedule, exception, year, workdays)
      and not is_rescued_by(schedule, exception, year, workdays)
      and not loses_a_late_run_to(schedule, exception, year, workdays, wait)
  )

  if schedule.days.excluded.is_empty() { return [] }

  all_runs = expand([excepting(schedule, [])], year, workdays)
  stranded = moves.stranded_dates(excepting(schedule, []), year, workdays)
  all_late = waits.late_runs([excepting(schedule, [])], year, workdays, wait)
  schedule.days.excluded.filter(exception => {
    not loses_any(schedule, all_runs, exception, year, workdays)
      and not drops_any(schedule, stranded, exception, year, workdays)
      and not loses_any_late(schedule, all_late, exception, year, workdays, wait)
  })
}

fn loses_any(
  schedule: Schedule,
  all_runs: Runs,
  exception: Exception,
  year: Year,
  workdays: Workdays,
) -> Bool {
  proved require are_meant(all_runs, [excepting(schedule, [])], year, workdays)
  claim result == loses_a_run_to(schedule, exception, year, workdays)

  not expand([excepting(schedule, [exception])], year, workdays).has_all(all_runs)
}

fn loses_any_late(
  schedule: Schedule,
  all_late: [Int],
  exception: Exception,
  year: Year,
  workdays: Workdays,
  wait: Size,
) -> Bool {
  proved require waits.are_late(all_late, [excepting(schedule, [])], year, workdays, wait)
  claim result == loses_a_late_run_to(schedule, exception, year, workdays, wait)

  if all_late.is_empty() { return false }

  kept = waits.late_runs([excepting(schedule, [exception])], year, workdays, wait)
  all_late.any(run => not kept.has(run))
}

fn drops_any(
  schedule: Schedule,
  stranded: [Date],
  exception: Exception,
  year: Year,
  workdays: Workdays,
) -> Bool {
  proved require every due: Date {
    stranded.has(due)
      == (due.year == year.number and moves.strands(excepting(schedule, []), due, workdays))
  }

  claim result == is_rescued_by(schedule, exception, year, workdays)

  stranded.any(date => exception.value.has(date, workdays))
}

fn excepting(schedule: Schedule, take excluded: List<Exception>) -> Schedule {
  Schedule { ..schedule, days: Days { included: schedule.days.included, excluded } }
}

// The rest says what it is to leave out something, for the claims above. It shares no code with
// them.

// Some minute of the year is meant with no exceptions, but not with just this one.
spec fn loses_a_run_to(
  schedule: Schedule,
  exception: Exception,
  year: Year,
  workdays: Workdays,
) -> Bool {
  with_none = Schedule { ..schedule, days: Days { ..schedule.days, excluded: [] } }
  with_one = Schedule { ..schedule, days: Days { ..schedule.days, excluded: [exception] } }
  any minute in 0..year.size {
    is_meant(year.start + minute, [with_none], year, workdays)
      and not is_meant(year.start + minute, [with_one], year, workdays)
  }
}

// The same, for a minute that a server is still waiting for when the year begins.
spec fn loses_a_late_run_to(
  schedule: Schedule,
  exception: Exception,
  year: Year,
  workdays: Workdays,
  wait: Int,
) -> Bool {
  with_none = Schedule { ..schedule, days: Days { ..schedule.days, excluded: [] } }
  with_one = Schedule { ..schedule, days: Days { ..schedule.days, excluded: [exception] } }
  any minute in -wait..0 {
    waits.was_meant(year.start + minute, [with_none], year, workdays)
      and not waits.was_meant(year.start + minute, [with_one], year, workdays)
  }
}

// The exception drops a due date that has nowhere to move to. That takes no run, but the job would
// be refused without it.
spec fn is_rescued_by(
  schedule: Schedule,
  exception: Exception,
  year: Year,
  workdays: Workdays,
) -> Bool {
  with_none = Schedule { ..schedule, days: Days { ..schedule.days, excluded: [] } }
  any due: Date {
    due.year == year.number
      and moves.strands(with_none, due, workdays)
      and exception.value.names(due, workdays)
  }
}
