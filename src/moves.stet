// Moves a run from the date on which it's due to a working day, and lists a year's moves.
// Throughout, `days` picks the due dates, and a move passes over its exceptions.
import time { Date }
import ./clock { Year }
import ./days { Days, Workdays }
import ./holidays { Holiday }
import ./schedule { Schedule }

pub const longest_move = 31

pub table Direction | step: Int {
  before            | -1
  after             | 1
}

pub data Move { due: Date, lands: Date }

// Returns none if the move would be too long.
pub fn landing(due: Date, direction: Direction, days: Days, workdays: Workdays) -> Date? {
  claim every date: Date {
    (result == date) == lands_on(due, date, direction, days, workdays)
  }

  // Nothing lands where the office is shut, or leaves a day on which it could have run.
  claim if result is some(date) { workdays.working.has(date) }
  claim if workdays.working.has(due) and days.names(due, workdays) { result == due }

  for distance in 0..longest_move + 1 {
    invariant every other: Date {
      if 0 <= distance_to(due, other, direction) < distance {
        not is_allowed(other, days, workdays)
      }
    }

    date = try due.plus_days(direction.step * distance)
    if workdays.working.has(date) and not days.leaves_out(date, workdays) { return date }
  }

  none
}

pub fn any_lands_on(date: Date, direction: Direction, days: Days, workdays: Workdays) -> Bool {
  claim result == gets_a_run(date, direction, days, workdays)

  for distance in 0..longest_move + 1 {
    invariant every other: Date {
      if distance_to(other, date, direction) < distance and days.names(other, workdays) {
        not lands_on(other, date, direction, days, workdays)
      }
    }

    due = date.plus_days(-direction.step * distance) else continue
    if landing(due, direction, days, workdays) == date and days.has(due, workdays) { return true }
  }

  false
}

// Lists the moves from or to a date in the year, each once.
pub fn in_year(schedules: [Schedule], year: Year, workdays: Workdays) -> List<Move> {
  claim are_moves(result, schedules, year, workdays)

  var found = Set<Move>()
  for done, schedule in schedules {
    invariant every move: Move {
      found.has(move)
        == ((move.due.year == year.number or move.lands.year == year.number)
          and any earlier in schedules[..done] { makes(earlier, move, workdays) })
    }

    found.extend(moves_of(schedule, year, workdays))
  }

  found.keys().sorted_by(move => move.due)
}

fn moves_of(schedule: Schedule, year: Year, workdays: Workdays) -> List<Move> {
  claim every move: Move {
    result.has(move)
      == ((move.due.year == year.number or move.lands.year == year.number)
        and makes(schedule, move, workdays))
  }

  days.of_years(year.number - 1, year.number + 1)
    .filter_map(due => moved_from(schedule, due, workdays).map(lands => Move { due, lands }))
    .filter(move => move.due.year == year.number or move.lands.year == year.number)
}

// Returns none if nothing is due then, or it stays where it is.
fn moved_from(schedule: Schedule, due: Date, workdays: Workdays) -> Date? {
  claim every lands: Date {
    (result == lands) == makes(schedule, Move { due, lands }, workdays)
  }

  direction = try schedule.move
  if not schedule.days.has(due, workdays) { return none }

  lands = try landing(due, direction, schedule.days, workdays)
  if lands == due { none } else { lands }
}

// Lists the year's due dates that have no working day near enough to move to.
pub fn stranded_dates(schedule: Schedule, year: Year, workdays: Workdays) -> List<Date> {
  claim every due: Date {
    result.has(due) == (due.year == year.number and strands(schedule, due, workdays))
  }

  direction = schedule.move else return []
  days.of_years(year.number, year.number).filter(due => {
    schedule.days.has(due, workdays) and landing(due, direction, schedule.days, workdays) is none
  })
}

// Whichever of two years in a row a date is due in or lands in, both years' plans take it to the
// same one day. Each plan runs just the days of its own year, so it's neither lost nor run twice.
pub proof fn two_years_agree(
  due: Date,
  date: Date,
  direction: Direction,
  chosen: Days,
  office: Days,
  all_holidays: [Holiday],
  year: Int,
  this_year: Workdays,
  next_year: Workdays,
) {
  require holidays.are_known(this_year, office, all_holidays, year)
  require holidays.are_known(next_year, office, all_holidays, year + 1)
  require year <= due.year <= year + 1, year <= date.year <= year + 1

  claim chosen.names(due, this_year) == chosen.names(due, next_year)
  claim lands_on(due, date, direction, chosen, this_year)
    == lands_on(due, date, direction, chosen, next_year)

  days.only_its_own_year_counts(chosen, due, this_year, next_year)

  prove every other: Date {
    if year <= other.year <= year + 1 {
      is_allowed(other, chosen, this_year) == is_allowed(other, chosen, next_year)
    }
  } by {
    if year <= other.year <= year + 1 {
      days.only_its_own_year_counts(chosen, other, this_year, next_year)
    }
  }
}

// The rest says what a move means, for the claims above. It shares no code with them.

pub spec fn are_moves(
  found: [Move],
  schedules: [Schedule],
  year: Year,
  workdays: Workdays,
) -> Bool {
  found.all_distinct(move => move) and every move: Move {
    found.has(move)
      == ((move.due.year == year.number or move.lands.year == year.number)
        and any schedule in schedules { makes(schedule, move, workdays) })
  }
}

spec fn makes(schedule: Schedule, move: Move, workdays: Workdays) -> Bool {
  schedule.move is some(direction)
    and schedule.days.names(move.due, workdays)
    and move.lands != move.due
    and lands_on(move.due, move.lands, direction, schedule.days, workdays)
}

pub spec fn strands(schedule: Schedule, due: Date, workdays: Workdays) -> Bool {
  schedule.move is some(direction)
    and schedule.days.names(due, workdays)
    and every date: Date { not lands_on(due, date, direction, schedule.days, workdays) }
}

pub spec fn gets_a_run(date: Date, direction: Direction, days: Days, workdays: Workdays) -> Bool {
  any due: Date {
    days.names(due, workdays) and lands_on(due, date, direction, days, workdays)
  }
}

// The date is the nearest that's allowed in that direction, and it's no more than 31 days away.
pub spec fn lands_on(
  due: Date,
  date: Date,
  direction: Direction,
  days: Days,
  workdays: Workdays,
) -> Bool {
  0 <= distance_to(due, date, direction) <= 31
    and is_allowed(date, days, workdays)
    and every other: Date {
      if 0 <= distance_to(due, other, direction) < distance_to(due, date, direction) {
        not is_allowed(other, days, workdays)
      }
    }
}

spec fn distance_to(from: Date, to: Date, direction: Direction) -> Int {
  match direction {
    :before => from.day_number() - to.day_number()
    :after => to.day_number() - from.day_number()
  }
}

spec fn is_allowed(date: Date, days: Days, workdays: Workdays) -> Bool {
  workdays.working.has(date) and not days.excepts(date, workdays)
}
