// The author's holidays, and the working days that they leave.
import time { Date }
import ./clock { YearNumber }
import ./days { Days, Workdays }

// One "when" line of a holiday. If it's observed, a weekend's date adds the nearest weekday.
pub data Observance { days: Days, is_observed: Bool = false }

pub data Holiday { name: Text, place: Text, observances: List<Observance> }

// A run may move across New Year, so this covers the years on both sides too.
pub fn workdays(office: Days, holidays: [Holiday], year: YearNumber) -> Workdays {
  claim are_known(result, office, holidays, year)

  dates = days.of_years(year - 1, year + 1)
  shut = Set.of(dates.filter(date => holidays.any(holiday => holiday.has(date))))
  working = Set.of(dates.filter(date => office.has(date) and not shut.has(date)))
  Workdays { holidays: shut, working }
}

pub fn Holiday.dates_in(self, year: time.Year) -> List<Date> {
  claim every date: Date { result.has(date) == (date.year == year and @names(date)) }

  days.of_years(year, year).filter(date => @has(date))
}

fn Holiday.has(self, date: Date) -> Bool {
  claim result == @names(date)

  @observances.any(observance => observance.has(date))
}

fn Observance.has(self, date: Date) -> Bool {
  claim result == @names(date)

  @days.has(date) or (@is_observed and weekend_day_beside(date) is some(other) and @days.has(other))
}

fn weekend_day_beside(date: Date) -> Date? {
  match days.weekday_of(date) {
    :friday => date.plus_days(1)
    :monday => date.plus_days(-1)
    else => none
  }
}

// The rest says what a holiday's lines mean, for the claims above. It shares no code with them.

pub spec fn are_known(found: Workdays, office: Days, holidays: [Holiday], year: Int) -> Bool {
  every date: Date {
    if year - 1 <= date.year <= year + 1 {
      found.holidays.has(date) == (any holiday in holidays { holiday.names(date) })
        and found.working.has(date)
          == (office.names(date, Workdays {}) and not found.holidays.has(date))
    }
  }
}

spec fn Holiday.names(self, date: Date) -> Bool {
  any observance in @observances { observance.names(date) }
}

spec fn Observance.names(self, date: Date) -> Bool {
  @days.names(date, Workdays {})
    or (@is_observed and any actual: Date {
      @days.names(actual, Workdays {}) and is_observed_on(actual, date)
    })
}

spec fn is_observed_on(actual: Date, date: Date) -> Bool {
  day = actual.day_number()
  (days.weekday_on(day) == :saturday and date.day_number() == day - 1)
    or (days.weekday_on(day) == :sunday and date.day_number() == day + 1)
}
