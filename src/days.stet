// The dates on which a job runs.
import time { Date }

pub type Weekday = sunday | monday | tuesday | wednesday | thursday | friday | saturday

pub const working_week: List<Weekday> = [:monday, :tuesday, :wednesday, :thursday, :friday]

pub fn weekday_of(date: Date) -> Weekday { Weekday.all[date.weekday() % 7] }

pub type Position = nth(time.Day) | last

// Picks out days that come round again.
pub type Rule =
  | weekly(List<Weekday>)
  // Counts only the month's days that fall on these weekdays, as in "the last Friday".
  | monthly(Position, List<Weekday>)
  // Counts from the group's start, or from the first such weekday on or after it.
  | every_nth_day(Stride, Weekday?)

pub type Stride = Int where it >= 1

pub type MonthAndDay = (time.Month, time.Day)

// A stretch of dates, with both of its ends. A yearly one may run over New Year.
pub type Period = yearly(MonthAndDay, MonthAndDay) | dated(Date, Date)

// The dates that meet any of the rules and lie in any of the periods. An empty list allows all.
pub data Group { rules: List<Rule> = [], periods: List<Period> = [], start: Date? = none }

// With nothing included, every date is.
pub data Days { included: List<Group> = [], excluded: List<Group> = [] }

pub fn Days.has(self, date: Date) -> Bool {
  // An exception always wins.
  claim if @excluded.any(group => group.has(date)) { not result }

  is_included = @included.is_empty() or @included.any(group => group.has(date))
  is_included and not @excluded.any(group => group.has(date))
}

pub fn Days.is_unrestricted(self) -> Bool { @included.is_empty() and @excluded.is_empty() }

fn Group.has(self, date: Date) -> Bool {
  if @start is some(start) and date.is_before(start) { return false }

  is_in_period = @periods.is_empty() or @periods.any(period => period.has(date))
  is_in_period and (@rules.is_empty() or @rules.any(rule => rule.has(date, @start)))
}

pub fn Period.is_one_day(self) -> Bool {
  match self {
    :yearly(first, last) => first == last
    :dated(first, last) => first == last
  }
}

fn Period.has(self, date: Date) -> Bool {
  day: MonthAndDay = (date.month, date.day)
  match self {
    :yearly(first, last) if first <= last => first <= day <= last
    :yearly(first, last) => day >= first or day <= last
    :dated(first, last) => not date.is_before(first) and not date.is_after(last)
  }
}

fn Rule.has(self, date: Date, start: Date?) -> Bool {
  match self {
    :weekly(weekdays) => weekdays.has(weekday_of(date))
    :monthly(position, weekdays) => date_in_month(date.year_month(), position, weekdays) == date
    :every_nth_day(stride, weekday) => {
      from = start else panic("a sentence that counts days has to say when it starts")
      wait = if weekday is some(first) { (Int(first) - from.weekday()).floor_mod(7) } else { 0 }
      passed = time.days_between(from, date) - wait
      passed >= 0 and passed % stride == 0
    }
  }
}

// Returns none if the month has no such day, as with a fifth Friday or the 31st.
fn date_in_month(month: time.YearMonth, position: Position, weekdays: [Weekday]) -> Date? {
  dates = month.first_day().through(month.last_day()).filter(date => weekdays.has(weekday_of(date)))
  match position {
    :nth(number) => dates.get(number - 1)
    :last => dates.last()
  }
}
