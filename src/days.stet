// The dates on which a job runs.
import time { Date }
import ./words { Written }

pub type Weekday = sunday | monday | tuesday | wednesday | thursday | friday | saturday

pub const working_week: List<Weekday> = [:monday, :tuesday, :wednesday, :thursday, :friday]

pub fn weekday_of(date: Date) -> Weekday {
  claim result == weekday_on(date.day_number())

  Weekday.all[date.weekday() % 7]
}

pub fn of_years(first: time.Year, last: time.Year) -> List<Date> {
  claim every date: Date { result.has(date) == (first <= date.year <= last) }

  Date { year: first, month: 1, day: 1 }.through(Date { year: last, month: 12, day: 31 })
}

// Which dates are holidays and which are working days, in and around the plan's year. Days that
// name neither have no need of them.
pub data Workdays { holidays: Set<Date> = Set(), working: Set<Date> = Set() }

pub type Position = nth(time.Day) | last

// Picks out days that come round again.
pub type Rule =
  | weekly(List<Weekday>)
  // Counts only the month's days that fall on these weekdays, as in "the last Friday".
  | monthly(Position, List<Weekday>)
  // Counts from the group's start, or from the first such weekday on or after it.
  | every_nth_day(Stride, Weekday?)
  | holidays
  | working_days
  // Counts only the month's working days, as in "the last working day".
  | monthly_working(Position)

pub type Stride = Int where it >= 1

pub type MonthAndDay = (time.Month, time.Day)

// A stretch of dates, with both of its ends. A yearly one may run over New Year.
pub type Period = yearly(MonthAndDay, MonthAndDay) | dated(Date, Date)

// The dates that meet any of the rules and lie in any of the periods. An empty list allows all.
pub data Group { rules: List<Rule> = [], periods: List<Period> = [], start: Date? = none }

// One date, stretch, month or kind of day that's left out.
pub type Exception = Written<Group>

// With nothing included, every date is.
pub data Days { included: List<Group> = [], excluded: List<Exception> = [] }

pub fn Days.has(self, date: Date, workdays: Workdays = Workdays {}) -> Bool {
  claim result == @names(date, workdays)

  // An exception always wins.
  claim if @excluded.any(exception => exception.value.has(date, workdays)) { not result }

  is_included = @included.is_empty() or @included.any(group => group.has(date, workdays))
  is_included and not @leaves_out(date, workdays)
}

pub fn Days.leaves_out(self, date: Date, workdays: Workdays) -> Bool {
  claim result == @excepts(date, workdays)

  @excluded.any(exception => exception.value.has(date, workdays))
}

pub fn Days.less_holidays(self) -> Days {
  claim every date: Date {
    every workdays: Workdays {
      result.names(date, workdays) == (@names(date, workdays) and not workdays.holidays.has(date))
    }
  }

  holidays = Exception { value: Group { rules: [:holidays] }, text: "holidays" }
  Days { ..self, excluded: @excluded + [holidays] }
}

pub fn Days.is_unrestricted(self) -> Bool { @included.is_empty() and @excluded.is_empty() }

pub fn Group.has(self, date: Date, workdays: Workdays) -> Bool {
  claim result == @names(date, workdays)

  if @start is some(start) and date.is_before(start) { return false }

  is_in_period = @periods.is_empty() or @periods.any(period => period.has(date))
  is_in_period and (@rules.is_empty() or @rules.any(rule => rule.has(date, @start, workdays)))
}

pub fn Group.is_narrowed(self) -> Bool { not @periods.is_empty() or @start is not none }

pub fn Group.is_monthly(self) -> Bool {
  not @rules.is_empty() and @rules.all(rule => rule.is_monthly())
}

// Returns the day of the month on which it begins.
pub fn Period.first_day(self) -> time.Day {
  match self {
    :yearly((_, day), _) => day
    :dated(first, _) => first.day
  }
}

pub fn Period.is_one_day(self) -> Bool {
  match self {
    :yearly(first, last) => first == last
    :dated(first, last) => first == last
  }
}

fn Period.has(self, date: Date) -> Bool {
  claim result == @names(date)

  day: MonthAndDay = (date.month, date.day)
  match self {
    :yearly(first, last) if first <= last => first <= day <= last
    :yearly(first, last) => day >= first or day <= last
    :dated(first, last) => not date.is_before(first) and not date.is_after(last)
  }
}

pub fn Rule.is_monthly(self) -> Bool { self is :monthly(_, _) | :monthly_working(_) }

pub fn Rule.needs_workdays(self) -> Bool {
  match self {
    :weekly(_) | :monthly(_, _) | :every_nth_day(_, _) => false
    :holidays | :working_days | :monthly_working(_) => true
  }
}

fn Rule.has(self, date: Date, start: Date?, workdays: Workdays) -> Bool {
  claim result == @names(date, start, workdays)

  match self {
    :weekly(weekdays) => weekdays.has(weekday_of(date))
    :monthly(position, weekdays) => is_at(date, position, weekdays)
    :every_nth_day(stride, weekday) => {
      from = start else panic("a sentence that counts days has to say when it starts")
      wait = if weekday is some(first) { (Int(first) - from.weekday()).floor_mod(7) } else { 0 }
      prove if weekday is some(wanted) {
        every first in from.day_number()..from.day_number() + 7 {
          (weekday_on(first) == wanted) == (first == from.day_number() + wait)
        }
      }

      passed = time.days_between(from, date) - wait
      spec first_day = from.day_number() + wait
      prove if weekday is some(wanted) { weekday_on(first_day) == wanted }
      passed >= 0 and passed % stride == 0
    }
    :holidays => workdays.holidays.has(date)
    :working_days => workdays.working.has(date)
    :monthly_working(position) => workdays.is_at(date, position)
  }
}

// A month may have no such day, as with a fifth Friday or the 31st.
fn is_at(date: Date, position: Position, weekdays: [Weekday]) -> Bool {
  claim result == is_placed(date, position, weekdays)

  if not weekdays.has(weekday_of(date)) { return false }

  month = date.year_month()
  proof first_day_apart(weekdays, date.day_number(), month.last_day().day_number() + 1)
  match position {
    :nth(number) => count_on(weekdays, month.first_day(), date) == number
    :last => count_on(weekdays, date, month.last_day()) == 1
  }
}

fn count_on(weekdays: [Weekday], first: Date, last: Date) -> Size {
  claim result == days_on(weekdays, first.day_number(), last.day_number() + 1)

  first.through(last).count(date => weekdays.has(weekday_of(date)))
}

fn Workdays.is_at(self, date: Date, position: Position) -> Bool {
  claim result == @is_placed(date, position)

  if not @working.has(date) { return false }

  month = date.year_month()
  proof first_working_day_apart(self, date.day_number(), month.last_day().day_number() + 1)
  match position {
    :nth(number) => @count_working(month.first_day(), date) == number
    :last => @count_working(date, month.last_day()) == 1
  }
}

fn Workdays.count_working(self, first: Date, last: Date) -> Size {
  claim result == @working_in(first.day_number(), last.day_number() + 1)

  first.through(last).count(date => @working.has(date))
}

// The rest says what the words mean, for the claims above. It shares no code with them.

pub spec fn Days.names(self, date: Date, workdays: Workdays) -> Bool {
  (@included.size == 0 or any group in @included { group.names(date, workdays) })
    and not @excepts(date, workdays)
}

pub spec fn Days.excepts(self, date: Date, workdays: Workdays) -> Bool {
  any exception in @excluded { exception.value.names(date, workdays) }
}

pub spec fn Group.names(self, date: Date, workdays: Workdays) -> Bool {
  (if @start is some(start) { start.day_number() <= date.day_number() })
    and (@periods.size == 0 or any period in @periods { period.names(date) })
    and (@rules.size == 0 or any rule in @rules { rule.names(date, @start, workdays) })
}

spec fn Period.names(self, date: Date) -> Bool {
  match self {
    :yearly(first, last) => {
      steps_between(first, (date.month, date.day)) <= steps_between(first, last)
    }
    :dated(first, last) => first.day_number() <= date.day_number() <= last.day_number()
  }
}

// Counts forward, and round past New Year, on a calendar in which every month has 31 days.
spec fn steps_between(from: MonthAndDay, to: MonthAndDay) -> Int {
  ((to.0 - from.0) * 31 + to.1 - from.1).floor_mod(12 * 31)
}

spec fn Rule.names(self, date: Date, start: Date?, workdays: Workdays) -> Bool {
  day = date.day_number()
  match self {
    :weekly(weekdays) => weekdays.has(weekday_on(day))
    :monthly(position, weekdays) => is_placed(date, position, weekdays)
    :every_nth_day(stride, weekday) => {
      from = start?.day_number() else return false
      any first in from..from + 7 {
        (if weekday is some(wanted) { weekday_on(first) == wanted } else { first == from })
          and first <= day
          and (day - first) % stride == 0
      }
    }
    :holidays => workdays.holidays.has(date)
    :working_days => workdays.working.has(date)
    :monthly_working(position) => workdays.is_placed(date, position)
  }
}

// The date falls on one of the weekdays, and has the right number of such days before or after it.
spec fn is_placed(date: Date, position: Position, weekdays: [Weekday]) -> Bool {
  day = date.day_number()
  first = day - date.day + 1
  end = first + time.days_in_month(date.year, date.month)
  weekdays.has(weekday_on(day)) and match position {
    :nth(number) => days_on(weekdays, first, day) == number - 1
    :last => days_on(weekdays, day + 1, end) == 0
  }
}

// Counts the days from `first` up to `end` that fall on these weekdays.
spec fn days_on(weekdays: [Weekday], first: Int, end: Int) -> Int {
  claim result >= 0
  decreases end - first

  if end <= first { return 0 }

  days_on(weekdays, first, end - 1) + Int(weekdays.has(weekday_on(end - 1)))
}

// It's a working day, and its month has the right number of them before or after it.
spec fn Workdays.is_placed(self, date: Date, position: Position) -> Bool {
  day = date.day_number()
  first = day - date.day + 1
  end = first + time.days_in_month(date.year, date.month)
  @working.has(date) and match position {
    :nth(number) => @working_in(first, day) == number - 1
    :last => @working_in(day + 1, end) == 0
  }
}

// Counts the working days from `first` up to `end`.
spec fn Workdays.working_in(self, first: Int, end: Int) -> Int {
  claim result >= 0
  decreases end - first

  if end <= first { return 0 }

  @working_in(first, end - 1)
    + Int(time.DayNumber.of(end - 1) is some(day) and @working.has(Date.from_day_number(day)))
}

// Day 0, which is January 1, 1970, was a Thursday.
pub spec fn weekday_on(day: Int) -> Weekday {
  Weekday.all[(day + Int(Weekday.thursday)).floor_mod(7)]
}

// The usual positions, as a person would find them on a wall calendar.
pub proof fn positions_are_as_on_a_calendar(date: Date, weekday: Weekday, number: time.Day) {
  spec falls_on_it = weekday_on(date.day_number()) == weekday
  spec month_size = time.days_in_month(date.year, date.month)

  claim is_placed(date, :last, [weekday]) == (falls_on_it and date.day + 7 > month_size)
  claim is_placed(date, :nth(number), [weekday]) == (falls_on_it and date.day.ceil_div(7) == number)
  claim is_placed(date, :last, Weekday.all) == (date.day == month_size)
  claim is_placed(date, :nth(number), Weekday.all) == (date.day == number)

  day = date.day_number()
  one_in_seven(weekday, day - date.day + 1, day)
  one_in_seven(weekday, day + 1, day - date.day + 1 + month_size)
  all_are_counted(day - date.day + 1, day)
}

pub spec fn Workdays.agree(self, other: Workdays, first_year: Int, last_year: Int) -> Bool {
  every date: Date {
    if first_year <= date.year <= last_year {
      @holidays.has(date) == other.holidays.has(date)
        and @working.has(date) == other.working.has(date)
    }
  }
}

// Whether a date is named doesn't depend on another year's holidays or working days.
pub proof fn only_its_own_year_counts(days: Days, date: Date, one: Workdays, other: Workdays) {
  require one.agree(other, date.year, date.year)
  claim days.names(date, one) == days.names(date, other)
  claim days.excepts(date, one) == days.excepts(date, other)

  day = date.day_number()
  first = day - date.day + 1
  end = first + time.days_in_month(date.year, date.month)
  counts_agree(one, other, date.year, first, day)
  counts_agree(one, other, date.year, day + 1, end)
}

proof fn counts_agree(one: Workdays, other: Workdays, year: time.Year, first: Int, end: Int) {
  require one.agree(other, year, year)
  require Date { year, month: 1, day: 1 }.day_number() <= first
  require end <= Date { year, month: 12, day: 31 }.day_number() + 1
  claim one.working_in(first, end) == other.working_in(first, end)
  decreases end - first

  if first < end { counts_agree(one, other, year, first, end - 1) }
}

proof fn first_day_apart(weekdays: [Weekday], first: Int, end: Int) {
  require first < end
  claim days_on(weekdays, first, end)
    == Int(weekdays.has(weekday_on(first))) + days_on(weekdays, first + 1, end)
}

proof fn first_working_day_apart(workdays: Workdays, first: Int, end: Int) {
  require first < end
  claim workdays.working_in(first, end)
    == workdays.working_in(first, first + 1) + workdays.working_in(first + 1, end)
}

proof fn one_in_seven(weekday: Weekday, first: Int, end: Int) {
  require first <= end
  claim days_on([weekday], first, end)
    == (end + 10 - Int(weekday)).floor_div(7) - (first + 10 - Int(weekday)).floor_div(7)
}

proof fn all_are_counted(first: Int, end: Int) {
  require first <= end
  claim days_on(Weekday.all, first, end) == end - first
}
