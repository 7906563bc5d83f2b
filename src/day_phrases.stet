// Reads the phrases that name days, such as "the last Friday of the month" or "in March and June".
// It notes how each is worded, and leaves day_refusals.stet to say whether that's clear.
import time { Date }
import ./days { MonthAndDay, Period, Position, Rule, Weekday }
import ./words { Mistake, Words, Written, written }

// Each rule or period has the words that name it alone, such as "in June" for "in March and June".
pub type Named =
  | rules(List<Written<Rule>>)     // "on Mondays"
  | dates(List<Written<Period>>)   // "on December 24"
  | within(List<Written<Period>>)  // "in March", which narrows the rules before it
  | starting(Written<Date>)

// The little word that a list of days may begin with.
pub type Opening = on | every | each | in | of | during | from

// The days that a phrase names, and what its wording shows that they don't.
pub data Phrase {
  named: Named,
  opening: Opening? = none,
  is_daily: Bool = false,               // "daily", which has the same rule as "Sunday to Saturday"
  ends_in_plural: Bool = false,         // "Sundays" or "working days"
  has_range: Bool = false,              // "Monday to Friday" or "May through July"
  has_bare_count: Bool = false,         // "the last", which is in words and has no noun
  has_mixed_counts: Bool = false,       // "the 1st and last", in both figures and words
  says_of_the_month: Bool = false,      // or "of every month"
  has_month_before_date: Bool = false,  // "January and July 1"
}

pub fn Phrase.has_rule(self, is_wanted: fn(Rule) -> Bool) -> Bool {
  @named is :rules(rules) and rules.any(rule => is_wanted(rule.value))
}

// Leaves the words unread if they don't go on with days.
pub fn take_phrase(edit words: Words) -> Phrase? {
  beginning = words
  if words.take_one_of("starting on|starting") {
    start = Date.parse(words.peek()) else fail words.expected("a date such as 2027-01-08")
    words.skip()
    return Phrase { named: :starting(written(start, [words.text_since(beginning)])) }
  }

  if take_stride(edit words) is some(phrase) { return phrase }

  var rest = words
  opening = take_opening(edit rest)
  prefix = rest.text_since(beginning)
  listed = take_kinds(edit rest, prefix)
    else take_monthly(edit rest, prefix)
    else take_periods(edit rest, prefix, opening)
    else return none

  has_range = rest.read_since(words).any(word => word is "to" | "through" | "until")
  words = rest
  Phrase { ..listed, opening, has_range }
}

fn take_opening(edit words: Words) -> Opening? {
  opening = try Opening.from_name(words.peek())
  words.skip()
  opening
}

// Takes "every day", "every 10 days", "every 2 weeks on Monday" or "every other Friday".
fn take_stride(edit words: Words) -> Phrase? {
  beginning = words
  if take_days_apart(edit words) is some(count) {
    is_daily = count == 1
    rule: Rule = if is_daily { :weekly(copy Weekday.all) } else { :every_nth_day(count, none) }
    return Phrase { named: :rules([written(rule, [words.text_since(beginning)])]), is_daily }
  }

  weeks = try take_weeks_apart(edit words)
  Phrase { named: :rules(weekly_rules(weeks, edit words, beginning)) }
}

fn take_days_apart(edit words: Words) -> Int? {
  if words.take_one_of("daily") { 1 } else { words.take_every("days|day") }
}

fn take_weeks_apart(edit words: Words) -> Int? {
  if words.take_one_of("weekly") { return 1 }
  if weekday_named(words.peek(2)) is not none and words.take_one_of("every other") { return 2 }

  words.take_every("weeks|week")
}

// Takes any weekdays that follow "every 2 weeks" or the like.
fn weekly_rules(weeks: Int, edit words: Words, beginning: Words) -> List<Written<Rule>> {
  stride = weeks.checked_mul(7) else fail Mistake { message: "that's too many weeks to count" }
  has_on = words.take_one_of("on")
  prefix = words.text_since(beginning)
  weekdays = words.take_list((edit item) => take_weekday(edit item))
  if weekdays.is_empty() {
    if has_on { fail words.expected("a day such as Friday") }

    return [written(Rule.every_nth_day(stride, none), [prefix])]
  }

  weekdays.map(day => {
    rule: Rule = if weeks == 1 { :weekly([day.value]) } else { :every_nth_day(stride, day.value) }
    written(rule, [prefix, day.text])
  })
}

fn weekday_named(word: Str) -> Weekday? {
  Weekday.all.first_where(day => word == day.name or word == day.name[..3])
}

fn take_weekday(edit words: Words) -> Weekday? {
  weekday = try weekday_named(words.peek())
  words.skip()
  weekday
}

pub const working_day = "working day|business day"

// Takes a list such as "Mondays, weekends and holidays".
fn take_kinds(edit words: Words, prefix: Text) -> Phrase? {
  kinds = words.take_list((edit item) => take_kind(edit item))
  if kinds.is_empty() { return none }

  Phrase {
    named: :rules(kinds.map(kind => written(kind.value, [prefix, kind.text]))),
    ends_in_plural: is_plural(words.previous()),
  }
}

fn is_plural(word: Str) -> Bool {
  one = word.strip_suffix("s") else return false
  one is "weekday" | "weekend" | "holiday" | "day" or Weekday.all.any(day => one == day.name)
}

// Takes "holidays", "working days" or some days of the week.
fn take_kind(edit words: Words) -> Rule? {
  if words.take_one_of("holidays|holiday") { return :holidays }
  if words.take_one_of("working days|business days|{working_day}") { return :working_days }

  :weekly(try take_weekdays(edit words))
}

// Takes "Monday", "Mondays", "Friday to Monday", "weekdays" or "weekends".
fn take_weekdays(edit words: Words) -> List<Weekday>? {
  if words.take_one_of("weekdays|weekday") { return days.working_week }
  if words.take_one_of("weekends|weekend") { return [:saturday, :sunday] }

  first = try weekday_named(words.peek().trim_suffix("s"))
  words.skip()
  if not words.take_one_of("to|through|until") { return [first] }

  last = take_weekday(edit words) else fail words.expected("a day such as Friday")
  List.filled_by(
    (Int(last) - Int(first)).floor_mod(7) + 1,
    at => Weekday.all[(Int(first) + at) % 7],
  )
}

data Ordinal { position: Position, is_numeral: Bool }

const ordinal_words: List<Text> = ["first", "second", "third", "fourth", "fifth"]

fn numeral(word: Str) -> time.Day? {
  digits = try ["st", "nd", "rd", "th"].filter_map(suffix => word.strip_suffix(suffix)).first()
  time.Day.of(try digits.parse_digits(10))
}

fn take_ordinal(edit words: Words) -> Ordinal? {
  size = if words.peek() == "the" { 2 } else { 1 }
  word = words.peek(size - 1)
  position: Position = if word == "last" {
    :last
  } else {
    :nth(try (numeral(word) else ordinal_words.find(word).map(at => at + 1)))
  }

  words.skip(size)
  Ordinal { position, is_numeral: numeral(word) is not none }
}

// The days of a month that an ordinal counts.
type Counted = weekdays(List<Weekday>) | working_days

fn Counted.rule(self, position: Position) -> Rule {
  match self {
    :weekdays(weekdays) => :monthly(position, weekdays)
    :working_days => :monthly_working(position)
  }
}

// Takes "the 1st and 15th", "the last working day" or "the first and third Tuesday of the month".
fn take_monthly(edit words: Words, prefix: Text) -> Phrase? {
  ordinals = words.take_list((edit item) => take_ordinal(edit item))
  if ordinals.is_empty() { return none }

  // Each of these is counted by itself.
  var kinds = words
    .take_list((edit item) => take_weekday(edit item))
    .map(day => written(Counted.weekdays([day.value]), [day.text]))
  after_lists = words
  if kinds.is_empty() and words.take_one_of("weekday") {
    kinds = [written(Counted.weekdays(days.working_week), [])]
  }

  if kinds.is_empty() and words.take_one_of(working_day) {
    kinds = [written(Counted.working_days, [])]
  }

  has_noun = not kinds.is_empty() or words.take_one_of("days|day")
  if kinds.is_empty() { kinds = [written(Counted.weekdays(copy Weekday.all), [])] }

  says_of_the_month = words.take_one_of("of the month|of every month|of each month")
  suffix = words.text_since(after_lists)
  var rules = List<Written<Rule>>()
  for kind in kinds {
    for ordinal in ordinals {
      rules.push(written(kind.value.rule(ordinal.value.position), [
        prefix,
        ordinal.text,
        kind.text,
        suffix,
      ]))
    }
  }

  has_words = ordinals.any(ordinal => not ordinal.value.is_numeral)
  Phrase {
    named: :rules(rules),
    has_bare_count: has_words and not has_noun,
    has_mixed_counts: has_words and ordinals.any(ordinal => ordinal.value.is_numeral),
    says_of_the_month,
  }
}

// Takes a list of months, dates or stretches.
fn take_periods(edit words: Words, prefix: Text, opening: Opening?) -> Phrase? {
  // In "Mondays in March and December 24 to January 2", those dates aren't among the months.
  is_within = opening is some(:in | :of | :during | :from)
  var has_month_before_date = false
  listed = words.take_list((edit item) => {
    // The list stops there, so that no later mistake in it is reported first.
    if has_month_before_date { return none }

    has_month_before_date = opening is not some(:in | :of | :during) and is_month_before_date(item)
    period = try if opening is some(:in | :of) {
      take_months(edit item)
    } else {
      take_period(edit item)
    }

    if is_within and period.is_one_day() { none } else { period }
  })

  if listed.is_empty() { return none }

  // "Every January" names no days, but a month before a date is the mistake to report.
  if opening is some(:every | :each) and not has_month_before_date { return none }

  periods = listed.map(period => written(period.value, [prefix, period.text]))
  Phrase {
    named: if is_within { :within(periods) } else { :dates(periods) },
    has_month_before_date,
  }
}

// The date may be another phrase's, as in "January and on July 1".
fn is_month_before_date(take words: Words) -> Bool {
  if month_named(words.peek()) is none { return false }

  words.skip()
  if not words.take_one_of(", and|,|and") { return false }

  words.take_one_of("on")
  take_period(edit words) is some(:yearly(first, last)) and first == last
}

// Takes "March" or "May to July".
fn take_months(edit words: Words) -> Period? {
  var rest = words
  period = try take_period(edit rest)
  if rest.read_since(words).any(word => word[0].is_digit()) { return none }

  words = rest
  period
}

// Takes a month, a day of the year or a full date, or two of a kind with "to" between them.
fn take_period(edit words: Words) -> Period? {
  first = try take_single_period(edit words)
  if not words.take_one_of("to|through|until") { return first }

  last = take_single_period(edit words) else fail words.expected("a month or a date")
  match (first, last) {
    (:yearly(from, _), :yearly(_, to)) => :yearly(from, to)
    (:dated(from, _), :dated(_, to)) if not to.is_before(from) => :dated(from, to)
    (:dated(from, _), :dated(_, to)) => fail Mistake { message: "{to} comes before {from}" }
    else => fail Mistake { message: "give the year at both ends of the dates, or at neither" }
  }
}

fn take_single_period(edit words: Words) -> Period? {
  word = words.peek()
  if Date.parse(word) is some(date) {
    words.skip()
    return :dated(date, date)
  }

  month = try month_named(word)
  words.skip()

  most_days = time.days_in_month(2000, month)  // That was a leap year.
  day = (words.peek().parse_digits(10) else numeral(words.peek()))
    else return :yearly((month, 1), (month, most_days))

  if day < 1 or day > most_days {
    fail Mistake { message: "{time.month_names[month - 1]} has no day {day}" }
  }

  words.skip()
  :yearly((month, day), (month, day))
}

fn month_named(word: Str) -> time.Month? {
  1 + try time.month_names.find_where(name => {
    word.equals_no_case_ascii(name) or word.equals_no_case_ascii(name[..3])
  })
}
