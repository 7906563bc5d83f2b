// Refuses days that could be read in two ways, since a wrong guess would add or lose runs without a
// word.
//
// A line is refused for the first mistake that's found, so the order of the checks matters. It's
// the order of this file: `check_phrase` and then `check_join` for each phrase in turn, and
// `check_line` at the end. Words that can't be read at all, such as "February 30", are refused by
// day_phrases.stet as it comes to them.
import time
import ./day_lists { DayLists, Link, WrittenGroup }
import ./day_phrases { Phrase }
import ./days { Group, Rule, Weekday }
import ./words { Mistake }

// What comes before a phrase in its line.
pub data Context {
  link: Link,
  previous: Phrase?,  // the clause before, if that was for days
  is_after_move: Bool,
}

// Checks a phrase that has just been read, before it's added to `lists`.
pub fn check_phrase(phrase: Phrase, context: Context, lists: DayLists) {
  is_exception = lists.is_excepting(context.link)

  // In "every Friday except the last", the last may be a Friday too. This comes before the phrase's
  // own wording, since adding "of the month" wouldn't mend it.
  if is_exception
      and phrase.has_bare_count
      and lists.included.any(group => names_days_to_count(group)) {
    fail Mistake {
      message: "it's unclear what this exception counts, so say \"the last Friday\" or \"the last "
        + "day\", or use figures for a date, as in \"the 4th of July\"",
    }
  }

  check_own_wording(phrase)

  if context.is_after_move and not is_exception {
    fail Mistake {
      message: "a move covers all the days, so put them before it, with their months and \"starting\"",
    }
  }

  // In "during office hours and on Saturdays", the Saturdays would become the only days.
  if context.link is :conjunction and context.previous is none {
    fail Mistake {
      message: "\"and\" joins days to the days just before it, so move it, leave it out, or add "
        + "another \"when\" line",
    }
  }

  if is_exception and context.link is :comma and phrase.named is :within(_) {
    fail Mistake { message: "in a list of exceptions, say \"and in\", or leave out the comma" }
  }
}

// These are mistakes wherever the phrase stands.
fn check_own_wording(phrase: Phrase) {
  // In "January and July 1", the 1st may be January's too.
  if phrase.has_month_before_date {
    fail Mistake {
      message: "a month before a date may share its day, so write \"the 15th of January, April, July "
        + "and October\", or put \"in\" before whole months, as in \"July 5 and in August and "
        + "December 24\"",
    }
  }

  if phrase.has_mixed_counts and phrase.has_rule(counts_only_some_days) {
    fail Mistake {
      message: "say \"the 1st day and the last Friday\", or \"the first and last Friday\"",
    }
  }

  // "Every second Tuesday" may be every other one.
  if phrase.opening is some(:every | :each)
      and phrase.has_rule(rule => rule.is_monthly())
      and not phrase.says_of_the_month {
    fail Mistake { message: "say \"every other\", or add \"of the month\"" }
  }

  if phrase.named is :rules(rules) {
    for rule in rules {
      if rule.value is :monthly(:nth(number), weekdays) and number > most_in_a_month(weekdays) {
        fail Mistake { message: "no month has {number} such days" }
      }
    }
  }

  // "From March" would be taken for that one month.
  if phrase.opening == :from and not phrase.has_range {
    fail Mistake { message: "\"from\" needs a \"to\", or else say \"starting\" and a full date" }
  }
}

// Checks how a phrase goes with the days before it. `next` is any phrase that comes straight after
// it, which may give it its months.
pub fn check_join(phrase: Phrase, next: Phrase?, context: Context, lists: DayLists) {
  // Those months can't be relied on unless they're clear themselves.
  if next is some(following) { check_own_wording(following) }

  groups = lists.open_list(context.link)
  before = groups.last()?.meaning() else return

  // In "the first working day and the last", the last may be a working day too.
  if phrase.has_bare_count and before.rules.any(counts_only_some_days) {
    fail Mistake {
      message: "it's unclear what's counted, so say which days, as in \"the first and last working "
        + "day\" or \"the last day\"",
    }
  }

  if lacks_its_month(before, phrase, next) {
    fail Mistake { message: "give each date its month, or say \"of every month\"" }
  }

  if lacks_and(before, phrase, context.link) {
    fail Mistake {
      message: "join days with \"and\", and put months and \"starting\" after their days",
    }
  }

  if context.link is :comma and not is_next_in_list(before, phrase, next, context) {
    fail Mistake {
      message: "this comma may add days or say which are meant, so use \"and\", or name them once",
    }
  }

  // "Fridays in July and in August" are all Fridays. "The 4th of July and in August" is unclear.
  has_months = not before.rules.is_empty() and not before.periods.is_empty()
  if phrase.named is :within(_) and has_months and phrase.opening != context.previous?.opening {
    fail Mistake {
      message: "these dates may narrow the days before them or add to them, so repeat the days, or "
        + "put the dates first",
    }
  }

  // In "Sundays and the last Friday in March", the Sundays may or may not be just March's.
  if narrows(before, phrase, context.link)
      and groups.get(groups.size - 2)?.meaning() is some(earlier)
      and not earlier.is_narrowed() {
    fail unclear_narrowing(earlier)
  }
}

// Checks what can't be known until the whole line has been read.
pub fn check_line(lists: DayLists, says_monthly: Bool) {
  included = lists.included.map(group => group.meaning())
  excluded = lists.excluded.map(group => group.meaning())
  groups = included + excluded
  if groups.any(group => has_stride(group) and group.start is none) {
    fail Mistake { message: "say when the count begins, as in \"starting 2027-01-08\"" }
  }

  // In "daily except Sundays starting 2027-03-01", it's unclear what starts then.
  if excluded.any(group => group.start is not none and not has_stride(group)) {
    fail Mistake { message: "put \"starting\" before \"except\"" }
  }

  // "Mondays and Fridays in July" are all July's, but "holidays and Fridays in July" may not be.
  if groups.first_where(group => mixes_unlike_days(group) and group.is_narrowed()) is some(mixed) {
    fail unclear_narrowing(mixed)
  }

  if says_monthly and (included.is_empty() or not included.all(group => group.is_monthly())) {
    fail Mistake { message: "say which day of the month, as in \"on the 1st\"" }
  }
}

// The rest are helpers for the checks above, and refuse nothing themselves.

fn unclear_narrowing(unclear: Group) -> Mistake {
  var message = "it's unclear which days are narrowed, so give each its own months or "
    + "\"starting\", and put any that have none last"

  // Once it's last, "the 15th" may follow a date.
  if unclear.rules.any(is_day_number) {
    message += ", as in \"the last Friday of June and the 15th of every month\""
  }

  Mistake { message }
}

// Whether it names days of the week or working days, counted or not.
fn names_days_to_count(group: WrittenGroup) -> Bool {
  group.rules.any(rule => match rule.value {
    :weekly(_) => not group.is_daily
    :every_nth_day(_, weekday) => weekday is not none
    :monthly(_, _) | :monthly_working(_) => counts_only_some_days(rule.value)
    :working_days => true
    :holidays => false
  })
}

fn counts_only_some_days(rule: Rule) -> Bool {
  rule is :monthly_working(_) or (rule is :monthly(_, weekdays) and weekdays.size < 7)
}

// The longest month has four whole weeks, with each weekday in each, and three more days in a row.
// So it has at most 5 Fridays, 23 of Monday to Friday, and 31 days in all.
fn most_in_a_month(weekdays: [Weekday]) -> Int { 28 / 7 * weekdays.size + min(weekdays.size, 3) }

// In "December 24th and 25th", the last would otherwise be taken for the 25th of every month.
fn lacks_its_month(before: Group, phrase: Phrase, next: Phrase?) -> Bool {
  if phrase.says_of_the_month or gives_a_month(next) { return false }
  if before.periods.is_empty() or not phrase.has_rule(is_day_number) { return false }

  // Any months will do after a counted day, as in "the last Friday from June to August and the 15th
  // from May to July".
  before.rules.all(is_day_number) or (before.is_monthly() and next?.named is not some(:within(_)))
}

// As "of May" or "in May" does, to the day before it.
fn gives_a_month(next: Phrase?) -> Bool {
  next is some(months) and months.named is :within(_) and months.opening is some(:of | :in)
}

fn is_day_number(rule: Rule) -> Bool { rule is :monthly(:nth(_), weekdays) and weekdays.size == 7 }

fn lacks_and(before: Group, phrase: Phrase, link: Link) -> Bool {
  if link is :conjunction { return false }

  match phrase.named {
    :starting(_) => false
    :within(_) => not before.periods.is_empty()
    :rules(_) | :dates(_) => link is :nothing or (before.rules.is_empty() and not is_date(before))
  }
}

// As with "July 5" or "the last Monday of May".
fn is_date(group: Group) -> Bool {
  if group.rules.is_empty() { return group.periods.any(period => period.is_one_day()) }

  group.is_monthly() and not group.periods.is_empty()
}

// A comma adds days only in a list of dates, as in "Sundays, July 5 and the last Monday of May".
// Elsewhere it may say which days are meant, as in "Friday, December 24" or "daily, on weekdays".
fn is_next_in_list(before: Group, phrase: Phrase, next: Phrase?, context: Context) -> Bool {
  match phrase.named {
    :within(_) | :starting(_) => true  // These add no days.
    :rules(rules) =>
      is_date(before) and rules.all(rule => rule.value.is_monthly()) and gives_a_month(next)
    :dates(_) if is_date(before) => true
    :dates(periods) if periods.any(period => not period.value.is_one_day()) => false
    :dates(periods) if before.is_monthly() => {
      not before.rules.any(rule => could_be_on(rule, periods[0].value.first_day()))
    }
    :dates(_) => not before.periods.is_empty() or context.previous?.ends_in_plural == true
  }
}

// "The last Friday" could be on the 29th, but never on the 8th.
fn could_be_on(rule: Rule, day: time.Day) -> Bool {
  match rule {
    :monthly(:nth(number), [_]) => day.ceil_div(7) == number
    :monthly(:last, _) | :monthly_working(:last) => day > 21
    else => false
  }
}

// More months only lengthen "in March", but they narrow "Mondays".
fn narrows(before: Group, phrase: Phrase, link: Link) -> Bool {
  day_lists.goes_on_from(before, phrase, link)
    and (phrase.named is :starting(_) or not before.rules.is_empty())
}

fn has_stride(group: Group) -> Bool { group.rules.any(rule => rule is :every_nth_day(_, _)) }

fn mixes_unlike_days(group: Group) -> Bool {
  group.rules.any(rule => rule is :holidays | :working_days)
    and group.rules.any(rule => rule != group.rules[0])
}
