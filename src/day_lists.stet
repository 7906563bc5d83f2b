// Joins phrases into a list of days. A wrong guess at how two of them go together would add or lose
// runs without a word, so whatever could be read in two ways is refused.
import time { Date }
import ./day_phrases { Phrase }
import ./days { Exception, Group, Period, Rule }
import ./words { Mistake, Written, written }

// What stands between a clause and the one before it.
pub type Link = nothing | comma | conjunction

// What's around a phrase, which shows how it goes with the days before it.
pub data Wording {
  link: Link,
  previous: Phrase?,  // the clause before, if that was for days
  has_bare_count: Bool,
  next: Phrase?,  // any days that come straight after it
}

// A group of days, with the words for each of its parts.
pub data WrittenGroup {
  rules: List<Written<Rule>> = [],
  periods: List<Written<Period>> = [],
  start: Written<Date>? = none,
  is_daily: Bool = false,
}

pub fn WrittenGroup.meaning(self) -> Group {
  Group {
    rules: @rules.map(rule => rule.value),
    periods: @periods.map(period => period.value),
    start: @start?.value,
  }
}

// "The 24th and 25th of December" are two exceptions, and so are "Fridays in July and August".
pub fn WrittenGroup.exceptions(self) -> List<Exception> {
  singly(@rules).flat_map(rules => {
    singly(@periods)
      .map(periods => WrittenGroup { rules: copy rules, periods, start: @start }.as_exception())
  })
}

// An empty list allows all, so it's kept as the only choice.
fn singly<T: Copy>(choices: [T]) -> List<List<T>> {
  if choices.is_empty() { [[]] } else { choices.map(choice => List.filled(1, choice)) }
}

fn WrittenGroup.as_exception(self) -> Exception {
  parts = @rules.map(rule => rule.text) + @periods.map(period => period.text)
  written(@meaning(), parts + [@start?.text else ""])
}

// "Mondays and in March" are two groups of days, and "Mondays in March" is one.
pub fn add(edit groups: List<WrittenGroup>, phrase: Phrase, wording: Wording) {
  before = groups.last()?.meaning()
  if before is some(last) { check_join(last, phrase, wording) }

  var group = if begins_another(before, phrase, wording.link) {
    WrittenGroup { is_daily: phrase.is_daily }
  } else {
    groups.pop() else panic("there are days to go on from")
  }

  // In "Sundays and the last Friday in March", the Sundays may or may not be just March's.
  if narrows(phrase, group)
      and groups.last() is some(earlier)
      and not earlier.meaning().is_narrowed() {
    fail unclear_narrowing(earlier.meaning())
  }

  match phrase.named {
    :rules(rules) => group.rules.extend(rules)
    :dates(periods) | :within(periods) => group.periods.extend(periods)
    :starting(date) => words.set_once(edit group.start, date, "\"starting\" for the same days")
  }

  groups.push(group)
}

// "Mondays and Fridays in July" are all July's, but "holidays and Fridays in July" may not be.
pub fn check_narrowing(group: Group) {
  is_mixed = group.rules.any(rule => rule is :holidays | :working_days)
    and group.rules.any(rule => rule != group.rules[0])
  if is_mixed and group.is_narrowed() { fail unclear_narrowing(group) }
}

fn unclear_narrowing(unclear: Group) -> Mistake {
  var message = "it's unclear which days are narrowed, so give each its own months or "
    + "\"starting\", and put any that have none last"

  // Once it's last, "the 15th" may follow a date.
  if unclear.rules.any(rule => is_day_number(rule)) {
    message += ", as in \"the last Friday of June and the 15th of every month\""
  }

  Mistake { message }
}

fn begins_another(before: Group?, phrase: Phrase, link: Link) -> Bool {
  group = before else return true
  match phrase.named {
    :starting(_) => false
    :within(_) => group.periods.is_empty() and link is :conjunction
    :rules(_) | :dates(_) => true
  }
}

fn narrows(phrase: Phrase, group: WrittenGroup) -> Bool {
  phrase.named is :starting(_) or (phrase.named is :within(_) and not group.rules.is_empty())
}

fn check_join(before: Group, phrase: Phrase, wording: Wording) {
  // In "the first working day and the last", the last may be a working day too.
  if before.rules.any(rule => counts_only_some_days(rule)) and wording.has_bare_count {
    fail Mistake {
      message: "it's unclear what's counted, so say which days, as in \"the first and last working "
        + "day\" or \"the last day\"",
    }
  }

  if lacks_its_month(before, phrase, wording) {
    fail Mistake { message: "give each date its month, or say \"of every month\"" }
  }

  if lacks_and(before, phrase, wording.link) {
    fail Mistake {
      message: "join days with \"and\", and put months and \"starting\" after their days",
    }
  }

  if wording.link is :comma and not is_next_in_list(before, phrase, wording) {
    fail Mistake {
      message: "this comma may add days or say which are meant, so use \"and\", or name them once",
    }
  }

  // "Fridays in July and in August" are all Fridays. "The 4th of July and in August" is unclear.
  has_months = not before.rules.is_empty() and not before.periods.is_empty()
  if phrase.named is :within(_) and has_months and phrase.opening != wording.previous?.opening {
    fail Mistake {
      message: "these dates may narrow the days before them or add to them, so repeat the days, or "
        + "put the dates first",
    }
  }
}

// In "every Friday except the last", the last may be a Friday too.
pub fn check_bare_exception(included: [WrittenGroup]) {
  if included.any(
    group => not group.is_daily and group.rules.any(rule => names_days_to_count(rule.value))
  ) {
    fail Mistake {
      message: "it's unclear what this exception counts, so say \"the last Friday\" or \"the last "
        + "day\", or use figures for a date, as in \"the 4th of July\"",
    }
  }
}

// Whether it names days of the week or working days, counted or not.
fn names_days_to_count(rule: Rule) -> Bool {
  match rule {
    :weekly(_) | :working_days => true
    :every_nth_day(_, weekday) => weekday is not none
    :monthly(_, _) | :monthly_working(_) => counts_only_some_days(rule)
    :holidays => false
  }
}

fn counts_only_some_days(rule: Rule) -> Bool {
  rule is :monthly_working(_) or (rule is :monthly(_, weekdays) and weekdays.size < 7)
}

// In "December 24th and 25th", the last would otherwise be taken for the 25th of every month.
fn lacks_its_month(before: Group, phrase: Phrase, wording: Wording) -> Bool {
  :rules(rules) = phrase.named else return false
  if phrase.says_of_the_month or wording.has_its_month() { return false }
  if before.periods.is_empty() or not rules.any(rule => is_day_number(rule.value)) { return false }

  // Any months will do after a counted day, as in "the last Friday from June to August and the 15th
  // from May to July".
  before.rules.all(rule => is_day_number(rule))
    or (before.is_monthly() and wording.next?.named is not some(:within(_)))
}

fn Wording.has_its_month(self) -> Bool {
  @next is some(months) and months.named is :within(_) and months.opening is some(:of | :in)
}

fn is_day_number(rule: Rule) -> Bool { rule is :monthly(:nth(_), weekdays) and weekdays.size == 7 }

fn lacks_and(before: Group, phrase: Phrase, link: Link) -> Bool {
  if link is :conjunction { return false }

  match phrase.named {
    :starting(_) => false
    :within(_) => not before.periods.is_empty()
    :rules(_) | :dates(_) => link is :nothing or (before.rules.is_empty() and not is_date(before))
  }
}

// As with "July 5" or "the last Monday of May".
fn is_date(group: Group) -> Bool {
  if group.rules.is_empty() { return group.periods.any(period => period.is_one_day()) }

  group.is_monthly() and not group.periods.is_empty()
}

// A comma adds days only in a list of dates, as in "Sundays, July 5 and the last Monday of May".
// Elsewhere it may say which days are meant, as in "Friday, December 24" or "daily, on weekdays".
fn is_next_in_list(before: Group, phrase: Phrase, wording: Wording) -> Bool {
  match phrase.named {
    :within(_) | :starting(_) => true  // These add no days.
    :rules(rules) =>
      is_date(before) and WrittenGroup { rules }.meaning().is_monthly() and wording.has_its_month()
    :dates(_) if is_date(before) => true
    :dates(periods) if periods.any(period => not period.value.is_one_day()) => false
    :dates(periods) if before.is_monthly() => {
      not before.rules.any(rule => could_be_on(rule, periods[0].value.first_day()))
    }
    :dates(_) => not before.periods.is_empty() or wording.previous?.ends_in_plural == true
  }
}

// "The last Friday" could be on the 29th, but never on the 8th.
fn could_be_on(rule: Rule, day: time.Day) -> Bool {
  match rule {
    :monthly(:nth(number), [_]) => day.ceil_div(7) == number
    :monthly(:last, _) | :monthly_working(:last) => day > 21
    else => false
  }
}
