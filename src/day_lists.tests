// How phrases for days combine in a sentence. Most of these sentences may be refused, but one
// that's accepted has to mean what a person would take it to.
//
// A helper whose name has "both ways" tries the words as a job's days, and as its exceptions.
import time { Date }
import ./days { Workdays }
import ./samples { refusal }
import ./sentence
import ./words { Mistake }

fn all_dates() -> List<Date> {
  Date { year: 2027, month: 1, day: 1 }.through(Date { year: 2027, month: 12, day: 31 })
}

fn some_workdays() -> Workdays {
  shut = ["2027-01-01", "2027-07-05", "2027-11-25", "2027-12-24"].filter_map(Date.parse)
  working = all_dates().filter(date => date.weekday() <= 5 and not shut.has(date))
  Workdays { holidays: Set.of(shut), working: Set.of(working) }
}

const workdays = some_workdays()

// Returns none if the sentence is refused.
fn read(text: Str) -> List<Date>? {
  found = sentence.parse(text) catch Mistake(_) { return none }
  all_dates()
    .filter(date => found.days.has(date, workdays) and found.office_days.has(date, workdays))
}

fn alone(phrase: Str) -> List<Date> { read(phrase) else panic("the phrase is clear by itself") }

fn expect_refused_or_read_as(text: Str, meant: List<Date>) {
  misread = if (read(text) else meant) == meant { "" } else { text }
  expect misread == ""
}

fn expect_refused_or_read_both_ways_as(text: Str, meant: List<Date>) {
  expect_refused_or_read_as(text, meant)
  expect_refused_or_read_as("daily except {text}", all_dates().filter(date => not meant.has(date)))
}

// Returns the dates that any of the phrases names by itself.
fn together(phrases: [Text]) -> List<Date> {
  each_alone = phrases.map(phrase => alone(phrase))
  all_dates().filter(date => each_alone.any(dates => dates.has(date)))
}

fn expect_read_as(text: Str, meant: List<Date>) {
  refused = if read(text) is none { text } else { "" }
  expect refused == ""
  expect_refused_or_read_as(text, meant)
}

fn expect_read_both_ways_as(text: Str, meant: List<Date>) {
  expect_read_as(text, meant)
  if text.contains("starting") { return }  // That has to come before "except".

  expect_read_as("daily except {text}", all_dates().filter(date => not meant.has(date)))
}

fn expect_refused_both_ways(text: Str) {
  for whole in ["{text}", "daily except {text}"] {
    accepted = if read(whole) is none { "" } else { whole }
    expect accepted == ""
  }
}

const list_links: List<Text> = [" and ", ", and ", ", "]

const ordinals: List<Text> = ["first", "second", "third", "fourth", "fifth"]

test "a date that's given with its weekday is just that date" (day_of_year: u16) {
  date = all_dates()[Int(day_of_year) % 365]
  weekday = days.weekday_of(date).name
  month = time.month_names[date.month - 1]
  position = if date.day > 24 { "last" } else { ordinals[(date.day - 1) / 7] }
  for name in ["{weekday}", "{weekday[..3]}", "the {position} {weekday}"] {
    for spelled in ["{month} {date.day}", "{date}", "the {date.day}th of {month}"] {
      expect_refused_or_read_both_ways_as("{name}, {spelled}", [date])
      expect_refused_or_read_both_ways_as("{name} at 5pm, {spelled}", [date])
      expect_refused_or_read_both_ways_as("{spelled}, {name}", [date])
    }
  }
}

const broad_days: List<Text> = [
  "daily",
  "on weekdays",
  "Monday to Friday",
  "on Mondays in March and June",
  "the 1st and 15th",
  "every day starting 2027-03-01",
  "every 2 days starting 2027-01-01",
  "daily from May 15 to September 10",
]

const narrower_days: List<Text> = [
  "on Mondays",
  "on weekdays",
  "every Tuesday to Thursday",
  "in June",
  "on March to June",
  "on June 1 to September 10",
  "from 2027-06-01 to 2027-07-31",
]

test "days with a comma and then narrower ones are just those in both" {
  broad = broad_days[each(0..broad_days.size)]
  for narrower in narrower_days {
    narrow_dates = alone(narrower)
    both = alone(broad).filter(date => narrow_dates.has(date))
    expect_refused_or_read_both_ways_as("{broad}, {narrower}", both)
    expect_refused_or_read_both_ways_as("{broad} at 9am, {narrower}", both)
  }
}

// Each of these is whole in itself, so it has nothing to share with its neighbors in a list.
const items: List<Text> = [
  "on Sundays",
  "every Monday and Tuesday",
  "the 15th of every month",
  "on the last weekday of the month",
  "every other Friday starting 2027-06-04",
  "every 10 days starting 2027-09-01",
  "on the fourth Thursday of November",
  "on the 4th of July",
  "on the first Monday of March and June",
  "on Wednesdays in April",
  "every Saturday from May 15 to September 10",
  "on January 18",
  "on 2027-10-13",
  "in August",
  "from December 24 to January 2",
  "December 1 to December 31",
  "2027-02-10 to 2027-03-05",
]

// These carry on the months or the stretches before them, as in "Wednesdays in April and in
// August".
fn carries_on(before: Str, link: Str, item: Str) -> Bool {
  // "On Sundays, in August" narrows the Sundays, as the test above expects.
  if link == ", " and (item.starts_with("in ") or item.starts_with("from ")) { return true }
  if before.contains(" in ") { return item.starts_with("in ") }

  before.contains(" from ") and item.contains(" to ") and not item.contains(" from ")
}

fn expect_refused_or_all_added(listed: [Text], link: Str) {
  if any at in 1..listed.size { carries_on(listed[at - 1], link, listed[at]) } { return }

  expect_refused_or_read_both_ways_as(listed.join(link), together(listed))
}

test "a list names the days of all its items, and no others" (picks: [u8; 4], size: u8) {
  listed = picks[..2 + Int(size) % 3].map(pick => items[Int(pick) % items.size])
  for link in list_links { expect_refused_or_all_added(listed, link) }
}

test "any two items can be listed, in one order or the other" {
  first = items[each(0..items.size)]
  for second in items {
    expect_refused_or_all_added([first, second], " and ")
    expect read("{first} and {second}") is not none or read("{second} and {first}") is not none
  }
}

test "a stretch that begins with its day before its month isn't cut down to that day" (
  ends: [u16; 2],
) {
  [first, last] = ends.map(end => all_dates()[Int(end) % 365]).sorted() else return
  from = "the {first.day}th of {time.month_names[first.month - 1]}"
  to = "{time.month_names[last.month - 1]} {last.day}"
  expect_refused_or_read_both_ways_as("{from} to {to}", first.through(last))
}

const beginnings: List<Text> = [
  "at 9am",
  "hourly",
  "hourly from 9am to 5pm",
  "hourly during office hours",
  "on Fridays hourly during office hours",
  "on Fridays at 9am",
  "except July 5 at 9am",
  "on the 1st of every month every 90 minutes",
]

test "days after \"and\" are added to whatever was said before it" {
  beginning = beginnings[each(0..beginnings.size)]
  before = alone(beginning)
  for item in items {
    added = alone(item)
    meant = all_dates().filter(date => before.has(date) or added.has(date))
    for link in [" and ", ", and "] { expect_refused_or_read_as("{beginning}{link}{item}", meant) }
  }
}

test "a day that follows a date is in that date's month, unless it has its own" (
  month_number: time.Month,
  day_number: time.Day,
) {
  month = time.month_names[month_number - 1]
  day = (day_number - 1) % 20 + 1
  first = Date { year: 2027, month: month_number, day }
  later = Date { ..first, day: day + 5 }
  for spelled in [
    "{month} {day}",
    "{first}",
    "the {day}th of {month}",
    "the {day}th in {month}",
    "{month} {day} to {month} {day + 2}",
    "from {first} to {Date { ..first, day: day + 2 }}",
  ] {
    meant = alone(spelled) + [later]
    for link in [" and ", " and the ", " and on the ", ", "] {
      expect_refused_or_read_both_ways_as("{spelled}{link}{later.day}th", meant)
    }

    expect read("{spelled} and the {later.day}th of {month}") == meant
  }
}

// Returns what a sentence's days mean, without their words.
fn groups(text: Str) -> (List<Group>, List<Group>)? {
  found = sentence.parse(text) catch Mistake(_) { return none }
  (found.days.included, found.days.excluded.map(exception => exception.value))
}

fn replaced(found: [Group], before: Rule, after: Rule) -> List<Group> {
  found.map(group => {
    Group { ..group, rules: group.rules.map(rule => if rule == before { after } else { rule }) }
  })
}

const new_words: List<(Text, Text)> = [
  ("weekdays", "holidays"),
  ("weekdays", "working days"),
  ("every weekday", "every business day"),
  ("the last weekday", "the last working day"),
  ("on the 3rd weekday of the month", "on the 3rd business day of the month"),
]

fn rule_of(text: Str) -> Rule { sentence.parse(text).days.included[0].rules[0] }

test "holidays and working days go just where weekdays can" {
  (usual, new) = new_words[each(0..new_words.size)]
  (before, after) = (rule_of(usual), rule_of(new))
  for other in items
      + ["starting 2027-03-01", "of March", "the 15th", "May 28", "at 9am", "monthly"] {
    if other.contains("weekday") { continue }

    for link in [" and ", ", ", " ", " except "] {
      for text in ["DAYS{link}{other}", "{other}{link}DAYS", "daily except DAYS{link}{other}"] {
        meant = groups(text.replace("DAYS", usual))
          .map(found => (replaced(found.0, before, after), replaced(found.1, before, after)))
        expect (text, groups(text.replace("DAYS", new))) == (text, meant)
      }
    }
  }
}

const kinds: List<Text> = ["holidays", "working days", "Fridays", "Saturday to Monday"]

const narrowings: List<Text> = [
  "in December",
  "of July and November",
  "during March to August",
  "from June 1 to August 31",
  "starting 2027-07-01",
]

// Tries every list of one, two or three kinds.
fn each_list_of_kinds() -> List<Text> {
  List.filled_by(each(1..=3), _ => kinds[each(0..kinds.size)])
}

test "holidays and working days don't share their months with other days, as weekdays may" {
  listed = each_list_of_kinds()
  is_unclear = Set.of(listed).size > 1 and (listed.has("holidays") or listed.has("working days"))
  for narrowing in narrowings {
    meant = together(listed.map(kind => "{kind} {narrowing}"))
    for text in ["{listed.join(" and ")} {narrowing}", "{listed.join(", ")} at 9am {narrowing}"] {
      if is_unclear { expect_refused_both_ways(text) } else { expect_read_as(text, meant) }
    }
  }
}

test "any days may have their own months, and those that have none may come last" {
  listed = each_list_of_kinds()
  for narrowing in narrowings {
    narrowed = listed.map(kind => "{kind} {narrowing}")
    for advised in [narrowed[..1] + listed[1..], narrowed] {
      expect_read_both_ways_as(advised.join(" and "), together(advised))
    }
  }
}

type Shape = month | month_and_day | other

// Each of these can stand in a list with no word before it.
const bare_items: List<(Text, Shape)> = [
  ("January", :month),
  ("Aug", :month),
  ("October 15", :month_and_day),
  ("Dec 24th", :month_and_day),
  ("2027-03-05", :other),
  ("April to May", :other),
  ("June 20 to July 10", :other),
]

test "a month is never taken whole where it may share the day of the next date" {
  listed = List.filled_by(3, _ => bare_items[each(0..bare_items.size)])
  texts = listed.map(item => item.0)
  may_share = any at in 1..3 {
    listed[at - 1].1 is :month and listed[at].1 is :month_and_day
  }

  meant = together(texts)
  for link in list_links {
    text = "on {texts.join(link)}"
    if may_share { expect_refused_both_ways(text) } else { expect_read_both_ways_as(text, meant) }
  }
}

test "months before a date are whole after \"in\", \"of\" or \"during\", and else unclear" {
  months = each("January", "January, April and July", "March to May and August")
  date = each("October 15", "on Dec 24th")
  for link in list_links {
    for opening in ["", "on ", "July 5 and ", "Sundays and on ", "from February to March and "] {
      expect_refused_both_ways("{opening}{months}{link}{date}")
    }
  }

  for days in ["in", "during", "July 5 and in", "Fridays in", "the 15th of"] {
    expect_read_both_ways_as("{days} {months} and {date}", together(["{days} {months}", date]))
  }
}

test "the wording that's advised for months before a date gives the days that it says" {
  expect_read_both_ways_as("the 15th of January, April, July and October", together([
    "January 15", "April 15", "July 15", "October 15",
  ]))
  expect_read_both_ways_as("July 5 and in August and December 24", together([
    "July 5",
    "August 1 to August 31",
    "December 24",
  ]))
}

const counted_days: List<Text> = [
  "the first working day",
  "on the 2nd business day of the month",
  "the last weekday",
  "the first Monday of every month",
  "the second and fourth Tue and Thu",
  "the first Friday starting 2027-03-01",
  "the last Monday of May",
]

test "after a counted weekday or working day, a count in words never picks a day of the month" {
  counted = counted_days[each(0..counted_days.size)]
  for count in ordinals + ["last", "Last", "third and last", "15th and the last", "last and 15th"] {
    for link in [" and ", " and the ", ", and on the ", ", the "] {
      for ending in ["", " of the month", " of June", " at 9am", " and Sundays"] {
        expect_refused_both_ways("{counted}{link}{count}{ending}")
      }
    }
  }
}

test "a count that's in figures, or says what it counts, is added to the days before it" {
  counted = counted_days[each(0..counted_days.size)]
  for added in [
    "the last day",
    "the last working day",
    "the third weekday",
    "the third and last Fri",
    "the third day of every month",
    "the 15th of every month",
  ] {
    expect_read_both_ways_as("{counted} and {added}", together([counted, added]))
  }
}

test "a count takes its noun from the next one, and after a day of the month it needs none" {
  expect_read_both_ways_as("the first and last working day", together([
    "the first working day",
    "the last working day",
  ]))
  expect_read_both_ways_as("the last working day and the 15th", together([
    "the last working day",
    "the 15th day",
  ]))
  expect_read_both_ways_as(
    "{each("the first day", "the first", "the 1st of every month")} and the last",
    together(["the first day", "the last day"]),
  )
}

// Some dates in November, in each way that one can be worded.
const november_dates: List<Text> = [
  "November 25",
  "2027-11-25",
  "the 25th of November",
  "the fourth Thursday of November",
  "the 4th Thu in Nov",
  "the last Friday during November",
  "the first Monday from November 1 to November 7",
  "the last day of November",
  "the 1st and last day of November",
  "the last weekday of November",
  "the first working day in November",
]

// None of these gives a month to the day before it.
const endings: List<Text> = [
  "",
  " at 9am",
  " in office hours",
  " during office hours",
  " from 9am to 5pm",
  " starting 2027-03-01",
  " or the working day before",
  " except Sundays",
  " and in December",
  " and Sundays",
]

test "a day with no month never follows a date, however that's worded and whatever comes next" {
  date = november_dates[each(0..november_dates.size)]
  for day in ["the 26th", "26th", "on the 26th and 27th", "the third day"] {
    for ending in endings {
      for link in list_links {
        listed = "{date}{link}{day}{ending}"
        expect_refused_both_ways(listed)
        expect_refused_both_ways("{listed} hourly")
      }
    }
  }
}

test "a day may follow any date if it has its own month, or is every month's" {
  date = november_dates[each(0..november_dates.size)]
  for day in [
    "the 26th of November",
    "the 26th in December",
    "the 26th of every month",
    "the 26th of the month",
  ] {
    expect_read_both_ways_as("{date} and {day}", together([date, day]))

    office = "hourly in office hours"
    expect_read_as("hourly on {date} and {day} in office hours", together([
      "{date} {office}",
      "{day} {office}",
    ]))
  }
}

test "a day needs no month after days that aren't a date, and may have a stretch of its own" {
  (before, day) = each(
    ("the last Friday", "the 26th"),
    ("Mondays in March", "the 26th"),
    ("holidays in December", "the 26th"),
    ("the last Friday from June to August", "the 26th from June to August"),
    ("the last Friday during June", "the 26th during July"),
  )
  expect_read_both_ways_as("{before} and {day}", together([before, day]))
}

test "\"in office hours\" means just what \"during office hours\" does, after any list" {
  before = (november_dates + items)[each(0..november_dates.size + items.size)]
  for last in ["the 26th", "the last day", "the fourth Thursday", "Fridays", "December 24"] {
    for link in list_links {
      text = "hourly {before}{link}{last}"
      differs = if read("{text} in office hours") == read("{text} during office hours") {
        ""
      } else {
        text
      }

      expect differs == ""
    }
  }
}

// Each of these names days of the week or working days, which an exception might go on to count.
const countable_days: List<Text> = counted_days + [
  "every Friday",
  "on Tue and Thu",
  "on weekdays",
  "WEEKENDS",
  "from Friday to Monday",
  "Sunday to Saturday",
  "Monday through Sunday",
  "weekly on Monday",
  "every other Friday starting 2027-01-08",
  "every 3 weeks on Monday starting 2027-01-01",
  "on working days",
  "each business day in March",
  "on holidays and Saturdays",
  "on Fridays and July 4",
  "on July 4 and Fridays",
  "daily in December and on Mondays",
  "on Fridays or the working day before",
]

const other_days: List<Text> = [
  "at 9am",
  "daily",
  "Every Day",
  "each day in March",
  "every 1 day",
  "every 7 days starting 2027-01-08",
  "weekly starting 2027-01-08",
  "on holidays",
  "the first and last day",
  "on July 4",
  "from January to June",
  "daily or the working day before",
  "on the 15th or the business day after",
  "hourly during office hours",
]

const bare_counts: List<Text> =
  ordinals + ["the Last", "on the first and third", "the 15th and the last", "the last and 15th"]

const places_in_exceptions: List<Text> = [
  "except COUNT",
  "except for COUNT of the month",
  ", except COUNT of July",
  "except COUNT in November and Sundays",
  "except COUNT from June to August",
  "except COUNT and Friday",
  "except holidays and COUNT",
  "except the last day, and COUNT and December 24",
  "except December 24 and COUNT of every month",
  "except December 24, COUNT of July",
]

// Tries the office hours too, if they can have those days.
fn expect_unclear_count(before: Str, exceptions: Str) {
  text = "{before} {exceptions}"
  message = refusal(() => sentence.parse(text))
  missed = if message.contains("what this exception counts") { "" } else { text }
  expect missed == ""
  if refusal(() => sentence.parse_office_hours("9am to 5pm {before}")) == "accepted" {
    expect refusal(() => sentence.parse_office_hours("9am to 5pm {text}")) == message
  }
}

test "a count in words is never taken for a day of the month where it may count the line's days" {
  before = countable_days[each(0..countable_days.size)]
  for place in places_in_exceptions {
    for count in bare_counts { expect_unclear_count(before, place.replace("COUNT", count)) }
  }
}

test "no refusal advises \"of the month\" for a count that would still be unclear" {
  expect_unclear_count(
    "on weekdays",
    each(
      "except every third",
      "except December 24 and the third",
      "except the last Monday of May and the fourth",
    ),
  )
}

// Expects the count to leave out just what it would with "day" after it.
fn expect_counts_all_days(before: Str, count: Str) {
  for place in places_in_exceptions {
    text = "{before} {place}"
    meant = groups(text.replace("COUNT", "{count} day"))
    expect (text, meant is none) == (text, false)
    expect (text, groups(text.replace("COUNT", count))) == (text, meant)
  }
}

test "a count in words is a day of the month in an exception to any other days" {
  before = other_days[each(0..other_days.size)]
  for count in bare_counts { expect_counts_all_days(before, count) }
}

test "a count in figures is a day of the month in any exception" {
  for before in countable_days + other_days {
    for count in ["the 1st", "on the 4th and 15th"] { expect_counts_all_days(before, count) }
  }
}

test "the wording that's advised for an exception's count leaves out the days that it says" {
  before = countable_days[each(0..countable_days.size)]
  dates = alone(before)
  expect_read_as(
    "{before} except the last Friday",
    dates.filter(
      date => date.weekday() != 5 or date.day + 7 <= time.days_in_month(2027, date.month)
    ),
  )
  expect_read_as(
    "{before} except the last day",
    dates.filter(date => date.day != time.days_in_month(2027, date.month)),
  )
  expect_read_as(
    "{before} except the 4th of July",
    dates.filter(date => date.month != 7 or date.day != 4),
  )
}

test "an exception's count may take its noun from the next one" {
  noun = each("Tuesday", "working day", "day")
  expect_read_as(
    "every Tuesday except the first and {each("third", "the third")} {noun}",
    alone("every Tuesday except the first {noun} and the third {noun}"),
  )
}
