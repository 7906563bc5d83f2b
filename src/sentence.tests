import ./samples { Place, refusal }

fn times(sentence: Str) -> Times { parse(sentence).times }

test "times of day" {
  expect times("at 2:30") == :at([150])
  expect times("At 9am, noon, and 5:30 PM.") == :at([540, 720, 1050])
}

test "intervals" {
  expect times("every 90 minutes") == :nonstop(90)
  expect times(each("hourly", "every hour", "every 60 minutes")) == :nonstop(60)
  expect times(each("every two hours", "every other hour")) == :nonstop(120)
  expect times("every half hour from 9am to 5pm")
    == :repeating(30, Window { first: 540, last: 1020 })
  expect times("between 22:00 and 2:00, every minute")
    == :repeating(1, Window { first: 1320, last: 120 })
  expect times("every hour from 0:15") == :repeating(60, Window { first: 15, last: 1439 })
}

test "an interval with any days, or any exception, starts again at midnight" {
  expect times("every 50 minutes {each("daily", "on Mondays", "in March", "except July 5")}")
    == :repeating(50, whole_day)
}

test "unclear times are refused" {
  expect refusal(() => parse("at 5")) == "expected a time such as 17:30 or 5:30pm, but found \"5\""
  expect refusal(() => parse("at"))
    == "expected a time such as 17:30 or 5:30pm, but the sentence ends"
  expect refusal(() => parse("every 0 minutes")) == "nothing can run every 0 minutes"
  expect refusal(() => parse("every 9223372036854775807 hours")) == "that's too many hours to count"
  expect refusal(() => parse("at 9:00 at 10:00")).contains("only one \"at\"")
  expect refusal(() => parse("every hour at 9:00")).contains("can't have an \"at\"")
  expect refusal(() => parse("from 9am to 5pm")).contains("needs an interval")
  expect refusal(() => parse("hourly from 9am to 9am")).contains("the same time")
  expect refusal(() => parse("every 24 hours from midnight")).contains("too long")
  expect refusal(
    () => parse(each("", "at 9:00 and", "at 9:00 sharp", "every 1.5 hours", "hourly between 9am"))
  ).starts_with("expected")
}

// The next two tests try every way to write each of a line's times.
type Mark = unmarked | am_or_pm | other

data Spelling { text: Text, time: TimeOfDay, mark: Mark }

fn spellings(hour: Int) -> List<Spelling> {
  var found = List<Spelling>()
  on_the_dial = (hour + 11) % 12 + 1
  half = if hour < 12 { "am" } else { "pm" }
  for minute in [0, 59] {
    time = hour * 60 + minute
    minutes = minute.zero_pad(2)
    found.extend([
      Spelling {
        text: "{hour}:{minutes}",
        time,
        mark: if 1 <= hour <= 12 { :unmarked } else { :other },
      },
      Spelling { text: "{on_the_dial}:{minutes}{half}", time, mark: :am_or_pm },
    ])
    if hour < 10 {
      found.push(Spelling { text: "0{hour}:{minutes}", time, mark: :other })
    }
  }

  time = hour * 60
  found.push(Spelling { text: "{on_the_dial} {half.upper_ascii()}", time, mark: :am_or_pm })
  if hour == 0 {
    found.push(Spelling { text: "midnight", time, mark: :other })
  }

  if hour == 12 { found.push(Spelling { text: "noon", time, mark: :other }) }

  found
}

fn all_spellings() -> List<Spelling> {
  List.filled_by(24, hour => hour).flat_map(hour => spellings(hour))
}

// A refusal is given by the time that it quotes, if it quotes one.
type Reading = read(Times) | office(Window) | refused(Text?)

fn quoted(mistake: Mistake) -> Text? { mistake.message.split('"').get(1) }

fn reading(text: Str) -> Reading {
  Reading.read(parse(text).times) catch Mistake(mistake) { :refused(quoted(mistake)) }
}

fn office_reading(text: Str) -> Reading {
  Reading.office(parse_office_hours(text).window) catch Mistake(mistake) {
    :refused(quoted(mistake))
  }
}

fn first_on_another_clock(line: [Spelling]) -> Text? {
  if not line.any(one => one.mark is :am_or_pm) { return none }

  line.first_where(one => one.mark is :unmarked)?.text
}

test "times are read as written, unless one is unmarked and another has am or pm" {
  others = all_spellings()
  for first in spellings(each(0..24)) {
    for at, second in others {
      line = [first, second, others[(at * 7 + first.time) % others.size]]
      text = "at {first.text}, {second.text} and {line[2].text}."
      meant: Reading = if first_on_another_clock(line) is some(unclear) {
        :refused(unclear)
      } else {
        :read(:at(line.map(one => one.time)))
      }

      expect (text, reading(text)) == (text, meant)
    }
  }
}

test "hours are read as written, unless an end may be meant for the other half of the day" {
  ends = all_spellings()
  for first in spellings(each(0..24)) {
    for last in ends {
      is_long_night = last.time < first.time < 13 * 60 and last.mark is :unmarked
      unclear = first_on_another_clock([first, last])
        else if is_long_night { last.text } else { none }
      is_refused = unclear is not none or first.time == last.time

      window = Window { first: first.time, last: last.time }
      for hours in ["from {first.text} to {last.text}", "between {first.text} and {last.text}"] {
        meant: Reading = if is_refused { :refused(unclear) } else { :read(:repeating(1, window)) }
        expect (hours, reading("every minute {hours}")) == (hours, meant)
      }

      office = "{first.text} to {last.text} on weekdays"
      open = Window { ..window, last: clock.time_of(last.time - 1) }
      meant: Reading = if is_refused { :refused(unclear) } else { :office(open) }
      expect (office, office_reading(office)) == (office, meant)
    }
  }
}

// Lists a sentence's runs in 2027 that begin with `prefix`, and leaves that out.
fn runs(sentence: Str, prefix: Str, office: OfficeHours = OfficeHours {}) -> Text {
  year = Place.utc.year()
  walls = schedule.expand([parse(sentence, office)], year)
    .list()
    .map(run => clock.wall_text(year.start + run))
  walls.filter_map(wall => wall.strip_prefix(prefix)).join(", ")
}

test "the spec's two sentences" {
  office = "every 90 minutes during office hours"
  expect runs(office, "2027-01-08 ") == "09:00, 10:30, 12:00, 13:30, 15:00, 16:30"
  expect runs(office, "2027-01-09 ") == ""
  expect runs("the last Friday of the month", "2027-04-") == "30 00:00"
}

test "office hours can be set, and leave out the closing time" {
  office = parse_office_hours("8am to 10am on Tuesday to Saturday except January 8")
  expect runs("hourly during office hours", "2027-01-0", office)
    == "1 08:00, 1 09:00, 2 08:00, 2 09:00, 5 08:00, 5 09:00, 6 08:00, 6 09:00, 7 08:00, 7 09:00, 9 08:00, 9 09:00"
  expect parse_office_hours("9:00 to 17:00") == OfficeHours {}
  expect parse_office_hours(
    each("9:00 to 17:00 hourly", "Monday to Friday", "9:00 on weekdays")
  ) fails Mistake { .. }
}

test "clauses come in any order" {
  sentence = each(
    "at 9am on the 1st in March",
    "on the 1st at 9am in March",
    "Every month, on the 1st of March, at 9am",
  )
  expect runs(sentence, "2027-") == "03-01 09:00"
}

test "months narrow the days before them, and \"and\" adds more days" {
  expect runs("the first Monday of March and the last Friday of June", "2027-")
    == "03-01 00:00, 06-25 00:00"
  expect runs("the 2nd in March and in June", "2027-") == "03-02 00:00, 06-02 00:00"
  expect runs("the 2nd in March and December 24", "2027-") == "03-02 00:00, 12-24 00:00"
  expect runs("every other Friday at 5pm starting 2027-12-01", "2027-12-")
    == "03 17:00, 17 17:00, 31 17:00"
}

test "exceptions" {
  expect runs("Fridays except the last Friday, January 8 and in February", "2027-01-")
    == "01 00:00, 15 00:00, 22 00:00"
  expect runs("Fridays except Mondays and in February", "2027-02-") == ""
  expect runs("every 12 hours except from January 2 to December 31", "2027-")
    == "01-01 00:00, 01-01 12:00"
}

test "each exception is kept by itself, in the author's words" {
  found = parse("daily EXCEPT the 1st and 3rd Fri of July and Aug, Dec 24th and on weekends.")
  expect found.days.excluded.map(exception => exception.text) == [
    "the 1st Fri of July",
    "the 1st Fri of Aug",
    "3rd Fri of July",
    "3rd Fri of Aug",
    "Dec 24th",
    "on weekends",
  ]
}

test "a list of dates may have commas" {
  expect runs("daily except Sundays, December 24 and 2027-12-28", "2027-12-2")
    == "0 00:00, 1 00:00, 2 00:00, 3 00:00, 5 00:00, 7 00:00, 9 00:00"
  dates = "January 1, the last Monday of May, the first Monday in September, on December 24"
  expect runs(dates, "2027-") == "01-01 00:00, 05-31 00:00, 09-06 00:00, 12-24 00:00"
}

test "the advice to put a day of the month last says how it may follow a date" {
  advised = "the last Friday of June and the 15th of every month"
  expect refusal(() => parse("the 15th day and the last Friday of June"))
    .ends_with("last, as in \"{advised}\"")
  expect runs(advised, "2027-06-") == "15 00:00, 25 00:00"
  expect runs(advised, "2027-07-") == "15 00:00"
}

test "a stretch after a date isn't taken for more of its months" {
  christmas =
    "daily except the fourth Thursday of November{each(" and", ",")} December 21 to December 29"
  expect runs(christmas, "2027-12-2") == "0 00:00"

  sentence = each(
    "daily except the 4th of July and in August",
    "daily except Fridays in August and from December 24 to December 31",
  )
  expect refusal(() => parse(sentence)).starts_with("these dates may narrow")
  expect refusal(() => parse("daily except the 24th of December to January 2")) != "accepted"
}

// Between them, these have every kind of clause.
const understood: List<Text> = [
  "every 90 minutes during office hours except July 5 and in August",
  "at 09:00 , noon and 5:30 pm on the first and third Tuesday of the month",
  "every half an hour between 10pm and 6am Friday to Monday from May 15 to September 10",
  "hourly from 0:15 every 2 weeks on Monday and Friday starting on 2027-01-08",
  "every other Friday starting 2027-01-08 and on 2027-11-25 except for the last weekday",
  "every month on the 1st and 15th day in March and June",
  "every 10 days starting 2027-01-01 at midnight except 2027-06-01 to 2027-06-30",
  "on the first and last business day of the month and holidays except working days in August",
  "on the 15th or the working day before at 9am except July 14",
]

test "no word is passed over, wherever it stands" {
  sentence = understood[each(0..understood.size)]
  expect refusal(() => parse(sentence)) == "accepted"

  all = sentence.words().map(word => copy word)
  strays: List<Text> = ["not", "or", "only", "x", "9.5", "Fridayish", ";"]
  for stray in strays {
    for at in 0..all.size {
      for rest in [all[at..], all[at + 1..]] {
        changed = (all[..at] + [stray] + rest).join(" ")
        if changed == sentence { continue }  // An "or" was put in place of itself.

        expect "{refusal(() => parse(changed))}: {changed}" != "accepted: {changed}"
      }
    }

    expect refusal(() => parse("{sentence} {stray} .")) != "accepted"
  }
}

const vocabulary: List<Text> = [
  "every",
  "other",
  "2",
  "minutes",
  "hours",
  "days",
  "weeks",
  "at",
  "9:00",
  "5pm",
  "from",
  "to",
  "and",
  ",",
  "the",
  "last",
  "31st",
  "Friday",
  "of",
  "in",
  "March",
  "2027-06-01",
  "starting",
  "except",
  "on",
  "daily",
  "holidays",
  "working day",
  "or the working day before",
  "during office hours",
  "every 9223372036854775807 minutes",
  "every 9223372036854775807 days",
  "é",
]

test "any run of words is refused or can be expanded" (picks: List<u8>) {
  sentence = picks.first_items(6).map(pick => vocabulary[Int(pick) % vocabulary.size]).join(" ")
  found = parse(sentence) catch Mistake(_) { return }
  _ = schedule.expand([found], Place.new_york.year())
}
