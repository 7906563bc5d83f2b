// Which refusal each unclear sentence gets. day_lists.tests looks for any that are misread instead.
import ./samples { refusal }
import ./sentence { parse, parse_office_hours }

test "a phrase that's unclear by itself is refused" {
  expect refusal(() => parse("every second Tuesday"))
    == "say \"every other\", or add \"of the month\""
  expect refusal(() => parse("the 1st and the last Friday")).starts_with("say \"the 1st day")
  expect refusal(() => parse("the 6th Friday")) == "no month has 6 such days"
  expect refusal(() => parse("from March")).starts_with("\"from\" needs a \"to\"")
}

test "unclear days are refused" {
  expect refusal(
    () => parse(each("every Friday the 13th", "in March, every Monday", "in March on Mondays"))
  ).starts_with("join days")
  expect refusal(() => parse("daily except December 24th and 25th"))
    .starts_with("give each date its month")
  expect refusal(() => parse("every other Friday")).starts_with("say when the count begins")
  expect refusal(() => parse(each("monthly", "every month on Friday"))).starts_with("say which day")
  expect refusal(() => parse("hourly except Sundays from 2am to 4am"))
    .starts_with("only whole days")
  expect refusal(() => parse("daily except Sundays, in August"))
    .starts_with("in a list of exceptions")
  expect refusal(() => parse("daily except Sundays except Mondays")).contains("only one \"except\"")
  expect refusal(() => parse("daily except Sundays starting 2027-03-01"))
    .starts_with("put \"starting\"")
  expect refusal(() => parse("hourly except at noon")) == "expected days, but found \"at\""
}

test "a comma that may say which days are meant isn't taken for \"and\"" {
  sentence = each(
    "on Friday, December 24 at 5pm",
    "on weekdays at 9am except Thursday, November 25",
    "daily at 9am, Monday to Friday",
    "on weekdays, May 15 to September 10",
    "every 2 weeks, on Friday, starting 2027-01-04",
    "at 9am except July 5, on weekdays",
  )
  expect refusal(() => parse(sentence)).starts_with("this comma")
}

test "a month or a start doesn't reach back over \"and\"" {
  sentence = each(
    "daily except Sundays and the fourth Thursday of November",
    "the 1st of every month and the last Friday of June",
    "every Monday and every other Friday starting 2027-06-04",
    "daily except Sundays and every other Friday starting 2027-06-04",
  )
  expect refusal(() => parse(sentence)).starts_with("it's unclear which days are narrowed")
}

test "\"and\" after times or hours doesn't take days away" {
  sentence = each(
    "hourly during office hours and on December 24",
    "hourly from 9am to 5pm and on weekends",
    "on weekdays except July 5 at 9am and on Saturdays",
  )
  expect refusal(() => parse(sentence)).starts_with("\"and\" joins days")
  expect parse_office_hours("9:00 to 17:00 and on Saturdays") fails Mistake { .. }
}

test "a day with no month isn't taken for every month's, however the date before it is written" {
  dates = each("the 24th of December and 25th", "December 24 to December 26 and the 31st")
  expect refusal(() => parse("daily except {dates}")).starts_with("give each date its month")
}

// Each of these has two mistakes, and is given with how its refusal begins.
const two_mistakes: List<(Text, Text)> = [
  ("on weekdays except July 5 except the last", "a sentence can have only one \"except\""),
  ("on weekdays except every third", "it's unclear what this exception counts"),
  ("on weekdays except from the third", "it's unclear what this exception counts"),
  ("from January and July 1", "a month before a date"),
  ("every January and July 1", "a month before a date"),
  ("January and July 1 and February 30", "a month before a date"),
  ("every 1st and last Friday", "say \"the 1st day"),
  ("every 6th Friday", "say \"every other\""),
  ("from the 6th Friday", "no month has 6"),
  ("on the 15th or the working day before from March", "\"from\" needs"),
  ("on the 15th or the working day before and Fridays", "a move covers all"),
  ("at 9am and on Fridays February 30", "\"and\" joins days"),
  ("daily except Sundays, in August from March", "in a list of exceptions"),
  ("Friday, December 24 February 30", "February has no day 30"),
  ("Friday, December 24 from March", "\"from\" needs"),
  ("on weekdays except Fridays every third", "say \"every other\""),
  ("Friday, December 24 and from March", "this comma"),
  ("the last Monday of May the 26th and last", "it's unclear what's counted"),
  ("December 24 the 26th", "give each date its month"),
  ("in March, on Mondays", "join days"),
  ("Mondays and the last Friday of June and in July", "it's unclear which days are narrowed"),
  ("daily starting 2027-01-01 and Fridays of June and in July", "these dates may narrow"),
  ("every other Friday at 5", "expected a time"),
  ("every other Friday except Sundays starting 2027-03-01", "say when the count begins"),
  ("holidays and Fridays in July except Sundays starting 2027-03-01", "put \"starting\""),
  ("monthly on holidays and Fridays in July", "it's unclear which days are narrowed"),
  ("monthly from 9am to 5pm", "say which day of the month"),
]

test "a line with two mistakes is refused for the one that's checked first" {
  (text, beginning) = two_mistakes[each(0..two_mistakes.size)]
  expect (text, refusal(() => parse(text)).first_bytes(beginning.size)) == (text, beginning)
}
