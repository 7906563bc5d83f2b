import ./plan { Plan }
import ./samples { refusal, run_dates, small_plan, sources, with_holidays }
import ./sentence
import ./warnings

// Reads the small plan with these lines at its top.
fn plan_with(lines: Str) -> Plan { plan.read(sources("{lines}\n{small_plan}")) }

// Lists the dates in 2027 of a holiday with these "when" lines, as "07-04 07-05".
fn dates(whens: Str) -> Text {
  [holiday] = plan_with("holiday Off\n when {whens}").holidays else panic("there's one")
  holiday.dates_in(2027).map(date => "{date}".replace("2027-", "")).join(" ")
}

test "a holiday has the days of all its lines, each once" {
  expect dates("July 4") == "07-04"
  expect dates("the last Monday of May\n when from May 30 to June 1") == "05-30 05-31 06-01"
}

test "an observed holiday adds the Friday before a Saturday and the Monday after a Sunday" {
  ending = each(" observed on the nearest weekday", ", Observed on the nearest weekday.")
  expect dates("July 4 and December 25{ending}") == "07-04 07-05 12-24 12-25"
  expect dates("July 2, July 5 and July 7{ending}") == "07-02 07-05 07-07"
  expect dates("July 4{ending}\n when December 25") == "07-04 07-05 12-25"
}

test "a holiday is observed across New Year" {
  expect dates("2028-01-01 observed on the nearest weekday") == "12-31"

  eve = Observance { ..sentence.parse_holiday("2028-12-31"), is_observed: true }
  expect Holiday { name: "Eve", place: "plan:1", observances: [eve] }.dates_in(2029)
    == [Date { year: 2029, month: 1, day: 1 }]
}

test "a holiday's line has just days" {
  times = each("December 24 at noon", "at midnight", "hourly on July 4", "July 4 from 9am to 1pm")
  expect refusal(() => plan_with("holiday Off\n when {times}"))
    == "plan:2: a holiday is whole days, so leave out the times"
  expect refusal(
    () => plan_with("holiday Off\n when {each("in July except July 4", "Fridays except the last")}")
  ) == "plan:2: a holiday can't have \"except\""
}

test "only a job's hours may have no end" {
  expect refusal(() => plan_with("holiday Off\n when July 4 from 9am"))
    == "plan:2: expected \"to\", but the sentence ends"
  expect refusal(() => plan_with("office hours 9am"))
    == "plan:1: expected \"to\", but the sentence ends"
  expect refusal(() => with_holidays("hourly from 9am")) == "accepted"
}

test "a holiday's line that isn't understood is refused" {
  when = each(
    "observed on the nearest weekday",
    "July 4 observed",
    "July 4 and observed on the nearest weekday",
    "July 4 observed on the nearest weekday and December 25",
    "July 4 during office hours",
  )
  expect refusal(() => plan_with("holiday Off\n when May 1\n when {when}"))
    .starts_with("plan:3: expected days")
}

test "holidays are named as jobs are, and need a \"when\" line and no other" {
  expect refusal(() => plan_with("holiday May Day\n when May 1\nholiday MAY DAY\n when May 2"))
    == "plan:3: holiday MAY DAY is already given at plan:1"
  expect refusal(() => plan_with("holiday\n when May 1"))
    == "plan:1: expected something after \"holiday\""
  expect refusal(() => plan_with("holiday Off"))
    == "plan:1: holiday Off needs an indented \"when\" line"
  expect refusal(() => plan_with("holiday Off\n when May 1\n on cloud"))
    .starts_with("plan:3: expected when here")
  expect refusal(() => plan_with("holiday report\n when May 1")) == "accepted"
}

test "a job may run on holidays, or leave them out" {
  expect run_dates(each("on holidays", "every holiday"), "2027-")
    == "01-01 05-31 07-04 07-05 11-25 12-24 12-25 12-31"
  expect run_dates("daily except holidays", "2027-07-0") == "1 2 3 6 7 8 9"
  expect run_dates("daily except holidays in December", "2027-07-0") == "1 2 3 4 5 6 7 8 9"
}

test "working days are the office's days, less its exceptions and the holidays" {
  when = each("on working days", "every working day", "on Business Days", "each business day")
  expect run_dates(when, "2027-07-0") == "1 2 6 7 8 9"
  expect run_dates(when, "2027-07-0", "9:00 to 17:00 Saturday to Tuesday except July 6") == "3"
  expect run_dates("daily except {when}", "2027-07-0") == "3 4 5"
}

test "a position counts the month's working days" {
  expect run_dates("the first and last working day of January, May and December", "2027-")
    == "01-04 01-29 05-03 05-28 12-01 12-30"
  expect run_dates("the 3rd business day", "2027-07-") == "06"
  expect run_dates("the 22nd working day", "2027-") == "03-30 04-30 06-30 08-31 09-30"
  expect run_dates("the 31st working day", "2027-", "9:00 to 17:00 daily") == "03-31 08-31 10-31"
}

test "a sentence's own exception drops a working day, and doesn't change the count" {
  expect run_dates("the last working day except May 28", "2027-05-") == ""
  expect run_dates("the last working day", "2027-05-", "9:00 to 17:00 except May 28") == "27"
}

test "\"during office hours\" keeps to working days" {
  office = each("9:00 to 17:00", "9:00 to 17:00 Saturday to Tuesday except July 6")
  expect run_dates("hourly during office hours", "", office)
    == run_dates("on working days", "", office)
  expect run_dates("hourly during office hours on holidays", "", office) == ""
}

test "the office is still shut on holidays when an exception is judged" {
  found = with_holidays(
    "hourly during office hours except May 31 and June 1",
    "9:00 to 17:00 except July 5 and July 6",
  )
  expect warnings.about(found) == [
    "plan:5: the exception \"July 5\" leaves out nothing in 2027",
    "plan:2: the exception \"May 31\" leaves out nothing in 2027",
  ]
}

test "other sentences ignore holidays" {
  expect run_dates("on weekdays", "2027-07-0") == "1 2 5 6 7 8 9"
  expect run_dates("the last weekday", "2027-05-") == "31"
}

test "\"holidays\" is one exception" {
  expect warnings.about(with_holidays("on Thursdays except holidays")).is_empty()
  expect warnings.about(with_holidays("on {each("Tuesdays", "working days")} except holidays"))
    == ["plan:2: the exception \"holidays\" leaves out nothing in 2027"]
}

test "the office hours and holidays can't be given by working days or holidays" {
  line =
    each("office hours 9:00 to 17:00", "office hours 9:00 to 17:00 except", "holiday Off\n when")
  circular = each(
    "on working days",
    "holidays",
    "Sundays and business days",
    "the last working day",
    "July 4 or the working day after",
  )
  found = refusal(() => plan_with("{line} {circular}"))
  expect found.starts_with("plan:{line.lines().size}: this line helps to say which days")
}

// Lists the working days of 2027 with no holidays, where the office hours end with these words.
fn open_dates(words: Str) -> List<Date> {
  office = sentence.parse_office_hours("9:00 to 17:00 {words}")
  found = workdays(office.days, [], 2027)
  days.of_years(2027, 2027).filter(date => found.working.has(date))
}

// Lists the dates of 2027 on which a job with any of these sentences would run.
fn job_dates(whens: [Text]) -> List<Date> {
  each_one = whens.map(when => sentence.parse(when).days)
  days.of_years(2027, 2027).filter(date => each_one.any(found => found.has(date)))
}

const parts_of_year: List<Text> = [
  "from January to June",
  "in March and October",
  "during May",
  "September",
  "on December 18 to January 9",
  "2027-05-01 to 2027-06-30",
  "starting 2027-01-04",
  "in May starting 2027-05-09",
  "in May and from November 6 to November 21",
]

test "months, stretches and \"starting\" open the office on their weekdays alone" {
  part = parts_of_year[each(0..parts_of_year.size)]
  weekdays = job_dates([part]).filter(date => date.weekday() <= 5)
  expect open_dates(part) == weekdays
  expect open_dates("{part} except Fridays") == weekdays.filter(date => date.weekday() != 5)
}

// Each of these has a Saturday or a Sunday.
const named_days: List<Text> = [
  "on Saturdays",
  "Sunday to Thursday",
  "the 1st of every month",
  "on July 4",
  "on 2027-05-15 and 2027-08-01",
  "weekends in August",
  "every day from January to June",
]

test "the office is open on just the Saturdays and Sundays that its hours name" {
  named = named_days[each(0..named_days.size)]
  named_dates = job_dates([named])
  expect open_dates(named) == named_dates

  for part in parts_of_year {
    // A month's name can't come just before a date.
    if part == "September" and named == "on July 4" { continue }

    expect open_dates("{part} and {named}")
      == job_dates([part, named]).filter(date => date.weekday() <= 5 or named_dates.has(date))
  }
}

test "months after other days add their weekdays, or their weekends if they've no more to add" {
  added = each("in December", "December 18 to December 19")
  for named in ["on Saturdays", "Monday to Thursday", "on July 4", "weekdays in May and July 4"] {
    named_dates = job_dates([copy named])
    expect open_dates("{named} and {added}")
      == job_dates([named, added]).filter(date => date.weekday() <= 5 or named_dates.has(date))
  }

  for named in ["on weekdays", "Monday to Saturday", "Monday to Thursday and Fridays"] {
    expect open_dates("{named} and {added}") == job_dates([named, added])
  }
}

test "a count in words is a day of the month where the office hours name no days of the week" {
  before = each("", "daily", "from January to June")
  expect open_dates("{before} except the last")
    == open_dates(before).filter(date => date != date.year_month().last_day())
}
