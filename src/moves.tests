import ./samples { refusal, run_dates, with_holidays }

test "a due date stays if it's a working day, and else moves to the nearest in its direction" {
  dates = "on July 4, July 7 and December 25"
  expect run_dates("{dates} or the working day before", "2027-") == "07-02 07-07 12-23"
  expect run_dates("{dates}, or the Business Day after", "2027-") == "07-06 07-07 12-27"
}

test "months, stretches and \"starting\" pick the due dates" {
  days =
    each("the 1st in May", "Saturdays from May 1 to May 2", "every 400 days starting 2027-05-01")
  expect run_dates("{days} or the working day before", "2027-") == "04-30"
}

test "a date moves with all its times, and runs that land together are one" {
  times =
    each("at 9am and 5pm", "every 8 hours from 10pm to 6am", "every 4 hours during office hours")
  when = each(
    "{times} from July 2 to July 5 or the working day before",
    "on July 4 {times} or the working day before",
    "on July 4 or the working day before {times}",
  )
  expect with_holidays(when).jobs[0].runs == with_holidays("{times} on July 2").jobs[0].runs
}

test "an excepted due date is dropped, and a move passes over excepted dates" {
  when = "on July 4 and August 15 or the working day before except"
  expect run_dates("{when} {each("July 4", "holidays")}", "2027-") == "08-13"
  expect run_dates("{when} Fridays and August 12", "2027-") == "07-01 08-11"
  expect run_dates("{when} July 3", "2027-") == "07-02 08-13"
}

test "a run belongs to the year that it lands in" {
  expect run_dates("on January 1 or the working day before", "") == "2027-12-30"
  expect run_dates("on December 31 or the working day after", "") == ""

  in_january = "9:00 to 17:00 daily in January"
  expect run_dates("on 2026-12-02 or the working day after", "", in_january) == "2027-01-02"
  expect run_dates("on 2026-12-01 or the working day after", "", in_january) == ""
}

test "a move may be 31 days, and no more" {
  when = "on July 15 or the working day {each("after", "before")}"
  expect run_dates(when, "2027-", "9:00 to 17:00 daily except June 15 to August 14")
    == if when.ends_with("after") { "08-15" } else { "06-14" }
  expect refusal(() => with_holidays(when, "9:00 to 17:00 daily except June 14 to August 15"))
    == "plan:2: job sync is due on 2027-07-15, and would have to move over 31 days to a working day"
}

test "a refusal names the first date that can't move, in any of the job's sentences" {
  whens =
    "on July 20 or the working day after\n when on July 10 and July 5 or the working day after"
  expect refusal(() => with_holidays(whens, "9:00 to 17:00 except in July and August"))
    .starts_with("plan:3: job sync is due on 2027-07-05,")
}

test "a date that can't move is no fault if it's excepted, or in another year" {
  office = "9:00 to 17:00 except in July and August"
  expect run_dates(
    "the 15th in July and August or the working day after except July 15",
    "2027-",
    office,
  ) == "09-01"
  expect run_dates("on 2026-07-15 or the working day after", "", office) == ""
}

test "a move has days before it, and only exceptions and times after it" {
  move = "or the working day before"
  no_days = each("", "at 9am", "hourly during office hours", "starting 2027-03-01")
  expect refusal(() => with_holidays("{no_days} {move}"))
    .starts_with("plan:2: a move needs days before it")
  more_days =
    each(" and the last day", ", July 4", " at 9am on Fridays", " in May", " starting 2027-03-01")
  expect refusal(() => with_holidays("on the 15th {move}{more_days}"))
    .starts_with("plan:2: a move covers all the days")
  expect refusal(() => with_holidays("daily except holidays {move}"))
    .starts_with("plan:2: put the move after its days")
  expect refusal(() => with_holidays("on the 15th {move} {move}")).contains("only one move")
  garbled = each("and {move}", "or the working day", "{move} or after")
  expect refusal(() => with_holidays("on the 15th {garbled}")).starts_with("plan:2: expected")
}

// Returns the exceptions that get a warning.
fn idle(when: Str, office: Str = "9:00 to 17:00") -> List<Text> {
  with_holidays(when, office).jobs[0].idle_exceptions.map(exception => exception.text)
}

test "an exception leaves out something if it drops a due date's run, or makes it move further" {
  expect idle("on the 15th or the working day before except May 13, May 14 and August 15")
    == ["May 13"]
  expect idle("on the 14th and 15th or the working day before except May 15") == ["May 15"]
  expect idle("on the 1st or the working day before except 2027-01-01 and 2028-01-01")
    == ["2027-01-01"]
}

test "an exception that the job would be refused without gets no warning" {
  when = "on the 15th or the working day after except July 15 and July 16"
  expect idle(when, "9:00 to 17:00 except in July and August") == ["July 16"]
}
