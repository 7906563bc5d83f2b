fn date(text: Str) -> Date { Date.parse(text) else panic("not a date") }

// Lists the dates in 2027, as "01-29 02-26".
fn listed(days: Days) -> Text {
  year = date("2027-01-01").through(date("2027-12-31"))
  year
    .filter(day => days.has(day))
    .map(day => "{day.month.zero_pad(2)}-{day.day.zero_pad(2)}")
    .join(" ")
}

fn only(rule: Rule, periods: List<Period> = [], start: Date? = none) -> Days {
  Days { included: [Group { rules: [rule], periods, start }] }
}

test "the last Friday is the fourth or the fifth" {
  expect listed(only(:monthly(:last, [:friday])))
    == "01-29 02-26 03-26 04-30 05-28 06-25 07-30 08-27 09-24 10-29 11-26 12-31"
}

test "a month that has no such day is passed over" {
  expect listed(only(:monthly(:nth(5), [:friday]))) == "01-29 04-30 07-30 10-29 12-31"
  expect listed(only(:monthly(:nth(31), copy Weekday.all)))
    == "01-31 03-31 05-31 07-31 08-31 10-31 12-31"
}

test "the last day of February follows leap years" {
  last_day = only(:monthly(:last, copy Weekday.all))
  expect last_day.has(date("2028-02-29")) and not last_day.has(date("2028-02-28"))
  expect last_day.has(date("2100-02-28"))
}

test "a period may run over New Year" {
  expect listed(only(:weekly(working_week), [:yearly((12, 30), (1, 4))]))
    == "01-01 01-04 12-30 12-31"
}

test "every other Friday counts from the first Friday after the start" {
  expect listed(only(:every_nth_day(14, :friday), start: date("2027-11-14")))
    == "11-19 12-03 12-17 12-31"
  expect listed(only(:every_nth_day(200, none), start: date("2026-12-31"))) == "07-19"
}

test "an exception takes days out" {
  days = Days {
    included: [Group { periods: [:dated(date("2027-05-06"), date("2027-05-10"))] }],
    excluded: [words.written(Group { rules: [:weekly([:saturday, :sunday])] }, ["weekends"])],
  }

  expect listed(days) == "05-06 05-07 05-10"
}
