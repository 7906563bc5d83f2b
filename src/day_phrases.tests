import ./samples { refusal }

// A phrase without its words.
type Meaning = rules(List<Rule>) | dates(List<Period>) | within(List<Period>) | starting(Date)

fn phrase(text: Str) -> Meaning? {
  var words = Words(text)
  found = take_phrase(edit words)
  expect words.is_done() == (found is not none)
  match (try found).named {
    :rules(rules) => :rules(rules.map(rule => rule.value))
    :dates(periods) => :dates(periods.map(period => period.value))
    :within(periods) => :within(periods.map(period => period.value))
    :starting(start) => :starting(start.value)
  }
}

fn date(text: Str) -> Date { Date.parse(text) else panic("not a date") }

test "days of the week" {
  expect phrase(each("every Monday", "on Mondays", "mon", "every week on Monday"))
    == :rules([:weekly([:monday])])
  expect phrase(each("on weekdays", "from Monday to Friday"))
    == :rules([:weekly(days.working_week)])
  expect phrase("Saturday through Monday") == :rules([:weekly([:saturday, :sunday, :monday])])
}

test "places in the month" {
  expect phrase(
    each("the last Friday of the month", "on the last Friday", "every last Friday of the month")
  ) == :rules([:monthly(:last, [:friday])])
  expect phrase(each("the first and third Tuesday", "the 1st and the 3rd Tuesday"))
    == :rules([:monthly(:nth(1), [:tuesday]), :monthly(:nth(3), [:tuesday])])
  expect phrase("the 15th and last day of each month")
    == :rules([:monthly(:nth(15), copy Weekday.all), :monthly(:last, copy Weekday.all)])
  expect phrase("the 23rd weekday") == :rules([:monthly(:nth(23), days.working_week)])
}

test "strides" {
  expect phrase(each("every other Friday", "every 2 weeks on Friday"))
    == :rules([:every_nth_day(14, :friday)])
  expect phrase("every 10 days") == :rules([:every_nth_day(10, none)])
  expect phrase(each("every 3 weeks", "every three weeks")) == :rules([:every_nth_day(21, none)])
  expect phrase("weekly") == :rules([:every_nth_day(7, none)])
  expect phrase("weekly on Monday and Friday") == :rules([:weekly([:monday]), :weekly([:friday])])
  expect refusal(() => phrase("every 9223372036854775807 weeks"))
    == "that's too many weeks to count"
  expect phrase("starting 2027-01-08") == :starting(date("2027-01-08"))
}

test "numbers that are spelled out" {
  for at, word in "one two three four five six seven eight nine ten eleven twelve".words().list() {
    expect phrase("every {word} weeks") == :rules([:every_nth_day(7 * (at + 1), none)])
  }

  for at, word in "first second third fourth fifth".words().list() {
    expect phrase("the {word} Friday") == :rules([:monthly(:nth(at + 1), [:friday])])
  }
}

test "months and dates" {
  expect phrase("in February and May to July")
    == :within([:yearly((2, 1), (2, 29)), :yearly((5, 1), (7, 31))])
  expect phrase("from Dec 24th to Jan 2") == :within([:yearly((12, 24), (1, 2))])
  expect phrase("on July 4 and 2027-11-25")
    == :dates([:yearly((7, 4), (7, 4)), :dated(date("2027-11-25"), date("2027-11-25"))])
}

test "days that can't be read or don't exist are refused" {
  expect refusal(() => phrase("on February 30")) == "February has no day 30"
  expect refusal(() => phrase("2027-05-02 to 2027-05-01")) == "2027-05-01 comes before 2027-05-02"
  expect refusal(() => phrase("May 1 to 2027-05-09")).starts_with("give the year")
  expect phrase(
    each("every January", "from March 1", "the 32nd", "2027-02-29", "on", "every other weekday")
  ) is none
}
