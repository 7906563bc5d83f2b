import glob

fn row(date: Str, offset: Offset = 0) -> Row {
  day = Date.parse(date) else panic("not a date")
  Row { date: day, weekday: day.weekday() % 7, offset }
}

fn guard_for(wanted: [Row], unwanted: [Row]) -> Dates {
  var wanted_refs = List<read Row>(), unwanted_refs = List<read Row>()
  for day in wanted { wanted_refs.push(day) }
  for day in unwanted { unwanted_refs.push(day) }

  between(wanted_refs, unwanted_refs)
}

test "a guard names the days to run, or the days not to, whichever is shorter" {
  few = [row("2027-03-26")]
  many =
    ["2027-03-05", "2027-03-12", "2027-03-19", "2027-04-02", "2027-04-09"].map(date => row(date))
  expect guard_for(few, many).text() == "case $(date +%F) in 2027-03-26) ;; *) exit 0;; esac; "
  expect guard_for(many, few).text() == "case $(date +%F) in 2027-03-26) exit 0;; esac; "
}

test "the two sides of a clock change are told apart by their offsets" {
  wanted = [
    row("2027-11-06", -150),
    row("2027-11-07", -150),
    row("2027-12-01", -210),
    row("2028-01-01"),
  ]
  unwanted = [row("2027-11-07", -210), row("2027-11-20", -210)]
  expect guard_for(wanted, unwanted).text()
    == "case $(date +%F%z) in 2027-11-07-0330|2027-11-20*) exit 0;; esac; "
}

type Choice = wanted | unwanted | either

// Two rows in a row are the two sides of a change on the same date.
test "a guard, and its text, allow the wanted days and no unwanted one" (
  choices: List<Choice>,
  step: u8,
) {
  first = Date { year: 2027, month: 11, day: 25 }
  var wanted = List<Row>(), unwanted = List<Row>()
  for at, choice in choices {
    date = first.plus_days(at / 2 * (Int(step) % 9 + 1)) else panic("too late")
    if choice is :wanted { wanted.push(row("{date}", at % 2 * 60)) }
    if choice is :unwanted { unwanted.push(row("{date}", at % 2 * 60)) }
  }

  guard = guard_for(wanted, unwanted)
  expect wanted.all(
    day => guard.allows(day.date, day.offset else 0) and shell_allows(guard.text(), day)
  )
  expect not unwanted.any(
    day => guard.allows(day.date, day.offset else 0) or shell_allows(guard.text(), day)
  )
}

fn shell_allows(text: Str, day: Row) -> Bool {
  printed = "{day.date}{if not text.contains("%z") { "" } else if day.offset == 60 { "+0100" } else { "+0000" }}"
  (patterns, some(action)) = (text.cut_text(" in ").1 else "").cut(')') else panic("not a case")
  patterns.split('|').any(pattern => glob.fnmatch(pattern, printed, glob.Options {}))
    != action.starts_with(" exit")
}
