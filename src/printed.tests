import ./samples { Place, runs_of }
import ./timeline { Timer }

fn job(when: Str, command: Str = "go") -> Duty {
  Duty { command, runs: runs_of(when, :new_york), limit: 2 }
}

fn is_kept(text: Str, jobs: [Duty], timer: Timer = :literal) -> Bool {
  keeps_to(text, jobs, timeline.ticks(Place.new_york.year(), Place.new_york.zone(), timer))
}

fn says(lines: Str, when: Str, timer: Timer = :literal) -> Bool {
  is_kept("# Heading\n\n# job\n{lines}\n", [job(when)], timer)
}

test "a missing run, an extra one, a double one and a line too many are all seen" {
  expect says(each("0 9,10 * * * go", "0 9 * * * go\n0 10 * * * go"), "at 9am and 10am")
  expect not says(
    each(
      "0 9 * * * go",
      "0 9,10,11 * * * go",
      "0 9,10 * * * go\n0 10 25 12 * go",
      "0 9 * * * go\n0 10 * * 0 go\n0 10 * * 1,2,3,4,5,6 go",
    ),
    "at 9am and 10am",
  )
}

test "the fields are minutes, hours, days, months and weekdays, in that order" {
  expect says("1 2 3 4 5 go", "at 2:01 on the 3rd in April and on Fridays in April")
}

test "a field that a server mightn't take is refused, even if it means the right times" {
  expect says("0 9 * * 0,1 go", "at 9am on Sundays and Mondays")
  expect not says(
    each("0 9 * * 0-1 go", "0 9 * * 1,7 go", "0 9 * * 0,1, go", "0 9 0 * 0,1 go", "0 9  * 0,1 go"),
    "at 9am on Sundays and Mondays",
  )
}

test "a star decides whether a Vixie timer makes up a skipped time" {
  expect says("30 2 * * * go", "at 2:30", :vixie) and not says("30 2 * * * go", "at 2:30", :literal)

  all_hours = List.filled_by(24, hour => "{hour}").join(",")
  expect says("0 * * * * go", "hourly", :vixie)
    and not says("0 {all_hours} * * * go", "hourly", :vixie)
}

const fridays = `0 0 * 1 5 case $(date +\%F) in 2027-01-0[18]|2027-01-2?) ;; *) exit 0;; esac; go`

test "a guard is read as the shell would read it" {
  when = "Fridays in January except January 15"
  expect says(each(fridays, `0 0 * 1 5 case $(date +\%F) in 2027-01-1*) exit 0;; esac; go`), when)

  (piece, slip) = each(
    ("[18]", "[1]"),
    ("2?", "2"),
    ("2?", "2?|"),
    ("2?", "2?|;"),
    ("|", " "),
    (`\%`, "%"),
    ("F", `F\%z`),
    ("F", "D"),
    (";; *) ", ""),
    ("esac;", "esac"),
    ("go", "gone"),
    ("go", "echo go"),
  )
  expect not says(fridays.replace(piece, slip), when)
}

test "a guard can tell the passes of a repeated hour apart, and can stand in for the hours" {
  line = `30 * * * * case $(date +\%F\%z) in 2027-11-07-0500) exit 0;; esac; `
    + `case $(date +\%H) in 01) ;; *) exit 0;; esac; go`
  expect says(line, "at 1:30")
  expect not says(each(line.replace("-0500", "-0400"), line.replace(" 01)", " 1)")), "at 1:30")
}

test "a command has its percent signs escaped, and may look like a guard" {
  command = "case $(date +%H) in 09) exit 0;; esac; go"
  expect is_kept("#\n\n0 9 * * * {command.replace("%", `\%`)}\n", [job("at 9am", command)])
  expect not is_kept("#\n\n0 9 * * * {command}\n", [job("at 9am", command)])
}

test "a command may have single backslashes, but not two in a row" {
  (command, is_sure) = each((`echo \a\b`, true), (`echo \\`, false))
  expect is_kept("#\n\n0 9 * * * {command}\n", [job("at 9am", command)]) == is_sure
}

test "a table has each of its jobs, and nothing else" {
  jobs = [job("at 9am", "first"), job("on February 29", "never"), job("at noon", "second")]
  text = "# Heading\n\n0 9 * * * first\n\n# never\n\n0 12 * * * second\n"
  expect is_kept(text, jobs) and is_kept("# Heading\n", [])
  expect not is_kept(text, jobs[..2])
  expect not is_kept(
    each(text.trim_end(), text[2..], text.replace("# never", "never"), text + "0 0 1 1 * other\n"),
    jobs,
  )
}
