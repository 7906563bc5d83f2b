// Reads a table's text back as a timer and a shell would, to see when it starts each job. It shares
// nothing with the code that writes tables, and refuses any text whose effect it isn't sure of.
import glob
import ./cron { DateFields, Field, Fields }
import ./mask { Mask, Member }
import ./plan { Limit }
import ./schedule { Runs }
import ./timeline { Tick }

// What one server has to do for a job.
pub data Duty { command: Text, runs: Runs, limit: Limit }

// One line of a table. Its job starts if the fields fire and none of the cases exits.
data Entry { fields: Fields, cases: List<Case> }

// A `case` statement on what `date` prints.
data Case { format: Format, patterns: List<Text>, exits_on_match: Bool }

table Format      | argument: Str {
  date            | "+%F"
  date_and_offset | "+%F%z"
  hour            | "+%H"
}

// After a heading that's all comments, the table has a paragraph for each job and nothing else.
// Each is within the job's limit, and starts its command once at each run and at no other minute.
pub fn keeps_to(text: Str, jobs: [Duty], ticks: [Tick]) -> Bool {
  // A timer may ignore a last line that has no line break.
  paragraphs = (text.strip_suffix("\n") else return false).split_text("\n\n").list()
  if paragraphs.size != jobs.size + 1 or not timer_lines(paragraphs[0]).is_empty() { return false }

  for at, job in jobs {
    lines = timer_lines(paragraphs[at + 1])
    entries = lines.filter_map(line => read_entry(line, job.command))
    if entries.size < lines.size or entries.size > job.limit { return false }
    if not start_exactly(entries, ticks, job.runs) { return false }
  }

  true
}

fn timer_lines(paragraph: Str) -> List<Str> {
  paragraph.split('\n').filter(line => not line.starts_with("#"))
}

fn start_exactly(entries: [Entry], ticks: [Tick], runs: Runs) -> Bool {
  // Unless skipped times are being made up, only the lines that list a minute can fire in it.
  by_minute = List.filled_by(60, minute => {
    entries.filter(entry => entry.fields.minutes?.has(minute) else true)
  })

  for at, tick in ticks {
    candidates = if tick.made_up.is_empty() { by_minute[tick.shown.minute][..] } else { entries }
    if candidates.sum(entry => entry.starts(tick)) != Int(runs.has(at)) { return false }
  }

  true
}

fn Entry.starts(self, tick: Tick) -> Size {
  fired = @fields.fires(tick)
  if fired > 0 and @cases.any(case => case.exits(tick)) { 0 } else { fired }
}

fn Case.exits(self, tick: Tick) -> Bool {
  shown = @format.output(tick)
  is_match = @patterns.any(pattern => {
    glob.fnmatch(pattern, shown, glob.Options {}) catch _ { panic("the pattern was well formed") }
  })

  is_match == @exits_on_match
}

fn Format.output(self, tick: Tick) -> Text {
  match self {
    :date => "{tick.shown.date}"
    :date_and_offset => {
      sign = if tick.offset >= 0 { "+" } else { "-" }
      size = tick.offset.abs()
      "{tick.shown.date}{sign}{(size / 60).zero_pad(2)}{(size % 60).zero_pad(2)}"
    }
    :hour => tick.shown.hour.zero_pad(2)
  }
}

fn read_entry(line: Str, command: Str) -> Entry? {
  var rest = line
  minutes = try take_field(edit rest, 0, 59)
  hours = try take_field(edit rest, 0, 23)
  days = try take_field(edit rest, 1, 31)
  months = try take_field(edit rest, 1, 12)
  weekdays = try take_field(edit rest, 0, 6)

  script = try unescaped(rest)
  Entry {
    fields: Fields { minutes, hours, dates: DateFields { days, months, weekdays } },
    cases: try read_cases(try script.strip_suffix(command)),
  }
}

// Returns none for anything but a star or a list of numbers that are in range.
fn take_field(edit rest: Str, least: Member, most: Member) -> Field? {
  (word, some(after)) = rest.cut(' ') else return none
  rest = after
  if word == "*" { return some(none) }

  var list = Mask {}
  for digits in word.split(',') {
    number = try digits.parse_digits(10)
    if number < least or number > most { return none }

    list.add(number)
  }

  some(list)
}

// Returns what the timer gives the shell, or none if a % would cut that short. Timers may differ
// over two backslashes in a row.
fn unescaped(text: Str) -> Text? {
  if text.count("%") != text.count(`\%`) or text.contains(`\\`) { return none }

  text.replace(`\%`, "%")
}

// With only these, a pattern can't quote, expand or end anything.
const pattern_bytes = ascii_set("0123456789+-*?[]")

fn read_cases(script: Str) -> List<Case>? {
  var cases = List<Case>(), rest = script
  while not rest.is_empty() {
    (argument, some(body)) =
      (try rest.strip_prefix("case $(date ")).cut_text(") in ") else return none
    (choices, some(tail)) = body.cut_text(") ") else return none
    (arms, some(after)) = tail.cut_text(" esac; ") else return none
    patterns = choices.split('|').map(pattern => copy pattern)
    if patterns.any(
      pattern => pattern.is_empty() or pattern.skip(0, pattern_bytes) < pattern.size
    ) {
      return none
    }

    cases.push(Case {
      format: try Format.all.first_where(format => format.argument == argument),
      patterns,
      exits_on_match: match arms {
        "exit 0;;" => true
        ";; *) exit 0;;" => false
        else => return none
      },
    })

    rest = after
  }

  cases
}
