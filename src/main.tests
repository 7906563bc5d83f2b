// These tests run the real main on a simulated machine.
import time
import server/scenarios { CommandResult, read_file, run_command, write_file }
import ./samples { five_holidays, job_text, small_plan, zone_tables }

const utc_plan = "year 2027\nhome UTC\nlimit 20\nserver cloud\n zone UTC"

const three_servers = """
  year 2027
  home New_York
  limit 20
  server cloud
    zone UTC
  server pune
    zone Kolkata
  server london
    zone London
    timer vixie
  """

fn with_tool(scene: fn()) {
  scenarios.run(
    main,
    autostart: false,
    files: [("plan", small_plan), ("zones", zone_tables)],
    scene,
  )
}

// Compiles the file "plan", which holds `base`, with some more lines in the file "more".
fn run_plan(more: Str, base: Str = small_plan) -> CommandResult {
  write_file("plan", base)
  write_file("more", more)
  run_command("plan zones more -o tables")
}

fn expect_nothing_written() {
  expect read_file("tables/cloud.cron") is none and read_file("tables/calendar.txt") is none
}

// Expects a plan to be refused for a mistake, and returns the line that says why.
fn why_refused(more: Str, base: Str = small_plan) -> Text {
  outcome = run_plan(more, base)
  expect outcome.exit_code == 1 and outcome.stdout == ""
  expect_nothing_written()
  outcome.stderr
}

// How a run ends if it succeeds with just these warnings.
fn warned(warnings: [Text]) -> CommandResult {
  CommandResult { stderr: warnings.map(warning => "timetables: warning: {warning}\n").join("") }
}

fn idle_warning(line: Int, exception: Str) -> Text {
  "more:{line}: the exception \"{exception}\" leaves out nothing in 2027"
}

fn written_calendar() -> Text {
  read_file("tables/calendar.txt") else panic("it was written")
}

fn written_table(server: Str) -> Text {
  read_file("tables/{server}.cron") else panic("it was written")
}

// Lists the dates whose lines in the calendar begin with `beginning`, as "Jan 29, Feb 26".
fn dates_with(beginning: Str) -> Text {
  var dates = List<Text>(), month = "", day = ""
  for line in written_calendar().lines() {
    if time.month_names.any(name => line == "{name} 2027") { month = line[..3] }
    if month.is_empty() or not line.starts_with("  ") { continue }

    if not line[..8].is_blank() { day = line[6..8].trim() }
    if line[10..].starts_with(beginning) { dates.push("{month} {day}") }
  }

  dates.join(", ")
}

// The files and the exit codes.

test "writes the tables and the calendar" with scenarios {
  with_tool(() => {
    expect run_command("plan zones --out tables") == CommandResult {}
    expect written_table("cloud").contains("\n0 22 29 1 * make-report")
    expect written_calendar().contains("  Fri 30  report  17:00\n")
  })
}

// Lists the lines of a server's table that start a command.
fn lines_starting(command: Str, server: Str = "cloud") -> List<Text> {
  written_table(server).lines().filter(line => line.ends_with(" {command}")).map(line => copy line)
}

test "the spec's two sentences get guards at a tight limit" with scenarios {
  with_tool(() => {
    more = job_text("every 90 minutes during office hours").replace("limit 20", "limit 4")
    expect run_plan(more, small_plan.replace("limit 12", "limit 4").replace(" at 5pm", ""))
      == CommandResult {}
    expect written_calendar().contains("sync: 1,566 runs")
    expect written_calendar().contains("report: 12 runs")
    expect lines_starting("go").map(line => line.contains("case")) == [true; 4]
    expect lines_starting("make-report # monthly").map(line => line.contains("case")) == [true; 2]
  })
}

test "a daily job runs once in the hours that a literal timer repeats and skips" with scenarios {
  with_tool(() => {
    more = "server attic\n zone New_York\n timer literal\n"
      + job_text("every day at 1:30am", "early", "attic", "run-early")
      + job_text("every day at 2:30am", "late", "attic", "run-late")
    expect run_plan(more) == CommandResult {}
    expect written_calendar().count(": 365 runs on attic") == 2
    expect lines_starting("run-early", "attic")
      == [`30 1 * * * case $(date +\%F\%z) in 2027-11-07-0500) exit 0;; esac; run-early`]
    expect lines_starting("run-late", "attic") == ["30 2 * * * run-late", "0 3 14 3 * run-late"]
  })
}

test "a mistake exits with 1, and writes nothing" with scenarios {
  with_tool(() => {
    expect why_refused(job_text("soon"))
      == "timetables: more:2: expected days or times, but found \"soon\"\n"
  })
}

test "a job that's refused on the last server leaves the earlier tables as they were"
    with scenarios {
  with_tool(() => {
    expect run_plan("") == CommandResult {}
    names = ["cloud.cron", "attic.cron", "calendar.txt"]
    before = names.map(name => read_file("tables/{name}"))

    more = "server attic\n zone UTC\njob big\n when at 9:00\n on attic\n run big\n limit 1"
    expect run_plan(more, small_plan.replace("5pm", "6pm")) == CommandResult {
      exit_code: 1,
      stderr: "timetables: more:3: job big on attic takes 2 lines even with date guards, and the limit is 1\n",
    }

    expect names.map(name => read_file("tables/{name}")) == before
  })
}

test "a file is replaced whole, and others in the folder are left" with scenarios {
  with_tool(() => {
    expect run_command("plan zones -o fresh").exit_code == 0
    write_file("tables/cloud.cron", "* * * * * old\n".repeat(1000))
    write_file("tables/removed.cron", "kept")
    expect run_command("plan zones -o tables").exit_code == 0
    expect read_file("tables/cloud.cron") == read_file("fresh/cloud.cron")
    expect read_file("tables/removed.cron") == "kept"
  })
}

test "an input is never overwritten" with scenarios {
  with_tool(() => {
    write_file("calendar.txt", small_plan)
    expect run_command("calendar.txt zones -o .").exit_code == 1
    expect read_file("calendar.txt") == small_plan
  })
}

test "a wrong command line or an unusable file exits with 2" with scenarios {
  with_tool(() => {
    expect run_command("{each("x", "plan zones x")} -o tables")
      == CommandResult { exit_code: 2, stderr: "timetables: \"x\": no such file or folder\n" }
    expect_nothing_written()
    expect run_command("plan zones").exit_code == 2
    expect run_command("-o tables").exit_code == 2
    expect run_command("plan zones -o plan").exit_code == 2
    expect run_command("--help").stdout.contains("usage")
  })
}

// Plans that are refused.

test "a time that may be meant for the other half of the day is refused" with scenarios {
  (more, line, unclear) = each(
    (
      "office hours 9:00 to 5:00 on weekdays\n" + job_text("every 90 minutes during office hours"),
      1,
      "5:00",
    ),
    (job_text("every 30 minutes from 1:00 to 3:00pm"), 2, "1:00"),
    (job_text("on Fridays at 10:00 and 11:30pm"), 2, "10:00"),
    (job_text("hourly from noon to 3:00"), 2, "3:00"),
  )
  with_tool(() => {
    expect why_refused(more)
      == "timetables: more:{line}: \"{unclear}\" could be {unclear}am or {unclear}pm, "
        + "so write this line's times with am or pm\n"
  })
}

test "another year's table of clock changes is refused" with scenarios {
  with_tool(() => {
    expect why_refused("", small_plan.replace("2027", "2028"))
      .starts_with("timetables: plan:2: the table for New_York has no change in 2028")
  })
}

test "a command with two backslashes in a row is refused" with scenarios {
  with_tool(() => {
    expect why_refused(job_text("every day at 3am", run: `sed 's/\\/-/' in`))
      == "timetables: more:4: some timers may turn two backslashes into one, "
        + "so put this command in a script\n"
  })
}

test "a mistake in a holiday or a move exits with 1, and writes nothing" with scenarios {
  (more, beginning) = each(
    (
      payroll_job("at 9am on the 15th or the working day after")
        + "office hours 9:00 to 17:00 on weekdays except in July and August",
      "more:2: job payroll is due on 2027-07-15,",
    ),
    (
      "holiday Christmas Eve\n when December 24 at noon\n" + payroll_job("on working days at 9am"),
      "more:2: a holiday is whole days",
    ),
    (
      payroll_job("at 9am on the 15th or the working day before and the last day"),
      "more:2: a move covers all the days",
    ),
  )
  with_tool(() => {
    expect why_refused(more).starts_with("timetables: {beginning}")
  })
}

fn expect_refused(when: Str, message: Str) {
  with_tool(() => {
    expect why_refused(job_text(when), utc_plan) == "timetables: more:2: {message}\n"
  })
}

test "a date that's given with its weekday is refused" with scenarios {
  expect_refused(
    "on Friday, December 24 at 5pm",
    "this comma may add days or say which are meant, so use \"and\", or name them once",
  )
}

test "a narrowed list that joins holidays or working days to other days is refused" with scenarios {
  expect_refused(
    each(
      "at 9am on weekdays except holidays and Fridays from June 1 to August 31",
      "at 9am on working days and Saturdays in December",
    ),
    "it's unclear which days are narrowed, so give each its own months or \"starting\", and put "
      + "any that have none last",
  )
}

test "a month's name that's joined to a following date is refused" with scenarios {
  expect_refused(
    each(
      "at 9am on January, April, July and October 15",
      "at 9am daily except August and December 24",
    ),
    "a month before a date may share its day, so write \"the 15th of January, April, July and "
      + "October\", or put \"in\" before whole months, as in \"July 5 and in August and December 24\"",
  )
}

test "after a counted weekday or working day, a count in words has to say what it counts"
    with scenarios {
  expect_refused(
    each(
      "at 9am on the first working day and the last",
      "at 9am on the first Monday of the month and the third",
    ),
    "it's unclear what's counted, so say which days, as in \"the first and last working day\" or "
      + "\"the last day\"",
  )
}

test "a day with no month is refused after any date, whatever follows" with scenarios {
  expect_refused(
    each(
      "at 9am daily except the fourth Thursday of November and the 26th",
      "at 9am daily except the last day of December and the 24th",
      "hourly on December 23 and the 24th in office hours",
    ),
    "give each date its month, or say \"of every month\"",
  )
}

const unclear_exception = "it's unclear what this exception counts, so say \"the last Friday\" or "
  + "\"the last day\", or use figures for a date, as in \"the 4th of July\""

test "an exception to days of the week or working days has to say what it counts" with scenarios {
  expect_refused(
    each(
      "every Friday at 4pm except the last of the month",
      "at 6pm on working days except the last",
      "every Tuesday except the first and third",
      "every Tuesday at 9am except holidays and the first and third",
      "every Thursday at 9am except the fourth in November",
      "on weekdays except every third",
    ),
    unclear_exception,
  )
}

test "an exception to the office's days of the week has to say what it counts" with scenarios {
  with_tool(() => {
    office = "office hours 9:00 to 17:00 on weekdays and Saturdays except the last\n"
    expect why_refused(office + job_text("hourly during office hours"), utc_plan)
      == "timetables: more:1: {unclear_exception}\n"
  })
}

// What sentences mean.

// Compiles a job for each sentence, along with `more`, and expects so many runs and no warning.
fn expect_run_counts(more: Str, jobs: [(Text, Int)]) {
  var text = ""
  for at, (when, _) in jobs { text.add(job_text(when, "job{at}")) }

  with_tool(() => {
    expect run_plan(text + more, utc_plan) == CommandResult {}
    for at, (_, count) in jobs { expect written_calendar().contains("job{at}: {count} runs") }
  })
}

test "the wordings that refusals advise give their runs, with no warning" with scenarios {
  expect_run_counts(five_holidays, [
    ("at 9am on weekdays except Fridays from June 1 to August 31 and holidays", 242),
    ("at 9am on Saturdays in December and working days", 259),
    ("at 9am on the 15th of January, April, July and October", 4),
    ("at 9am daily except in August and December 24", 333),
    ("at 9am on the last working day and the 15th", 24),
    ("at 9am daily except the fourth Thursday of November and the 26th of November", 363),
  ])
}

test "exceptions whose counts are clear give their runs, with no warning" with scenarios {
  expect_run_counts("", [
    ("every Friday at 4pm except the last Friday of the month", 41),
    ("at 6pm on working days except the last working day", 249),
    ("every Monday at 9am except the first day of the month", 49),
    ("every Monday at 9am except the 1st", 49),
    ("at 9am daily except the last", 353),
    ("at 9am on weekdays except the 5th of July", 260),
    ("at 9am daily except December 24 and the last day", 352),
  ])
}

test "the office's usual weekdays and a shared \"day\" leave a count among all the month's days"
    with scenarios {
  expect_run_counts("office hours 9:00 to 17:00 except the last", [
    ("at 6pm on working days", 253),
    ("every Tuesday at 9am except the first and the last day", 49),
  ])
}

test "clear times, useful exceptions and single backslashes pass in silence" with scenarios {
  (when, count) = each(
    ("hourly from 22:00 to 6:00 except 2026-12-31", 365 * 9 - 7),
    ("hourly from 9:00 to 05:00", 365 * 21),
    ("at 9:00, noon and 17:30", 365 * 3),
    ("at 2:30am, 06:00 and 17:30", 365 * 3),
    ("on weekdays at 5:00 except August 2 and in August", 261 - 22),
    ("hourly during office hours", 260 * 8),
  )
  with_tool(() => {
    office = "office hours 9:00 to 17:00 on weekdays except July 5\n"
    expect run_plan(office + job_text(when, run: `printf 'sync %s\n' 1`)) == CommandResult {}
    expect written_calendar().contains("sync: {count.with_commas()} runs")
    expect written_table("cloud").contains(` printf 'sync \%s\n' 1`)
  })
}

test "office hours for part of the year keep the office shut at weekends" with scenarios {
  with_tool(() => {
    more = job_text("hourly during office hours except Saturdays")
      + job_text("at 9am on May 15 or the working day before", "payroll")
      + "office hours 9:00 to 17:00 from January to June"
    expect run_plan(more, utc_plan) == warned([idle_warning(2, "Saturdays")])
    expect dates_with("payroll") == "May 14"
    expect written_calendar().contains("sync: 1,032 runs")
    expect not written_calendar().contains("  Sat ") and not written_calendar().contains("  Sun ")
  })
}

// Holidays and moves.

fn payroll_job(when: Str) -> Text { "{job_text(when, "payroll")}{five_holidays}\n" }

test "payroll on the 15th and the last day moves eight times" with scenarios {
  with_tool(() => {
    when = "at 9am on the 15th and the last day or the working day before"
    expect run_plan(payroll_job(when)) == CommandResult {}
    expect written_calendar().contains("payroll: 24 runs")
    expect dates_with("* payroll is moved here")
      == "Jan 29, Feb 26, May 14, May 28, Jul 30, Aug 13, Oct 29, Dec 30"
    expect dates_with("* Holiday") == "Jan 1, May 31, Jul 4, Jul 5, Nov 25, Dec 24, Dec 25, Dec 31"
  })
}

test "a job on the 1st loses one run to last year, and gains one from the next" with scenarios {
  with_tool(() => {
    expect run_plan(payroll_job("on the 1st or the business day before at 9am"))
      == warned(["more:1: job payroll is due on 2027-01-01, but moves out of 2027, to 2026-12-31"])

    expect dates_with("payroll")
      == "Feb 1, Mar 1, Apr 1, Apr 30, Jun 1, Jul 1, Jul 30, Sep 1, Oct 1, Nov 1, Dec 1, Dec 30"
    expect dates_with("* payroll is moved here") == "Apr 30, Jul 30, Dec 30"
    expect dates_with("* payroll is moved here from 2028-01-01.") == "Dec 30"
  })
}

test "the first and last working day need no exception for a holiday" with scenarios {
  with_tool(() => {
    expect run_plan(payroll_job("the first and last working day at 5pm except 2027-05-31"))
      == warned([idle_warning(2, "2027-05-31")])
    dates = dates_with("payroll")
    expect written_calendar().contains("payroll: 24 runs")
    expect dates.starts_with("Jan 4,")
      and dates.contains("May 28, Jun")
      and dates.ends_with("Dec 30")
  })
}

test "exceptions drop August's payroll, and move May's a day further" with scenarios {
  with_tool(() => {
    when = "at 9am on the 15th or the working day before except 2027-05-14 and in August"
    expect run_plan(payroll_job(when)) == CommandResult {}
    expect dates_with("payroll")
      == "Jan 15, Feb 15, Mar 15, Apr 15, May 13, Jun 15, Jul 15, Sep 15, Oct 15, Nov 15, Dec 15"
  })
}

test "office hours and \"except holidays\" both leave out the holidays" with scenarios {
  with_tool(() => {
    more = "holiday Retreat\n when 2026-04-03\n"
      + job_text("hourly during office hours")
      + payroll_job("every day at 2:30am except holidays")
    expect run_plan(more) == warned(["more:1: holiday Retreat has no date in 2027"])

    expect written_calendar().contains("sync: 2,040 runs")
    expect written_calendar().contains("payroll: 357 runs")
  })
}

// Warnings.

test "a job that never runs, or has a very long command, gets a warning" with scenarios {
  with_tool(() => {
    more = job_text("on February 29", "leap") + job_text("on May 1", "long", run: "x".repeat(1000))
    expect run_plan(more) == warned([
      "more:1: job leap never runs in 2027",
      "more:6: job long on cloud has a command of over 999 bytes, which some timers cut short",
    ])
    expect written_calendar().contains("leap: 0 runs")
    expect lines_starting("go").is_empty()
  })
}

test "warnings come in order: the office's, the holidays', each job's and then each table's"
    with scenarios {
  with_tool(() => {
    more = job_text("on May 1 except May 2", "long", run: "x".repeat(1000))
      + job_text("on 2027-01-01 or the working day before except May 3", "lost")
      + "holiday Retreat\n when 2026-04-03\n"
      + "office hours 9:00 to 17:00 except January 1 and July 4"
    expect run_plan(more) == warned([
      idle_warning(13, "July 4"),
      "more:11: holiday Retreat has no date in 2027",
      idle_warning(2, "May 2"),
      idle_warning(7, "May 3"),
      "more:6: job lost is due on 2027-01-01, but moves out of 2027, to 2026-12-31",
      "more:6: job lost never runs in 2027",
      "more:1: job long on cloud has a command of over 999 bytes, which some timers cut short",
    ])
  })
}

// Returns what's in the files, apart from where they quote the job's sentence.
fn files_without(when: Str) -> List<Text> {
  [written_table("cloud").replace(when, ""), written_calendar().replace(when, "")]
}

test "an exception that leaves out nothing gets a warning, and the same files" with scenarios {
  (exceptions, idle, useful) = each(
    ("2026-11-26 and 2027-12-24", "2026-11-26", "2027-12-24"),
    ("July 5, and on Saturdays", "on Saturdays", "July 5"),
  )
  with_tool(() => {
    when = "on weekdays at 9am except"
    expect run_plan(job_text("{when} {useful}")) == CommandResult {}
    files = files_without("{when} {useful}")

    expect run_plan(job_text("{when} {exceptions}")) == warned([idle_warning(2, idle)])
    expect files_without("{when} {exceptions}") == files
  })
}

test "an exception gets one warning, however many jobs and servers it touches" with scenarios {
  with_tool(() => {
    more = """
      office hours 9:00 to 17:00 except July 4 and July 5
      job first
        when hourly during office hours except July 6
        when at noon during March except Apr 1st
        on cloud, attic
        run first
        limit 100
      job second
        when hourly during office hours
        on cloud, attic
        run second
        limit 100
      server attic
        zone Kolkata
      """
    expect run_plan(more) == warned([idle_warning(1, "July 4"), idle_warning(4, "Apr 1st")])
  })
}

test "a holiday with no date in the year gets a warning" with scenarios {
  with_tool(() => {
    more = "holiday Retreat\n when 2026-04-03\n"
      + "holiday Next Year\n when 2028-01-01 observed on the nearest weekday"
    expect run_plan(more) == warned(["more:1: holiday Retreat has no date in 2027"])
  })
}

test "each due date that moves out of the year gets one warning" with scenarios {
  with_tool(() => {
    when = "on January 1 to January 2 and December 31 or the working day"
    more = job_text("{when} before\n when at noon {when} before\n when {when} after")
    warning = "more:1: job sync is due on"
    expect run_plan(more + five_holidays) == warned([
      "{warning} 2027-01-01, but moves out of 2027, to 2026-12-31",
      "{warning} 2027-01-02, but moves out of 2027, to 2026-12-31",
      "{warning} 2027-12-31, but moves out of 2027, to 2028-01-03",
    ])
  })
}

// Staggers.

// The job's "stagger" line is line 6.
fn staggered_job(when: Str, on: Str, stagger: Str) -> Text { "{job_text(when, on: on)} {stagger}" }

test "a backup at 4am starts 20 minutes later on each server" with scenarios {
  with_tool(() => {
    more = staggered_job("every day at 4am", "cloud, pune, london", "stagger 20 minutes")
    expect run_plan(more, three_servers) == CommandResult {}
    for line in ["(cloud)   04:00", "(pune)    04:20", "(london)  04:40"] {
      expect written_calendar().count("sync {line}\n") == 365
    }

    expect not written_table("cloud").contains("# Starts")
    expect written_table("pune").contains("at 4am\n# Starts 20 minutes after cloud.\n50 14 ")
    expect written_table("london").contains("at 4am\n# Starts 40 minutes after cloud.\n40 ")
  })
}

test "a wait may take a job past the office's hours" with scenarios {
  with_tool(() => {
    when = "every 90 minutes during office hours"
    expect run_plan(staggered_job(when, "cloud, pune, london", "stagger 90 minutes"), three_servers)
      == CommandResult {}
    written = written_calendar()
    expect written.count(": 1,566 runs on ") == 3
    expect written.count("(pune)    10:30, 12:00, 13:30, 15:00, 16:30, 18:00\n") == 261
    expect written.count("(london)  12:00, 13:30, 15:00, 16:30, 18:00, 19:30\n") == 261
  })
}

test "a server that's named twice keeps its first place, and a move gets one note" with scenarios {
  with_tool(() => {
    when = "at 9am on the 15th or the working day before"
    expect run_plan(staggered_job(when, "pune, cloud, pune", "stagger 1 minute"), three_servers)
      == CommandResult {}
    expect written_calendar().count("sync (pune)   09:00\n") == 12
    expect written_calendar().count("sync (cloud)  09:01\n") == 12
    expect dates_with("* sync is moved here") == "May 14, Aug 13"
    expect written_table("cloud").contains("\n# Starts 1 minute after pune.\n")
  })
}

test "with one server, a stagger changes nothing" with scenarios {
  with_tool(() => {
    on = each("cloud", "cloud, cloud")
    expect run_plan(staggered_job("every day at 4am", on, ""), three_servers) == CommandResult {}
    before = (written_table("cloud"), written_calendar())
    expect run_plan(staggered_job("every day at 4am", on, "stagger 180 minutes"), three_servers)
      == CommandResult {}
    expect (written_table("cloud"), written_calendar()) == before
  })
}

test "a mistake in a stagger exits with 1, and writes nothing" with scenarios {
  (stagger, line) = each(
    ("stagger 0 minutes", 6),
    ("stagger 91 minutes", 6),
    ("stagger 20 minutes\n stagger 30 minutes", 7),
  )
  with_tool(() => {
    more = staggered_job("every day at 4am", "cloud, pune, london", stagger)
    expect why_refused(more, three_servers).starts_with("timetables: more:{line}: ")
  })
}

test "a wait can take a job over its limit" with scenarios {
  with_tool(() => {
    more = "server attic\n zone UTC\njob check\n when every day at 9am and 9:30am\n"
      + " on cloud, attic\n stagger 40 minutes\n run go\n limit 1"
    expect why_refused(more, utc_plan).contains("on attic takes 2 lines")
  })
}

test "a job that only a waiting server runs in the year gets no warning" with scenarios {
  (minutes, is_run) = each((9, false), (10, true))
  with_tool(() => {
    job = staggered_job("on 2026-12-31 at 23:50", "attic, cloud", "stagger {minutes} minutes")
    expect run_plan("{job}\nserver attic\n zone UTC")
      == warned(if is_run { [] } else { ["more:1: job sync never runs in 2027"] })
    expect written_table("cloud").ends_with(" go\n") == is_run
  })
}

test "a staggered job's sentences get their warnings once" with scenarios {
  with_tool(() => {
    when = "on December 25 or the working day after except July 5 and December 27 to December 31"
    expect run_plan(staggered_job(when, "cloud, pune, london", "stagger 5 minutes"), three_servers)
      == warned([
        idle_warning(2, "July 5"),
        "more:1: job sync is due on 2027-12-25, but moves out of 2027, to 2028-01-03",
        "more:1: job sync never runs in 2027",
      ])
  })
}
