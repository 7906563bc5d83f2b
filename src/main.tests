// These tests run the real main on a simulated machine.
import time
import server/scenarios { CommandResult, read_file, run_command, write_file }
import ./samples { small_plan, zone_tables }

fn with_tool(scene: fn()) {
  scenarios.run(
    main,
    autostart: false,
    files: [("plan", small_plan), ("zones", zone_tables)],
    scene,
  )
}

test "writes the tables and the calendar" with scenarios {
  with_tool(() => {
    expect run_command("plan zones --out tables") == CommandResult {}
    expect read_file("tables/cloud.cron") is some(table)
      and table.contains("\n0 22 29 1 * make-report")
    expect read_file("tables/calendar.txt") is some(text)
      and text.contains("  Fri 30  report  17:00\n")
  })
}

test "a mistake exits with 1, and writes nothing" with scenarios {
  with_tool(() => {
    write_file("more", "job late\n when soon\n on cloud\n run late")
    expect run_command("plan zones more -o tables") == CommandResult {
      exit_code: 1,
      stderr: "timetables: more:2: expected days or times, but found \"soon\"\n",
    }

    expect read_file("tables/calendar.txt") is none
  })
}

test "a job that's refused on the last server leaves the earlier tables as they were"
    with scenarios {
  with_tool(() => {
    expect run_command("plan zones -o tables").exit_code == 0
    names = ["cloud.cron", "attic.cron", "calendar.txt"]
    before = names.map(name => read_file("tables/{name}"))

    write_file("plan", small_plan.replace("5pm", "6pm"))
    write_file(
      "more",
      "server attic\n zone UTC\njob big\n when at 9:00\n on attic\n run big\n limit 1",
    )
    expect run_command("plan zones more -o tables") == CommandResult {
      exit_code: 1,
      stderr: "timetables: more:3: job big on attic takes 2 lines even with date guards, and the limit is 1\n",
    }

    expect names.map(name => read_file("tables/{name}")) == before
  })
}

test "a file is replaced whole, and others in the folder are left" with scenarios {
  with_tool(() => {
    expect run_command("plan zones -o fresh").exit_code == 0
    write_file("tables/cloud.cron", "* * * * * old\n".repeat(1000))
    write_file("tables/removed.cron", "kept")
    expect run_command("plan zones -o tables").exit_code == 0
    expect read_file("tables/cloud.cron") == read_file("fresh/cloud.cron")
    expect read_file("tables/removed.cron") == "kept"
  })
}

test "an input is never overwritten" with scenarios {
  with_tool(() => {
    write_file("calendar.txt", small_plan)
    expect run_command("calendar.txt zones -o .").exit_code == 1
    expect read_file("calendar.txt") == small_plan
  })
}

test "a wrong command line or an unusable file exits with 2" with scenarios {
  with_tool(() => {
    expect run_command("x -o tables")
      == CommandResult { exit_code: 2, stderr: "timetables: \"x\": no such file or folder\n" }
    expect run_command("plan zones").exit_code == 2
    expect run_command("-o tables").exit_code == 2
    expect run_command("plan zones -o plan").exit_code == 2
    expect run_command("--help").stdout.contains("usage")
  })
}

test "a job that never runs, or has a very long command, gets a warning" with scenarios {
  with_tool(() => {
    write_file(
      "more",
      "job leap\n when on February 29\n on cloud\n run leap\n"
        + "job long\n when on May 1\n on cloud\n run {"x".repeat(1000)}",
    )
    expect run_command("plan zones more -o tables") == CommandResult {
      stderr: "timetables: warning: more:1: job leap never runs in 2027\n"
        + "timetables: warning: more:5: job long on cloud has a command of over 999 bytes, which some timers cut short\n",
    }
  })
}

// Compiles the small plan with some more lines, which are in the file "more".
fn run_with(more: Str) -> CommandResult {
  write_file("more", more)
  run_command("plan zones more -o tables")
}

fn sync_job(when: Str, command: Str = "sync-donors") -> Text {
  "job sync\n when {when}\n on cloud\n run {command}\n limit 20\n"
}

test "a time that may be meant for the other half of the day is refused" with scenarios {
  (more, line, unclear) = each(
    (
      "office hours 9:00 to 5:00 on weekdays\n" + sync_job("every 90 minutes during office hours"),
      1,
      "5:00",
    ),
    (sync_job("every 30 minutes from 1:00 to 3:00pm"), 2, "1:00"),
    (sync_job("on Fridays at 10:00 and 11:30pm"), 2, "10:00"),
    (sync_job("hourly from noon to 3:00"), 2, "3:00"),
  )
  with_tool(() => {
    expect run_with(more) == CommandResult {
      exit_code: 1,
      stderr: "timetables: more:{line}: \"{unclear}\" could be {unclear}am or {unclear}pm, "
        + "so write this line's times with am or pm\n",
    }

    expect read_file("tables/cloud.cron") is none and read_file("tables/calendar.txt") is none
  })
}

fn idle_warning(line: Int, exception: Str) -> Text {
  "more:{line}: the exception \"{exception}\" leaves out nothing in 2027"
}

// Returns what's in the files, apart from where they quote the job's sentence.
fn files_without(when: Str) -> List<Text> {
  ["cloud.cron", "calendar.txt"].map(name => {
    (read_file("tables/{name}") else panic("it was written")).replace(when, "")
  })
}

test "an exception that leaves out nothing gets a warning, and the same files" with scenarios {
  (exceptions, idle, useful) = each(
    ("2026-11-26 and 2027-12-24", "2026-11-26", "2027-12-24"),
    ("July 5, and on Saturdays", "on Saturdays", "July 5"),
  )
  with_tool(() => {
    when = "on weekdays at 9am except"
    expect run_with(sync_job("{when} {useful}")) == CommandResult {}
    files = files_without("{when} {useful}")

    expect run_with(sync_job("{when} {exceptions}"))
      == CommandResult { stderr: "timetables: warning: {idle_warning(2, idle)}\n" }
    expect files_without("{when} {exceptions}") == files
  })
}

test "an exception gets one warning, however many jobs and servers it touches" with scenarios {
  with_tool(() => {
    more = """
      office hours 9:00 to 17:00 except July 4 and July 5
      job first
        when hourly during office hours except July 6
        when at noon during March except Apr 1st
        on cloud, attic
        run first
        limit 100
      job second
        when hourly during office hours
        on cloud, attic
        run second
        limit 100
      server attic
        zone Kolkata
      """
    expect run_with(more) == CommandResult {
      stderr: "timetables: warning: {idle_warning(1, "July 4")}\n"
        + "timetables: warning: {idle_warning(4, "Apr 1st")}\n",
    }
  })
}

test "clear times, useful exceptions and single backslashes pass in silence" with scenarios {
  (when, count) = each(
    ("hourly from 22:00 to 6:00 except 2026-12-31", 365 * 9 - 7),
    ("hourly from 9:00 to 05:00", 365 * 21),
    ("at 9:00, noon and 17:30", 365 * 3),
    ("at 2:30am, 06:00 and 17:30", 365 * 3),
    ("on weekdays at 5:00 except August 2 and in August", 261 - 22),
    ("hourly during office hours", 260 * 8),
  )
  with_tool(() => {
    office = "office hours 9:00 to 17:00 on weekdays except July 5\n"
    expect run_with(office + sync_job(when, `printf 'sync %s\n' 1`)) == CommandResult {}
    expect read_file("tables/calendar.txt") is some(text)
      and text.contains("sync: {count.with_commas()} runs")
    expect read_file("tables/cloud.cron") is some(table)
      and table.contains(` printf 'sync \%s\n' 1`)
  })
}

// Some words that can follow "except", and the exceptions that they name. Any two can be joined by
// "and" in this order.
const exception_lists: List<(Text, List<Text>)> = [
  ("from JULY 3 through Jul 4th", ["from JULY 3 through Jul 4th"]),
  ("in March and July to August", ["in March", "in July to August"]),
  ("the 24th and 25th of December", ["the 24th of December", "25th of December"]),
  (
    "the first and the fifth Monday and Saturday of February",
    [
      "the first Monday of February",
      "the fifth Monday of February",
      "the first Saturday of February",
      "the fifth Saturday of February",
    ],
  ),
  (
    "Fridays and Sundays during March and August and on May 3",
    [
      "Fridays during March",
      "Fridays during August",
      "Sundays during March",
      "Sundays during August",
      "on May 3",
    ],
  ),
  (
    "every other Friday and Sunday starting 2027-12-27",
    ["every other Friday starting 2027-12-27", "every other Sunday starting 2027-12-27"],
  ),
  ("every 10 days starting on 2028-01-01", ["every 10 days starting on 2028-01-01"]),
  ("on 2026-12-31, 2027-12-31 and 2028-01-01", ["on 2026-12-31", "on 2027-12-31", "on 2028-01-01"]),
  ("on February 29, July 5, and August 2", ["on February 29", "on July 5", "on August 2"]),
  (
    "on the 31st and last day of the month",
    ["on the 31st day of the month", "on last day of the month"],
  ),
  ("the last weekday", ["the last weekday"]),
  ("Saturdays, Sunday to Monday and weekends", ["Saturdays", "Sunday to Monday", "weekends"]),
  ("every week on Tue and Sat", ["every week on Tue", "every week on Sat"]),
]

// Each of these has room for exceptions on its second line.
const excepting_plans: List<Text> = [
  sync_job("on weekdays at 9am EXCEPT"),
  sync_job("on weekends in August EXCEPT"),
  sync_job("daily in February EXCEPT"),
  sync_job("every 4 hours from 22:00 to 6:00 EXCEPT"),
  sync_job("every 90 minutes from 22:00 to 0:30 EXCEPT"),
  sync_job("hourly during office hours EXCEPT") + "office hours 9am to 5pm except July 5",
  "\noffice hours 9:00 to 17:00 EXCEPT\n" + sync_job("every minute during office hours"),
  "\noffice hours 23:00 to midnight daily EXCEPT\n" + sync_job("every minute during office hours"),
  "\noffice hours 23:00 to 0:01 on Thursdays EXCEPT\n"
    + sync_job("every minute during office hours"),
]

test "an exception gets a warning just if its line runs as often with it alone as with none" (
  picks: [u8; 2],
) {
  set_time_limit(120s)
  more = excepting_plans[each(0..excepting_plans.size)]
  var positions = picks.map(pick => Int(pick) % exception_lists.size).sorted()
  positions.dedup()
  lists = positions.map(at => exception_lists[at])

  all_runs = run_count(excepting(more, ""))
  idle = lists
    .flat_map(list => list.1)
    .filter(exception => run_count(excepting(more, "except {exception}")) == all_runs)

  found = excepting(more, "except {lists.map(list => list.0).join(" and ")}")
  expect found.office_warnings + found.jobs[0].warnings
    == idle.map(exception => idle_warning(2, exception))
}

fn excepting(more: Str, exceptions: Str) -> Plan {
  settings = samples.sources("year 2027\nhome New_York\nlimit 1\nserver cloud\n zone UTC")
  plan.read(settings + [Source { name: "more", text: more.replace("EXCEPT", exceptions) }])
}

fn run_count(found: Plan) -> Size { found.jobs[0].runs.count() }

test "a command with two backslashes in a row is refused" with scenarios {
  with_tool(() => {
    expect run_with(sync_job("every day at 3am", `sed 's/\\/-/' in`)) == CommandResult {
      exit_code: 1,
      stderr: "timetables: more:4: some timers may turn two backslashes into one, "
        + "so put this command in a script\n",
    }

    expect read_file("tables/cloud.cron") is none and read_file("tables/calendar.txt") is none
  })
}

test "a holiday with no date in the year gets a warning" with scenarios {
  with_tool(() => {
    more = "holiday Retreat\n when 2026-04-03\n"
      + "holiday Next Year\n when 2028-01-01 observed on the nearest weekday"
    expect run_with(more) == CommandResult {
      stderr: "timetables: warning: more:1: holiday Retreat has no date in 2027\n",
    }
  })
}

test "each due date that moves out of the year gets one warning" with scenarios {
  with_tool(() => {
    when = "on January 1 to January 2 and December 31 or the working day"
    more = sync_job("{when} before\n when at noon {when} before\n when {when} after")
    warning = "timetables: warning: more:1: job sync is due on"
    expect run_with(more + samples.five_holidays) == CommandResult {
      stderr: "{warning} 2027-01-01, but moves out of 2027, to 2026-12-31\n"
        + "{warning} 2027-01-02, but moves out of 2027, to 2026-12-31\n"
        + "{warning} 2027-12-31, but moves out of 2027, to 2028-01-03\n",
    }
  })
}

fn payroll_job(when: Str) -> Text {
  "job payroll\n when {when}\n on cloud\n run run-payroll\n limit 20\n{samples.five_holidays}\n"
}

fn written_calendar() -> Text {
  read_file("tables/calendar.txt") else panic("it was written")
}

// Lists the dates whose lines in the calendar begin with `beginning`, as "Jan 29, Feb 26".
fn dates_with(beginning: Str) -> Text {
  var dates = List<Text>(), month = "", day = ""
  for line in written_calendar().lines() {
    if time.month_names.any(name => line == "{name} 2027") { month = line[..3] }
    if month.is_empty() or not line.starts_with("  ") { continue }

    if not line[..8].is_blank() { day = line[6..8].trim() }
    if line[10..].starts_with(beginning) { dates.push("{month} {day}") }
  }

  dates.join(", ")
}

test "payroll on the 15th and the last day moves eight times" with scenarios {
  with_tool(() => {
    when = "at 9am on the 15th and the last day or the working day before"
    expect run_with(payroll_job(when)) == CommandResult {}
    expect written_calendar().contains("payroll: 24 runs")
    expect dates_with("* payroll is moved here")
      == "Jan 29, Feb 26, May 14, May 28, Jul 30, Aug 13, Oct 29, Dec 30"
    expect dates_with("* Holiday") == "Jan 1, May 31, Jul 4, Jul 5, Nov 25, Dec 24, Dec 25, Dec 31"
  })
}

test "a job on the 1st loses one run to last year, and gains one from the next" with scenarios {
  with_tool(() => {
    expect run_with(payroll_job("on the 1st or the business day before at 9am")) == CommandResult {
      stderr: "timetables: warning: more:1: job payroll is due on 2027-01-01, but moves out of 2027, "
        + "to 2026-12-31\n",
    }

    expect dates_with("payroll")
      == "Feb 1, Mar 1, Apr 1, Apr 30, Jun 1, Jul 1, Jul 30, Sep 1, Oct 1, Nov 1, Dec 1, Dec 30"
    expect dates_with("* payroll is moved here") == "Apr 30, Jul 30, Dec 30"
    expect dates_with("* payroll is moved here from 2028-01-01.") == "Dec 30"
  })
}

test "the first and last working day need no exception for a holiday" with scenarios {
  with_tool(() => {
    expect run_with(payroll_job("the first and last working day at 5pm except 2027-05-31"))
      == CommandResult { stderr: "timetables: warning: {idle_warning(2, "2027-05-31")}\n" }
    dates = dates_with("payroll")
    expect written_calendar().contains("payroll: 24 runs")
    expect dates.starts_with("Jan 4,")
      and dates.contains("May 28, Jun")
      and dates.ends_with("Dec 30")
  })
}

test "exceptions drop August's payroll, and move May's a day further" with scenarios {
  with_tool(() => {
    when = "at 9am on the 15th or the working day before except 2027-05-14 and in August"
    expect run_with(payroll_job(when)) == CommandResult {}
    expect dates_with("payroll")
      == "Jan 15, Feb 15, Mar 15, Apr 15, May 13, Jun 15, Jul 15, Sep 15, Oct 15, Nov 15, Dec 15"
  })
}

test "office hours and \"except holidays\" both leave out the holidays" with scenarios {
  with_tool(() => {
    more = "holiday Retreat\n when 2026-04-03\n"
      + sync_job("hourly during office hours")
      + payroll_job("every day at 2:30am except holidays")
    expect run_with(more) == CommandResult {
      stderr: "timetables: warning: more:1: holiday Retreat has no date in 2027\n",
    }

    expect written_calendar().contains("sync: 2,040 runs")
    expect written_calendar().contains("payroll: 357 runs")
  })
}

test "a mistake in a holiday or a move exits with 1, and writes nothing" with scenarios {
  (more, beginning) = each(
    (
      payroll_job("at 9am on the 15th or the working day after")
        + "office hours 9:00 to 17:00 on weekdays except in July and August",
      "more:2: job payroll is due on 2027-07-15,",
    ),
    (
      "holiday Christmas Eve\n when December 24 at noon\n" + payroll_job("on working days at 9am"),
      "more:2: a holiday is whole days",
    ),
    (
      payroll_job("at 9am on the 15th or the working day before and the last day"),
      "more:2: a move covers all the days",
    ),
  )
  with_tool(() => {
    refusal = run_with(more)
    expect refusal.exit_code == 1 and refusal.stderr.starts_with("timetables: {beginning}")
    expect read_file("tables/cloud.cron") is none and read_file("tables/calendar.txt") is none
  })
}

test "a job that only a waiting server runs in the year gets no warning" with scenarios {
  (minutes, stderr) =
    each((9, "timetables: warning: more:1: job sync never runs in 2027\n"), (10, ""))
  with_tool(() => {
    job = sync_job("on 2026-12-31 at 23:50").replace("on cloud", "on attic, cloud")
    expect run_with("{job} stagger {minutes} minutes\nserver attic\n zone UTC")
      == CommandResult { stderr }
    expect read_file("tables/cloud.cron") is some(table)
      and table.ends_with(" sync-donors\n") == stderr.is_empty()
  })
}

const three_servers = """
  year 2027
  home New_York
  limit 20
  server cloud
    zone UTC
  server pune
    zone Kolkata
  server london
    zone London
    timer vixie
  """

// The job's "stagger" line is line 4.
fn run_staggered(when: Str, on: Str, stagger: Str) -> CommandResult {
  write_file("plan", three_servers)
  run_with("job sync\n when {when}\n on {on}\n {stagger}\n run sync")
}

fn written_table(server: Str) -> Text {
  read_file("tables/{server}.cron") else panic("it was written")
}

test "a backup at 4am starts 20 minutes later on each server" with scenarios {
  with_tool(() => {
    expect run_staggered("every day at 4am", "cloud, pune, london", "stagger 20 minutes")
      == CommandResult {}
    for line in ["(cloud)   04:00", "(pune)    04:20", "(london)  04:40"] {
      expect written_calendar().count("sync {line}\n") == 365
    }

    expect not written_table("cloud").contains("# Starts")
    expect written_table("pune").contains("at 4am\n# Starts 20 minutes after cloud.\n50 14 ")
    expect written_table("london").contains("at 4am\n# Starts 40 minutes after cloud.\n40 ")
  })
}

test "a wait may take a job past the office's hours" with scenarios {
  with_tool(() => {
    when = "every 90 minutes during office hours"
    expect run_staggered(when, "cloud, pune, london", "stagger 90 minutes") == CommandResult {}
    written = written_calendar()
    expect written.count(": 1,566 runs on ") == 3
    expect written.count("(pune)    10:30, 12:00, 13:30, 15:00, 16:30, 18:00\n") == 261
    expect written.count("(london)  12:00, 13:30, 15:00, 16:30, 18:00, 19:30\n") == 261
  })
}

test "a server that's named twice keeps its first place, and a move gets one note" with scenarios {
  with_tool(() => {
    when = "at 9am on the 15th or the working day before"
    expect run_staggered(when, "pune, cloud, pune", "stagger 1 minute") == CommandResult {}
    expect written_calendar().count("sync (pune)   09:00\n") == 12
    expect written_calendar().count("sync (cloud)  09:01\n") == 12
    expect dates_with("* sync is moved here") == "May 14, Aug 13"
    expect written_table("cloud").contains("\n# Starts 1 minute after pune.\n")
  })
}

test "with one server, a stagger changes nothing" with scenarios {
  with_tool(() => {
    on = each("cloud", "cloud, cloud")
    expect run_staggered("every day at 4am", on, "") == CommandResult {}
    before = (written_table("cloud"), written_calendar())
    expect run_staggered("every day at 4am", on, "stagger 180 minutes") == CommandResult {}
    expect (written_table("cloud"), written_calendar()) == before
  })
}

test "a mistake in a stagger exits with 1, and writes nothing" with scenarios {
  (stagger, line) = each(
    ("stagger 0 minutes", 4),
    ("stagger 91 minutes", 4),
    ("stagger 20 minutes\n stagger 30 minutes", 5),
  )
  with_tool(() => {
    refusal = run_staggered("every day at 4am", "cloud, pune, london", stagger)
    expect refusal.exit_code == 1 and refusal.stderr.starts_with("timetables: more:{line}: ")
    expect read_file("tables/cloud.cron") is none and read_file("tables/calendar.txt") is none
  })
}

test "a wait can take a job over its limit" with scenarios {
  with_tool(() => {
    write_file(
      "plan",
      "year 2027\nhome UTC\nlimit 1\nserver first\n zone UTC\nserver second\n zone UTC",
    )
    more = "job check\n when every day at 9am and 9:30am\n on first, second\n stagger 40 minutes\n run go"
    refusal = run_with(more)
    expect refusal.exit_code == 1 and refusal.stderr.contains("on second takes 2 lines")
    expect read_file("tables/first.cron") is none and read_file("tables/calendar.txt") is none
  })
}

test "a staggered job's sentences get their warnings once" with scenarios {
  with_tool(() => {
    when = "on December 25 or the working day after except July 5 and December 27 to December 31"
    expect run_staggered(when, "cloud, pune, london", "stagger 5 minutes") == CommandResult {
      stderr: "timetables: warning: {idle_warning(2, "July 5")}\n"
        + "timetables: warning: more:1: job sync is due on 2027-12-25, but moves out of 2027, to 2028-01-03\n"
        + "timetables: warning: more:1: job sync never runs in 2027\n",
    }
  })
}

const three_holidays = """
  holiday Independence Day
    when July 4 observed on the nearest weekday
  holiday Thanksgiving
    when the fourth Thursday of November
  holiday Christmas
    when December 25 observed on the nearest weekday
  """

// Compiles a job for each sentence, named job0, job1 and so on. The first sentence is on line 7.
fn run_sentences(whens: [Text], more: Str = three_holidays) -> CommandResult {
  var text = "year 2027\nhome UTC\nlimit 20\nserver cloud\n zone UTC\n"
  for at, when in whens { text.add("job job{at}\n when {when}\n on cloud\n run go\n") }

  write_file("plan", text + more)
  run_command("plan -o tables")
}

fn expect_refused(when: Text, message: Str) {
  with_tool(() => {
    expect run_sentences([when])
      == CommandResult { exit_code: 1, stderr: "timetables: plan:7: {message}\n" }
    expect read_file("tables/cloud.cron") is none and read_file("tables/calendar.txt") is none
  })
}

test "a narrowed list that joins holidays or working days to other days is refused" with scenarios {
  expect_refused(
    each(
      "at 9am on weekdays except holidays and Fridays from June 1 to August 31",
      "at 9am on working days and Saturdays in December",
    ),
    "it's unclear which days are narrowed, so give each its own months or \"starting\", and put "
      + "any that have none last",
  )
}

test "a month's name that's joined to a following date is refused" with scenarios {
  expect_refused(
    each(
      "at 9am on January, April, July and October 15",
      "at 9am daily except August and December 24",
    ),
    "a month before a date may share its day, so write \"the 15th of January, April, July and "
      + "October\", or put \"in\" before whole months, as in \"July 5 and in August and December 24\"",
  )
}

test "office hours for part of the year keep the office shut at weekends" with scenarios {
  with_tool(() => {
    expect run_sentences(
      ["at 9am on May 15 or the working day before", "hourly during office hours except Saturdays"],
      "office hours 9:00 to 17:00 from January to June",
    )
      == CommandResult {
        stderr: "timetables: warning: plan:11: the exception \"Saturdays\" leaves out nothing in 2027\n",
      }

    expect dates_with("job0") == "May 14"
    expect written_calendar().contains("job1: 1,032 runs")
    expect not written_calendar().contains("  Sat ") and not written_calendar().contains("  Sun ")
  })
}

test "after a counted weekday or working day, a count in words has to say what it counts"
    with scenarios {
  expect_refused(
    each(
      "at 9am on the first working day and the last",
      "at 9am on the first Monday of the month and the third",
    ),
    "it's unclear what's counted, so say which days, as in \"the first and last working day\" or "
      + "\"the last day\"",
  )
}

test "a day with no month is refused after any date, whatever follows" with scenarios {
  expect_refused(
    each(
      "at 9am daily except the fourth Thursday of November and the 26th",
      "at 9am daily except the last day of December and the 24th",
      "hourly on December 23 and the 24th in office hours",
    ),
    "give each date its month, or say \"of every month\"",
  )
}

test "the wordings that refusals advise give their runs, with no warning" with scenarios {
  jobs: List<(Text, Int)> = [
    ("at 9am on weekdays except Fridays from June 1 to August 31 and holidays", 245),
    ("at 9am on Saturdays in December and working days", 262),
    ("at 9am on the 15th of January, April, July and October", 4),
    ("at 9am daily except in August and December 24", 333),
    ("at 9am on the last working day and the 15th", 24),
    ("at 9am daily except the fourth Thursday of November and the 26th of November", 363),
  ]
  with_tool(() => {
    expect run_sentences(jobs.map(job => job.0)) == CommandResult {}
    for at, (_, count) in jobs { expect written_calendar().contains("job{at}: {count} runs") }
  })
}

const unclear_exception = "it's unclear what this exception counts, so say \"the last Friday\" or "
  + "\"the last day\", or use figures for a date, as in \"the 4th of July\""

test "an exception to days of the week or working days has to say what it counts" with scenarios {
  expect_refused(
    each(
      "every Friday at 4pm except the last of the month",
      "at 6pm on working days except the last",
      "every Tuesday except the first and third",
      "every Tuesday at 9am except holidays and the first and third",
      "every Thursday at 9am except the fourth in November",
    ),
    unclear_exception,
  )
}

test "an exception to the office's days of the week has to say what it counts" with scenarios {
  with_tool(() => {
    expect run_sentences(
      ["hourly during office hours"],
      "office hours 9:00 to 17:00 on weekdays and Saturdays except the last",
    ) == CommandResult { exit_code: 1, stderr: "timetables: plan:10: {unclear_exception}\n" }
    expect read_file("tables/cloud.cron") is none and read_file("tables/calendar.txt") is none
  })
}

test "exceptions whose counts are clear give their runs, with no warning" with scenarios {
  jobs: List<(Text, Int)> = [
    ("every Friday at 4pm except the last Friday of the month", 41),
    ("at 6pm on working days except the last working day", 249),
    ("every Monday at 9am except the first day of the month", 49),
    ("every Monday at 9am except the 1st", 49),
    ("at 9am daily except the last", 353),
    ("at 9am on weekdays except the 5th of July", 260),
    ("at 9am daily except December 24 and the last day", 352),
  ]
  with_tool(() => {
    expect run_sentences(jobs.map(job => job.0), more: "") == CommandResult {}
    for at, (_, count) in jobs { expect written_calendar().contains("job{at}: {count} runs") }
  })
}
