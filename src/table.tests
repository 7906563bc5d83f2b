import ./samples { small_plan, sources, staggered }

fn table_of(text_of_plan: Str) -> Text {
  found = plan.read(sources(text_of_plan))
  var warnings = List<Text>()
  written = text(found, found.servers[0], edit warnings)
  expect warnings.is_empty()
  written
}

test "a table has its own server's jobs, on that server's clock" {
  more = "\nserver attic\n zone UTC\njob other\n when daily\n on attic\n run other"
  expect table_of(small_plan.replace("the month", "January and July") + more) == """
    # Timer table for cloud, whose clock is in UTC. Written by timetables.
    # It holds for 2027 in New_York, which here is 2027-01-01 05:00 to 2028-01-01 04:59.
    # Replace it when that year ends.

    # report: the last Friday of January and July at 5pm
    0 22 29 1 * make-report # monthly
    0 21 30 7 * make-report # monthly

    """
}

test "a percent sign in a command is escaped" {
  expect table_of(small_plan.replace("the month", "May").replace("make-report", "date +%F"))
    .contains(` date +\%F `)
}

test "a guard comes before the command" {
  expect table_of(small_plan.replace("limit 12", "limit 1").replace("the month", "May and June"))
    .ends_with(
      "\n# Guarded, since plain lines can't say this within the limit of 1.\n"
        + `0 21 * 5,6 5 case $(date +\%F) in 2027-05-28|2027-06-25) ;; *) exit 0;; esac; `
        + "make-report # monthly\n"
    )
}

test "a command's guard counts towards its length" {
  long = small_plan
    .replace("the month", "May and June")
    .replace("make-report # monthly", "x".repeat(999))
  (limit, warning_count) = each((2, 0), (1, 1))
  found = plan.read(sources(long.replace("limit 12", "limit {limit}")))
  var warnings = List<Text>()
  _ = text(found, found.servers[0], edit warnings)
  expect warnings.size == warning_count
}

test "a job that doesn't fit is refused" {
  expect table_of(small_plan.replace("limit 12", "limit 1")) fails Mistake {
    message: "plan:6: job report on cloud takes 2 lines even with date guards, and the limit is 1",
  }
}

// The search does give up on this job at limit 11.
test "a refusal names a limit that's sure to work, where room for guards might not" {
  tangled = """
    job poll
      when hourly from 10pm to 6am in August
      when every 50 minutes from 10pm to 6am on Mondays, Fridays and Saturdays
      on web
      run poll
    year 2028
    home UTC
    server web
      zone UTC
    """
  expect table_of("{tangled}\nlimit 3") fails Mistake {
    message: "plan:1: job poll on web takes 11 lines even with date guards, and the limit is 3. At limit 11 the search for plain lines might give up. It's sure to get plain lines at limit 15",
  }

  expect not table_of("{tangled}\nlimit 15").contains("case")
}

test "a refusal names no limit if none is known" {
  expect refusal_text(:gave_up(none), 12)
    == "may not need guards, but the search for plain lines gave up at limit 12. "
      + "No limit is sure to give it plain lines, so try splitting the job"
}

test "a table says which timer it's for, if that matters" {
  expect table_of(small_plan.replace("zone UTC", "zone London\n timer vixie"))
    .contains("\n# It's right only for a vixie timer")
}

test "a job may have a limit of its own" {
  expect not table_of(small_plan.replace("limit 12", "limit 1") + "\n limit 12").contains("case")
}

// Returns a job's lines on a Vixie server, given how often it should run in the year.
fn vixie_lines(zone: Str, when: Str, limit: Int, run_count: Int) -> List<Text> {
  text_of_plan = "year 2027\nhome New_York\nlimit {limit}\nserver web\n zone {zone}\n timer vixie\n"
    + "job poll\n when {when}\n on web\n run poll-forms"
  expect plan.read(sources(text_of_plan)).jobs[0].runs.count() == run_count
  table_of(text_of_plan).lines().filter(line => line.ends_with(" poll-forms")).map(line => "{line}")
}

test "a job that runs through a repeated hour gets a few plain lines, however much room it has" {
  (zone, when, limit, run_count) = each(
    ("London", "every 15 minutes on weekends", 100, 9984),
    ("London", "every 30 minutes except on Mondays", 20, 15_024),
    ("Sydney", "every 15 minutes on weekends", 20, 9984),
    ("London", "hourly on weekends", 100, 2496),
    ("London", "every 15 minutes on weekends", 8, 9984),
  )
  lines = vixie_lines(zone, when, limit, run_count)
  expect lines.size <= min(limit, 12) and not lines.any(line => line.contains("case"))
}

test "a job whose day ends before the repeated one does keeps its guard, with no warning" {
  expect vixie_lines("Los_Angeles", "every 15 minutes on weekends", 100, 9984)
      .count(line => line.contains("case"))
    == 1
}

// Returns what a timer gives the shell if it reads two backslashes as one, as well as `\%` as %, or
// none if a bare % would cut that short.
fn as_some_timers_read(text: Str) -> Text? {
  parts = text.split_text(`\\`).list()
  if parts.any(part => part.count("%") > part.count(`\%`)) { return none }

  parts.map(part => part.replace(`\%`, "%")).join(`\`)
}

const command_pieces: List<Text> = [`\`, "%", "n", " '"]

test "a command reaches the shell as it was written on any timer, or else is refused" {
  ending = List.filled_by(4, _ => command_pieces[each(0..command_pieces.size)]).join("")
  command = "echo {ending}"
  is_intact = as_some_timers_read(Line { fields: cron.Fields {} }.shell(command)) == command
  found = plan.read(
    sources(small_plan.replace("make-report # monthly", command))
  ) catch Mistake(mistake) {
    expect not is_intact and mistake.message.contains("script") == command.contains(`\\`)
    return
  }

  expect (found.jobs[0].command, is_intact) == (command, true)
}

test "a waiting server's table says how long it waits for the first" {
  (on, stagger, ending) = each(
    ("cloud, attic", "20 minutes", "0 21"),
    ("attic, cloud, attic", "1 minute", "# Starts 1 minute after attic.\n1 21"),
    ("shed, shed, attic, cloud", "90 minutes", "# Starts 180 minutes after shed.\n0 0"),
  )
  expect table_of(staggered(on, stagger).replace("the month", "May"))
    .contains("\n# report: the last Friday of May at 5pm\n{ending} ")
}

test "the wait comes straight after the job's comment, even if its lines are guarded" {
  tight = staggered("attic, cloud", "5 minutes").replace("limit 12", "limit 2")
  expect table_of(tight).contains(" at 5pm\n# Starts 5 minutes after attic.\n# Guarded,")
}
