import random
import ./samples { Place, small_plan, sources }

fn calendar(sentence: Str) -> Text {
  text(plan.read(sources(small_plan.replace("the last Friday of the month at 5pm", sentence))))
}

test "the whole calendar" {
  more = "\nserver attic\n zone London\n timer vixie\njob tidy up\n when on March 26\n on attic, cloud\n run tidy"
  expect text(plan.read(sources(small_plan.replace("the month", "March") + more))) == """
    Calendar for 2027. Times are in New_York.

    report: 1 run on cloud
      the last Friday of March at 5pm

    tidy up: 1 run on attic, cloud
      on March 26

    March 2027
      Sun 14  * Clocks in New_York go forward from 02:00 to 03:00.
      Fri 26  report   17:00
              tidy up  00:00
      Sat 27  * Clocks in London go forward from 01:00 to 02:00, at 21:00 here.

    October 2027
      Sat 30  * Clocks in London go back from 02:00 to 01:00, at 21:00 here.

    November 2027
      Sun  7  * Clocks in New_York go back from 02:00 to 01:00.

    """
}

test "a few runs are listed, and many are given as a range" {
  expect calendar("every 90 minutes during office hours")
    .contains("  Fri  8  report  09:00, 10:30, 12:00, 13:30, 15:00, 16:30\n")
  expect calendar("every minute").contains("  Fri  8  report  00:00 to 23:59 every minute\n")
}

test "a range stops at a clock change" {
  quarters = calendar("every 15 minutes")
  expect quarters.contains("00:00 to 01:45 every 15 minutes, 03:00 to 23:45 every 15 minutes\n")
  expect quarters.contains(
    "00:00 to 01:45 every 15 minutes, 01:00 (second pass) to 23:45 every 15 minutes\n"
  )
}

// A wall time as the calendar writes it, and whether it's marked as a second pass.
fn read_time(text: Str, date: Date) -> (Int, Bool) {
  (
    samples.at("{date} {text[..5]}"),
    match text[5..] {
      "" => false
      " (second pass)" => true
      else => panic("not a time")
    },
  )
}

// Reads the minutes of the year that a calendar gives for a job, as its reader would.
fn read_runs(written: Str, name: Str, year: Year) -> List<Int> {
  var passes = Map<Int, List<Int>>()
  for minute in 0..year.size {
    passes.get_or_insert(year.home.wall_at(year.start + minute), []).push(minute)
  }

  var runs = List<Int>(), month = 0, day = 0
  for line in written.lines() {
    if time.month_names.find_where(month_name => line == "{month_name} {year.number}") is some(at) {
      month = at + 1
    }

    if month == 0 or not line.starts_with("  ") { continue }

    if not line[..8].is_blank() { day = line[6..8].trim().to_int() else panic("not a day") }

    date = Date { year: year.number, month, day }
    expect line[..8].is_blank()
      or line[2..5] == "MonTueWedThuFriSatSun"[3 * date.weekday() - 3..][..3]
    for piece in (line[10..].strip_prefix("{name} ") else continue).trim().split_text(", ") {
      (range, pace) = piece.cut_text(" every ")
      (from, to) = range.cut_text(" to ")
      (first, is_second_pass) = read_time(from, date)
      last = read_time(to else from, date).0
      gap = pace?.trim_suffix(" minutes").to_int() else 1
      start = (passes.get(first) else panic("that time is skipped"))[Int(is_second_pass)]
      for step in 0..=(last - first) / gap { runs.push(start + step * gap) }
    }
  }

  runs
}

// Each job has a few bursts of runs, mostly at a clock change or at an end of the year.
fn bursts(edit rng: random.Rng, year: Year) -> Runs {
  moments =
    year.home.changes.map(change => change.at - year.start) + [0, year.size, rng.below(year.size)]
  var runs = Runs()
  for _ in 0..6 {
    gap = [1, 7, 15, 30, 60, 90][rng.below(6)]
    first = moments[rng.below(moments.size)] - rng.below(8) * gap
    for step in 0..rng.below(20) {
      if 0 <= first + step * gap < year.size { runs.add(first + step * gap) }
    }
  }

  runs
}

test "the calendar's text reads back as just each job's runs" (home: Place, seed: u32) {
  set_time_limit(120s)
  year = home.year()
  var rng = random.new(seed)
  jobs = ["tidy", "report"].map(name => {
    runs = bursts(edit rng, year)
    Job { name, place: "plan:1", sentences: [], runs, servers: [], command: "go", limit: 1 }
  })

  written = text(Plan { year, home_name: "Here", servers: [], jobs })
  for job in jobs {
    expect read_runs(written, job.name, year) == job.runs.list().map(run => Int(run))
  }
}

test "each holiday is noted on its dates, before the day's runs" {
  more = "\n{samples.five_holidays}\nholiday Year's End\n when December 31"
  written = text(plan.read(sources(small_plan + more)))
  expect written.count("* Holiday") == 9
  expect written.ends_with("""
    December 2027
      Fri 24  * Holiday: Christmas.
      Sat 25  * Holiday: Christmas.
      Fri 31  * Holiday: New Year's Day.
              * Holiday: Year's End.
              report  17:00

    """)
}

test "each due date that's moved into the year is noted once, where it lands" {
  written = text(
    samples.with_holidays(
      "on January 1 and May 14 to May 16 or the working day before\n"
        + " when at noon on May 15 or the working day before"
    )
  )
  expect written.contains("""
      Fri 14  * sync is moved here from 2027-05-15.
              * sync is moved here from 2027-05-16.
              sync    00:00, 12:00
    """)
  expect written.contains("  Thu 30  * sync is moved here from 2028-01-01.\n")
  expect written.count("moved here") == 3 and not written.contains("2026")
}

test "a staggered job is listed for each server, and its move is noted once" {
  more = """
    server attic
      zone Kolkata
    job pay
      when at 11:45pm on May 15 or the working day before
      on attic, cloud, attic
      stagger 20 minutes
      run pay
    """
  written = text(plan.read(sources("{more}\n{small_plan.replace("the month", "May")}")))
  expect written.starts_with("""
    Calendar for 2027. Times are in New_York.

    pay (attic): 1 run on attic
      at 11:45pm on May 15 or the working day before

    pay (cloud): 1 run on cloud
      at 11:45pm on May 15 or the working day before

    report: 1 run on cloud
    """)
  expect written.contains("""
    May 2027
      Fri 14  * pay is moved here from 2027-05-15.
              pay (attic)  23:45
      Sat 15  pay (cloud)  00:05
      Fri 28  report       17:00
    """)
}

test "a wait is in real minutes, on the nights when clocks change too" {
  more = "on cloud, attic\n stagger 60 minutes"
  daily = small_plan.replace("the last Friday of the month at 5pm", "at 1:30am")
  written = text(plan.read(sources("server attic\n zone UTC\n{daily.replace("on cloud", more)}")))
  expect written.count("report (cloud)  01:30\n") == 365
  expect written.count("report (attic)  02:30\n") == 363
  expect written.contains("report (attic)  03:30\n  Mon 15")
  expect written.contains("report (attic)  01:30 (second pass)\n  Mon  8")
}
