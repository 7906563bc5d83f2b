import ./outline { Source }
import ./samples { job_text, small_plan, sources, staggered }

test "an exception is judged by its own sentence, whatever the job's others say" {
  text = "{small_plan}\n when on Mondays except July 5 and July 6\n when daily"
  expect about(plan.read(sources(text)))
    == ["plan:10: the exception \"July 6\" leaves out nothing in 2027"]
}

test "the office's exceptions are judged by its hours, whether or not a job runs in them" {
  office = "office hours 9:00 to 17:00 except July 4 and July 5"
  text = "{office}\n{small_plan}{each("", "\n when hourly during office hours on Fridays")}"
  expect about(plan.read(sources(text)))
    == ["plan:1: the exception \"July 4\" leaves out nothing in 2027"]
}

// Some words that can follow "except", and the exceptions that they name. Any two can be joined by
// "and" in this order.
const exception_lists: List<(Text, List<Text>)> = [
  ("from JULY 3 through Jul 4th", ["from JULY 3 through Jul 4th"]),
  ("in March and July to August", ["in March", "in July to August"]),
  ("the 24th and 25th of December", ["the 24th of December", "25th of December"]),
  (
    "the first and the fifth Monday and Saturday of February",
    [
      "the first Monday of February",
      "the fifth Monday of February",
      "the first Saturday of February",
      "the fifth Saturday of February",
    ],
  ),
  (
    "Fridays and Sundays during March and August and on May 3",
    [
      "Fridays during March",
      "Fridays during August",
      "Sundays during March",
      "Sundays during August",
      "on May 3",
    ],
  ),
  (
    "every other Friday and Sunday starting 2027-12-27",
    ["every other Friday starting 2027-12-27", "every other Sunday starting 2027-12-27"],
  ),
  ("every 10 days starting on 2028-01-01", ["every 10 days starting on 2028-01-01"]),
  ("on 2026-12-31, 2027-12-31 and 2028-01-01", ["on 2026-12-31", "on 2027-12-31", "on 2028-01-01"]),
  ("on February 29, July 5, and August 2", ["on February 29", "on July 5", "on August 2"]),
  (
    "on the 31st and last day of the month",
    ["on the 31st day of the month", "on last day of the month"],
  ),
  ("the last weekday", ["the last weekday"]),
  ("Saturdays, Sunday to Monday and weekends", ["Saturdays", "Sunday to Monday", "weekends"]),
  ("every week on Tue and Sat", ["every week on Tue", "every week on Sat"]),
]

// Each of these has room for exceptions on its second line.
const excepting_plans: List<Text> = [
  job_text("on weekdays at 9am EXCEPT"),
  job_text("on weekends in August EXCEPT"),
  job_text("daily in February EXCEPT"),
  job_text("every 4 hours from 22:00 to 6:00 EXCEPT"),
  job_text("every 90 minutes from 22:00 to 0:30 EXCEPT"),
  job_text("hourly during office hours EXCEPT") + "office hours 9am to 5pm except July 5",
  "\noffice hours 9:00 to 17:00 EXCEPT\n" + job_text("every minute during office hours"),
  "\noffice hours 23:00 to midnight daily EXCEPT\n" + job_text("every minute during office hours"),
  "\noffice hours 23:00 to 0:01 on Thursdays EXCEPT\n"
    + job_text("every minute during office hours"),
]

test "an exception gets a warning just if its line runs as often with it alone as with none" (
  picks: [u8; 2],
) {
  set_time_limit(120s)
  more = excepting_plans[each(0..excepting_plans.size)]
  var positions = picks.map(pick => Int(pick) % exception_lists.size).sorted()
  positions.dedup()
  lists = positions.map(at => exception_lists[at])

  all_runs = run_count(excepting(more, ""))
  idle = lists
    .flat_map(list => list.1)
    .filter(exception => run_count(excepting(more, "except {exception}")) == all_runs)

  found = excepting(more, "except {lists.map(list => list.0).join(" and ")}")
  expect about(found).filter(warning => warning.contains("the exception"))
    == idle.map(exception => "more:2: the exception \"{exception}\" leaves out nothing in 2027")
}

fn excepting(more: Str, exceptions: Str) -> Plan {
  settings = sources("year 2027\nhome New_York\nlimit 1\nserver cloud\n zone UTC")
  plan.read(settings + [Source { name: "more", text: more.replace("EXCEPT", exceptions) }])
}

fn run_count(found: Plan) -> Size { found.jobs[0].runs.count() }

test "an exception that only takes a run from a waiting server does leave out something" {
  (when, is_idle) = each(
    ("at 23:20 except 2026-12-31", false),
    ("at 23:19 except 2026-12-31", true),
    ("at 23:59 except 2026-12-30", true),
    ("at 23:59 except 2027-12-31", false),
    ("at 23:59 on Fridays except 2026-12-31", true),
  )
  text = staggered("cloud, attic, shed", "20 minutes")
    .replace("the last Friday of the month at 5pm", when)
  expect plan.read(sources(text)).jobs[0].idle_exceptions.size == Int(is_idle)
}
