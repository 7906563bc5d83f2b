import ./plan
import ./samples { sources, staggered }

// Lists when each server starts a job in the first three hours of the year, as minutes into it.
fn first_runs(when: Str, year: Str = "2027") -> List<List<Size>> {
  text = staggered("cloud, attic, shed", "20 minutes")
    .replace("the last Friday of the month at 5pm", when)
    .replace("2027\nhome New_York", "{year}\nhome Kolkata")
  found = plan.read(sources(text))
  job = found.jobs[0]
  job.servers.map(server => job.runs_on(server, found.year).list().filter(run => run < 180))
}

test "a wait that crosses New Year gives its run to the next year" {
  expect first_runs("at 23:19, 23:20, 23:39, 23:40 and 23:59") == [[], [0, 19], [0, 19, 20, 39]]
  expect first_runs("on Thursdays at 23:50") == [[], [10], [30]]
  expect first_runs("on Fridays at 23:50") == [[], [], []]
  expect first_runs("daily at 23:50 starting 2027-01-01") == [[], [], []]
  expect first_runs("at 23:50", "1970") == [[], [], []]
}

test "a wait crosses New Year from the day that a run moved to" {
  when = "at 23:50 on January 1 or the working day before"
  expect first_runs(when, "2028") == [[], [10], [30]]  // It's due on a Saturday.
  expect first_runs(when, "2027") == [[], [], []]
}

// In 2026 the count ends 24 minutes before New Year, and in 2027 it starts again.
test "a nonstop interval's late runs are counted from the start of last year" {
  expect first_runs("every 61 minutes") == [[0, 61, 122], [20, 81, 142], [16, 40, 101, 162]]
}
