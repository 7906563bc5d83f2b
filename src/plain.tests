import ./samples { Place, runs_of }
import ./timeline { Timer }

fn folded(when: Str, home: Place, server: Place, timer: Timer = :literal) -> List<Text>? {
  ticks = timeline.ticks(home.year(), server.zone(), timer)
  runs = runs_of(when, home)
  lines = try fold(runs, ticks)
  expect cron.are_exact(cron.unguarded(lines), ticks, runs)
  lines.map(line => line.text())
}

test "what the fields can say takes one line" {
  expect folded("every minute", :london, :lord_howe) == ["* * * * *"]
  expect folded("on weekdays at 2:00", :kolkata, :utc) == ["30 20 * * 0,1,2,3,4"]
  expect folded("the 1st and 15th in March and June", :utc, :utc) == ["0 0 1,15 3,6 *"]
  expect folded("the 1st and Mondays", :utc, :utc) == ["0 0 1 * 1"]
}

test "a job that never runs takes none" { expect folded("on February 29", :utc, :utc) == [] }

test "months share a line when their days agree" {
  expect folded("the last day", :utc, :utc)
    == ["0 0 31 1,3,5,7,8,10,12 *", "0 0 28 2 *", "0 0 30 4,6,9,11 *"]
  expect folded("the last Friday", :utc, :utc)?.size == 8
}

test "each season has its own lines" {
  expect folded("on Mondays at 9:00", :new_york, :utc) == [
    "0 14 * 1,2,12 1",
    "0 14 1,8 3 *",
    "0 14 8,15,22,29 11 *",
    "0 13 15,22,29 3 *",
    "0 13 * 4,5,6,7,8,9,10 1",
    "0 13 1 11 *",
  ]
}

test "a skipped time is made up by a line for that night" {
  expect folded("at 2:30", :new_york, :new_york) == ["30 2 * * *", "0 3 14 3 *"]
}

test "plain lines can't run in just one pass of a repeated hour" {
  expect folded("at 1:30", :new_york, :new_york) is none
}

test "a day of the month that the year both begins and ends on" {
  expect folded("at 1:00 and 23:00 except January 1 and December 24", :kolkata, :utc) is not none
}

test "a Vixie timer needs no help with a daily job in its own zone" {
  expect folded("at 2:30", :new_york, :new_york, :vixie) == ["30 2 * * *"]
  expect folded("at 1:30", :new_york, :new_york, :vixie) == ["30 1 * * *"]
  expect folded("every 30 minutes", :new_york, :new_york, :vixie) == ["0,30 * * * *"]
}

test "a Vixie timer isn't left to make up a time that wasn't meant" {
  expect folded("at 2:30 on Sundays in March", :new_york, :new_york, :vixie) == ["30 2 * 3 0"]
  expect folded("at 2:15 and 2:45", :new_york, :new_york, :vixie)?.size == 3
  expect folded("at 1:30 on October 31", :utc, :london, :vixie) is none
}

test "on a Vixie timer, the day that repeats an hour gets a star for its hours" {
  expect folded("hourly on weekends", :new_york, :london, :vixie) == [
    "0 * * * 0",
    "0 5,6,7,8,9,10,11,12,13,14,15,16,17,18,19,20,21,22,23 * * 6",
    "0 0,1,2,3 * * 1",
    "0 4 * 1,2,4,5,6,7,8,9,10,12 1",
    "0 4 1,8,20,27,29 3 *",
    "0 4 6,8,15,22,29 11 *",
  ]
}

test "that day gets a star for its minutes, if the job doesn't run all day" {
  // Two lines would do on a literal timer, one for each half of the hour.
  when = "every minute from 1:00 to 2:29 in October; every minute from 4:30 to 4:59 in October"
  expect folded(when, :london, :london)?.size == 2
  expect folded(when, :london, :london, :vixie) is some([first, _, _]) and first == "* 1 * 10 *"
}

test "other days share that day's star where it saves lines" {
  expect folded("every 10 minutes Friday to Monday", :new_york, :santiago, :vixie)?.size == 10
  expect folded("hourly except December 25 and July 5", :new_york, :santiago, :vixie)?.size == 5
}
