import ./clock
import ./cron
import ./plain
import ./samples { Place, runs_of }
import ./timeline { Timer }

fn at_least(when: Str, home: Place, server: Place, timer: Timer = :literal) -> Int {
  loners(runs_of(when, home), timeline.ticks(home.year(), server.zone(), timer)).size
}

fn hopeless(when: Str, timer: Timer) -> Bool {
  is_hopeless(runs_of(when, :utc), timeline.ticks(Place.utc.year(), Place.london.zone(), timer))
}

test "the spec's two sentences need all the plain lines that they fold into" {
  expect at_least("the last Friday", :utc, :utc) == 8
  expect at_least("every 90 minutes during office hours", :new_york, :utc) == 12
}

test "what fits on one line is never said to need more" {
  expect at_least(each("the 1st and Mondays", "every 20 minutes during office hours"), :utc, :utc)
    == 1
  expect at_least(each("at 1:30", "at 2:30"), :new_york, :new_york, :vixie) == 1
  expect at_least("on February 29", :utc, :utc) == 0
}

test "which runs in a repeated hour are beyond plain lines" {
  expect hopeless("at 0:30", :literal) and not hopeless("at 0:30", :vixie)
  expect hopeless("at 0:30 and 1:30", :vixie) and not hopeless("at 0:30 and 1:30", :literal)
  expect not hopeless(each("hourly", "every minute from 0:00 to 1:59"), :vixie)
}

test "two repeated hours can't have a star for the minutes of one and the hours of the other" {
  ticks = timeline.ticks(Place.utc.year(), Place.troll.zone(), :vixie)
  expect is_hopeless(
    runs_of("hourly; every minute from 1:00 to 1:59; every minute from 23:00 to 23:59", :utc),
    ticks,
  )
  expect not is_hopeless(runs_of("hourly; every minute from 23:00 to 23:59", :utc), ticks)
}

test "a time that comes at both ends of a server's year can only be told apart by its weekday" {
  ticks = timeline.ticks(Place.utc.year(), Place.volgograd.zone(), each(Timer.all))
  expect is_hopeless(runs_of("at 0:30 on January 1", :utc), ticks)
  expect not is_hopeless(runs_of("at 0:30 on Fridays", :utc), ticks)
}

test "a star on the year's last day also matches the same date a year earlier" {
  change = clock.Change { at: samples.at("2027-12-31 15:00"), offset: 0 }
  ticks =
    timeline.ticks(Place.kolkata.year(), clock.Zone { first_offset: 60, changes: [change] }, :vixie)
  expect is_hopeless(runs_of("hourly on December 30 and December 31", :kolkata), ticks)
  expect not is_hopeless(runs_of("hourly on Fridays and Saturdays", :kolkata), ticks)
}

// Part of each day on a server's clock.
type Patch = whole_hour(u8) | half_past(u8) | hourly(u8)

fn Patch.has(self, shown: Reading) -> Bool {
  match self {
    :whole_hour(hour) => shown.hour == Int(hour) % 4
    :half_past(hour) => shown.hour == Int(hour) % 4 and shown.minute == 30
    :hourly(half) => shown.minute == Int(half) % 2 * 30
  }
}

// So a job with room to spare is never left to the search. The year is three days, to be quick.
test "runs around a repeated hour either fold, or are seen to be beyond plain lines" (
  patches: [Patch; 3],
  timer: Timer,
) {
  year = clock.Year { ..Place.utc.year(), start: samples.at("2027-10-29 12:20"), size: 3 * 1440 }
  ticks = timeline.ticks(year, each(Place.london, :troll).zone(), timer)
  var runs = Runs()
  for at, tick in ticks {
    if patches.any(patch => patch.has(tick.shown)) { runs.add(at) }
  }

  folded = plain.fold(runs, ticks)
  expect is_hopeless(runs, ticks) == (folded is none)
  if folded is some(lines) { expect cron.are_exact(cron.unguarded(lines), ticks, runs) }
}
