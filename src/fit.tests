import ./bound
import ./clock
import ./printed { Duty }
import ./samples { Place, runs_of }
import ./timeline { Timer }

fn fitted(
  when: Str,
  home: Place,
  server: Place,
  limit: Limit,
  timer: Timer = :literal,
) -> List<Text> {
  lines = lines_for(runs_of(when, home), timeline.ticks(home.year(), server.zone(), timer), limit)
  lines.map(line => line.text("go").replace(`\%`, "%"))
}

fn guard_count(lines: [Text]) -> Int { lines.count(line => line.contains("case")) }

test "a guard appears only once plain lines are over the limit" {
  expect guard_count(fitted("the last Friday", :utc, :utc, 8)) == 0
  expect fitted("the last Friday", :utc, :utc, 7) == [
    "0 0 * * 5 case $(date +%F) in 2027-01-29|2027-02-26|2027-03-26|2027-04-30|2027-05-28|2027-06-25|"
      + "2027-07-30|2027-08-27|2027-09-24|2027-10-29|2027-11-26|2027-12-31) ;; *) exit 0;; esac; go",
  ]
}

test "every 90 minutes during office hours, on a server in another zone" {
  office = "every 90 minutes during office hours"
  expect guard_count(fitted(office, :new_york, :utc, 12)) == 0

  winter = "* 1,2,3,11,12 1,2,3,4,5 case $(date +%F) in "
    + "2027-03-1[56789]|2027-03-2?|2027-03-3?|2027-11-0[12345]) exit 0;; esac; go"
  summer = "* 3,4,5,6,7,8,9,10,11 1,2,3,4,5 case $(date +%F) in "
    + "2027-03-0?|2027-03-1[012]|2027-11-0[89]|2027-11-1?|2027-11-2?|2027-11-30) exit 0;; esac; go"
  expect fitted(office, :new_york, :utc, 4) == [
    "0 14,17,20 {winter}",
    "30 15,18,21 {winter}",
    "0 13,16,19 {summer}",
    "30 14,17,20 {summer}",
  ]
  expect fitted(office, :new_york, :utc, 3) fails :over_limit(4)
}

test "a line that needs no guard gets none, beside one that does" {
  lines = fitted("the last Friday at 5pm; on weekdays at 9:30", :utc, :utc, 2)
  expect lines.has("30 9 * * 1,2,3,4,5 go") and guard_count(lines) == 1
}

test "a guard keeps a daily job from the second pass of a repeated hour, whatever the limit" {
  expect fitted("at 1:30", :new_york, :new_york, 1000)
    == ["30 1 * * * case $(date +%F%z) in 2027-11-07-0500) exit 0;; esac; go"]
}

test "a run in a second pass needs a star on a Vixie timer" {
  expect fitted("at 1:30 on October 31", :utc, :london, 1, :vixie) == [
    "30 * * 10 0 case $(date +%F%z) in 2027-10-31+0000) ;; *) exit 0;; esac; "
      + "case $(date +%H) in 01) ;; *) exit 0;; esac; go",
  ]
}

test "a job is refused if the search gives up, though guards would fit" {
  runs = runs_of("at 9:00", :new_york)
  ticks = timeline.ticks(Place.new_york.year(), Place.utc.zone())
  expect lines_for(runs, ticks, 5, work: 0) fails :gave_up(some(6))
  expect lines_for(runs, ticks, 6, work: 0).all(line => line.guard is none)

  // It keeps its guards where the search finishes, or isn't needed.
  expect lines_for(runs, ticks, 5).any(line => line.guard is not none)
  expect lines_for(runs, ticks, 2, work: 0).any(line => line.guard is not none)
  expect lines_for(runs, ticks, 1, work: 0) fails :over_limit(2)
}

const sample_days: List<Text> = [
  "daily",
  "on weekdays",
  "on Saturdays",
  "on Sundays except in April",
  "the last Sunday",
  "the 1st and last day",
  "every 3 days starting 2026-12-31",
  "on December 31 and January 1",
  "on Thursdays except January 7",
]

type Pace = Int where 0 <= it <= 200

fn are_printed_rightly(lines: [Line], ticks: [Tick], runs: Runs) -> Bool {
  command = "date +%F"
  job = Duty { command, runs, limit: max(lines.size, 1) }
  text = lines.map(line => "{line.text(command)}\n").join("")
  printed.keeps_to("# Heading\n\n# job\n{text}", [job], ticks)
}

// Nights are when clocks change, so the times are drawn from the evening on.
test "any job fits exactly, with or without guards" (
  home: Place,
  server: Place,
  timer: Timer,
  days: u8,
  quarter_hour: u8,
  pace: Pace,
) {
  set_time_limit(120s)
  first = 18 * 60 + Int(quarter_hour) % 48 * 15
  times = if pace < 5 {
    "at {clock.time_text(first)}"
  } else {
    "every {pace} minutes from {clock.time_text(first)} to {clock.time_text(first + 240)}"
  }

  runs = runs_of("{times} {sample_days[Int(days) % sample_days.size]}", home)
  ticks = timeline.ticks(home.year(), server.zone(), timer)
  with_guards = guarded.fold(runs, ticks)
  expect cron.are_exact(with_guards, ticks, runs) and are_printed_rightly(with_guards, ticks, runs)
  if plain.fold(runs, ticks) is some(lines) {
    expect cron.are_exact(cron.unguarded(lines), ticks, runs)
    expect are_printed_rightly(cron.unguarded(lines), ticks, runs)
    expect bound.loners(runs, ticks).size <= lines.size and not bound.is_hopeless(runs, ticks)
  } else {
    expect bound.is_hopeless(runs, ticks)
  }
}

const weekday_names: List<Text> = [
  "Sundays", "Mondays", "Tuesdays", "Wednesdays", "Thursdays", "Fridays", "Saturdays",
]

// These run all day, so they often have runs in both passes of a repeated hour.
test "with room to spare, any weekly job that plain lines can say folds into a few" (
  home: Place,
  server: Place,
  excepted: [u8; 3],
  pace: u8,
) {
  set_time_limit(120s)
  interval = [60, 30, 20, 15, 10, 5][Int(pace) % 6]
  except = excepted.map(day => weekday_names[Int(day) % 7]).join(" and ")
  runs = runs_of("every {interval} minutes except on {except}", home)
  ticks = timeline.ticks(home.year(), server.zone(), :vixie)
  if plain.fold(runs, ticks) is some(lines) {
    expect cron.are_exact(cron.unguarded(lines), ticks, runs)

    // A Vixie timer costs a line for the repeated day, and may split others at the skipped hour.
    if plain.fold(runs, timeline.ticks(home.year(), server.zone())) is some(literal) {
      expect lines.size <= 2 * literal.size + 1
    }
  } else {
    expect bound.is_hopeless(runs, ticks)
  }
}
