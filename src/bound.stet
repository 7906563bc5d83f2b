// Quick ways to show that a job needs many plain lines. A mistake here would give a job needless
// guards, which nothing else would notice, so both are proved.
import random
import time
import ./cron { Fields, Line, say_plainly }
import ./quiet { QuietDays, keeps_quiet }
import ./schedule { Runs }
import ./timeline { Reading, Tick }

part bound_proofs

// Returns true if no number of plain lines will do.
pub fn is_hopeless(runs: Runs, ticks: [Tick]) -> Bool {
  claim if result {
    every lines: List<Line> { not say_plainly(lines, ticks, runs) }
  }

  // A time may be shown again in a repeated hour, or at the other end of the year.
  quiet_days = QuietDays(ticks, runs, has_star: false)
  shown_runs = runs_on_the_clock(runs, ticks)
  if shown_runs.first_where(at => not quiet_days.can_share(ticks[at].shown, ticks[at].shown))
      is some(at) {
    prove every lines: List<Line> { not say_plainly(lines, ticks, runs) } by {
      if say_plainly(lines, ticks, runs) { a_run_has_a_line(at, lines, ticks, runs) }
    }

    return true
  }

  second_passes = shown_runs.filter(at => ticks[at].is_repeat)
  not second_passes.is_empty() and stars_clash(second_passes, runs, ticks)
}

// Leaves out a run at a jump, which any of the skipped times could start.
fn runs_on_the_clock(runs: Runs, ticks: [Tick]) -> List<Size> {
  claim every at in result { is_on_the_clock(at, ticks, runs) }

  runs.list().filter(at => ticks[at].made_up.is_empty())
}

// A Vixie timer needs a star for a second pass, which brings in every hour or every minute. If one
// run can only have the star for its minutes, and one only for its hours, their lines would cross.
// They may be the same run, which then can't have either.
fn stars_clash(second_passes: [Size], runs: Runs, ticks: [Tick]) -> Bool {
  proved require every at in second_passes { is_second_pass(at, ticks, runs) }
  claim if result {
    every lines: List<Line> { not say_plainly(lines, ticks, runs) }
  }

  quiet_days = QuietDays(ticks, runs, has_star: true)
  whole_hours = second_passes.filter(at => not can_star_hours(ticks[at].shown, quiet_days))
  all_day = second_passes.filter(at => not can_star_minutes(ticks[at].shown, quiet_days))
  if whole_hours.is_empty() or all_day.is_empty() { return false }

  for crossing, tick in ticks {
    a = whole_hours.first_where(
      at => tick.shown == Reading { ..ticks[at].shown, minute: tick.shown.minute }
    ) else continue
    b = all_day.first_where(
      at => tick.shown == Reading { ..ticks[at].shown, hour: tick.shown.hour }
    ) else continue
    prove every lines: List<Line> { not say_plainly(lines, ticks, runs) } by {
      if say_plainly(lines, ticks, runs) {
        a_run_has_a_line(a, lines, ticks, runs)
        a_run_has_a_line(b, lines, ticks, runs)
        lines_never_cross(
          line_of(a, lines, ticks),
          line_of(b, lines, ticks),
          crossing,
          lines,
          ticks,
          runs,
        )
      }
    }

    return true
  }

  false
}

fn can_star_hours(run: Reading, quiet_days: QuietDays) -> Bool {
  claim every fields: Fields {
    if quiet_days.suit(fields) and fields.matches(run) and fields.hours is none { result }
  }

  all_hours: List<time.Hour> = List.filled_by(24, hour => hour)
  quiet_days.can_match([run], all_hours, [run.minute])
}

fn can_star_minutes(run: Reading, quiet_days: QuietDays) -> Bool {
  claim every fields: Fields {
    if quiet_days.suit(fields) and fields.matches(run) and fields.minutes is none { result }
  }

  all_minutes: List<time.MinuteOrSecond> = List.filled_by(60, minute => minute)
  quiet_days.can_match([run], [run.hour], all_minutes)
}

// How many runs `loners` draws. It can't tell when it has found the most, so it stops at a count
// that's quick beside a search. Any count gives a true bound, but the search starts from that
// bound, so changing this changes which jobs it gives up on.
const tries = 30_000

// Looks for runs of which no two can share a plain line, so that each needs its own. Returns their
// positions in the year.
pub fn loners(runs: Runs, ticks: [Tick]) -> List<Size> {
  claim keep_apart(result, ticks, runs)
  claim every lines: List<Line> {
    if say_plainly(lines, ticks, runs) { result.size <= lines.size }
  }

  quiet_days = QuietDays(ticks, runs, has_star: false)
  candidates = runs_on_the_clock(runs, ticks)
  var found = List<Size>(), rng = random.new(1)
  for _ in 0..tries {
    invariant keep_apart(found, ticks, runs)

    candidate = rng.choice(candidates) else break
    if found.has(candidate) { continue }

    partners = found.filter(at => quiet_days.can_share(ticks[at].shown, ticks[candidate].shown))
    if partners.size > 1 { continue }

    // A swap gains nothing by itself, but may make room for another.
    found.retain(at => not partners.has(at))
    found.push(candidate)
  }

  prove every lines: List<Line> {
    if say_plainly(lines, ticks, runs) { found.size <= lines.size }
  } by {
    each_needs_a_line(found, lines, ticks, runs)
  }

  found
}

// They're different runs, and a line that matched two of them would fire at a quiet minute.
spec fn keep_apart(positions: [Size], ticks: [Tick], runs: Runs) -> Bool {
  positions.all_distinct(at => at) and every a in positions {
    is_on_the_clock(a, ticks, runs)
      and every b in positions { a == b or are_apart(a, b, ticks, runs) }
  }
}

spec fn are_apart(a: Size, b: Size, ticks: [Tick], runs: Runs) -> Bool {
  a < ticks.size and b < ticks.size and every fields: Fields {
    not (fields.matches(ticks[a].shown)
      and fields.matches(ticks[b].shown)
      and keeps_quiet(fields, ticks, runs, false))
  }
}

spec fn is_on_the_clock(at: Size, ticks: [Tick], runs: Runs) -> Bool {
  at < ticks.size and runs.has(at) and ticks[at].made_up.size == 0
}

spec fn is_second_pass(at: Size, ticks: [Tick], runs: Runs) -> Bool {
  is_on_the_clock(at, ticks, runs) and ticks[at].is_repeat
}
