// Quick ways to show that a job needs many plain lines.
import random
import time
import ./quiet { QuietDays }
import ./schedule { Runs }
import ./timeline { Reading, Tick }

// Returns true if no number of plain lines will do.
pub fn is_hopeless(runs: Runs, ticks: [Tick]) -> Bool {
  // A time may be shown again in a repeated hour, or at the other end of the year.
  days_off = QuietDays(ticks, runs, has_star: false)
  run_ticks = runs.list().map(at => ticks[at]).filter(tick => tick.made_up.is_empty())
  if run_ticks.any(tick => not days_off.can_share(tick.shown, tick.shown)) { return true }

  second_passes = run_ticks.filter(tick => tick.is_repeat).map(tick => tick.shown)
  not second_passes.is_empty() and stars_clash(second_passes, runs, ticks)
}

// A Vixie timer needs a star for a second pass, which brings in every hour or every minute. If one
// run can only have the star for its minutes, and one only for its hours, their lines would cross.
// They may be the same run, which then can't have either.
fn stars_clash(second_passes: [Reading], runs: Runs, ticks: [Tick]) -> Bool {
  days_off = QuietDays(ticks, runs, has_star: true)
  all_hours: List<time.Hour> = List.filled_by(24, hour => hour)
  all_minutes: List<time.MinuteOrSecond> = List.filled_by(60, minute => minute)
  whole_hours = second_passes.filter(run => not days_off.can_match([run], all_hours, [run.minute]))
  all_day = second_passes.filter(run => not days_off.can_match([run], [run.hour], all_minutes))
  if whole_hours.is_empty() or all_day.is_empty() { return false }

  ticks.any(tick => {
    all_day.any(run => tick.shown == Reading { ..run, hour: tick.shown.hour })
      and whole_hours.any(run => tick.shown == Reading { ..run, minute: tick.shown.minute })
  })
}

const tries = 30_000

// Looks for runs of which no two can share a plain line, so that each needs its own. Returns their
// positions in the year.
pub fn loners(runs: Runs, ticks: [Tick]) -> List<Size> {
  days_off = QuietDays(ticks, runs, has_star: false)
  candidates = runs.list().filter(at => ticks[at].made_up.is_empty())
  var found = List<Size>(), rng = random.new(1)
  for _ in 0..tries {
    candidate = rng.choice(candidates) else break
    if found.has(candidate) { continue }

    partners = found.filter(at => days_off.can_share(ticks[at].shown, ticks[candidate].shown))
    if partners.size > 1 { continue }

    // A swap gains nothing by itself, but may make room for another.
    found.retain(at => not partners.has(at))
    found.push(candidate)
  }

  found
}
