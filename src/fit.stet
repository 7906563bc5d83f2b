// Chooses one job's lines for one server. Other modules propose lines, and none leaves here
// unchecked.
import ./cron { Fields, Line }
import ./guarded
import ./plain
import ./plan { Limit }
import ./schedule { Runs }
import ./timeline { Tick }

// The job takes this many lines even with guards.
pub data OverLimit { lines: Size }

pub fn lines_for(runs: Runs, ticks: [Tick], limit: Limit) -> List<Line> {
  claim if succeeds {
    cron.fire_exactly(result, ticks, runs) and result.size <= limit
  }

  // A guard is a last resort.
  claim if succeeds and plain_within(runs, ticks, limit) is not none {
    every line in result { line.guard is none }
  }

  lines = if plain_within(runs, ticks, limit) is some(all_fields) {
    cron.unguarded(all_fields)
  } else {
    guarded.fold(runs, ticks)
  }

  if lines.size > limit { fail OverLimit { lines: lines.size } }
  if not cron.are_exact(lines, ticks, runs) {
    panic("the lines found don't fire at the job's runs")
  }

  lines
}

fn plain_within(runs: Runs, ticks: [Tick], limit: Limit) -> List<Fields>? {
  folded = try plain.fold(runs, ticks)
  if folded.size <= limit { folded } else { none }
}
