// Chooses one job's lines for one server. Other modules propose lines, and none leaves here
// unchecked.
import ./cron { Line }
import ./guarded
import ./plain
import ./plan { Limit }
import ./schedule { Runs }
import ./search { Outcome }
import ./timeline { Tick }

// `is_unsettled` means that the search for plain lines gave up, so the guards might be needless.
pub data Fit { lines: List<Line>, is_unsettled: Bool }

// The job takes this many lines even with guards.
pub data OverLimit { lines: Size }

pub fn lines_for(runs: Runs, ticks: [Tick], limit: Limit) -> Fit {
  claim if succeeds {
    cron.fire_exactly(result.lines, ticks, runs) and result.lines.size <= limit
  }

  // A guard is a last resort.
  claim if succeeds and result.lines.any(line => line.guard is not none) {
    plain_within(runs, ticks, limit) == if result.is_unsettled { :unsettled } else { :impossible }
  }

  // So a guard is never needless, unless the solver is wrong.
  claim if succeeds and result.lines.any(line => line.guard is not none) {
    cron.is_beyond(limit, ticks, runs)
      or search.solver_rules_out(limit, runs, ticks, search.usual_work)
  }

  // Plain lines that were found are used.
  claim if plain_within(runs, ticks, limit) is :found(found) {
    succeeds and result.lines == cron.unguarded(found)
  }

  outcome = plain_within(runs, ticks, limit)
  lines = match outcome {
    :found(all_fields) => cron.unguarded(all_fields)
    :impossible | :unsettled => guarded.fold(runs, ticks)
  }

  if lines.size > limit { fail OverLimit { lines: lines.size } }
  if not cron.are_exact(lines, ticks, runs) {
    panic("the lines found don't fire at the job's runs")
  }

  Fit { lines, is_unsettled: outcome is :unsettled }
}

// Folding is quick and gives the tidiest lines, so the search is only for when it gives too many.
fn plain_within(runs: Runs, ticks: [Tick], limit: Limit) -> Outcome {
  if plain.fold(runs, ticks) is some(folded) and folded.size <= limit { return :found(folded) }

  search.plain_lines(runs, ticks, limit)
}

// Room to spare never costs a job its plain lines, and the job doesn't spread out to fill it: it
// keeps the very same lines, until there's room for the folded ones.
pub proof fn more_room_is_harmless(runs: Runs, ticks: [Tick], limit: Limit, higher: Limit) {
  require limit <= higher

  claim if plain_within(runs, ticks, limit) returns :found(lines)
      and plain_within(runs, ticks, higher) returns outcome {
    outcome is :found(roomy) and (roomy == lines or plain.fold(runs, ticks) == roomy)
  }
}

// The limit that a refusal names is never refused in its turn.
pub proof fn a_refusal_names_a_limit_that_works(
  runs: Runs,
  ticks: [Tick],
  limit: Limit,
  named: Limit,
) {
  claim if lines_for(runs, ticks, limit) fails OverLimit(over) and over.lines == named {
    not (lines_for(runs, ticks, named) fails _)
  }
}
