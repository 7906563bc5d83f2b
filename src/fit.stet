// Chooses one job's lines for one server. Other modules propose lines, and none leaves here
// unchecked.
import ./bound
import ./cron { Line }
import ./guarded
import ./plain
import ./plan { Limit }
import ./schedule { Runs }
import ./search { Outcome }
import ./timeline { Tick }

pub type Refusal =
  // The search for plain lines gave up, so guards might be needless. A limit of `folded` needs no
  // search.
  | gave_up(folded: Size?)
  // The job takes this many lines even with guards.
  | over_limit(lines: Size)
  // It does, but with just that for its limit, it would need a search, which might give up.
  | over_limit_and_unsure(lines: Size, folded: Size?)

pub fn lines_for(
  runs: Runs,
  ticks: [Tick],
  limit: Limit,
  work: Int = search.usual_work,
) -> List<Line> {
  claim if succeeds {
    cron.fire_exactly(result, ticks, runs) and result.size <= limit
  }

  // A guard is a last resort.
  claim if succeeds and result.any(line => line.guard is not none) {
    plain_within(runs, ticks, limit, work) == :impossible
  }

  // So a guard is never needless, unless the solver is wrong.
  claim if succeeds and result.any(line => line.guard is not none) {
    cron.is_beyond(limit, ticks, runs) or search.solver_rules_out(limit, runs, ticks, work)
  }

  // Plain lines that were found are used.
  claim if plain_within(runs, ticks, limit, work) is :found(found) {
    succeeds and result == cron.unguarded(found)
  }

  // Otherwise it's refused just if the search gave up, or its guarded lines don't fit.
  claim if plain_within(runs, ticks, limit, work) is :unsettled { fails :gave_up(_) }
  claim if plain_within(runs, ticks, limit, work) is :impossible {
    succeeds == (guarded.fold(runs, ticks).size <= limit)
  }

  // The numbers in a refusal are the job's own.
  claim if fails :over_limit(needed) {
    needed == guarded.fold(runs, ticks).size and needs_no_search(runs, ticks, needed)
  }

  claim if fails :gave_up(folded) | :over_limit_and_unsure(_, folded) {
    folded == plain.fold(runs, ticks)?.size
  }

  lines = match plain_within(runs, ticks, limit, work) {
    :found(all_fields) => cron.unguarded(all_fields)
    :impossible => guarded.fold(runs, ticks)
    :unsettled => fail Refusal.gave_up(plain.fold(runs, ticks)?.size)
  }

  if lines.size > limit { fail over_limit(runs, ticks, lines.size) }
  if not cron.are_exact(lines, ticks, runs) {
    panic("the lines found don't fire at the job's runs")
  }

  lines
}

// The author will take `needed` for her next limit. That's sure to work only if it calls for no
// search, and trying one here would make her wait for it twice.
fn over_limit(runs: Runs, ticks: [Tick], needed: Size) -> Refusal {
  if needs_no_search(runs, ticks, needed) { return :over_limit(needed) }

  :over_limit_and_unsure(needed, plain.fold(runs, ticks)?.size)
}

fn needs_no_search(runs: Runs, ticks: [Tick], limit: Int) -> Bool {
  (plain.fold(runs, ticks) is some(folded) and folded.size <= limit)
    or bound.is_hopeless(runs, ticks)
    or limit < bound.loners(runs, ticks).size
}

// Folding is quick and gives the tidiest lines, so the search is only for when it gives too many.
fn plain_within(runs: Runs, ticks: [Tick], limit: Limit, work: Int) -> Outcome {
  claim if needs_no_search(runs, ticks, limit) { result is not :unsettled }

  if plain.fold(runs, ticks) is some(folded) and folded.size <= limit { return :found(folded) }

  search.plain_lines(runs, ticks, limit, work)
}

// Room to spare never costs a job its plain lines, and the job doesn't spread out to fill it: it
// keeps the very same lines, until there's room for the folded ones.
pub proof fn more_room_is_harmless(
  runs: Runs,
  ticks: [Tick],
  limit: Limit,
  higher: Limit,
  work: Int,
) {
  require limit <= higher

  claim if plain_within(runs, ticks, limit, work) returns :found(lines)
      and plain_within(runs, ticks, higher, work) returns outcome {
    outcome is :found(roomy) and (roomy == lines or plain.fold(runs, ticks) == roomy)
  }
}

pub proof fn a_refusal_names_a_limit_that_works(
  runs: Runs,
  ticks: [Tick],
  limit: Limit,
  named: Limit,
  work: Int,
) {
  claim if lines_for(runs, ticks, limit, work) fails :over_limit(lines) and lines == named {
    not (lines_for(runs, ticks, named, work) fails _)
  }

  // The folded number always finds plain lines, and `lines_for` claims that those are used.
  claim if lines_for(runs, ticks, limit, work) fails :gave_up(folded)
        | :over_limit_and_unsure(_, folded)
      and folded == named
      and plain_within(runs, ticks, named, work) returns outcome {
    outcome is :found(_)
  }
}
