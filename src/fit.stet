// Chooses one job's lines for one server. Other modules propose lines, and none leaves here
// unchecked.
import ./cron { Line }
import ./grid
import ./plain
import ./plan { Limit }
import ./schedule { Runs }
import ./timeline { Tick }

pub data OverLimit {}

pub fn lines_for(runs: Runs, ticks: [Tick], limit: Limit) -> List<Line> {
  claim if succeeds {
    cron.fire_exactly(result, ticks, runs) and result.size <= limit
  }

  lines = plain.fold(grid.by_date(ticks, runs)) else fail OverLimit {}
  if lines.size > limit { fail OverLimit {} }
  if not cron.are_exact(lines, ticks, runs) {
    panic("the lines found don't fire at the job's runs")
  }

  lines
}
