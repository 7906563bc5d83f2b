// Writes a server's timer table.
import ./clock { wall_text }
import ./fit
import ./plan { Job, Plan, Server }
import ./timeline { Tick }
import ./words { Mistake }

pub fn text(plan: Plan, server: Server) -> Text {
  first = server.zone.wall_at(plan.year.start)
  last = server.zone.wall_at(plan.year.start + plan.year.size - 1)
  var out = """
    # Timer table for {server.name}, whose clock is in {server.zone_name}. Written by timetables.
    # It holds for {plan.year.number} in {plan.home_name}, which here is {wall_text(first)} to {wall_text(last)}.
    # Replace it when that year ends.

    """

  ticks = timeline.ticks(plan.year, server.zone, server.timer)
  for job in plan.jobs {
    if job.servers.has(server.name) { out.add(job_text(job, server, ticks, plan.limit)) }
  }

  out
}

fn job_text(job: Job, server: Server, ticks: [Tick], limit: plan.Limit) -> Text {
  found = fit.lines_for(job.runs, ticks, limit) catch fit.OverLimit(over) {
    fail Mistake {
      message: "{job.place}: job {job.name} takes {over.lines} lines on {server.name} even with date guards, and the limit is {limit}",
    }
  }

  var out = "\n# {job.name}: {job.sentences.join("; ")}\n"
  if found.lines.any(line => line.guard is not none) {
    reason = if found.is_unsettled {
      "a long search found no plain lines"
    } else {
      "plain lines can't say this"
    }

    out.add("# Guarded, since {reason} within the limit of {limit}.\n")
  }

  for line in found.lines { out.add("{line.text(job.command)}\n") }

  out
}
