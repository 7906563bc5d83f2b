// Writes a server's timer table.
import ./clock { wall_text }
import ./cron { Line }
import ./fit
import ./plan { Job, Plan, Server }
import ./printed
import ./timeline { Tick }
import ./words { Mistake }

// Vixie cron has room for this much after the five fields.
const longest_safe_command = 999

pub fn text(plan: Plan, server: Server, edit warnings: List<Text>) -> Text {
  claim if succeeds { is_right(result, plan, server) }

  first = server.zone.wall_at(plan.year.start)
  last = server.zone.wall_at(plan.year.start + plan.year.size - 1)
  var out = """
    # Timer table for {server.name}, whose clock is in {server.zone_name}. Written by timetables.
    # It holds for {plan.year.number} in {plan.home_name}, which here is {wall_text(first)} to {wall_text(last)}.
    # Replace it when that year ends.

    """

  if not plan.year.changes_in(server.zone).is_empty() {
    out.add("# It's right only for a {server.timer.name} timer, since these clocks change.\n")
  }

  ticks = timeline.ticks(plan.year, server.zone, server.timer)
  jobs = plan.jobs.filter(job => job.servers.has(server.name))
  for job in jobs { out.add(job_text(job, server, ticks, edit warnings)) }

  if not printed.keeps_to(out, jobs, ticks) {
    panic("the table's text doesn't start its jobs at their runs")
  }

  out
}

// As it's printed, the table starts the server's jobs at their runs, and starts nothing else.
pub spec fn is_right(text: Str, plan: Plan, server: Server) -> Bool {
  printed.keeps_to(
    text,
    plan.jobs.filter(job => job.servers.has(server.name)),
    timeline.ticks(plan.year, server.zone, server.timer),
  )
}

fn job_text(job: Job, server: Server, ticks: [Tick], edit warnings: List<Text>) -> Text {
  // The lines are those chosen for the job's own limit.
  claim if fit.lines_for(job.runs, ticks, job.limit) returns found {
    succeeds and result.ends_with(lines_text(found.lines, job.command))
  }

  // Guards that may be needless always come with a warning.
  claim if fit.lines_for(job.runs, ticks, job.limit) returns found {
    if found.is_unsettled and found.lines.any(line => line.guard is not none) {
      warnings.has(doubt(job, server))
    }
  }

  limit = job.limit
  subject = subject_of(job, server)
  found = fit.lines_for(job.runs, ticks, limit) catch fit.OverLimit(over) {
    fail Mistake {
      message: "{subject} takes {over.lines} lines even with date guards, and the limit is {limit}",
    }
  }

  var out = "\n# {job.name}: {job.sentences.join("; ")}\n"
  if found.lines.any(line => line.guard is not none) {
    if found.is_unsettled {
      out.add("# Guarded, since a long search found no plain lines within the limit of {limit}.\n")
      warnings.push(doubt(job, server))
    } else {
      out.add("# Guarded, since plain lines can't say this within the limit of {limit}.\n")
    }
  }

  if found.lines.any(line => line.shell(job.command).size > longest_safe_command) {
    warnings.push(
      "{subject} has a command of over {longest_safe_command} bytes, which some timers cut short"
    )
  }

  out + lines_text(found.lines, job.command)
}

fn lines_text(lines: [Line], command: Str) -> Text {
  lines.map(line => "{line.text(command)}\n").join("")
}

fn subject_of(job: Job, server: Server) -> Text { "{job.place}: job {job.name} on {server.name}" }

fn doubt(job: Job, server: Server) -> Text {
  "{subject_of(job, server)} has guards, but plain lines within the limit weren't ruled out"
}
