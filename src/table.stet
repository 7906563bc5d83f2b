// Writes a server's timer table.
import ./clock { Year, wall_text }
import ./cron { Line }
import ./fit
import ./plan { Job, Plan, Server }
import ./printed { Duty }
import ./timeline { Tick }
import ./words { Mistake }

// Vixie cron has room for this much after the five fields.
const longest_safe_command = 999

pub fn text(plan: Plan, server: Server, edit warnings: List<Text>) -> Text {
  claim if succeeds { is_right(result, plan, server) }

  first = server.zone.wall_at(plan.year.start)
  last = server.zone.wall_at(plan.year.start + plan.year.size - 1)
  var out = """
    # Timer table for {server.name}, whose clock is in {server.zone_name}. Written by timetables.
    # It holds for {plan.year.number} in {plan.home_name}, which here is {wall_text(first)} to {wall_text(last)}.
    # Replace it when that year ends.

    """

  if not plan.year.changes_in(server.zone).is_empty() {
    out.add("# It's right only for a {server.timer.name} timer, since these clocks change.\n")
  }

  ticks = timeline.ticks(plan.year, server.zone, server.timer)
  for job in plan.jobs {
    if job.servers.has(server.name) {
      out.add(job_text(job, server, plan.year, ticks, edit warnings))
    }
  }

  if not printed.keeps_to(out, duties(plan, server), ticks) {
    panic("the table's text doesn't start its jobs at their runs")
  }

  out
}

// As it's printed, the table starts the server's jobs at their runs, and starts nothing else.
pub spec fn is_right(text: Str, plan: Plan, server: Server) -> Bool {
  printed.keeps_to(text, duties(plan, server), timeline.ticks(plan.year, server.zone, server.timer))
}

fn duties(plan: Plan, server: Server) -> List<Duty> {
  plan.jobs.filter(job => job.servers.has(server.name)).map(job => {
    Duty { command: job.command, runs: job.runs_on(server.name, plan.year), limit: job.limit }
  })
}

fn job_text(
  job: Job,
  server: Server,
  year: Year,
  ticks: [Tick],
  edit warnings: List<Text>,
) -> Text {
  // The lines are those chosen for the job's own limit.
  claim if fit.lines_for(job.runs_on(server.name, year), ticks, job.limit) returns chosen {
    succeeds and result.ends_with(lines_text(chosen, job.command))
  }

  // A job that's refused gets no lines at all.
  claim if fit.lines_for(job.runs_on(server.name, year), ticks, job.limit) fails _ { fails }

  limit = job.limit
  subject = "{job.place}: job {job.name} on {server.name}"
  lines = fit.lines_for(job.runs_on(server.name, year), ticks, limit) catch fit.Refusal(refusal) {
    fail Mistake { message: "{subject} {refusal_text(refusal, limit)}" }
  }

  var out = "\n# {job.name}: {job.sentences.join("; ")}\n"
  wait = job.wait_on(server.name)
  if wait > 0 {
    out.add("# Starts {wait.with_noun("minute")} after {job.servers[0]}.\n")
  }

  if lines.any(line => line.guard is not none) {
    out.add("# Guarded, since plain lines can't say this within the limit of {limit}.\n")
  }

  if lines.any(line => line.shell(job.command).size > longest_safe_command) {
    warnings.push(
      "{subject} has a command of over {longest_safe_command} bytes, which some timers cut short"
    )
  }

  out + lines_text(lines, job.command)
}

fn lines_text(lines: [Line], command: Str) -> Text {
  lines.map(line => "{line.text(command)}\n").join("")
}

fn refusal_text(refusal: fit.Refusal, limit: Int) -> Text {
  match refusal {
    :gave_up(folded) =>
      "may not need guards, but the search for plain lines gave up at limit {limit}. "
        + advice(folded)
    :over_limit(lines) => over_limit_text(lines, limit)
    :over_limit_and_unsure(lines, folded) => over_limit_text(lines, limit)
      + ". At limit {lines} the search for plain lines might give up. {advice(folded)}"
  }
}

fn over_limit_text(lines: Size, limit: Int) -> Text {
  "takes {lines} lines even with date guards, and the limit is {limit}"
}

fn advice(folded: Size?) -> Text {
  enough = folded else return "No limit is sure to give it plain lines, so try splitting the job"
  "It's sure to get plain lines at limit {enough}"
}
