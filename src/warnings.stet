// Words the warnings about a plan. Each is about something that the author probably didn't mean,
// but her files are written all the same.
import ./clock { YearNumber }
import ./plan { IdleException, Job, Plan }

pub fn about(plan: Plan) -> List<Text> {
  year = plan.year.number
  var found = plan.idle_office_exceptions.map(idle => about_exception(idle, year))
  for holiday in plan.holidays {
    if holiday.dates_in(year).is_empty() {
      found.push("{holiday.place}: holiday {holiday.name} has no date in {year}")
    }
  }

  found + plan.jobs.flat_map(job => about_job(job, year))
}

fn about_job(job: Job, year: YearNumber) -> List<Text> {
  subject = "{job.place}: job {job.name}"
  var found = job.idle_exceptions.map(idle => about_exception(idle, year))
  for move in job.moves.filter(move => move.lands.year != year) {
    found.push("{subject} is due on {move.due}, but moves out of {year}, to {move.lands}")
  }

  if job.runs.is_empty() and job.late_runs.is_empty() {
    found.push("{subject} never runs in {year}")
  }

  found
}

fn about_exception(idle: IdleException, year: YearNumber) -> Text {
  "{idle.place}: the exception \"{idle.text}\" leaves out nothing in {year}"
}
