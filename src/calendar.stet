// Writes the year's runs for a person to read, a day at a time, on the home clock.
import time { Date }
import unicode
import ./clock { Change, Year, Zone, time_text }
import ./days
import ./listing { Stretch }
import ./plan { Job, Plan }
import ./schedule { Runs }

// A job as the calendar lists it. A staggered job has one of these for each server.
data Item { name: Text, sentences: List<Text>, servers: List<Text>, runs: Runs }

pub fn text(plan: Plan) -> Text {
  var out = "Calendar for {plan.year.number}. Times are in {plan.home_name}.\n"
  items = plan.jobs.flat_map(job => items_of(job, plan.year))
  for item in items {
    out.add(
      "\n{item.name}: {item.runs.count().with_noun("run", "runs")} on {item.servers.join(", ")}\n"
    )
    for sentence in item.sentences { out.add("  {sentence}\n") }
  }

  var month: time.YearMonth? = none
  for entry in lines_by_date(plan, items).entry_list().sorted_by(entry => entry.key.day_number()) {
    date = entry.key
    if month != date.year_month() {
      out.add("\n{time.month_names[date.month - 1]} {date.year}\n")
      month = date.year_month()
    }

    weekday = days.weekday_of(date).name
    label = "{weekday[..1].upper_ascii()}{weekday[1..3]} {"{date.day}".pad_start(2)}"
    for at, line in entry.value {
      out.add("  {if at == 0 { label } else { " ".repeat(label.size) }}  {line}\n")
    }
  }

  out
}

fn items_of(job: Job, year: Year) -> List<Item> {
  if job.stagger == 0 {
    return [Item { name: job.name, sentences: job.sentences, servers: job.servers, runs: job.runs }]
  }

  job.servers.map(server => Item {
    name: "{job.name} ({server})",
    sentences: job.sentences,
    servers: [server],
    runs: job.runs_on(server, year),
  })
}

fn lines_by_date(plan: Plan, items: [Item]) -> Map<Date, List<Text>> {
  var lines = Map<Date, List<Text>>(), zones = Map.of_pairs([(plan.home_name, plan.year.home)])
  for server in plan.servers { zones[server.zone_name] = server.zone }

  for name, zone in zones {
    for change in plan.year.changes_in(zone) {
      at_home = plan.year.home.wall_at(change.at)
      remark = if name == plan.home_name { "" } else { ", at {time_text(at_home)} here" }
      lines.get_or_insert(clock.date_of(at_home), [])
        .push("* Clocks in {name} {movement(zone, change)}{remark}.")
    }
  }

  for holiday in plan.holidays {
    for date in holiday.dates_in(plan.year.number) {
      lines.get_or_insert(date, []).push("* Holiday: {holiday.name}.")
    }
  }

  for job in plan.jobs {
    for move in job.moves.filter(move => move.lands.year == plan.year.number) {
      lines.get_or_insert(move.lands, []).push("* {job.name} is moved here from {move.due}.")
    }
  }

  name_width = items.map(item => unicode.display_width(item.name)).max() else 0
  for item in items {
    name = item.name + " ".repeat(name_width - unicode.display_width(item.name))
    for day in listing.of(item.runs, plan.year) {
      times = day.stretches.map(stretch => stretch_text(stretch, plan.year.home)).join(", ")
      lines.get_or_insert(day.date, []).push("{name}  {times}")
    }
  }

  lines
}

fn movement(zone: Zone, change: Change) -> Text {
  from = zone.wall_at(change.at - 1) + 1
  to = zone.wall_at(change.at)
  "go {if to > from { "forward" } else { "back" }} from {time_text(from)} to {time_text(to)}"
}

fn stretch_text(stretch: Stretch, home: Zone) -> Text {
  if stretch.first == stretch.last { return run_text(stretch.first, home) }

  gap = if stretch.gap == 1 { "minute" } else { "{stretch.gap} minutes" }
  "{run_text(stretch.first, home)} to {run_text(stretch.last, home)} every {gap}"
}

fn run_text(instant: Int, home: Zone) -> Text {
  wall = home.wall_at(instant)
  if home.first_reaching(wall) < instant {
    "{time_text(wall)} (second pass)"
  } else {
    time_text(wall)
  }
}
