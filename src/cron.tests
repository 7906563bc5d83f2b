import zone
import ./samples { Place, runs_of }

fn list(members: [Member]) -> Field { Mask.of(members) }

fn daily(hour: Member, minute: Member) -> Line {
  Line { fields: Fields { minutes: list([minute]), hours: list([hour]) } }
}

test "a line is written as five lists" {
  line = Fields {
    ..daily(9, 0).fields,
    dates: DateFields { months: list([12, 1]), weekdays: Mask.span(1, 5) },
  }

  expect line.text() == "0 9 * 1,12 1,2,3,4,5"
}

test "a line with both days and weekdays fires when either matches" {
  dates = DateFields { days: list([1]), months: list([1]), weekdays: list([1]) }
  line = Line { fields: Fields { ..daily(9, 0).fields, dates } }
  fired = timeline.ticks(Place.utc.year(), Place.utc.zone()).filter(tick => line.starts(tick) > 0)
  expect fired.map(tick => tick.shown.date.day) == [1, 4, 11, 18, 25]
}

test "the check refuses a missing run, an extra one and a double one" {
  ticks = timeline.ticks(Place.utc.year(), Place.kolkata.zone())
  runs = runs_of("at 9:00", :utc)
  expect are_exact([daily(14, 30)], ticks, runs)
  expect not are_exact([], ticks, runs)
  expect not are_exact([daily(14, 30), daily(14, 31)], ticks, runs)
  expect not are_exact([daily(14, 30), daily(14, 30)], ticks, runs)
}

test "a line misses a skipped time, and fires twice at a repeated one" {
  ticks = timeline.ticks(Place.new_york.year(), Place.new_york.zone())
  expect ticks.sum(tick => daily(2, 30).starts(tick)) == 364
  expect ticks.sum(tick => daily(1, 30).starts(tick)) == 366
}

test "lines fire when the library's cron reads their text as due" {
  dates = DateFields {
    days: each(none, list([1, 13, 31])),
    months: each(none, list([2, 12])),
    weekdays: each(none, list([0, 5])),
  }

  line = Line { fields: Fields { ..daily(23, 59).fields, dates } }
  year = Place.utc.year()
  theirs = zone.parse_cron(line.fields.text())
  for at, tick in timeline.ticks(year, year.home) {
    if tick.shown.minute != 59 { continue }

    is_due =
      theirs.fires_exactly_at(zone.Zone.new_utc(), Moment.from_seconds((year.start + at) * 60))
    expect line.starts(tick) == if is_due { 1 } else { 0 }
  }
}

test "a Vixie timer fires a fixed line once a day, and a starred one by the clock" {
  ticks = timeline.ticks(Place.new_york.year(), Place.new_york.zone(), :vixie)
  hour = each(1, 2)
  expect ticks.sum(tick => daily(hour, 30).starts(tick)) == 365

  starred = Line { fields: Fields { hours: list([hour]) } }
  expect ticks.sum(tick => starred.starts(tick)) == 60 * if hour == 1 { 366 } else { 364 }
}
