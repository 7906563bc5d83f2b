import ./samples { Place }

fn walls(schedule: Schedule, place: Place) -> List<Text> {
  year = place.year()
  expand([schedule], year).list().map(run => clock.wall_text(year.home.wall_at(year.start + run)))
}

// Lists the times that New York's clocks show at a date's runs.
fn times_on(date: Str, times: Times) -> Text {
  walls(Schedule { times }, :new_york)
    .filter(wall => wall.starts_with(date))
    .map(wall => copy wall[11..])
    .join(" ")
}

test "a daily job runs once on each night when clocks change" {
  expect times_on("2027-03-14", :at([150])) == "03:00"
  expect times_on("2027-11-07", :at([90])) == "01:30"
}

test "a daily job runs 365 times, at any time and in any zone" (
  place: Place,
  time_of_day: TimeOfDay,
) {
  expect expand([Schedule { times: :at([time_of_day]) }], place.year()).count() == 365
}

test "an interval counts real minutes through a clock change" {
  night = Times.repeating(60, Window { first: 0, last: 240 })
  expect times_on("2027-03-13", night) == "00:00 01:00 02:00 03:00 04:00"
  expect times_on("2027-03-14", night) == "00:00 01:00 03:00 04:00"
  expect times_on("2027-11-07", night) == "00:00 01:00 01:00 02:00 03:00 04:00"
}

test "a window that's skipped runs once" {
  expect times_on("2027-03-14", :repeating(10, Window { first: 120, last: 150 })) == "03:00"
}

test "a night belongs to the day on which it begins, even if that's last year" {
  thursdays = Days { included: [days.Group { rules: [:weekly([:thursday])] }] }
  night = Schedule { times: :repeating(120, Window { first: 23 * 60, last: 60 }), days: thursdays }
  expect walls(night, :utc)[..3] == ["2027-01-01 01:00", "2027-01-07 23:00", "2027-01-08 01:00"]
}

test "a nonstop interval never has a short or a long gap" (place: Place, interval: Interval) {
  year = place.year()
  runs = expand([Schedule { times: :nonstop(interval) }], year).list()
  expect runs == List.filled_by((year.size - 1) / interval + 1, at => at * interval)
}

test "two schedules that meet in a minute run once" {
  noon = Schedule { times: :at([720]) }
  expect expand([noon, Schedule { times: :nonstop(720) }], Place.utc.year()).count() == 730
}
