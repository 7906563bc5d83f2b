// Folds a grid into lines that may have guards, so that each block takes just one.
import ./blocks { Block, Split }
import ./cron { DateFields, Fields, Line, star_if_full }
import ./grid { Row }
import ./guard { Guard }
import ./mask { Mask }
import ./schedule { Runs }
import ./timeline { Tick }

pub fn fold(runs: Runs, ticks: [Tick]) -> List<Line> {
  rows = grid.by_date_and_offset(ticks, runs)
  divisions = blocks.divisions(rows)
  fewest = divisions.min_by(division => division.size) else panic("there's always a division")
  adjusted = ticks.filter(tick => tick.is_adjusted())
  fewest.map(block => following_the_clock(line_for(block, rows), adjusted))
}

// Blocks are laid out by what the clock shows. If a Vixie timer would fire a line otherwise, a star
// for its hours makes it follow the clock, and its guard takes those hours over.
fn following_the_clock(line: Line, adjusted: [Tick]) -> Line {
  starred = Line {
    fields: Fields { ..line.fields, hours: none },
    guard: Guard { ..(line.guard else Guard {}), hours: line.fields.hours },
  }

  if adjusted.all(tick => line.starts(tick) == starred.starts(tick)) { line } else { starred }
}

// The fields say as much as they can, and the guard only has to sort out the days that they match.
fn line_for(block: Block, rows: [Row]) -> Line {
  split = block.split(rows)
  months = star_if_full(Mask.of(split.wanted.map(row => row.date.month)), 12)
  weekdays = Mask.of(split.wanted.map(row => row.weekday))
  days = Mask.of(split.wanted.map(row => row.date.day))
  by_weekday = line_with(DateFields { months, weekdays: star_if_full(weekdays, 7) }, block, split)
  by_day = line_with(DateFields { months, days: star_if_full(days, 31) }, block, split)
  if by_weekday.guard is none { return by_weekday }
  if by_day.guard is none { return by_day }

  // A job for some days of the week reads best as one, even if that's longer.
  if weekdays.count() <= 5 or by_weekday.text("").size <= by_day.text("").size {
    by_weekday
  } else {
    by_day
  }
}

fn line_with(dates: DateFields, block: Block, split: Split) -> Line {
  strays = split.unwanted.filter(row => dates.matches(row.date, row.weekday))
  Line {
    fields: block.fields(dates),
    guard: if strays.is_empty() {
      none
    } else {
      Guard { dates: guard.between(split.wanted, strays) }
    },
  }
}
