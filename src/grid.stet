// A job's runs laid out on a server's clock, with a row for each day.
import time { Date }
import ./clock { Offset, minutes_per_day }
import ./mask { Mask }
import ./schedule { Runs }
import ./timeline { Reading, Tick, WeekdayNumber }

// For each hour, `runs` has the minutes that a line must match, and `quiet` those that it mustn't.
// A minute that's in neither is *free*: it's outside the year, or the clock skips it.
pub data Row {
  date: Date,
  weekday: WeekdayNumber,
  offset: Offset? = none,  // Set if the row has only the part of the date that's at this offset.
  runs: [Mask; 24] = [Mask {}; 24],
  quiet: [Mask; 24] = [Mask {}; 24],
}

pub fn Row.is_whole(self) -> Bool {
  every hour in 0..24 { @runs[hour].union(@quiet[hour]).count() == 60 }
}

pub fn Row.agrees_with(self, other: Row) -> Bool {
  every hour in 0..24 {
    not @runs[hour].meets(other.quiet[hour]) and not @quiet[hour].meets(other.runs[hour])
  }
}

// This is so when a minute comes twice, and the job should run on only one of its passes.
pub fn Row.contradicts_itself(self) -> Bool { not @agrees_with(self) }

pub fn by_date(ticks: [Tick], runs: Runs) -> List<Row> {
  var rows = List<Row>()
  for at, tick in ticks { mark(edit rows, tick.shown, none, runs.has(at)) }

  rows
}

// A guard can tell the two sides of a clock change apart, so here each has its own row.
pub fn by_date_and_offset(ticks: [Tick], runs: Runs) -> List<Row> {
  var rows = List<Row>()
  for at, tick in ticks { mark(edit rows, tick.shown, tick.offset, runs.has(at)) }

  rows
}

// Lays the runs out for fixed lines on a Vixie timer. Returns none if one is in a second pass.
pub fn for_fixed_lines(ticks: [Tick], runs: Runs) -> List<Row>? {
  var rows = List<Row>()
  for at, tick in ticks {
    if tick.is_repeat {
      if runs.has(at) { return none }

      continue
    }

    // A run at a jump can be given by any one of the times that fire then. The one that the job had
    // a week earlier is likely to need no line of its own.
    var is_due = runs.has(at)
    week_before = at - 7 * minutes_per_day
    for which, skipped in tick.made_up {
      is_chosen = is_due and runs.has(week_before + which)
      if is_chosen { is_due = false }

      mark(edit rows, skipped, none, is_chosen)
    }

    mark(edit rows, tick.shown, none, is_due)
  }

  rows
}

fn mark(edit rows: List<Row>, shown: Reading, offset: Offset?, is_run: Bool) {
  at = rows.find_last_where(row => row.date == shown.date and row.offset == offset) else {
    rows.push(Row { date: shown.date, weekday: shown.weekday, offset })
    rows.size - 1
  }

  edit minutes = if is_run { rows[at].runs[shown.hour] } else { rows[at].quiet[shown.hour] }
  minutes.add(shown.minute)
}
