// Timer lines: what they look like, and when a server fires them. This module is the judge of every
// table, so it's kept plain, and knows nothing of how lines are found.
import time { Date }
import ./guard { Guard }
import ./mask { Mask, Member }
import ./schedule { Runs }
import ./timeline { Reading, Tick, WeekdayNumber }

// A list of numbers, or none for a star.
pub type Field = Mask?

pub data DateFields { days: Field = none, months: Field = none, weekdays: Field = none }

pub data Fields { minutes: Field = none, hours: Field = none, dates: DateFields = DateFields {} }

pub data Line { fields: Fields, guard: Guard? = none }

pub fn unguarded(all_fields: [Fields]) -> List<Line> { all_fields.map(fields => Line { fields }) }

// Returns a star if the list has all `size` of the field's values.
pub fn star_if_full(list: Mask, size: Int) -> Field {
  if list.count() == size { none } else { list }
}

pub fn allows(field: Field, value: Member) -> Bool { field?.has(value) else true }

pub fn DateFields.matches(self, date: Date, weekday: WeekdayNumber) -> Bool {
  if not allows(@months, date.month) { return false }

  // When both are lists, either is enough.
  if @days is some(days) and @weekdays is some(weekdays) {
    return days.has(date.day) or weekdays.has(weekday)
  }

  allows(@days, date.day) and allows(@weekdays, weekday)
}

pub fn Fields.matches(self, shown: Reading) -> Bool {
  allows(@minutes, shown.minute)
    and allows(@hours, shown.hour)
    and @dates.matches(shown.date, shown.weekday)
}

pub fn Fields.is_fixed(self) -> Bool { @minutes is not none and @hours is not none }

pub fn Fields.fires(self, tick: Tick) -> Size {
  by_the_clock = if @matches(tick.shown) { 1 } else { 0 }
  if not @is_fixed() { return by_the_clock }
  if tick.is_repeat { return 0 }

  by_the_clock + tick.made_up.count(skipped => @matches(skipped))
}

// Counts the times that this line starts its job in a minute.
pub fn Line.starts(self, tick: Tick) -> Size {
  fired = @fields.fires(tick)
  if fired > 0 and @guard is some(guard) and not guard.allows(tick) { 0 } else { fired }
}

// The job starts once in a minute that's one of its runs, and not at all in any other.
pub spec fn fire_exactly(lines: [Line], ticks: [Tick], runs: Runs) -> Bool {
  every at in 0..ticks.size {
    lines.sum(line => line.starts(ticks[at])) == if runs.has(at) { 1 } else { 0 }
  }
}

pub spec fn say_plainly(lines: [Line], ticks: [Tick], runs: Runs) -> Bool {
  fire_exactly(lines, ticks, runs) and every line in lines { line.guard is none }
}

// Any plain lines that said the job would be over the limit.
pub spec fn is_beyond(limit: Int, ticks: [Tick], runs: Runs) -> Bool {
  every lines: List<Line> {
    if say_plainly(lines, ticks, runs) { lines.size > limit }
  }
}

pub fn are_exact(lines: [Line], ticks: [Tick], runs: Runs) -> Bool {
  claim result == fire_exactly(lines, ticks, runs)

  by_minute = List.filled_by(60, minute => lines_at(minute, lines))
  for at, tick in ticks {
    candidates = if tick.made_up.is_empty() { by_minute[tick.shown.minute][..] } else { lines }
    if candidates.sum(line => line.starts(tick)) != Int(runs.has(at)) { return false }
  }

  true
}

// Unless skipped times are being made up, only the lines that allow a minute can fire in it.
fn lines_at(minute: Member, lines: [Line]) -> List<Line> {
  claim every tick: Tick {
    if tick.made_up.is_empty() and tick.shown.minute == minute {
      result.sum(line => line.starts(tick)) == lines.sum(line => line.starts(tick))
    }
  }

  lines.filter(line => allows(line.fields.minutes, minute))
}

pub fn Line.text(self, command: Str) -> Text { "{@fields.text()} {@shell(command)}" }

// A timer takes a bare % for the end of the command.
pub fn Line.shell(self, command: Str) -> Text {
  ((@guard?.text() else "") + command).replace("%", `\%`)
}

pub fn Fields.text(self) -> Text {
  [@minutes, @hours, @dates.days, @dates.months, @dates.weekdays]
    .map(field => field_text(field))
    .join(" ")
}

// Some servers take neither ranges nor steps, so every number is written out.
fn field_text(field: Field) -> Text {
  list = field else return "*"
  list.list().map(value => "{value}").join(",")
}
