// The year as a server's timer sees it, one real minute at a time.
import time { Date }
import ./clock { Offset, Year, Zone }

// What a clock shows. Sunday is weekday 0.
pub data Reading {
  date: Date,
  weekday: WeekdayNumber,
  hour: time.Hour,
  minute: time.MinuteOrSecond,
}

pub type WeekdayNumber = Int where 0 <= it <= 6

// What a timer does when its clock changes. A *fixed* line has no star in its minutes or hours.
pub type Timer =
  | literal  // fires any line whenever the clock matches it
  | vixie    // fires a fixed line once for each time on the clock, even if it's skipped or repeated

// The last two fields are what a Vixie timer does with fixed lines, and a literal one never sets
// them.
pub data Tick {
  shown: Reading,
  offset: Offset,
  is_repeat: Bool = false,      // They don't fire, since the clock has shown this time before.
  made_up: List<Reading> = [],  // They also fire for these times, which the clock has just skipped.
}

pub fn Tick.is_adjusted(self) -> Bool { @is_repeat or not @made_up.is_empty() }

// Vixie cron takes a smaller jump for a delay, and a larger one for a clock that was set wrong.
pub fn Timer.can_predict(self, jump: Int) -> Bool { self is :literal or 5 <= jump.abs() < 180 }

// Returns a tick for each minute of the year, so a job's runs are positions in this list.
pub fn ticks(year: Year, zone: Zone, timer: Timer = :literal) -> List<Tick> {
  claim result.size == year.size

  // The latest time that the clock has shown. The year may begin just after it went back.
  var reached = zone.wall_at(year.start - 1)
  for change in zone.changes {
    if change.at < year.start { reached = max(reached, zone.wall_at(change.at - 1)) }
  }

  var found = List<Tick>()
  for instant in year.start..year.start + year.size {
    wall = zone.wall_at(instant)
    var tick = Tick { shown: reading(wall), offset: zone.offset_at(instant) }
    if timer is :vixie {
      tick.is_repeat = wall <= reached
      for skipped in reached + 1..wall { tick.made_up.push(reading(skipped)) }
    }

    found.push(tick)
    reached = max(reached, wall)
  }

  found
}

fn reading(wall: Int) -> Reading {
  date = clock.date_of(wall)
  time_of_day = clock.time_of(wall)
  Reading { date, weekday: date.weekday() % 7, hour: time_of_day / 60, minute: time_of_day % 60 }
}
