// The year as a server's timer sees it, one real minute at a time.
import time { Date }
import ./clock { Offset, Year, Zone, minutes_per_day }

// What a clock shows. Sunday is weekday 0.
pub data Reading {
  date: Date,
  weekday: WeekdayNumber,
  hour: time.Hour,
  minute: time.MinuteOrSecond,
}

pub type WeekdayNumber = Int where 0 <= it <= 6

// What a timer does when its clock changes. A *fixed* line has no star in its minutes or hours.
pub type Timer =
  | literal  // fires any line whenever the clock matches it
  | vixie    // fires a fixed line once for each time on the clock, even if it's skipped or repeated

// The last two fields are what a Vixie timer does with fixed lines, and a literal one never sets
// them.
pub data Tick {
  shown: Reading,
  offset: Offset,
  is_repeat: Bool = false,      // They don't fire, since the clock has shown this time before.
  made_up: List<Reading> = [],  // They also fire for these times, which the clock has just skipped.
}

pub fn Tick.is_adjusted(self) -> Bool { @is_repeat or not @made_up.is_empty() }

// Vixie cron takes a smaller jump for a delay, and a larger one for a clock that was set wrong.
pub fn Timer.can_predict(self, jump: Int) -> Bool { self is :literal or 5 <= jump.abs() < 180 }

// Returns a tick for each minute of the year, so a job's runs are positions in this list.
pub fn ticks(year: Year, zone: Zone, timer: Timer = :literal) -> List<Tick> {
  claim result.size == year.size
  claim are_of(result, year, zone, timer)

  var reached = latest_shown_before(year.start, zone), found = List<Tick>()
  for instant in year.start..year.start + year.size {
    // `reached` is the latest time that the clock has shown.
    invariant zone.reaches(reached) < instant <= zone.reaches(reached + 1)

    found.push(tick_at(instant, reached, zone, timer))
    reached = max(reached, zone.wall_at(instant))
  }

  found
}

// The year may begin just after the clock went back.
fn latest_shown_before(start: Int, zone: Zone) -> Int {
  claim zone.reaches(result) < start <= zone.reaches(result + 1)

  var reached = zone.wall_at(start - 1)
  for change in zone.changes {
    if change.at < start { reached = max(reached, zone.wall_at(change.at - 1)) }
  }

  proof nothing_later_was_shown(zone, zone.reaches(reached + 1), start, reached)
  reached
}

// Between its changes, a clock only goes forward.
proof fn nothing_later_was_shown(zone: Zone, instant: Int, start: Int, reached: Int) {
  require zone.shows(start - 1) <= reached
  require every change in zone.changes {
    if change.at < start { zone.shows(change.at - 1) <= reached }
  }

  claim if instant < start { zone.shows(instant) <= reached }
  decreases start - instant

  if instant < start - 1 { nothing_later_was_shown(zone, instant + 1, start, reached) }
}

// `reached` is the latest time that the clock has shown before this instant.
fn tick_at(instant: Int, reached: Int, zone: Zone, timer: Timer) -> Tick {
  proved require zone.reaches(reached) < instant <= zone.reaches(reached + 1)
  claim result.is_at(instant, zone, timer)

  wall = zone.wall_at(instant)
  var tick = Tick { shown: reading(wall), offset: zone.offset_at(instant) }
  if timer is :vixie {
    tick.is_repeat = wall <= reached
    for skipped in reached + 1..wall { tick.made_up.push(reading(skipped)) }
  }

  tick
}

fn reading(wall: Int) -> Reading {
  claim result.is_of(wall)

  date = clock.date_of(wall)
  time_of_day = clock.time_of(wall)
  Reading { date, weekday: date.weekday() % 7, hour: time_of_day / 60, minute: time_of_day % 60 }
}

// The rest says what a timer sees, for the claims above.

pub spec fn are_of(ticks: [Tick], year: Year, zone: Zone, timer: Timer) -> Bool {
  ticks.size == year.size and every at, tick in ticks { tick.is_at(year.start + at, zone, timer) }
}

// A Vixie timer deals with each time just once, at the instant when the clock first reaches it.
spec fn Tick.is_at(self, instant: Int, zone: Zone, timer: Timer) -> Bool {
  wall = zone.shows(instant)
  first_skipped = wall - @made_up.size
  @shown.is_of(wall) and @offset == wall - instant and match timer {
    :literal => not @is_repeat and @made_up.size == 0
    :vixie => {
      @is_repeat == (zone.reaches(wall) < instant)
        and zone.reaches(first_skipped - 1) < instant
        and every at, skipped in @made_up {
          skipped.is_of(first_skipped + at) and zone.reaches(first_skipped + at) == instant
        }
    }
  }
}

// Day 0 was a Thursday.
spec fn Reading.is_of(self, wall: Int) -> Bool {
  @date.day_number() * minutes_per_day + @hour * 60 + @minute == wall
    and @weekday == (@date.day_number() + 4).floor_mod(7)
}
