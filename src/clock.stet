// Time zones, given as tables of clock changes.
//
// All times are whole minutes. An *instant* counts real minutes since 1970 began in UTC. A *wall
// time* is what a zone's clocks show, counted in the same way, so it's an instant plus an offset.
import time { Date }

pub const minutes_per_day = 1440

// Minutes ahead of UTC.
pub type Offset = Int where -minutes_per_day < it < minutes_per_day
pub type TimeOfDay = Int where 0 <= it < minutes_per_day

// Servers' clocks begin in 1970, and a year's last runs may fall in the next, which needs a date.
pub type YearNumber = Int where 1970 <= it <= 9998

// From the instant `at`, the clocks are `offset` ahead of UTC.
pub data Change { at: Int, offset: Offset }

pub data Zone { first_offset: Offset, changes: List<Change> = [] }
  where every later in 1..changes.size { changes[later - 1].at < changes[later].at }

pub fn Zone.offset_at(self, instant: Int) -> Offset {
  @changes.last_where(change => change.at <= instant)?.offset else @first_offset
}

pub fn Zone.wall_at(self, instant: Int) -> Int { instant + @offset_at(instant) }

// Returns the first instant at which the clocks show `wall` or anything later. So a time that's
// repeated means its first pass, and a time that's skipped means the moment of the jump.
pub fn Zone.first_reaching(self, wall: Int) -> Int {
  claim result + @offset_at(result) >= wall
  claim every earlier in wall - minutes_per_day..result { earlier + @offset_at(earlier) < wall }
  claim result > wall - minutes_per_day

  // No offset is as much as a day, so the clocks can't have got there before this.
  var instant = wall - minutes_per_day
  while @wall_at(instant) < wall {
    // Each step stops at the next change, so it can't pass the first instant that would do.
    invariant every earlier in wall - minutes_per_day..instant {
      earlier + @offset_at(earlier) < wall
    }

    unless_changed = wall - @offset_at(instant)
    next_change = @changes.filter(change => change.at > instant).min_by(change => change.at)
    instant = min(unless_changed, next_change?.at else unless_changed)
  }

  instant
}

// The stated year on the home clock, which is the instants from `start` up to `start + size`.
pub data Year { number: YearNumber, home: Zone, start: Int, size: Size }

pub fn Year.new(number: YearNumber, home: Zone) -> Year {
  start = home.first_reaching(midnight(Date { year: number, month: 1, day: 1 }))
  end = home.first_reaching(midnight(Date { year: number + 1, month: 1, day: 1 }))
  Year { number, home, start, size: end - start }
}

pub fn Year.has(self, instant: Int) -> Bool { @start <= instant < @start + @size }

pub fn Year.changes_in(self, zone: Zone) -> List<Change> {
  zone.changes.filter(change => @has(change.at))
}

// Returns the wall time at which a date begins.
pub fn midnight(date: Date) -> Int { date.day_number() * minutes_per_day }

pub fn date_of(wall: Int) -> Date { Date.from_day_number(wall.floor_div(minutes_per_day)) }

pub fn time_of(wall: Int) -> TimeOfDay { wall.floor_mod(minutes_per_day) }

pub fn time_text(wall: Int) -> Text {
  "{(time_of(wall) / 60).zero_pad(2)}:{(time_of(wall) % 60).zero_pad(2)}"
}

pub fn wall_text(wall: Int) -> Text { "{date_of(wall)} {time_text(wall)}" }
