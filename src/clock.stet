// Time zones, given as tables of clock changes.
//
// All times are whole minutes. An *instant* counts real minutes since 1970 began in UTC. A *wall
// time* is what a zone's clocks show, counted in the same way, so it's an instant plus an offset.
import time { Date }

pub const minutes_per_day = 1440

// Minutes ahead of UTC.
pub type Offset = Int where -minutes_per_day < it < minutes_per_day
pub type TimeOfDay = Int where 0 <= it < minutes_per_day

// Servers' clocks begin in 1970, and a year's last runs may fall in the next, which needs a date.
pub type YearNumber = Int where 1970 <= it <= 9998

// From the instant `at`, the clocks are `offset` ahead of UTC.
pub data Change { at: Int, offset: Offset }

pub data Zone { first_offset: Offset, changes: List<Change> = [] }
  where every later in 1..changes.size { changes[later - 1].at < changes[later].at }

pub fn Zone.offset_at(self, instant: Int) -> Offset {
  claim result == @offset_then(instant)

  @changes.last_where(change => change.at <= instant)?.offset else @first_offset
}

pub fn Zone.wall_at(self, instant: Int) -> Int { instant + @offset_at(instant) }

// Returns the first instant at which the clocks show `wall` or anything later. So a time that's
// repeated means its first pass, and a time that's skipped means the moment of the jump.
pub fn Zone.first_reaching(self, wall: Int) -> Int {
  claim result + @offset_at(result) >= wall
  claim every earlier in wall - minutes_per_day..result { earlier + @offset_at(earlier) < wall }
  claim result > wall - minutes_per_day
  claim result == @reaches(wall)

  // No offset is as much as a day, so the clocks can't have got there before this.
  var instant = wall - minutes_per_day
  while @wall_at(instant) < wall {
    // Each step stops at the next change, so it can't pass the first instant that would do.
    invariant every earlier in wall - minutes_per_day..instant {
      earlier + @offset_at(earlier) < wall
    }

    unless_changed = wall - @offset_at(instant)
    next_change = @changes.filter(change => change.at > instant).min_by(change => change.at)
    instant = min(unless_changed, next_change?.at else unless_changed)
  }

  instant
}

// The stated year on the home clock, which is the instants from `start` up to `start + size`.
pub data Year { number: YearNumber, home: Zone, start: Int, size: Size }

pub fn Year.new(number: YearNumber, home: Zone) -> Year {
  claim result.number == number and result.home == home and result.is_whole()

  start = home.first_reaching(midnight(Date { year: number, month: 1, day: 1 }))
  end = home.first_reaching(midnight(Date { year: number + 1, month: 1, day: 1 }))
  Year { number, home, start, size: end - start }
}

// Returns none for 1970, since there can be no tables for the year before it.
pub fn Year.previous(self) -> Year? {
  claim every other: Year { (result == other) == other.precedes(self) }

  Year(try YearNumber.of(@number - 1), @home)
}

pub fn Year.has(self, instant: Int) -> Bool { @start <= instant < @start + @size }

pub fn Year.changes_in(self, zone: Zone) -> List<Change> {
  zone.changes.filter(change => @has(change.at))
}

// Returns the wall time at which a date begins.
pub fn midnight(date: Date) -> Int { date.day_number() * minutes_per_day }

pub fn date_of(wall: Int) -> Date { Date.from_day_number(wall.floor_div(minutes_per_day)) }

pub fn time_of(wall: Int) -> TimeOfDay { wall.floor_mod(minutes_per_day) }

pub fn time_text(wall: Int) -> Text {
  "{(time_of(wall) / 60).zero_pad(2)}:{(time_of(wall) % 60).zero_pad(2)}"
}

pub fn wall_text(wall: Int) -> Text { "{date_of(wall)} {time_text(wall)}" }

// The rest says what clocks do, for claims.

// The offset that the latest change so far has left.
pub spec fn Zone.offset_then(self, instant: Int) -> Int {
  claim -minutes_per_day < result < minutes_per_day

  @changes.last_where(change => change.at <= instant)?.offset else @first_offset
}

pub spec fn Zone.shows(self, instant: Int) -> Int { instant + @offset_then(instant) }

// When someone who watched the clocks would first see `wall`, or a later time.
pub spec fn Zone.reaches(self, wall: Int) -> Int {
  opaque

  claim wall - minutes_per_day < result < wall + minutes_per_day and @shows(result) >= wall
  claim every earlier in wall - minutes_per_day..result { @shows(earlier) < wall }

  @watched_from(wall - minutes_per_day, wall)
}

spec fn Zone.watched_from(self, instant: Int, wall: Int) -> Int {
  claim instant <= result <= max(instant, wall + minutes_per_day - 1) and @shows(result) >= wall
  claim every earlier in instant..result { @shows(earlier) < wall }
  decreases wall + minutes_per_day - instant

  if @shows(instant) >= wall { instant } else { @watched_from(instant + 1, wall) }
}

// The clocks never reach a later time first, and if they jump past two times, they reach both then.
pub proof fn times_are_reached_in_order(zone: Zone, wall: Int, later: Int) {
  require wall <= later

  claim zone.reaches(wall) <= zone.reaches(later)
  claim if zone.shows(zone.reaches(wall)) >= later { zone.reaches(wall) == zone.reaches(later) }
}

pub spec fn new_year(number: Int) -> Date {
  require 1970 <= number <= 9999

  Date { year: number, month: 1, day: 1 }
}

// It runs from New Year to New Year on the home clock.
pub spec fn Year.is_whole(self) -> Bool {
  @start == @home.reaches(new_year(@number).day_number() * minutes_per_day)
    and @start + @size == @home.reaches(new_year(@number + 1).day_number() * minutes_per_day)
}

pub spec fn Year.precedes(self, next: Year) -> Bool {
  @number + 1 == next.number and @home == next.home and @is_whole()
}
