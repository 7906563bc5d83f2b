// The year as a server's timer sees it, one real minute at a time.
import time { Date }
import ./clock { Offset, Year, Zone }

// What a clock shows. Sunday is weekday 0.
pub data Reading {
  date: Date,
  weekday: WeekdayNumber,
  hour: time.Hour,
  minute: time.MinuteOrSecond,
}

pub type WeekdayNumber = Int where 0 <= it <= 6

pub data Tick { shown: Reading, offset: Offset }

// Returns a tick for each minute of the year, so a job's runs are positions in this list.
pub fn ticks(year: Year, zone: Zone) -> List<Tick> {
  claim result.size == year.size

  List.filled_by(year.size, at => {
    instant = year.start + at
    Tick { shown: reading(zone.wall_at(instant)), offset: zone.offset_at(instant) }
  })
}

fn reading(wall: Int) -> Reading {
  date = clock.date_of(wall)
  time_of_day = clock.time_of(wall)
  Reading { date, weekday: date.weekday() % 7, hour: time_of_day / 60, minute: time_of_day % 60 }
}
