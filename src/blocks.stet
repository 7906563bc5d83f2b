// Gathers a grid's runs into blocks. A block is some minutes of some hours on any set of days, so
// it's a timer line but for the fields that say which days.
import bitset { BitSet }
import time
import ./cron { DateFields, Fields, star_if_full }
import ./grid { Row }
import ./mask { Mask }

// `rows` are positions in the grid.
pub data Block { minutes: Mask = Mask {}, hours: Mask = Mask {}, rows: BitSet = BitSet() }

type Axis = minutes | hours | rows

// Returns several ways to divide the runs, since no one order of merging suits every job. In each,
// a run is in just one block, and no block has a quiet minute.
pub fn divisions(rows: [Row]) -> List<List<Block>> {
  filled = with_free_minutes_filled(rows)
  var found = List<List<Block>>()
  for first in Axis.all {
    strips = strips_along(first, filled)
    others = Axis.all.filter(axis => axis != first)
    for order in [others, others.reversed()] {
      found.push(merge_along(order[1], merge_along(order[0], strips)))
    }
  }

  found
}

// Makes a block of the runs that differ only along one axis.
fn strips_along(axis: Axis, rows: [Row]) -> List<Block> {
  var strips = Map<(Int, Int), Block>()
  for at, row in rows {
    for hour in 0..24 {
      if row.runs[hour].is_empty() { continue }

      for minute in row.runs[hour].list() {
        key: (Int, Int) = match axis {
          :minutes => (hour, at)
          :hours => (minute, at)
          :rows => (minute, hour)
        }

        edit strip = strips.get_or_insert(key, Block {})
        strip.minutes.add(minute)
        strip.hours.add(hour)
        strip.rows.add(at)
      }
    }
  }

  strips.values()
}

fn merge_along(axis: Axis, blocks: [Block]) -> List<Block> {
  var merged = Map<List<u64>, Block>()
  for block in blocks {
    var key = List<u64>()
    if axis != :minutes { key.push(block.minutes.bits) }
    if axis != :hours { key.push(block.hours.bits) }
    if axis != :rows { key.extend(block.rows.key()) }

    merged.get_or_insert(key, Block {}).widen(block)
  }

  merged.values()
}

fn Block.widen(edit self, other: Block) {
  @minutes = @minutes.union(other.minutes)
  @hours = @hours.union(other.hours)
  @rows.add_all(other.rows)
}

// The year's first and last days are cut short on a server's clock, and would seem to need blocks
// of their own. But free minutes may be matched or not, so such a day can be treated as a whole one
// that it agrees with. The nearest on the same weekday is the likeliest to share its lines.
fn with_free_minutes_filled(rows: [Row]) -> List<Row> {
  whole = rows.filter(row => row.is_whole())
  rows.map(row => {
    if row.is_whole() or row.runs.all(minutes => minutes.is_empty()) { return row }

    twin = whole.filter(other => row.agrees_with(other)).min_by(other => {
      (other.weekday != row.weekday, time.days_between(other.date, row.date).abs())
    })

    Row { ..row, runs: twin?.runs else row.runs }
  })
}

pub fn Block.meets_quiet(self, row: Row) -> Bool {
  any hour in 0..24 { @hours.has(hour) and row.quiet[hour].meets(@minutes) }
}

// The days that a block's lines must match, and those that they mustn't. On any other day, the
// block's times are all free.
pub data Split { wanted: List<read Row> = [], unwanted: List<read Row> = [] }

pub fn Block.split(self, rows: [Row]) -> Split {
  var split = Split {}
  hours = @hours.list()
  for at, row in rows {
    if @meets_quiet(row) {
      split.unwanted.push(row)
    } else if hours.any(hour => row.runs[hour].meets(@minutes)) {
      // If the runs are another block's, matching them would start the job twice.
      if @rows.has(at) { split.wanted.push(row) } else { split.unwanted.push(row) }
    }
  }

  split
}

pub fn Block.fields(self, dates: DateFields) -> Fields {
  Fields { minutes: star_if_full(@minutes, 60), hours: star_if_full(@hours, 24), dates }
}

// Cuts a block in two by its hours, or else its minutes. Returns none for a single time of day.
pub fn Block.halves(self) -> List<Block>? {
  if @hours.count() > 1 { return @hours.halves().map(hours => Block { ..self, hours }) }
  if @minutes.count() > 1 {
    return @minutes.halves().map(minutes => Block { ..self, minutes })
  }

  none
}
