// On a Vixie timer, only a line with a star fires in the second pass of a repeated hour. This finds
// the blocks for such lines.
import bitset { BitSet }
import ./blocks { Block }
import ./grid { Row }
import ./mask { Mask }
import ./timeline { Reading }

// Which other days share the block of a day whose clocks go back, if it suits them. Too few leave
// a hole in the lines for the other runs, and so do too many. A *clear* weekday is one that the
// block always suits.
type Reach = own_weekday | clear_weekdays | any_day | no_other_day

// Returns several ways to give these runs their stars, or no way if there's none. In each, no two
// blocks share a day, and no block has a quiet minute.
pub fn choices(second_passes: [Reading], rows: [Row]) -> List<List<Block>> {
  var needed = List<Block>()
  for at, row in rows {
    due = second_passes.filter(shown => shown.date == row.date)
    if due.is_empty() { continue }

    block = starred_block(row, due) else return []
    needed.push(Block { ..block, rows: BitSet.of([at]) })
  }

  if needed.is_empty() { [] } else { Reach.all.map(reach => spread(needed, reach, rows)) }
}

// A day's stars are all for its hours or all for its minutes, since the two kinds would overlap.
fn starred_block(row: Row, due: [Reading]) -> Block? {
  all_minutes = Mask.span(0, 59)
  all_hours = Mask.span(0, 23)
  minutes = Mask.of(all_minutes.list().filter(minute => row.quiet.all(off => not off.has(minute))))
  if due.all(shown => minutes.has(shown.minute)) { return Block { minutes, hours: all_hours } }

  hours = Mask.of(all_hours.list().filter(hour => row.quiet[hour].is_empty()))
  if due.all(shown => hours.has(shown.hour)) { return Block { minutes: all_minutes, hours } }

  none
}

fn spread(take blocks: List<Block>, reach: Reach, rows: [Row]) -> List<Block> {
  var taken = BitSet()
  for block in blocks { taken.add_all(block.rows) }

  for edit block in blocks {
    own_weekdays = Mask.of(block.rows.list().map(at => rows[at].weekday))
    mixed_weekdays = Mask.of(rows.filter(row => block.meets_quiet(row)).map(row => row.weekday))
    for at, row in rows {
      is_in_reach = match reach {
        :own_weekday => own_weekdays.has(row.weekday)
        :clear_weekdays => own_weekdays.has(row.weekday) or not mixed_weekdays.has(row.weekday)
        :any_day => true
        :no_other_day => false
      }

      if is_in_reach and not block.meets_quiet(row) and taken.add(at) { block.rows.add(at) }
    }
  }

  blocks
}
