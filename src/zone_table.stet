// Reads a table of clock changes:
//
//     zone New_York
//       offset -05:00
//       change 2027-03-14 02:00 to -04:00
import time { Date }
import ./clock { Change, Offset, Zone }
import ./outline { Entry }
import ./words

pub fn read(entry: Entry) -> Zone {
  outline.allow_only(entry.details, ["offset", "change"])
  first = entry.detail("offset")
  first_offset =
    parse_offset(first.value) else fail first.mistake("expected an offset such as -05:00")

  var changes = List<Change>()
  for line in outline.all(entry.details, "change") {
    (wall, offset) = parse_change(line.value)
      else fail line.mistake("expected a change such as 2027-03-14 02:00 to -04:00")

    offset_before = changes.last()?.offset else first_offset
    if offset == offset_before { fail line.mistake("the clocks already have this offset") }

    change = Change { at: wall - offset_before, offset }
    if changes.last() is some(previous) and previous.at >= change.at {
      fail line.mistake("this change isn't later than the one above it")
    }

    changes.push(change)
  }

  Zone { first_offset, changes }
}

// The time is the one that the clocks were about to show.
fn parse_change(text: Str) -> (Int, Offset)? {
  [date, time_of_day, "to", offset] = text.words().list() else return none
  wall = clock.midnight(try Date.parse(date)) + try words.parse_time(time_of_day)
  (wall, try parse_offset(offset))
}

fn parse_offset(text: Str) -> Offset? {
  digits = try (text.strip_prefix("+") else text.strip_prefix("-"))
  if digits.ends_with("m") { return none }

  minutes = try words.parse_time(digits)
  if text.starts_with("-") { -minutes } else { minutes }
}
