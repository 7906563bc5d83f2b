import ./samples { Place }
import ./sentence

fn idle(when: Str, year: Year = Place.new_york.year()) -> List<Text> {
  idle_in(sentence.parse(when), year).map(exception => exception.text)
}

test "an exception that only makes an interval start again each day leaves out nothing" {
  expect idle("every 50 minutes except 2026-11-26 and 2027-11-25") == ["2026-11-26"]
}

test "an exception leaves out nothing if another day gives the same run" {
  jump = clock.Change { at: samples.at("2027-12-30 10:00"), offset: 14 * 60 }

  // It skips December 30.
  samoa = Year(2027, clock.Zone { first_offset: -10 * 60, changes: [jump] })
  expect idle("at midnight except December 29 and December 30", samoa) == ["December 30"]
}
