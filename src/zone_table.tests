import ./samples { Place, refusal }

fn zone(details: Str) -> Zone {
  read(outline.read([outline.Source { name: "zones", text: "zone Here\n{details}" }])[0])
}

test "a change is given on the clock that it ends" {
  table = " offset -05:00\r\n\n# Spring\n change 2027-03-14 02:00 to -04:00\n\tchange 2027-11-07 2am to -5:00"
  expect zone(table) == Place.new_york.zone()
  expect zone(" offset +05:30") == Place.kolkata.zone()
}

test "a mistake is named with its line" {
  expect refusal(() => zone("")) == "zones:1: zone Here needs an indented \"offset\" line"
  expect refusal(() => zone(" offset {each("5", "05:00", "+24:00", "+5pm")}"))
    == "zones:2: expected an offset such as -05:00"
  expect refusal(() => zone(" offset")) == "zones:2: expected something after \"offset\""
  expect refusal(() => zone(" ofset +1:00"))
    == "zones:2: expected offset or change here, but found \"ofset\""
  expect refusal(() => zone(" offset +1:00\n offset +1:00"))
    == "zones:3: \"offset\" is already given at zones:2"
  expect refusal(() => zone(" offset\u{1b} +1:00")) == "zones:2: this line has a control character"
  expect refusal(() => zone(" offset +1:00\n change 2027-02-30 02:00 to +2:00"))
    .starts_with("zones:3: expected a change")
  expect refusal(() => zone(" offset +1:00\n change 2027-03-28 02:00 to +1:00"))
    == "zones:3: the clocks already have this offset"
  expect refusal(
    () => zone(
      " offset +1:00\n change 2027-03-28 02:00 to +2:00\n change 2027-03-28 03:00 to +1:00"
    )
  ) == "zones:4: this change isn't later than the one above it"
}
