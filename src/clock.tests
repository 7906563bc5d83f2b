import ./samples { Place, at }

test "a skipped time means the jump, and a repeated one its first pass" {
  zone = Place.new_york.zone()
  expect zone.first_reaching(at("2027-03-14 01:59")) == at("2027-03-14 06:59")
  expect zone.first_reaching(at("2027-03-14 02:30")) == at("2027-03-14 07:00")
  expect zone.first_reaching(at("2027-03-14 03:01")) == at("2027-03-14 07:01")
  expect zone.first_reaching(at("2027-11-07 01:30")) == at("2027-11-07 05:30")
  expect zone.first_reaching(at("2027-11-07 02:00")) == at("2027-11-07 07:00")
}

test "a change applies from its own minute" {
  zone = Place.london.zone()
  expect wall_text(zone.wall_at(at("2027-10-31 00:59"))) == "2027-10-31 01:59"
  expect wall_text(zone.wall_at(at("2027-10-31 01:00"))) == "2027-10-31 01:00"
}

test "the year runs from New Year to New Year at home" {
  year = Place.kolkata.year()
  expect year.start == at("2026-12-31 18:30") and year.size == 365 * 1440
  expect Year(2028, Place.utc.zone()).size == 366 * 1440
}

test "the first and last years can be made in any zone" {
  year = Year(each(1970, 9998), Zone { first_offset: each(-1439, 1439) })
  expect wall_text(year.home.wall_at(year.start)) == "{year.number}-01-01 00:00"
}
