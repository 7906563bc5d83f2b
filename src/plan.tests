import ./samples { Place, refusal, small_plan, sources, staggered }

// Reads the small plan with one piece of it replaced.
fn changed(piece: Str, replacement: Str) -> Plan {
  read(sources(small_plan.replace(piece, replacement)))
}

test "a plan may be spread over files" {
  plan = read(sources(small_plan))
  expect plan.year == Place.new_york.year() and plan.jobs[0].limit == 12
  expect plan.servers.map(server => server.zone) == [Place.utc.zone()]
  expect plan.jobs.map(job => (job.command, job.runs.count())) == [("make-report # monthly", 12)]
}

test "a job runs at the times of all its sentences" {
  text = "{small_plan}\n  when hourly during office hours\noffice hours 9am to 11am on July 1"
  expect read(sources(text)).jobs[0].runs.count() == 14
}

test "mistakes in the settings" {
  expect refusal(() => changed("year 2027", "")) == "the plan needs a line such as \"year 2027\""
  expect refusal(() => changed("2027", each("27", "9999", "next")))
    == "plan:1: expected a year from 1970 to 9998"
  expect refusal(() => changed("limit 12", "limit 0"))
    == "plan:3: expected a number of lines, which is at least 1"
  expect refusal(() => changed("New_York", "Paris")) == "plan:2: there's no table for zone Paris"
  expect refusal(() => changed("year", " year"))
    == "plan:1: this line is indented, but belongs to nothing"
  expect refusal(() => changed("limit", " limit")).starts_with("the plan needs")
  expect refusal(() => changed("limit 12", "limit 6\n zone UTC"))
    == "plan:4: expected nothing indented here, but found \"zone\""
}

test "another year's table of clock changes is refused" {
  year = each("2026", "2028")
  expect refusal(() => changed("2027", year))
    .starts_with("plan:2: the table for New_York has no change in {year}")

  stale = "zone Old\n timer vixie\nzone Old\n offset +00:00\n change {year}-03-29 01:00 to +01:00"
  expect refusal(() => changed("zone UTC", stale))
    .starts_with("plan:5: the table for Old has no change in 2027")
}

test "a misspelled key is refused, and not passed over" {
  expect refusal(() => changed("limit 12", "limit 12\nofice hours 8am to 4pm"))
    .starts_with("plan:4: expected year or")
  expect refusal(() => changed("zone UTC", "zone UTC\n timr vixie"))
    .starts_with("plan:6: expected zone or timer")
  expect refusal(() => changed("on cloud", "on cloud\n wehn daily"))
    .starts_with("plan:9: expected when or on")
}

test "office hours that aren't understood are refused" {
  expect refusal(() => changed("limit 12", "limit 12\noffice 8am to 4pm"))
    == "plan:4: expected \"office hours\""
  expect refusal(() => changed("limit 12", "limit 12\noffice hours 8am to 4pm sharp"))
    == "plan:4: expected days or times, but found \"sharp\""
}

test "a job or a zone can't be given twice, and a server that's named twice counts once" {
  expect refusal(
    () => changed("job report", "job Report\n when daily\n on cloud\n run other\njob report")
  ) == "plan:10: job report is already given at plan:6"
  expect refusal(() => changed("limit 12", "limit 12\nzone LONDON\n offset +01:00"))
    == "zones:5: zone London is already given at plan:4"
  expect changed("on cloud", "on cloud, cloud").jobs[0].servers == ["cloud"]
}

test "mistakes in servers and jobs" {
  expect refusal(
    () => changed("server cloud", each("server ../cloud", "server ..", "server my cloud"))
  ).starts_with("plan:4: a server's name")
  expect refusal(() => changed("job ", "server Cloud\n zone UTC\njob "))
    == "plan:6: server Cloud is already given at plan:4"
  expect refusal(() => changed("on cloud", "on cloud, attic"))
    == "plan:8: there's no server \"attic\""
  expect refusal(() => changed("make-report", `date +\%F`))
    .starts_with("plan:9: write % with no backslash")
  expect refusal(() => changed("when", "#")) == "plan:6: job report needs an indented \"when\" line"
  expect refusal(() => changed("5pm", "teatime"))
    == "plan:7: expected a time such as 17:30 or 5:30pm, but found \"teatime\""
}

test "jobs aren't lost in a comment when lines end in a lone carriage return" {
  more = "# More\rjob late\r when daily\r on cloud\r run late"
  expect refusal(() => changed("limit 12", "limit 12\n{more}"))
    == "plan:4: this line has a control character"
}

// Some editor shows each of these as the end of a line.
test "whatever ends a comment, the line after it is read or the plan is refused" {
  ending = each("\n", "\r\n", "\r", "\u{b}", "\u{c}", "\u{85}", "\u{2028}", "\u{2029}")
  text = "{small_plan}\n{each("", "  ")}# And at Christmas{ending}  when on December 24"
  found = read(sources(text)) catch Mistake(_) { return }
  expect found.jobs[0].runs.count() == 13
}

test "a damaged plan is read or refused" (position: u16, new_byte: u8?) {
  var bytes = copy small_plan.bytes
  index = Int(position) % bytes.size
  if new_byte is some(byte) { bytes[index] = byte } else { bytes.truncate(index) }

  _ = read(sources(bytes.utf8_lossy())) catch Mistake(_) { return }
}

test "a server whose clocks change has to say what its timer does" {
  expect refusal(() => changed("zone UTC", "zone London"))
    .starts_with("plan:4: cloud's clocks change, so add")
  expect refusal(() => changed("zone UTC", "zone London\n timer {each("vixie", "literal")}"))
    == "accepted"
  expect refusal(() => changed("zone UTC", "zone UTC\n timer cron")).starts_with("plan:6: expected")

  leap = "zone Leap\n timer vixie\nzone Leap\n offset +08:00\n change 2027-05-01 00:00 to +11:00"
  expect refusal(() => changed("zone UTC", leap))
    .starts_with("plan:6: a Vixie timer can be predicted only")
}

test "a Vixie server's clocks may go either way by 5 to 179 minutes" {
  (offset, is_accepted) = each(("00:04", false), ("00:05", true), ("02:59", true), ("03:00", false))
  odd = "zone Odd\n timer vixie\nzone Odd\n offset +00:00\n change 2027-05-01 00:00 to {each("+", "-")}{offset}"
  expect refusal(() => changed("zone UTC", odd))
    == if is_accepted {
      "accepted"
    } else {
      "plan:6: a Vixie timer can be predicted only for changes of 5 to 179 minutes"
    }
}

test "the last server may wait up to 180 minutes, and one that's named twice counts once" {
  (on, stagger, minutes) = each(
    ("cloud, attic", "1 minute", 1),
    ("cloud, attic", "1 minutes", 1),
    ("cloud, attic", "20 \t minute", 20),
    ("cloud, attic, cloud, attic", "180 minutes", 180),
    ("cloud, attic, shed", "90 minutes", 90),
    ("cloud, cloud", "180 minutes", 0),
  )
  expect read(sources(staggered(on, stagger))).jobs[0].stagger == minutes
  expect read(sources(staggered("shed, cloud, attic", "91 minutes"))) fails Mistake {
    message: "plan:9: attic would wait 182 minutes, and the most is 180",
  }
}

test "a stagger is 1 to 180 whole minutes, even with one server" {
  stagger = each(
    "0 minutes",
    "181 minutes",
    "99999999999999999999 minutes",
    "-5 minutes",
    "+5 minutes",
    "1.5 minutes",
    "ten minutes",
    "20",
    "minutes",
    "20minutes",
    "20 mins",
    "20 Minutes",
    "1 hour",
    "20 minutes each",
  )
  expect read(sources(staggered(each("cloud", "cloud, attic"), stagger))) fails Mistake {
    message: "plan:9: expected a whole number from 1 to 180, and then \"minutes\"",
  }
}

test "a stagger line can't be empty, or given twice" {
  (stagger, message) = each(
    ("", "plan:9: expected something after \"stagger\""),
    ("5 minutes\n stagger 5 minutes", "plan:10: \"stagger\" is already given at plan:9"),
  )
  expect read(sources(staggered("cloud, attic", stagger))) fails Mistake { message }
}
