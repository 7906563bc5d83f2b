// Zones and helpers that several modules' tests share. The zones are as they are in 2027.
import time { Date, TimeOfDay }
import ./clock { Change, Zone }
import ./listing
import ./outline
import ./plan { Plan }
import ./schedule
import ./sentence
import ./words { Mistake }

// Returns the message that something is refused with, or else "accepted".
pub fn refusal<T>(read: fn() -> T fails Mistake) -> Text {
  _ = read() catch Mistake(mistake) { return mistake.message }
  "accepted"
}

// Reads "2027-03-14 02:00" as a wall time, or as an instant in UTC.
pub fn at(text: Str) -> Int {
  date = Date.parse(text[..10]) else panic("not a date")
  time_of_day = TimeOfDay.parse(text[11..]) else panic("not a time")
  date.at(time_of_day).seconds() / 60
}

pub type Place = utc | new_york | london | kolkata | lord_howe | santiago | nuuk | troll | volgograd

fn seasons(first_offset: Int, there: Str, other_offset: Int, back: Str) -> Zone {
  Zone {
    first_offset,
    changes: [
      Change { at: at(there), offset: other_offset },
      Change { at: at(back), offset: first_offset },
    ],
  }
}

// Lord Howe's clocks move by half an hour, Troll's by two hours, and Santiago's and Nuuk's at
// midnight. Volgograd's go forward for good, as they did in 2018.
pub fn Place.zone(self) -> Zone {
  match self {
    :utc => Zone { first_offset: 0 }
    :new_york => seasons(-300, "2027-03-14 07:00", -240, "2027-11-07 06:00")
    :london => seasons(0, "2027-03-28 01:00", 60, "2027-10-31 01:00")
    :kolkata => Zone { first_offset: 330 }
    :lord_howe => seasons(660, "2027-04-03 15:00", 630, "2027-10-02 15:30")
    :santiago => seasons(-180, "2027-04-04 03:00", -240, "2027-09-05 04:00")
    :nuuk => seasons(-120, "2027-03-28 01:00", -60, "2027-10-31 01:00")
    :troll => seasons(0, "2027-03-28 01:00", 120, "2027-10-31 01:00")
    :volgograd => Zone {
      first_offset: 180,
      changes: [Change { at: at("2027-10-30 23:00"), offset: 240 }],
    }
  }
}

pub fn Place.year(self) -> clock.Year { clock.Year(2027, @zone()) }

pub const zone_tables = """
  zone New_York
    offset -05:00
    change 2027-03-14 02:00 to -04:00
    change 2027-11-07 02:00 to -05:00
  zone London
    offset +00:00
    change 2027-03-28 01:00 to +01:00
    change 2027-10-31 02:00 to +00:00
  zone Kolkata
    offset +05:30
  zone Sydney
    offset +11:00
    change 2027-04-04 03:00 to +10:00
    change 2027-10-03 02:00 to +11:00
  zone Los_Angeles
    offset -08:00
    change 2027-03-14 02:00 to -07:00
    change 2027-11-07 02:00 to -08:00
  """

pub const small_plan = """
  year 2027
  home New_York
  limit 12
  server cloud
    zone UTC
  job report
    when the last Friday of the month at 5pm
    on cloud
    run make-report # monthly
  """

// Puts the small plan's job on some of three servers. Its "stagger" line is line 9.
pub fn staggered(on: Str, stagger: Str) -> Text {
  small_plan.replace("on cloud", "on {on}\n stagger {stagger}")
    + "\nserver attic\n zone Kolkata\nserver shed\n zone UTC"
}

// A job whose sentence is on its second line, and whose command is on its fourth.
pub fn job_text(when: Str, name: Str = "sync", on: Str = "cloud", run: Str = "go") -> Text {
  "job {name}\n when {when}\n on {on}\n run {run}\n limit 20\n"
}

pub fn sources(plan: Str) -> List<outline.Source> {
  [outline.Source { name: "plan", text: plan }, outline.Source { name: "zones", text: zone_tables }]
}

pub fn runs_of(when: Str, home: Place) -> schedule.Runs {
  schedule.expand(when.split(';').map(part => sentence.parse(part)), home.year())
}

// In 2027 these fall on January 1, May 31, July 4 and 5, November 25, and December 24, 25 and 31.
pub const five_holidays = """
  holiday New Year's Day
    when January 1 observed on the nearest weekday
  holiday Memorial Day
    when the last Monday of May
  holiday Independence Day
    when July 4 observed on the nearest weekday
  holiday Thanksgiving
    when the fourth Thursday of November
  holiday Christmas
    when December 25 observed on the nearest weekday
  """

// Reads a plan that has those holidays. Its first job's sentences begin on line 2.
pub fn with_holidays(when: Str, office: Str = "9:00 to 17:00") -> Plan {
  job = "job sync\n when {when}\n on cloud\n run sync\noffice hours {office}"
  plan.read(sources("{job}\n{five_holidays}\n{small_plan}"))
}

// Lists the dates on which that job runs that begin with `prefix`, and leaves that out.
pub fn run_dates(when: Str, prefix: Str, office: Str = "9:00 to 17:00") -> Text {
  found = with_holidays(when, office)
  dates = listing.of(found.jobs[0].runs, found.year).map(day => "{day.date}")
  dates.filter_map(date => date.strip_prefix(prefix)).join(" ")
}
