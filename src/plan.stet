// All that the author has asked for: the year, her holidays, her servers and their jobs.
import time { Date }
import ./clock { Year, YearNumber, Zone }
import ./days { Workdays }
import ./exceptions
import ./holidays { Holiday }
import ./moves { Move, longest_move }
import ./outline { Entry, Source }
import ./schedule { Runs, Schedule }
import ./sentence { OfficeHours }
import ./timeline { Timer }
import ./waits
import ./words { Mistake }
import ./zone_table

// The most lines that one job may have in a server's table.
pub type Limit = Int where it >= 1

// No server waits more minutes than this after a job's first.
const longest_wait = 180

pub data Server { name: Text, zone_name: Text, zone: Zone, timer: Timer }

// An exception that leaves out nothing, with its line's place and the author's words for it.
pub data IdleException { place: Text, text: Text }

pub data Job {
  name: Text,
  place: Text,
  sentences: List<Text>,
  runs: Runs,  // on its first server
  servers: List<Text>,
  command: Text,
  limit: Limit,
  stagger: Size = 0,          // how many minutes each server waits after the one before
  late_runs: List<Int> = [],  // last year's, for which a server is still waiting at New Year
  moves: List<Move> = [],     // from or to a date in the year
  idle_exceptions: List<IdleException> = [],
}

pub fn Job.wait_on(self, server: Str) -> Size {
  @stagger * (@servers.find_where(name => name == server) else panic("it's one of the job's"))
}

pub fn Job.runs_on(self, server: Str, year: Year) -> Runs {
  wait = @wait_on(server)
  if wait == 0 { @runs } else { waits.delayed(@runs, @late_runs, wait, year) }
}

pub data Plan {
  year: Year,
  home_name: Text,
  servers: List<Server>,
  jobs: List<Job>,
  holidays: List<Holiday> = [],
  idle_office_exceptions: List<IdleException> = [],
}

pub fn read(sources: [Source]) -> Plan {
  // One sentence that isn't understood is enough to refuse the plan.
  claim if succeeds {
    sentence.parse never failed and sentence.parse_holiday never failed
  }

  claim if succeeds { result.year.is_whole() }

  entries = outline.read(sources)
  outline.allow_only(entries, [
    "year", "home", "limit", "office", "holiday", "zone", "server", "job",
  ])
  zones = read_zones(entries)

  year_entry = required(entries, "year", "2027")
  number = YearNumber.of(year_entry.value.parse_digits(10) else 0)
    else fail year_entry.mistake("expected a year from 1970 to 9998")

  limit = read_limit(required(entries, "limit", "6"))
  home = required(entries, "home", "New_York")
  year = Year(number, find_zone(zones, home, number))
  all_holidays = named(entries, "holiday").map(entry => read_holiday(entry))
  office_entry = outline.setting(entries, "office")
  office = read_office_hours(office_entry)
  workdays = holidays.workdays(office.days, all_holidays, number)
  idle_office_exceptions = if office_entry is some(entry) {
    idle_on_line(entry, office.every_minute(), year, workdays)
  } else {
    []
  }

  servers = named(entries, "server").map(entry => read_server(entry, zones, year))
  jobs = named(entries, "job").map(entry => read_job(entry, year, office, workdays, servers, limit))
  Plan {
    year,
    home_name: home.value,
    servers,
    jobs,
    holidays: all_holidays,
    idle_office_exceptions,
  }
}

fn required(entries: [Entry], key: Str, example: Str) -> Entry {
  outline.setting(entries, key)
    else fail Mistake { message: "the plan needs a line such as \"{key} {example}\"" }
}

fn read_limit(entry: Entry) -> Limit {
  Limit.of(entry.value.parse_digits(10) else 0)
    else fail entry.mistake("expected a number of lines, which is at least 1")
}

// Names that differ only in case are taken for the same, since a server's is also a file's.
fn named(entries: [Entry], key: Str) -> List<Entry> {
  found = outline.all(entries, key)
  var places = Map<Text, Text>()
  for entry in found {
    if places.get(entry.value.lower_ascii()) is some(place) {
      fail entry.mistake("{key} {entry.value} is already given at {place}")
    }

    places[entry.value.lower_ascii()] = entry.place
  }

  found
}

fn read_zones(entries: [Entry]) -> Map<Text, Zone> {
  var zones = Map<Text, Zone>()
  zones["UTC"] = Zone { first_offset: 0 }
  for entry in named(entries, "zone") { zones[entry.value] = zone_table.read(entry) }

  zones
}

fn find_zone(zones: Map<Text, Zone>, entry: Entry, year: YearNumber) -> Zone {
  zone = zones.get(entry.value) else fail entry.mistake("there's no table for zone {entry.value}")

  // Another year's table would otherwise pass for a zone whose clocks never change.
  if not zone.changes.is_empty() and Year(year, zone).changes_in(zone).is_empty() {
    fail entry.mistake(
      "the table for {entry.value} has no change in {year}, so add them, or give just an offset"
    )
  }

  zone
}

fn read_holiday(entry: Entry) -> Holiday {
  outline.allow_only(entry.details, ["when"])
  observances = when_lines(entry).map(when => {
    sentence.parse_holiday(when.value) catch Mistake(mistake) { fail when.mistake(mistake.message) }
  })

  Holiday { name: entry.value, place: entry.place, observances }
}

fn when_lines(entry: Entry) -> List<Entry> {
  whens = outline.all(entry.details, "when")
  if whens.is_empty() {
    fail entry.mistake("{entry.key} {entry.value} needs an indented \"when\" line")
  }

  whens
}

fn read_office_hours(line: Entry?) -> OfficeHours {
  entry = line else return OfficeHours {}
  hours = entry.value.strip_prefix("hours") else fail entry.mistake("expected \"office hours\"")
  sentence.parse_office_hours(hours.trim()) catch Mistake(mistake) {
    fail entry.mistake(mistake.message)
  }
}

fn idle_on_line(
  line: Entry,
  meaning: Schedule,
  year: Year,
  workdays: Workdays,
  wait: Size = 0,
) -> List<IdleException> {
  exceptions.idle_in(meaning, year, workdays, wait)
    .map(exception => IdleException { place: line.place, text: exception.text })
}

const server_name_bytes =
  ascii_set_where(c => c.is_letter() or c.is_digit() or c is '-' | '_' | '.')

fn read_server(entry: Entry, zones: Map<Text, Zone>, year: Year) -> Server {
  outline.allow_only(entry.details, ["zone", "timer"])
  if entry.value.skip(0, server_name_bytes) < entry.value.size or entry.value.starts_with(".") {
    fail entry.mistake(
      "a server's name can have only letters, digits, - and _, and dots after those"
    )
  }

  zone_entry = entry.detail("zone")
  zone = find_zone(zones, zone_entry, year.number)
  jumps = year.changes_in(zone).map(change => change.offset - zone.offset_at(change.at - 1))
  Server { name: entry.value, zone_name: zone_entry.value, zone, timer: read_timer(entry, jumps) }
}

fn read_timer(server: Entry, jumps: [Int]) -> Timer {
  choices = "\"timer vixie\" if it makes up skipped times and passes over repeated ones, as most "
    + "Linux servers do, or \"timer literal\" if it just follows the clock"
  entry = outline.setting(server.details, "timer") else {
    if jumps.is_empty() { return :literal }  // The two kinds act alike.

    fail server.mistake("{server.value}'s clocks change, so add {choices}")
  }

  timer = Timer.from_name(entry.value) else fail entry.mistake("expected {choices}")
  if not jumps.all(jump => timer.can_predict(jump)) {
    fail entry.mistake("a Vixie timer can be predicted only for changes of 5 to 179 minutes")
  }

  timer
}

fn read_job(
  entry: Entry,
  year: Year,
  office: OfficeHours,
  workdays: Workdays,
  servers: [Server],
  usual_limit: Limit,
) -> Job {
  // The job runs when its own sentences say, all of them.
  claim if succeeds {
    result.sentences == outline.all(entry.details, "when").map(when => when.value)
      and schedule.are_meant(
        result.runs,
        result.sentences.map(when => sentence.parse(when, office)),
        year,
        workdays,
      )
  }

  claim if succeeds {
    moves.are_moves(
      result.moves,
      result.sentences.map(when => sentence.parse(when, office)),
      year,
      workdays,
    )
  }

  // It has all that `each_server_waits_its_turn` needs.
  claim if succeeds {
    result.servers.all_distinct(name => name)
      and result.last_wait() <= 180
      and waits.are_late(
        result.late_runs,
        result.sentences.map(when => sentence.parse(when, office)),
        year,
        workdays,
        result.last_wait(),
      )
  }

  // None of the year's due dates is lost for want of a working day.
  claim if succeeds {
    every when in result.sentences {
      every due: Date {
        if due.year == year.number {
          not moves.strands(sentence.parse(when, office), due, workdays)
        }
      }
    }
  }

  outline.allow_only(entry.details, ["when", "on", "run", "limit", "stagger"])
  whens = when_lines(entry)
  schedules = whens.map(when => {
    sentence.parse(when.value, office) catch Mistake(mistake) { fail when.mistake(mistake.message) }
  })

  check_moves(entry, whens, schedules, year, workdays)
  names = read_server_names(entry.detail("on"), servers)
  stagger = read_stagger(outline.setting(entry.details, "stagger"), names)
  last_wait = stagger * (names.size - 1)
  var idle_exceptions = List<IdleException>()
  for at, when in whens {
    idle_exceptions.extend(idle_on_line(when, schedules[at], year, workdays, last_wait))
  }

  Job {
    name: entry.value,
    place: entry.place,
    sentences: whens.map(when => when.value),
    runs: schedule.expand(schedules, year, workdays),
    servers: names,
    command: read_command(entry.detail("run")),
    limit: if outline.setting(entry.details, "limit") is some(own) {
      read_limit(own)
    } else {
      usual_limit
    },
    stagger,
    late_runs: waits.late_runs(schedules, year, workdays, last_wait),
    moves: moves.in_year(schedules, year, workdays),
    idle_exceptions,
  }
}

// Refuses a job for the earliest date that any of its sentences can't move.
fn check_moves(job: Entry, whens: [Entry], schedules: [Schedule], year: Year, workdays: Workdays) {
  claim succeeds == every meaning in schedules {
    every due: Date {
      if due.year == year.number { not moves.strands(meaning, due, workdays) }
    }
  }

  var stranded = List<(Date, Size)>()
  for at, meaning in schedules {
    stranded.extend(moves.stranded_dates(meaning, year, workdays).map(due => (due, at)))
  }

  (due, at) = stranded.min() else return
  fail whens[at].mistake(
    "job {job.value} is due on {due}, and would have to move over {longest_move} days to a working day"
  )
}

fn read_server_names(entry: Entry, servers: [Server]) -> List<Text> {
  claim if succeeds { result.all_distinct(name => name) }

  var names = List<Text>()
  for part in entry.value.split(',') {
    name = part.trim()
    if not servers.any(server => server.name == name) {
      fail entry.mistake("there's no server \"{name}\"")
    }

    names.push_unique(name)
  }

  names
}

// Returns 0 if nobody waits.
fn read_stagger(line: Entry?, servers: [Text]) -> Size {
  claim if succeeds { result * (servers.size - 1) <= 180 }

  entry = line else return 0
  number = match entry.value.words().list() {
    [digits, "minute" | "minutes"] => digits.parse_digits(10)
    else => none
  }

  if number is not some(minutes) or minutes < 1 or minutes > longest_wait {
    fail entry.mistake("expected a whole number from 1 to {longest_wait}, and then \"minutes\"")
  }

  last = servers.size - 1
  if last * minutes > longest_wait {
    fail entry.mistake(
      "{servers[last]} would wait {last * minutes} minutes, and the most is {longest_wait}"
    )
  }

  if last == 0 { 0 } else { minutes }
}

fn read_command(entry: Entry) -> Text {
  if entry.value.contains(`\\`) {
    fail entry.mistake(
      "some timers may turn two backslashes into one, so put this command in a script"
    )
  }

  // A table has no way to write a backslash that's followed by %.
  if entry.value.contains(`\%`) {
    fail entry.mistake("write % with no backslash before it, since the table adds one")
  }

  entry.value
}

// Each server waits one stagger more than the one before it, and starts the job just that long
// after each minute that's meant. Its zone plays no part.
pub proof fn each_server_waits_its_turn(
  job: Job,
  at: Size,
  schedules: [Schedule],
  year: Year,
  workdays: Workdays,
) {
  require at < job.servers.size, job.servers.all_distinct(name => name)
  require schedule.are_meant(job.runs, schedules, year, workdays)
  require waits.are_late(job.late_runs, schedules, year, workdays, job.last_wait())

  claim if job.wait_on(job.servers[at]) returns wait { wait == at * job.stagger <= job.last_wait() }
  claim if job.runs_on(job.servers[at], year) returns runs {
    waits.are_delayed(runs, schedules, year, workdays, at * job.stagger)
  }
}

spec fn Job.last_wait(self) -> Int { @stagger * (@servers.size - 1) }
