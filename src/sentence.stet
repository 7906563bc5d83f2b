// Reads a sentence such as "every 90 minutes during office hours". Its clauses may come in any
// order. A wrong guess would run a job at the wrong time, so whatever is unclear is refused.
import ./clock { TimeOfDay }
import ./day_lists { DayLists, Link }
import ./day_phrases { Phrase }
import ./day_refusals { Context }
import ./days { Days, Group }
import ./holidays { Observance }
import ./moves { Direction }
import ./schedule { Interval, Schedule, Times, Window, whole_day }
import ./words { Mistake, Time, Words, set_once }

pub data OfficeHours {
  window: Window = Window { first: 9 * 60, last: 17 * 60 - 1 },
  days: Days = Days { included: [Group { rules: [:weekly(days.working_week)] }] },
}

// The holidays aren't among the office's own exceptions, so they stay while one of those is judged.
pub fn OfficeHours.every_minute(self) -> Schedule {
  Schedule { times: :repeating(1, @window), days: @days, office_days: Days {}.less_holidays() }
}

// The line that's being read. Only a job's can refer to the office hours.
type LineKind = job(OfficeHours) | office_hours | holiday

fn LineKind.defines_working_days(self) -> Bool {
  match self {
    :office_hours | :holiday => true
    :job(_) => false
  }
}

// A job's "from 9am" goes on until midnight.
fn LineKind.hours_need_an_end(self) -> Bool {
  match self {
    :office_hours | :holiday => true
    :job(_) => false
  }
}

// What a sentence has said so far.
data Clauses {
  at: List<TimeOfDay>? = none,
  interval: Interval? = none,
  window: Window? = none,
  lists: DayLists = DayLists {},
  office_days: Days = Days {},
  move: Direction? = none,
  says_monthly: Bool = false,
  last_phrase: Phrase? = none,  // the latest clause, if that was for days
}

const a_time = "a time such as 17:30 or 5:30pm"

pub fn parse(sentence: Str, office: OfficeHours = OfficeHours {}) -> Schedule {
  clauses = read_clauses(Words(sentence), :job(office))
  Schedule {
    times: clauses.times(),
    days: clauses.lists.days(),
    office_days: clauses.office_days,
    move: clauses.move,
  }
}

// Reads "9:00 to 17:00 on weekdays". The office is shut in its closing minute.
pub fn parse_office_hours(text: Str) -> OfficeHours {
  clauses = read_clauses(Words("from {text.trim_prefix("from ")}"), :office_hours)
  if clauses.window is not some(window) or clauses.at is not none or clauses.interval is not none {
    fail Mistake { message: "office hours look like \"9:00 to 17:00 on weekdays\"" }
  }

  var office = OfficeHours { window: Window { ..window, last: clock.time_of(window.last - 1) } }
  given = clauses.lists.days()
  office.days.excluded = given.excluded
  if not given.included.is_empty() { office.days.included = open_days(given.included) }

  office
}

// Months, stretches and "starting" narrow the usual weekdays, unless they have days of their own.
fn open_days(given: [Group]) -> List<Group> {
  var groups = List<Group>(), has_weekdays = false
  for group in given {
    // In "on weekdays and in December", December can only be there for its weekends.
    if not group.rules.is_empty() or has_weekdays {
      groups.push(group)
    } else {
      groups.push(Group { ..group, rules: [:weekly(days.working_week)] })

      // A date names its own day, even at a weekend.
      dates = group.periods.filter(period => period.is_one_day())
      if not dates.is_empty() { groups.push(Group { ..group, periods: dates }) }
    }

    if is_every_weekday(group) { has_weekdays = true }
  }

  groups
}

fn is_every_weekday(group: Group) -> Bool {
  not group.is_narrowed()
    and days.working_week.all(
      day => group.rules.any(rule => rule is :weekly(named) and named.has(day))
    )
}

// Reads "July 4 observed on the nearest weekday".
pub fn parse_holiday(text: Str) -> Observance {
  // This comes first, so that no refusal advises how to word a holiday's exception.
  var words = Words(text)
  if words.has("except") { fail Mistake { message: "a holiday can't have \"except\"" } }

  is_observed = words.take_ending("observed on the nearest weekday")
  clauses = read_clauses(words, :holiday)
  if clauses.at is not none or clauses.interval is not none or clauses.window is not none {
    fail Mistake { message: "a holiday is whole days, so leave out the times" }
  }

  Observance { days: clauses.lists.days(), is_observed }
}

fn read_clauses(take words: Words, line: LineKind) -> Clauses {
  var clauses = Clauses {}, link = Link.nothing
  check_one_clock(words.times())
  loop {
    clauses.take_clause(edit words, link, line)
    if words.is_done() { break }

    link = if words.take_one_of(", and|and") {
      :conjunction
    } else if words.take_one_of(",") {
      :comma
    } else {
      :nothing
    }
  }

  if line.defines_working_days() and clauses.lists.needs_workdays() { fail circular() }

  day_refusals.check_line(clauses.lists, clauses.says_monthly)
  clauses
}

fn circular() -> Mistake {
  Mistake {
    message: "this line helps to say which days are working days, so it can't use working days, "
      + "\"holidays\" or a move",
  }
}

// In "from 1:00 to 3:00pm", the "pm" may be meant for both.
fn check_one_clock(times: [Time]) {
  unmarked = times.first_where(time => time.is_unmarked()) else return
  if times.any(time => time.has_am_or_pm()) { fail am_or_pm(unmarked) }
}

fn am_or_pm(unmarked: Time) -> Mistake {
  text = unmarked.text
  Mistake {
    message: "\"{text}\" could be {text}am or {text}pm, so write this line's times with am or pm",
  }
}

fn Clauses.take_clause(edit self, edit words: Words, link: Link, line: LineKind) {
  previous = @last_phrase.take()
  if link is not :conjunction and @take_time_clause(edit words, line) { return }

  if link is not :conjunction and take_move(edit words) is some(direction) {
    if line.defines_working_days() { fail circular() }

    @set_move(direction)
    return
  }

  if words.take_one_of("every month|each month|monthly") {
    @says_monthly = true
    return
  }

  is_first_exception = words.take_one_of("except for|except")
  if is_first_exception and not @lists.excluded.is_empty() {
    fail Mistake { message: "a sentence can have only one \"except\"" }
  }

  @take_days(edit words, Context {
    link: if is_first_exception { :except } else { link },
    previous,
    is_after_move: @move is not none,
  })
}

// Takes a phrase, and any more that follow it with no link, as in "Mondays in March".
fn Clauses.take_days(edit self, edit words: Words, take context: Context) {
  var phrase = day_phrases.take_phrase(edit words) else fail words.expected(
    if context.link is :except | :conjunction { "days" } else { "days or times" }
  )

  loop {
    day_refusals.check_phrase(phrase, context, @lists)
    next = day_phrases.take_phrase(edit words)
    day_refusals.check_join(phrase, next, context, @lists)
    @lists.add(phrase, context.link)

    following = next else break
    context = Context { ..context, link: :nothing, previous: phrase }
    phrase = following
  }

  @last_phrase = phrase
}

fn take_move(edit words: Words) -> Direction? {
  var rest = words
  if not rest.take_one_of("or the") or not rest.take_one_of(day_phrases.working_day) { return none }

  direction = Direction.from_name(rest.peek()) else fail rest.expected("\"before\" or \"after\"")
  rest.skip()
  words = rest
  direction
}

fn Clauses.set_move(edit self, direction: Direction) {
  // In "daily except holidays or the working day before", both days may be left out.
  if not @lists.excluded.is_empty() {
    fail Mistake { message: "put the move after its days, and before \"except\"" }
  }

  // "Starting 2027-03-01" alone names no days, and the move would seem to be the start's.
  if @lists.included.all(group => group.rules.is_empty() and group.periods.is_empty()) {
    fail Mistake {
      message: "a move needs days before it, as in \"on the 15th or the working day before\"",
    }
  }

  set_once(edit @move, direction, "move")
}

fn Clauses.take_time_clause(edit self, edit words: Words, line: LineKind) -> Bool {
  if words.take_one_of("at") {
    times = words.take_list((edit rest) => rest.take_time())
    if times.is_empty() { fail words.expected(a_time) }

    set_once(edit @at, times.map(time => time.value.of_day), "\"at\"")
  } else if take_interval(edit words) is some(interval) {
    set_once(edit @interval, interval, "interval")
  } else if take_window(edit words, line.hours_need_an_end()) is some(window) {
    @set_window(window)
  } else if line is :job(office) and words.take_one_of("during office hours|in office hours") {
    @set_window(office.window)
    @office_days = office.days.less_holidays()
  } else {
    return false
  }

  true
}

fn Clauses.set_window(edit self, window: Window) {
  // In "except on Sundays from 2am to 4am", the hours would seem to be part of the exception.
  if not @lists.excluded.is_empty() {
    fail Mistake { message: "only whole days can be left out, so put the hours before \"except\"" }
  }

  set_once(edit @window, window, "stretch of hours")
}

fn take_interval(edit words: Words) -> Interval? {
  if words.take_one_of("hourly") { return 60 }
  if words.take_one_of("every half hour|every half an hour") { return 30 }
  if words.take_every("minutes|minute") is some(minutes) { return minutes }

  hours = try words.take_every("hours|hour")
  hours.checked_mul(60) else fail Mistake { message: "that's too many hours to count" }
}

fn take_window(edit words: Words, needs_end: Bool) -> Window? {
  var rest = words
  is_between = rest.take_one_of("between")
  if not is_between and not rest.take_one_of("from") { return none }

  first = try rest.take_time()
  words = rest
  if not words.take_one_of(if is_between { "and" } else { "to|through|until" }) {
    if is_between { fail words.expected("\"and\"") }
    if needs_end { fail words.expected("\"to\"") }

    return Window { first: first.of_day, last: whole_day.last }
  }

  last = words.take_time() else fail words.expected(a_time)
  if last.of_day == first.of_day {
    fail Mistake { message: "the hours begin and end at the same time" }
  }

  // "9:00 to 5:00" may well end in the afternoon, but "22:00 to 6:00" can only be a night.
  if last.of_day < first.of_day < 13 * 60 and last.is_unmarked() { fail am_or_pm(last) }

  Window { first: first.of_day, last: last.of_day }
}

fn Clauses.times(self) -> Times {
  interval = @interval else {
    if @window is not none {
      fail Mistake { message: "a stretch of hours needs an interval, such as \"every 30 minutes\"" }
    }

    return :at(@at else [0])
  }

  if @at is not none {
    fail Mistake { message: "an interval can't have an \"at\", so say \"from\" for its first run" }
  }

  if @window is none and @lists.days().is_unrestricted() { return :nonstop(interval) }

  window = @window else whole_day
  if interval >= window.size() {
    fail Mistake {
      message: "the interval is too long to come round twice in a day's hours, so use \"at\"",
    }
  }

  :repeating(interval, window)
}
