// Reads a sentence such as "every 90 minutes from 9am to 5pm". Its clauses may come in any order.
// A wrong guess would run a job at the wrong time, so whatever is unclear is refused.
import ./clock { TimeOfDay }
import ./days { Days }
import ./schedule { Interval, Schedule, Times, Window, whole_day }
import ./words { Mistake, Words }

// What a sentence has said so far.
data Clauses {
  at: List<TimeOfDay>? = none,
  interval: Interval? = none,
  window: Window? = none,
  days: Days = Days {},
}

const a_time = "a time such as 17:30 or 5:30pm"

pub fn parse(sentence: Str) -> Schedule {
  clauses = read_clauses(sentence)
  Schedule { times: clauses.times(), days: clauses.days }
}

fn read_clauses(sentence: Str) -> Clauses {
  var words = Words(sentence), clauses = Clauses {}
  loop {
    if not clauses.take_time_clause(edit words) { fail words.expected("a time or an interval") }
    if words.is_done() { return clauses }

    words.take_phrase(",")
  }
}

fn Clauses.take_time_clause(edit self, edit words: Words) -> Bool {
  if words.take_phrase("at") {
    times = words.take_list((edit rest) => rest.take_time())
    if times.is_empty() { fail words.expected(a_time) }

    set_once(edit @at, times, "\"at\"")
  } else if take_interval(edit words) is some(interval) {
    set_once(edit @interval, interval, "interval")
  } else if take_window(edit words) is some(window) {
    set_once(edit @window, window, "stretch of hours")
  } else {
    return false
  }

  true
}

fn set_once<T>(edit slot: T?, take value: T, what: Str) {
  if slot is not none {
    fail Mistake { message: "a sentence can have only one {what}, so add another \"when\" line" }
  }

  slot = value
}

fn take_interval(edit words: Words) -> Interval? {
  if words.take_phrase("hourly") { return 60 }
  if words.take_phrase("every half hour|every half an hour") { return 30 }
  if words.take_every("minutes|minute") is some(minutes) { return minutes }

  hours = try words.take_every("hours|hour")
  hours.checked_mul(60) else fail Mistake { message: "that's too many hours to count" }
}

fn take_window(edit words: Words) -> Window? {
  var rest = words
  is_between = rest.take_phrase("between")
  if not is_between and not rest.take_phrase("from") { return none }

  first = try rest.take_time()
  words = rest
  if not words.take_phrase(if is_between { "and" } else { "to|through|until" }) {
    if is_between { fail words.expected("\"and\"") }

    return Window { first, last: whole_day.last }
  }

  last = words.take_time() else fail words.expected(a_time)
  if last == first {
    fail Mistake { message: "the hours begin and end at the same time" }
  }

  Window { first, last }
}

fn Clauses.times(self) -> Times {
  interval = @interval else {
    if @window is not none {
      fail Mistake { message: "a stretch of hours needs an interval, such as \"every 30 minutes\"" }
    }

    return :at(@at else [0])
  }

  if @at is not none {
    fail Mistake { message: "an interval can't have an \"at\", so say \"from\" for its first run" }
  }

  if @window is none and @days.is_unrestricted() { return :nonstop(interval) }

  window = @window else whole_day
  if interval >= window.size() {
    fail Mistake {
      message: "the interval is too long to come round twice in a day's hours, so use \"at\"",
    }
  }

  :repeating(interval, window)
}
