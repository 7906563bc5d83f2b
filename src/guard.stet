// Date guards: a little shell before a command, which asks `date` whether to go on.
import time { Date, YearMonth }
import ./clock { Offset }
import ./grid { Row }
import ./mask { Mask }
import ./timeline { Tick }

// One shell pattern for a date, such as 2027-03-1[258]. None allows anything in that place.
pub data Pattern { month: YearMonth, day: DayDigits? = none, offset: Offset? = none }

pub data DayDigits { tens: Int, units: Mask? }

pub type Dates = only(List<Pattern>) | except(List<Pattern>)

// `hours` stands in for a line's own field, where that has to be a star.
pub data Guard { dates: Dates? = none, hours: Mask? = none }

pub fn Guard.allows(self, tick: Tick) -> Bool {
  (@dates?.allows(tick.shown.date, tick.offset) else true)
    and (@hours?.has(tick.shown.hour) else true)
}

fn Dates.allows(self, date: Date, offset: Offset) -> Bool {
  match self {
    :only(patterns) => patterns.any(pattern => pattern.matches(date, offset))
    :except(patterns) => not patterns.any(pattern => pattern.matches(date, offset))
  }
}

fn Pattern.matches(self, date: Date, offset: Offset) -> Bool {
  if @month != date.year_month() or (@offset else offset) != offset { return false }

  day = @day else return true
  day.tens == date.day / 10 and (day.units?.has(date.day % 10) else true)
}

// The command follows on the same line, and isn't inside the `case`, so it may hold any shell at
// all.
pub fn Guard.text(self) -> Text {
  dates = @dates?.text() else ""
  hours = @hours else return dates
  "{dates}case $(date +%H) in {hours.list().map(hour => hour.zero_pad(2)).join("|")}) ;; *) exit 0;; esac; "
}

fn Dates.text(self) -> Text {
  match self {
    :only(patterns) => "{case_text(patterns)} ;; *) exit 0;; esac; "
    :except(patterns) => "{case_text(patterns)} exit 0;; esac; "
  }
}

fn case_text(patterns: [Pattern]) -> Text {
  shows_offset = patterns.any(pattern => pattern.offset is not none)
  choices = patterns.map(pattern => pattern.text(shows_offset)).join("|")
  "case $(date +%F{if shows_offset { "%z" } else { "" }}) in {choices})"
}

fn Pattern.text(self, shows_offset: Bool) -> Text {
  day = @day else return "{@month}-*"
  digits = day.units?.list() else []
  units = match digits {
    [] => "?"
    [digit] => "{digit}"
    else => "[{digits.map(digit => "{digit}").join("")}]"
  }

  ending = @offset.map(offset => offset_text(offset)) else if shows_offset { "*" } else { "" }
  "{@month}-{day.tens}{units}{ending}"
}

fn offset_text(offset: Offset) -> Text {
  "{if offset < 0 { "-" } else { "+" }}{(offset.abs() / 60 * 100 + offset.abs() % 60).zero_pad(4)}"
}

// Returns a short test that allows the wanted days and not the unwanted ones.
pub fn between(wanted: [read Row], unwanted: [read Row]) -> Dates {
  only = Dates.only(patterns_for(wanted, unwanted))
  except = Dates.except(patterns_for(unwanted, wanted))
  if except.text().size < only.text().size { except } else { only }
}

fn patterns_for(chosen: [read Row], others: [read Row]) -> List<Pattern> {
  var patterns = List<Pattern>()
  for in_month in chosen.chunks_by(row => row.date.year_month()) {
    month = in_month[0].date.year_month()
    other_days =
      Mask.of(others.filter(row => row.date.year_month() == month).map(row => row.date.day))
    if other_days.is_empty() and in_month.size > 1 {
      patterns.push(Pattern { month })
      continue
    }

    for in_ten in in_month.chunks_by(row => row.date.day / 10) {
      tens = in_ten[0].date.day / 10
      var units = Mask {}
      for row in in_ten {
        if other_days.has(row.date.day) {
          // The clocks change on this day, and only one side of the change is chosen.
          day = DayDigits { tens, units: Mask.of([row.date.day % 10]) }
          patterns.push(Pattern { month, day, offset: row.offset })
        } else {
          units.add(row.date.day % 10)
        }
      }

      if units.count() > 1 and not other_days.meets(Mask.span(tens * 10, tens * 10 + 9)) {
        patterns.push(Pattern { month, day: DayDigits { tens, units: none } })
      } else if not units.is_empty() {
        patterns.push(Pattern { month, day: DayDigits { tens, units } })
      }
    }
  }

  patterns
}
