// How the times in one line are read together, for every way to write each of them.
import ./schedule { Times, Window }
import ./sentence

type Mark = unmarked | am_or_pm | other

data Spelling { text: Text, time: TimeOfDay, mark: Mark }

fn spellings(hour: Int) -> List<Spelling> {
  var found = List<Spelling>()
  on_the_dial = (hour + 11) % 12 + 1
  half = if hour < 12 { "am" } else { "pm" }
  for minute in [0, 59] {
    time = hour * 60 + minute
    minutes = minute.zero_pad(2)
    found.extend([
      Spelling {
        text: "{hour}:{minutes}",
        time,
        mark: if 1 <= hour <= 12 { :unmarked } else { :other },
      },
      Spelling { text: "{on_the_dial}:{minutes}{half}", time, mark: :am_or_pm },
    ])
    if hour < 10 {
      found.push(Spelling { text: "0{hour}:{minutes}", time, mark: :other })
    }
  }

  time = hour * 60
  found.push(Spelling { text: "{on_the_dial} {half.upper_ascii()}", time, mark: :am_or_pm })
  if hour == 0 {
    found.push(Spelling { text: "midnight", time, mark: :other })
  }

  if hour == 12 { found.push(Spelling { text: "noon", time, mark: :other }) }

  found
}

fn all_spellings() -> List<Spelling> {
  List.filled_by(24, hour => hour).flat_map(hour => spellings(hour))
}

// A refusal is given by the time that it quotes, if it quotes one.
type Reading = read(Times) | office(Window) | refused(Text?)

fn quoted(mistake: Mistake) -> Text? { mistake.message.split('"').get(1) }

fn reading(text: Str) -> Reading {
  Reading.read(sentence.parse(text).times) catch Mistake(mistake) { :refused(quoted(mistake)) }
}

fn office_reading(text: Str) -> Reading {
  Reading.office(sentence.parse_office_hours(text).window) catch Mistake(mistake) {
    :refused(quoted(mistake))
  }
}

fn first_on_another_clock(line: [Spelling]) -> Text? {
  if not line.any(one => one.mark is :am_or_pm) { return none }

  line.first_where(one => one.mark is :unmarked)?.text
}

test "times are read as written, unless one is unmarked and another has am or pm" {
  others = all_spellings()
  for first in spellings(each(0..24)) {
    for at, second in others {
      line = [first, second, others[(at * 7 + first.time) % others.size]]
      text = "at {first.text}, {second.text} and {line[2].text}."
      meant: Reading = if first_on_another_clock(line) is some(unclear) {
        :refused(unclear)
      } else {
        :read(:at(line.map(one => one.time)))
      }

      expect (text, reading(text)) == (text, meant)
    }
  }
}

test "hours are read as written, unless an end may be meant for the other half of the day" {
  ends = all_spellings()
  for first in spellings(each(0..24)) {
    for last in ends {
      is_long_night = last.time < first.time < 13 * 60 and last.mark is :unmarked
      unclear = first_on_another_clock([first, last])
        else if is_long_night { last.text } else { none }
      is_refused = unclear is not none or first.time == last.time

      window = Window { first: first.time, last: last.time }
      for hours in ["from {first.text} to {last.text}", "between {first.text} and {last.text}"] {
        meant: Reading = if is_refused { :refused(unclear) } else { :read(:repeating(1, window)) }
        expect (hours, reading("every minute {hours}")) == (hours, meant)
      }

      office = "{first.text} to {last.text} on weekdays"
      open = Window { ..window, last: clock.time_of(last.time - 1) }
      meant: Reading = if is_refused { :refused(unclear) } else { :office(open) }
      expect (office, office_reading(office)) == (office, meant)
    }
  }
}
