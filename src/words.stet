// Reads a sentence a word at a time. A `take_` method moves on only if it finds what it looks for.
import ./clock { TimeOfDay }

// Something that the author has to mend.
pub data Mistake { message: Text }

// Keeps something that a sentence may say only once.
pub fn set_once<T>(edit slot: T?, take value: T, what: Str) {
  if slot is not none {
    fail Mistake { message: "a sentence can have only one {what}, so add another \"when\" line" }
  }

  slot = value
}

// Something that was read, with the author's own words for it, which a message can quote.
pub data Written<T> { value: T, text: Text }

// Joins whichever of the parts aren't empty.
pub fn written<T>(take value: T, parts: [Text]) -> Written<T> {
  Written { value, text: parts.filter(part => not part.is_empty()).join(" ") }
}

// The words keep their capitals, for quoting, but they're read in lower case. They're shared, since
// each look ahead makes a copy.
pub type Words { words: Frozen<List<Text>>, at: Size = 0 }

const number_words: List<Text> = [
  "one", "two", "three", "four", "five", "six", "seven", "eight", "nine", "ten", "eleven", "twelve",
]

pub fn Words.new(sentence: Str) -> Words {
  spaced = sentence.trim().trim_suffix(".").replace(",", " , ")
  Words { words: Frozen.of(spaced.words().map(word => copy word)) }
}

pub fn Words.is_done(self) -> Bool { @at >= @words.size }

pub fn Words.has(self, wanted: Str) -> Bool { @words.any(word => word.lower_ascii() == wanted) }

// Returns a word that's still to be read, or "" past the end.
pub fn Words.peek(self, ahead: Size = 0) -> Text { @words.get(@at + ahead)?.lower_ascii() else "" }

pub fn Words.previous(self) -> Text { @words[@at - 1].lower_ascii() }

pub fn Words.skip(edit self, count: Size = 1) { @at += count }

// Each choice is a word or several in a row, and a bar splits them, as in "at noon|at midday".
pub fn Words.take_one_of(edit self, choices: Str) -> ignorable Bool {
  for choice in choices.split('|') {
    phrase = choice.words().list()
    if every ahead in 0..phrase.size { @peek(ahead) == phrase[ahead] } {
      @skip(phrase.size)
      return true
    }
  }

  false
}

// Takes several words from the end of the sentence, along with any comma before them.
pub fn Words.take_ending(edit self, ending: Str) -> Bool {
  start = Size.of(@words.size - ending.words().count()) else return false
  var rest = Words { ..self, at: start }
  if not rest.take_one_of(ending) { return false }

  @words.edit_value(words => {
    words.truncate(start)
    if words.last() == "," { _ = words.pop() }
  })

  true
}

pub fn Words.read_since(self, earlier: Words) -> List<Text> {
  @words[earlier.at..@at].map(word => word.lower_ascii())
}

pub fn Words.text_since(self, earlier: Words) -> Text { @words[earlier.at..@at].join(" ") }

pub fn Words.expected(self, what: Str) -> Mistake {
  found = if @is_done() { "the sentence ends" } else { "found \"{@peek()}\"" }
  Mistake { message: "expected {what}, but {found}" }
}

// Takes a list such as "a, b and c". A comma or an "and" that no item follows is left unread.
pub fn Words.take_list<T>(
  edit self,
  take_item: fn(edit Words) -> T? fails Mistake,
) -> List<Written<T>> {
  var items = List<Written<T>>(), end = @at
  loop {
    start = @at
    item = take_item(edit self) else break
    end = @at
    items.push(written(item, @words[start..end]))
    if not @take_one_of(", and|,|and") { break }
  }

  @at = end
  items
}

// Takes "every 3 days" or "every other day", and returns the number. "every day" gives 1.
pub fn Words.take_every(edit self, units: Str) -> Int? {
  start = @at
  if not @take_one_of("every|each") { return none }

  count = if @take_one_of("other") { 2 } else { @take_number() else 1 }
  if not @take_one_of(units) {
    @at = start
    return none
  }

  if count == 0 {
    fail Mistake { message: "nothing can run every 0 {@previous()}" }
  }

  count
}

fn Words.take_number(edit self) -> Int? {
  word = @peek()
  number = try (word.parse_digits(10) else number_words.find(word).map(at => at + 1))
  @skip()
  number
}

pub data Time { of_day: TimeOfDay, text: Text }

pub fn Time.has_am_or_pm(self) -> Bool { @text.ends_with("am") or @text.ends_with("pm") }

// "5:00" and "12:30" could be on either clock, unlike "05:00", "0:15", "17:00" and "noon".
pub fn Time.is_unmarked(self) -> Bool {
  @text[0] is '1'..='9' and @of_day < 13 * 60 and not @has_am_or_pm()
}

// Takes "17:30", "5:30pm", "5 pm", "noon" or "midnight". A bare "5" could be either end of the day.
pub fn Words.take_time(edit self) -> Time? {
  if @take_one_of("noon|midday") { return Time { of_day: 12 * 60, text: @previous() } }
  if @take_one_of("midnight") { return Time { of_day: 0, text: @previous() } }

  size = if @peek(1) is "am" | "pm" { 2 } else { 1 }
  text = if size == 2 { @peek() + @peek(1) } else { @peek() }
  of_day = try parse_time(text)
  @skip(size)
  Time { of_day, text }
}

// Lists the times that are still to be read, whichever clauses they're in.
pub fn Words.times(self) -> List<Time> {
  var rest = self, times = List<Time>()
  while not rest.is_done() {
    if rest.take_time() is some(time) { times.push(time) } else { rest.skip() }
  }

  times
}

pub fn parse_time(word: Str) -> TimeOfDay? {
  half_day_digits = word.strip_suffix("am") else word.strip_suffix("pm")
  (hour_digits, minute_digits) = (half_day_digits else word).cut(':')
  hour = try hour_digits.parse_digits(10)
  minute = try (minute_digits else "00").parse_digits(10)
  if minute > 59 or (minute_digits is some(digits) and digits.size != 2) { return none }

  if half_day_digits is none {
    return if minute_digits is not none and hour <= 23 { hour * 60 + minute } else { none }
  }

  if hour < 1 or hour > 12 { return none }

  (hour % 12 + if word.ends_with("pm") { 12 } else { 0 }) * 60 + minute
}

expect ["12am", "12:05pm", "5pm", "0:00", "23:59"].filter_map(parse_time) == [0, 725, 1020, 0, 1439]
expect parse_time(each("5", "24:00", "9:5", "9:60", "0am", "13pm", "-1:00", "pm", "")) is none
