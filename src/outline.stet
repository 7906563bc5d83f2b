// Splits the author's files into entries. An entry is a key and a value on one line, and the
// indented lines below it are its details.
import ./words { Mistake }

pub data Source { name: Text, text: Text }

// `place` is the file and the line, as in "plan.txt:12".
pub data Entry { place: Text, key: Text, value: Text, details: List<Entry> = [] }

pub fn read(sources: [Source]) -> List<Entry> {
  var entries = List<Entry>()
  for source in sources {
    earlier_count = entries.size
    for index, line in source.text.trim_prefix("\u{feff}").lines() {
      text = line.trim()
      key = text[..text.find_in(ascii_set(" \t")) else text.size]
      entry = Entry { place: "{source.name}:{index + 1}", key, value: text[key.size..].trim() }

      // Comments are checked too, since an editor may show such a character as a line break.
      if text.char_list().any(char => char != '\t' and char.is_unsafe_to_print()) {
        fail entry.mistake("this line has a control character")
      }

      if text.is_empty() or text.starts_with("#") { continue }

      if line.starts_with(key) {
        entries.push(entry)
      } else if entries.size > earlier_count {
        entries[entries.size - 1].details.push(entry)
      } else {
        fail entry.mistake("this line is indented, but belongs to nothing")
      }
    }
  }

  entries
}

pub fn Entry.mistake(self, message: Str) -> Mistake { Mistake { message: "{@place}: {message}" } }

// Refuses an entry with any other key, or with no value.
pub fn allow_only(entries: [Entry], keys: [Text]) {
  for entry in entries {
    if not keys.has(entry.key) {
      allowed = if keys.is_empty() { "nothing indented" } else { keys.join(" or ") }
      fail entry.mistake("expected {allowed} here, but found \"{entry.key}\"")
    }

    if entry.value.is_empty() {
      fail entry.mistake("expected something after \"{entry.key}\"")
    }
  }
}

pub fn all(entries: [Entry], key: Str) -> List<Entry> { entries.filter(entry => entry.key == key) }

// Finds an entry that has no details, and can be given only once.
pub fn setting(entries: [Entry], key: Str) -> Entry? {
  found = all(entries, key)
  if found.get(1) is some(again) {
    fail again.mistake("\"{key}\" is already given at {found[0].place}")
  }

  entry = try found.first()
  allow_only(entry.details, [])
  entry
}

pub fn Entry.detail(self, key: Str) -> Entry {
  setting(@details, key) else fail @mistake("{@key} {@value} needs an indented \"{key}\" line")
}
