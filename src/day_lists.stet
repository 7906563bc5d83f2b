// Joins phrases into a line's lists of days. It takes for granted that day_refusals.stet has found
// them clear.
import time { Date }
import ./day_phrases { Phrase }
import ./days { Days, Exception, Group, Period, Rule }
import ./words { Written, written }

// What stands between a clause and the one before it.
pub type Link = nothing | comma | conjunction | except

// The days before a line's "except", and those after it.
pub data DayLists { included: List<WrittenGroup> = [], excluded: List<WrittenGroup> = [] }

pub fn DayLists.is_excepting(self, link: Link) -> Bool {
  link is :except or not @excluded.is_empty()
}

// Returns the list that the phrase after this link will go in.
pub fn DayLists.open_list(self, link: Link) -> edit List<WrittenGroup> {
  if @is_excepting(link) { @excluded } else { @included }
}

pub fn DayLists.add(edit self, phrase: Phrase, link: Link) {
  edit groups = @open_list(link)
  if groups.last() is not some(last) or not goes_on_from(last.meaning(), phrase, link) {
    groups.push(WrittenGroup { is_daily: phrase.is_daily })
  }

  edit group = groups[groups.size - 1]
  match phrase.named {
    :rules(rules) => group.rules.extend(rules)
    :dates(periods) | :within(periods) => group.periods.extend(periods)
    :starting(date) => words.set_once(edit group.start, date, "\"starting\" for the same days")
  }
}

// "Mondays in March" is one group of days, and "Mondays and in March" are two.
pub fn goes_on_from(before: Group, phrase: Phrase, link: Link) -> Bool {
  match phrase.named {
    :starting(_) => true
    :within(_) => not before.periods.is_empty() or link is not :conjunction
    :rules(_) | :dates(_) => false
  }
}

pub fn DayLists.days(self) -> Days {
  Days {
    included: @included.map(group => group.meaning()),
    excluded: @excluded.flat_map(group => group.exceptions()),
  }
}

pub fn DayLists.needs_workdays(self) -> Bool {
  (@included + @excluded).any(group => group.rules.any(rule => rule.value.needs_workdays()))
}

// A group of days, with the words for each of its parts.
pub data WrittenGroup {
  rules: List<Written<Rule>> = [],
  periods: List<Written<Period>> = [],
  start: Written<Date>? = none,
  is_daily: Bool = false,
}

pub fn WrittenGroup.meaning(self) -> Group {
  Group {
    rules: @rules.map(rule => rule.value),
    periods: @periods.map(period => period.value),
    start: @start?.value,
  }
}

// "The 24th and 25th of December" are two exceptions, and so are "Fridays in July and August".
fn WrittenGroup.exceptions(self) -> List<Exception> {
  singly(@rules).flat_map(rules => {
    singly(@periods)
      .map(periods => WrittenGroup { rules: copy rules, periods, start: @start }.as_exception())
  })
}

// An empty list allows all, so it's kept as the only choice.
fn singly<T: Copy>(choices: [T]) -> List<List<T>> {
  if choices.is_empty() { [[]] } else { choices.map(choice => List.filled(1, choice)) }
}

fn WrittenGroup.as_exception(self) -> Exception {
  parts = @rules.map(rule => rule.text) + @periods.map(period => period.text)
  written(@meaning(), parts + [@start?.text else ""])
}
