fn times(sentence: Str) -> Times { parse(sentence).times }

fn refusal(sentence: Str) -> Text {
  _ = parse(sentence) catch Mistake(mistake) { return mistake.message }
  "accepted"
}

test "times of day" {
  expect times("at 2:30") == :at([150])
  expect times("At 9am, noon, and 5:30 PM.") == :at([540, 720, 1050])
}

test "intervals" {
  expect times("every 90 minutes") == :nonstop(90)
  expect times(each("hourly", "every hour", "every 60 minutes")) == :nonstop(60)
  expect times(each("every two hours", "every other hour")) == :nonstop(120)
  expect times("every half hour from 9am to 5pm")
    == :repeating(30, Window { first: 540, last: 1020 })
  expect times("between 22:00 and 2:00, every minute")
    == :repeating(1, Window { first: 1320, last: 120 })
  expect times("every hour from 0:15") == :repeating(60, Window { first: 15, last: 1439 })
}

test "unclear times are refused" {
  expect refusal("at 5") == "expected a time such as 17:30 or 5:30pm, but found \"5\""
  expect refusal("at") == "expected a time such as 17:30 or 5:30pm, but the sentence ends"
  expect refusal("every 0 minutes") == "nothing can run every 0 minutes"
  expect refusal("every 9223372036854775807 hours") == "that's too many hours to count"
  expect refusal("at 9:00 at 10:00").contains("only one \"at\"")
  expect refusal("every hour at 9:00").contains("can't have an \"at\"")
  expect refusal("from 9am to 5pm").contains("needs an interval")
  expect refusal("hourly from 9am to 9am").contains("the same time")
  expect refusal("every 24 hours from midnight").contains("too long")
  expect refusal(each("", "at 9:00 and", "at 9:00 sharp", "every 1.5 hours", "hourly between 9am"))
    .starts_with("expected")
}
