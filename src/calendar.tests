import ./samples { small_plan, sources }

fn calendar(sentence: Str) -> Text {
  text(plan.read(sources(small_plan.replace("the last Friday of the month at 5pm", sentence))))
}

test "the whole calendar" {
  more = "\nserver attic\n zone London\n timer vixie\njob tidy up\n when on March 26\n on attic, cloud\n run tidy"
  expect text(plan.read(sources(small_plan.replace("the month", "March") + more))) == """
    Calendar for 2027. Times are in New_York.

    report: 1 run on cloud
      the last Friday of March at 5pm

    tidy up: 1 run on attic, cloud
      on March 26

    March 2027
      Sun 14  * Clocks in New_York go forward from 02:00 to 03:00.
      Fri 26  report   17:00
              tidy up  00:00
      Sat 27  * Clocks in London go forward from 01:00 to 02:00, at 21:00 here.

    October 2027
      Sat 30  * Clocks in London go back from 02:00 to 01:00, at 21:00 here.

    November 2027
      Sun  7  * Clocks in New_York go back from 02:00 to 01:00.

    """
}

test "a few runs are listed, and many are given as a range" {
  expect calendar("every 90 minutes during office hours")
    .contains("  Fri  8  report  09:00, 10:30, 12:00, 13:30, 15:00, 16:30\n")
  expect calendar("every minute").contains("  Fri  8  report  00:00 to 23:59 every minute\n")
}

test "a range stops at a clock change" {
  quarters = calendar("every 15 minutes")
  expect quarters.contains("00:00 to 01:45 every 15 minutes, 03:00 to 23:45 every 15 minutes\n")
  expect quarters.contains(
    "00:00 to 01:45 every 15 minutes, 01:00 (second pass) to 23:45 every 15 minutes\n"
  )
}
