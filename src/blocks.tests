import ./samples { Place, runs_of }
import ./timeline

fn rows_for(when: Str, home: Place, server: Place) -> List<Row> {
  grid.by_date(timeline.ticks(home.year(), server.zone()), runs_of(when, home))
}

fn fewest(rows: [Row]) -> Int? { divisions(rows).map(blocks => blocks.size).min() }

test "every 90 minutes takes two blocks for each season" {
  expect fewest(rows_for("every 90 minutes during office hours", :new_york, :new_york)) == 2
  expect fewest(rows_for("every 90 minutes during office hours", :new_york, :utc)) == 4
}

test "days that are cut short or skip an hour take no blocks of their own" {
  expect fewest(rows_for("every 15 minutes", :kolkata, :new_york)) == 1
  expect fewest(rows_for("at 1:00 and 23:00", :kolkata, :utc)) == 1
}

test "each division has every run once, and no quiet minute" {
  rows = rows_for(
    each("every 50 minutes from 8pm to 11pm on Thursdays", "at 0:10 and 23:20"),
    :london,
    :kolkata,
  )
  for blocks in divisions(rows) {
    for at, row in rows {
      for hour in 0..24 {
        here = blocks
          .filter(block => block.rows.has(at) and block.hours.has(hour))
          .map(block => block.minutes)
        expect here.all(minutes => not minutes.meets(row.quiet[hour]))
        expect row.runs[hour].list().all(minute => here.count(minutes => minutes.has(minute)) == 1)
      }
    }
  }
}

test "a run in one pass of a repeated hour is a contradiction" {
  expect rows_for("at 1:30", :new_york, :new_york).count(row => row.contradicts_itself()) == 1
  expect not rows_for("hourly", :new_york, :new_york).any(row => row.contradicts_itself())
}
