# Notes

## Rules that must always hold
1. Over my year, a server starts a job at every minute that I meant, once, and at no other minute.
2. A daily job runs once on the night when clocks go forward and once when they go back, whether
   they are my clocks or the server's.
3. A job gets a date guard only when plain lines within my limit have been ruled out, so it's refused if the
   search gives up. Room to spare never costs a job its plain lines.
4. No job takes more lines than my limit. One that's over it even with guards is refused. Guarded lines
   needn't be the fewest, but the refusal tells me a limit that works on that server.
5. A sentence that the program doesn't fully understand is refused, and then no file is written.
6. The calendar shows the same runs that the tables start.
7. Every exception that leaves out nothing gets a warning, and no other does.
8. A due date that isn't excepted gets its runs on exactly one working day, the nearest that's allowed in my
   direction. Two years' tables from the same sentences neither lose it nor run it twice.
9. A waiting server starts the job exactly its wait after the first server does, whatever their zones.
10. A Saturday or Sunday is a working day only if the office hours name days that include it.
11. Wording that a refusal advises is accepted, and gives the days that it says.

## Other rules
These are the ones that neither SPEC.md nor README.md gives.

### Times
- The year runs from New Year to New Year on the home clock, wherever the server is.
- A time needs a colon, "am" or "pm". It's *unmarked* if its hour is from 1 to 12, with no leading zero and no am or pm.
  A line is refused if it has an unmarked time and another with am or pm, which "noon" and "midnight" don't count as.
  So are hours that begin before 13:00, run past midnight and end at an unmarked time. "9:00 to 05:00" is accepted.
- "From 9am to 5pm" includes 5pm. Office hours leave out the closing minute.
- Hours that run past midnight belong to the day on which they begin. "Friday at midnight" is when Friday begins.
- An interval with no hours and no days counts on from the start of the year, so every gap is the same. "Every 6 hours"
  therefore moves on the home clock in summer, and "every 6 hours from midnight" doesn't, apart from on the day of the change.
- Any other interval starts again each time that its hours begin, or at midnight, and has to be short enough to come
  round twice in them. Even an exception that leaves out nothing has that effect. So when you take the last one from
  "every 50 minutes except …", add "daily" to keep the same runs.
- Runs of one job that fall in the same minute are one run, whether they moved there or are 2:15 and 2:45 when both are
  skipped. Hours that are skipped altogether get one run, at the jump, so an exception for that day leaves out something.

### Days
- "Every 2 weeks" counts 14 days at a time from its "starting" date. With weekdays, each counts by itself from the first
  such day on or after that date. So "every 2 weeks on Monday and Friday starting 2027-01-01", a Friday, runs on January
  1, 4, 15 and 18. To keep both days in one week, start on the Monday.
- A month that has no 31st, no fifth Friday or no 22nd working day is passed over, with no warning, even with a move.
- "And" adds more days. They have to follow other days, so "during office hours and on Saturdays" is refused.
- Months, "from … to" and "starting" narrow the days just before them, and cover a whole list of like things, as in
  "Mondays and Fridays in March". Days that aren't narrowed have to come last. "Holidays" and "working days" are like no
  other days, nor like each other, so "Saturdays and working days starting …" is refused.
- "In" and "of" take whole months. More months or stretches narrow the same days if they're worded alike, as in "Fridays
  in July and in August". "The 4th of July and in August" is refused.
- A month's name is refused if "and" or a comma joins it to a date such as "October 15" or "on October 15" that comes
  next. It's a whole month after "in", "of" or "during", at the end of a stretch, and before a stretch or "2027-10-15".
- After a date, a day such as "the 25th" needs "of" or "in" and its own month straight after it, or else "of every
  month". Months and stretches count as dates here. So does a counted day that has some, such as "the last Friday of
  June" or "the last day in March and May", but after one of those "during" and "from … to" will do too.
- A comma joins like things ("Mondays, Fridays") or lists dates ("Sundays, July 5, the last Monday of May"). One that may
  say which days are meant ("daily, on weekdays") is refused.
- Counts in a list share the noun after them. So "the 15th and the 3rd working day" are both working days, and "every
  Tuesday except the first and the last day" leaves out the month's first day, and not its first Tuesday.
- A count with no noun is a day of the month, as in "every Monday except the 1st" and "daily except the last". But one in
  words is refused, even with a month, in two places:
  - after an item that counts weekdays or working days, as in "the last Monday of May and the fourth of July";
  - anywhere after "except", if any of its own line's days before "except" name days of the week or working days, counted
    or not. "Weekdays", "weekends", "every other Friday" and even "Sunday to Saturday" name some. "Daily", "every day",
    "every 7 days", "weekly" alone, "holidays", a move, "during office hours" and the other exceptions don't. Nor do the
    office's usual weekdays, so "office hours 9:00 to 17:00 except the last" shuts it on the month's last day.

### Exceptions
- "Except" leaves out whole days only. Months after an exception narrow it, even with a time between them, as in "every
  day except Sundays at 9am from June to August".
- Each item after "except" is judged as if it were its line's only exception, and gets one warning if it takes no run of
  the year from its own sentence. "Saturdays and Sundays" is two exceptions, and so are "the 24th and 25th of December"
  and "Fridays in July and August". "Weekends", "holidays" and "July to August" are one each.
- The office's exceptions are judged by its own hours, with no waits. They and the holidays still count when a sentence's
  exception is judged, so repeating one after "during office hours" gets the warning. So does repeating a holiday in the
  office hours.
- An exception also leaves out something if it makes a run move past a day of my year that had one, if it drops a due
  date that has no working day within 31 days, or if it takes a run that a waiting server has left from last year.

### The office, holidays and moves
- Months, stretches or "starting" in the office hours bring just their weekdays, alone or beside named days, as in "from
  January to June and on Saturdays". They bring their weekends too with "every day", or after all five weekdays, as in "on
  weekdays and in December". A date, such as "on May 15", opens the office even at a weekend.
- The office hours and holidays' own lines can't use working days, "holidays" or moves.
- "Observed on the nearest weekday" covers all the days of its line, and adds to them, even across New Year. The added
  day may be a holiday already. A holiday with no date in my year, observed or not, gets a warning.
- A move covers all the days before it. Times may stand between them and the move, and only times and exceptions may
  follow it. "Starting" alone, or "during office hours", gives it no days. A move in any other place is refused.
- Only a sentence's own exceptions drop its due dates, and they do so with no warning. So "the 15th or the working day
  before except weekends" has no run in a month whose 15th is at a weekend.
- No move is over 31 days. If one from a date in my year would be, the job is refused, with the first such date in any of
  its sentences. One from another year gives no run here, and is refused in that year.
- A due date gets one note or warning for each day that it moves to, however many of the job's sentences move it there.
  One that moves out of my year gets its warning even if its hours run past midnight and back into the year.

### Staggers
- The number is whole and from 1 to 180, even with one server, where it changes nothing. "Minute" and "minutes" both go
  with any number, in lower case only. A server that's named twice keeps its first place.
- Notes of moves, and warnings about sentences, come once for the whole job.
- The runs left from last year are those that this plan would give with last year's number, by this plan's zone table.
  So an interval with no hours and no days counts them from the start of last year, and 1970 has none. Such a run is
  repeated if last year's plan had no `stagger`, and a new job's waiting server may start it before the first ever has.

### Lines and limits
- A job's runs are first *folded* into plain lines, which is quick and tidy, and it gets those whenever they fit.
  Otherwise it gets the fewest that the search finds, however many more the limit allows.
- A job that no number of plain lines can say counts as exceeding the limit, and gets a guard. For example, five fields
  can't tell the two passes of a repeated hour apart, so on that night a guard may check the offset or the hour too.
- Once a job needs guards, it's folded into as few lines as is easy, and each that needs a guard has one.
- A job that's over its limit even with guards is told how many lines it would take. If the search gave up, or might at
  that number, the job is told the number of its folded lines, if it folds. That limit is sure to give it plain lines,
  but may be twice the fewest or more. A refusal is about one server, and the job's next may need a higher limit still.
- A job that never runs in the year, on any of its servers, gets a warning and no lines.

### Plans and files
- A zone's table that lists changes, but none in the stated year, is refused as another year's. One that ends the year on
  another offset than it began with gets no warning.
- A Vixie server is refused if its clocks change by under 5 minutes, or by 3 hours or more.
- The table escapes `%`, so `\%` in a command is refused. So are two backslashes in a row, which some timers may turn into
  one. Other backslashes stay as they are. A command of over 999 bytes, with its guard, gets a warning.
- A line with a control character other than a tab is refused, even in a comment.
- Names of servers, jobs, holidays and zones may not differ only in case. The calendar lists a staggered "backup" as
  "backup (pune)" and so on. Another job may have that very name, and then both are listed under it.
- Each file is replaced whole. Other files in the folder are left, even a removed server's table. If one can't be saved,
  the exit code is 2 and those before it are already new, so install none until a run succeeds.
