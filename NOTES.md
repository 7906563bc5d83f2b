# Notes

## Rules that must always hold
1. Over my year, a server starts a job at every minute that I meant, once, and at no other minute.
2. A daily job runs once on the night when clocks go forward and once when they go back, whether
   they are my clocks or the server's.
3. A job gets a date guard only when plain lines within my limit have been ruled out, so it's refused if the
   search gives up. Room to spare never costs a job its plain lines.
4. No job takes more lines than my limit. One that's over it even with guards is refused. Guarded lines
   needn't be the fewest, but the refusal tells me a limit that works on that server.
5. A sentence that the program doesn't fully understand is refused, and then no file is written.
6. The calendar shows the same runs that the tables start.
7. Every exception that leaves out nothing gets a warning, and no other does.
8. A due date that isn't excepted gets its runs on exactly one working day, the nearest that's allowed in my
   direction. Two years' tables from the same sentences neither lose it nor run it twice.
9. A waiting server starts the job exactly its wait after the first server does, whatever their zones.
10. A Saturday or Sunday is a working day only if the office hours name days that include it.
11. Wording that a refusal advises is accepted, and gives the days that it says.

## Other rules
- The year is mine: from New Year to New Year on the home clock, wherever the server is.
- A server whose clocks change has to say which kind of timer it has, since a wrong guess would run a
  job twice or never.
- Every timer is taken to fire a line that lists both days and weekdays when either one matches. The
  plan can't say otherwise, and a timer that needs both would miss runs.
- A job that no number of plain lines can say counts as exceeding the limit, and gets a guard. For
  example, five fields can't tell the two passes of a repeated hour apart.
- An interval with no hours and no days counts on from the start of the year, so every gap is the same.
  "Every 6 hours" therefore moves on the home clock in summer, and "every 6 hours from midnight" doesn't,
  apart from on the day of the change.
- Any other interval starts again each time that its hours begin, or at midnight. It has to be short
  enough to come round twice in them.
- "From 9am to 5pm" includes 5pm. Office hours leave out the closing minute.
- Working days are the office's days, less its exceptions and the holidays. "During office hours" keeps a job to
  them, and other sentences ignore holidays unless they name holidays, working days or a move.
- A date in the office hours, such as "on May 15", opens the office then even at a weekend.
- Months or stretches that the office hours add to named days bring just their weekdays, as in "from January to June and
  on Saturdays". But after all five weekdays, as in "on weekdays and in December", they bring their weekends too.
- "Observed on the nearest weekday" covers all the days of its line, and adds to them, even across New Year.
  The added day may be a holiday already. A holiday with no date in my year, observed or not, gets a warning.
- The office hours and holidays' own lines can't use working days, "holidays" or moves.
- A move covers all the days before it, which are the due dates. Times may stand between them and the move,
  and only times and exceptions may follow it. "Starting" alone, or "during office hours", gives it no days.
- A move after "except", or before its days' months or "starting", is refused, since it could be read two ways.
- An excepted due date is dropped, with no warning, and a move passes over its own sentence's excepted dates. So "the
  15th or the working day before except weekends" has no run in a month whose 15th is at a weekend.
- A run belongs to the year that it lands in. A due date that moves out of my year gets a warning, even if
  its hours run past midnight and back into the year.
- No move is over 31 days. If one from a date in my year would be, the job is refused, with the first such date
  in any of its sentences. One from another year gives no run here, and is refused in that year.
- If two sentences of a job move the same due date to the same day, it gets one note or warning.
- Hours that run past midnight belong to the day on which they begin. "Friday at midnight" is when
  Friday begins.
- A time needs a colon, "am" or "pm". With only a colon, it's on the 24-hour clock, unless it's refused as
  README.md says. "Noon" and "midnight" don't count as having am or pm, so "at 9:00 and noon" is accepted.
- Runs of one job that fall in the same minute are one run, as with 2:15 and 2:45 when both are skipped.
  Hours that are skipped altogether get one run, at the jump, so an exception for that day does leave out something.
- A month that has no 31st, no fifth Friday or no 22nd working day is passed over, with no warning, even if the
  sentence has a move.
- Counts in a list share the noun after them, so "the 15th and the 3rd working day" are both working days. Likewise
  "every Tuesday except the first and the last day" leaves out the month's first day, and not its first Tuesday.
- Months, "from … to" and "starting" narrow the days just before them. "And" adds more days.
  They cover a whole list of like things, as in "Mondays and Fridays in March". "Sundays and the last Friday
  in March" could be read either way, and is refused, so days that aren't narrowed have to come last.
- "Holidays" and "working days" are like no other days, nor like each other. So "holidays and Fridays in July" and
  "Saturdays and working days starting …" are refused too.
- After a date, a day such as "the 25th" needs "of" or "in" and its own month straight after it, or else "of every
  month". Months and stretches count as dates here. So does a counted day that has some, such as "the last Friday of
  June" or "the last day in March and May", but after one of those "during" and "from … to" will do too.
  "The last day" needs no month, and without one it's every month's.
- If the item before it in a list counts weekdays or working days, a count in words has to say what it counts, even
  with a month. So "the last Monday of May and the fourth of July" is refused, and "… and the 4th of July" isn't.
- So does one anywhere after "except", if any of its own line's days before "except" name days of the week or working
  days, counted or not. "Weekends", "every other Friday" and even "Sunday to Saturday" name some. "Daily", "every 7
  days", "weekly" alone, "holidays", a move and "during office hours" don't, and nor do the other exceptions. Nor do
  the office's usual weekdays, so "office hours 9:00 to 17:00 except the last" shuts it on the month's last day.
- A month's name is refused if "and" or a comma joins it to a date such as "October 15" or "on October 15" that comes
  next. It's a whole month after "in", "of" or "during", at the end of a stretch, and before a stretch or "2027-10-15".
- Days after "and" have to follow other days, so "during office hours and on Saturdays" is refused.
- "In" and "of" take whole months. More months or stretches narrow the same days if they're worded alike, as
  in "Fridays in July and in August". "The 4th of July and in August" is refused.
- A comma joins like things ("Mondays, Fridays") or lists dates ("Sundays, July 5, the last Monday of
  May"). One that may say which days are meant ("Friday, December 24", "daily, on weekdays") is refused.
- "Except" leaves out whole days only, and all the days after it are exceptions. Months after an exception narrow it,
  even with a time between them, as in "every day except Sundays at 9am from June to August".
- Each item of a list after "except" is judged by itself. "Saturdays and Sundays" is two exceptions, and so are
  "the 24th and 25th of December" and "Fridays in July and August". "Weekends", "holidays" and "July to August"
  are one each.
- The office's exceptions and the holidays still count when a sentence's exception is judged, so repeating one after
  "during office hours" gets the warning. So does repeating a holiday in the office hours. The job's other
  sentences don't count.
- An exception that makes a run move further does leave out something, if the day that it passes over had a run
  in my year.
- An exception that only drops a due date with no working day within 31 days gets no warning, since the job would
  be refused without it.
- A sentence's exception also leaves out something if it only takes a run that a waiting server has left from
  last year. The office's exceptions are judged by its own hours, with no waits.
- Even an exception that leaves out nothing makes an interval start again each midnight. So when you take the
  last one from "every 50 minutes except …", add "daily" to keep the same runs.
- A job that never runs in the year, on any of its servers, gets a warning and no lines.
- A run that waits belongs to the day on which the first server starts it. So it may itself start after office
  hours, on a holiday or on an excepted date.
- A run whose wait crosses New Year belongs to the year that it lands in, and gets no warning. So it's lost if the job
  is dropped from the next year's plan, and repeated if last year's had no `stagger`. A new job's waiting server may
  start it in the year's first hours, before the first server ever has.
- The runs left from last year are those that this plan would give with last year's number. So an interval with no
  hours and no days counts them from the start of last year, by this plan's zone table. 1970 has none.
- The number in a `stagger` line has to be from 1 to 180 even with one server. "Minute" and "minutes" both go with
  any number, in lower case only.
- A job gets its folded lines whenever they fit. Otherwise it gets the fewest that the search finds,
  however many more the limit allows.
- A refusal is about one job on one server. The job's next server may need a higher limit still.
- Once a job needs guards, it's folded into as few lines as is easy, and each that needs a guard has one.
- A zone's table that lists changes, but none in the stated year, is refused as another year's. One that ends the
  year on another offset than it began with gets no warning.
- A Vixie server is refused if its clocks change by under 5 minutes, or by 3 hours or more.
- A command is written as for the shell. The table escapes `%`, so `\%` in a command is refused. One of
  over 999 bytes, with its guard, gets a warning.
- A line with a control character other than a tab is refused, even in a comment.
- Names of servers, jobs, holidays and zones may not differ only in case. A job may be named "backup (pune)" beside a
  staggered "backup", and the calendar then lists both under that name.
- Each file is replaced whole. Other files in the folder are left, even a removed server's table.
  If one can't be saved, the exit code is 2 and those before it are already new, so install none until a run succeeds.
