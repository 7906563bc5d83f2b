# timetables

Compiles plainly worded job schedules into five-field timer (cron) lines for servers in other time
zones, and writes a calendar that you can check them by.

    stet release -o out/timetables
    out/timetables example/plan.txt example/zones.txt --out tmp/tables

That writes calendar.txt, and a table such as london.cron for each server, to install there with
`crontab`. Timer lines have no year, so **make new tables for each year, and install them at New Year
itself**. One that's installed early runs December's jobs on next year's dates. The exit code is 1 for
a mistake in the plan, and then nothing is written. It's 2 for a wrong option or an unusable file.

## The plan
It may be in one file or several. A line that begins with `#` is a comment.

    year 2027
    home New_York
    limit 8
    office hours 9:00 to 17:00 on weekdays

    holiday Independence Day
      when July 4 observed on the nearest weekday

    zone New_York
      offset -05:00
      change 2027-03-14 02:00 to -04:00
      change 2027-11-07 02:00 to -05:00

    server cloud
      zone UTC

    job donor sync
      when every 90 minutes during office hours
      on cloud
      run sync-donors

- `home` is the zone that your sentences, the year and the calendar are in.
- `limit` is the most lines that one job may take on one server. A job may have its own.
- `office hours` is optional, and these are the usual ones. It may end with `except` and days. Months, stretches
  or `starting` alone narrow the usual weekdays, so `9:00 to 17:00 from January to June` is shut at weekends. To open
  then too, say `every day from January to June`.
- A `holiday` has one or more `when` lines of days, with no times or `except`. The optional ending
  `observed on the nearest weekday` adds the Friday before a Saturday and the Monday after a Sunday. The
  calendar notes each holiday, and one with no date in your year gets a warning.
- A zone has its first offset from UTC, and then each change: the time that the clocks were about to
  show, and the new offset. UTC needs no table.
- A job may have several `when` lines, and several servers with commas between them. A `stagger` line
  keeps those from all starting it at once.
- A `run` command with two backslashes in a row is refused, since some timers may turn them into one. Put
  it in a script. Single backslashes stay as they are.
- A server whose clocks change also needs a `timer` line. Say `timer vixie` if its timer makes up a
  skipped time and passes over a repeated one, as the cron of most Linux servers does (`man 8 cron`
  says). Say `timer literal` if it just fires whenever the clock matches.

## Sentences
A sentence has times, days or both. With no time it means midnight, and with no days, every day.

| For | Write |
|-|-|
| Times of day | `at 2:30am`, `at 9:00, noon and 17:30` |
| Intervals | `every 90 minutes`, `hourly during office hours`, `every 2 hours from 10pm to 6am`, `every hour from 0:15` |
| Weekdays | `every day`, `on weekdays`, `on Mondays and Thursdays`, `Friday to Monday` |
| Days of the month | `the last Friday of the month`, `the first and third Tuesday`, `the 1st and 15th`, `the last weekday` |
| Every so often | `every other Friday starting 2027-01-08`, `every 10 days starting 2027-01-01` |
| Dates | `on December 24`, `on 2027-11-25` |
| Part of the year | `on Mondays in March and June`, `on weekdays from May 15 to September 10` |
| Holidays and working days | `on holidays`, `except holidays`, `on working days`, `the first and last working day` |
| Moves | `on the 15th and the last day or the working day before`, `on July 4 or the working day after` |
| Exceptions | `on weekdays at 9am except July 5, December 24 and in August` |

Join days with "and", and give a date without its weekday. Wording that could mean two things, such as
`Friday, December 24` or `Sundays and the last Friday of June`, is refused. Write `December 24`, or
`the last Friday of June and Sundays`. These are refused too:

| Refused | Write |
|-|-|
| `holidays and Fridays in July` | `Fridays in July and holidays`, or `holidays in July and Fridays in July` |
| `January and July 15` | `the 15th of January and July`, or `in January and July 15` for all of January |
| `the first working day and the last` | `the first and last working day`, or `the first working day and the last day` |
| `the last Friday of May and the 26th` | the same, with `the 26th of May` or `the 26th of every month` |
| `every Friday except the last` | the same, with `the last Friday` or `the last day` |
| `on weekdays except the fourth of July` | `on weekdays except the 4th of July` |

A count in words anywhere after `except` has to say what it counts, if the line's days before `except` name days of
the week or working days, counted or not. That goes for the office hours too. `Weekdays`, `weekends` and `every other
Friday` name days of the week. `Daily`, `every day`, a move and `during office hours` don't, so `daily except the last`
leaves out the month's last day. A count in figures is a day of the month too, as in `every Monday except the 1st`.

`The last day` doesn't take its month from a date before it. So `except December 24 and the last day` leaves out
**every month's last day**. For just one, say `the last day of December`.

An interval with a `from` and no `to` stops at midnight. So `every 6 hours from 9am` runs at 9:00, 15:00 and
21:00, and not at 3:00.

`Every 2 weeks` counts 14 days at a time from its `starting` date. With weekdays, each one counts by itself, from
the first such day on or after that date. So `every 2 weeks on Monday and Friday starting 2027-01-01`, a Friday, runs
on January 1, 4, 15 and 18. To keep both days in one week, start on the Monday.

Each date, stretch, month or kind of day after `except` is judged as if it were its line's only exception.
If it takes no run of the year from its sentence, you get one warning that it "leaves out nothing", and
the files are written all the same. That catches last year's dates, and `on weekdays except July 5, and on
Saturdays`, where the Saturdays are an exception too. On the `office hours` line, it has to take away some
of the year's office hours. The office is still shut on holidays while an exception is judged. One that
drops a due date that has nowhere to move to gets no warning, and nor does a sentence's exception that takes a
run from a waiting server.

A time is *unmarked* if its hour is from 1 to 12, with no leading zero and no am or pm. In any one `when`
or `office hours` line, these are refused:
- an unmarked time when another has am or pm, even in `from 9:00 to 5pm`;
- hours that begin before 13:00, run past midnight and end at an unmarked time, as in `9:00 to 5:00`.

Any other time without am or pm is on the 24-hour clock, as in `9:00 to 17:00`, `22:00 to 6:00` and
`9:00 to 05:00`. So **a lone `at 5:00` is still 5am**.

A time that your clocks skip runs as they jump, and one that they repeat runs the first time. An
interval counts real minutes. NOTES.md has the finer rules.

## Working days and moves
*Working days* are the office's days, less its exceptions and the holidays. You may say "business" for
"working". `During office hours` keeps to them. Other sentences ignore holidays, unless they name holidays,
working days or a move. The `office hours` line and the holidays' own lines can't name any of those.

A move comes after all of a sentence's days, with their months, stretches and `starting`, and before any
`except`. Those days are the *due* dates.

    when at 9am on the 15th or the working day before except 2027-05-14 and in August

- A due date that's a working day stays. Any other moves, with all its times, to the nearest working day in
  that direction, and the calendar notes where it came from. Runs that land in the same minute are one run.
- An excepted due date is dropped, and a move passes over excepted dates. Above, Saturday, May 15 moves to
  the 13th.
- A run belongs to the year that it lands in. You get a warning for each due date that moves out of your year,
  since the other year's tables have to run it. So **give both years' plans the same holidays around New Year**.
  A holiday that such a move still needs, such as 2027-12-31 in the plan for 2028, **stays in the plan** despite the
  warning that it has no date in that year. Without it, the run may be in neither year's tables.
- No move is over 31 days. If one from a date in your year would be, the job is refused.

## Staggering a job
    on cloud, pune, london
    stagger 20 minutes

The first server keeps the sentences' times. The second waits 20 real minutes, the third 40, and so on. One
that's named twice keeps its first place, and with one server nothing changes.

- The number is whole, from 1 to 180, and the last server may wait no more than 180 minutes.
- The sentences pick the runs, and the wait is added afterwards. So a waiting server may start after office
  hours, or on the next day, even if that's a holiday or an exception.
- A waiting server's table says `# Starts 40 minutes after cloud.` The calendar lists the job for each server, as
  in `backup (pune)`. Notes of moves, and warnings about sentences, come once for the whole job.
- A run belongs to the year in which its wait ends. After a run at 23:50 on December 31, pune's is in the next
  year's table, and you get no warning. So **keep such a job, with its stagger, in both years' plans**.

## Guards
The fields hold only `*` and lists of numbers. A job's runs are first *folded* into such plain lines,
which is quick and tidy, though not always the fewest. If those are over its limit, a search looks for
fewer. If no plain lines can say a job within its limit, it gets fewer, broader lines, with a little
shell that checks the date first:

    0 5 * 1,2 5 case $(date +\%F) in 2027-01-29|2027-02-26) ;; *) exit 0;; esac; make-report

On the night of a server's own clock change, a guard may check the offset or the hour too. If a job
is over its limit even with guards, it's refused, with the number of lines that it would take. Guarded
lines aren't always the fewest, so that number can be higher than it need be.

The search can give up, usually after 10 to 30 seconds. The job is then refused, since its guards might be
needless. So a job that has guards at one limit may be refused at a slightly higher one. The message names
the number of its folded lines, if it folds, and that limit is sure to give it plain lines on that server.
For a tangled job, it may be twice the fewest lines that would do, or more. A job that's over its limit
even with guards is told that number too, if the search might give up with just enough room for the guards.

## What a server has to do
- **Take either a day or a weekday as enough.** Many lines list both, and `0 9 1 * 1` has to fire on
  the 1st and on every Monday. POSIX asks that of cron, and `man 5 crontab` says so on Linux. A timer
  that wants both at once would miss runs, so don't give it these tables.
- Count Sunday as weekday 0, read `\%` in a command as `%`, and leave other single backslashes alone.
- Run a command with a POSIX shell, whose `date` is in the same zone as the timer.

## How sure this is
**Checked on every run.** Each job's lines are tried against every minute of the year, and have to
start it once at each of its runs and never otherwise. Then each table's printed text, with its fields,
guards and commands, is read back by separate code and tried in the same way. It also has to keep to each
job's limit, and hold nothing else but comments. It's proved that no lines are chosen without passing
the first check, and no table is saved without passing the second. If one failed, the program would stop
and write nothing. The reader is only tested. So is the rule for when five fields fire, which both use.

**Proved.** Each of these starts from your plan as it was read, and holds only if the program finishes. None rules
out a misread sentence, a crash or a needless refusal.
- *Runs.* Before any wait, a job's runs are just the minutes of your year that its sentences mean. That covers
  dates, exceptions, times of day and intervals, for any clock changes. But where the clocks skip the end of an
  interval's hours, what's proved is that it stops before they jump. So `every 2 hours from 10pm to 2am` **misses
  its last run** on the night when 2:00 is skipped.
- *Daily jobs.* On each of its dates, a job with one time of day runs as the home clock reaches that
  time, and not again before that time on the next day. If clocks jump from there past New Year, that
  run falls outside the year. Any wait is added afterwards.
- *Working days.* In your year and those on both sides, the holidays are just the dates that their lines name or
  observe, and the working days are the office's other days. "The first working day" and the like count just
  those. Handing them to each job is only tested, and so is keeping `during office hours` to them.
- *Moves.* A due date that isn't excepted goes to just one day, the nearest that's allowed in its direction.
  A job is refused if a due date in your year has no such day within 31 days. Every move from or to your year is
  found once, for its note or warning. Which date a refusal names is only tested.
- *Waits.* Each of a job's servers waits one stagger more than the one before it, and none over 180 minutes. Its
  runs are just the minutes of your year that come that long after one that the sentences mean, this year or last.
  Handing each server's runs to its table and the calendar is only tested.
- *New Year.* Two years' plans take a move across New Year to the same day, and between them they give a waiting
  server each of the first server's runs just once. That needs the same sentences, holidays and `office hours`
  line in both plans. A waiting server also needs the same wait, and the same table for the home zone.
- *Exceptions.* One is found to leave out nothing just when, by itself, it does none of these: take a run of the
  year from its line, take one from last year that a server is still waiting for, or drop a due date of the year
  that has nowhere to move to. Splitting a line into its exceptions, judging them by the job's longest wait, and
  warning once of each, are only tested.
- *Servers' clocks.* The minutes that the checks try are those of your year, as the server's clock shows
  them, with just the skipped and repeated times that a Vixie timer would see.
- *The calendar.* What it has to list for a job is just the minutes at which the lines start it, each
  once and under its home date, and no range of times hides a change of offset.
- *The limit.* The lines chosen for a job are within its limit.
- *Guards.* The lines chosen for a job have a guard only if no plain lines within its limit exist, or the search's
  solver said that none do. A job whose search gives up is refused. That the solver is right is only tested, and so
  is that the chosen lines are the ones printed.
- *Refusals.* A job isn't refused again on the same server at the limit that its refusal advises. If that's the
  number of its folded lines, it gets plain lines. That there's always a limit to advise is only tested.
- *Room to spare.* If folding or the search finds plain lines at one limit, the job gets plain lines at
  every higher limit too. They're the very same lines, or else the folded ones.
- *Files.* A `when` line that's refused stops the whole plan. No file is saved unless the whole plan has
  compiled, and a table is only ever saved under its own server's name.

**Only tested.**
- Reading plans, zone tables and sentences, and which of them are refused. The checks on every run can't see a
  misread line either, and REVIEWS.md lists some that are misread today. **Look over the calendar.**
- The solver. It's given jobs made from known plain lines, on every kind of clock, and has to find as few.
- That folded lines are few, and that a job either folds or is seen at once to be beyond any plain lines.
- Putting what was found into words: the calendar, with each run under the right job and heading, its notes, the
  warnings, the refusals and the comments in the tables.
- That timers, the shell and `date` act as the program expects. test/replay.py replays a year of chosen
  sentences on ten servers against a separate model, with the real shell and `date`, and reads the calendar
  back. test/replay_drawn.py does so for drawn sentences, in twelve home zones and various years, and
  test/replay_moves.py and slow/replay_stagger.py for drawn holidays, moves and staggers, over two years in a row.
  That last one is too slow for `stet test`, so run it by hand in an empty folder, with PROGRAM set to the built
  program's full path. No real cron daemon was run.
