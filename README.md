# timetables

This command turns job schedules that are written in plain English, such as "the last Friday of the month",
into timer (cron) tables. You write the schedules in your own time zone. It works out every run of one year,
and writes a table for each server in that server's zone, with the clock changes allowed for. It also writes a
calendar of the runs, so that you can check that it understood you.

## An example
You describe your servers and jobs in a *plan*. This one is in example/plan.txt:

    year 2027
    home New_York
    limit 8
    office hours 9:00 to 17:00 on weekdays

    server cloud
      zone UTC

    server london
      zone London
      timer vixie

    server pune
      zone Kolkata

    job donor sync
      when every 90 minutes during office hours
      on london
      run sync-donors

    job board report
      when the last Friday of the month
      on cloud
      run make-report --month "$(date +%m)"

    job backup
      when every day at 2:30am
      on cloud, pune
      run backup /srv

The program has no time zones built in, apart from UTC, so example/zones.txt describes the other three like this:

    zone New_York
      offset -05:00
      change 2027-03-14 02:00 to -04:00
      change 2027-11-07 02:00 to -05:00

From the top of this project, build the program and give it both files:

    stet release -o out/timetables
    out/timetables example/plan.txt example/zones.txt --out tmp/tables

The second command prints nothing, and writes four files in tmp/tables. **Look over calendar.txt first.** It
lists each day's runs on your own clock:

    January 2027
      Fri  1  donor sync    09:00, 10:30, 12:00, 13:30, 15:00, 16:30
              backup        02:30
      Sat  2  backup        02:30

The other three are cloud.cron, london.cron and pune.cron, which you install on those servers with `crontab`.
Each holds ordinary timer lines, such as these from cloud.cron:

    # backup: every day at 2:30am
    30 7 * 1,2,12 * backup /srv

Timer lines have no year, so **make new tables for each year, and install them at New Year itself**. A table
that's installed early runs December's jobs on next year's dates.

If the plan has a mistake, the program says what it is, writes nothing and exits with 1. It exits with 2 for a
wrong option or a file that it can't use. A warning doesn't stop the files from being written.

## What is proved and what is only tested
The proofs and the checks start from your plan as the program read it, so none of them can notice a misread
sentence. Nor do they rule out a crash or a needless refusal. Moves, staggers and guards are explained further down.

**These are checked on every run.** Each job's lines are tried against every minute of the year, and have to
start the job once at each of its runs and never otherwise. Then separate code reads each printed table back, and
tries it in the same way. If either check fails, the program stops and writes nothing. It's proved that neither
check can be skipped.

**These are proved:**
- Before any stagger, a job's runs are just the minutes of your year that its sentences mean, whatever the clocks do.
  The proof takes an interval to stop before a jump that skips the end of its hours, so it allows bug 4 below.
- A job with one time of day runs once on each of its dates, as your clock reaches that time. The one exception is
  a run that a clock change pushes past New Year.
- The holidays are just the dates that their lines name or observe, and the working days are the office's other days.
- A run that has to move goes to just one day, the nearest that's allowed in its direction. If one that's due in your
  year has no such day within 31 days, the job is refused. Each move from or to your year is found once.
- Each server of a staggered job runs it exactly one stagger later than the one before, and none waits over 180 minutes.
- Two years' plans neither lose nor repeat a run that moves or waits across New Year, if they have the same
  sentences, holidays, office hours, waits and table for the home zone.
- An exception is found to leave out nothing just when, by itself, it takes away no run of the year, none that a
  server is still waiting for from last year, and no due date that has nowhere to move to.
- The minutes that the checks try are those of your year as the server's clock shows them, with the times that it
  skips and repeats.
- The runs that the calendar has to list are just those that the lines start, each once and under its home date.
- The lines chosen for a job are within its limit. They have a date guard only if no plain lines fit, or if the
  search's solver said that none do.
- If plain lines are found for a job at one limit, it gets plain lines at every higher limit too. A job that's refused
  isn't refused again on that server at the limit that it's advised to use.
- A `when` line that's refused stops the whole plan. No file is saved unless the whole plan has compiled, and a
  table is saved only under its own server's name.

**These are only tested:**
- The program reads plans, zone tables and sentences correctly, and refuses the unclear ones.
- The solver's answers are right, the lines are few, and a refused job always has a limit to advise.
- The proved steps are joined up correctly. For example, each job is given the working days, `during office hours`
  keeps to them, each exception is judged with the job's longest wait, and each server's runs and chosen lines reach
  its table and the calendar.
- The calendar, the warnings, the refusals and the tables' comments put what was found into the right words, and
  a job that can't move is refused for its first such date.
- The checks read a table correctly, and timers, the shell and `date` act as they expect. The replay scripts in
  test/ compare whole years of tables with a separate model, using the real shell and `date`. No real cron daemon
  was run.

To check all this, run `stet prove --thorough` and `stet test --thorough --scripts`. A longer replay is in
slow/replay_stagger.sh, which says how to run it.

## Known bugs
Each of these is accepted with no warning. They keep the numbers that their reviews gave them.

| Bug | What goes wrong | What to write instead |
|-|-|-|
| 3 | `in December starting 2027-12-15 and in March` has no runs in March, because `starting` takes away the other months and dates in its list. | `from 2027-12-15 to 2027-12-31 and in March` |
| 4 | `every 2 hours from 10pm to 2am` misses its last run on the night when the clocks skip 2:00. | `at 10pm, midnight and 2am` |
| 5 | `the first working day, April 1` runs in every month, where it should be refused for its comma. So does `the first weekday, April 1`. | `April 1`, or `the first working day of April` |
| 9 | `on weekdays except Fridays during August and December 24 to January 2` leaves out only the Fridays of that last stretch. So does the same with `Fridays from June to August`. | The same, with `Fridays in August` or `Fridays in June to August` |
| 10 | `the first Mon and Tues` runs on every Tuesday. `Weds` is misread in the same way. | `the first Mon and Tue` |
| 11 | A job that needs a long search is searched again for each server, even if their tables are alike. Twenty such servers can take minutes. | No wording avoids it. |

## The finer rules
This part has what you need to write your own plan. NOTES.md has the rules for rarer cases.

### The plan
A plan may be in one file or several, and a line that begins with `#` is a comment.

- `home` is the zone of your sentences, your year and the calendar.
- `limit` is the most lines that one job may take on one server. A job may have a `limit` line of its own.
- `office hours` may be left out, and then it's as in the example. It may end with `except` and some days.
- A `zone` gives its first offset from UTC. Each `change` gives the time that the clocks were about to show, and
  the new offset.
- A `server` whose clocks change needs a `timer` line. Say `timer vixie` if its timer makes up a skipped time and
  passes over a repeated one, as the cron of most Linux servers does (see `man 8 cron`). Say `timer literal` if
  it just fires whenever the clock matches.
- A `job` may have several `when` lines. Write its `run` command as you would for the shell.

### Sentences
A sentence has times, days or both. With no time it means midnight, and with no days it means every day.

| For | Write |
|-|-|
| Times of day | `at 2:30am`, `at 9:00, noon and 17:30` |
| Intervals | `every 90 minutes`, `hourly during office hours`, `every 2 hours from 10pm to 6am`, `every hour from 0:15` |
| Weekdays | `every day`, `on weekdays`, `on Mondays and Thursdays`, `Friday to Monday` |
| Days of the month | `the last Friday of the month`, `the first and third Tuesday`, `the 1st and 15th`, `the last weekday` |
| Every so often | `every other Friday starting 2027-01-08`, `every 10 days starting 2027-01-01` |
| Dates | `on December 24`, `on 2027-11-25` |
| Part of the year | `on Mondays in March and June`, `on weekdays from May 15 to September 10` |
| Holidays and working days | `on holidays`, `except holidays`, `on working days`, `the first and last working day` |
| Moves | `on the 15th and the last day or the working day before`, `on July 4 or the working day after` |
| Exceptions | `on weekdays at 9am except July 5, December 24 and in August` |

A time without am or pm is on the 24-hour clock, so **`at 5:00` is 5am**. A time that your clocks skip runs as they
jump, and one that they repeat runs the first time. An interval counts real minutes. If it has a `from` and no `to`,
it stops at midnight, so `every 6 hours from 9am` doesn't run at 3:00.

All the days after `except` are exceptions, and you get a warning for each that leaves out nothing. `The last day`
doesn't take its month from a date before it, so `except December 24 and the last day` leaves out **every month's
last day**. For just one, say `the last day of December`.

Wording that could mean two things is refused. These are the usual cases:

| Refused | Write |
|-|-|
| `from 9:00 to 5pm` or `from 9:00 to 5:00` | `from 9am to 5pm` |
| `Friday, December 24` | `December 24` |
| `Sundays and the last Friday of June` | `the last Friday of June and Sundays` |
| `holidays and Fridays in July` | `Fridays in July and holidays`, or `holidays in July and Fridays in July` |
| `January and July 15` | `the 15th of January and July`, or `in January and July 15` for all of January |
| `the first working day and the last` | `the first and last working day`, or `the first working day and the last day` |
| `the last Friday of May and the 26th` | the same, with `the 26th of May` or `the 26th of every month` |
| `every Friday except the last` | the same, with `the last Friday` or `the last day` |
| `on weekdays except the fourth of July` | `on weekdays except the 4th of July` |

### Holidays, working days and moves

    holiday Independence Day
      when July 4 observed on the nearest weekday

A holiday has one or more `when` lines of days, with no times or `except`. The optional ending adds the Friday before
a Saturday, or the Monday after a Sunday. The calendar notes each holiday.

*Working days*, or business days, are the office's days without its exceptions and the holidays. `During office
hours` keeps to them. Other sentences ignore holidays, unless they name holidays, working days or a move.

In `on the 15th or the working day before`, the 15th is the *due* date. If it isn't a working day, its runs move to the
nearest one in that direction, and the calendar notes where they came from. Put the move after all the days, with their
months and `starting`, and before any `except`. An excepted due date is dropped, and a move passes over excepted dates.

A run belongs to the year that it lands in, and you get a warning for each due date that moves out of your year. The
other year's tables have to run it, so **give both years' plans the same holidays around New Year**. Keep such a holiday
even if you're warned that it has no date in that year, or the run may be in neither year's tables.

### Staggering a job
A `stagger` line keeps a job's servers from all starting it at once:

    on cloud, pune, london
    stagger 20 minutes

The first server keeps the sentences' times. The second waits 20 real minutes, and the third waits 40. The last may wait
no more than 180. The wait is added after the runs are picked, so a waiting server may start after office hours, or on a
holiday or an excepted date. Its table says how long it waits, and the calendar lists the job for each server.

A run belongs to the year in which its wait ends, and you get no warning when a wait crosses New Year. So **keep a job that
runs late on December 31, with its stagger, in both years' plans**.

### Limits and guards
A *plain* line has only `*` and lists of numbers in its five fields. If no plain lines can say a job within its limit, it
gets fewer, broader lines with a *guard*, which is a little shell that checks the date first:

    0 5 * 1,2 5 case $(date +\%F) in 2027-01-29|2027-02-26) ;; *) exit 0;; esac; make-report

Before it uses guards, the program searches for plain lines that would fit. That search can give up, usually after 10 to 30
seconds, and the job is then refused. So a job that has guards at one limit may be refused at a slightly higher one. A job
that's over its limit even with guards is refused too. Either message advises a limit that will work, if one is known.

### What a server has to do
- **Its timer has to take either a day or a weekday as enough,** so that `0 9 1 * 1` fires on the 1st and on every Monday.
  POSIX asks that of cron (see `man 5 crontab`). A timer that wants both at once would miss runs.
- Its timer has to count Sunday as weekday 0, read `\%` in a command as `%`, and leave other single backslashes alone.
- It has to run commands with a POSIX shell, whose `date` is in the same zone as the timer.
