# Reviews

Bugs 1, 2, 6, 7 and 8 below have been fixed, and 3, 4, 5, 9, 10 and 11 are open. The owner has settled all eleven
questions: each stays as it's described, and README.md or NOTES.md gives the rule.

## 2027-01-09, at 8336171

**Tried,** with the built program:
- Some 70 sentences and office hours in which two rules meet, and a dozen odd `stagger` lines.
- 2,753 drawn staggered jobs on three servers, at limits from 4 to 200, in 17 zones, two of which change their
  clocks at New Year. The 2,331 that were accepted matched the model in test/replaying.py, in tables and calendar.
  The rest were refused for their limit or an unclear time. None panicked.
- Large input, such as "every 47 minutes", 120 exceptions, a limit of a trillion and zone tables of 130 years. The
  slowest took 8 seconds.
- A plan that's piped in, cut short or has CR LF, a file given twice, output given as input, and links in the folder.

I found five bugs, all in what a line is taken to mean, and none in staggering or in the lines made for given runs.

### Bugs
Each exits with 0 and gives no warning. Add the lines shown to this plan, which ends inside a job:

    year 2027
    home UTC
    limit 20
    server cloud
      zone UTC
    job j
      on cloud
      run x

**1. A job runs on holidays that it excepts, if narrowed weekdays come next.**

      when at 9am on weekdays except holidays and Fridays from June 1 to August 31
    holiday Independence Day
      when July 4 observed on the nearest weekday
    holiday Thanksgiving
      when the fourth Thursday of November
    holiday Christmas
      when December 25 observed on the nearest weekday

- Right: 245 runs, with none on a holiday, as when "and holidays" comes last. Or else a refusal, as for "holidays
  and *on* Fridays from …", since README.md says that wording that could mean two things is refused. NOTES.md lets
  dates narrow a list of "like things", but nobody who writes this means only the summer's holidays.
- Got: 247 runs, with one on Thanksgiving and one on December 24. "Except holidays, and Fridays in July" runs on
  those days too. Likewise "at 9am on working days and Saturdays in December" has no run before December.

**2. Limiting the office hours to part of the year opens the office at weekends.**

      when at 9am on May 15 or the working day before
    office hours 9:00 to 17:00 from January to June

- Right: the run moves to Friday, May 14, or else the line is refused. `9:00 to 17:00` alone means weekdays, and so
  does `9:00 to 17:00 except July to December`. NOTES.md says that "from … to" and "starting" narrow days.
- Got: it runs on Saturday, May 15. "Hourly during office hours" runs on every Saturday and Sunday of those months.
  `office hours 9:00 to 17:00 starting 2027-01-04` makes May 15 a working day too.

**3. "Starting" takes away months that are added after it.**

      when at 9am in December starting 2027-12-15 and in March

- Right: 48 runs, as with "… and March". NOTES.md says that "starting" narrows the days just before it, and that
  "and" adds more days.
- Got: 17 runs, with none in March. "On July 4 and in December starting 2027-12-15" loses July 4 in the same way,
  where "on Mondays and on Fridays starting 2027-12-15" is refused as unclear.

**4. An interval loses its last run if the clocks skip the time at which its hours end.** Use `home New_York`, with
example/zones.txt.

      when every 2 hours from 10pm to 2am

- Right: 1,095 runs, with one at 03:00 on March 14. That's two real hours after midnight's. NOTES.md says that the
  hours include their end, and README.md that a skipped time runs as the clocks jump. "At 10pm, midnight and 2am" and
  "every 30 minutes from 2am to 2:30am" both run then.
- Got: 1,094 runs. That night has only 22:00 and 00:00.

**5. A comma that says which day is meant is accepted after "the first working day" or "the first weekday".**

      when at 9am on the first working day, April 1

- Right: a refusal, by NOTES.md's rule on commas, as for "the first Thursday, April 1" and "the last working day,
  December 31".
- Got: 12 runs, one in every month.

### For the owner to decide
I saw each of these. The first four are gaps that README.md, NOTES.md or the last closing note already names.
1. Should a wait that crosses New Year get a warning, as a move does? With `at 23:50 on 2027-12-31`, `on cloud, pune`
   and `stagger 20 minutes`, pune has no run in 2027, and nothing tells you to keep that job in 2028's plan. And a new
   staggered `daily at 23:50` starts on pune at 00:10 on January 1, before cloud has ever run it.
2. Should a holiday that's still needed be warned of? With a holiday on `2027-12-31`, "the last day or the working day
   after" moves to 2028-01-03. The plan for 2028 needs that holiday, but warns that it "has no date in 2028". Take it
   out, and December's run is in neither year's tables.
3. Should months after an exception and a time be refused? "Every day except Sundays at 9am from June to August" runs
   352 times, all year round, since the months are taken to narrow the Sundays.
4. Should a job named `backup (pune)` be refused beside a staggered `backup`? The calendar lists both under that name.
5. Should "the 15th and the 3rd working day" be refused, as "the 15th and the last working day" is? It's read as the
   15th working day and the 3rd, so January's runs are on the 5th and the 21st.
6. Should a zone's table that ends the year on another offset get a warning? Leave out New York's November change,
   and a UTC server runs every job an hour early from then on, while the calendar shows the times that you wrote.

## 2027-01-09, a second review, at 2207c78

**Tried,** with the built program, where the review above didn't look:
- Needless guards: 1,500 jobs made from up to 7 known plain lines, each at just that limit. All got plain lines.
- Some 1,600 everyday jobs with seven US holidays, at limits from 4 to 100. None panicked. The search gave up on
  under 2 in 100, and the slowest took 22 seconds on one server.
- 84 plans in eight real zones, such as Casablanca, Gaza and Santiago. All matched the model in test/replaying.py.
- Every pair of 37 phrases for days, joined by "and", a comma or nothing, as days and as exceptions, and some 110
  sentences more.
- Odd commands and names, the years 1970 and 9998, offsets of nearly a day, odd `--out` folders, and 20 runs at once
  into one folder.

I found five more misread sentences and one slow plan. I found no wrong line for given runs, and no lost file. No real
cron daemon was run. The numbers carry on from those above.

### Bugs
Each exits with 0 and gives no warning. Add the lines shown to the plan above.

**6. "The first working day and the last" runs on the month's last day, even on a Sunday.**

      when at 9am on the first working day and the last

- Right: the runs of "the first and last working day", such as Friday, January 29. Or else a refusal, since README.md
  says that wording that could mean two things is refused.
- Got: runs on Sunday, January 31, Sunday, February 28, Saturday, July 31 and Sunday, October 31, and none on those
  months' last working days. Likewise "the first Monday of the month and the third" runs on the 3rd, and never on a
  third Monday.

**7. Months that share one day number run on every day of all but the last.**

      when at 9am on January, April, July and October 15

- Right: 4 runs, as for "the 15th of January, April, July and October". Or else a refusal, as for its mirror image,
  "December 24th and 25th".
- Got: 93 runs: every day of January, April and July, and October 15. "On January and July 1" runs 32 times.

**8. After some dates, a day with no month is taken for every month's.**

      when at 9am daily except the fourth Thursday of November and the 26th

- Right: a refusal, as for "November 25 and the 26th". NOTES.md says that after a date such a day needs its own month,
  and it counts "the last Monday of May" as a date. What's meant is 363 runs.
- Got: 352 runs, with none on any month's 26th. "Except the last day of December and the 24th" loses every 24th. And
  "hourly on December 23 and the 24th in office hours" runs on the 24th of eight months, though it's refused with
  "during office hours".

**9. A job runs in a stretch that it excepts, if days "during" a month come first.**

      when at 9am on weekdays except Fridays during August and December 24 to January 2

- Right: 250 runs, as with "Fridays *in* August", or else a refusal. NOTES.md lets more stretches narrow the same days
  only if they're worded alike, and these aren't.
- Got: 254 runs, with four on December 27 to 30. "Except Fridays from June to August and December 24 to January 2"
  runs on those days too. The test of lists passes over that wording, so it may be deliberate.

**10. "Tues" or "Weds" in a list of the month's days means every week's.**

      when at 9am on the first Mon and Tues

- Right: 24 runs, as for "the first Mon and Tue", or else a refusal, as for "the first Tues".
- Got: 64 runs, with one on every Tuesday. "Daily except the last Mon and Tues" never runs on a Tuesday.

**11. A job takes minutes to compile for servers whose tables are all alike.** Use `home New_York` with
example/zones.txt, `limit 25`, and 20 servers in UTC, all named in the `on` line.

      when every 90 minutes except the 1st and 15th

- Right: about the 7 seconds that it takes for one server, since the tables differ only in the server's name.
- Got: 146 seconds. With `home London` and seven holidays, "every 3 hours except holidays" took 11 seconds for one
  Vixie server in Sydney, and 222 for 20.

### For the owner to decide
I saw each of these. README.md or NOTES.md already names the gap in the first three.

7. Should the tables be safe to install a few days early? Plain lines have no year, so each table is right only if
   it's swapped at New Year itself. For "the last working day", 2028's table has `0 9 29 2,9,12 *`. Install it on
   December 28, 2027, and the job runs on the 29th, and not on the 31st. README.md doesn't say when to install.
8. Should an exception that drops a movable due date get a warning? "On the 15th or the working day before except
   weekends" may be meant to keep payday off weekends. It has no run at all in May or August.
9. Should a day that a month lacks get a warning? "On the 15th and 30th or the working day before" has one run in
   February.
10. Should "every 6 hours from 9am" go on past midnight? It runs at 09:00, 15:00 and 21:00, and not at 03:00. Neither
    README.md nor NOTES.md says that it stops, and the refusal of "every 6 hours at 9am" advises that very wording.
11. Should "every 2 weeks on Monday and Friday" keep both days in one week? With "starting 2027-01-01", a Friday, it
    runs on January 1, 4, 15 and 18, so once in every week. Neither page says how the weeks are counted.
