# Reviews

## 2027-01-09, at 8336171

**Tried,** with the built program:
- Some 70 sentences and office hours in which two rules meet, and a dozen odd `stagger` lines.
- 2,753 drawn staggered jobs on three servers, at limits from 4 to 200, in 17 zones, two of which change their
  clocks at New Year. The 2,331 that were accepted matched the model in test/replaying.py, in tables and calendar.
  The rest were refused for their limit or an unclear time. None panicked.
- Large input, such as "every 47 minutes", 120 exceptions, a limit of a trillion and zone tables of 130 years. The
  slowest took 8 seconds.
- A plan that's piped in, cut short or has CR LF, a file given twice, output given as input, and links in the folder.

I found five bugs, all in what a line is taken to mean, and none in staggering or in the lines made for given runs.

### Bugs
Each exits with 0 and gives no warning. Add the lines shown to this plan, which ends inside a job:

    year 2027
    home UTC
    limit 20
    server cloud
      zone UTC
    job j
      on cloud
      run x

**1. A job runs on holidays that it excepts, if narrowed weekdays come next.**

      when at 9am on weekdays except holidays and Fridays from June 1 to August 31
    holiday Independence Day
      when July 4 observed on the nearest weekday
    holiday Thanksgiving
      when the fourth Thursday of November
    holiday Christmas
      when December 25 observed on the nearest weekday

- Right: 245 runs, with none on a holiday, as when "and holidays" comes last. Or else a refusal, as for "holidays
  and *on* Fridays from …", since README.md says that wording that could mean two things is refused. NOTES.md lets
  dates narrow a list of "like things", but nobody who writes this means only the summer's holidays.
- Got: 247 runs, with one on Thanksgiving and one on December 24. "Except holidays, and Fridays in July" runs on
  those days too. Likewise "at 9am on working days and Saturdays in December" has no run before December.

**2. Limiting the office hours to part of the year opens the office at weekends.**

      when at 9am on May 15 or the working day before
    office hours 9:00 to 17:00 from January to June

- Right: the run moves to Friday, May 14, or else the line is refused. `9:00 to 17:00` alone means weekdays, and so
  does `9:00 to 17:00 except July to December`. NOTES.md says that "from … to" and "starting" narrow days.
- Got: it runs on Saturday, May 15. "Hourly during office hours" runs on every Saturday and Sunday of those months.
  `office hours 9:00 to 17:00 starting 2027-01-04` makes May 15 a working day too.

**3. "Starting" takes away months that are added after it.**

      when at 9am in December starting 2027-12-15 and in March

- Right: 48 runs, as with "… and March". NOTES.md says that "starting" narrows the days just before it, and that
  "and" adds more days.
- Got: 17 runs, with none in March. "On July 4 and in December starting 2027-12-15" loses July 4 in the same way,
  where "on Mondays and on Fridays starting 2027-12-15" is refused as unclear.

**4. An interval loses its last run if the clocks skip the time at which its hours end.** Use `home New_York`, with
example/zones.txt.

      when every 2 hours from 10pm to 2am

- Right: 1,095 runs, with one at 03:00 on March 14. That's two real hours after midnight's. NOTES.md says that the
  hours include their end, and README.md that a skipped time runs as the clocks jump. "At 10pm, midnight and 2am" and
  "every 30 minutes from 2am to 2:30am" both run then.
- Got: 1,094 runs. That night has only 22:00 and 00:00.

**5. A comma that says which day is meant is accepted after "the first working day" or "the first weekday".**

      when at 9am on the first working day, April 1

- Right: a refusal, by NOTES.md's rule on commas, as for "the first Thursday, April 1" and "the last working day,
  December 31".
- Got: 12 runs, one in every month.

### For the owner to decide
I saw each of these. The first four are gaps that README.md, NOTES.md or the last closing note already names.
1. Should a wait that crosses New Year get a warning, as a move does? With `at 23:50 on 2027-12-31`, `on cloud, pune`
   and `stagger 20 minutes`, pune has no run in 2027, and nothing tells you to keep that job in 2028's plan. And a new
   staggered `daily at 23:50` starts on pune at 00:10 on January 1, before cloud has ever run it.
2. Should a holiday that's still needed be warned of? With a holiday on `2027-12-31`, "the last day or the working day
   after" moves to 2028-01-03. The plan for 2028 needs that holiday, but warns that it "has no date in 2028". Take it
   out, and December's run is in neither year's tables.
3. Should months after an exception and a time be refused? "Every day except Sundays at 9am from June to August" runs
   352 times, all year round, since the months are taken to narrow the Sundays.
4. Should a job named `backup (pune)` be refused beside a staggered `backup`? The calendar lists both under that name.
5. Should "the 15th and the 3rd working day" be refused, as "the 15th and the last working day" is? It's read as the
   15th working day and the 3rd, so January's runs are on the 5th and the 21st.
6. Should a zone's table that ends the year on another offset get a warning? Leave out New York's November change,
   and a UTC server runs every job an hour early from then on, while the calendar shows the times that you wrote.
