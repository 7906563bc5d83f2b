# Notes

## Open questions
- **What does a server's timer do when its own clocks change?** The spec doesn't say, and real ones
  differ. Some fire whenever the clock matches, and Vixie cron and its descendants make up a skipped
  time and pass over a repeated one. A wrong guess runs a job twice or never, so a server whose clocks
  change has to say which kind it has.
- **What if no number of plain lines will do?** Five fields can't tell the two passes of a repeated
  hour apart. That counts as exceeding the limit, and gets a guard.
- **What if even guarded lines exceed the limit?** The limit is taken as firm, so the job is refused.
- **Whose year is it?** Hers: from New Year to New Year on the home clock, wherever the server is.

## Rules that must always hold
1. Over my year, a server starts a job at every minute that I meant, once, and at no other minute.
2. A daily job runs once on the night when clocks go forward and once when they go back, whether
   they are my clocks or the server's.
3. A job gets a date guard only when plain lines would exceed my limit.
4. No job takes more lines than my limit.
5. A sentence that the program doesn't fully understand is refused, and then no file is written.
6. The calendar shows the same runs that the tables start.
