#!/bin/sh
# Tries a job on which the search for plain lines really gives up, which takes seconds each time.
set -eu

# Compiles the file "plan" at a limit, and expects an exit code. A refusal has to write nothing.
compile() {
  rm -rf tables
  echo "limit $1" > limit
  code=0
  "$PROGRAM" plan limit --out tables 2> err || code=$?
  cat err
  test "$code" = "$2"
  test "$code" = 0 || test ! -e tables
}

# Twelve plain lines can say this job, but the search doesn't find them.
cat > plan <<'END'
job poll
  when every 15 minutes during office hours except July 5, December 24 and in August
  on web
  run poll
year 2028
home Sydney
zone Sydney
  offset +11:00
  change 2028-04-02 03:00 to +10:00
  change 2028-10-01 02:00 to +11:00
zone Nuuk
  offset -02:00
  change 2028-03-25 23:00 to -01:00
  change 2028-10-29 00:00 to -02:00
server web
  zone Nuuk
  timer literal
END

# That's a Sunday.
warning='timetables: warning: plan:2: the exception "December 24" leaves out nothing in 2028'

compile 11 0
test "$(cat err)" = "$warning"
grep -q 'esac; poll$' tables/web.cron

for limit in 12 14; do
  compile $limit 1
  grep -q "plan:1: job poll on web .* gave up at limit $limit\..* plain lines at limit 15$" err
done

compile 15 0
test "$(cat err)" = "$warning"
test "$(grep -c '^[0-9,* ]* poll$' tables/web.cron)" = 15
