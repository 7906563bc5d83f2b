#!/bin/sh
# Tries the built program, $PROGRAM, on real files. It runs in an empty folder.
set -eu

cat > plan <<'END'
year 2027
home UTC
limit 6
server cloud
  zone UTC
job backup
  when every day at 2:30am
  on cloud
  run backup
END

"$PROGRAM" plan --out new/tables
test "$(grep -c 'backup  02:30$' new/tables/calendar.txt)" = 365
grep -qxF "30 2 * * * backup" new/tables/cloud.cron

code=0
"$PROGRAM" missing --out tables 2> err || code=$?
test "$code" = 2
grep -q 'no such file or folder' err

# The example in README.md.
example=$(dirname "$0")/../example
"$PROGRAM" "$example/plan.txt" "$example/zones.txt" --out tables 2> err
test ! -s err
test "$(ls tables | tr '\n' ' ')" = 'calendar.txt cloud.cron london.cron pune.cron '
test "$(grep -c 'esac; sync-donors$' tables/london.cron)" = 4

# Apart from its two commands, each line that it shows is in the files that were read or written.
sed -n '/^## An example/,/^## What/s/^    //p' "$example/../README.md" | grep -v 'out/timetables' > shown
cat "$example"/* tables/* > real
test -s shown
test -z "$(grep -vxFf real shown)"

# This job needs 10 plain lines and folds into 12. A solver that's given 11 gives up.
sed -e 's/^home UTC/home New_York/' -e 's/^limit 6/limit 11/' -e 's/zone UTC/zone Kolkata/' \
  -e 's/every day at 2:30am/every 30 minutes except on Mondays/' plan > tight
"$PROGRAM" tight "$example/zones.txt" --out tables 2> err
test ! -s err
test "$(grep -c '^[0-9,* ]* backup$' tables/cloud.cron)" = 10
