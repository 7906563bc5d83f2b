#!/bin/sh
# Compiles a large plan: the densest job, the one with the most lines, and a hundred ordinary ones.
set -eu

job() { printf 'job %s\n when %s\n on %s\n run %s\n' "$1" "$2" "$3" "$1"; }

{
  printf 'year 2027\nhome New_York\nlimit 8\n'
  printf 'server cloud\n zone UTC\nserver london\n zone London\n timer vixie\n'
  job dense 'every minute' 'cloud, london'
  job ragged 'every 61 minutes' cloud
  echo ' limit 1440'
  number=0
  while [ $number -lt 100 ]; do
    job "job$number" "on weekdays at $((number % 24)):$((10 + number / 2))" 'cloud, london'
    number=$((number + 1))
  done
} > plan

"$PROGRAM" plan "$(dirname "$0")/../example/zones.txt" --out tables
grep -qxF '* * * * * dense' tables/london.cron
test "$(grep -c ' ragged$' tables/cloud.cron)" = 1440
test "$(grep -c '^# job' tables/london.cron)" = 100
test "$(grep -c ' dense  *00:00 to' tables/calendar.txt)" = 365

# A thousand holidays shut the office from the 1st to the 20th, so a hundred jobs have long moves.
{
  printf 'year 2027\nhome UTC\nlimit 20\nserver cloud\n zone UTC\noffice hours 9:00 to 17:00 daily\n'
  number=0
  while [ $number -lt 1000 ]; do
    printf 'holiday off%s\n when the %sth\n' $number $((number % 20 + 1))
    test $number -ge 100 || job "job$number" 'daily or the working day after except the 21st' cloud
    number=$((number + 1))
  done
} > plan

"$PROGRAM" plan --out tables
test "$(grep -c '\* Holiday' tables/calendar.txt)" = 12000
test "$(grep -c 'is moved here' tables/calendar.txt)" = $((100 * 12 * 20))
test "$(grep -c '^job.*: 113 runs' tables/calendar.txt)" = 100

# The longest stagger has 181 servers. Each but the first begins the year with runs left from the last.
{
  printf 'year 2027\nhome New_York\nlimit 8\n'
  for number in $(seq 0 180); do printf 'server s%s\n zone UTC\n' "$number"; done
  job often 'every 30 minutes' "$(seq -s, -f 's%g' 0 180)"
  echo ' stagger 1 minute'
} > plan

"$PROGRAM" plan "$(dirname "$0")/../example/zones.txt" --out tables
grep -qxF '# Starts 180 minutes after s0.' tables/s180.cron
grep -qxF '29,59 * * * * often' tables/s179.cron
test "$(grep -c '^often (s[0-9]*): 17,520 runs' tables/calendar.txt)" = 181
