#!/usr/bin/env python3
"""Replays a year of the built program's tables, and compares it with what the sentences mean.

Nothing here comes from the program. Clocks are the C library's, each sentence is worked out again
below, and guards are run by the real shell and the real `date`.
"""
import collections
import datetime
import functools
import os
import re
import subprocess
import sys
import time

# Each zone's rule for the C library, and its table for the program.
ZONES = {
    "UTC": ("UTC0", "+00:00"),
    "Kathmandu": ("NPT-5:45", "+05:45"),
    "New_York": ("EST5EDT,M3.2.0,M11.1.0", "-05:00", "03-14 02:00 to -04:00", "11-07 02:00 to -05:00"),
    "London": ("GMT0BST,M3.5.0/1,M10.5.0", "+00:00", "03-28 01:00 to +01:00", "10-31 02:00 to +00:00"),
    "Sydney": ("EST-10EDT,M10.1.0,M4.1.0/3", "+11:00", "04-04 03:00 to +10:00", "10-03 02:00 to +11:00"),
    "Nuuk": ("WGT2WGS,M3.5.0/-1,M10.5.0/0", "-02:00", "03-27 23:00 to -01:00", "10-31 00:00 to -02:00"),
}
SERVERS = [("UTC", "literal"), ("Kathmandu", "literal")] + [
    (zone, timer) for zone in ["New_York", "London", "Sydney", "Nuuk"] for timer in ["literal", "vixie"]
]
START = int(datetime.datetime(2027, 1, 1, 5, tzinfo=datetime.timezone.utc).timestamp()) // 60
YEAR = range(START, START + 365 * 1440)
COMMAND = "echo '100%' # done"


@functools.cache
def walls(zone):
    """What the zone's clocks show at each minute of the year, in minutes since 1970."""
    os.environ["TZ"] = ZONES[zone][0]
    time.tzset()
    offsets = {at: time.localtime(at * 60).tm_gmtoff // 60 for at in YEAR[::60]}
    return [at + offsets[at - at % 60] for at in YEAR]


@functools.cache
def date_of(day):
    return datetime.date(1970, 1, 1) + datetime.timedelta(day)


def daily(hour, minute, on=lambda date: True):
    first = {}
    for at, wall in zip(YEAR, walls("New_York")):
        if wall % 1440 >= hour * 60 + minute:
            first.setdefault(wall // 1440, at)
    return [at for day, at in first.items() if on(date_of(day))]


def is_weekday(date):
    return date.weekday() < 5


def is_last_friday(date):
    return date.weekday() == 4 and (date + datetime.timedelta(7)).month != date.month


JOBS = {
    "every 90 minutes during office hours": [
        at + 90 * step for at in daily(9, 0, is_weekday) for step in range(6)
    ],
    "the last Friday of the month": daily(0, 0, is_last_friday),
    "on weekdays at 11:45pm except July 5": daily(
        23, 45, lambda date: is_weekday(date) and (date.month, date.day) != (7, 5)
    ),
    "every other day at noon starting 2027-01-08": daily(
        12, 0, lambda date: date.toordinal() - datetime.date(2027, 1, 8).toordinal() in range(0, 365, 2)
    ),
    "every 20 minutes": list(YEAR[::20]),
    "hourly on weekends": [
        at
        for at, wall in zip(YEAR, walls("New_York"))
        if wall % 60 == 0 and not is_weekday(date_of(wall // 1440))
    ],
}
# These fall in or beside an hour that some server skips or repeats.
for hour in [1, 2, 11, 12, 20, 21]:
    JOBS[f"every day at {hour}:30"] = daily(hour, 30)


def compile_plan(limit):
    lines = ["year 2027", "home New_York", f"limit {limit}"]
    for name, (_, offset, *changes) in ZONES.items():
        lines += [f"zone {name}", f" offset {offset}"] + [f" change 2027-{change}" for change in changes]
    for zone, timer in SERVERS:
        lines += [f"server {zone}-{timer}", f" zone {zone}", f" timer {timer}"]
    names = ", ".join(f"{zone}-{timer}" for zone, timer in SERVERS)
    for number, sentence in enumerate(JOBS):
        lines += [f"job job{number}", f" when {sentence}", f" on {names}", f" run {COMMAND}"]
    with open("plan", "w") as plan:
        plan.write("\n".join(lines))
    subprocess.run([os.environ["PROGRAM"], "plan", "--out", "out"], check=True)


@functools.cache
def wakings(zone, is_adjusted):
    """For each time of day, the minutes at which the timer looks at it, and the dates that it uses."""
    found = collections.defaultdict(list)
    done = walls(zone)[0] - 1
    for at, wall in zip(YEAR, walls(zone)):
        for looked_at in range(done + 1, wall + 1) if is_adjusted else [wall]:
            found[looked_at % 1440].append((at, date_of(looked_at // 1440)))
        done = max(done, wall)
    return found


def starts(line, zone, timer):
    *fields, command = line.split(" ", 5)
    assert all(re.fullmatch(r"\*|\d+(,\d+)*", field) for field in fields), line
    assert not re.search(r"(?<!\\)%", command), line
    minutes, hours, days, months, weekdays = (
        range(size) if field == "*" else [int(number) for number in field.split(",")]
        for field, size in zip(fields, [60, 24, 32, 13, 7])
    )
    join = all if "*" in (fields[2], fields[4]) else any
    times = wakings(zone, timer == "vixie" and "*" not in fields[:2])
    fired = [
        at
        for hour in hours
        for minute in minutes
        for at, date in times[hour * 60 + minute]
        if date.month in months and join([date.day in days, date.isoweekday() % 7 in weekdays])
    ]
    command = command.replace("\\%", "%")
    if command == COMMAND:
        return fired
    return [at for at, is_run in zip(fired, run_guarded(command, fired, zone)) if is_run]


def run_guarded(command, minutes, zone):
    """Runs the command as if at each minute. To be quick, `date` is asked about them all at once."""
    formats = re.findall(r"\$\(date (\S+?)\)", command)
    printed = subprocess.run(
        ["date", "-f", "-", " ".join(formats).replace(" +", " ")],
        input="".join(f"@{at * 60}\n" for at in minutes),
        env={**os.environ, "TZ": ZONES[zone][0]}, text=True, capture_output=True, check=True,
    ).stdout
    for number, form in enumerate(formats):
        command = command.replace(f"$(date {form})", f"$printed{number}")
    script = f"while read -r printed0 printed1; do echo \"$(\n{command}\n)\"; done"
    output = subprocess.run(["sh", "-c", script], input=printed, text=True, capture_output=True, check=True)
    lines = output.stdout.splitlines()
    assert len(lines) == len(minutes) and set(lines) <= {"", "100%"}, command
    return [line == "100%" for line in lines]


def check_tables(limit):
    """Returns how many lines each job has on each server, or None where it has guards."""
    plain_sizes = {}
    for zone, timer in SERVERS:
        with open(f"out/{zone}-{timer}.cron") as table:
            sections = table.read().split("\n\n")[1:]
        for section, (sentence, meant) in zip(sections, JOBS.items(), strict=True):
            lines = [line for line in section.splitlines() if not line.startswith("#")]
            started = sorted(at for line in lines for at in starts(line, zone, timer))
            assert started == sorted(meant) and len(lines) <= limit, (zone, timer, section)
            plain_sizes[zone, timer, sentence] = None if "case " in section else len(lines)
    return plain_sizes


def check_calendar():
    with open("out/calendar.txt") as calendar:
        text = calendar.read()
    shown = collections.defaultdict(list)
    for line in text[text.index("January 2027\n"):].splitlines():
        if line.endswith(" 2027"):
            month = time.strptime(line, "%B %Y").tm_mon
        elif line[:8].strip():
            date = datetime.date(2027, month, int(line[6:8]))
            assert line[2:5] == date.strftime("%a"), line
        if not line[10:].startswith("job"):
            continue
        name, pieces = line[10:].split(None, 1)
        for piece in pieces.split(", "):
            times = [int(hour) * 60 + int(minute) for hour, minute in re.findall(r"(\d\d):(\d\d)", piece)]
            step = int(piece.split()[-2]) if "every" in piece else 1
            shown[name] += [(date, minute) for minute in range(times[0], times[-1] + 1, step)]
    for number, (sentence, meant) in enumerate(JOBS.items()):
        at_home = [walls("New_York")[at - START] for at in sorted(meant)]
        assert shown[f"job{number}"] == [(date_of(wall // 1440), wall % 1440) for wall in at_home], sentence


if subprocess.run(["date", "-f", "-"], input=b"@0", capture_output=True).returncode != 0:
    with open(os.environ["SKIP_FILE"], "w") as skip:
        skip.write("needs GNU date")
    sys.exit()

compile_plan(1000)
roomy = check_tables(1000)
check_calendar()
for zone in ["New_York", "London", "Sydney"]:
    assert roomy[zone, "vixie", "hourly on weekends"] in range(1, 13), zone

compile_plan(8)
tight = check_tables(8)
assert None in tight.values()
for key, size in roomy.items():
    assert size is None or size > 8 or tight[key] is not None, f"needless guard: {key}"
