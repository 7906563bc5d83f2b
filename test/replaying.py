"""Replays a year of the built program's tables, and reads its calendar, for the scripts beside this.

Nothing here comes from the program. Clocks are the C library's, and guards are run by the real shell
and the real `date`. Instants and wall times are in minutes since 1970.
"""
import bisect
import collections
import datetime
import functools
import itertools
import os
import re
import subprocess
import sys
import time

# Each zone's rule for the C library.
ZONES = {
    "UTC": "UTC0",
    "Kathmandu": "NPT-5:45",
    "Kiritimati": "LINT-14",
    "Pago_Pago": "SST11",
    "New_York": "EST5EDT,M3.2.0,M11.1.0",
    "London": "GMT0BST,M3.5.0/1,M10.5.0",
    "Sydney": "EST-10EDT,M10.1.0,M4.1.0/3",
    "Nuuk": "WGT2WGS,M3.5.0/-1,M10.5.0/0",  # It skips the last hour of a day.
    "Havana": "CST5CDT,M3.2.0/0,M11.1.0/1",  # It skips and repeats midnight.
    "St_Johns": "NST3:30NDT,M3.2.0/0:30,M11.1.0/0:30",  # It goes back into the day before.
    "Lord_Howe": "LHS-10:30LHD-11,M10.1.0,M4.1.0",  # It moves by half an hour.
    "Troll": "UTC0CES-2,M3.5.0/1,M10.5.0/3",  # It moves by two hours.
}
COMMAND = "echo '100%' # done"


@functools.cache
def date_of(day):
    return datetime.date(1970, 1, 1) + datetime.timedelta(day)


def midnight(date):
    return (date - datetime.date(1970, 1, 1)).days * 1440


def time_text(wall):
    return f"{wall // 60 % 24:02}:{wall % 60:02}"


def offset_text(offset):
    return ("-" if offset < 0 else "+") + time_text(abs(offset))


class Clock:
    """What a zone's clocks show from a few days before a year until a few days after it."""

    def __init__(self, zone, year):
        os.environ["TZ"] = ZONES[zone]
        time.tzset()
        self.zone = zone
        self.first = midnight(datetime.date(year, 1, 1)) - 3 * 1440
        quarters = range(self.first, self.first + 372 * 1440, 15)
        self.offsets = {at: time.localtime(at * 60).tm_gmtoff // 60 for at in quarters}
        self.walls = [at + offset + step for at, offset in self.offsets.items() for step in range(15)]
        self.latest = list(itertools.accumulate(self.walls, max))

    def wall(self, at):
        return self.walls[at - self.first]

    def reaches(self, wall):
        return self.first + bisect.bisect_left(self.latest, wall)

    def table(self):
        lines = [f"zone {self.zone}", f" offset {offset_text(self.offsets[self.first])}"]
        for (_, before), (at, after) in itertools.pairwise(self.offsets.items()):
            if before != after:
                wall = at + before
                lines += [f" change {date_of(wall // 1440)} {time_text(wall)} to {offset_text(after)}"]
        return lines


class Year:
    """A year on a home clock. A server is a zone and a kind of timer."""

    def __init__(self, number, home):
        self.number = number
        self.clock = functools.cache(lambda zone: Clock(zone, number))
        self.wakings = functools.cache(self.find_wakings)
        self.home = self.clock(home)
        start, end = (midnight(datetime.date(each, 1, 1)) for each in [number, number + 1])
        self.minutes = range(self.home.reaches(start), self.home.reaches(end))

        # The night of last New Year's Eve may reach into the year.
        self.dates = [date_of(day) for day in range(start // 1440 - 1, end // 1440)]

    def within(self, instants):
        return sorted({at for at in instants if at in self.minutes})

    def daily(self, hour, minute, on=lambda date: True):
        return self.within(
            self.home.reaches(midnight(date) + hour * 60 + minute) for date in self.dates if on(date)
        )

    def compile(self, sentences, servers, limit, more=(), details=()):
        lines = [*more, f"year {self.number}", f"home {self.home.zone}", f"limit {limit}"]
        for zone in sorted({self.home.zone} | {zone for zone, _ in servers}):
            lines += self.clock(zone).table()
        for zone, timer in servers:
            lines += [f"server {zone}-{timer}", f" zone {zone}", f" timer {timer}"]
        names = ", ".join(f"{zone}-{timer}" for zone, timer in servers)
        for number, sentence in enumerate(sentences):
            lines += [f"job job{number}", f" when {sentence}", f" on {names}", f" run {COMMAND}", *details]
        with open("plan", "w") as plan:
            plan.write("\n".join(lines))
        return subprocess.run([os.environ["PROGRAM"], "plan", "--out", "out"], text=True, capture_output=True)

    def find_wakings(self, zone, is_adjusted):
        """For each time of day, the minutes at which the timer looks at it, and the dates that it uses."""
        clock = self.clock(zone)
        found = collections.defaultdict(list)
        done = clock.latest[self.minutes[0] - 1 - clock.first]
        for at, wall in zip(self.minutes, clock.walls[self.minutes[0] - clock.first:]):
            for looked_at in range(done + 1, wall + 1) if is_adjusted else [wall]:
                found[looked_at % 1440].append((at, date_of(looked_at // 1440)))
            done = max(done, wall)
        return found

    def starts(self, line, zone, timer):
        *fields, command = line.split(" ", 5)
        assert all(re.fullmatch(r"\*|\d+(,\d+)*", field) for field in fields), line
        assert not re.search(r"(?<!\\)%", command), line
        minutes, hours, days, months, weekdays = (
            range(size) if field == "*" else [int(number) for number in field.split(",")]
            for field, size in zip(fields, [60, 24, 32, 13, 7])
        )
        join = all if "*" in (fields[2], fields[4]) else any
        times = self.wakings(zone, timer == "vixie" and "*" not in fields[:2])
        fired = [
            at
            for hour in hours
            for minute in minutes
            for at, date in times[hour * 60 + minute]
            if date.month in months and join([date.day in days, date.isoweekday() % 7 in weekdays])
        ]
        command = command.replace("\\%", "%")
        if command == COMMAND:
            return fired
        return [at for at, is_run in zip(fired, run_guarded(command, fired, zone)) if is_run]

    def check_tables(self, jobs, servers, limit):
        """`jobs` gives each sentence's runs. Returns how many lines each takes, or None if it has guards."""
        plain_sizes = {}
        for zone, timer in servers:
            with open(f"out/{zone}-{timer}.cron") as table:
                sections = table.read().split("\n\n")[1:]
            for section, (sentence, meant) in zip(sections, jobs.items(), strict=True):
                lines = [line for line in section.splitlines() if not line.startswith("#")]
                started = sorted(at for line in lines for at in self.starts(line, zone, timer))
                assert started == sorted(meant) and len(lines) <= limit, (self, zone, timer, section)
                plain_sizes[zone, timer, sentence] = None if "case " in section else len(lines)
        return plain_sizes

    def check_calendar(self, jobs, suffix=""):
        """`suffix` follows each job's name."""
        with open("out/calendar.txt") as calendar:
            lines = calendar.read().splitlines()
        shown = collections.defaultdict(list)
        month = None
        for line in lines:
            if re.fullmatch(rf"\w+ {self.number}", line):
                month = time.strptime(line, "%B %Y").tm_mon
            elif month and line[:8].strip():
                date = datetime.date(self.number, month, int(line[6:8]))
                assert line[2:5] == date.strftime("%a"), line
            if month and line[10:].startswith("job"):
                name, pieces = re.split("  +", line[10:])
                shown[name] += [at for piece in pieces.split(", ") for at in self.read_runs(piece, date)]
        for number, (sentence, meant) in enumerate(jobs.items()):
            by_date = sorted(meant, key=lambda at: (self.home.wall(at) // 1440, at))
            assert shown[f"job{number}{suffix}"] == by_date, (self, sentence)

    def read_runs(self, piece, date):
        """Reads a time or a range of them, as someone who watched the home clock would."""
        times = re.findall(r"(\d\d):(\d\d)( \(second pass\))?", piece)
        instants = []
        for hour, minute, is_second in times:
            wall = midnight(date) + int(hour) * 60 + int(minute)
            at = self.home.reaches(wall)
            if is_second:
                at = self.home.first + self.home.walls.index(wall, at + 1 - self.home.first)
            assert self.home.wall(at) == wall, (date, piece)
            instants.append(at)
        first, last = instants[0], instants[-1]
        assert self.home.wall(last) - self.home.wall(first) == last - first, (date, piece)
        return range(first, last + 1, int(piece.split()[-2]) if piece.endswith("minutes") else 1)

    def __repr__(self):
        return f"{self.number} in {self.home.zone}"


def run_guarded(command, minutes, zone):
    """Runs the command as if at each minute. To be quick, `date` is asked about them all at once."""
    formats = re.findall(r"\$\(date (\S+?)\)", command)
    printed = subprocess.run(
        ["date", "-f", "-", " ".join(formats).replace(" +", " ")],
        input="".join(f"@{at * 60}\n" for at in minutes),
        env={**os.environ, "TZ": ZONES[zone]}, text=True, capture_output=True, check=True,
    ).stdout
    for number, form in enumerate(formats):
        command = command.replace(f"$(date {form})", f"$printed{number}")

    # What the shell does depends only on what `date` prints, so each output is tried once.
    outputs = sorted(set(printed.splitlines()))
    script = f"while read -r printed0 printed1; do echo \"$(\n{command}\n)\"; done"
    lines = subprocess.run(
        ["sh", "-c", script], input="".join(f"{output}\n" for output in outputs),
        text=True, capture_output=True, check=True,
    ).stdout.splitlines()
    assert len(printed.splitlines()) == len(minutes) and set(lines) <= {"", "100%"}, command
    results = dict(zip(outputs, lines, strict=True))
    return [results[output] == "100%" for output in printed.splitlines()]


def skip_without_gnu_date():
    if subprocess.run(["date", "-f", "-"], input=b"@0", capture_output=True).returncode != 0:
        with open(os.environ["SKIP_FILE"], "w") as skip:
            skip.write("needs GNU date")
        sys.exit()
