#!/usr/bin/env python3
"""Replays drawn staggered jobs, for two years in a row.

The first server's runs are worked out for three years, and each server's wait is added to them all. Each
year's files have to hold just their share, so no run is lost or doubled at New Year. To try other draws,
give a seed, and then a number of jobs for each year. The usual two are the fewest that meet the closing
check, and slow/replay_stagger.sh draws five.
"""
import collections
import random
import re
import sys

from replaying import ZONES, Year, midnight, skip_without_gnu_date, time_text

# The middle of three years. Among them are leap years and the last year allowed.
MIDDLE_YEARS = [(2027, "New_York"), (2028, "Lord_Howe"), (2029, "Havana"), (9997, "Kiritimati")]

draw = random.Random(int(sys.argv[1]) if len(sys.argv) > 1 else 1)
JOBS_FOR_EACH = int(sys.argv[2]) if len(sys.argv) > 2 else 2


def draw_times():
    """Returns the words, and a date's instants in a year. They're near midnight, or a clock change."""
    first = draw.choice(2 * [draw.randrange(1350, 1440)] + [draw.randrange(180)])
    interval = draw.choice([20, 45, 60])

    def night(year, date):
        opens, closes = (year.home.reaches(midnight(date) + first + step) for step in [0, 121])
        return [opens, *range(opens, closes, interval)]

    return draw.choice([
        (f"at {time_text(first)}", lambda year, date: [year.home.reaches(midnight(date) + first)]),
        (f"every {interval} minutes from {time_text(first)} to {time_text(first + 120)}", night),
    ])


def draw_job(new_years_eve):
    """Returns a sentence, and its runs in a year, with its exception or without."""
    if draw.random() < 0.2:
        interval = draw.choice([35, 105, 360])
        return f"every {interval} minutes", lambda year, is_excepting: year.minutes[::interval]

    times, instants_on = draw_times()
    days, is_due = draw.choice([
        ("daily", lambda date: True),
        ("on weekends", lambda date: date.weekday() >= 5),
        ("the 1st and 31st", lambda date: date.day in [1, 31]),
    ])
    excepted = draw.choice([None, new_years_eve])

    def runs(year, is_excepting):
        dates = [date for date in year.dates if is_due(date) and not (is_excepting and date == excepted)]
        return year.within(at for date in dates for at in instants_on(year, date))

    return f"{times} {days}" + (f" except {excepted}" if excepted else ""), runs


def replay(last_year, year, sentence, runs, servers, stagger):
    """Returns the kinds of thing that it got to try."""
    result = year.compile([sentence], servers, 1000, details=[f" stagger {stagger} minutes"])
    assert result.returncode == 0, result.stderr

    excepted, unexcepted = ([*runs(last_year, choice), *runs(year, choice)] for choice in [True, False])
    losers = []
    for place, (zone, timer) in enumerate(servers):
        meant = year.within(at + place * stagger for at in excepted)
        year.check_tables({sentence: meant}, [(zone, timer)], 1000)
        year.check_calendar({sentence: meant}, f" ({zone}-{timer})")
        if meant != year.within(at + place * stagger for at in unexcepted):
            losers.append(place)

    is_idle = "except" in sentence and not losers
    assert len(re.findall("leaves out nothing", result.stderr)) == is_idle, result.stderr

    last_wait = stagger * (len(servers) - 1)
    tried = {
        "crossed": any(at < year.minutes[0] <= at + last_wait for at in excepted),
        "idle": is_idle,
        "taken from a waiting server": losers and 0 not in losers,
    }
    return [kind for kind, found in tried.items() if found]


skip_without_gnu_date()

tried = collections.Counter()
for middle, home in MIDDLE_YEARS:
    years = [Year(middle + step, home) for step in [-1, 0, 1]]
    zones = [home, *draw.sample([zone for zone in ZONES if zone != home], 2)]
    for _ in range(JOBS_FOR_EACH):
        sentence, runs = draw_job(years[1].dates[-1])
        servers = [(zone, draw.choice(["literal", "vixie"])) for zone in draw.sample(zones, 3)]
        stagger = draw.choice([90, 60, draw.randrange(1, 91)])
        for last_year, year in zip(years, years[1:]):
            try:
                tried.update(replay(last_year, year, sentence, runs, servers, stagger))
            except AssertionError:
                print(year, sentence, servers, stagger, sep="\n")
                raise

assert len(tried) == 3, tried
