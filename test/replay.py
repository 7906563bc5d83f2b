#!/usr/bin/env python3
"""Replays the tables for some chosen sentences on ten servers. Each sentence is worked out again here."""
import datetime

from replaying import Year, date_of, skip_without_gnu_date

SERVERS = [("UTC", "literal"), ("Kathmandu", "literal")] + [
    (zone, timer) for zone in ["New_York", "London", "Sydney", "Nuuk"] for timer in ["literal", "vixie"]
]
YEAR = Year(2027, "New_York")


def is_weekday(date):
    return date.weekday() < 5


def is_last_friday(date):
    return date.weekday() == 4 and (date + datetime.timedelta(7)).month != date.month


JOBS = {
    "every 90 minutes during office hours": [
        at + 90 * step for at in YEAR.daily(9, 0, is_weekday) for step in range(6)
    ],
    "the last Friday of the month": YEAR.daily(0, 0, is_last_friday),
    "on weekdays at 11:45pm except July 5": YEAR.daily(
        23, 45, lambda date: is_weekday(date) and (date.month, date.day) != (7, 5)
    ),
    "every other day at noon starting 2027-01-08": YEAR.daily(
        12, 0, lambda date: date.toordinal() - datetime.date(2027, 1, 8).toordinal() in range(0, 365, 2)
    ),
    "every 20 minutes": list(YEAR.minutes[::20]),
    "hourly on weekends": [
        at
        for at in YEAR.minutes
        if YEAR.home.wall(at) % 60 == 0 and not is_weekday(date_of(YEAR.home.wall(at) // 1440))
    ],
}
# These fall in or beside an hour that some server skips or repeats.
for hour in [1, 2, 11, 12, 20, 21]:
    JOBS[f"every day at {hour}:30"] = YEAR.daily(hour, 30)


def replay(limit):
    result = YEAR.compile(JOBS, SERVERS, limit)
    assert result.returncode == 0, result.stderr
    return YEAR.check_tables(JOBS, SERVERS, limit)


skip_without_gnu_date()

roomy = replay(1000)
YEAR.check_calendar(JOBS)
for zone in ["New_York", "London", "Sydney"]:
    assert roomy[zone, "vixie", "hourly on weekends"] in range(1, 13), zone

tight = replay(8)
assert None in tight.values()
for key, size in roomy.items():
    assert size is None or size > 8 or tight[key] is not None, f"needless guard: {key}"
