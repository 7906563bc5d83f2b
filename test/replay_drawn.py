#!/usr/bin/env python3
"""Replays the tables for drawn sentences, in many home zones and years.

Each piece of a sentence is drawn together with what README.md and NOTES.md say that it means. The
draws are the same on every run. To try others, give a seed, with the program's path in PROGRAM.
"""
import calendar
import datetime
import random
import re
import sys

from replaying import ZONES, Year, midnight, skip_without_gnu_date, time_text

# There are leap years, a century that isn't one, and the last year allowed.
YEARS = [2028, 2029, 2032, 2033, 2100, 2400, 9998]
JOBS_IN_EACH_HOME = 6
ORDINALS = ["first", "second", "third", "fourth", "fifth"]

draw = random.Random(int(sys.argv[1]) if len(sys.argv) > 1 else 1)


def some_date(year):
    """The ends of the year and of February are where dates go wrong."""
    awkward = [year.dates[1], year.dates[-1], year.dates[60]]
    return draw.choice(awkward if draw.random() < 0.3 else year.dates[1:])


def day_text(date):
    return f"{calendar.month_name[date.month]} {date.day}"


def same_month(date, counts):
    month = (date.replace(day=day + 1) for day in range(calendar.monthrange(date.year, date.month)[1]))
    return [each for each in month if counts(each)]


def draw_rule(year):
    weekday, other = draw.sample(range(7), 2)
    name, other_name = calendar.day_name[weekday], calendar.day_name[other]
    nth, day, stride = draw.randrange(5), draw.choice([28, 29, 30]), draw.randrange(2, 12)
    start = some_date(year) - datetime.timedelta(200)
    first = start + datetime.timedelta((weekday - start.weekday()) % 7)
    return draw.choice([
        ("every day", lambda date: True),
        ("on weekdays", lambda date: date.weekday() < 5),
        ("on weekends", lambda date: date.weekday() >= 5),
        (f"on {name}s and {other_name}s", lambda date: date.weekday() in [weekday, other]),
        (f"{name} to {other_name}", lambda date: (date.weekday() - weekday) % 7 <= (other - weekday) % 7),
        (f"the 1st and {day}th", lambda date: date.day in [1, day]),
        ("the last day", lambda date: (date + datetime.timedelta(1)).day == 1),
        ("the last weekday", lambda date: date == same_month(date, lambda each: each.weekday() < 5)[-1]),
        (f"the last {name}", lambda date: date == same_month(date, lambda each: each.weekday() == weekday)[-1]),
        (f"the {ORDINALS[nth]} {name}", lambda date: date.weekday() == weekday and (date.day - 1) // 7 == nth),
        (f"every {stride} days starting {start}", lambda date: (date - start).days in range(0, 999, stride)),
        (f"every other {name} starting {start}", lambda date: (date - first).days in range(0, 999, 14)),
    ])


def draw_part_of_year(year):
    months = draw.sample(range(1, 13), 2)
    first, last = draw.sample([(date.month, date.day) for date in year.dates[1:]], 2)
    ends = [day_text(datetime.date(year.number, *end)) for end in [first, last]]

    def is_between(date):
        day = (date.month, date.day)
        return first <= day <= last if first < last else not last < day < first

    return draw.choice(3 * [("", lambda date: True)] + [
        ("in " + " and ".join(calendar.month_name[month] for month in months), lambda date: date.month in months),
        (f"from {ends[0]} to {ends[1]}", is_between),
    ])


def draw_exception(year):
    day, month = some_date(year), draw.randrange(1, 13)
    return draw.choice(3 * [("", lambda date: False)] + [
        (f"except {day_text(day)}", lambda date: (date.month, date.day) == (day.month, day.day)),
        (f"except {day} and in {calendar.month_name[month]}", lambda date: date == day or date.month == month),
    ])


def draw_times(year):
    """Times are mostly at night, when clocks change. What they mean is a date's instants."""
    first, second = (draw.choice([draw.randrange(96), draw.randrange(-8, 16) % 96]) * 15 for _ in range(2))
    interval = draw.choice([15, 20, 45, 60, 90, 120])
    length = interval + draw.randrange(0, 240, 15)

    def at(*times):
        return lambda date: [year.home.reaches(midnight(date) + each) for each in times]

    def spaced(opening, size):
        def instants(date):
            opens, closes = at(opening, opening + size)(date)
            return [opens, *range(opens, closes, interval)]

        return instants

    in_office = spaced(9 * 60, 8 * 60)
    return draw.choice([
        (f"at {time_text(first)}", at(first)),
        (f"at {time_text(first)} and {time_text(second)}", at(first, second)),
        (f"every {interval} minutes", spaced(0, 1440)),
        (f"every {interval} minutes from {time_text(first)} to {time_text(first + length)}", spaced(first, length + 1)),
        (f"every {interval} minutes during office hours", lambda date: in_office(date) if date.weekday() < 5 else []),
    ])


def draw_job(year):
    if draw.random() < 0.1:
        interval = draw.choice([45, 360, 1500])
        return f"every {interval} minutes", list(year.minutes[::interval])
    times, instants_on = draw_times(year)
    (rule, is_due), (part, is_in_part), (exception, is_left_out) = (
        piece(year) for piece in [draw_rule, draw_part_of_year, draw_exception]
    )
    dates = [date for date in year.dates if is_due(date) and is_in_part(date) and not is_left_out(date)]
    sentence = " ".join(f"{times} {rule} {part} {exception}".split())
    return sentence, year.within(at for date in dates for at in instants_on(date))


def replay(year, jobs, server, limit):
    """Returns the job's number of lines, or None if it has guards."""
    result = year.compile(jobs, [server], limit)
    assert result.returncode == 0, (year, list(jobs), server, result.stderr)
    [size] = year.check_tables(jobs, [server], limit).values()
    return size


def tightest_limit(year, jobs, server):
    refusal = re.search(r"takes (\d+) lines even with", year.compile(jobs, [server], 1).stderr)
    return int(refusal[1]) if refusal else 1


skip_without_gnu_date()

guarded = 0
for home in ZONES:
    year = Year(draw.choice(YEARS), home)
    zone = draw.choice([home, *ZONES])
    for _ in range(JOBS_IN_EACH_HOME):
        jobs = dict([draw_job(year)])
        server = (zone, draw.choice(["literal", "vixie"]))
        roomy = replay(year, jobs, server, 1000)
        year.check_calendar(jobs)

        limit = tightest_limit(year, jobs, server)
        if replay(year, jobs, server, limit) is None:
            assert roomy is None or roomy > limit, f"needless guard: {year}, {list(jobs)}, {server}"
            guarded += 1

assert guarded >= len(ZONES), "too few of the jobs had guards to try"
