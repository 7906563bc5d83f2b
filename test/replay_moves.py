#!/usr/bin/env python3
"""Replays drawn plans with holidays and moves, for two years in a row.

What a plan means is worked out once, with no regard to years, and each year's files have to hold just
their share of it. So no due date is lost or run twice at New Year. To try other draws, give a seed.
"""
import calendar
import collections
import datetime
import functools
import random
import re
import sys

from replaying import Year, midnight, skip_without_gnu_date

# The second year begins on a Saturday, begins on a Monday, or is the last one allowed.
FIRST_YEARS = [(2027, "New_York"), (2028, "Sydney"), (9997, "UTC")]
PLANS_FOR_EACH = 40
SERVERS = [("UTC", "literal")]
DAY = datetime.timedelta(1)

draw = random.Random(int(sys.argv[1]) if len(sys.argv) > 1 else 1)


def draw_stretch(lengths):
    """Most begin near New Year."""
    first = datetime.date(2001, 1, 1) + DAY * draw.choice([draw.randrange(-12, 5), draw.randrange(365)])
    last = first + DAY * draw.choice(lengths)
    ends = [(date.month, date.day) for date in [first, last]]

    def has(date):
        day = (date.month, date.day)
        return ends[0] <= day <= ends[1] if ends[0] <= ends[1] else not ends[1] < day < ends[0]

    return " to ".join(f"{calendar.month_name[month]} {day}" for month, day in dict.fromkeys(ends)), has


def draw_holiday():
    text, has = draw_stretch([0, 0, 1, 6])
    if draw.random() < 0.3:
        return text, has
    return f"{text} observed on the nearest weekday", lambda date: (
        has(date) or (date.weekday() == 4 and has(date + DAY)) or (date.weekday() == 0 and has(date - DAY))
    )


class Plan:
    def __init__(self):
        self.holidays = [draw_holiday() for _ in range(3)]
        week, weekdays = draw.choice([("weekdays", range(5)), ("daily", range(7)), ("Sundays", [6])])
        closure, is_closed = draw_stretch([0, 9, 27, 45])
        self.lines = [f"office hours 9:00 to 11:00 {week} except {closure}"]
        for number, (text, _) in enumerate(self.holidays):
            self.lines += [f"holiday off{number}", f" when {text}"]
        self.is_working = functools.cache(
            lambda date: date.weekday() in weekdays and not is_closed(date) and not self.is_holiday(date)
        )

        days, self.is_named = draw.choice(self.kinds_of_days())
        exception, self.is_excepted = draw.choice([("", lambda date: False), *self.kinds_of_days()[3:]])
        move, self.step = draw.choice([("", 0), *2 * [("or the working day before", -1), ("or the business day after", 1)]])
        times, self.times = draw.choice([
            ("at 9am", [540]),
            ("hourly during office hours", [540, 600]),
            ("every 2 hours from 11pm to 1am", [1380, 1500]),
        ])
        self.keeps_to_office = "office" in times
        self.sentence = " ".join(f"{days} {move} {times} {exception and 'except'} {exception}".split())

    def is_holiday(self, date):
        return any(has(date) for _, has in self.holidays)

    def working_days(self, date):
        month = (date.replace(day=day + 1) for day in range(calendar.monthrange(date.year, date.month)[1]))
        return [each for each in month if self.is_working(each)]

    def kinds_of_days(self):
        return [
            ("on the 1st and last day", lambda date: 1 in [date.day, (date + DAY).day]),
            ("on working days", self.is_working),
            ("the first and third working day", lambda date: date in self.working_days(date)[:3:2]),
            ("the last working day", lambda date: date in self.working_days(date)[-1:]),
            ("holidays", self.is_holiday),
            ("Fridays", lambda date: date.weekday() == 4),
            draw_stretch([0, 3, 20]),
        ]

    def landings(self, dates, is_excepted):
        """Returns the date on which each due date runs, or None if that's too far."""
        def landing(due):
            nearby = (due + DAY * self.step * distance for distance in range(32))
            return next((date for date in nearby if self.is_working(date) and not is_excepted(date)), None)

        due_dates = [date for date in dates if self.is_named(date) and not is_excepted(date)]
        if self.step:
            return {due: landing(due) for due in due_dates}
        return {due: due for due in due_dates if self.is_working(due) or not self.keeps_to_office}

    def runs(self, year, landings):
        dates = set(landings.values()) & set(year.dates)
        return year.within(year.home.reaches(midnight(date) + time) for date in dates for time in self.times)


def notes(year):
    """Reads the calendar's notes about holidays and moves, with their dates."""
    with open("out/calendar.txt") as text:
        for line in text.read().splitlines():
            if heading := re.fullmatch(rf"(\w+) {year.number}", line):
                month = list(calendar.month_name).index(heading[1])
            elif day := re.match(r"  [A-Z]\w\w ([ \d]\d)  ", line):
                date = datetime.date(year.number, month, int(day[1]))
            if line[10:].startswith(("* Holiday", "* job")):
                yield date, line[10:]


def replay(year, plan, dates, landings):
    """Returns the kinds of thing that it got to try."""
    result = year.compile([plan.sentence], SERVERS, 1000, plan.lines)
    own = {due: lands for due, lands in landings.items() if due.year == year.number}
    if stranded := [due for due, lands in own.items() if lands is None]:
        assert result.returncode == 1 and f"is due on {stranded[0]}, and" in result.stderr, result.stderr
        return ["refused"]

    assert result.returncode == 0, result.stderr
    jobs = {plan.sentence: plan.runs(year, landings)}
    year.check_tables(jobs, SERVERS, 1000)
    year.check_calendar(jobs)

    moved_in = {due: lands for due, lands in landings.items() if lands not in [None, due] and lands.year == year.number}
    meant = [(lands, f"* job0 is moved here from {due}.") for due, lands in moved_in.items()]
    for number, (_, has) in enumerate(plan.holidays):
        meant += [(date, f"* Holiday: off{number}.") for date in year.dates[1:] if has(date)]
    assert sorted(notes(year)) == sorted(meant)

    moved_out = [str(due) for due, lands in own.items() if lands.year != year.number]
    assert re.findall(r"is due on (\S+), but", result.stderr) == moved_out, result.stderr

    unexcepted = plan.landings(dates, lambda date: False)
    is_needed = any(due.year == year.number and not lands and plan.is_excepted(due) for due, lands in unexcepted.items())
    is_idle = "except" in plan.sentence and not is_needed and set(plan.runs(year, unexcepted)) <= set(jobs[plan.sentence])
    assert len(re.findall(r"plan:(?!1:).* leaves out nothing", result.stderr)) == is_idle, result.stderr

    tried = {"in": any(due.year != year.number for due in moved_in), "out": moved_out, "idle": is_idle}
    return [kind for kind, found in tried.items() if found]


skip_without_gnu_date()

tried = collections.Counter()
for first, home in FIRST_YEARS:
    years = [Year(first, home), Year(first + 1, home)]
    dates = [datetime.date(first - 1, 10, 1) + DAY * passed for passed in range(2 * 366 + 180)]
    for _ in range(PLANS_FOR_EACH):
        plan = Plan()
        landings = plan.landings(dates, plan.is_excepted)
        for year in years:
            try:
                tried.update(replay(year, plan, dates, landings))
            except AssertionError:
                print(year, plan.sentence, *plan.lines, sep="\n")
                raise

assert all(tried[kind] >= 3 for kind in ["refused", "in", "out", "idle"]), tried
