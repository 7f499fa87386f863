#!/usr/bin/env python3
"""Publishes a rulebook far larger than a real one, and checks every date against Python's."""
import csv
import datetime
import os
import random
import subprocess

ONE_DAY = datetime.timedelta(days=1)
START = datetime.date(2020, 1, 1)
rng = random.Random(1)

closed = {f"c{n}": {START + ONE_DAY * rng.randrange(5000) for _ in range(200)} for n in range(30)}
lines = []
for calendar, dates in closed.items():
    lines += [f"calendar {calendar}"] + [f'holiday "Feast" {date}' for date in sorted(dates)]


def count(date, distance, calendars):
    left = abs(distance)
    while left:
        date += ONE_DAY if distance > 0 else -ONE_DAY
        if date.weekday() < 5 and not any(date in closed[name] for name in calendars):
            left -= 1
    return date


month_ends = [datetime.date(y, m, 1) - ONE_DAY for y in range(2025, 2030) for m in range(1, 13)]
expected = []
for chain in range(50):
    anchor, dates = "month end", month_ends
    names = [f"d{chain}-{depth}" for depth in range(20)]
    for name in names:
        calendars = rng.sample(sorted(closed), 3)
        distance = rng.choice([-9, -2, -1, 1, 3, 8])
        side = "after" if distance > 0 else "before"
        lines += [f'deadline {name} "Due"', "calendars " + " ".join(calendars)]
        lines += [f"due {abs(distance)} business days {side} {anchor}"]
        anchor, dates = f"deadline {name}", [count(date, distance, calendars) for date in dates]
        expected += [(str(date), name) for date in dates if date.year == 2027]
    lines += [f'participant p{chain} "Bank"', "calendars c0", "deadlines " + " ".join(names)]

with open("rules", "w") as file:
    file.write("\n".join(lines))
subprocess.run([os.environ["PROGRAM"], "publish", "2027", "rules", "--out", "out"], check=True)


def deadlines_in(path):
    with open(path, encoding="utf-8-sig", newline="") as file:
        return [(row["date"], row["id"]) for row in csv.DictReader(file) if row["kind"] == "deadline"]


assert sorted(deadlines_in("out/timetable.csv")) == sorted(expected)
shares = [row for chain in range(50) for row in deadlines_in(f"out/participants/p{chain}.csv")]
assert sorted(shares) == sorted(expected)
