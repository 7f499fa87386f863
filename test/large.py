#!/usr/bin/env python3
"""Publishes a rulebook far larger than a real one, and checks every date against Python's."""
import csv
import datetime
import os
import random
import subprocess

ONE_DAY = datetime.timedelta(days=1)
START = datetime.date(2020, 1, 1)
rng = random.Random(1)

closed = {f"c{n}": {START + ONE_DAY * rng.randrange(5000) for _ in range(200)} for n in range(30)}
lines = []
for calendar, dates in closed.items():
    lines += [f"calendar {calendar}"] + [f'holiday "Feast" {date}' for date in sorted(dates)]


def count(date, distance, calendars):
    left = abs(distance)
    while left:
        date += ONE_DAY if distance > 0 else -ONE_DAY
        if date.weekday() < 5 and not any(date in closed[name] for name in calendars):
            left -= 1
    return date


def follow(links, reference, set_dates):
    """Each deadline of a chain, with its date for this reference day."""
    date = reference
    for name, distance, calendars in links:
        date = set_dates.get((name, reference)) or count(date, distance, calendars)
        yield name, date


def all_dates(set_dates):
    return {
        (name, reference): date
        for links in chains
        for reference in month_ends
        for name, date in follow(links, reference, set_dates)
    }


month_ends = [datetime.date(y, m, 1) - ONE_DAY for y in range(2025, 2030) for m in range(1, 13)]
chains = []
for chain in range(50):
    anchor = "month end"
    names = [f"d{chain}-{depth}" for depth in range(20)]
    chains.append([])
    for name in names:
        calendars = rng.sample(sorted(closed), 3)
        distance = rng.choice([-9, -2, -1, 1, 3, 8])
        chains[-1].append((name, distance, calendars))
        side = "after" if distance > 0 else "before"
        lines += [f'deadline {name} "Due"', "calendars " + " ".join(calendars)]
        lines += [f"due {abs(distance)} business days {side} {anchor}"]
        anchor = f"deadline {name}"
    lines += [f'participant p{chain} "Bank"', "calendars c0", "deadlines " + " ".join(names)]

before = all_dates({})
expected = [(str(date), name) for (name, _), date in before.items() if date.year == 2027]
with open("rules", "w") as file:
    file.write("\n".join(lines))
subprocess.run([os.environ["PROGRAM"], "publish", "2027", "rules", "--out", "out"], check=True)


def deadlines_in(path):
    with open(path, encoding="utf-8-sig", newline="") as file:
        return [(row["date"], row["id"]) for row in csv.DictReader(file) if row["kind"] == "deadline"]


assert sorted(deadlines_in("out/timetable.csv")) == sorted(expected)
shares = [row for chain in range(50) for row in deadlines_in(f"out/participants/p{chain}.csv")]
assert sorted(shares) == sorted(expected)

# A strike over New Year moves dates within the year, into it and out of it.
closed["c1"] |= {datetime.date(2027, 12, 20) + ONE_DAY * n for n in range(22)}

# In every month, one deadline of each chain is also set by hand, at or beyond its usual date.
set_dates = {}
for links in chains:
    for reference in month_ends:
        depth = rng.randrange(1, 21)
        name, distance, calendars = links[depth - 1]
        date = dict(follow(links[:depth], reference, {}))[name]
        set_dates[name, reference] = count(date, distance * rng.randrange(4), calendars)
        at = lines.index(f'deadline {name} "Due"') + 1
        lines.insert(at, f"for {reference} due {set_dates[name, reference]}")

moves = [
    f"  Due [{name}] for {reference}: {was:%a %F} -> {now:%a %F}"
    for (name, reference), now in all_dates(set_dates).items()
    if (was := before[name, reference]) != now and 2027 in (was.year, now.year)
]

lines.insert(lines.index("calendar c1") + 1, 'holiday "Strike" 2027-12-20 to 2028-01-10')
with open("revised", "w") as file:
    file.write("\n".join(lines))
command = [os.environ["PROGRAM"], "changes", "2027", "revised", "--was", "rules"]
notice = subprocess.check_output(command, encoding="utf-8").splitlines()
assert moves and sorted(line for line in notice if "[" in line) == sorted(moves)
