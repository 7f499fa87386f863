#!/usr/bin/env python3
"""A market that's shut for thousands of years gets the same answer as one that's shut for decades,
and about as soon."""
import os
import pathlib
import random
import resource
import subprocess

MARKETS = pathlib.Path(__file__).resolve().parent.parent / "examples" / "markets.rules"


def run(command, text):
    """The output, and the processor's seconds, which load affects least."""
    pathlib.Path("rules").write_text(text.replace(";", "\n"))
    start = resource.getrusage(resource.RUSAGE_CHILDREN).ru_utime
    arguments = [os.environ["PROGRAM"], *command.split(), MARKETS, "rules"]
    output = subprocess.run(arguments, capture_output=True, check=True).stdout
    return output, resource.getrusage(resource.RUSAGE_CHILDREN).ru_utime - start


def rules(closure, deadline, count):
    return f"calendar x; {closure}" + "".join(f'; deadline d{n} "R"; {deadline}' for n in range(count))


def check(command, brief, lasting):
    expected, usual = run(command, brief)
    output, seconds = run(command, lasting)
    name = f"{command} with {lasting[:70]} ... {lasting[-90:]}"
    assert output == expected, f"{name}: the output differs"
    assert seconds < 2 * usual + 0.5, f"{name}: {seconds:.1f} s, against {usual:.1f} s"


monthly = "calendars str us x; due 2 business days before month end until 2027"
check(
    "timetable 2028",
    rules('holiday "Shut" 2028-01-01 to 2099-12-31', monthly, 20),
    rules('holiday "Shut" 2028-01-01 to 9999-12-31', monthly, 20),
)

daily = "calendars str x; due 2 business days after every business day"
check(
    "explain 2027",
    rules('holiday "Not yet open" 2020-01-01 to 2027-03-01', f"{daily} from 2020", 50),
    rules('holiday "Not yet open" 0000-01-01 to 2027-03-01', daily, 50),
)


def dated(first, last):
    return f'holiday "Shut" {first:04}-01-01 to {last:04}-12-31'


def in_pieces(first, last):
    return ";".join(dated(year, min(year + 49, last)) for year in range(first, last + 1, 50))


def taken(first, last):
    return f"holidays from br y; calendar y; {dated(first, last)}"


def weekly(first, last):
    days = ("mon", "tue", "wed", "thu", "fri")
    return ";".join(f'holiday "Shut" every {day} from {first:04} until {last:04}' for day in days)


# Each way to shut a market meets each kind of step, at both ends of the calendar.
rng = random.Random(1)
source = 'deadline a "A"; calendars br; due every business day'
for closure in (dated, in_pieces, taken, weekly):
    for due in (
        "2 business days {side} month end {years}",
        "2 business days {side} every business day {years}",
        "2 business days {side} deadline a {years}",
        "3 days {side} 5th business day {years}; if closed {way}",
        "every sun {years}; if closed {way} within month",
    ):
        for brief, lasting, words in (
            ((2028, 2099), (2028, 9999), {"side": "before", "way": "backward", "years": "until 2027"}),
            ((1950, 2027), (0, 2027), {"side": "after", "way": "forward", "years": "from 2028"}),
        ):
            named = " ".join(rng.sample(["str", "us", "x"], 3))
            deadline = f"calendars {named}; due {due.format(**words)}"
            pair = [rules(f"{closure(*shut)}; {source}", deadline, 20) for shut in (brief, lasting)]
            for year in (2027, 2028):
                check(f"timetable {year}", *pair)
