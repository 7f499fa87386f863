#!/usr/bin/env python3
"""A market that's shut for thousands of years gets a prompt answer."""
import pathlib
import random

from timing import run_timed

MARKETS = pathlib.Path(__file__).resolve().parent.parent / "examples" / "markets.rules"


def write(name, text):
    """Saves a file of rules, in which a semicolon stands for a new line."""
    pathlib.Path(name).write_text(text.replace(";", "\n"))


def rules(closure, deadline, count):
    return f"calendar x; {closure}" + "".join(f'; deadline d{n} "R"; {deadline}' for n in range(count))


def dated(first, last):
    return f'holiday "Shut" {first:04}-01-01 to {last:04}-12-31'


def in_pieces(first, last):
    return ";".join(dated(year, min(year + 49, last)) for year in range(first, last + 1, 50))


def taken(first, last):
    return f"holidays from br y; calendar y; {dated(first, last)}"


def weekly(first, last):
    days = ("mon", "tue", "wed", "thu", "fri")
    return ";".join(f'holiday "Shut" every {day} from {first:04} until {last:04}' for day in days)


def check_alike(name, run, usual):
    assert run.stdout == usual.stdout, f"{name}: the output differs"
    seconds = f"{run.seconds:.1f} s, against {usual.seconds:.1f} s"
    assert run.seconds < 2 * usual.seconds + 0.5, f"{name}: {seconds}"


def check(command, brief, lasting):
    """A lasting closure gets the same answer as one of decades, and about as soon."""
    write("brief", brief)
    write("lasting", lasting)
    usual, run = (run_timed([*command.split(), MARKETS, file]) for file in ("brief", "lasting"))
    check_alike(f"{command} with {lasting[:70]} ... {lasting[-90:]}", run, usual)


def check_prompt(command, exit_code, expected=""):
    """It ends within 10 seconds, and says what's expected in its output or its refusal."""
    run = run_timed(command.split(), exit_code, timeout=10)
    said = run.stderr if exit_code else run.stdout
    assert expected in said, f"{command}: expected {expected!r}, but got {said!r}"


monthly = "calendars str us x; due 2 business days before month end until 2027"
check(
    "timetable 2028",
    rules('holiday "Shut" 2028-01-01 to 2099-12-31', monthly, 20),
    rules('holiday "Shut" 2028-01-01 to 9999-12-31', monthly, 20),
)

daily = "calendars str x; due 2 business days after every business day"
check(
    "explain 2027",
    rules('holiday "Not yet open" 2020-01-01 to 2027-03-01', f"{daily} from 2020", 50),
    rules('holiday "Not yet open" 0000-01-01 to 2027-03-01', daily, 50),
)

# Each way to shut a market meets each kind of step, at both ends of the calendar.
rng = random.Random(1)
source = 'deadline a "A"; calendars br; due every business day'
for closure in (dated, in_pieces, taken, weekly):
    for due in (
        "2 business days {side} month end {years}",
        "2 business days {side} every business day {years}",
        "2 business days {side} deadline a {years}",
        "3 days {side} 5th business day {years}; if closed {way}",
        "every sun {years}; if closed {way} within month",
    ):
        for brief, lasting, words in (
            ((2028, 2099), (2028, 9999), {"side": "before", "way": "backward", "years": "until 2027"}),
            ((1950, 2027), (0, 2027), {"side": "after", "way": "forward", "years": "from 2028"}),
        ):
            named = " ".join(rng.sample(["str", "us", "x"], 3))
            deadline = f"calendars {named}; due {due.format(**words)}"
            pair = [rules(f"{closure(*shut)}; {source}", deadline, 20) for shut in (brief, lasting)]
            for year in (2027, 2028):
                check(f"timetable {year}", *pair)

# A market that's shut to either end of the calendar doesn't send the search there.
write("shut", f'calendar x; holiday "Not yet open" 0000-01-01 to 2020-11-15; {dated(2030, 9999)}')
write("forward", 'deadline d "Fee"; calendars x; due day 15 from 2021; if closed forward')
write("backward", 'deadline d "Fee"; calendars x; due 2 business days before month end')
check_prompt("timetable 2029 shut forward", 0, "for 2029-12-15")
check_prompt("timetable 2020 shut backward", 1, "deadline d has no date for 2020-01-31")

# Nor is every recurrence followed across a closure of thousands of years.
for year in (2029, 2031, 9998):
    check_prompt(f"explain {year} shut backward", 1, "more than 90 closed days")
check_prompt("explain 5000 shut forward", 1, "deadline d has no date for 5000-01-15")

# Here it's weekly holidays that shut the market, and the recurrences pass over the year 5000.
write("weekly", f"calendar x; {weekly(2030, 9000)}")
write("ended", 'deadline d "Fee"; calendars x; due day 15 until 4000; if closed forward')
check_prompt("explain 5000 weekly ended", 0)
check_prompt("explain 9001 weekly ended", 1, "more than 90 closed days in a row for 2030-01-15")

# Nor is each date that's set by hand followed across such a closure.
report = 'calendar c; weekend none; deadline a "Report"; calendars c; due day 15; if closed forward'
set_dates = [f"for {year}-01-15 due {year}-01-20" for year in range(2031, 2231)]
fees = [f'deadline d{n} "Fee"; calendars x; due 2 business days after deadline a' for n in range(1, 11)]
write("set", ";".join([report, *set_dates, *fees]))
check_prompt("timetable 2027 weekly set", 0, "Fee [d10]  for 2027-12-15")

# Nor is each recurrence of a notice's earlier edition.
december = "calendars x; due 20 business days after 2029-12-01 to 2029-12-31"
write("closing", rules(weekly(2030, 9000), december, 50))
write("reopened", rules("", december, 50))
check_prompt("changes 2030 reopened --was closing", 0, "R [d49] for 2029-12-31: Mon 2030-01-28")


def notice_since_monthly_closure(last_year):
    """No leap crosses this closure, so the notice is prompt only if it stops at the 91st closed day."""
    closure = ";".join(f'holiday "Shut" day {day} from 2030 until {last_year}' for day in range(1, 32))
    write("closing", rules(closure, december, 1))
    write("reopened", rules("", december, 1))
    return run_timed("changes 2030 reopened --was closing".split())


usual, run = notice_since_monthly_closure(2031), notice_since_monthly_closure(9000)
check_alike("a notice since a closure by monthly holidays", run, usual)
assert run.stdout.count("Shut) -> open\n") == 261  # Every weekday of 2030.
new = run.stdout.partition("\nNew:\n")[2].splitlines()
assert len(new) == 28 and new[0] == "  R [d0] for 2029-12-04: Tue 2030-01-01", new
assert new[-1] == "  R [d0] for 2029-12-31: Mon 2030-01-28", new
