#!/usr/bin/env python3
"""Days that are listed for other years change nothing that's published, and cost little time."""
import datetime
import pathlib
import random
import re
import tempfile

from timing import run_timed


def for_banks(listing):
    lines = ["calendar br", *listing, "calendar us", *listing]
    for n in (1, 2, 30):
        lines += [f'deadline d{n} "D+{n}"', "calendars br us"]
        lines += [f"due {n} business days after every business day"]
    for bank in range(60):
        lines += [f'participant p{bank} "Bank {bank}"', "calendars br us", "deadlines d1 d2 d30"]
    return "\n".join(lines)


def publish(text):
    """The files without their time stamps, and the seconds that they took."""
    with tempfile.TemporaryDirectory(dir=".") as folder:
        pathlib.Path(folder, "rules").write_text(text)
        seconds = run_timed(["publish", "2027", "rules", "--out", "out"], folder=folder).seconds
        files = {
            path.relative_to(folder): re.sub(rb"DTSTAMP:\w+", b"", path.read_bytes())
            for path in pathlib.Path(folder).rglob("*.*")
        }
    return files, seconds


def check(name, listing, write):
    """The listing has a year and a line for each day, and `write` makes rules of some of the lines."""
    expected, usual = publish(write([line for year, line in listing if 2026 <= year <= 2028]))
    files, seconds = publish(write([line for _, line in listing]))
    assert files and files == expected, f"{name}: the files differ"
    assert seconds < 2 * usual + 0.3, f"{name}: {seconds:.1f} s, against {usual:.1f} s for three years"


CENTURY = range(2001, 2100)
monthly = [(year, f'holiday "H" {year}-{month:02}-15') for year in CENTURY for month in range(1, 13)]
check("60 banks", monthly, for_banks)


def with_nothing_shared(listing):
    """No two deadlines are alike, so it's no help to remember their dates or explanations."""
    lines = ["calendar br", 'holiday "Carnaval" easter -47', *listing]
    lines += ["calendar str", "holidays from br", "hours 06:30-18:30"]
    for n in range(1, 31):
        lines += [f'deadline d{n} "D+{n}"', "calendars str br", "at 16:00"]
        lines += [f"due {n} business days after every business day"]
        lines += [f'participant p{n} "Bank"', "calendars br", f"deadlines d{n}"]
    return "\n".join(lines)


# Each way to list a day, on random dates in no order.
rng = random.Random(1)
for form in (
    'holiday "H{at}" {first}',
    'holiday "H{at}" {first} to {last}',
    'holiday "H{at}" {first} observed sat -1 sun +1',
    'holiday "H{at}" {first:%b %d} from {first:%Y} until {first:%Y}',
    'short "S{at}" 06:30-13:00 {first}',
):
    drawn = []
    for at in range(12_000):
        first = datetime.date(1600, 1, 1) + datetime.timedelta(rng.randrange(365_000))
        last = first + datetime.timedelta(rng.randrange(9))
        drawn.append((first.year, form.format(at=at, first=first, last=last)))
    check(form, drawn, with_nothing_shared)
