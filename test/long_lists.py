#!/usr/bin/env python3
"""Days that are listed for other years change nothing that's published, and cost little time."""
import os
import pathlib
import re
import resource
import subprocess
import tempfile


def for_banks(listing):
    lines = ["calendar br", *listing, "calendar us", *listing]
    for n in (1, 2, 30):
        lines += [f'deadline d{n} "D+{n}"', "calendars br us"]
        lines += [f"due {n} business days after every business day"]
    for bank in range(60):
        lines += [f'participant p{bank} "Bank {bank}"', "calendars br us", "deadlines d1 d2 d30"]
    return "\n".join(lines)


def publish(text):
    """The files without their time stamps, and the processor's seconds, which load affects least."""
    with tempfile.TemporaryDirectory(dir=".") as folder:
        pathlib.Path(folder, "rules").write_text(text)
        start = resource.getrusage(resource.RUSAGE_CHILDREN).ru_utime
        command = [os.environ["PROGRAM"], "publish", "2027", "rules", "--out", "out"]
        subprocess.run(command, cwd=folder, check=True)
        seconds = resource.getrusage(resource.RUSAGE_CHILDREN).ru_utime - start
        files = {
            path.relative_to(folder): re.sub(rb"DTSTAMP:\w+", b"", path.read_bytes())
            for path in pathlib.Path(folder).rglob("*.*")
        }
    return files, seconds


def check(name, listing, write):
    """The listing has a year and a line for each day, and `write` makes rules of some of the lines."""
    expected, usual = publish(write([line for year, line in listing if 2026 <= year <= 2028]))
    files, seconds = publish(write([line for _, line in listing]))
    assert files and files == expected, f"{name}: the files differ"
    assert seconds < 2 * usual + 0.3, f"{name}: {seconds:.1f} s, against {usual:.1f} s for three years"


CENTURY = range(2001, 2100)
monthly = [(year, f'holiday "H" {year}-{month:02}-15') for year in CENTURY for month in range(1, 13)]
check("60 banks", monthly, for_banks)
