#!/usr/bin/env python3
"""Many files left out of a long chain: all are named, and keys are as quick as if they were held.

The number of files may be given as an argument, to time a larger run by hand.
"""
import datetime
import sys

from driver import run_timed
from folder import FOLDER, file_line, write_listing

FILES = int(sys.argv[1]) if len(sys.argv) > 1 else 100_000
DAYS = 7_300
KEYS = "[]" * 20 + "fq"

# Following the chain again for each file would go far past this.
MAX_SLOWDOWN = 4


def time_of(day):
    return f"{datetime.date(2026, 1, 1) + datetime.timedelta(day)}T23:00"


paths = [f"records/{number}.pdf" for number in range(FILES)]
write_listing("day0", time_of(0), [file_line(path, ["A"]) for path in paths])
write_listing("day2", time_of(2), [], base="day0")
for day in range(3, DAYS):
    write_listing(f"day{day}", time_of(day), [], base=f"day{day - 1}")

lines, held_seconds = run_timed(FOLDER, KEYS)
assert lines[3:5] == [f"Recoverable: {FILES:,} of {FILES:,} files", ""], lines[:10]

# This one came out empty, and no other builds on it.
write_listing("day1", time_of(1), [])
lines, seconds = run_timed(FOLDER, KEYS)
assert lines[3:] == [
    "Recoverable: 0 of 0 files",
    f"Left out, because listings disagree: {FILES:,} files",
    "",
    "Volumes needed (0):",
    "",
    f"Left out ({FILES:,}):",
    *(f"  /{path}" for path in sorted(paths)),
], lines[:20]
assert seconds < MAX_SLOWDOWN * held_seconds, (seconds, held_seconds)
