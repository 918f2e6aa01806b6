#!/usr/bin/env python3
"""A year of daily backups of many files, with a complete one each quarter.

The number of files may be given as an argument, to time a larger run by hand.
"""
import datetime
import sys

from driver import printed_after
from folder import FOLDER, file_line, write_listing

FILES = int(sys.argv[1]) if len(sys.argv) > 1 else 100_000
DAYS = 365

modified = ["2025-12-31"] * FILES
volume_of = [""] * FILES
for day in range(DAYS):
    date = datetime.date(2026, 1, 1) + datetime.timedelta(day)
    changed = range(day, FILES, DAYS)
    for number in changed:
        modified[number] = str(date)

    is_complete = day % 92 == 0
    stored = []
    for number in range(FILES) if is_complete else changed:
        volume_of[number] = f"V{day:03}-{number % 3}"
        path = f"registry{number % 10}/box{number % 1000}/Record {number}.pdf"
        stored.append(file_line(path, [volume_of[number]], f"{modified[number]}T09:00"))

    base = None if is_complete else f"day{day - 1}"
    write_listing(f"day{day}", f"{date}T23:00", stored, base)

# This marks the last volume, filters, steps back and forward, and chooses the top folder.
END = "\x1b[F"
lines = printed_after(FOLDER, f"v{END} v/record 7\r[]pq").splitlines()

last = max(volume_of)
needed = sorted(set(volume_of) - {last})
assert lines[3] == f"Recoverable: {FILES - volume_of.count(last):,} of {FILES:,} files", lines[3]
assert lines[5 : 6 + len(needed)] == [f"Volumes needed ({len(needed)}):"] + [f"  {v}" for v in needed]
assert sum("older version, offered" in line for line in lines) == volume_of.count(last)
