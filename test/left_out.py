#!/usr/bin/env python3
"""Many files left out of a long chain: all are named, and keys are as quick as if they were held.

The number of files may be given as an argument, to time a larger run by hand.
"""
import datetime
import os
import resource
import sys

from driver import printed_after

FILES = int(sys.argv[1]) if len(sys.argv) > 1 else 100_000
DAYS = 7_300

# Following the chain again for each file would go far past this.
MAX_SLOWDOWN = 4


def write_listing(day, kind, lines):
    taken = datetime.date(2006, 1, 1) + datetime.timedelta(day)
    with open(f"listings/{day}", "w") as listing:
        listing.write("\n".join([f"backup day{day}", f"taken {taken}T23:00", kind, *lines, "end"]))


def run_timed():
    # This is processor time, which a busy machine changes little.
    before = resource.getrusage(resource.RUSAGE_CHILDREN).ru_utime
    lines = printed_after("listings", "[]" * 20 + "fq").splitlines()
    return lines, resource.getrusage(resource.RUSAGE_CHILDREN).ru_utime - before


paths = [f"records/{number}.pdf" for number in range(FILES)]
os.mkdir("listings")
write_listing(0, "complete", [f"file 2005-12-31T09:00 1000 x A {path}" for path in paths])
write_listing(2, "changes-since day0", [])
for day in range(3, DAYS):
    write_listing(day, f"changes-since day{day - 1}", [])

lines, held_seconds = run_timed()
assert lines[3:5] == [f"Recoverable: {FILES:,} of {FILES:,} files", ""], lines[:10]

# This one came out empty, and no other builds on it.
write_listing(1, "complete", [])
lines, seconds = run_timed()
assert lines[3:] == [
    "Recoverable: 0 of 0 files",
    f"Left out, because listings disagree: {FILES:,} files",
    "",
    "Volumes needed (0):",
    "",
    f"Left out ({FILES:,}):",
    *(f"  /{path}" for path in sorted(paths)),
], lines[:20]
assert seconds < MAX_SLOWDOWN * held_seconds, (seconds, held_seconds)
