#!/usr/bin/env python3
"""Many files at dozens of sites: the report is right, and keys are about as quick as with none.

The number of files may be given as an argument, to time a larger run by hand.
"""
import os
import resource
import sys

from driver import printed_after

FILES = int(sys.argv[1]) if len(sys.argv) > 1 else 50_000
SITES = 48
MONTHS = range(1, 13)

# Looking at every file again for each site would go far past this.
MAX_SLOWDOWN = 4


def site_of(number, month):
    """An odd file's copies take turns between two sites, and an even one's are all at one."""
    return (number // 2 + number % 2 * (month % 2)) % SITES


def path_of(number):
    return f"registry{number % 10}/Record {number}.pdf"


def run_timed(keys):
    # This is processor time, which a busy machine changes little.
    before = resource.getrusage(resource.RUSAGE_CHILDREN).ru_utime
    printed = printed_after("listings", keys)
    return printed, resource.getrusage(resource.RUSAGE_CHILDREN).ru_utime - before


os.mkdir("listings")
for month in MONTHS:
    with open(f"listings/{month}", "w") as listing:
        listing.write(f"backup month{month}\ntaken 2026-{month:02}-01T23:00\ncomplete\n")
        for number in range(FILES):
            volume = f"S{site_of(number, month):02}-{month}"
            listing.write(f"file 2025-12-31T09:00 1000 x {volume} {path_of(number)}\n")
        listing.write("end\n")

# This leaves the first volume marked, or with a register the first site.
KEYS = "v" + " []" * 41 + "v"
_, seconds_without = run_timed(KEYS + "pq")

with open("listings/sites", "w") as register:
    lines = [f"site S{site:02}-* Site {site}" for site in range(SITES)]
    register.write("\n".join(["sites", *lines, "end"]))

printed, seconds_with = run_timed(KEYS + "rsq")
assert seconds_with < MAX_SLOWDOWN * seconds_without, (seconds_with, seconds_without)

recoverable = 0
dependents = [[] for _ in range(SITES)]
for number in range(FILES):
    left = {site_of(number, month) for month in MONTHS} - {0}
    recoverable += len(left) > 0
    if len(left) == 1:
        dependents[left.pop()].append(f"  /{path_of(number)}")

safe = recoverable - sum(map(len, dependents))
expected = [
    "Unavailable: all of Site 0",
    f"Recoverable: {recoverable:,} of {FILES:,} files",
    f"Safe from the loss of any one site: {safe:,} of {FILES:,} files",
]
for site in range(1, SITES):
    heading = f"Depending on Site {site} ({len(dependents[site]):,}):"
    expected += ["", heading, *sorted(dependents[site])]

assert printed.splitlines()[2:] == expected, printed[:2000]
