#!/usr/bin/env python3
"""Many files at dozens of sites: the report is right, and keys are about as quick as with none.

The number of files may be given as an argument, to time a larger run by hand.
"""
import sys

from driver import run_timed
from folder import FOLDER, file_line, numbered_sites, volume_at, write_listing, write_register

FILES = int(sys.argv[1]) if len(sys.argv) > 1 else 50_000
SITES = 48
MONTHS = range(1, 13)

# Looking at every file again for each site would go far past this.
MAX_SLOWDOWN = 4


def site_of(number, month):
    """An odd file's copies take turns between two sites, and an even one's are all at one."""
    return (number // 2 + number % 2 * (month % 2)) % SITES


def path_of(number):
    return f"registry{number % 10}/Record {number}.pdf"


for month in MONTHS:
    volumes = [volume_at(site_of(number, month), month) for number in range(FILES)]
    stored = [file_line(path_of(number), [volume]) for number, volume in enumerate(volumes)]
    write_listing(f"month{month}", f"2026-{month:02}-01T23:00", stored)

# This leaves the first volume marked, or with a register the first site.
KEYS = "v" + " []" * 41 + "v"
_, seconds_without = run_timed(FOLDER, KEYS + "pq")

write_register(numbered_sites(SITES))
printed, seconds_with = run_timed(FOLDER, KEYS + "rsq")
assert seconds_with < MAX_SLOWDOWN * seconds_without, (seconds_with, seconds_without)

recoverable = 0
dependents = [[] for _ in range(SITES)]
for number in range(FILES):
    left = {site_of(number, month) for month in MONTHS} - {0}
    recoverable += len(left) > 0
    if len(left) == 1:
        dependents[left.pop()].append(f"  /{path_of(number)}")

safe = recoverable - sum(map(len, dependents))
expected = [
    "Unavailable: all of Site 0",
    f"Recoverable: {recoverable:,} of {FILES:,} files",
    f"Safe from the loss of any one site: {safe:,} of {FILES:,} files",
]
for site in range(1, SITES):
    heading = f"Depending on Site {site} ({len(dependents[site]):,}):"
    expected += ["", heading, *sorted(dependents[site])]

assert printed[2:] == expected, printed[:20]
