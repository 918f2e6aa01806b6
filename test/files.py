#!/usr/bin/env python3
"""Many files on as many volumes: f's list is right, and its time grows only with its lines.

The number of files may be given as an argument, to time a larger run by hand.
"""
import os
import resource
import sys

from driver import printed_after

FILES = int(sys.argv[1]) if len(sys.argv) > 1 else 100_000
SITES = 48

# f has three times p's lines. Looking at every file for each volume would go far past this.
MAX_SLOWDOWN = 10


def run_timed(keys):
    # This is processor time, which a busy machine changes little.
    before = resource.getrusage(resource.RUSAGE_CHILDREN).ru_utime
    lines = printed_after("listings", keys).splitlines()
    return lines, resource.getrusage(resource.RUSAGE_CHILDREN).ru_utime - before


# Each record has a volume of its own, and the archive has a piece on every one.
volumes = [f"S{number % SITES:02}-{number}" for number in range(FILES)]
os.mkdir("listings")
with open("listings/full", "w") as listing:
    listing.write("backup full\ntaken 2026-01-01T23:00\ncomplete\n")
    for number, volume in enumerate(volumes):
        listing.write(f"file 2025-12-31T09:00 1000 x {volume} records/{number}.pdf\n")
    listing.write(f"file 2025-12-31T09:00 1000 x {','.join(volumes)} archive.tar\nend\n")

taken_from = {
    volume: [f"/archive.tar  (piece {number + 1} of {FILES})", f"/records/{number}.pdf"]
    for number, volume in enumerate(volumes)
}


def check(indent):
    plain, plain_seconds = run_timed("pq")
    lines, seconds = run_timed("fq")
    expected = []
    for line in plain:
        pieces = taken_from.get(line.strip(), [])
        expected += [line, *(f"{indent}{piece}  in backup full" for piece in pieces)]

    assert len(lines) == len(plain) + 2 * FILES and lines == expected, lines[:20]
    assert seconds < MAX_SLOWDOWN * plain_seconds, (seconds, plain_seconds)


check(" " * 4)

with open("listings/sites", "w") as register:
    sites = [f"site S{site:02}-* Site {site}" for site in range(SITES)]
    register.write("\n".join(["sites", *sites, "end"]))

check(" " * 6)
