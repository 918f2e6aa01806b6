#!/usr/bin/env python3
"""Many files on as many volumes: f's list is right, and its time grows only with its lines.

The number of files may be given as an argument, to time a larger run by hand.
"""
import sys

from driver import run_timed
from folder import FOLDER, file_line, numbered_sites, volume_at, write_listing, write_register

FILES = int(sys.argv[1]) if len(sys.argv) > 1 else 100_000
SITES = 48

# f has three times p's lines. Looking at every file for each volume would go far past this.
MAX_SLOWDOWN = 10

# Each record has a volume of its own, and the archive has a piece on every one.
volumes = [volume_at(number % SITES, number) for number in range(FILES)]
records = [file_line(f"records/{number}.pdf", [volume]) for number, volume in enumerate(volumes)]
write_listing("full", "2026-01-01T23:00", [*records, file_line("archive.tar", volumes)])

taken_from = {
    volume: [f"/archive.tar  (piece {number + 1} of {FILES})", f"/records/{number}.pdf"]
    for number, volume in enumerate(volumes)
}


def check(indent):
    plain, plain_seconds = run_timed(FOLDER, "pq")
    lines, seconds = run_timed(FOLDER, "fq")
    expected = []
    for line in plain:
        pieces = taken_from.get(line.strip(), [])
        expected += [line, *(f"{indent}{piece}  in backup full" for piece in pieces)]

    assert len(lines) == len(plain) + 2 * FILES and lines == expected, lines[:20]
    assert seconds < MAX_SLOWDOWN * plain_seconds, (seconds, plain_seconds)


check(" " * 4)

write_register(numbered_sites(SITES))
check(" " * 6)
