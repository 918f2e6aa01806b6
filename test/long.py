#!/usr/bin/env python3
"""A history that's eight times as long has to open in about eight times the time."""
import datetime
import shutil

from driver import run_timed
from folder import FOLDER, deleted_line, file_line, write_listing

FEW, MANY = 2_500, 20_000
LINES = range(5)

# Time that grew with the square of the length would give 64.
MAX_GROWTH = 24
# A shorter run is mostly noise.
LEAST_SECONDS = 0.1


def time_of(day):
    return f"{datetime.date(1970, 1, 1) + datetime.timedelta(day)}T23:00"


def stored(day, folder):
    return [file_line(f"{folder}/{line}", ["V"], time_of(day)) for line in LINES]


# Each shape gives a day's base, its lines, and the number of folders that there then are.
def new_files(day):
    return day - 1, stored(day, day), day + 1


def changed_files(day):
    return day - 1, stored(day, "ledgers"), 1


def deleted_files(day):
    deleted = [deleted_line(f"{day - 1}/{line}") for line in LINES if day]
    return day - 1, stored(day, day) + deleted, 1


def cumulative_listings(day):
    base = (day - 1) // 3 * 3
    since = range(max(base + 1, 0), day + 1)
    return base, [line for made in since for line in stored(made, made)], day + 1


def two_chains(day):
    made = day // 2
    return day - 2, stored(made, made), made + 1


def complete_listings(day):
    return -1, stored(day, day), 1


def seconds_to_restore(shape, days):
    for day in range(days):
        base, lines, folders = shape(day)
        write_listing(f"day{day}", time_of(day), lines, None if base < 0 else f"day{base}")

    printed, seconds = run_timed(FOLDER, "pq")
    files = folders * len(LINES)
    assert f"Recoverable: {files:,} of {files:,} files" in printed, printed
    shutil.rmtree(FOLDER)
    return seconds


SHAPES = new_files, changed_files, deleted_files, cumulative_listings, two_chains, complete_listings
too_slow = []
for shape in SHAPES:
    few, many = seconds_to_restore(shape, FEW), seconds_to_restore(shape, MANY)
    if many > MAX_GROWTH * max(few, LEAST_SECONDS):
        too_slow.append(f"{shape.__name__}: {few:.2f} s, and then {many:.2f} s")

assert not too_slow, "\n".join(too_slow)
