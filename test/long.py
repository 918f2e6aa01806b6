#!/usr/bin/env python3
"""A history that's eight times as long has to open in about eight times the time."""
import datetime
import os
import resource
import shutil

from driver import printed_after

FEW, MANY = 2_500, 20_000
LINES = range(5)

# Time that grew with the square of the length would give 64.
MAX_GROWTH = 24


def new_files(day):
    return day - 1, [f"file {time_of(day)} 1 x V births/{day}-{line}" for line in LINES]


def time_of(day):
    return f"{datetime.date(1970, 1, 1) + datetime.timedelta(day)}T23:00"


def seconds_to_restore(shape, days, files):
    os.mkdir("listings")
    for day in range(days):
        base, lines = shape(day)
        kind = "complete" if base < 0 else f"changes-since day{base}"
        with open(f"listings/{day}", "w") as listing:
            listing.write("\n".join([f"backup day{day}", f"taken {time_of(day)}", kind, *lines, "end"]))

    # This is processor time, which a busy machine changes little.
    before = resource.getrusage(resource.RUSAGE_CHILDREN).ru_utime
    printed = printed_after("listings", "pq")
    seconds = resource.getrusage(resource.RUSAGE_CHILDREN).ru_utime - before
    assert f"Recoverable: {files:,} of {files:,} files" in printed, printed
    shutil.rmtree("listings")
    return seconds


def check(shape, files_after):
    few, many = (seconds_to_restore(shape, days, files_after(days)) for days in (FEW, MANY))
    print(f"{shape.__name__}: {few:.2f} s, and then {many:.2f} s")
    return many <= MAX_GROWTH * max(few, 0.05)


assert check(new_files, lambda days: days * len(LINES))
