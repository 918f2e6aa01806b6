#!/usr/bin/env python3
"""Nothing in the folder is passed over in silence, since it could be a listing with a deletion."""
import os
import shutil
import subprocess
from pathlib import Path

from folder import FOLDER, SAMPLE, listing_text

LISTING = listing_text("late", "2026-05-01T02:00", []).encode()
Path("outside.txt").write_bytes(LISTING)

ADDITIONS = {
    "subfolder": lambda path: path.mkdir(),
    "link-to-outside": lambda path: path.symlink_to("../outside.txt"),
    "broken-link": lambda path: path.symlink_to("missing.txt"),
    "not-utf8": lambda path: path.write_bytes(LISTING.replace(b"late", b"l\xe2te")),
    "empty": lambda path: path.write_bytes(b""),
}

for name, add in ADDITIONS.items():
    shutil.copytree(SAMPLE, FOLDER)
    add(FOLDER / name)
    ended = subprocess.run(
        [os.environ["PROGRAM"], FOLDER],
        stdin=subprocess.DEVNULL,
        capture_output=True,
        start_new_session=True,
        timeout=60,
    )
    assert ended.returncode == 1 and not ended.stdout, (name, ended)
    assert name.encode() in ended.stderr, (name, ended)
    shutil.rmtree(FOLDER)
