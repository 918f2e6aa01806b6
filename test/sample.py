#!/usr/bin/env python3
"""Restores the sample's land registry while a volume is unavailable, and reports on its sites."""
import shutil

from driver import printed_after
from folder import FOLDER, SAMPLE, write_register

DOWN = "\x1b[B"
TO_LAND = DOWN * 4


def marking(volume):
    row = ["LUX-01", "LUX-02", "LUX-03", "LUX-04"].index(volume)
    return f"v{DOWN * row} v"


# The map has a piece on LUX-02, but a later backup stored the same version in Suva.
printed = printed_after(SAMPLE, f"d2026-03-20\r{marking('LUX-02')}{TO_LAND}pq")
assert printed == """\
To restore /land/ as of 2026-03-20
Backup: weekly-0315, taken 2026-03-15 02:00
Unavailable: LUX-02
Recoverable: 5 of 5 files

Volumes needed (4):
  LUX-01
  SUVA-01
  SUVA-02
  TALLINN-02
""", printed

# These two are examples in README.md.
printed = printed_after(SAMPLE, f"{marking('LUX-04')}{TO_LAND}pq")
assert printed == """\
To restore /land/ as of 2026-04-05
Backup: weekly-0405, taken 2026-04-05 02:00
Unavailable: LUX-04
Recoverable: 4 of 6 files

Volumes needed (2):
  TALLINN-03
  TALLINN-04

Lost files (2):
  /land/deeds/south-0098.pdf
    2026-04-02 09:55  lost without LUX-04
  /land/parcels.db
    2026-04-02 10:05  lost without LUX-04
    2026-03-27 10:10  older version, offered from TALLINN-04
""", printed

shutil.copytree(SAMPLE, FOLDER)
write_register({"TALLINN-*": "Tallinn data embassy", "LUX-*,SUVA-02": "Luxembourg", "SUVA-*": "Suva"})
printed = printed_after(FOLDER, f"{TO_LAND}sq")
assert printed == """\
Sites for /land/ as of 2026-04-05
Backup: weekly-0405, taken 2026-04-05 02:00
Unavailable: none
Recoverable: 6 of 6 files
Safe from the loss of any one site: 2 of 6 files

Depending on Tallinn data embassy (2):
  /land/deeds/north-0412.pdf
  /land/deeds/south-0097.pdf

Depending on Luxembourg (2):
  /land/deeds/south-0098.pdf
  /land/parcels.db
    2026-03-27 10:10  older version, would be offered from TALLINN-04
""", printed
