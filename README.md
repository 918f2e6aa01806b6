# Restore Point Browser
Shows a nation's records as they stood on any date, and which backup volumes would be needed to
bring them back.

    stet build
    tmp/main sample                 # sample/ is a folder of listings
    tmp/main sample > restore.txt   # the same, and saves what's printed

| Key | What it does |
|-|-|
| ↑ ↓ ← → | Move, and close or open a folder |
| Enter | Open a folder, or a file's versions |
| `d`, `[`, `]` | Choose a date, or step to the backup before or after |
| `/`, `l`, Esc | Filter by part of a path, show only what's lost, or clear both |
| `v` | Show or hide the volumes. Space marks one as unavailable, and `a` clears all marks |
| `p` | Show the volumes that restore the selected folder, and print them on quitting |
| `q` | Quit |

To try it, press `v`, go down to LUX-04, and press Space and `v`. Then go down to land/, and press
`p` and `q`. It prints:

    To restore /land/ as of 2026-04-05
    Backup: weekly-0405, taken 2026-04-05 02:00
    Unavailable: LUX-04
    Recoverable: 4 of 6 files

    Volumes needed (2):
      TALLINN-03
      TALLINN-04

    Lost files (2):
      /land/deeds/south-0098.pdf
        2026-04-02 09:55  lost without LUX-04
      /land/parcels.db
        2026-04-02 10:05  lost without LUX-04
        2026-03-27 10:10  older version, offered from TALLINN-04

A year of daily listings for 100,000 files opens in under a second. For a million files it takes
about 8 seconds and 1 GB, and a key then takes up to half a second.

## Listings
The folder has one UTF-8 text file for each backup, under any name. Hidden files are passed over.

    backup daily-0303
    taken 2026-03-03T02:00
    changes-since full-0301
    # file MODIFIED SIZE CHECKSUM VOLUMES PATH
    file 2026-03-02T09:30 48213 9f2c41d7 TLL-002,TLL-003 land/deeds/0412.pdf
    deleted land/draft survey.tif
    end

- A complete backup has `complete` in place of `changes-since`, and no `deleted` lines. Any other
  names an earlier backup of either kind, and lists each file that was stored or deleted since.
- VOLUMES has the volume of each piece of the file, with commas and no spaces. SIZE is in bytes,
  CHECKSUM is any word that changes when the contents do, and PATH is the rest of the line.
- Times have no zone, and may have seconds. Blank lines and lines that begin with `#` are skipped.

## What's proved
Each of these is proved of the function that decides it, for any history:
- A date gets the last backup taken by the end of that day (src/catalog.stet).
- A backup holds what its listing stores, or else what its base held, unless the file has been gone
  since. A deleted file is never held again until a backup stores it again (src/timeline.stet).
- A file is found recoverable only if every piece of one copy of its version is on an available
  volume, and lost only if no copy is. A version that's offered instead can be read, and the file
  had it at an earlier backup, with no deletion since (src/recovery.stet).
- A folder's volumes are all available, and have a whole copy of each of its files that isn't named
  as lost. Only its lost files are named so (src/plan.stet).

## What's only tested
Reading the listings, sorting their lines into each file's history, and all that's drawn or printed
are only tested. That includes the date on an older version, the states in a file's list of
versions, and keeping the screen in step with the date and the marks. So are that the version
offered is the latest that can be read, that its volumes are listed, and that no needless volume is.
src/app.tests compares generated histories with a model that keeps whole snapshots, and the scripts
in test/ type into the built program.

That no listing is changed is enforced at run time: package.stet lets the program read the folder
that it's given, and write no file.
