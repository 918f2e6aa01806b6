# Restore Point Browser
Shows a nation's records as they stood on any date, and which backup volumes would be needed to
bring them back.

    stet build
    tmp/main sample                 # sample/ is a folder of listings
    tmp/main sample > restore.txt   # the same, and saves what's printed

| Key | What it does |
|-|-|
| ↑ ↓ ← → | Move, and close or open a folder |
| Enter | Open a folder, or a file's versions. There, Tab moves to the copies, and Esc goes back |
| `d`, `[`, `]` | Choose a date, or step to the backup before or after |
| `/`, `l`, `r`, Esc | Filter by part of a path, show only what's lost or what depends on a site, or clear them all |
| `v` | Show or hide the volumes. Space marks one, or a whole site, as unavailable. → and ← open and close a site, and `a` clears all marks |
| `p` | Show the volumes that restore the selected folder, and print them on quitting |
| `f` | The same, with the files to take from each volume |
| `s` | Show which of the selected folder's files depend on each site, and print that on quitting |
| `q` | Quit, unless a date or a filter is being typed |

To try it, press `v`, go down to LUX-04, and press Space and `v`. Then go down to land/, and press
`p` and `q`. It prints:

    To restore /land/ as of 2026-04-05
    Backup: weekly-0405, taken 2026-04-05 02:00
    Unavailable: LUX-04
    Recoverable: 4 of 6 files

    Volumes needed (2):
      TALLINN-03
      TALLINN-04

    Lost files (2):
      /land/deeds/south-0098.pdf
        2026-04-02 09:55  lost without LUX-04
      /land/parcels.db
        2026-04-02 10:05  lost without LUX-04
        2026-03-27 10:10  older version, offered from TALLINN-04

With `f` in place of `p`, it prints the same lines, and under each volume the files to take from it.
A file in several pieces has a line for each, and an older version has its own date:

    Volumes needed (2):
      TALLINN-03
        /land/cadastral map.tif  (piece 1 of 2)
      TALLINN-04
        /land/cadastral map.tif  (piece 2 of 2)
        /land/deeds/north-0412.pdf
        /land/deeds/north-0413.pdf
        /land/deeds/south-0097.pdf
        /land/parcels.db  2026-03-27 10:10  older version

A year of daily listings for 100,000 files opens in under a second. For a million files it takes
about 7 seconds and 1 GB, and a key then takes up to half a second. Twenty years of daily listings
with 100 lines each open in about a second. With a register of 48 sites, a key on the million
files takes about a quarter longer. That grows with the number of copies, and not of sites. A site
report that lists a million files takes 3 to 6 seconds, and `f`'s list of them takes 1 to 2.

## Listings
The folder has one UTF-8 text file for each backup, under any name. Hidden files are passed over.

    backup daily-0303
    taken 2026-03-03T02:00
    changes-since full-0301
    # file MODIFIED SIZE CHECKSUM VOLUMES PATH
    file 2026-03-02T09:30 48213 9f2c41d7 TLL-002,TLL-003 land/deeds/0412.pdf
    deleted land/draft survey.tif
    end

- A complete backup has `complete` in place of `changes-since`, and no `deleted` lines. Any other
  names an earlier backup of either kind, and lists each file that was stored or deleted since.
- VOLUMES has the volume of each piece of the file, with commas and no spaces. SIZE is in bytes,
  CHECKSUM is any word that changes when the contents do, and PATH is the rest of the line.
- Times have no zone, and may have seconds. Blank lines and lines that begin with `#` are skipped.

## Sites
The folder may also hold one register of sites, under any name. It's known by its first line, and
blank lines and comments are skipped, as in a listing.

    sites
    site TALLINN-* Tallinn data embassy
    site LUX-*,SUVA-02 Luxembourg
    site SUVA-* Suva
    unavailable LUX-01,LUX-02
    end

- An entry is a volume's name, or a beginning, which may be empty, followed by `*`. A volume is at
  the site that names it exactly, or else at the one with the longest matching beginning. Every
  volume has to have a site.
- A site's name is the rest of the line, trimmed, and may recur. Two names that differ only in case
  or in the blanks between their words, such as `Suva` and `SUVA`, are refused.
- Volumes that match an `unavailable` line start marked, and can be unmarked for that run.

The panel then lists the sites, and a restore list groups its volumes by site. A recoverable file
*depends on* a site if marking that whole site as well would make it lost, and it's *safe* if it
depends on none. An older version doesn't make it safe, and a lost file is neither. All of this
follows the date and the marks. A file's details say which it is, and a folder's count the files
that depend on a site.

To try it, copy sample/, and add the register above without its `unavailable` line. Then go down to
land/, and press `s` and `q`. It prints:

    Sites for /land/ as of 2026-04-05
    Backup: weekly-0405, taken 2026-04-05 02:00
    Unavailable: none
    Recoverable: 6 of 6 files
    Safe from the loss of any one site: 2 of 6 files

    Depending on Tallinn data embassy (2):
      /land/deeds/north-0412.pdf
      /land/deeds/south-0097.pdf

    Depending on Luxembourg (2):
      /land/deeds/south-0098.pdf
      /land/parcels.db
        2026-03-27 10:10  older version, would be offered from TALLINN-04

## Limits
- A name that's too long for its room has its middle cut, so names that differ only in the middle
  may look alike in their rows. Opening a file shows its whole path. Filters, restore lists and
  site reports use whole names.
- A file's details have two lines for the sites that it depends on, and end in `…` if it needs more.
  A site report has them all.
- Listings can disagree about a deletion. Say that Monday's backup stores a file, Tuesday's deletes
  it, Wednesday's stores a different file under that name, and Friday's holds the changes since
  Monday and doesn't mention it. Friday then has neither file. It has Monday's only if a backup
  after the deletion stored that version again.

## What's proved
Each of these is proved of the function that decides it, for any history. The proofs cover the calls
that return, so they don't rule out a panic or an endless loop.
- The backups are in the order that they were taken, and a date gets the last one taken by the end
  of that day (src/catalog.stet).
- A backup holds what its listing stores, or else what its base held, unless the file has been gone
  and hasn't had that version since. A deleted file is never held again until a backup stores it
  again. A listing that doesn't mention a file never drops a version that both its base and the
  backup before it have (src/timeline.stet).
- A backup holds only a version that had been stored by then, with no listed deletion since, and a
  complete one holds only what it stored itself (src/catalog_builder.stet).
- A deleted path is taken for a folder only if the base holds a file under it. That the right
  base is looked at, and that a folder's deletion is refused, are only tested
  (src/catalog_builder.stet).
- A file that the chosen backup doesn't hold has no row in the tree, and each file's state is kept
  in step with that backup and the marks (src/app.stet).
- A file is found recoverable only if every piece of one copy of its version is on an available
  volume, and lost only if no copy is. The copy that's used is the one that NOTES.md describes, and
  getting back the volumes that a file is "lost without" would recover it (src/recovery.stet).
- A version that's offered instead can be read, and the file had it at an earlier backup, with no
  deletion since. If there's any such version, the latest is offered (src/recovery.stet).
- The text of an offer has that version's own date, in a file's row, its list of versions, its
  details and a restore list. In the last two it also names the volumes of the copy that can be read
  (src/view_tree.stet, src/view_versions.stet and src/plan.stet).
- A file's row says "recoverable" just when it was found so, and its list of versions says it of
  just those that have a whole copy. No other version than the offered one is marked as offered.
- A folder's volumes are all available, and have a whole copy of each of its files that isn't named
  as lost. Only its lost files are named so, and the volumes for older versions have a whole copy of
  each that's offered. Each volume has a piece of a copy that's used. The restore list has a line
  for each of those volumes, lost files and offers (src/plan.stet).
- For `f`, each volume is given every piece on it of the copies that are restored or offered, once
  each and in order, and nothing else. Just the offered ones are marked as older
  (src/pick_list.stet). The volumes that are given a piece are just those that `p` finds. A volume's
  line is followed by one for each piece that it's given, which has the whole path and, for an older
  version, its own date (src/plan.stet).
- A volume is at the site that names it exactly, or else at the one with the longest matching
  beginning (src/register.stet). Each site has just the volumes that are at it (src/sites.stet).
  Toggling a site marks all of them, or clears them if all were marked, and changes no other mark
  (src/app.stet).
- A file is found to depend on a site just when marking that site would newly lose it. A recoverable
  file that's found to depend on none is still recoverable after any more volumes at one site are
  marked (src/dependence.stet). Whether each file depends on a site is kept in step with the backup
  and the marks (src/app.stet).
- For a site report, each site is given just those of the folder's files that depend on it, and the
  files counted as safe are just the recoverable ones that depend on none. A site's part has a line
  for each file that it's given, and for each version that would be offered, with that version's
  own date and volumes (src/site_report.stet).

The compiler checks that the program does nothing to a file but read it, so neither a listing nor
the register is changed. That's also enforced at run time, by the limits in package.stet.

## What's only tested
- Reading the listings, refusing bad ones, ordering the copies and any backups that were taken
  together, finding each backup's base, and gathering each file's lines into versions. So it's only
  tested that no stored file is left out.
- Reading the register, refusing a bad one or one that spells a site in two ways, the order of its
  sites, and which volumes start marked.
- The marks in the panel, the line of unavailable volumes, and that a volume in a restore list or a
  file in a site report is printed under its own site.
- How `f`'s list is put together from those parts: that its other lines are `p`'s, that the files
  were sorted by path, and how a piece's number is written. So is that its time grows only with its
  lines.
- That keys stay about as quick with dozens of sites as with no register.
- That every file which is held and passes the filter has a row, and a folder's totals.
- What each key does, and that the screen passes the right file, backup and marks to the proved
  functions. That includes how their answers reach the screen: the offer in a file's details,
  the volumes after "lost without" and "recoverable from", and the sites after "Depends on".
- How times and names are written, and the rest of the wording, including the headings and the order
  of a restore list or a site report. So it's only tested that an offer is printed under its own file.
- That a long history opens in time that grows only with its length.
- The layout, including that no screen up to 90 columns cuts an offer's date and leaves the offer.
- That a name which fits is shown whole, and that one which doesn't keeps both of its ends.

src/screens.tests types generated keys into generated histories, and compares every row, its
details, its list of versions, both of its restore lists and its site report with the model in
src/model.tests, with and without a register. src/app.tests compares histories with whole snapshots,
and src/long_names.tests checks generated names on screens of many widths. The scripts in test/ run
the built program.
