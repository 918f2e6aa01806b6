# Restore Point Browser
This terminal program is for the custodian of a government's records, whose backups are kept on
volumes abroad. It reads a folder of *listings*, each of which says what one backup stored, and it
answers these questions:

- What did the records hold on a given date, and which versions has each file had?
- Which volumes have to be fetched to restore a folder as it stood then?
- What is lost if some volumes are unavailable, and which older versions could be had instead?
- Which files would be lost along with any one site?

The browser changes no file, and doesn't do the restoring itself.

## Finding the volumes that restore a folder
Build the browser at the top of this project, and open the sample folder of listings:

    stet build
    tmp/main sample

Suppose that the volume LUX-04 is unavailable. Press `v` to show the volumes, go down to LUX-04,
press Space to mark it, and press `v` again. Then go down to land/, press `p` to see its restore
list, and press `q` to quit. The browser prints the list:

    To restore /land/ as of 2026-04-05
    Backup: weekly-0405, taken 2026-04-05 02:00
    Unavailable: LUX-04
    Recoverable: 4 of 6 files

    Volumes needed (2):
      TALLINN-03
      TALLINN-04

    Lost files (2):
      /land/deeds/south-0098.pdf
        2026-04-02 09:55  lost without LUX-04
      /land/parcels.db
        2026-04-02 10:05  lost without LUX-04
        2026-03-27 10:10  older version, offered from TALLINN-04

With `f` in place of `p`, it prints the same lines, and under each volume the files to take from it.
Each line names the backup that stored the copy to take, since a volume may have others. A file in
several pieces has a line for each, and an older version's begins with its own date:

    Volumes needed (2):
      TALLINN-03
        /land/cadastral map.tif  (piece 1 of 2)  in backup full-0401
      TALLINN-04
        /land/cadastral map.tif  (piece 2 of 2)  in backup full-0401
        /land/deeds/north-0412.pdf  in backup full-0401
        /land/deeds/north-0413.pdf  in backup full-0401
        /land/deeds/south-0097.pdf  in backup full-0401
        2026-03-27 10:10  older version of /land/parcels.db  in backup full-0401

To save what's printed, start the browser with `tmp/main sample > restore.txt`.

## Keys
| Key | What it does |
|-|-|
| ↑ ↓ ← → | Move, and close or open a folder |
| Enter | Open a folder, or a file's versions. There, Tab moves to the copies, and Esc goes back |
| `d`, `[`, `]` | Choose a date, or step to the backup before or after |
| `/`, `l`, `r`, Esc | Filter by part of a path, show only what's lost or what depends on a site, or clear them all |
| `v` | Show or hide the volumes. Space marks one, or a whole site, as unavailable. → and ← open and close a site, and `a` clears all marks |
| `p` | Show the volumes that restore the selected folder, and print them on quitting |
| `f` | The same, with the files to take from each volume |
| `s` | Show which of the selected folder's files depend on each site, and print that on quitting |
| `q` | Quit, unless a date or a filter is being typed |

## How far its answers can be trusted
The compiler proves each of these rules of the function that decides it, for any history of backups:

- A date gets the last backup taken by then, and a deleted file doesn't come back until a backup
  stores it again.
- A file is found recoverable only if every piece of one copy is on an available volume, and lost
  only if there's no such copy.
- The volumes found for a folder are all available, and are enough for each of its files that the
  backup holds, apart from those named as lost. Its restore list has all of those volumes.
- When a file's row or a restore list offers an older version, it gives that version's own date.
- A file is found to depend on a site just when losing that site would newly lose the file.

Reading the listings and the register is only tested. So are the keys, passing the right backup and
marks to those functions, putting their answers together on the screen or in print, and the speed.
[What's proved](#whats-proved) and [What's only tested](#whats-only-tested) have the details.

## Listings
The folder has one UTF-8 text file for each backup, under any name. Hidden files are passed over.
A backup tool's own listings have to be converted to this format. This one could be added to the
sample:

    backup daily-0303
    taken 2026-03-03T02:00
    changes-since full-0301
    # file MODIFIED SIZE CHECKSUM VOLUMES PATH
    file 2026-03-02T09:30 48213 9f2c41d7 TALLINN-05,TALLINN-06 land/deeds/0412.pdf
    deleted land/draft survey.tif
    end

- A complete backup has `complete` in place of `changes-since`, and no `deleted` lines. Any other
  names its *base*, an earlier backup of either kind, and lists each file that was stored or deleted
  since.
- VOLUMES has the volume of each piece of the file, with commas and no spaces. SIZE is in bytes,
  CHECKSUM is any word that changes when the contents do, and PATH is the rest of the line.
- Two volumes whose names differ only in case, such as `LUX-01` and `lux-01`, are refused. So is a
  PATH that begins with a comma.
- Times have no zone, and may have seconds. Blank lines and lines that begin with `#` are skipped.

### When listings disagree
A backup's *chain* is the backup, its base, and so on back to a complete one. A listing outside the
chain can disagree with it. Say that Monday's backup stores a file, Tuesday's deletes it, and
Friday's holds the changes since Monday and doesn't mention it. A deleted file never reappears, so
Friday's view lacks a file that its chain gives. Friday has Monday's file only if a backup after the
deletion stored that version again. If Wednesday's stored a different file under that name, Friday
has neither.

Such a file is *left out*. It has no row, needs no volume and is in no other count. The screen says
how many the backup has. If the chosen folder has any, `p`, `f` and `s` end their heading with a
line such as `Left out, because listings disagree: 1 file`, and name them in a last part.

## Sites
The folder may also hold one *register*, under any name, which says at which site each volume is
kept. These commands open a copy of the sample that has one:

```sh
mkdir -p tmp/with-sites
cp sample/* tmp/with-sites
cat > tmp/with-sites/sites.txt <<'END'
sites
site TALLINN-* Tallinn data embassy
site LUX-*,SUVA-02 Luxembourg
site SUVA-* Suva
end
END
tmp/main tmp/with-sites
```

Go down to land/, press `s` to see its site report, and press `q`. The browser prints the report:

    Sites for /land/ as of 2026-04-05
    Backup: weekly-0405, taken 2026-04-05 02:00
    Unavailable: none
    Recoverable: 6 of 6 files
    Safe from the loss of any one site: 2 of 6 files

    Depending on Tallinn data embassy (2):
      /land/deeds/north-0412.pdf
      /land/deeds/south-0097.pdf

    Depending on Luxembourg (2):
      /land/deeds/south-0098.pdf
      /land/parcels.db
        2026-03-27 10:10  older version, would be offered from TALLINN-04

With a register, the panel of volumes lists the sites, and a restore list groups its volumes by
site. A recoverable file *depends on* a site if marking that whole site as well would make it lost,
and it's *safe* if it depends on none. An older version doesn't make it safe, and a lost file is
neither. All of this follows the date and the marks. A file's details say which it is, and a
folder's count the files that depend on a site.

A register is known by its first line, and blank lines and comments are skipped, as in a listing.
Each `site` line has entries, with commas between them, and then a site's name.

- An entry is a volume's name, or a beginning, which may be empty, followed by `*`. A volume is at
  the site that names it exactly, or else at the one with the longest matching beginning. Every
  volume has to have a site, and a `site` entry with no `*` at its end has to name a volume.
- A site's name is the rest of the line, trimmed, and may recur. Two names that differ only in case
  or in the blanks between their words, such as `Suva` and `SUVA`, are refused. So is a name that
  has a `#` or begins with a comma.
- A line such as `unavailable LUX-01,LUX-02` has entries too. The volumes that match it start
  marked, and can be unmarked for that run.

## Limits
- A name that's too long for its room has its middle cut, so names that differ only in the middle
  may look alike in their rows, as may long volume names in the panel. A very deep file may have
  only `…` for its name. Opening a file shows its whole path. Filters, restore lists and site
  reports use whole names.
- A screen under 15 rows may have no room for the tree's rows.
- A file's details have two lines for the sites that it depends on, and end in `…` if it needs more.
  A site report has them all.
- A list or a report is printed as it was when it was chosen, so it can name a volume that was
  marked afterward. It isn't printed at all if the terminal closes.
- A list may send for more volumes than the fewest that would do.
- "Lost without" names only one copy's volumes, though another copy's might bring the file back too.
  Opening the file shows every copy.
- A tab or a direction mark in a path is printed as U+FFFD, the replacement character.
- A renamed file is another file, so nothing under its old name is offered for it. A path with a
  blank after it, or with an accent typed another way, is another file too.
- One backup may have a file and a folder of the same name, and both are called recoverable.
- Some slips can't be told from what was meant, and are read as they're written:
  - Other spellings of one site, such as `Noumea` and `Nouméa` or `Nuku'alofa` and `Nuku’alofa`,
    make two sites, so a file with a copy at each is called safe.
  - With a blank in place of a comma, a `file` line that ends `A B land/a` is a file named
    `B land/a`, which needs only A. Likewise `site A B Suva` puts just A at a site named `B Suva`.
  - With a missing checksum, the volumes are taken for it if the path has a blank. A line that ends
    `5 A land/old map.tif` is `map.tif`, on a volume named `land/old`.

## Speed
A year of daily listings for 100,000 files opens in under a second, and twenty years of daily
listings with 100 lines each open in about a second.

A year for a million files takes about 7 seconds and 1 GB to open, and most keys then take up to
half a second. Filtering is slower if the paths are mostly not ASCII. With a million Greek paths,
each letter takes a second or more, and so does marking a volume while the filter is on.

With a register of 48 sites, a key on the million files takes about a quarter longer. That grows
with the number of copies, and not of sites. A site report that lists a million files takes 3 to 6
seconds, and `f`'s list of them takes 1 to 2.

## What's proved
Each rule is proved of the function that decides it, for any history. Reading the listings, passing
the right backup and marks to those functions, and putting their answers together on the screen or
in print are only tested, except where a rule says more. The proofs don't rule out a panic or an
endless loop.

### What a date shows
The claims are in src/catalog.stet, src/catalog_builder.stet, src/timeline.stet and src/app.stet.
- The backups are in the order that they were taken, and a date gets the last one taken by the end
  of that day.
- A backup holds what its listing stores, and a complete one holds nothing else. No backup holds a
  version that was first stored later.
- A deleted file doesn't come back until a backup stores it again.
- If a listing of changes doesn't mention a file, the file is as it was in the listing's base,
  unless it has been gone since then and hasn't had that version again. It's always kept if the base
  and the backup just before have the same version.
- A `deleted` path is taken for a folder only if the base holds a file under it.
- A file that the chosen backup doesn't hold has no row.

### What's left out
The claims are in src/left_out.stet, src/app.stet, src/restore_list.stet and src/site_report.stet.
- The files found to be left out are just those in the folder that the backup's chain gives and its
  view lacks, going by the lines that were gathered for each file. The files that a restore list
  finds recoverable or lost add up to those in the view, so none is counted as well.
- A restore list and a site report have a line for each of them.
- The number kept for the screen is never left over from another backup.

### What can be recovered
The claims are in src/recovery.stet, src/view_tree.stet and src/view_versions.stet.
- A file is found recoverable only if every piece of one copy of its version is on an available
  volume, and lost only if there's no such copy. Getting back the volumes that it's "lost without"
  would recover it.
- The copy that's used is the last readable one made by the chosen backup's time, or else the first
  made after it.
- An older version that's offered can be read, and the file had it at an earlier backup, with no
  deletion since. If there are any such versions, the one that it had last is offered.
- A file's row says "recoverable" just when it was found so, and gives an offered version's own
  date.
- A file's list of versions gives each its own date, says "recoverable" of just those that have a
  whole copy, and marks only the offered version as offered.

### Restore lists
The claims are in src/plan.stet, src/pick_list.stet, src/restore_list.stet, src/wording.stet and
src/report_line.stet.
- The volumes found for a folder are all available, and each has a piece of a copy that's used.
  Together they have a whole copy of each file that isn't named as lost, and of each older version
  that's offered. Only lost files are named as lost.
- The list has a line for each of those volumes, lost files and offers. An offer's line has that
  version's own date, and the volumes to read it from.
- The pieces found for `f` are just those of the copies that are restored or offered, each once and
  with its own volume. Their volumes are just those found for `p`.
- A piece's line has the file's whole path, and ends with the backup of the copy that's used. An
  older version's begins with its own date. That `f`'s finished list has those lines is only tested.

### What depends on a site
The claims are in src/register.stet, src/sites.stet, src/app.stet, src/dependence.stet and
src/site_report.stet.
- A volume is at the site that names it exactly, or else at the one with the longest matching
  beginning. Each site has just the volumes that are at it.
- A register is accepted only if each `site` entry with no `*` at its end names a volume.
- Toggling a site marks all of its volumes, or clears them if all were marked, and changes no other
  mark.
- A file is found to depend on a site just when marking that site would newly lose it. A recoverable
  file that's found to depend on none is still recoverable after any more volumes at one site are
  marked.
- The files found for a site's part of a report are just those in the folder that depend on it. The
  files counted as safe are just the recoverable ones that depend on no site.
- A site's part has a line for each of its files, and for each version that would be offered, with
  that version's own date and volumes. That the finished report has every site's part is only
  tested.

The compiler checks that the program does nothing to a file but read it, so neither a listing nor
the register is changed. That's also enforced at run time, by the limits in package.stet.

## What's only tested
- Reading the listings, refusing bad ones such as one that deletes a folder, ordering the copies and
  any backups that were taken together, finding each backup's base, and gathering each file's lines
  into versions. So it's only tested that no stored file is missed, and that each copy has the
  backup and the volumes that its listing gives.
- Refusing two volumes that differ only in case, and a path that begins with a comma.
- The number of files that the screen and a heading say are left out, and that they're named last.
- Reading the register, refusing a bad one or one that spells a site in two ways, the order of its
  sites, and which volumes start marked.
- The marks in the panel, the line of unavailable volumes, and that a volume in a restore list or a
  file in a site report is printed under its own site.
- That a restore list or a site report has no line that it shouldn't, and its count of recoverable
  files.
- That `f`'s list is `p`'s with the pieces added, in the order of their paths and rightly numbered,
  and that no current file in it is labeled as older. So is that its time grows only with its lines.
- That keys stay about as quick with dozens of sites as with no register.
- That every file which is held and passes the filter has a row, and a folder's totals.
- What each key does, and that the screen shows the proved answers for the right file, backup and
  marks. That includes each row's state, the files that `r` shows, the offer and its date in a
  file's details, the volumes after "lost without" and "recoverable from", and the sites after
  "Depends on".
- How times and names are written, and the rest of the wording, including the headings and the order
  of a restore list or a site report. So it's only tested that an offer is printed under its own
  file.
- That a long history opens in time that grows only with its length.
- The layout, including that no screen up to 90 columns cuts an offer's date and leaves the offer.
- That on screens from 40 by 12 up, a list or a report can't be scrolled so that part of an older
  version's line is in view without its date, and that its whole path can be read.
- That a name which fits is shown whole, and that one which doesn't keeps both of its ends.

The screen's tests are in src/screen_tests/, with a file for each subject. There,
generated_keys.tests types generated keys into generated histories, with and without a register. It
compares every row, its details, its list of versions, both of its restore lists and its site report
with the model in src/model.tests. long_names.tests checks generated names on screens of many
widths, and older_versions.tests scrolls generated paths through them. src/app.tests compares
histories with whole snapshots, and the scripts in test/ run the built program.
