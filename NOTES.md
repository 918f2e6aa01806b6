# Notes

## Open questions
None.

## Rules that must always hold
1. A date shows the records as the last backup taken by then had them, and nothing from later.
2. A file deleted before the chosen backup never reappears in its view, unless it was stored again.
   And a listing that doesn't mention a file keeps it, if its base and the backup before it both
   have the same version.
3. A version is called recoverable only when every piece is on an available volume, and it's
   called lost only when no backup has such a copy.
4. An older version offered in place of a lost one is always labeled with its own date, at any
   width. On a screen of 40 by 12 or more, no part of its line in a list or a report is in view
   without that date, however it's scrolled, and all of the line can be read.
5. The volumes printed for a folder are enough to restore all of it that can be recovered, and
   what can't be is named. `f` and `p` always name the same volumes.
6. In `f`'s list, every copy that's restored or offered is under its volumes, and no other copy is.
   The backup on a line stored that piece of that version on that volume.
7. Every file in the folder that the chosen backup's chain gives is either counted in a list or
   named as left out, and never both.
8. The files said to depend on a site are exactly those that marking it would newly lose. A file is
   called safe only if it would still be recoverable after any one more site was marked.
9. A name that fits is never cut. One that's cut shows its true beginning and its true end, with `…`
   between them, inside its own room.
10. The browser never changes a listing or the register.

## Other rules
### Reading the folder
- Every backup covers all of the registries. A file that a complete backup doesn't list counts as
  deleted, so registries that are backed up apart each need their own folder of listings.
- Blanks before a listing's path are padding.
- In the register, only a `*` at the end of an entry is special, and an entry has to match a
  volume's case. It may be given twice to the same site. An `unavailable` entry goes by a volume's
  name, whichever site that volume is at.
- Whatever is refused stops the browser from starting, with exit code 1 and a message that names the
  cause and the listing or the register. Besides what README.md rules out, it refuses these:
  - In the folder: no listings, a subfolder, a link that leads outside, or a second register.
  - In the listings: damage, a missing base, two backups with one name, a path listed twice in one
    listing, or sizes that add up to 2^63 bytes.
  - A `deleted` path that no earlier backup has as a file, or that's a folder in the listing's base
    and hasn't been a file since. So a deleted folder has to be listed file by file.
  - In the register: a bad line, no `end`, one entry given to two sites, or an `unavailable` entry
    that matches nothing. Of several volumes with no site, the first is named, and a `site` entry
    that names no volume comes ahead of those.
  - Two volumes' or two sites' names that differ only in whether an accented letter was typed as one
    character or two. As with case, that goes even within one listing, or for a site with no
    volumes. The message has both spellings, and for a volume the first listing that has each, in
    the order of their files' names. In a site's name, a tab or a no-break space is a blank, but
    `Apia vault` and `Apiavault` are different sites.

### Dates
- A date before the first backup shows no files.
- Backups taken at the same time are in the order of their names, and a date gets the last of them.
- A day's earlier backup is headed "as of" that day, on the screen and in a restore list, with its
  time on the next line.

### Versions and copies
- Two stored files are the same version if their path, modified time, size and checksum all match.
  Any backup's copy of it will do, but pieces of two copies are never mixed.
- The copy whose unavailable volumes follow "lost without" is the one that would have been used if
  nothing were marked.
- An offered version's date is when it was modified, which is later than the lost one's if the file
  had been rolled back.
- A file's list of versions has its whole history, and marks those that are later than the chosen
  backup or from before a deletion. If the file had the offered version twice, both rows are marked
  as offered. On a narrow screen the list leaves out Size and Held since, so that each version's own
  date is the last thing to be cut.

### The screen
- A filter ignores case. It hides rows, but a folder's totals, its restore list and its site report
  still cover all of its files. With both `l` and `r` on, files of either kind are shown.
- The count of files that are left out doesn't change with the selection, the filter or the marks.
  A folder that has only such files has no row, so choose one around it.
- The middle is cut from a name in its row, the path in the details, the path in the title of a
  file's versions, and a volume's or a site's name in the panel. Other lines wrap, or lose their
  end. `…` takes one column. The name's end gets half of the remaining room, rounded up, and its
  beginning gets the rest. A character is never split or parted from its accents, so either side may
  leave some of its share unused. A folder's slash is part of its name, and a tab counts as the
  blanks that it would be in the whole name. When a title cuts the path, the whole path is wrapped
  above the selected version's copies, and scrolls with them.
- Without a register, `r` and `s` say that there's none until the next key, and the help leaves
  them out.

### Marks and sites
- Marks on volumes aren't saved between runs, and `a` clears the register's too.
- Sites are shown in the order that the register first names them, and a site's volumes in the order
  of their names. A site with no volumes isn't shown.
- ← on a volume in the panel closes its site and selects it. A site stays open while the panel is
  hidden.
- The line of unavailable volumes gives wholly marked sites first, as `all of NAME`, even a site
  that has one volume, and then the other marked volumes.

### Lists and reports
- With a file selected, `p`, `f` and `s` choose the folder that it's in. Lists and reports are
  printed in the order chosen, the same one only once, and none after Ctrl-C, which exits with 130.
  If a list has no volumes, `p`'s and `f`'s are the same one.
- In `f`'s list, an older version is under each of its volumes, in whichever group that volume is,
  and in the order of paths with the other files.
- Where a dialog wraps a line about an older version, each further row begins with that version's
  day again, dimmed. That goes for an offer in `p` or `s` too. On a screen under 40 columns that has
  no room for it, the line wraps like any other. In print it's always one line.
- A site report counts lost files in its totals, and lists them under no site.
