# Notes

## Open questions
None.

## Rules that must always hold
1. A date shows the records as the last backup taken by then had them, and nothing from later.
2. A file deleted before the chosen backup never reappears in its view, unless it was stored again.
   And a listing that doesn't mention a file keeps it, if its base and the backup before it both
   have the same version.
3. A version is called recoverable only when every piece is on an available volume, and it's
   called lost only when no backup has such a copy.
4. An older version offered in place of a lost one is always labeled with its own date, at any
   width. On a screen of 40 by 12 or more, no part of its line in a list or a report is in view
   without that date, however it's scrolled, and all of the line can be read.
5. The volumes printed for a folder are enough to restore all of it that can be recovered, and
   what can't be is named.
6. The browser never changes a listing or the register.
7. A name that fits is never cut. One that's cut shows its true beginning and its true end, with `…`
   between them, inside its own room.
8. A file is called safe only if it would still be recoverable after any one more site was marked.
9. The files said to depend on a site are exactly those that marking it would newly lose.
10. In `f`'s list, every copy that's restored or offered is under its volumes, and no other copy is.
11. `f` and `p` always name the same volumes.
12. Every file in the folder that the chosen backup's chain gives is either counted in a list or
    named as left out, and never both.
13. The backup on a line of `f`'s list stored that piece of that version on that volume.

## Other rules
- Listings have the format in README.md, so a backup tool's own have to be converted to it.
- Every backup covers all of the registries. A file that a complete backup leaves out counts as
  deleted, so registries that are backed up apart each need their own folder of listings.
- A file that's made under a deleted file's name is another file. Nothing from before the deletion
  is offered in its place.
- Where listings disagree about a deletion, the file stays deleted unless that version was stored
  again, and a different file that was stored under its name isn't kept. README.md has an example.
- The screen's count of files that are left out is for the whole backup, whatever the selection, the
  filter or the marks. A folder that has only such files has no row, so choose one around it.
- Two stored files are the same version if their path, modified time, size and checksum all match.
  Any backup's copy of it will do, even a later backup's, but pieces of two copies are never mixed.
- The copy that's used is the last readable one made by the chosen backup, or else the first made
  after it. So a folder's list has no needless volume for those copies, but may not be the shortest.
- "Lost without" names the unavailable volumes of the copy that would otherwise have been used.
- The version offered is the latest readable one that the file had at an earlier backup. Its date is
  when it was modified, which is later than the lost one's if the file had been rolled back.
- A file's list of versions has its whole history, and marks those that are later than the chosen
  backup or from before a deletion. On a narrow screen it leaves out Size and Held since, so that
  each version's own date is the last thing to be cut.
- If the file had the offered version twice, as after a rollback, both rows are marked as offered.
- Backups taken at the same time are in the order of their names, and a date gets the last of them.
- A day's earlier backup is headed "as of" that day, on the screen and in a restore list, with its
  time on the next line.
- A date before the first backup shows no files.
- The middle is cut from a name in its row, the path in the details, the path in the title of a
  file's versions, and a volume's or a site's name in the panel. Other lines wrap, or lose their end.
  `…` takes one column. The name's end gets half of the remaining room, rounded up, and its
  beginning gets the rest. A character is never split or parted from its accents, so either side may
  leave some of its share unused. A folder's slash is part of its name, and a tab counts as the
  blanks that it would be in the whole name.
- When the title of a file's versions has to cut the path, the whole path is wrapped above the
  selected version's copies, and scrolls with them.
- A filter ignores case. It hides rows, but a folder's totals, its restore list and its site report
  still cover all of its files. With both `l` and `r` on, files of either kind are shown.
- With a file selected, `p`, `f` and `s` choose the folder that it's in. Lists and reports are
  printed in the order chosen, the same one only once, and none after Ctrl-C, which exits with 130.
  If a list has no volumes, `p`'s and `f`'s are the same one.
- In `f`'s list, an older version is under each of its volumes, in whichever group that volume is,
  and in the order of paths with the other files.
- Where a dialog wraps a line about an older version, each further row begins with that version's
  day again, dimmed. That goes for an offer in `p` or `s` too. On a screen under 40 columns that has
  no room for it, the line wraps like any other. In print it's always one line.
- A restore list or a site report is printed as it was when it was chosen, so it can name a volume
  that was marked afterward.
- Marks on volumes aren't saved between runs. Each run starts with the register's, and `a` clears
  those too.
- Blanks before a listing's path are padding, and blanks after it are part of it.
- A damaged listing, a missing base and the deletion of a file that no listing stored all stop the
  browser from starting, and it names the listing.
- These are refused too, with exit code 1: a folder with no listings, a subfolder or a link that
  leads outside, two backups with one name, a path listed twice in one listing, sizes that add up to
  2^63 bytes, and a `deleted` path that no earlier backup has as a file, or that's a folder in the
  listing's base and hasn't been a file since. So a deleted folder has to be listed file by file.
- Two volumes' names that differ only in case are refused, even within one listing, and so are two
  that differ only in whether an accented letter was typed as one character or two. The message names
  the first listing that has each, in the order of their files' names. The register's entries have to
  match a volume's case.
- In the register, only a `*` at the end of an entry is special. An entry may be given twice to the
  same site. An `unavailable` entry goes by a volume's name, whichever site that volume is at.
- A second register, a bad line in it, no `end`, one entry given to two sites, a volume with no site
  and an `unavailable` entry that matches nothing stop the browser from starting, with exit code 1.
  It names the register and the cause. Of several volumes with no site, it names the first, and a
  `site` entry that names no volume comes ahead of those.
- So do two sites' names that differ only in case, in the blanks between the same words, or in both,
  even if one has no volumes. It names both spellings. A tab or a no-break space is a blank, and an
  accented letter is the same whether it was typed as one character or two. `Apia vault` and
  `Apiavault` are different sites, and so are `Noumea` and `Nouméa`.
- Sites are shown in the order that the register first names them, and a site's volumes in the order
  of their names. A site with no volumes is left out.
- Space on a site marks all of its volumes, or clears them if all were marked. ← on one of its
  volumes closes the site and selects it. A site stays open while the panel is hidden.
- The line of unavailable volumes gives wholly marked sites first, as `all of NAME`, even a site
  that has one volume, and then the other marked volumes.
- With a register, a restore list names the same volumes as without one, grouped by site.
- A site report counts lost files in its totals, and lists them under no site.
- Without a register, `r` and `s` say that there's none until the next key, and the help leaves
  them out.
