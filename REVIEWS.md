# Reviews

## 2027-01-07, of 4319f7f
No bug was found.

### Tried, on the built program
- 3,000 random histories, with branching bases, rollbacks, deletions, files in pieces, marks and
  CRLF, with and without a register. What `p`, `f` and `s` printed matched a separate model exactly.
- Listings that were cut short, given twice, hidden, linked or removed during a run. Paths that look
  like keywords, comments or a piece's number, or have control characters. Twelve pairs of spellings
  of a site.
- Screens from 1 by 1 up, resized with a dialog open, keys typed behind a dialog, an edited date, the
  years 0000 and 9999, filters in several scripts, and Ctrl-C.
- A million files on 146,000 volumes at 48 sites. Opening, `f` and `s` each took under 2 seconds.

### For the owner to decide
Each of these was seen. They could be as wanted, but could hurt a user. The worst is first.

1. **A file can drop out of a backup with no warning** (rule 2, and README.md's Limits). Monday's
   complete backup has `a` and `k`, and Tuesday's deletes `a`. Then `a` is put back unchanged, so
   Wednesday's changes since Monday don't mention it. Wednesday's list says `Recoverable: 1 of 1
   file`, though restoring Monday's and Wednesday's backups gives two. If Tuesday's is instead a
   complete backup that came out empty, it says `0 of 0 files`. Should listings that disagree be
   pointed out?
2. **`f` doesn't say which copy to take from a volume that has several.** Three daily backups each
   add a new version of `a` to volume A. The second day's list has just `/a` under A, and only its
   heading names a backup. That can be the wrong backup to look in: put the second day's version on
   B, have a third, complete backup copy it to A, and mark B. The list is still headed with the
   second backup, which has nothing on A, and A has the first day's `/a` too. Should a line name its
   backup or its date?
3. **A slip in the register can make a file look safe.** With one copy on SUVA-01 and one on SUVA-02,
   `s` calls the file safe if their sites are written as any of these pairs:
   - `Suva` and `Suva # moved`, or `Suva` with a zero-width space after it
   - `Nuku'alofa` and `Nuku’alofa`
   - `İzmir` and `İZMİR`, or `Πάφος` and `ΠΑΦΟΣ`, which differ only in case in their own languages,
     but not by Unicode's default rules. The filter `İZMİR` misses `İzmir/` too.

   And a `site` entry that matches no volume is accepted, unlike an `unavailable` one. With
   `site LUX-1 Suva` typed for LUX-01, that volume stays at the site of `LUX-*`, and a file on it and
   on SUVA-01 is called safe. Should any of these be refused?
4. **In `f`'s dialog, an older version's date can be scrolled out of sight** (rule 4, and NOTES.md's
   open question). A complete backup on A has `a0` to `a7` and
   `land/deeds/northern district/2026/conveyance north-0412.pdf`, and a later one has a new version
   of that deed on B. At 80 by 24, mark B and press `f`. The last row is the deed's bare path, among
   the current files, and its date shows only after ↓. The printed list is right. Should the date
   come before the path?
5. **A printed path may not be the file's.** A tab or a direction mark in a name is printed as `�`,
   so a site can't search for that path, and two files can get the same line. Should they be escaped?
6. **A stray blank after a path makes another file** (NOTES.md). If a later listing stores `a ` for
   `a`, the old `a` stays in view as current, and `f` lists both, looking alike. Should that be
   pointed out?
