# Reviews
The owner has since settled 1 to 4, 7 and 8 below. What remains of 3 and 8 is in README.md's Limits.

## 2027-01-07, of 4319f7f
No bug was found.

### Tried, on the built program
- 3,000 random histories, with branching bases, rollbacks, deletions, files in pieces, marks and
  CRLF, with and without a register. What `p`, `f` and `s` printed matched a separate model exactly.
- Listings that were cut short, given twice, hidden, linked or removed during a run. Paths that look
  like keywords, comments or a piece's number, or have control characters. Twelve pairs of spellings
  of a site.
- Screens from 1 by 1 up, resized with a dialog open, keys typed behind a dialog, an edited date, the
  years 0000 and 9999, filters in several scripts, and Ctrl-C.
- A million files on 146,000 volumes at 48 sites. Opening, `f` and `s` each took under 2 seconds.

### For the owner to decide
Each of these was seen. They could be as wanted, but could hurt a user. The worst is first.

1. **A file can drop out of a backup with no warning** (rule 2, and README.md's Limits). Monday's
   complete backup has `a` and `k`, and Tuesday's deletes `a`. Then `a` is put back unchanged, so
   Wednesday's changes since Monday don't mention it. Wednesday's list says `Recoverable: 1 of 1
   file`, though restoring Monday's and Wednesday's backups gives two. If Tuesday's is instead a
   complete backup that came out empty, it says `0 of 0 files`. Should listings that disagree be
   pointed out?
2. **`f` doesn't say which copy to take from a volume that has several.** Three daily backups each
   add a new version of `a` to volume A. The second day's list has just `/a` under A, and only its
   heading names a backup. That can be the wrong backup to look in: put the second day's version on
   B, have a third, complete backup copy it to A, and mark B. The list is still headed with the
   second backup, which has nothing on A, and A has the first day's `/a` too. Should a line name its
   backup or its date?
3. **A slip in the register can make a file look safe.** With one copy on SUVA-01 and one on SUVA-02,
   `s` calls the file safe if their sites are written as any of these pairs:
   - `Suva` and `Suva # moved`, or `Suva` with a zero-width space after it
   - `Nuku'alofa` and `Nuku’alofa`
   - `İzmir` and `İZMİR`, or `Πάφος` and `ΠΑΦΟΣ`, which differ only in case in their own languages,
     but not by Unicode's default rules. The filter `İZMİR` misses `İzmir/` too.

   And a `site` entry that matches no volume is accepted, unlike an `unavailable` one. With
   `site LUX-1 Suva` typed for LUX-01, that volume stays at the site of `LUX-*`, and a file on it and
   on SUVA-01 is called safe. Should any of these be refused?
4. **In `f`'s dialog, an older version's date can be scrolled out of sight** (rule 4, and NOTES.md's
   open question). A complete backup on A has `a0` to `a7` and
   `land/deeds/northern district/2026/conveyance north-0412.pdf`, and a later one has a new version
   of that deed on B. At 80 by 24, mark B and press `f`. The last row is the deed's bare path, among
   the current files, and its date shows only after ↓. The printed list is right. Should the date
   come before the path?
5. **A printed path may not be the file's.** A tab or a direction mark in a name is printed as `�`,
   so a site can't search for that path, and two files can get the same line. Should they be escaped?
6. **A stray blank after a path makes another file** (NOTES.md). If a later listing stores `a ` for
   `a`, the old `a` stays in view as current, and `f` lists both, looking alike. Should that be
   pointed out?

## 2027-01-07, a second review, of 4a0817d
No bug was found. The code is as it was for the review above, so this one looked elsewhere.

### Tried, on the built program
- The screen in a real terminal: the focus among the filter, the panel and the dialogs, the mouse,
  and Ctrl-Z. 45,000 random keys, clicks, pastes and resizes caused no panic.
- Piped or empty input, a full disk, a closed output, the program piped into itself, and its output
  sent into its own folder. Odd names for the folder and its listings, a named pipe, and UTF-16.
- Scrolling through 7,300 versions, 7,300 copies, 400 pieces and 2,000 marked volumes.
- The time taken with 150,000 marked volumes, two chains of backups over twenty years, and a rollback
  of 100,000 files followed by ten years of changes since one backup. Each opened in under 3 seconds.
- Names in Devanagari, Thaana, Persian, Chinese and emoji, very deep folders, slips within a `file`
  line, and the gaps that NOTES.md and README.md name.

### For the owner to decide
Each of these was seen. They could be as wanted, but could hurt a user. The worst is first, and the
numbers go on from those above.

7. **A volume written in another case can make a file look safe** (NOTES.md). Two complete backups
   have `a`, one on `LUX-01` and one on `lux-01`. The register has `site LUX-* Luxembourg` and
   `site * Home`. `s` calls the file safe, and with all of Luxembourg marked, it's recoverable from
   `lux-01` at Home. Should volumes that differ only in case be refused, as sites now are?
8. **A slip in a `file` line can be read as another file, if the rest still fits the format.** With
   a blank for the comma, `… TALLINN-01 TALLINN-02 land/big.tif` is a one-piece file named
   `TALLINN-02 land/big.tif`, which needs only TALLINN-01. With no checksum,
   `… 5 TALLINN-01 land/cadastral map.tif` is `/map.tif` on the volume `land/cadastral`. Neither is
   in land/'s list, and nothing is said. Should such lines be pointed out?
9. **An accent that's typed in two ways makes two files**, much as in 6. A complete backup on A has
   `Nouméa.pdf` with `é` as one character, and the next day's changes store a new version on B with
   it as two, as a Mac may write it. With B marked, there are two rows that look the same: one is
   lost with nothing offered, and the older one is recoverable, as if it were current. The filter and
   the register take the two spellings as one. Should paths?
10. **"Lost without" names only one way to get a file back** (NOTES.md). With a copy on LUX-01 and a
    later one on SUVA-01, both marked, the list says `lost without SUVA-01`. If Suva is gone for good
    and Luxembourg is only out of reach, the printed list doesn't show that the file can still be
    had. Only its versions on the screen do. Should the list name the other copies?
11. **A renamed file is called lost while its contents can be read** (NOTES.md, on what makes a
    version). `old/deed.pdf` is on A. The next backup deletes it, and stores `new/deed.pdf` on B with
    the same time, size and checksum. With B marked, it's lost and nothing is offered. Renaming a
    folder does that to all of its files. Should the copy under the old name be mentioned?
12. **A printed list can be out of date, or missing** (NOTES.md). In the sample, press `p` and Esc,
    mark LUX-04, and quit. The list says `Unavailable: none` and `14 of 14 files`, and sends for
    LUX-04. And if the terminal closes before `q`, no list is printed, as after Ctrl-C. Should
    quitting warn that the marks have changed, and a hangup print what was chosen?
13. **Filtering is slower than README.md says, when paths are mostly not ASCII.** With a million
    paths like `Κτηματολόγιο/Επαρχία 0/Τόμος 2/Συμβόλαιο μεταβίβασης 1234.pdf`, or Vietnamese ones,
    each letter of a filter takes about a second, as does a mark while it's on. README.md says up to
    half a second. A filter of 17 letters took 16 seconds, against 3 with English paths.
14. **Rows can't always be told apart** (rule 7, and README.md's Limits). At 80 columns, a file that's
    14 or more folders deep has only `…` for its name, though the details have its path. And
    `ARCHIVE-TALLINN-VAULT-TAPE-0001` and `ARCHIVE-LUXEMBG-VAULT-TAPE-0001` are both
    `ARCHIVE-…APE-0001` in the panel, so the whole name shows only once the volume is marked.
