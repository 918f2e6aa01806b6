# Restore Point Browser
Shows a nation's records as they stood on any date, and which backup volumes would be needed to
bring them back.

## Listings
The folder has one UTF-8 text file for each backup, under any name. Hidden files are passed over.

    backup daily-0303
    taken 2026-03-03T02:00
    changes-since full-0301
    # file MODIFIED SIZE CHECKSUM VOLUMES PATH
    file 2026-03-02T09:30 48213 9f2c41d7 TLL-002,TLL-003 land/deeds/0412.pdf
    deleted land/draft survey.tif
    end

- A complete backup has `complete` in place of `changes-since`, and no `deleted` lines. Any other
  names an earlier backup of either kind, and lists each file that was stored or deleted since.
- VOLUMES has the volume of each piece of the file, with commas and no spaces. SIZE is in bytes,
  CHECKSUM is any word that changes when the contents do, and PATH is the rest of the line.
- Times have no zone, and may have seconds. Blank lines and lines that begin with `#` are skipped.
