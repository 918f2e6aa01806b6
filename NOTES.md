# Notes

## Open questions
- **What does a real listing look like?** The spec gives no format, so README.md defines one. A
  backup tool's own listings have to be converted to it.
- **Does every backup cover all of the registries?** We assume so. A file that a complete backup
  leaves out counts as deleted, so registries that are backed up apart each need their own folder
  of listings.
- **What if a listing is damaged, or the one that it builds on is missing?** The browser refuses to
  start, and names the listing. Skipping it could bring a deleted file back.
- **What if listings disagree about a deletion?** Say that Tuesday's backup deletes a file, and
  Friday's holds the changes since Monday and doesn't mention it. The file stays deleted until a
  backup stores it again.
- **Is a file that's made under a deleted file's name the same file?** We say no. Nothing from
  before the deletion is offered in its place.

## Rules that must always hold
1. A date shows the records as the last backup taken by then had them, and nothing from later.
2. A file deleted before the chosen backup never reappears in its view.
3. A version is called recoverable only when every piece is on an available volume, and it's
   called lost only when no backup has such a copy.
4. An older version offered in place of a lost one is always labeled with its own date.
5. The volumes printed for a folder are enough to restore all of it that can be recovered, and
   what can't be is named.
6. The browser never changes a listing.
