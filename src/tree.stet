// Lays a restore point's files out as rows of folders and files.
import unicode
import ./catalog { File }
import ./recovery { Fate }

// All that's in a folder, at any depth. `with_older` counts the lost files that have an older
// version to offer, and `dependent` counts the files that depend on a site.
pub data Tally {
  files: Int = 0,
  bytes: Int = 0,
  lost: Int = 0,
  with_older: Int = 0,
  dependent: Int = 0,
}

// A folder's path ends in a slash, apart from the top one's, which is empty.
pub data Row { path: Text, depth: Size, kind: Kind }

// A file has its position in the catalog.
pub type Kind = folder(tally: Tally, is_open: Bool) | file(Size)

// Which rows to show. `folds` says whether each folder that the user has opened or closed is open.
pub data Outline { filter: Filter = Filter {}, folds: Map<Text, Bool> = Map() }

// Keeps the files whose paths have `text` in them, in any case. With both of the others on, it
// keeps files of either kind.
pub data Filter { text: Text = "", only_lost: Bool = false, only_dependent: Bool = false }

pub fn Filter.is_on(self) -> Bool { @only_lost or @only_dependent or not @text.is_blank() }

// `tally` is one file's.
fn Filter.keeps_kind(self, tally: Tally) -> Bool {
  if not @only_lost and not @only_dependent { return true }
  (@only_lost and tally.lost > 0) or (@only_dependent and tally.dependent > 0)
}

fn Outline.is_open(self, folder: Str) -> Bool {
  @folds.get(folder) else (folder.is_empty() or @filter.is_on())
}

// Whether each file that has a row is there to be restored or lost, and is under its own path.
pub spec fn shows_only_held(rows: [Row], files: [File], fates: [Fate]) -> Bool {
  every row in rows {
    if row.kind is :file(number) {
      number < files.size
        and number < fates.size
        and fates[number] is not :absent
        and row.path == files[number].path
    }
  }
}

// `fates` and `is_dependent` have an item for each file. The first row is always the top folder. A
// filter hides rows, but a folder's tally still has all of its files, so that it never looks safer
// than it is.
pub fn rows_of(files: [File], fates: [Fate], is_dependent: [Bool], outline: Outline) -> List<Row> {
  claim shows_only_held(result, files, fates)

  sought = unicode.name_key(outline.filter.text)
  var layout = Layout {}
  layout.enter("", outline)
  for number, file in files {
    tally = tally_of(file, fates[number], is_dependent[number]) else continue
    is_match = outline.filter.keeps_kind(tally) and has_text(file.path, sought)
    while not file.path.starts_with(layout.innermost().path) { layout.leave() }
    while layout.innermost().is_open {
      start = layout.innermost().path.size
      slash = file.path[start..].find('/') else {
        if is_match { layout.add_file(file.path, number) }
        break
      }

      layout.enter(file.path[..start + slash + 1], outline)
    }

    layout.innermost().count(tally, is_match)
  }

  while not layout.folders.is_empty() { layout.leave() }
  layout.rows
}

// The slash lets a filter begin as the screen writes a path, with /land/.
fn has_text(path: Str, sought: Str) -> Bool {
  sought.is_empty() or "/{unicode.name_key(path)}".contains(sought)
}

// `folders` has the folders around the file that's being placed, from the top one down.
type Layout { rows: List<Row> = [], folders: List<Folder> = [] }

type Folder {
  path: Text,
  row: Size,
  is_open: Bool,
  tally: Tally = Tally {},
  has_match: Bool = false,
}

fn Folder.count(edit self, tally: Tally, has_match: Bool) {
  @tally.add(tally)
  @has_match = @has_match or has_match
}

fn Layout.innermost(self) -> edit Folder { @folders[@folders.size - 1] }

fn Layout.add_file(edit self, path: Str, number: Size) {
  @rows.push(Row { path, depth: @folders.size, kind: :file(number) })
}

fn Layout.enter(edit self, path: Str, outline: Outline) {
  is_open = outline.is_open(path)
  @rows.push(Row { path, depth: @folders.size, kind: :folder(Tally {}, is_open) })
  @folders.push(Folder { path, row: @rows.size - 1, is_open })
}

fn Layout.leave(edit self) {
  folder = @folders.pop() else panic("every path is inside the top folder")
  @rows[folder.row].kind = :folder(folder.tally, folder.is_open)
  if @folders.is_empty() { return }
  @innermost().count(folder.tally, folder.has_match)
  if not folder.has_match { @rows.truncate(folder.row) }
}

fn tally_of(file: File, fate: Fate, is_dependent: Bool) -> Tally? {
  match fate {
    :absent => none
    :recoverable(source) => Tally {
      files: 1,
      bytes: file.versions[source.version].content.size,
      dependent: if is_dependent { 1 } else { 0 },
    }
    :lost(version, older) => Tally {
      files: 1,
      bytes: file.versions[version].content.size,
      lost: 1,
      with_older: if older is none { 0 } else { 1 },
    }
  }
}

fn Tally.add(edit self, other: Tally) {
  @files += other.files
  @bytes += other.bytes
  @lost += other.lost
  @with_older += other.with_older
  @dependent += other.dependent
}

// Returns the folder that a file or a folder is in. The top folder is in itself.
pub fn parent_of(path: Str) -> Str {
  slash = path.trim_suffix("/").find_last('/') else return ""
  path[..slash + 1]
}

pub fn Row.name(self) -> Str {
  if @path.is_empty() { "/" } else { @path[parent_of(@path).size..] }
}

// Returns the row that has this path, or else the nearest folder around it that has a row.
pub fn nearest_row(rows: [Row], path: Str) -> Size {
  found = rows.find_last_where(row => {
    row.path == path or (row.kind is :folder(_, _) and path.starts_with(row.path))
  })

  found else panic("every path is inside the top folder")
}
