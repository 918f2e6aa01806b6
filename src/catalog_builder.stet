// Gathers listings one at a time, in any order, and checks that they fit together.
part of catalog

import unicode
import ./bases { Bases }
import ./listing { Listing }

pub type Mismatch =
  | no_listings
  | repeated_name(backup: Text)
  | missing_base(backup: Text, base: Text)
  | late_base(backup: Text, base: Text)
  | unknown_deletion(backup: Text, path: Text)
  | folder_deletion(backup: Text, path: Text)
  | too_large(backup: Text)
  | two_spellings(first: Spelling, second: Spelling)

// A volume's name, and the file name of a listing that writes it so.
pub data Spelling { volume: Text, listing: Text }

pub Mismatch is Shown {
  fn text(self) -> LogLine {
    match self {
      :no_listings => "the folder has no listings"
      :repeated_name(backup) => "two listings are for the backup {backup}"
      :missing_base(backup, base) =>
        "the backup {backup} has the changes since {base}, which has no listing"
      :late_base(backup, base) =>
        "the backup {backup} has the changes since {base}, which isn't earlier"
      :unknown_deletion(backup, path) =>
        "the backup {backup} deletes {path}, which no earlier backup has as a file"
      :folder_deletion(backup, path) =>
        "the backup {backup} deletes {path}, which is a folder, so list its files instead"
      :too_large(backup) => "with {backup}, the files' sizes add up to more than can be counted"
      :two_spellings(a, b) =>
        "the volumes {a.volume} in {a.listing} and {b.volume} in {b.listing} differ only in case"
    }
  }
}

// Until `finish` sorts them, backups and volumes are numbered in the order that they were met.
pub type Builder {
  headings: List<Heading> = [],
  volumes: Set<Text> = Set(),
  // Each volume's name so far, by its `unicode.name_key`.
  spellings: Map<Text, Spelling> = Map(),
  drafts: Map<Text, Draft> = Map(),
  // Keeping this in range lets any folder's sizes be added up.
  total_size: Int = 0,
}

type Heading { name: Text, taken: Moment, base: Text? }

// `index` has the versions' contents in the same order, and is brought up to date when it's used.
type Draft {
  versions: List<Version> = [],
  index: Set<Content> = Set(),
  deleted_in: List<Size> = [],
}

// Most files have fewer versions than this, and an index for each would take a quarter more memory.
const min_indexed_versions = 16

fn Draft.find_version(edit self, content: Content) -> Int? {
  if @versions.size < min_indexed_versions {
    return @versions.find_last_where(version => version.content == content)
  }

  for version in @versions[@index.size..] { @index.add(version.content) }
  @index.position(content)
}

pub fn Builder.new() -> Builder { Builder {} }

pub fn Builder.add(edit self, file_name: Str, added: Listing) {
  backup = @headings.size
  @headings.push(Heading { name: added.name, taken: added.taken, base: added.base })
  for entry in added.entries {
    edit draft = @drafts.get_or_insert(entry.path, Draft {})
    :stored(content, names) = entry.change else {
      draft.deleted_in.push(backup)
      continue
    }

    pieces = names.map(name => number_volume(edit @volumes, edit @spellings, name, file_name))
    stored = StoredCopy { backup, pieces }
    if draft.find_version(content) is some(known) {
      draft.versions[known].copies.push(stored)
    } else {
      @total_size = @total_size.checked_add(content.size) else fail Mismatch.too_large(added.name)
      draft.versions.push(Version { content, copies: [stored] })
    }
  }
}

fn number_volume(
  edit volumes: Set<Text>,
  edit spellings: Map<Text, Spelling>,
  name: Str,
  file_name: Str,
) -> Volume {
  if volumes.position(name) is some(known) { return Volume(known) }

  // If one volume were taken for two, marking it would leave some of its files looking recoverable.
  spelling = Spelling { volume: name, listing: file_name }
  first = spellings.get_or_insert(unicode.name_key(name), spelling)
  if first != spelling { fail Mismatch.two_spellings(first, spelling) }

  volumes.add(name)
  Volume(volumes.size - 1)
}

pub fn Builder.finish(take self) -> Catalog {
  if @headings.is_empty() { fail Mismatch.no_listings }
  headings = in_order(@headings)
  var positions = Map<Text, Size>()
  for position, heading in headings {
    if positions.has(heading.name) { fail Mismatch.repeated_name(heading.name) }
    positions[heading.name] = position
  }

  backups = headings.map(heading => finish_backup(heading, headings, positions))
  volumes = @volumes.keys().sorted()
  order = Order {
    backups: @headings.map(heading => positions.get(heading.name) else panic("all were added")),
    volumes: @volumes.map(name => Volume(volumes.partition_point(other => other < name))),
  }

  bases = Bases.new(backups.map(backup => backup.base))
  var files = List<File>(), deletions = List<(Text, Size)>()
  for path, draft in take @drafts {
    for listed in draft.deleted_in { deletions.push((path, order.backups[listed])) }
    files.push(finish_file(path, draft, backups, bases, order))
  }

  files.sort_by(file => file.path[..])
  for (path, backup) in deletions {
    base = backups[backup].base else panic("a complete backup lists no deletion")
    if is_only_a_folder(files, path, base, backup) {
      fail Mismatch.folder_deletion(backups[backup].name, path)
    }
  }

  Catalog { backups, volumes, files }
}

fn in_order(headings: [Heading]) -> List<Heading> {
  claim every i in 0..result.size {
    every j in 0..i { result[j].taken <= result[i].taken }
  }

  headings.sorted_by(heading => (heading.taken, heading.name[..]))
}

// Whether `base` has a folder at this file's path, and the file is absent from then until `backup`.
// Deleting just the file would leave the folder's files in view.
fn is_only_a_folder(files: [File], path: Str, base: Size, backup: Size) -> Bool {
  proved require every i in 0..files.size {
    every j in 0..i { files[j].path <= files[i].path }
  }

  // A path is taken for a folder only if the base holds a file under it.
  claim if result {
    any file in files {
      file.path.starts_with("{path}/") and file.timeline.version_at(base) is not none
    }
  }

  folder = "{path}/"
  rest = files[files.partition_point(file => file.path < folder)..]
  inside = rest[..rest.partition_point(file => file.path.starts_with(folder))]
  if inside.all(file => file.timeline.version_at(base) is none) { return false }

  namesake = files[files.partition_point(file => file.path < path)]
  every between in base..backup { namesake.timeline.version_at(between) is none }
}

// The final position of each backup and volume, by the number that the Builder gave it.
type Order { backups: List<Size>, volumes: List<Volume> }

fn finish_backup(heading: Heading, headings: [Heading], positions: Map<Text, Size>) -> Backup {
  claim if succeeds { result.taken == heading.taken }

  name = heading.name
  base_name = heading.base else return Backup { name, taken: heading.taken, base: none }
  base = positions.get(base_name) else fail Mismatch.missing_base(name, base_name)
  if headings[base].taken >= heading.taken { fail Mismatch.late_base(name, base_name) }
  Backup { name, taken: heading.taken, base }
}

// Whether this backup stored a copy of the version at this position.
spec fn has_copy(versions: [Version], number: Int, backup: Int) -> Bool {
  versions.get(number) is some(version) and any stored in version.copies { stored.backup == backup }
}

fn finish_file(
  take path: Text,
  take draft: Draft,
  backups: [Backup],
  bases: Bases,
  order: Order,
) -> File {
  // A backup holds only a version that had been stored by then, with no deletion since.
  claim if succeeds {
    every backup in 0..bases.all.size {
      if result.timeline.version_at(backup) is some(number) {
        any source in 0..=backup {
          has_copy(result.versions, number, source) and every listed in (old draft).deleted_in {
            not source <= order.backups[listed] <= backup
          }
        }
      }
    }
  }

  // A complete backup holds only what it stored itself.
  claim if succeeds {
    every position, base in bases.all {
      if base is none and result.timeline.version_at(position) is some(number) {
        has_copy(result.versions, number, position)
      }
    }
  }

  // A file is without evidence of being left out only if no backup lacks it once it has been
  // stored.
  claim if succeeds and not left_out.has_evidence(result) {
    every first in 0..bases.all.size {
      every later in first..bases.all.size {
        if result.timeline.version_at(first) is not none {
          result.timeline.version_at(later) is not none
        }
      }
    }
  }

  draft.renumber(order)
  mentions = draft.mentions()
  check_first_mention(mentions[0], path, backups)
  resolved = Timeline.new(bases, mentions)
  prove every backup in draft.deleted_in { resolved.version_at(backup) is none }
  evidence = Evidence.new(mentions, resolved)
  File { path, versions: take draft.versions, timeline: resolved, evidence }
}

// Gives the backups and the volumes their final positions, and puts the copies in that order.
fn Draft.renumber(edit self, order: Order) {
  claim @deleted_in == (old @deleted_in).map(listed => order.backups[listed])

  @deleted_in = @deleted_in.map(listed => order.backups[listed])
  for edit version in @versions {
    for edit stored in version.copies {
      stored.backup = order.backups[stored.backup]
      stored.pieces = stored.pieces.map(volume => order.volumes[Int(volume)])
    }

    version.copies.sort_by_int(stored => stored.backup)
  }
}

// Returns what the listings say of the file, in the order of their backups.
fn Draft.mentions(self) -> List<Mention> {
  claim every backup in @deleted_in { result.has(Mention { backup, version: none }) }
  claim every mention in result {
    if mention.version is some(number) { has_copy(@versions, number, mention.backup) }
  }

  var mentions = @deleted_in.map(backup => Mention { backup, version: none })
  for number, version in @versions {
    for stored in version.copies {
      mentions.push(Mention { backup: stored.backup, version: number })
    }
  }

  mentions.sort_by_int(mention => mention.backup)
  mentions
}

// A path that's deleted before it's stored is a folder or a misspelling. Passing over it would show
// what was meant to be deleted.
fn check_first_mention(first: Mention, path: Str, backups: [Backup]) {
  if first.version is none {
    fail Mismatch.unknown_deletion(backups[first.backup].name, path)
  }
}
