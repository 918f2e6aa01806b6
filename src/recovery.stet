// Decides what can be recovered while some volumes are unavailable.
import ./catalog { File, Pieces, StoredCopy, Version, Volume }

// One of a file's versions, and the copy of it to read.
pub data Source { version: Size, stored: Size }

pub type Fate = absent | recoverable(Source) | lost(version: Size, older: Source?)

pub fn pieces_of(file: File, source: Source) -> [Volume] {
  file.versions[source.version].copies[source.stored].pieces
}

spec fn is_whole(pieces: [Volume], unavailable: Set<Volume>) -> Bool {
  every volume in pieces { not unavailable.has(volume) }
}

spec fn is_lost(version: Version, unavailable: Set<Volume>) -> Bool {
  every stored in version.copies {
    any volume in stored.pieces { unavailable.has(volume) }
  }
}

// Whether the file is there at `first`, at `last` and at every backup between them.
spec fn is_unbroken(file: File, first: Size, last: Size) -> Bool {
  every backup in first..=last { file.timeline.version_at(backup) is not none }
}

// Says what restoring this file to the given backup would bring back.
pub fn fate_of(file: File, backup: Size, unavailable: Set<Volume>) -> Fate {
  claim match result {
    :absent => file.timeline.version_at(backup) is none
    :recoverable(source) => file.timeline.version_at(backup) == source.version
      and is_whole(pieces_of(file, source), unavailable)
    :lost(version, _) =>
      file.timeline.version_at(backup) == version and is_lost(file.versions[version], unavailable)
  }

  // What's offered can be read, and is neither from later nor from before a deletion.
  claim if result is :lost(_, some(older)) {
    is_whole(pieces_of(file, older), unavailable) and any earlier in 0..backup {
      file.timeline.version_at(earlier) == older.version and is_unbroken(file, earlier, backup)
    }
  }

  span = file.timeline.span_at(backup) else return :absent
  version = file.timeline.spans[span].version else return :absent
  if readable_copy(file.versions[version], backup, unavailable) is some(stored) {
    return :recoverable(Source { version, stored })
  }

  for earlier in reverse 0..span {
    invariant every later in earlier..=span { file.timeline.spans[later].version is not none }

    older = file.timeline.spans[earlier].version else break
    if readable_copy(file.versions[older], backup, unavailable) is some(stored) {
      prove file.timeline.version_at(file.timeline.spans[earlier].start) == older
      prove is_unbroken(file, file.timeline.spans[earlier].start, backup)
      return :lost(version, Source { version: older, stored })
    }
  }

  :lost(version, none)
}

// Prefers the last copy that was made by `backup`, since its volumes are likeliest to have the
// neighboring files too. A later backup's copy of the same version will do as well.
pub fn readable_copy(version: Version, backup: Size, unavailable: Set<Volume>) -> Size? {
  claim (result is none) == is_lost(version, unavailable)
  claim if result is some(stored) { is_whole(version.copies[stored].pieces, unavailable) }

  made_by_then = version.copies.find_last_where(stored => {
    stored.backup <= backup and is_readable(stored, unavailable)
  })

  made_by_then else version.copies.find_where(stored => is_readable(stored, unavailable))
}

pub fn is_readable(stored: StoredCopy, unavailable: Set<Volume>) -> Bool {
  not stored.pieces.any(volume => unavailable.has(volume))
}

// Returns the unavailable volumes of the copy that would otherwise have been read.
pub fn missing_volumes(version: Version, backup: Size, unavailable: Set<Volume>) -> List<Volume> {
  usual = readable_copy(version, backup, Set()) else panic("every version has a copy")
  var missing = Set.of(version.copies[usual].pieces)
  missing.retain_all(unavailable)
  missing.into_list()
}
