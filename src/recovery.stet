// Decides what can be recovered while some volumes are unavailable.
import ./catalog { File, Pieces, StoredCopy, Version, Volume }

// One of a file's versions, and the copy of it to read.
pub data Source { version: Size, stored: Size }

pub type Fate = absent | recoverable(Source) | lost(version: Size, older: Source?)

pub fn pieces_of(file: File, source: Source) -> [Volume] {
  file.versions[source.version].copies[source.stored].pieces
}

pub spec fn is_whole(pieces: [Volume], unavailable: Set<Volume>) -> Bool {
  every volume in pieces { not unavailable.has(volume) }
}

pub spec fn is_lost(version: Version, unavailable: Set<Volume>) -> Bool {
  every stored in version.copies {
    any volume in stored.pieces { unavailable.has(volume) }
  }
}

// Whether the file is there at `first`, at `last` and at every backup between them.
spec fn is_unbroken(file: File, first: Size, last: Size) -> Bool {
  every backup in first..=last { file.timeline.version_at(backup) is not none }
}

// Whether the version that this backup holds has a copy that can be read.
spec fn can_read_at(file: File, backup: Size, unavailable: Set<Volume>) -> Bool {
  file.timeline.version_at(backup) is some(number)
    and file.versions.get(number) is some(version)
    and not is_lost(version, unavailable)
}

// Whether `chosen` is the last readable copy made by `backup`, or else the first made after it.
spec fn is_preferred(
  version: Version,
  chosen: Int,
  backup: Size,
  unavailable: Set<Volume>,
) -> Bool {
  every other, stored in version.copies {
    if is_whole(stored.pieces, unavailable) {
      if version.copies[chosen].backup <= backup {
        other <= chosen or stored.backup > backup
      } else {
        other >= chosen and stored.backup > backup
      }
    }
  }
}

// Says what restoring this file to the given backup would bring back.
pub fn fate_of(file: File, backup: Size, unavailable: Set<Volume>) -> Fate {
  claim match result {
    :absent => file.timeline.version_at(backup) is none
    :recoverable(source) => file.timeline.version_at(backup) == source.version
      and is_whole(pieces_of(file, source), unavailable)
    :lost(version, _) =>
      file.timeline.version_at(backup) == version and is_lost(file.versions[version], unavailable)
  }

  // The copy that's named is one of the file's own.
  claim if result is :recoverable(source) {
    file.versions.get(source.version) is some(version)
      and version.copies.get(source.stored) is some(stored)
      and is_whole(stored.pieces, unavailable)
  }

  // What's offered can be read, and is neither from later nor from before a deletion.
  claim if result is :lost(_, some(older)) {
    is_whole(pieces_of(file, older), unavailable) and any earlier in 0..backup {
      file.timeline.version_at(earlier) == older.version and is_unbroken(file, earlier, backup)
    }
  }

  // If any such version can be read, then one is offered, and it's the latest.
  claim if result is :lost(_, offer) {
    every earlier in 0..backup {
      if is_unbroken(file, earlier, backup) and can_read_at(file, earlier, unavailable) {
        offer is some(older)
          and any later in earlier..backup { file.timeline.version_at(later) == older.version }
      }
    }
  }

  claim if result is :recoverable(source) | :lost(_, some(source)) {
    is_preferred(file.versions[source.version], source.stored, backup, unavailable)
  }

  span = file.timeline.span_at(backup) else return :absent
  version = file.timeline.spans[span].version else return :absent
  if readable_copy(file.versions[version], backup, unavailable) is some(stored) {
    return :recoverable(Source { version, stored })
  }

  for earlier in reverse 0..span {
    invariant every later in earlier..=span { file.timeline.spans[later].version is not none }
    invariant every later in file.timeline.spans[earlier].start..=backup {
      not can_read_at(file, later, unavailable)
    }

    spec end = file.timeline.spans[earlier + 1].start - 1
    prove every within in file.timeline.spans[earlier].start..=end {
      file.timeline.version_at(within) == file.timeline.spans[earlier].version
    }

    prove file.timeline.version_at(end) == file.timeline.spans[earlier].version
    older = file.timeline.spans[earlier].version else break
    if readable_copy(file.versions[older], backup, unavailable) is some(stored) {
      prove file.timeline.version_at(file.timeline.spans[earlier].start) == older
      prove is_unbroken(file, file.timeline.spans[earlier].start, backup)
      return :lost(version, Source { version: older, stored })
    }
  }

  :lost(version, none)
}

// Prefers the last copy that was made by `backup`, since its volumes are likeliest to have the
// neighboring files too. A later backup's copy of the same version will do as well.
pub fn readable_copy(version: Version, backup: Size, unavailable: Set<Volume>) -> Size? {
  claim (result is none) == is_lost(version, unavailable)
  claim if result is some(stored) { is_whole(version.copies[stored].pieces, unavailable) }
  claim if result is some(stored) { is_preferred(version, stored, backup, unavailable) }

  made_by_then = version.copies.find_last_where(stored => {
    stored.backup <= backup and is_readable(stored, unavailable)
  })

  made_by_then else version.copies.find_where(stored => is_readable(stored, unavailable))
}

pub fn is_readable(stored: StoredCopy, unavailable: Set<Volume>) -> Bool {
  not stored.pieces.any(volume => unavailable.has(volume))
}

// Returns the unavailable volumes of the copy that would otherwise have been read.
pub fn missing_volumes(version: Version, backup: Size, unavailable: Set<Volume>) -> List<Volume> {
  claim any usual, stored in version.copies {
    is_preferred(version, usual, backup, Set()) and every volume: Volume {
      result.has(volume) == (stored.pieces.has(volume) and unavailable.has(volume))
    }
  }

  // Getting back just these volumes is enough to recover the version.
  claim any stored in version.copies {
    every volume in stored.pieces { result.has(volume) or not unavailable.has(volume) }
  }

  usual = readable_copy(version, backup, Set()) else panic("every version has a copy")
  var missing = Set.of(version.copies[usual].pieces)
  missing.retain_all(unavailable)
  missing.into_list()
}
