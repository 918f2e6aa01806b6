// Works out what to take from each volume to restore a folder.
import ./catalog { File, Volume }
import ./recovery { Fate, Source, fate_of, pieces_of }

// One piece of a copy. `file` is a position in the catalog, and `piece` counts from 0. `is_older`
// says that the copy is offered in place of a lost version.
pub data Pick { file: Size, source: Source, piece: Size, is_older: Bool }

pub type Picks = Map<Volume, List<Pick>>

// Whether this is a piece, on this volume, of the copy that's restored or offered for the file.
pub spec fn is_due(pick: Pick, volume: Volume, file: File, fate: Fate) -> Bool {
  (fate is :recoverable(source) | :lost(_, some(source)))
    and pick.source == source
    and pick.is_older == (fate is :lost(_, _))
    and file.versions.get(source.version) is some(version)
    and version.copies.get(source.stored) is some(stored)
    and stored.pieces.get(pick.piece) == volume
}

spec fn is_before(pick: Pick, file: Int, piece: Int) -> Bool {
  pick.file < file or (pick.file == file and pick.piece < piece)
}

spec fn is_in_order(picks: [Pick]) -> Bool {
  every i in 1..picks.size { is_before(picks[i - 1], picks[i].file, picks[i].piece) }
}

// `folder` is empty or ends in a slash.
pub fn picks_for(files: [File], folder: Str, backup: Size, unavailable: Set<Volume>) -> Picks {
  // Each piece of each copy that's restored or offered is under its volume.
  claim every number, file in files {
    fate = fate_of(file, backup, unavailable)
    if file.path.starts_with(folder) and fate is :recoverable(source) | :lost(_, some(source)) {
      every piece, volume in pieces_of(file, source) {
        result.get(volume) is some(here)
          and here.has(Pick { file: number, source, piece, is_older: fate is :lost(_, _) })
      }
    }
  }

  // Nothing else is.
  claim every volume, here in result {
    not here.is_empty() and every pick in here {
      files.get(pick.file) is some(file)
        and file.path.starts_with(folder)
        and is_due(pick, volume, file, fate_of(file, backup, unavailable))
    }
  }

  // They're in the order of the files, and then of a file's pieces, so none is there twice.
  claim every _, here in result { is_in_order(here) }

  var picks = Picks()
  for number, file in files {
    invariant every _, here in picks {
      is_in_order(here) and every pick in here { pick.file < number }
    }

    if not file.path.starts_with(folder) { continue }
    fate = fate_of(file, backup, unavailable)
    (:recoverable(source) | :lost(_, some(source))) = fate else continue
    for piece, volume in pieces_of(file, source) {
      invariant every _, here in picks {
        is_in_order(here) and every pick in here { is_before(pick, number, piece) }
      }

      pick = Pick { file: number, source, piece, is_older: fate is :lost(_, _) }
      picks.get_or_insert(volume, []).push(pick)
    }
  }

  picks
}
