// Works out what to take from each volume to restore a folder.
import ./catalog { File, Volume }
import ./recovery { Source, fate_of, pieces_of }

// One piece of a copy. `file` is a position in the catalog, and `piece` counts from 0. `is_older`
// says that the copy is offered in place of a lost version.
pub data Pick { file: Size, source: Source, piece: Size, is_older: Bool }

pub type Picks = Map<Volume, List<Pick>>

// Each volume's picks are in the order of the files, and then of a file's pieces. `folder` is empty
// or ends in a slash.
pub fn picks_for(files: [File], folder: Str, backup: Size, unavailable: Set<Volume>) -> Picks {
  var picks = Picks()
  for number, file in files {
    if not file.path.starts_with(folder) { continue }
    fate = fate_of(file, backup, unavailable)
    (:recoverable(source) | :lost(_, some(source))) = fate else continue
    for piece, volume in pieces_of(file, source) {
      pick = Pick { file: number, source, piece, is_older: fate is :lost(_, _) }
      picks.get_or_insert(volume, []).push(pick)
    }
  }

  picks
}
