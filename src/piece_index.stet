// The volumes of every copy, side by side in memory. Finding what a file depends on reads all of a
// version's copies, and the catalog's are too scattered to do that for every file at each key.
import ./catalog { File, Volume }

// Versions, copies and pieces are each numbered from the first file to the last. `first_copy` and
// `first_piece` have one more item, for where the last run ends.
pub type PieceIndex {
  first_version: List<Size> = [],
  first_copy: List<Size> = [0],
  first_piece: List<Size> = [0],
  pieces: List<Volume> = [],
}

pub fn PieceIndex.new(files: [File]) -> PieceIndex {
  var index = PieceIndex {}
  for file in files {
    index.first_version.push(index.first_copy.size - 1)
    for version in file.versions {
      for stored in version.copies {
        index.pieces.extend(stored.pieces)
        index.first_piece.push(index.pieces.size)
      }

      index.first_copy.push(index.first_piece.size - 1)
    }
  }

  index
}

// Returns the number of this version's first copy, and the number after that of its last.
pub fn PieceIndex.copies_of(self, file: Size, version: Size) -> (Size, Size) {
  number = @first_version[file] + version
  (@first_copy[number], @first_copy[number + 1])
}

pub fn PieceIndex.pieces_of(self, stored: Size) -> [Volume] {
  @pieces[@first_piece[stored]..@first_piece[stored + 1]]
}
