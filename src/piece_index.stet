// The volumes of every copy, side by side in memory. Finding what a file depends on reads all of a
// version's copies, and the catalog's are too scattered to do that for every file at each key.
import ./catalog { File, StoredCopy, Version, Volume }

// Versions, copies and pieces are each numbered from the first file to the last. `first_copy` and
// `first_piece` have one more item, for where the last run ends.
pub type PieceIndex {
  first_version: List<Size> = [],
  first_copy: List<Size> = [0],
  first_piece: List<Size> = [0],
  pieces: List<Volume> = [],
}

// Whether the index has every copy of every version of these files, each with its own pieces.
pub spec fn describes(index: PieceIndex, files: [File]) -> Bool {
  index.first_version.size == files.size
    and every number, file in files { has_file(index, index.first_version[number], file) }
}

spec fn has_file(index: PieceIndex, first: Int, file: File) -> Bool {
  every at, version in file.versions { has_version(index, first + at, version) }
}

spec fn has_version(index: PieceIndex, number: Int, version: Version) -> Bool {
  0 <= number < index.first_copy.size - 1
    and index.first_copy[number + 1] == index.first_copy[number] + version.copies.size
    and every at, stored in version.copies {
      has_copy(index, index.first_copy[number] + at, stored)
    }
}

spec fn has_copy(index: PieceIndex, number: Int, stored: StoredCopy) -> Bool {
  0 <= number < index.first_piece.size - 1
    and index.first_piece[number] <= index.first_piece[number + 1] <= index.pieces.size
    and index.pieces[index.first_piece[number]..index.first_piece[number + 1]] == stored.pieces
}

pub fn PieceIndex.new(files: [File]) -> PieceIndex {
  claim describes(result, files)

  var index = PieceIndex {}
  for file in files {
    first = index.first_copy.size - 1
    index.first_version.push(first)
    for at, version in file.versions {
      invariant index.first_copy.size == first + at + 1 and is_closed(index)

      index.add(version)
    }
  }

  index
}

// Whether the last runs end where their lists do.
spec fn is_closed(index: PieceIndex) -> Bool {
  index.first_copy.last() == index.first_piece.size - 1
    and index.first_piece.last() == index.pieces.size
}

fn PieceIndex.add(edit self, version: Version) {
  proved require is_closed(self)
  claim is_closed(self) and @first_copy.size == old @first_copy.size + 1
  claim has_version(self, @first_copy.size - 2, version)
  claim every number: Int {
    every other: Version {
      if has_version(old self, number, other) { has_version(self, number, other) }
    }
  }

  for stored in version.copies {
    @pieces.extend(stored.pieces)
    @first_piece.push(@pieces.size)
  }

  @first_copy.push(@first_piece.size - 1)
}

// Returns the number of this version's first copy, and the number after that of its last.
pub fn PieceIndex.copies_of(self, file: Size, version: Size) -> (Size, Size) {
  number = @first_version[file] + version
  (@first_copy[number], @first_copy[number + 1])
}

pub fn PieceIndex.pieces_of(self, stored: Size) -> [Volume] {
  @pieces[@first_piece[stored]..@first_piece[stored + 1]]
}
