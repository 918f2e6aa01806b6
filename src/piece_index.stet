// The volumes of every copy, side by side in memory. Finding what a file depends on reads all of a
// version's copies, and the catalog's are too scattered to do that for every file at each key.
import ./catalog { File, StoredCopy, Version, Volume }

// Versions, copies and pieces are each numbered from the first file to the last. `first_copy` and
// `first_piece` have one more item, for where the last run ends.
pub type PieceIndex {
  first_version: List<Size> = [],
  first_copy: List<Size> = [0],
  first_piece: List<Size> = [0],
  pieces: List<Volume> = [],
}

pub spec fn describes(index: PieceIndex, files: [File]) -> Bool {
  index.first_version.size == files.size
    and every number, file in files { has_file(index, index.first_version[number], file) }
}

spec fn has_file(index: PieceIndex, first: Int, file: File) -> Bool {
  every at, version in file.versions { has_version(index, first + at, version) }
}

spec fn has_version(index: PieceIndex, number: Int, version: Version) -> Bool {
  0 <= number < index.first_copy.size - 1
    and index.first_copy[number + 1] == index.first_copy[number] + version.copies.size
    and every at, stored in version.copies {
      has_copy(index, index.first_copy[number] + at, stored)
    }
}

spec fn has_copy(index: PieceIndex, number: Int, stored: StoredCopy) -> Bool {
  0 <= number < index.first_piece.size - 1
    and index.first_piece[number] <= index.first_piece[number + 1] <= index.pieces.size
    and index.pieces[index.first_piece[number]..index.first_piece[number + 1]] == stored.pieces
}

pub fn PieceIndex.new(files: [File]) -> PieceIndex {
  claim describes(result, files)

  var index = PieceIndex {}
  for number, file in files {
    invariant describes(index, files[..number])
    invariant is_closed(index)

    spec before = index
    first = index.first_copy.size - 1
    index.first_version.push(first)
    for at, version in file.versions {
      invariant index.first_version == before.first_version + [first]
      invariant index.first_copy.size == first + at + 1 and is_closed(index)
      invariant every done in 0..number { has_file(index, index.first_version[done], files[done]) }
      invariant every done in 0..at { has_version(index, first + done, file.versions[done]) }

      index.add(version)
    }
  }

  index
}

// Whether the last runs end where their lists do.
spec fn is_closed(index: PieceIndex) -> Bool {
  index.first_copy.last() == index.first_piece.size - 1
    and index.first_piece.last() == index.pieces.size
}

fn PieceIndex.add(edit self, version: Version) {
  proved require is_closed(self)
  claim is_closed(self) and @first_copy.size == old @first_copy.size + 1
  claim has_version(self, @first_copy.size - 2, version)
  claim every number: Int {
    every other: Version {
      if has_version(old self, number, other) { has_version(self, number, other) }
    }
  }

  spec before = self
  for at, stored in version.copies {
    invariant @first_piece.size == before.first_piece.size + at
      and @first_piece.last() == @pieces.size
    invariant @first_piece.starts_with(before.first_piece) and @pieces.starts_with(before.pieces)
    invariant every done in 0..at {
      has_copy(self, before.first_piece.size - 1 + done, version.copies[done])
    }

    @pieces.extend(stored.pieces)
    @first_piece.push(@pieces.size)
  }

  @first_copy.push(@first_piece.size - 1)
}

// Returns the number of this version's first copy, and the number after that of its last.
pub fn PieceIndex.copies_of(self, file: Size, version: Size) -> (Size, Size) {
  number = @first_version[file] + version
  (@first_copy[number], @first_copy[number + 1])
}

pub fn PieceIndex.pieces_of(self, stored: Size) -> [Volume] {
  @pieces[@first_piece[stored]..@first_piece[stored + 1]]
}
