import ./fixtures { deed_history, island, sample }

test "the index has each copy of each version, with its pieces" {
  files = each(island(), deed_history(), sample()).files
  index = PieceIndex.new(files)
  for number, file in files {
    for position, version in file.versions {
      (first, end) = index.copies_of(number, position)
      expect end - first == version.copies.size
      for at, stored in version.copies { expect index.pieces_of(first + at) == stored.pieces }
    }
  }
}
