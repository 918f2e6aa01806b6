import ./fixtures { catalog_of, file_line, listing_on, volumes_named }

// Each day has a complete backup of the one file, as (the day it was modified, its volumes), or
// none if it's gone. Returns the fate at `backup`, in words.
fn fate_in(days: [(Int, Str)?], backup: Size, unavailable: [Str]) -> Text {
  catalog = catalog_of(List.filled_by(days.size, index => {
    (modified, volumes) = days[index] else return listing_on(index + 1, none, [])
    listing_on(index + 1, none, [file_line("a", modified, volumes)])
  }))

  file = catalog.files[0]
  (verdict, source) = match fate_of(file, backup, volumes_named(catalog, unavailable)) {
    :absent => return "absent"
    :lost(_, none) => return "lost"
    :lost(_, some(older)) => ("older", older)
    :recoverable(exact) => ("recoverable", exact)
  }

  "{verdict} {pieces_of(file, source).map(volume => catalog.volume_name(volume)).join(",")}"
}

test "one unavailable piece loses the version" {
  expect fate_in([(1, "A,B,C")], 0, []) == "recoverable A,B,C"
  expect fate_in([(1, "A,B,C")], 0, [each("A", "B", "C")]) == "lost"
}

test "another backup's copy of the same version saves it, and an earlier one is preferred" {
  days: List<(Int, Str)?> = [(1, "A"), (1, "B"), (1, "C"), (1, "D")]
  expect fate_in(days, 1, []) == "recoverable B"
  expect fate_in(days, 1, ["B"]) == "recoverable A"
  expect fate_in(days, 1, ["A", "B"]) == "recoverable C"
}

test "pieces of two copies aren't put together, since they may have been cut differently" {
  expect fate_in([(1, "A,B"), (1, "C,D")], 1, ["A", "D"]) == "lost"
}

test "the last version that can be read is offered, and never a later one" {
  days: List<(Int, Str)?> = [(1, "A"), (2, "B"), (3, "C"), (4, "D")]
  expect fate_in(days, 2, ["C"]) == "older B"
  expect fate_in(days, 2, ["B", "C"]) == "older A"
  expect fate_in(days, 2, ["A", "B", "C"]) == "lost"
}

test "a deleted file is neither shown nor offered in place of a new one with its name" {
  days: List<(Int, Str)?> = [(1, "A"), none, (3, "C")]
  expect fate_in(days, 1, []) == "absent"
  expect fate_in(days, 2, ["C"]) == "lost"
}
