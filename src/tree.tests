import ./catalog { Catalog }
import ./fixtures { catalog_of, file_line, island, listing_on, volumes_named }

fn rows_at(catalog: Catalog, backup: Size, unavailable: [Str], outline: Outline) -> List<Row> {
  marked = volumes_named(catalog, unavailable)
  fates = catalog.files.map(file => recovery.fate_of(file, backup, marked))
  rows_of(catalog.files, fates, List.filled(fates.size, false), outline)
}

fn opened(folders: [Str]) -> Outline {
  Outline { folds: Map.of(folders, path => (copy path, true)) }
}

fn drawn(rows: [Row]) -> List<Text> { rows.map(row => " ".repeat(row.depth) + row.name()) }

test "only the top folder starts open" {
  expect drawn(rows_at(island(), 0, [], Outline {})) == ["/", " births.db", " land/"]
}

test "an open folder shows what the backup had in it" {
  expect drawn(rows_at(island(), 1, [], opened(["land/", "land/deeds/"])))
    == ["/", " births.db", " land/", "  deeds/", "   1.pdf", "  map.tif"]
}

test "a folder counts all that's below it, whether it's open or not" {
  rows = rows_at(island(), 2, ["D", "E"], opened([each("land/", "none/")]))
  expect rows[0].kind is :folder(Tally { files: 4, bytes: 2200, lost: 2, with_older: 1, .. }, _)
  expect rows[2].kind is :folder(Tally { files: 3, bytes: 1300, lost: 2, with_older: 1, .. }, _)
}

test "names that begin alike are kept apart" {
  paths = ["a/x", "a", "a.b/x", "ab/x", "a/y", "é/ü"]
  catalog = catalog_of([listing_on(1, none, paths.map(path => file_line(path, 1, "A")))])
  expect drawn(rows_at(catalog, 0, [], opened(["a/", "é/"])))
    == ["/", " a", " a.b/", " a/", "  x", "  y", " ab/", " é/", "  ü"]
}

test "a backup with no files has just the top folder" {
  expect drawn(rows_at(catalog_of([listing_on(1, none, [])]), 0, [], Outline {})) == ["/"]
}

test "a path that has no row is found at the folder around it" {
  rows = rows_at(island(), 1, [], opened(["land/"]))
  paths = ["land/map.tif", "land/deeds/1.pdf", "land/draft.txt", "births.db/x", ""]
  expect paths.map(path => rows[nearest_row(rows, path)].path)
    == ["land/map.tif", "land/deeds/", "land/", "", ""]
}

test "a filter opens the folders that have a match, and hides the others" {
  outline = Outline { filter: Filter { text: each("2.PDF", " /land/deeds/2 ") } }
  rows = rows_at(island(), 2, ["A"], outline)
  expect drawn(rows) == ["/", " land/", "  deeds/", "   2.pdf"]
  expect rows[2].kind is :folder(Tally { files: 2, lost: 1, .. }, true)
}

test "a filter doesn't find a deleted file" {
  expect drawn(rows_at(island(), 1, [], Outline { filter: Filter { text: "draft" } })) == ["/"]
}

test "a filter finds an accented letter however it was typed" {
  catalog = catalog_of([listing_on(1, none, [file_line("Ta\u{304}ne.pdf", 1, "A")])])
  expect rows_at(catalog, 0, [], Outline { filter: Filter { text: "tāne" } }).size == 2
}

test "only lost files can be shown, with or without a text" {
  lost = Outline { filter: Filter { only_lost: true } }
  expect drawn(rows_at(island(), 2, ["D", "F"], lost)) == ["/", " births.db", " land/", "  map.tif"]
  lost_births = Outline { filter: Filter { text: "b", only_lost: true } }
  expect drawn(rows_at(island(), 2, ["D", "F"], lost_births)) == ["/", " births.db"]
}
