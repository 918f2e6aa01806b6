import ./fixtures {
  catalog_of, file_line, first_version, island, listing_on, march, new_version, volumes_named,
  weekday, with_register,
}

fn printed(
  records: Catalog,
  folder: Str,
  backup: Size,
  names: [Str],
  with_files: Bool = false,
) -> Text {
  unavailable = volumes_named(records, names)
  request = Request { folder, date: march(20), backup, unavailable }
  report_line.texts(list_for(records, request, with_files)).join("\n")
}

test "a folder needs the volumes of its own files, as they stood" {
  expect printed(island(), "land/", 2, []) == """
    To restore /land/ as of 2026-03-20
    Backup: d9, taken 2026-03-09 22:00
    Unavailable: none
    Recoverable: 3 of 3 files

    Volumes needed (4):
      A
      C
      D
      E
    """
}

test "lost files are named, and the volumes for older versions are kept apart" {
  expect printed(island(), "", 2, ["E", "D"]) == """
    To restore / as of 2026-03-20
    Backup: d9, taken 2026-03-09 22:00
    Unavailable: D, E
    Recoverable: 2 of 4 files

    Volumes needed (2):
      A
      F

    More volumes, for older versions (1):
      B

    Lost files (2):
      /land/deeds/2.pdf
        2026-03-08 09:30  lost without E
      /land/map.tif
        2026-03-04 09:30  lost without D
        2026-03-02 09:30  older version, offered from A, B
    """
}

test "with a register, both kinds of volume are grouped by site, in the register's order" {
  records = with_register(island(), "site F,B Suva\nsite D,E Nauru\nsite * Apia")
  expect printed(records, "", 2, ["E", "D"]).contains("""
    Unavailable: all of Nauru
    Recoverable: 2 of 4 files

    Volumes needed (2):
      Suva (1):
        F
      Apia (1):
        A

    More volumes, for older versions (1):
      Suva (1):
        B

    Lost files (2):
    """)
}

test "a folder doesn't take in one whose name begins the same way" {
  records = catalog_of([listing_on(1, none, [file_line("a/x", 1, "A"), file_line("ab/x", 1, "B")])])
  expect printed(records, "a/", 0, []).ends_with("Volumes needed (1):\n  A")
  expect printed(records, "a/", 0, [], with_files: true)
    .ends_with("(1):\n  A\n    /a/x  in backup d1")
}

test "a listing can't send escape codes to the terminal" {
  records = catalog_of([listing_on(1, none, [file_line("a\x1b[2J", 1, "A\x1b")])])
  expect not printed(records, "", 0, ["A\x1b"]).contains("\x1b")
  expect not printed(records, "", 0, [], with_files: true).contains("\x1b")
}

test "nor can the register" {
  records = with_register(island(), "site A Su\x1bva\nsite * Ap\x1bia")
  expect not printed(records, "", 0, ["A"]).contains("\x1b")
  expect not printed(records, "", 0, []).contains("\x1b")
}

test "a file's pieces are numbered as in the listing, and are in that order on one volume" {
  records = catalog_of([listing_on(1, none, [file_line("maps/atlas.tif", 1, "B,A,B")])])
  expect printed(records, "", 0, [], with_files: true).ends_with("""
    Volumes needed (2):
      A
        /maps/atlas.tif  (piece 2 of 3)  in backup d1
      B
        /maps/atlas.tif  (piece 1 of 3)  in backup d1
        /maps/atlas.tif  (piece 3 of 3)  in backup d1
    """)
}

test "a volume's files are in the order of their paths, and not of the listing" {
  lines = ["b", "a/z", "a.txt", "B", "a"].map(path => file_line(path, 1, "A"))
  expect printed(catalog_of([listing_on(1, none, lines)]), "", 0, [], with_files: true)
    .ends_with("""
      Volumes needed (1):
        A
          /B  in backup d1
          /a  in backup d1
          /a.txt  in backup d1
          /a/z  in backup d1
          /b  in backup d1
      """)
}

test "an older version is under its volumes in both groups, with its own date" {
  records = catalog_of([
    listing_on(2, none, [file_line("a", 1, "A"), file_line("b", 1, "A,B"), file_line("c", 1, "A")]),
    listing_on(4, 2, [file_line("b", 3, "C")]),
  ])
  expect printed(records, "", 1, ["C"], with_files: true).ends_with("""
    Volumes needed (1):
      A
        /a  in backup d2
        2026-03-01 09:30  older version of /b  (piece 1 of 2)  in backup d2
        /c  in backup d2

    More volumes, for older versions (1):
      B
        2026-03-01 09:30  older version of /b  (piece 2 of 2)  in backup d2

    Lost files (1):
      /b
        2026-03-03 09:30  lost without C
        2026-03-01 09:30  older version, offered from A, B
    """)
}

test "with a register, the files of both groups are indented under their volumes" {
  records = with_register(island(), "site F,B Suva\nsite D,E Nauru\nsite * Apia")
  expect printed(records, "", 2, ["E", "D"], with_files: true).contains("""
    Volumes needed (2):
      Suva (1):
        F
          /births.db  in backup d9
      Apia (1):
        A
          /land/deeds/1.pdf  in backup d2
          2026-03-02 09:30  older version of /land/map.tif  (piece 1 of 2)  in backup d2

    More volumes, for older versions (1):
      Suva (1):
        B
          2026-03-02 09:30  older version of /land/map.tif  (piece 2 of 2)  in backup d2

    Lost files (2):
    """)
}

test "a renamed file is another file, so nothing is offered for it" {
  records = catalog_of([
    weekday("mon", none, [first_version("old/deed", "A")]),
    weekday("tue", "mon", ["deleted old/deed", first_version("new/deed", "B")]),
  ])
  expect printed(records, "", 1, ["B"]).ends_with("""
    Recoverable: 0 of 1 file

    Volumes needed (0):

    Lost files (1):
      /new/deed
        2026-03-01 01:00  lost without B
    """)
}

test "a path with a blank after it, or with an accent typed another way, is another file" {
  records = catalog_of([
    weekday("mon", none, [first_version("a", "A"), first_version("Noum\u{e9}a", "A")]),
    weekday("tue", "mon", [new_version("a ", "B"), new_version("Noume\u{301}a", "B")]),
  ])
  expect printed(records, "", 1, [], with_files: true).ends_with("""
    Recoverable: 4 of 4 files

    Volumes needed (2):
      A
        /Noum\u{e9}a  in backup mon
        /a  in backup mon
      B
        /Noume\u{301}a  in backup tue
        /a   in backup tue
    """)
}

test "a line with a blank for a comma, or with no checksum, is read as it's written" {
  records = catalog_of([
    weekday("mon", none, [
      "file 2026-03-01T01:00 5 c1 A B land/a",
      "file 2026-03-01T01:00 5 A land/old map.tif",
    ]),
  ])
  expect printed(records, "", 0, [], with_files: true).ends_with("""
    Volumes needed (2):
      A
        /B land/a  in backup mon
      land/old
        /map.tif  in backup mon
    """)
}

test "a tab or a direction mark in a path is printed as the replacement character" {
  records = catalog_of([weekday("mon", none, [first_version(each("a\tb", "a\u{200f}b"), "A")])])
  expect printed(records, "", 0, [], with_files: true).ends_with(" /a\u{fffd}b  in backup mon")
}
