import ./fixtures { catalog_of, file_line, island, listing_on, march, volumes_named, with_register }

fn printed(records: Catalog, folder: Str, backup: Size, names: [Str]) -> Text {
  unavailable = volumes_named(records, names)
  restore_list(records, Request { folder, date: march(20), backup, unavailable }).join("\n")
}

test "a folder needs the volumes of its own files, as they stood" {
  expect printed(island(), "land/", 2, []) == """
    To restore /land/ as of 2026-03-20
    Backup: d9, taken 2026-03-09 22:00
    Unavailable: none
    Recoverable: 3 of 3 files

    Volumes needed (4):
      A
      C
      D
      E
    """
}

test "lost files are named, and the volumes for older versions are kept apart" {
  expect printed(island(), "", 2, ["E", "D"]) == """
    To restore / as of 2026-03-20
    Backup: d9, taken 2026-03-09 22:00
    Unavailable: D, E
    Recoverable: 2 of 4 files

    Volumes needed (2):
      A
      F

    More volumes, for older versions (1):
      B

    Lost files (2):
      /land/deeds/2.pdf
        2026-03-08 09:30  lost without E
      /land/map.tif
        2026-03-04 09:30  lost without D
        2026-03-02 09:30  older version, offered from A, B
    """
}

test "with a register, both kinds of volume are grouped by site, in the register's order" {
  records = with_register(island(), "site F,B Suva\nsite D,E Nauru\nsite * Apia")
  expect printed(records, "", 2, ["E", "D"]).contains("""
    Unavailable: all of Nauru
    Recoverable: 2 of 4 files

    Volumes needed (2):
      Suva (1):
        F
      Apia (1):
        A

    More volumes, for older versions (1):
      Suva (1):
        B

    Lost files (2):
    """)
}

test "a folder doesn't take in one whose name begins the same way" {
  records = catalog_of([listing_on(1, none, [file_line("a/x", 1, "A"), file_line("ab/x", 1, "B")])])
  expect printed(records, "a/", 0, []).ends_with("Volumes needed (1):\n  A")
}

test "a listing can't send escape codes to the terminal" {
  records = catalog_of([listing_on(1, none, [file_line("a\x1b[2J", 1, "A\x1b")])])
  expect not printed(records, "", 0, ["A\x1b"]).contains("\x1b")
}

test "nor can the register" {
  records = with_register(island(), "site A Su\x1bva\nsite * Ap\x1bia")
  expect not printed(records, "", 0, ["A"]).contains("\x1b")
  expect not printed(records, "", 0, []).contains("\x1b")
}
