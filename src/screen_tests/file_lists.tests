// What f shows and prints. Most of these use the sample.
import ../catalog { Catalog }
import ../fixtures {
  catalog_of, file_line, find_volume, march, sample, three_sites, weekday, with_register,
}
import ../keyboard { Browser, down, escape, right, to_land }
import ../model { Model, Night, Record, Tape }
import ../report { Request }
import ../report_line { texts }
import ../restore_list

// Types each group of keys in turn, and returns what's printed. The last has to quit.
fn printed_after(take records: Catalog, groups: [Str], marked: [Str] = []) -> Text {
  var browser = Browser(records)
  browser.mark(marked)
  for keys in groups { _ = browser.press(keys) }
  expect browser.session.has_quit()
  browser.screen.printout()
}

const land_files = """
  To restore /land/ as of 2026-04-05
  Backup: weekly-0405, taken 2026-04-05 02:00
  Unavailable: none
  Recoverable: 6 of 6 files

  Volumes needed (3):
    LUX-04
      /land/deeds/south-0098.pdf  in backup weekly-0405
      /land/parcels.db  in backup weekly-0405
    TALLINN-03
      /land/cadastral map.tif  (piece 1 of 2)  in backup full-0401
    TALLINN-04
      /land/cadastral map.tif  (piece 2 of 2)  in backup full-0401
      /land/deeds/north-0412.pdf  in backup full-0401
      /land/deeds/north-0413.pdf  in backup full-0401
      /land/deeds/south-0097.pdf  in backup full-0401

  """

test "f prints the files to take from each volume" {
  expect printed_after(sample(), ["{to_land}fq"]) == land_files
}

test "a file that's on two of the volumes is under the one that has the right version" {
  expect printed_after(with_register(sample(), three_sites), ["d2026-03-22\r{to_land}fq"]) == """
    To restore /land/ as of 2026-03-22
    Backup: catchup-0322, taken 2026-03-22 02:00
    Unavailable: none
    Recoverable: 5 of 5 files

    Volumes needed (3):
      Tallinn (1):
        TALLINN-02
          /land/deeds/north-0412.pdf  in backup full-0301
          /land/deeds/south-0097.pdf  in backup full-0301
      Suva (2):
        SUVA-01
          /land/cadastral map.tif  (piece 1 of 2)  in backup catchup-0322
        SUVA-02
          /land/cadastral map.tif  (piece 2 of 2)  in backup catchup-0322
          /land/deeds/north-0413.pdf  in backup catchup-0322
          /land/parcels.db  in backup catchup-0322

    """
}

test "a piece's line names the backup that stored the copy to take" {
  records = catalog_of([
    weekday("mon", none, [file_line("a", 1, "A")]),
    weekday("tue", "mon", [file_line("a", 2, "B")]),
    weekday("wed", none, [file_line("a", 2, "A")]),
  ])
  heading = "Volumes needed (1):\n"
  expect printed_after(records, ["[fq"]).ends_with("{heading}  B\n    /a  in backup tue\n")
  expect printed_after(records, ["[[fq"]).ends_with("{heading}  A\n    /a  in backup mon\n")
  expect printed_after(records, ["[fq"], marked: ["B"])
    .ends_with("{heading}  A\n    /a  in backup wed\n")
}

test "a site that goes by a line's backup finds that piece of the right version on that volume" (
  nights: [Night; 7],
  mark: Tape,
) {
  var model = Model { marked: Set.of([mark]) }
  for night in nights { model.add(night) }
  records = catalog_of(List.filled_by(nights.size, number => model.listing(number)))
  unavailable = Set.of([mark].filter_map(tape => find_volume(records, tape.name)))
  for chosen in 0..nights.size {
    request = Request { folder: "", date: march(31), backup: chosen, unavailable }
    var volume: Tape? = none
    for line in texts(restore_list.list_for(records, request, with_files: true)) {
      if line.starts_with("Lost files") or line.starts_with("Left out (") { break }
      volume = Tape.from_name(line.trim()) else volume
      record = Record.all.first_where(known => line.contains(known.path)) else continue
      expect line.contains("  in backup ")
      stored = try model.copies.first_where(listed => {
        listed.record == record and line.ends_with("  in backup n{listed.backup}")
      })

      expect stored.tapes[if line.contains("(piece 2 of 2)") { 1 } else { 0 }] == volume
      expect stored.edition == model.restored(record, chosen)?.edition
    }
  }
}

test "the files follow the marks, and one with nothing to offer is under no volume" {
  to_deeds = "{to_land}{right}{down}{down}"
  expect printed_after(sample(), ["{to_deeds}fq"], marked: ["LUX-04", "TALLINN-04"]) == """
    To restore /land/deeds/ as of 2026-04-05
    Backup: weekly-0405, taken 2026-04-05 02:00
    Unavailable: LUX-04, TALLINN-04
    Recoverable: 3 of 4 files

    Volumes needed (2):
      SUVA-02
        /land/deeds/north-0413.pdf  in backup catchup-0322
      TALLINN-02
        /land/deeds/north-0412.pdf  in backup full-0301
        /land/deeds/south-0097.pdf  in backup full-0301

    Lost files (1):
      /land/deeds/south-0098.pdf
        2026-04-02 09:55  lost without LUX-04

    """
}

test "a file chooses its folder, a filter doesn't shorten it, and f and p are each printed once" {
  volumes = printed_after(sample(), ["{to_land}pq"])
  expect printed_after(sample(), ["/parcels\r{down}{down}f", escape, "p", escape, "fq"])
    == "{land_files}\n{volumes}"
}

test "a list with no volumes is the same for f and p, and is printed once" {
  records = with_register(sample(), "{three_sites}\nunavailable *")
  expect printed_after(records, ["f\rpq"]) == printed_after(records, ["pq"])
}

test "f prints nothing before the first backup, and is a letter in a filter" {
  expect printed_after(sample(), [each("d2020-01-01\rfq", "/f\rq")]) == ""
}
