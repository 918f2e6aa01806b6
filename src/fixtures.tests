// Listings for the tests to share. Apart from the sample's, their backups are from March 2026.
import time { Date }
import ./catalog { Builder, Catalog, Volume }
import ./listing
import ./register

pub fn march(day: Int) -> Date { Date.of(2026, 3, day) else panic("March has that day") }

fn listing_text(name: Str, taken: Str, base: Text?, lines: [Text]) -> Text {
  kind = if base is some(earlier) { "changes-since {earlier}" } else { "complete" }
  "backup {name}\ntaken {taken}\n{kind}\n{lines.join("\n")}\nend\n"
}

// The backup is called d1, d2 and so on, after its day.
pub fn listing_on(day: Int, base: Int?, lines: [Text]) -> Text {
  listing_text("d{day}", "{march(day)}T22:00", base.map(earlier => "d{earlier}"), lines)
}

// The backups mon to fri are from the 2nd to the 6th.
pub fn weekday(name: Str, base: Text?, lines: [Text]) -> Text {
  position = ["mon", "tue", "wed", "thu", "fri"].find(name) else panic("{name} isn't a weekday")
  listing_text(name, "{march(position + 2)}T02:00", base, lines)
}

pub fn file_line(path: Str, day: Int, volumes: Str) -> Text {
  "file {march(day)}T09:30 {day * 100} sum{day} {volumes} {path}"
}

// These two are the lines for a file's version in Monday's backup, and for one that replaces it.
pub fn first_version(path: Str, volumes: Str) -> Text {
  "file 2026-03-01T01:00 5 c1 {volumes} {path}"
}

pub fn new_version(path: Str, volumes: Str) -> Text {
  "file 2026-03-03T01:00 5 c2 {volumes} {path}"
}

pub fn catalog_of(listings: [Text]) -> Catalog {
  var builder = Builder.new()
  for number, text in listings { builder.add("listing{number}", listing.parse(text)) }
  builder.finish()
}

pub fn with_register(take records: Catalog, lines: Str) -> Catalog {
  records.place_volumes(register.parse("sites\n{lines}\nend\n"))
  records
}

pub const sample_files: [(Str, Str)] = embed "../sample/"

pub fn sample() -> Catalog { catalog_of(sample_files.map(((_, text)) => Text(text))) }

pub const three_sites = "site TALLINN-* Tallinn\nsite LUX-* Luxembourg\nsite SUVA-* Suva"

// With these too, a volume is at another site than its name suggests, and two sites are partly
// marked.
pub const mixed_lines = "site LUX-03 Suva\nsite * Elsewhere\nunavailable SUVA-*,TALLINN-04"

pub fn find_volume(within: Catalog, name: Str) -> Volume? {
  Volume(try within.volumes.find_where(known => known == name))
}

pub fn volumes_named(within: Catalog, names: [Str]) -> Set<Volume> {
  Set.of(names.map(name => find_volume(within, name) else panic("there's no volume {name}")))
}

pub fn island() -> Catalog {
  catalog_of([
    listing_on(2, none, [
      file_line("births.db", 1, "A"),
      file_line("land/deeds/1.pdf", 1, "A"),
      file_line("land/draft.txt", 1, "A"),
      file_line("land/map.tif", 2, "A,B"),
    ]),
    listing_on(5, 2, [file_line("land/map.tif", 4, "C,D"), "deleted land/draft.txt"]),
    listing_on(9, 5, [file_line("land/deeds/2.pdf", 8, "E"), file_line("births.db", 9, "F")]),
  ])
}

pub fn island_with_sites() -> Catalog {
  with_register(island(), "site A,C Suva\nsite * Apia\nunavailable D")
}

// One file with three versions, two of which were stored twice. No version was modified on the day
// of a backup, so a date can't be right by chance.
pub fn deed_history() -> Catalog {
  catalog_of([
    listing_on(2, none, [file_line("deed", 1, "A")]),
    listing_on(4, none, [file_line("deed", 3, "B")]),
    listing_on(6, none, [file_line("deed", 3, "C,D")]),
    listing_on(8, none, [file_line("deed", 7, "E")]),
    listing_on(10, none, [file_line("deed", 7, "F,G")]),
  ])
}

pub const conveyance = "land/deeds/northern district/2026/conveyances/registered/no-00412.pdf"

pub const judgment =
  "courts/high court/judgments/2026/civil division/appeals from the lands court/judgment 0413.pdf"

// Its records and volumes have long names, which differ only at the end.
pub fn numbered_listing() -> Text {
  files: List<Text> = [
    "TALLINN-DATA-EMBASSY-0412 civil/births/birth-certificate-2026-000412.pdf",
    "TALLINN-DATA-EMBASSY-0413 civil/births/birth-certificate-2026-000413.pdf",
    "T-1 civil/births/birth-register-2026a.csv",
    "T-1 civil/births/birth-register-2026ab.csv",
    "T-1 {judgment}",
  ]

  lines = files.map(file => "file 2026-02-01T09:00 100 sum {file}")
  listing_text("full", "2026-03-01T02:00", none, lines)
}
