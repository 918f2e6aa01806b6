// An older version is always labeled with its own date: wherever it's shown, at any width, and
// however a list is scrolled.
import ../catalog { Catalog }
import ../fixtures {
  catalog_of, conveyance, deed_history, file_line, first_version, island, island_with_sites,
  judgment, listing_on, new_version, sample, weekday, with_register,
}
import ../keyboard {
  Browser, browser_with_file, deed_without, down, end_key, home, screen_after, to_land, to_map, up,
}

test "an older version is offered with its own date" {
  shown = screen_after(to_map, marked: ["D"])
  expect shown.contains("map.tif 400 B 2026-03-04 lost; 2026-03-02 offered")
  expect shown.contains("2026-03-02 09:30 older version, offered from A, B")
}

test "an offer has its own date, and not the first version's" {
  var browser = deed_without("E,G")
  shown = browser.press("")
  expect shown.contains("deed 700 B 2026-03-07 lost; 2026-03-03 offered")
  expect shown.contains("\n2026-03-03 09:30 older version, offered from C, D\n")
}

test "an older version's line begins with its date" {
  var browser = Browser(sample())
  browser.mark(["LUX-04"])
  _ = browser.press("{to_land}fq")
  expect browser.session.has_quit() and browser.screen.printout() == """
    To restore /land/ as of 2026-04-05
    Backup: weekly-0405, taken 2026-04-05 02:00
    Unavailable: LUX-04
    Recoverable: 4 of 6 files

    Volumes needed (2):
      TALLINN-03
        /land/cadastral map.tif  (piece 1 of 2)  in backup full-0401
      TALLINN-04
        /land/cadastral map.tif  (piece 2 of 2)  in backup full-0401
        /land/deeds/north-0412.pdf  in backup full-0401
        /land/deeds/north-0413.pdf  in backup full-0401
        /land/deeds/south-0097.pdf  in backup full-0401
        2026-03-27 10:10  older version of /land/parcels.db  in backup full-0401

    Lost files (2):
      /land/deeds/south-0098.pdf
        2026-04-02 09:55  lost without LUX-04
      /land/parcels.db
        2026-04-02 10:05  lost without LUX-04
        2026-03-27 10:10  older version, offered from TALLINN-04

    """
}

test "no screen is so narrow that an offer loses its date" {
  var browser = Browser(each(island(), island_with_sites()), (each(1..90), 24))
  if browser.records.sites is none { browser.mark(["D"]) }  // The register marks it otherwise.
  for line in browser.press(to_map + each("", "v")).lines() {
    expect line.contains("2026-03-02") or not (line.contains("offer") or line.contains("older v"))
  }
}

test "a long name doesn't part an offer from its date, at any width" {
  var browser = browser_with_file(judgment, (each(1..100), 24))
  browser.mark(["TALLINN-DATA-EMBASSY-0413"])
  shown = browser.press("[//\r{down.repeat(7)}" + each("", "v", "\r"))
  expect browser.screen.app.fates[0] is :lost(_, some(_))
  for line in shown.lines() {
    if ["offer", "older v", "older,"].any(part => line.contains(part)) {
      expect line.contains("2026-03-01")
    }
  }
}

test "no list of versions is so narrow that a version loses its date" {
  var browser = Browser(deed_history(), (each(1..90), 24))
  browser.mark(["A", "E", "G"])
  for line in browser.press(down + "\r").lines() {
    // The offered version has been held since the 4th, and it's the only one that's recoverable.
    if ["2026-03-04", "300 B", " rec", "older,", "offer"].any(part => line.contains(part)) {
      expect line.contains("2026-03-03 09:30")
    }
  }
}

test "a wider list of versions never says less of the offer, and has the longest time whole" {
  var browser = Browser(
    catalog_of([
      listing_on(2, none, [file_line("a", 1, "A").replace(":30", ":30:15")]),
      listing_on(4, none, [file_line("a", 3, "B")]),
    ]),
    (each(54..90), 24),
  )
  browser.mark(["B"])
  _ = browser.press(down + "\r")
  offer = browser.lines_in("Versions")[2]
  expect offer.starts_with("2026-03-01 09:30:15 ") and offer.ends_with("recoverable older, offered")
}

test "a narrow list of versions keeps their states, and leaves out the other dates" {
  var browser = Browser(deed_history(), (50, 24))
  browser.mark(["A", "E", "G"])
  shown = browser.press(down + "\r")
  expect shown.contains("2026-03-03 09:30 recoverable older, offered")
  expect not shown.contains("Held since")
}

// Joins a dialog's rows without their blanks, and without the date that a wrapped line repeats.
// Only a line's first row has a time after the date.
fn unwrapped(rows: [Text], date: Str, time: Str) -> Text {
  parts = rows.map(row => if row.starts_with("{date} ") and not row.starts_with("{date} {time}") {
    row.trim_prefix(date)
  } else {
    row[..]
  })

  parts.join("").replace(" ", "")
}

test "a narrow list or report wraps a line about an older version, and cuts nothing from it" {
  at_one_site = with_register(deed_history(), "site * Apia")
  at_two_sites = with_register(deed_history(), "site E,G Suva\nsite * Apia")
  (records, key, title, letters) = each(
    (deed_history(), "p", "Res", "2026-03-0309:30olderversion,offeredfromC,D"),
    (at_one_site, "f", "Res", "D2026-03-0309:30olderversionof/deed(piece2of2)inbackupd6"),
    (at_two_sites, "s", "Sit", "2026-03-0309:30olderversion,wouldbeofferedfromC,D"),
  )
  var browser = Browser(records, (each(14..90), 120))
  if key != "s" { browser.mark(["E", "G"]) }  // A report only supposes that they're lost.
  _ = browser.press(key)
  expect unwrapped(browser.lines_in(title), "2026-03-03", "09:30").contains(letters)
}

// Monday's backup has the file on A among many others, and Tuesday's has a new version on B.
fn with_two_versions(path: Str, time: Str = "01:00", files_after: Size = 30) -> Catalog {
  paths = List.filled_by(8, n => "a{n}") + List.filled_by(files_after, n => "z{n}") + [Text(path)]
  catalog_of([
    weekday("mon", none, paths.map(listed => "file 2026-03-01T{time} 5 c1 A {listed}")),
    weekday("tue", "mon", [file_line(path, 2, "B")]),
  ])
}

// Returns the screen at each step of scrolling the open dialog to its end and back.
fn scrolled(edit browser: Browser) -> List<Text> {
  last = browser.press(end_key)
  var screens: List<Text> = [browser.press(home)]
  while screens.last() != last { screens.push(browser.press(down)) }
  steps = screens.size - 1
  for _ in 0..steps { screens.push(browser.press(up)) }
  screens
}

// Leaves out the screens that have reached the lost files, where the path is the lost version's.
fn above_lost_files(screens: [Text]) -> List<Text>? {
  first = try screens.find_where(shown => shown.contains("Lost files"))
  last = try screens.find_last_where(shown => shown.contains("Lost files"))
  screens[..first] + screens[last + 1..]
}

fn check_shown_only_with_date(part: Str, screens: [Text]) {
  expect screens.any(shown => shown.contains(part))
  for shown in screens {
    if shown.contains(part) { expect shown.contains("2026-03-01") }
  }
}

test "a long path of an older version is never in view without its date" {
  records = with_two_versions("land/deeds/northern district/2026/conveyance north-0412.pdf")
  var browser = Browser(records, each((80, 24), (40, 12)))
  browser.mark(["B"])
  _ = browser.press("f")
  screens = try above_lost_files(scrolled(edit browser))
  for part in ["land", "deeds", "northern", "district", "2026/", "conveyance", "0412", "pdf"] {
    check_shown_only_with_date(part, screens)
  }
}

test "on the smallest screen, each row of the deepest line about an older version has its day" {
  paths = [Text(conveyance)] + List.filled_by(10, n => "z{n}")
  records = catalog_of([
    weekday("mon", none, paths.map(path => first_version(path, "A"))),
    weekday("tue", "mon", [new_version(conveyance, "B")]),
  ])

  var browser = Browser(with_register(records, "site * Suva\nunavailable B"), (40, 12))
  _ = browser.press("f")

  // Each step brings the next row to the top.
  var rows = List<Text>()
  for _ in 0..30 {
    rows.push(browser.lines_in("Restore")[0].trim_suffix("┃").trim_suffix("│").trim())
    _ = browser.press(down)
  }

  older = rows[(try rows.find("A")) + 1..try rows.find_where(row => row.starts_with("/z0"))]
  expect older.all(row => row.starts_with("2026-03-01 "))
  expect unwrapped(older, "2026-03-01", "01:00")
    == "2026-03-01 01:00 older version of /{conveyance} in backup mon".replace(" ", "")
}

// A path has a letter for each of these, from an alphabet that nothing else on the screen uses.
table Letter  | before: Str | alphabet: Char | after: Str {
  narrow      | ""          | 'А'            | ""
  wide        | ""          | '一'           | ""
  accented    | ""          | 'А'            | "\u{301}"
  after_blank | " "         | 'А'            | ""
  after_slash | "/"         | 'А'            | ""
}

table Precision | time: Str {
  minutes       | "01:00"
  seconds       | "01:00:15"
  milliseconds  | "01:00:15.250"
}

const two_sites = "site A Apia\nsite B Suva"

type Width = Int where 40 <= it <= 90
type Height = Int where 12 <= it <= 16

test "any older version's path can all be read, and none of it is in view without its date" (
  letters: [Letter; 60],
  precision: Precision,
  has_register: Bool,
  width: Width,
  height: Height,
) {
  set_time_limit(120s)
  var path = "p", parts = List<Text>()
  for position, letter in letters {
    part = "{try Char.of(u32(Int(letter.alphabet) + position))}"
    path.add("{letter.before}{part}{letter.after}")
    parts.push(part)
  }

  records = with_two_versions(path, precision.time, files_after: height)
  var browser = Browser(if has_register { with_register(records, two_sites) } else { records })
  browser.mark(["B"])
  _ = browser.press("f")
  browser.session.resize((width, height))
  screens = try above_lost_files(scrolled(edit browser))
  for part in parts { check_shown_only_with_date(part, screens) }
}

test "nor is any of an offer, under a lost file or in a site report" {
  (marks, key) = each(("unavailable B", "p"), ("", "s"))
  others = List.filled_by(8, n => file_line("z{n}", 2, "B"))
  records = catalog_of([
    weekday("mon", none, [file_line("deed", 1, "A")]),
    weekday("tue", "mon", others + [file_line("deed", 2, "B")]),
  ])

  var browser = Browser(with_register(records, "{two_sites}\n{marks}"), (each(40..70), 12))
  _ = browser.press(key)
  screens = scrolled(edit browser).map(shown => shown.replace("Safe from", "Safe"))
  for part in [" version,", " offered ", " from "] { check_shown_only_with_date(part, screens) }
}
