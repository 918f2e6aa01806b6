// The details of the selected file or folder.
import ../fixtures {
  catalog_of, file_line, island, island_with_sites, listing_on, mixed_lines, sample, with_register,
}
import ../keyboard {
  Browser, browser_with_sites, deed_without, down, escape, home, screen_after, to_map,
}

test "a file's details name its volumes" {
  expect screen_after(to_map).contains("2026-03-04 09:30 recoverable from C, D")
  shown = screen_after(to_map, marked: ["B", "D"])
  expect shown.contains("map.tif 400 B 2026-03-04 lost │")
  expect shown.contains("2026-03-04 09:30 lost without D\nNo older version can be recovered.")
}

test "the volumes that are named are those of a copy that can be read" {
  (marked, line) = each(
    ("E", "2026-03-07 09:30 recoverable from F, G"),
    ("G", "2026-03-07 09:30 recoverable from E"),
    ("B,E,G", "2026-03-03 09:30 older version, offered from C, D"),
    ("D,E,G", "2026-03-03 09:30 older version, offered from B"),
  )
  var browser = deed_without(marked)
  expect browser.press("").lines().has(line)
}

test "a lost version names what's missing from the copy that would have been used" {
  var browser = deed_without("E,G")
  expect browser.press("").lines().has("2026-03-07 09:30 lost without G")
  expect browser.press("[").lines().has("2026-03-07 09:30 lost without E")
}

// Opens every folder, selects this row, and returns its details below the path.
fn details_of(edit browser: Browser, path: Str) -> Text {
  _ = browser.press("{escape}//\r")
  row = browser.screen.app.rows.find_where(row => row.path == path) else panic("{path} has no row")
  _ = browser.press(home + down.repeat(row))
  lines = browser.details()
  expect lines[0] == "/{path}"
  lines[1..].join("\n")
}

const safe = "Safe from the loss of any one site"

test "a recoverable file's details say which sites it depends on" {
  var browser = browser_with_sites()
  (path, verdict) = each(
    ("land/parcels.db", "Depends on Luxembourg"),
    ("land/deeds/north-0412.pdf", "Depends on Tallinn"),
    ("land/cadastral map.tif", safe),
  )
  expect details_of(edit browser, path).lines()[1..] == [verdict]
}

test "what a file depends on follows the marks, and a lost file is neither safe nor dependent" {
  var browser = browser_with_sites()
  expect details_of(edit browser, "civil/deaths/2026.csv").ends_with("\n{safe}")
  expect details_of(edit browser, "") == """
    14 of 14 files can be recovered.
    9 files depend on a site.
    """

  browser.mark(["Tallinn"])
  expect details_of(edit browser, "civil/deaths/2026.csv").ends_with("\nDepends on Suva")
  expect details_of(edit browser, "electoral/roll.db").ends_with("older version can be recovered.")
  expect details_of(edit browser, "") == """
    8 of 14 files can be recovered.
    6 lost, 0 with an older version.
    5 files depend on a site.
    """
}

test "it follows the date too, and a folder counts a file that depends on two sites once" {
  var browser = browser_with_sites(mixed_lines)
  _ = browser.press("d2026-03-15\r")
  expect details_of(edit browser, "land/cadastral map.tif")
    .ends_with("\nDepends on Luxembourg, Suva")
  expect details_of(edit browser, "land/").ends_with("\n5 files depend on a site.")
}

test "sites that don't fit on one line of the details go on to the next" {
  records = catalog_of([listing_on(1, none, [file_line("a", 1, "A,B,C")])])
  lines = ["A", "B", "C"].map(name => "site {name} National archive, strongroom {name}")
  var browser = Browser(with_register(records, lines.join("\n")))
  expect details_of(edit browser, "a").ends_with("strongroom B,\nNational archive, strongroom C")
}

test "without a register, nothing is called safe or dependent" {
  var browser = Browser(sample(), (80, 40))
  shown = details_of(edit browser, each("", "land/parcels.db"))
  expect not shown.contains("site") and not shown.contains("Depends")
}

test "the details and the help each keep one height, which a register adds a row to" {
  (records, details_height, help_height) = each((island(), 3, 2), (island_with_sites(), 4, 3))
  var browser = Browser(records, (80, 24))
  browser.mark([each("A", "F")])
  rows = browser.press(each("", down, to_map, "v")).lines().map(row => Text(row))
  expect browser.rows_for_details().size == details_height
  expect rows[24 - help_height].starts_with("↑↓") and rows[23].ends_with("q quit")
}
