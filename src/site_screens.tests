// What the browser shows and prints when the folder has a register. Most of these use the sample.
import ./fixtures { catalog_of, file_line, listing_on, mixed_lines, sample, with_register }
import ./keyboard { Browser, browser_with_sites, down, escape, home, right, to_land }

test "a restore list gives each site its part" {
  var browser = browser_with_sites()
  browser.mark(["Luxembourg", "TALLINN-04"])
  _ = browser.press("{to_land}pq")
  expect browser.screen.printout() == """
    To restore /land/ as of 2026-04-05
    Backup: weekly-0405, taken 2026-04-05 02:00
    Unavailable: all of Luxembourg, TALLINN-04
    Recoverable: 4 of 6 files

    Volumes needed (3):
      Tallinn (1):
        TALLINN-02
      Suva (2):
        SUVA-01
        SUVA-02

    Lost files (2):
      /land/deeds/south-0098.pdf
        2026-04-02 09:55  lost without LUX-04
      /land/parcels.db
        2026-04-02 10:05  lost without LUX-04
        2026-03-05 11:45  older version, offered from SUVA-02

    """
}

// Opens every folder, selects this row, and returns its details below the path.
fn details_of(edit browser: Browser, path: Str) -> Text {
  _ = browser.press("{escape}//\r")
  row = browser.screen.app.rows.find_where(row => row.path == path) else panic("{path} has no row")
  lines = browser.press(home + down.repeat(row)).lines().map(line => Text(line))
  start = lines.find("/{path}") else panic("{path} isn't selected")
  lines[start + 1..start + 4].join("\n").trim_end()
}

const safe = "Safe from the loss of any one site"

test "a recoverable file's details say which sites it depends on" {
  var browser = browser_with_sites()
  (path, verdict) = each(
    ("land/parcels.db", "Depends on Luxembourg"),
    ("land/deeds/north-0412.pdf", "Depends on Tallinn"),
    ("land/cadastral map.tif", safe),
  )
  expect details_of(edit browser, path).lines()[1..] == [verdict]
}

test "what a file depends on follows the marks, and a lost file is neither safe nor dependent" {
  var browser = browser_with_sites()
  expect details_of(edit browser, "civil/deaths/2026.csv").ends_with("\n{safe}")
  expect details_of(edit browser, "") == """
    14 of 14 files can be recovered.
    9 files depend on a site.
    """

  browser.mark(["Tallinn"])
  expect details_of(edit browser, "civil/deaths/2026.csv").ends_with("\nDepends on Suva")
  expect details_of(edit browser, "electoral/roll.db").ends_with("older version can be recovered.")
  expect details_of(edit browser, "") == """
    8 of 14 files can be recovered.
    6 lost, 0 with an older version.
    5 files depend on a site.
    """
}

test "it follows the date too, and a folder counts a file that depends on two sites once" {
  var browser = browser_with_sites(mixed_lines)
  _ = browser.press("d2026-03-15\r")
  expect details_of(edit browser, "land/cadastral map.tif")
    .ends_with("\nDepends on Luxembourg, Suva")
  expect details_of(edit browser, "land/").ends_with("\n5 files depend on a site.")
}

test "sites that don't fit on one line of the details go on to the next" {
  records = catalog_of([listing_on(1, none, [file_line("a", 1, "A,B,C")])])
  lines = ["A", "B", "C"].map(name => "site {name} National archive, strongroom {name}")
  var browser = Browser(with_register(records, lines.join("\n")))
  expect details_of(edit browser, "a").ends_with("strongroom B,\nNational archive, strongroom C")
}

test "without a register, nothing is called safe or dependent" {
  var browser = Browser(sample(), (80, 40))
  shown = details_of(edit browser, each("", "land/parcels.db"))
  expect not shown.contains("site") and not shown.contains("Depends")
}

test "without a register, r and s say so until the next key, and do nothing else" {
  var browser = Browser(sample())
  before = browser.press(each("", "v", "/land\t"))
  var untold = copy browser
  said = browser.press(each("r", "s", "rs", "sr"))
  expect said.contains("There's no register of sites")
  expect said.lines()[..22] == before.lines()[..22]
  expect browser.press(down) == untold.press(down)
  expect browser.screen.printout() == ""
}

test "a site report has the files that depend on each site, and what would be offered" {
  var browser = browser_with_sites()
  expect browser.press("{to_land}s").contains("Site report, which is printed when you quit")
  _ = browser.press("q")
  expect browser.session.has_quit() and browser.screen.printout() == """
    Sites for /land/ as of 2026-04-05
    Backup: weekly-0405, taken 2026-04-05 02:00
    Unavailable: none
    Recoverable: 6 of 6 files
    Safe from the loss of any one site: 2 of 6 files

    Depending on Tallinn (2):
      /land/deeds/north-0412.pdf
      /land/deeds/south-0097.pdf

    Depending on Luxembourg (2):
      /land/deeds/south-0098.pdf
      /land/parcels.db
        2026-03-27 10:10  older version, would be offered from TALLINN-04

    """
}

test "a report leaves out a site that nothing depends on, and a filter doesn't shorten it" {
  var browser = browser_with_sites()
  browser.mark(["Tallinn"])
  _ = browser.press(each("", "l", "/land/\r") + "s")
  expect browser.screen.printout()
      .lines()[2..]
      .filter(line => line.contains(":") and line[0] != ' ')
    == [
      "Unavailable: all of Tallinn",
      "Recoverable: 8 of 14 files",
      "Safe from the loss of any one site: 3 of 14 files",
      "Depending on Luxembourg (3):",
      "Depending on Suva (2):",
    ]
}

test "a file is reported under each site that it depends on" {
  var browser = browser_with_sites(mixed_lines)
  _ = browser.press("d2026-03-15\r{to_land}s")
  expect browser.screen.printout() == """
    Sites for /land/ as of 2026-03-15
    Backup: weekly-0315, taken 2026-03-15 02:00
    Unavailable: SUVA-01, SUVA-02, TALLINN-04
    Recoverable: 5 of 5 files
    Safe from the loss of any one site: 0 of 5 files

    Depending on Tallinn (2):
      /land/deeds/north-0412.pdf
      /land/deeds/south-0097.pdf

    Depending on Luxembourg (3):
      /land/cadastral map.tif
        2026-01-14 09:30  older version, would be offered from TALLINN-01, TALLINN-02
      /land/deeds/north-0413.pdf
      /land/parcels.db
        2026-02-26 12:00  older version, would be offered from TALLINN-02

    Depending on Suva (1):
      /land/cadastral map.tif
        2026-01-14 09:30  older version, would be offered from TALLINN-01, TALLINN-02

    """
}

test "lists and reports are printed once each, in the order chosen, and a file chooses its folder" {
  var browser = browser_with_sites()
  _ = browser.press("s\rp\r{to_land}p\r{right}{down}s\r{home}s\r")
  expect browser.screen.printout().lines().filter(line => line.contains(" as of ")) == [
    "Sites for / as of 2026-04-05",
    "To restore / as of 2026-04-05",
    "To restore /land/ as of 2026-04-05",
    "Sites for /land/ as of 2026-04-05",
  ]
}

test "there's nothing to report before the first backup" {
  var browser = browser_with_sites()
  expect not browser.press("d2020-01-01\rs").contains("Sites for")
  expect browser.screen.printout() == ""
}

test "a report can't send escape codes to the terminal" {
  records = catalog_of([listing_on(1, none, [file_line("a\x1b[2J", 1, "A")])])
  var browser = Browser(with_register(records, "site A Su\x1bva"))
  _ = browser.press("s")
  expect browser.screen.printout().contains("Depending on")
  expect not browser.screen.printout().contains("\x1b")
}

test "the help names the keys for sites, and fits in 80 columns" {
  var browser = browser_with_sites()
  expect browser.press("v").lines()[37..] == [
    "↑↓ move ←→ close, open space mark or unmark a all available tab records",
    "r only what depends on a site s print the folder's site report",
    "d date [ ] earlier, later / filter l lost only v volumes q quit",
  ]
}
