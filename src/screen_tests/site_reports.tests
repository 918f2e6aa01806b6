// What s shows and prints. Most of these use the sample.
import ../fixtures { catalog_of, file_line, listing_on, mixed_lines, with_register }
import ../keyboard { Browser, browser_with_sites, to_land }

test "a site report has the files that depend on each site, and what would be offered" {
  var browser = browser_with_sites()
  expect browser.press("{to_land}s").contains("Site report, which is printed when you quit")
  _ = browser.press("q")
  expect browser.session.has_quit() and browser.screen.printout() == """
    Sites for /land/ as of 2026-04-05
    Backup: weekly-0405, taken 2026-04-05 02:00
    Unavailable: none
    Recoverable: 6 of 6 files
    Safe from the loss of any one site: 2 of 6 files

    Depending on Tallinn (2):
      /land/deeds/north-0412.pdf
      /land/deeds/south-0097.pdf

    Depending on Luxembourg (2):
      /land/deeds/south-0098.pdf
      /land/parcels.db
        2026-03-27 10:10  older version, would be offered from TALLINN-04

    """
}

test "a report leaves out a site that nothing depends on, and a filter doesn't shorten it" {
  var browser = browser_with_sites()
  browser.mark(["Tallinn"])
  _ = browser.press(each("", "l", "/land/\r") + "s")
  expect browser.screen.printout()
      .lines()[2..]
      .filter(line => line.contains(":") and line[0] != ' ')
    == [
      "Unavailable: all of Tallinn",
      "Recoverable: 8 of 14 files",
      "Safe from the loss of any one site: 3 of 14 files",
      "Depending on Luxembourg (3):",
      "Depending on Suva (2):",
    ]
}

test "a file is reported under each site that it depends on" {
  var browser = browser_with_sites(mixed_lines)
  _ = browser.press("d2026-03-15\r{to_land}s")
  expect browser.screen.printout() == """
    Sites for /land/ as of 2026-03-15
    Backup: weekly-0315, taken 2026-03-15 02:00
    Unavailable: SUVA-01, SUVA-02, TALLINN-04
    Recoverable: 5 of 5 files
    Safe from the loss of any one site: 0 of 5 files

    Depending on Tallinn (2):
      /land/deeds/north-0412.pdf
      /land/deeds/south-0097.pdf

    Depending on Luxembourg (3):
      /land/cadastral map.tif
        2026-01-14 09:30  older version, would be offered from TALLINN-01, TALLINN-02
      /land/deeds/north-0413.pdf
      /land/parcels.db
        2026-02-26 12:00  older version, would be offered from TALLINN-02

    Depending on Suva (1):
      /land/cadastral map.tif
        2026-01-14 09:30  older version, would be offered from TALLINN-01, TALLINN-02

    """
}

test "a report can't send escape codes to the terminal" {
  records = catalog_of([listing_on(1, none, [file_line("a\x1b[2J", 1, "A")])])
  var browser = Browser(with_register(records, "site A Su\x1bva"))
  _ = browser.press("s")
  expect browser.screen.printout().contains("Depending on")
  expect not browser.screen.printout().contains("\x1b")
}
