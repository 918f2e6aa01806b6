// Choosing a restore list or a site report: its dialog, and what's printed on quitting.
import ../catalog { Catalog }
import ../fixtures { catalog_of, first_version, island, new_version, weekday, with_register }
import ../keyboard { Browser, browser_with_sites, down, home, right, screen_after, to_land, to_map }

// The last backup's restore list has every part that one can have.
fn troubled_week() -> Catalog {
  records = catalog_of([
    weekday("mon", none, [
      first_version("a", "A"),
      first_version("b", "B,C"),
      first_version("c", "A"),
    ]),
    weekday("tue", "mon", ["deleted c"]),
    weekday("wed", "mon", [new_version("b", "D")]),
  ])

  with_register(records, "site A,B Apia\nsite C Nauru\nsite D Suva\nunavailable D")
}

test "a list's parts are printed in order, each with its own indents" {
  var browser = Browser(troubled_week())
  _ = browser.press("f")
  expect browser.screen.printout() == """
    To restore / as of 2026-03-04
    Backup: wed, taken 2026-03-04 02:00
    Unavailable: all of Suva
    Recoverable: 1 of 2 files
    Left out, because listings disagree: 1 file

    Volumes needed (1):
      Apia (1):
        A
          /a  in backup mon

    More volumes, for older versions (2):
      Apia (1):
        B
          2026-03-01 01:00  older version of /b  (piece 1 of 2)  in backup mon
      Nauru (1):
        C
          2026-03-01 01:00  older version of /b  (piece 2 of 2)  in backup mon

    Lost files (1):
      /b
        2026-03-03 01:00  lost without D
        2026-03-01 01:00  older version, offered from B, C

    Left out (1):
      /c

    """
}

test "in a dialog, just the title and the headings are bold, and just a repeated day is dimmed" {
  var browser = Browser(troubled_week(), (80, 40))
  shown = browser.press("f")
  first = try shown.lines().find_where(line => line.contains("To restore"))
  last = try shown.lines().find_where(line => line.contains(" /c "))

  var bold = List<Text>(), dimmed = List<(Text, Text)>()
  for row in browser.draw().runs()[first..last + 1] {
    // This passes over the borders, and the one column of the tree that shows beside the dialog.
    words = row.filter(run => run.text.bytes.count(byte => byte.is_letter() or byte.is_digit()) > 1)
    whole_row = keyboard.squeezed(words.map(run => run.text).join(""))
    for run in words {
      if run.style.bold { bold.push(run.text.trim()) }
      if run.style.dim { dimmed.push((run.text.trim(), whole_row)) }
    }
  }

  expect bold == [
    "To restore / as of 2026-03-04",
    "Volumes needed (1):",
    "Apia (1):",
    "More volumes, for older versions (2):",
    "Apia (1):",
    "Nauru (1):",
    "Lost files (1):",
    "Left out (1):",
  ]

  // These are the second rows of the two pieces' lines.
  expect dimmed == [("2026-03-01", "2026-03-01 mon"), ("2026-03-01", "2026-03-01 mon")]
}

test "a restore list gives each site its part" {
  var browser = browser_with_sites()
  browser.mark(["Luxembourg", "TALLINN-04"])
  _ = browser.press("{to_land}pq")
  expect browser.screen.printout() == """
    To restore /land/ as of 2026-04-05
    Backup: weekly-0405, taken 2026-04-05 02:00
    Unavailable: all of Luxembourg, TALLINN-04
    Recoverable: 4 of 6 files

    Volumes needed (3):
      Tallinn (1):
        TALLINN-02
      Suva (2):
        SUVA-01
        SUVA-02

    Lost files (2):
      /land/deeds/south-0098.pdf
        2026-04-02 09:55  lost without LUX-04
      /land/parcels.db
        2026-04-02 10:05  lost without LUX-04
        2026-03-05 11:45  older version, offered from SUVA-02

    """
}

test "choosing a folder, or a file in it, shows its volumes" {
  shown = screen_after(each("{down}{down}", to_map) + "p")
  expect shown.contains("To restore /land/ as of 2026-03-09")
    and shown.contains("Volumes needed (4)")
}

test "a filter doesn't shorten a folder's list of volumes" {
  expect screen_after("/map\r{down}p").contains("Volumes needed (4)")
}

test "each list is printed once, in the order chosen" {
  var browser = Browser(island())
  _ = browser.press("p\rp\r[p")
  headings =
    browser.screen.printout().lines().filter(line => line.starts_with("To restore")).join(";")
  expect headings == "To restore / as of 2026-03-09;To restore / as of 2026-03-05"
}

test "lists and reports are printed once each, in the order chosen, and a file chooses its folder" {
  var browser = browser_with_sites()
  _ = browser.press("s\rp\r{to_land}p\r{right}{down}s\r{home}s\r")
  expect browser.screen.printout().lines().filter(line => line.contains(" as of ")) == [
    "Sites for / as of 2026-04-05",
    "To restore / as of 2026-04-05",
    "To restore /land/ as of 2026-04-05",
    "Sites for /land/ as of 2026-04-05",
  ]
}

test "a list is printed as it was when it was chosen" {
  var browser = Browser(island())
  _ = browser.press("p\r")
  chosen = browser.screen.printout()
  browser.mark(["A"])
  expect browser.press("").contains("1 volume unavailable: A")
  expect browser.screen.printout() == chosen and chosen.lines().has("  A")
}

test "there's nothing to print before the first backup" {
  expect not screen_after("d2020-01-01\rp").contains("To restore")
}

test "there's nothing to report before the first backup" {
  var browser = browser_with_sites()
  expect not browser.press("d2020-01-01\rs").contains("Sites for")
  expect browser.screen.printout() == ""
}
