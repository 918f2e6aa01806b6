// How the screen shows a name that's wider than its room.
import ./fixtures { catalog_of }
import ./keyboard { Browser, down, right }

const judgment =
  "courts/high court/judgments/2026/civil division/appeals from the lands court/judgment 0413.pdf"

fn registries() -> Browser {
  files: List<Text> = [
    "TALLINN-DATA-EMBASSY-0412 civil/births/birth-certificate-2026-000412.pdf",
    "TALLINN-DATA-EMBASSY-0413 civil/births/birth-certificate-2026-000413.pdf",
    "T-1 civil/births/birth-register-2026a.csv",
    "T-1 civil/births/birth-register-2026ab.csv",
    "T-1 {judgment}",
  ]

  lines = files.map(file => "file 2026-02-01T09:00 100 sum {file}\n").join("")
  Browser(catalog_of(["backup full\ntaken 2026-03-01T02:00\ncomplete\n{lines}end\n"]))
}

const open_births = "{down}{right}{down}{right}"

test "a row keeps both ends of a name that doesn't fit, and all of one that just does" {
  var browser = registries()
  _ = browser.press(open_births)
  expect browser.lines_in("Records")[4..8].join("\n") == """
    birth-certi…6-000412.pdf 100 B 2026-02-01 recoverable
    birth-certi…6-000413.pdf 100 B 2026-02-01 recoverable
    birth-register-2026a.csv 100 B 2026-02-01 recoverable
    birth-regis…r-2026ab.csv 100 B 2026-02-01 recoverable
    """
}

test "volumes that differ at the end can be told apart, and so can the files that they hold" {
  var browser = registries()
  _ = browser.press(open_births + "v")
  expect browser.lines_in("Volumes")
    == ["[ ] T-1", "[ ] TALLINN-…SSY-0412", "[ ] TALLINN-…SSY-0413"]

  shown = browser.press("{down}{down} ")
  expect shown.contains("[✗] TALLINN-…SSY-0413")
  expect shown.contains("0412.pdf recoverable") and shown.contains("0413.pdf lost")
}

test "a long path keeps its file's name in the details and the title, and is whole above the copies" {
  var browser = registries()
  expect browser.press("/judgment 0\r{down.repeat(7)}").lines()[19]
    == "/courts/high court/judgments/2026/civi… from the lands court/judgment 0413.pdf"
  expect browser.press("\r")
    .contains("╭ Versions of /courts/high court/judgments/… lands court/judgment 0413.pdf ╮")
  expect browser.lines_in("Versions")[2..6].join("\n") == """
    /courts/high court/judgments/2026/civil division/appeals from the lands
    court/judgment 0413.pdf
    100 bytes, checksum sum, 1 copy:
    full: T-1
    """
}

test "a path that's whole in the title isn't repeated" {
  var browser = registries()
  _ = browser.press(open_births + down + "\r")
  lines = browser.lines_in("Versions of /civil/births/birth-certificate-2026-000412.pdf ─")
  expect lines[2] == "100 bytes, checksum sum, 1 copy:"
}

test "a filter finds the part of a name that's cut" {
  var browser = registries()
  _ = browser.press("/ficate-202\r")
  expect browser.screen.app.rows.map(row => row.path) == [
    "",
    "civil/",
    "civil/births/",
    "civil/births/birth-certificate-2026-000412.pdf",
    "civil/births/birth-certificate-2026-000413.pdf",
  ]
}
