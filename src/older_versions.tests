// Scrolls through lists and reports, and checks that an older version never loses its date.
import ./catalog { Catalog }
import ./fixtures {
  catalog_of, conveyance, file_line, first_version, new_version, weekday, with_register,
}
import ./keyboard { Browser, down, end_key, home, up }

// Monday's backup has the file on A among many others, and Tuesday's has a new version on B.
fn with_two_versions(path: Str, time: Str = "01:00", files_after: Size = 30) -> Catalog {
  paths = List.filled_by(8, n => "a{n}") + List.filled_by(files_after, n => "z{n}") + [Text(path)]
  catalog_of([
    weekday("mon", none, paths.map(listed => "file 2026-03-01T{time} 5 c1 A {listed}")),
    weekday("tue", "mon", [file_line(path, 2, "B")]),
  ])
}

// Returns the screen at each step of scrolling the open dialog to its end and back.
fn scrolled(edit browser: Browser) -> List<Text> {
  last = browser.press(end_key)
  var screens: List<Text> = [browser.press(home)]
  while screens.last() != last { screens.push(browser.press(down)) }
  steps = screens.size - 1
  for _ in 0..steps { screens.push(browser.press(up)) }
  screens
}

// Leaves out the screens that have reached the lost files, where the path is the lost version's.
fn above_lost_files(screens: [Text]) -> List<Text>? {
  first = try screens.find_where(shown => shown.contains("Lost files"))
  last = try screens.find_last_where(shown => shown.contains("Lost files"))
  screens[..first] + screens[last + 1..]
}

fn check_shown_only_with_date(part: Str, screens: [Text]) {
  expect screens.any(shown => shown.contains(part))
  for shown in screens {
    if shown.contains(part) { expect shown.contains("2026-03-01") }
  }
}

test "a long path of an older version is never in view without its date" {
  records = with_two_versions("land/deeds/northern district/2026/conveyance north-0412.pdf")
  var browser = Browser(records, each((80, 24), (40, 12)))
  browser.mark(["B"])
  _ = browser.press("f")
  screens = try above_lost_files(scrolled(edit browser))
  for part in ["land", "deeds", "northern", "district", "2026/", "conveyance", "0412", "pdf"] {
    check_shown_only_with_date(part, screens)
  }
}

test "on the smallest screen, each row of the deepest line about an older version has its day" {
  paths = [Text(conveyance)] + List.filled_by(10, n => "z{n}")
  records = catalog_of([
    weekday("mon", none, paths.map(path => first_version(path, "A"))),
    weekday("tue", "mon", [new_version(conveyance, "B")]),
  ])

  var browser = Browser(with_register(records, "site * Suva\nunavailable B"), (40, 12))
  _ = browser.press("f")

  // Each step brings the next row to the top.
  var rows = List<Text>()
  for _ in 0..30 {
    rows.push(browser.lines_in("Restore")[0].trim_suffix("┃").trim_suffix("│").trim())
    _ = browser.press(down)
  }

  older = rows[(try rows.find("A")) + 1..try rows.find_where(row => row.starts_with("/z0"))]
  expect older.all(row => row.starts_with("2026-03-01 "))
  expect keyboard.unwrapped(older, "2026-03-01", "01:00")
    == "2026-03-01 01:00 older version of /{conveyance} in backup mon".replace(" ", "")
}

// A path has a letter for each of these, from an alphabet that nothing else on the screen uses.
table Letter  | before: Str | alphabet: Char | after: Str {
  narrow      | ""          | 'А'            | ""
  wide        | ""          | '一'           | ""
  accented    | ""          | 'А'            | "\u{301}"
  after_blank | " "         | 'А'            | ""
  after_slash | "/"         | 'А'            | ""
}

table Precision | time: Str {
  minutes       | "01:00"
  seconds       | "01:00:15"
  milliseconds  | "01:00:15.250"
}

const two_sites = "site A Apia\nsite B Suva"

type Width = Int where 40 <= it <= 90
type Height = Int where 12 <= it <= 16

test "any older version's path can all be read, and none of it is in view without its date" (
  letters: [Letter; 60],
  precision: Precision,
  has_register: Bool,
  width: Width,
  height: Height,
) {
  set_time_limit(120s)
  var path = "p", parts = List<Text>()
  for position, letter in letters {
    part = "{try Char.of(u32(Int(letter.alphabet) + position))}"
    path.add("{letter.before}{part}{letter.after}")
    parts.push(part)
  }

  records = with_two_versions(path, precision.time, files_after: height)
  var browser = Browser(if has_register { with_register(records, two_sites) } else { records })
  browser.mark(["B"])
  _ = browser.press("f")
  browser.session.resize((width, height))
  screens = try above_lost_files(scrolled(edit browser))
  for part in parts { check_shown_only_with_date(part, screens) }
}

test "nor is any of an offer, under a lost file or in a site report" {
  (marks, key) = each(("unavailable B", "p"), ("", "s"))
  others = List.filled_by(8, n => file_line("z{n}", 2, "B"))
  records = catalog_of([
    weekday("mon", none, [file_line("deed", 1, "A")]),
    weekday("tue", "mon", others + [file_line("deed", 2, "B")]),
  ])

  var browser = Browser(with_register(records, "{two_sites}\n{marks}"), (each(40..70), 12))
  _ = browser.press(key)
  screens = scrolled(edit browser).map(shown => shown.replace("Safe from", "Safe"))
  for part in [" version,", " offered ", " from "] { check_shown_only_with_date(part, screens) }
}
