// Scrolls through lists and reports, and checks that an older version never loses its date.
import ./catalog { Catalog }
import ./fixtures { catalog_of, file_line, weekday }
import ./keyboard { Browser, down, end_key, home, up }

// Monday's backup has the file on A among many others, and Tuesday's has a new version on B.
fn with_two_versions(path: Str, time: Str = "01:00") -> Catalog {
  paths = List.filled_by(8, n => "a{n}") + List.filled_by(30, n => "z{n}") + [Text(path)]
  catalog_of([
    weekday("mon", none, paths.map(listed => "file 2026-03-01T{time} 5 c1 A {listed}")),
    weekday("tue", "mon", [file_line(path, 2, "B")]),
  ])
}

// Returns the screen at each step of scrolling the open dialog to its end and back.
fn scrolled(edit browser: Browser) -> List<Text> {
  last = browser.press(end_key)
  var screens: List<Text> = [browser.press(home)]
  while screens.last() != last { screens.push(browser.press(down)) }
  steps = screens.size - 1
  for _ in 0..steps { screens.push(browser.press(up)) }
  screens
}

// Leaves out the screens that have reached the lost files, where the path is the lost version's.
fn above_lost_files(screens: [Text]) -> List<Text>? {
  first = try screens.find_where(shown => shown.contains("Lost files"))
  last = try screens.find_last_where(shown => shown.contains("Lost files"))
  screens[..first] + screens[last + 1..]
}

fn check_shown_only_with_date(part: Str, screens: [Text]) {
  expect screens.any(shown => shown.contains(part))
  for shown in screens {
    if shown.contains(part) { expect shown.contains("2026-03-01") }
  }
}

test "a long path of an older version is never in view without its date" {
  records = with_two_versions("land/deeds/northern district/2026/conveyance north-0412.pdf")
  var browser = Browser(records, each((80, 24), (40, 12)))
  _ = browser.press("v{down} vf")
  screens = try above_lost_files(scrolled(edit browser))
  for part in ["land", "deeds", "northern", "district", "2026/", "conveyance", "0412", "pdf"] {
    check_shown_only_with_date(part, screens)
  }
}
