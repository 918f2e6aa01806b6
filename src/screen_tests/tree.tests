// Moving through the tree, and filtering it.
import ../fixtures { island }
import ../keyboard { Browser, browser_with_sites, down, escape, left, right, screen_after }

test "the arrows and Enter open and close folders" {
  var browser = Browser(island())
  expect browser.press(down + down + each(right, "\r")).contains("map.tif")
  expect browser.press(down + left).contains("map.tif") and browser.selected_path() == "land/"
  expect not browser.press(each(left, "\r")).contains("map.tif")
}

test "the selection comes back with its file" {
  var browser = Browser(island())
  _ = browser.press("[[{down}{down}{right}{down}{down}]")
  expect browser.selected_path() == "land/"
  _ = browser.press("[")
  expect browser.selected_path() == "land/draft.txt"
}

test "a filter narrows the records as it's typed, and takes the letters that are keys" {
  var browser = Browser(island())
  shown = browser.press("/deed")
  expect shown.contains("2.pdf") and not shown.contains("births.db")
  expect browser.press("q").contains("Nothing matches") and not browser.session.has_quit()
  expect browser.press(escape).contains("births.db")
}

test "a filter lasts after Enter, and what it found stays selected once it's cleared" {
  var browser = Browser(island())
  expect browser.press("/2.pdf\r{down}{down}{down}").contains(`Records matching "2.pdf"`)
  expect browser.press(escape).contains("1.pdf") and browser.selected_path() == "land/deeds/2.pdf"
}

test "a filter opens a folder that had been closed" {
  expect screen_after("{down}{down}{right}{left}/map").contains("map.tif")
}

test "/ goes back to a filter that was left by Tab" {
  expect screen_after("/ma\t/p").contains(`Records matching "map"`)
}

test "l shows only what's lost, and then everything again" {
  var browser = Browser(island())
  browser.mark(["D"])
  shown = browser.press("l")
  expect shown.contains("Lost records")
    and shown.contains("map.tif")
    and not shown.contains("births")
  expect browser.press("l").contains("births.db")
}

fn files_after(edit browser: Browser, keys: Str) -> List<Text> {
  _ = browser.press(keys)
  browser.screen.app.rows.filter(row => row.kind is :file(_)).map(row => row.path)
}

test "r shows the files that depend on a site, works with a text, and is cleared by r or Esc" {
  var browser = browser_with_sites()
  dependent = files_after(edit browser, "r")
  expect dependent == [
    "civil/births/2025.csv",
    "civil/births/2026.csv",
    "civil/marriages/2026.csv",
    "courts/judgments/2026-004.pdf",
    "electoral/roll.db",
    "land/deeds/north-0412.pdf",
    "land/deeds/south-0097.pdf",
    "land/deeds/south-0098.pdf",
    "land/parcels.db",
  ]
  expect browser.lines_in("Records that depend on a site")[1].ends_with("14 files")
  expect files_after(edit browser, "/land/\r") == dependent[5..]
  expect browser.press("").contains(`Records matching "land/" that depend on a site`)
  expect files_after(edit browser, each("r", "{escape}/land/\r")).size == 6
  expect not browser.press("r{escape}").contains("that depend")
}

test "l and r together show both kinds" {
  var browser = browser_with_sites()
  browser.mark(["Tallinn"])
  expect files_after(edit browser, "l").size == 6
  expect files_after(edit browser, "lr").size == 5
  expect files_after(edit browser, "l").size == 11
  expect browser.press("").contains("Records that are lost or depend on a site")
}
