// The dialog of a file's versions.
import ../fixtures { catalog_of, file_line, island, listing_on }
import ../keyboard { Browser, deed_without, down, escape, to_map, up }

test "opening a file shows its versions, each with its date, and the selected one's pieces" {
  var browser = Browser(island())
  browser.mark(["D"])
  shown = browser.press(to_map + "\r")
  expect shown.contains("2026-03-04 09:30 400 B 2026-03-05 lost ◂ on the chosen date")
  expect shown.contains("2026-03-02 09:30 200 B 2026-03-02 recoverable older, offered")
  expect shown.contains("400 bytes, checksum sum4, 1 copy")
    and shown.contains("d5: C, D (unavailable)")
  expect browser.press(down).contains("d2: A, B")
  expect not browser.press(escape).contains("Versions of")
}

test "each version in a list is judged by all of its copies, and only one is offered" {
  (marked, newest, middle, oldest) = each(
    ("A,E", "recoverable", "recoverable older", "lost older"),
    ("B,E,G", "lost", "recoverable older, offered", "recoverable older"),
    ("B,D,E,G", "lost", "lost older", "recoverable older, offered"),
    ("A,B,C,E,F", "lost", "lost older", "lost older"),
  )
  var browser = deed_without(marked)
  shown = browser.press("\r")
  expect shown.contains("2026-03-07 09:30 700 B 2026-03-08 {newest} ◂ on the chosen date │")
  expect shown.contains("2026-03-03 09:30 300 B 2026-03-04 {middle} │")
  expect shown.contains("2026-03-01 09:30 100 B 2026-03-02 {oldest} │")
}

test "a history sets apart what's later and what's from before a deletion" {
  var browser = Browser(catalog_of([
    listing_on(1, none, [file_line("a", 1, "A")]),
    listing_on(2, 1, ["deleted a"]),
    listing_on(3, 2, [file_line("a", 3, "B")]),
    listing_on(4, 3, [file_line("a", 4, "C")]),
  ]))
  shown = browser.press("[{down}\r")
  expect shown.contains("2026-03-04 recoverable later") and shown.contains("deleted 2026-03-02")
  expect shown.contains("2026-03-01 recoverable before a deletion")
  expect browser.press(down).contains("Gone as of d2.")
}

test "a later version has its own copies, and a later deletion its own backup" {
  var browser = Browser(catalog_of([
    listing_on(1, none, [file_line("a", 1, "A")]),
    listing_on(2, 1, [file_line("a", 2, "B")]),
    listing_on(3, 2, ["deleted a"]),
  ]))
  shown = browser.press("[[{down}\r{up}")
  expect shown.contains("checksum sum2") and shown.contains("d2: B")
  expect browser.press(up).contains("Gone as of d3.")
}

test "80 columns have room for all of a version, even in a list that scrolls" {
  time = each("09:30", "09:30:15", "09:30:15.250")
  var browser = Browser(catalog_of(List.filled_by(20, index => {
    line = file_line("a", index + 1, if index == 19 { "A" } else { "B" })
    listing_on(index + 2, none, [line.replace("09:30", time)])
  })))

  browser.mark(["A"])
  shown = browser.press(down + "\r")
  expect shown.contains("2026-03-19 {time} 1.9 kB 2026-03-20 recoverable older, offered")
}
