// Choosing a date or a backup.
import ../fixtures { catalog_of, island, listing_on }
import ../keyboard { Browser, down, escape, right, screen_after, up }

test "it starts at the last backup" {
  shown = screen_after("")
  expect shown.contains("Records as of 2026-03-09")
  expect shown.contains("Backup 3 of 3, taken 2026-03-09 22:00: d9, changes since d5")
  expect shown.contains("births.db 900 B 2026-03-09 recoverable")
  expect shown.contains("▸ land/ 1.3 kB 3 files")
}

test "a deleted file is shown only before its deletion" {
  var browser = Browser(island())
  expect not browser.press(down + down + right).contains("draft.txt")
  expect not browser.press("[").contains("draft.txt")
  expect browser.press("[[").contains("draft.txt")
  expect browser.press("]]]").contains("Backup 3 of 3")
}

test "a typed date shows the last backup by then" {
  shown = screen_after("d2026-03-08\r")
  expect shown.contains("Records as of 2026-03-08") and shown.contains("taken 2026-03-05 22:00")
  expect shown.contains("births.db 100 B 2026-03-01")
  expect screen_after("d9999-12-31\r").contains("Backup 3 of 3")
}

test "a date before the first backup shows nothing" {
  shown = screen_after("d2026-03-01\r")
  expect shown.contains("No backup had been taken by then") and not shown.contains("births.db")
  expect screen_after("d2026-03-01\r[]").contains("Backup 1 of 3")
}

test "a backup can be picked from the list" {
  expect screen_after("d{up}\r").contains("Records as of 2026-03-05")
  expect screen_after("d2026-03-08{up}\r").contains("Records as of 2026-03-02")
}

test "the list of backups has each one, and opens at the chosen one" {
  var browser = Browser(island())
  _ = browser.press("[d")
  expect browser.lines_in("Choose a date")[1..4].join("\n") == """
    2026-03-02 22:00 d2, complete
    2026-03-05 22:00 d5, changes since d2
    2026-03-09 22:00 d9, changes since d5
    """
  expect browser.press("\r").contains("Backup 2 of 3")
}

test "a day's earlier backup can be picked, though its date gets the later one" {
  evening = listing_on(1, none, [])
  morning = evening.replace("d1", "morning").replace("T22", "T08")
  var browser = Browser(catalog_of([evening, morning]))
  expect browser.press("d{up}\r").contains("Backup 1 of 2, taken 2026-03-01 08:00")
  expect browser.press("d2026-03-01\r").contains("Backup 2 of 2, taken 2026-03-01 22:00")
}

test "a date that isn't real is refused" {
  var browser = Browser(island())
  expect browser.press("d2026-02-30\r").contains("Write a real date")
  expect browser.press(escape).contains("Records as of 2026-03-09")
}
