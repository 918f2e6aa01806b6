import ./keyboard { Browser, down, escape, left, right, to_map, up }
import ./fixtures { deed_history, island }

fn screen_after(keys: Str, marked: [Str] = []) -> Text {
  var browser = Browser(island())
  browser.mark(marked)
  browser.press(keys)
}

test "it starts at the last backup" {
  shown = screen_after("")
  expect shown.contains("Records as of 2026-03-09")
  expect shown.contains("Backup 3 of 3, taken 2026-03-09 22:00: d9, changes since d5")
  expect shown.contains("births.db 900 B 2026-03-09 recoverable")
  expect shown.contains("▸ land/ 1.3 kB 3 files")
}

test "the arrows and Enter open and close folders" {
  var browser = Browser(island())
  expect browser.press(down + down + each(right, "\r")).contains("map.tif")
  expect browser.press(down + left).contains("map.tif") and browser.selected_path() == "land/"
  expect not browser.press(each(left, "\r")).contains("map.tif")
}

test "a deleted file is shown only before its deletion" {
  var browser = Browser(island())
  expect not browser.press(down + down + right).contains("draft.txt")
  expect not browser.press("[").contains("draft.txt")
  expect browser.press("[[").contains("draft.txt")
  expect browser.press("]]]").contains("Backup 3 of 3")
}

test "a typed date shows the last backup by then" {
  shown = screen_after("d2026-03-08\r")
  expect shown.contains("Records as of 2026-03-08") and shown.contains("taken 2026-03-05 22:00")
  expect shown.contains("births.db 100 B 2026-03-01")
  expect screen_after("d9999-12-31\r").contains("Backup 3 of 3")
}

test "a date before the first backup shows nothing" {
  shown = screen_after("d2026-03-01\r")
  expect shown.contains("No backup had been taken by then") and not shown.contains("births.db")
  expect screen_after("d2026-03-01\r[]").contains("Backup 1 of 3")
}

test "a backup can be picked from the list" {
  expect screen_after("d{up}\r").contains("Records as of 2026-03-05")
  expect screen_after("d2026-03-08{up}\r").contains("Records as of 2026-03-02")
}

test "the list of backups has each one, and opens at the chosen one" {
  var browser = Browser(island())
  _ = browser.press("[d")
  expect browser.lines_in("Choose a date")[1..4].join("\n") == """
    2026-03-02 22:00 d2, complete
    2026-03-05 22:00 d5, changes since d2
    2026-03-09 22:00 d9, changes since d5
    """
  expect browser.press("\r").contains("Backup 2 of 3")
}

test "a day's earlier backup can be picked, though its date gets the later one" {
  evening = fixtures.listing_on(1, none, [])
  morning = evening.replace("d1", "morning").replace("T22", "T08")
  var browser = Browser(fixtures.catalog_of([evening, morning]))
  expect browser.press("d{up}\r").contains("Backup 1 of 2, taken 2026-03-01 08:00")
  expect browser.press("d2026-03-01\r").contains("Backup 2 of 2, taken 2026-03-01 22:00")
}

test "a date that isn't real is refused" {
  var browser = Browser(island())
  expect browser.press("d2026-02-30\r").contains("Write a real date")
  expect browser.press(escape).contains("Records as of 2026-03-09")
}

test "the selection comes back with its file" {
  var browser = Browser(island())
  _ = browser.press("[[{down}{down}{right}{down}{down}]")
  expect browser.selected_path() == "land/"
  _ = browser.press("[")
  expect browser.selected_path() == "land/draft.txt"
}

test "marking a volume shows at once what's lost, and unmarking it undoes that" {
  var browser = Browser(island())
  _ = browser.press("v")
  shown = browser.toggle("A")
  expect shown.contains("[✗] A") and shown.contains("1 volume unavailable: A")
  expect shown.contains("▸ land/ 1 lost of 3") and shown.contains("3 of 4 files can be recovered")
  undone = browser.press(each(" ", "a"))
  expect undone.contains("All volumes are available") and not undone.contains("lost of")
}

test "the panel shows every mark" {
  var browser = Browser(island())
  browser.mark(["B", "D"])
  _ = browser.press("v")
  expect browser.lines_in("Volumes").join(" ") == "[ ] A [✗] B [ ] C [✗] D [ ] E [ ] F"
}

test "the marks last when the date changes" {
  expect screen_after("[[", marked: ["A"]).contains("4 lost of 4")
}

test "a file's details name its volumes" {
  expect screen_after(to_map).contains("2026-03-04 09:30 recoverable from C, D")
  shown = screen_after(to_map, marked: ["B", "D"])
  expect shown.contains("map.tif 400 B 2026-03-04 lost │")
  expect shown.contains("2026-03-04 09:30 lost without D\nNo older version can be recovered.")
}

test "an older version is offered with its own date" {
  shown = screen_after(to_map, marked: ["D"])
  expect shown.contains("map.tif 400 B 2026-03-04 lost; 2026-03-02 offered")
  expect shown.contains("2026-03-02 09:30 older version, offered from A, B")
}

// Selects the one file of `deed_history`, with these volumes marked.
fn deed_without(volumes: Str) -> Browser {
  var browser = Browser(deed_history())
  browser.mark(volumes.split(',').list())
  _ = browser.press(down)
  browser
}

test "an offer has its own date, and not the first version's" {
  var browser = deed_without("E,G")
  shown = browser.press("")
  expect shown.contains("deed 700 B 2026-03-07 lost; 2026-03-03 offered")
  expect shown.contains("\n2026-03-03 09:30 older version, offered from C, D\n")
}

test "the volumes that are named are those of a copy that can be read" {
  (marked, line) = each(
    ("E", "2026-03-07 09:30 recoverable from F, G"),
    ("G", "2026-03-07 09:30 recoverable from E"),
    ("B,E,G", "2026-03-03 09:30 older version, offered from C, D"),
    ("D,E,G", "2026-03-03 09:30 older version, offered from B"),
  )
  var browser = deed_without(marked)
  expect browser.press("").lines().has(line)
}

test "a lost version names what's missing from the copy that would have been used" {
  var browser = deed_without("E,G")
  expect browser.press("").lines().has("2026-03-07 09:30 lost without G")
  expect browser.press("[").lines().has("2026-03-07 09:30 lost without E")
}

test "each version in a list is judged by all of its copies, and only one is offered" {
  (marked, newest, middle, oldest) = each(
    ("A,E", "recoverable", "recoverable older", "lost older"),
    ("B,E,G", "lost", "recoverable older, offered", "recoverable older"),
    ("B,D,E,G", "lost", "lost older", "recoverable older, offered"),
    ("A,B,C,E,F", "lost", "lost older", "lost older"),
  )
  var browser = deed_without(marked)
  shown = browser.press("\r")
  expect shown.contains("2026-03-07 09:30 700 B 2026-03-08 {newest} ◂ on the chosen date │")
  expect shown.contains("2026-03-03 09:30 300 B 2026-03-04 {middle} │")
  expect shown.contains("2026-03-01 09:30 100 B 2026-03-02 {oldest} │")
}

test "no screen is so narrow that an offer loses its date" {
  var browser = Browser(each(island(), island_with_sites()), (each(1..90), 24))
  if browser.records.sites is none { browser.mark(["D"]) }  // The register marks it otherwise.
  for line in browser.press(to_map + each("", "v")).lines() {
    expect line.contains("2026-03-02") or not (line.contains("offer") or line.contains("older v"))
  }
}

test "no list of versions is so narrow that a version loses its date" {
  var browser = Browser(deed_history(), (each(1..90), 24))
  browser.mark(["A", "E", "G"])
  for line in browser.press(down + "\r").lines() {
    // The offered version has been held since the 4th, and it's the only one that's recoverable.
    if ["2026-03-04", "300 B", " rec", "older,", "offer"].any(part => line.contains(part)) {
      expect line.contains("2026-03-03 09:30")
    }
  }
}

test "a wider list of versions never says less of the offer, and has the longest time whole" {
  var browser = Browser(
    fixtures.catalog_of([
      fixtures.listing_on(2, none, [fixtures.file_line("a", 1, "A").replace(":30", ":30:15")]),
      fixtures.listing_on(4, none, [fixtures.file_line("a", 3, "B")]),
    ]),
    (each(54..90), 24),
  )
  browser.mark(["B"])
  _ = browser.press(down + "\r")
  offer = browser.lines_in("Versions")[2]
  expect offer.starts_with("2026-03-01 09:30:15 ") and offer.ends_with("recoverable older, offered")
}

test "a narrow restore list wraps an offer, and cuts nothing from it" {
  var browser = Browser(deed_history(), (each(14..90), 120))
  browser.mark(["E", "G"])
  _ = browser.press("p")
  letters = keyboard.unwrapped(browser.lines_in("Res"), "2026-03-03", "09:30")
  expect letters.contains("2026-03-0309:30olderversion,offeredfromC,D")
}

test "a narrow list of versions keeps their states, and leaves out the other dates" {
  var browser = Browser(deed_history(), (50, 24))
  browser.mark(["A", "E", "G"])
  shown = browser.press(down + "\r")
  expect shown.contains("2026-03-03 09:30 recoverable older, offered")
  expect not shown.contains("Held since")
}

test "80 columns have room for all of a version, even in a list that scrolls" {
  time = each("09:30", "09:30:15", "09:30:15.250")
  var browser = Browser(fixtures.catalog_of(List.filled_by(20, index => {
    line = fixtures.file_line("a", index + 1, if index == 19 { "A" } else { "B" })
    fixtures.listing_on(index + 2, none, [line.replace("09:30", time)])
  })))

  browser.mark(["A"])
  shown = browser.press(down + "\r")
  expect shown.contains("2026-03-19 {time} 1.9 kB 2026-03-20 recoverable older, offered")
}

test "there may be no volumes to mark" {
  var browser = Browser(fixtures.catalog_of([fixtures.listing_on(1, none, [])]))
  expect browser.press("v ").contains("All volumes are available")
}

test "a filter narrows the records as it's typed, and takes the letters that are keys" {
  var browser = Browser(island())
  shown = browser.press("/deed")
  expect shown.contains("2.pdf") and not shown.contains("births.db")
  expect browser.press("q").contains("Nothing matches") and not browser.session.has_quit()
  expect browser.press(escape).contains("births.db")
}

test "q is a letter while a date or a filter is being typed" {
  var browser = Browser(fixtures.catalog_of([fixtures.numbered_listing()]))
  _ = browser.press("dq")
  expect browser.lines_in("Choose a date")[0] == "q"
  _ = browser.press("{escape}/q")
  expect browser.screen.app.outline.filter.text == "q" and not browser.session.has_quit()
}

test "a filter lasts after Enter, and what it found stays selected once it's cleared" {
  var browser = Browser(island())
  expect browser.press("/2.pdf\r{down}{down}{down}").contains(`Records matching "2.pdf"`)
  expect browser.press(escape).contains("1.pdf") and browser.selected_path() == "land/deeds/2.pdf"
}

test "a filter opens a folder that had been closed" {
  expect screen_after("{down}{down}{right}{left}/map").contains("map.tif")
}

test "l shows only what's lost, and then everything again" {
  var browser = Browser(island())
  browser.mark(["D"])
  shown = browser.press("l")
  expect shown.contains("Lost records")
    and shown.contains("map.tif")
    and not shown.contains("births")
  expect browser.press("l").contains("births.db")
}

test "opening a file shows its versions, each with its date, and the selected one's pieces" {
  var browser = Browser(island())
  browser.mark(["D"])
  shown = browser.press(to_map + "\r")
  expect shown.contains("2026-03-04 09:30 400 B 2026-03-05 lost ◂ on the chosen date")
  expect shown.contains("2026-03-02 09:30 200 B 2026-03-02 recoverable older, offered")
  expect shown.contains("400 bytes, checksum sum4, 1 copy")
    and shown.contains("d5: C, D (unavailable)")
  expect browser.press(down).contains("d2: A, B")
  expect not browser.press(escape).contains("Versions of")
}

test "a history sets apart what's later and what's from before a deletion" {
  var browser = Browser(fixtures.catalog_of([
    fixtures.listing_on(1, none, [fixtures.file_line("a", 1, "A")]),
    fixtures.listing_on(2, 1, ["deleted a"]),
    fixtures.listing_on(3, 2, [fixtures.file_line("a", 3, "B")]),
    fixtures.listing_on(4, 3, [fixtures.file_line("a", 4, "C")]),
  ]))
  shown = browser.press("[{down}\r")
  expect shown.contains("2026-03-04 recoverable later") and shown.contains("deleted 2026-03-02")
  expect shown.contains("2026-03-01 recoverable before a deletion")
  expect browser.press(down).contains("Gone as of d2.")
}

test "a later version has its own copies, and a later deletion its own backup" {
  var browser = Browser(fixtures.catalog_of([
    fixtures.listing_on(1, none, [fixtures.file_line("a", 1, "A")]),
    fixtures.listing_on(2, 1, [fixtures.file_line("a", 2, "B")]),
    fixtures.listing_on(3, 2, ["deleted a"]),
  ]))
  shown = browser.press("[[{down}\r{up}")
  expect shown.contains("checksum sum2") and shown.contains("d2: B")
  expect browser.press(up).contains("Gone as of d3.")
}

test "choosing a folder, or a file in it, shows its volumes" {
  shown = screen_after(each("{down}{down}", to_map) + "p")
  expect shown.contains("To restore /land/ as of 2026-03-09")
    and shown.contains("Volumes needed (4)")
}

test "a filter doesn't shorten a folder's list of volumes" {
  expect screen_after("/map\r{down}p").contains("Volumes needed (4)")
}

test "each list is printed once, in the order chosen" {
  var browser = Browser(island())
  _ = browser.press("p\rp\r[p")
  headings =
    browser.screen.printout().lines().filter(line => line.starts_with("To restore")).join(";")
  expect headings == "To restore / as of 2026-03-09;To restore / as of 2026-03-05"
}

test "a list is printed as it was when it was chosen" {
  var browser = Browser(island())
  _ = browser.press("p\r")
  chosen = browser.screen.printout()
  browser.mark(["A"])
  expect browser.press("").contains("1 volume unavailable: A")
  expect browser.screen.printout() == chosen and chosen.lines().has("  A")
}

test "there's nothing to print before the first backup" {
  expect not screen_after("d2020-01-01\rp").contains("To restore")
}

fn island_with_sites() -> Catalog {
  fixtures.with_register(island(), "site A,C Suva\nsite * Apia\nunavailable D")
}

test "no keys or clicks cause a panic, on a screen of any size" (
  choices: List<u8>,
  width: u8,
  height: u8,
) {
  var browser = Browser(each(island(), island_with_sites()), (width % 100, height % 30))
  _ = browser.draw()
  for choice in choices.first_items(60) {
    events = browser.session.active_events()
    browser.session.send_event(events[choice % events.size])
    _ = browser.draw()
    expect browser.screen.app.selected < browser.screen.app.rows.size
  }
}

test "wherever any keys lead, q quits unless it's being typed, and a dialog's help says so" (
  choices: [u8; 12],
) {
  var browser = Browser(each(island(), island_with_sites()))
  _ = browser.press(each("", down, down + "\r"))
  for choice in choices {
    events = browser.session.active_events().filter(event => event is not :key(:char('q'), _))
    browser.session.send_event(events[choice % events.size])
    shown = browser.press("")
    is_typing = browser.session.focused_name() is some("date" | "filter")
    if browser.screen.dialog is not none and not is_typing {
      expect shown.contains("q quit") or shown.contains("q print and quit")
    }

    var quitter = copy browser
    _ = quitter.press("q")
    expect quitter.session.has_quit() == not is_typing
  }
}

test "the help fits in 80 columns, and follows the focus" {
  expect screen_after("").ends_with("l lost only v volumes q quit")
  expect screen_after("v").contains("space mark") and screen_after("v\t").contains("enter open")
}

test "/ goes back to a filter that was left by Tab" {
  expect screen_after("/ma\t/p").contains(`Records matching "map"`)
}
