import ./fixtures { catalog_of, file_line, island, island_with_sites, listing_on, numbered_listing }
import ./keyboard { Browser, deed_without, down, escape, screen_after, to_map, up }

test "a file's details name its volumes" {
  expect screen_after(to_map).contains("2026-03-04 09:30 recoverable from C, D")
  shown = screen_after(to_map, marked: ["B", "D"])
  expect shown.contains("map.tif 400 B 2026-03-04 lost │")
  expect shown.contains("2026-03-04 09:30 lost without D\nNo older version can be recovered.")
}

test "the volumes that are named are those of a copy that can be read" {
  (marked, line) = each(
    ("E", "2026-03-07 09:30 recoverable from F, G"),
    ("G", "2026-03-07 09:30 recoverable from E"),
    ("B,E,G", "2026-03-03 09:30 older version, offered from C, D"),
    ("D,E,G", "2026-03-03 09:30 older version, offered from B"),
  )
  var browser = deed_without(marked)
  expect browser.press("").lines().has(line)
}

test "a lost version names what's missing from the copy that would have been used" {
  var browser = deed_without("E,G")
  expect browser.press("").lines().has("2026-03-07 09:30 lost without G")
  expect browser.press("[").lines().has("2026-03-07 09:30 lost without E")
}

test "each version in a list is judged by all of its copies, and only one is offered" {
  (marked, newest, middle, oldest) = each(
    ("A,E", "recoverable", "recoverable older", "lost older"),
    ("B,E,G", "lost", "recoverable older, offered", "recoverable older"),
    ("B,D,E,G", "lost", "lost older", "recoverable older, offered"),
    ("A,B,C,E,F", "lost", "lost older", "lost older"),
  )
  var browser = deed_without(marked)
  shown = browser.press("\r")
  expect shown.contains("2026-03-07 09:30 700 B 2026-03-08 {newest} ◂ on the chosen date │")
  expect shown.contains("2026-03-03 09:30 300 B 2026-03-04 {middle} │")
  expect shown.contains("2026-03-01 09:30 100 B 2026-03-02 {oldest} │")
}

test "80 columns have room for all of a version, even in a list that scrolls" {
  time = each("09:30", "09:30:15", "09:30:15.250")
  var browser = Browser(catalog_of(List.filled_by(20, index => {
    line = file_line("a", index + 1, if index == 19 { "A" } else { "B" })
    listing_on(index + 2, none, [line.replace("09:30", time)])
  })))

  browser.mark(["A"])
  shown = browser.press(down + "\r")
  expect shown.contains("2026-03-19 {time} 1.9 kB 2026-03-20 recoverable older, offered")
}

test "q is a letter while a date or a filter is being typed" {
  var browser = Browser(catalog_of([numbered_listing()]))
  _ = browser.press("dq")
  expect browser.lines_in("Choose a date")[0] == "q"
  _ = browser.press("{escape}/q")
  expect browser.screen.app.outline.filter.text == "q" and not browser.session.has_quit()
}

test "opening a file shows its versions, each with its date, and the selected one's pieces" {
  var browser = Browser(island())
  browser.mark(["D"])
  shown = browser.press(to_map + "\r")
  expect shown.contains("2026-03-04 09:30 400 B 2026-03-05 lost ◂ on the chosen date")
  expect shown.contains("2026-03-02 09:30 200 B 2026-03-02 recoverable older, offered")
  expect shown.contains("400 bytes, checksum sum4, 1 copy")
    and shown.contains("d5: C, D (unavailable)")
  expect browser.press(down).contains("d2: A, B")
  expect not browser.press(escape).contains("Versions of")
}

test "a history sets apart what's later and what's from before a deletion" {
  var browser = Browser(catalog_of([
    listing_on(1, none, [file_line("a", 1, "A")]),
    listing_on(2, 1, ["deleted a"]),
    listing_on(3, 2, [file_line("a", 3, "B")]),
    listing_on(4, 3, [file_line("a", 4, "C")]),
  ]))
  shown = browser.press("[{down}\r")
  expect shown.contains("2026-03-04 recoverable later") and shown.contains("deleted 2026-03-02")
  expect shown.contains("2026-03-01 recoverable before a deletion")
  expect browser.press(down).contains("Gone as of d2.")
}

test "a later version has its own copies, and a later deletion its own backup" {
  var browser = Browser(catalog_of([
    listing_on(1, none, [file_line("a", 1, "A")]),
    listing_on(2, 1, [file_line("a", 2, "B")]),
    listing_on(3, 2, ["deleted a"]),
  ]))
  shown = browser.press("[[{down}\r{up}")
  expect shown.contains("checksum sum2") and shown.contains("d2: B")
  expect browser.press(up).contains("Gone as of d3.")
}

test "choosing a folder, or a file in it, shows its volumes" {
  shown = screen_after(each("{down}{down}", to_map) + "p")
  expect shown.contains("To restore /land/ as of 2026-03-09")
    and shown.contains("Volumes needed (4)")
}

test "a filter doesn't shorten a folder's list of volumes" {
  expect screen_after("/map\r{down}p").contains("Volumes needed (4)")
}

test "each list is printed once, in the order chosen" {
  var browser = Browser(island())
  _ = browser.press("p\rp\r[p")
  headings =
    browser.screen.printout().lines().filter(line => line.starts_with("To restore")).join(";")
  expect headings == "To restore / as of 2026-03-09;To restore / as of 2026-03-05"
}

test "a list is printed as it was when it was chosen" {
  var browser = Browser(island())
  _ = browser.press("p\r")
  chosen = browser.screen.printout()
  browser.mark(["A"])
  expect browser.press("").contains("1 volume unavailable: A")
  expect browser.screen.printout() == chosen and chosen.lines().has("  A")
}

test "there's nothing to print before the first backup" {
  expect not screen_after("d2020-01-01\rp").contains("To restore")
}

test "no keys or clicks cause a panic, on a screen of any size" (
  choices: List<u8>,
  width: u8,
  height: u8,
) {
  var browser = Browser(each(island(), island_with_sites()), (width % 100, height % 30))
  _ = browser.draw()
  for choice in choices.first_items(60) {
    events = browser.session.active_events()
    browser.session.send_event(events[choice % events.size])
    _ = browser.draw()
    expect browser.screen.app.selected < browser.screen.app.rows.size
  }
}

test "wherever any keys lead, q quits unless it's being typed, and a dialog's help says so" (
  choices: [u8; 12],
) {
  var browser = Browser(each(island(), island_with_sites()))
  _ = browser.press(each("", down, down + "\r"))
  for choice in choices {
    events = browser.session.active_events().filter(event => event is not :key(:char('q'), _))
    browser.session.send_event(events[choice % events.size])
    shown = browser.press("")
    is_typing = browser.session.focused_name() is some("date" | "filter")
    if browser.screen.dialog is not none and not is_typing {
      expect shown.contains("q quit") or shown.contains("q print and quit")
    }

    var quitter = copy browser
    _ = quitter.press("q")
    expect quitter.session.has_quit() == not is_typing
  }
}

test "the help fits in 80 columns, and follows the focus" {
  expect screen_after("").ends_with("l lost only v volumes q quit")
  expect screen_after("v").contains("space mark") and screen_after("v\t").contains("enter open")
}
