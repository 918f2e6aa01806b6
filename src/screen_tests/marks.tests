// Marking volumes and sites in the panel.
import ../fixtures {
  catalog_of, island, listing_on, mixed_lines, sample, three_sites, with_register,
}
import ../keyboard { Browser, browser_with_sites, down, home, left, right, screen_after }

test "marking a volume shows at once what's lost, and unmarking it undoes that" {
  var browser = Browser(island())
  _ = browser.press("v")
  shown = browser.toggle("A")
  expect shown.contains("[✗] A") and shown.contains("1 volume unavailable: A")
  expect shown.contains("▸ land/ 1 lost of 3") and shown.contains("3 of 4 files can be recovered")
  undone = browser.press(each(" ", "a"))
  expect undone.contains("All volumes are available") and not undone.contains("lost of")
}

test "the panel shows every mark" {
  var browser = Browser(island())
  browser.mark(["B", "D"])
  _ = browser.press("v")
  expect browser.lines_in("Volumes").join(" ") == "[ ] A [✗] B [ ] C [✗] D [ ] E [ ] F"
}

test "the marks last when the date changes" {
  expect screen_after("[[", marked: ["A"]).contains("4 lost of 4")
}

test "there may be no volumes to mark" {
  var browser = Browser(catalog_of([listing_on(1, none, [])]))
  expect browser.press("v ").contains("All volumes are available")
}

test "without a register, the panel lists the volumes, and the arrows do nothing there" {
  var browser = Browser(sample())
  _ = browser.press("v{down}{right}{left} ")
  expect browser.lines_in("Volumes").size == 10
  expect browser.draw().text().contains("│[✗] LUX-02 ")
}

fn panel_after(edit browser: Browser, keys: Str) -> Text {
  _ = browser.press(keys)
  browser.lines_in("Volumes").join(", ")
}

fn marks_line(screen: Str) -> Text { screen.lines()[2] }

test "the panel lists the sites that have volumes, closed at first" {
  var browser = browser_with_sites(each("", "site APIA-* Apia"))
  expect panel_after(edit browser, "v") == "▸ [ ] Tallinn, ▸ [ ] Luxembourg, ▸ [ ] Suva"
}

test "a name that begins with another site's is a site of its own" {
  var browser = browser_with_sites("site SUVA-02 Suva annex")
  expect panel_after(edit browser, "v")
    == "▸ [ ] Tallinn, ▸ [ ] Luxembourg, ▸ [ ] Suva, ▸ [ ] Suva annex"
}

test "Space marks all of a site, or clears it if all was marked" {
  var browser = browser_with_sites()
  _ = browser.press("v")
  expect marks_line(browser.toggle("Luxembourg")) == "4 volumes unavailable: all of Luxembourg"
  expect browser.lines_in("Records")[1] == "▾ / 3 lost of 14"
  expect browser.lines_in("Volumes")[1] == "▸ [✗] Luxembourg"

  expect marks_line(browser.toggle("LUX-01")) == "3 volumes unavailable: LUX-02, LUX-03, LUX-04"
  expect browser.lines_in("Volumes")[1..6].join(", ")
    == "▾ [-] Luxembourg, [ ] LUX-01, [✗] LUX-02, [✗] LUX-03, [✗] LUX-04"

  expect marks_line(browser.toggle("Luxembourg")) == "4 volumes unavailable: all of Luxembourg"
  expect marks_line(browser.press(" ")) == "All volumes are available."
}

test "the left arrow closes a site, from its own row or a volume's, and selects it" {
  var browser = browser_with_sites()
  expect panel_after(edit browser, "v{down}{down}{right}{right}vv")
    .ends_with("▾ [ ] Suva, [ ] SUVA-01, [ ] SUVA-02")
  expect panel_after(edit browser, "{home}{right}{down.repeat(each(0..5))}{left} ")
    .starts_with("▸ [✗] Tallinn, ▸ [ ] Luxembourg, ▾ [ ] Suva")
}

test "the register's marks go by name and not by site, and can be cleared" {
  var browser = browser_with_sites(mixed_lines)
  expect panel_after(edit browser, "v") == "▸ [-] Tallinn, ▸ [ ] Luxembourg, ▸ [-] Suva"
  expect marks_line(browser.press("")) == "3 volumes unavailable: SUVA-01, SUVA-02, TALLINN-04"
  expect marks_line(browser.press("a")) == "All volumes are available."
}

test "wholly marked sites come first, in the register's order, and clearing one leaves the rest" {
  var browser = browser_with_sites("unavailable SUVA-*,LUX-02,TALLINN-*")
  expect marks_line(browser.press(""))
    == "7 volumes unavailable: all of Tallinn, all of Suva, LUX-02"
  _ = browser.press("v")
  expect marks_line(browser.toggle("Tallinn")) == "3 volumes unavailable: all of Suva, LUX-02"
  expect browser.press("p").contains("Unavailable: all of Suva, LUX-02 ")
}

test "there may be a register and no site to mark" {
  var browser = Browser(with_register(catalog_of([listing_on(1, none, [])]), three_sites))
  expect panel_after(edit browser, "v {right}{left}") == ""
}
