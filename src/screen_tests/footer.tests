// The help at the bottom of the screen, and what takes its place.
import ../fixtures { sample, three_sites, with_register }
import ../keyboard { Browser, browser_with_sites, down, screen_after }

test "the help fits in 80 columns, and follows the focus" {
  expect screen_after("").ends_with("l lost only v volumes q quit")
  expect screen_after("v").contains("space mark") and screen_after("v\t").contains("enter open")
}

test "the help names f, and fits in 80 columns" {
  var browser = Browser(each(sample(), with_register(sample(), three_sites)))
  expect browser.press("")
    .lines()
    .has("↑↓ move ←→ close, open enter open p print the folder's volumes f and files")
}

test "the help names the keys for sites, and fits in 80 columns" {
  var browser = browser_with_sites()
  expect browser.press("v").lines()[37..] == [
    "↑↓ move ←→ close, open space mark or unmark a all available tab records",
    "r only what depends on a site s print the folder's site report",
    "d date [ ] earlier, later / filter l lost only v volumes q quit",
  ]
}

test "without a register, r and s say so until the next key, and do nothing else" {
  var browser = Browser(sample())
  before = browser.press(each("", "v", "/land\t"))
  var untold = copy browser
  said = browser.press(each("r", "s", "rs", "sr"))
  expect said.contains("There's no register of sites")
  expect said.lines()[..22] == before.lines()[..22]
  expect browser.press(down) == untold.press(down)
  expect browser.screen.printout() == ""
}
