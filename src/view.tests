// What holds wherever the keys lead. The tests of each part of the screen are in screen_tests/.
import ./fixtures { catalog_of, island, island_with_sites, numbered_listing }
import ./keyboard { Browser, down, escape }

test "q is a letter while a date or a filter is being typed" {
  var browser = Browser(catalog_of([numbered_listing()]))
  _ = browser.press("dq")
  expect browser.lines_in("Choose a date")[0] == "q"
  _ = browser.press("{escape}/q")
  expect browser.screen.app.outline.filter.text == "q" and not browser.session.has_quit()
}

test "no keys or clicks cause a panic, on a screen of any size" (
  choices: List<u8>,
  width: u8,
  height: u8,
) {
  var browser = Browser(each(island(), island_with_sites()), (width % 100, height % 30))
  _ = browser.draw()
  for choice in choices.first_items(60) {
    events = browser.session.active_events()
    browser.session.send_event(events[choice % events.size])
    _ = browser.draw()
    expect browser.screen.app.selected < browser.screen.app.rows.size
  }
}

test "wherever any keys lead, q quits unless it's being typed, and a dialog's help says so" (
  choices: [u8; 12],
) {
  var browser = Browser(each(island(), island_with_sites()))
  _ = browser.press(each("", down, down + "\r"))
  for choice in choices {
    events = browser.session.active_events().filter(event => event is not :key(:char('q'), _))
    browser.session.send_event(events[choice % events.size])
    shown = browser.press("")
    is_typing = browser.session.focused_name() is some("date" | "filter")
    if browser.screen.dialog is not none and not is_typing {
      expect shown.contains("q quit") or shown.contains("q print and quit")
    }

    var quitter = copy browser
    _ = quitter.press("q")
    expect quitter.session.has_quit() == not is_typing
  }
}
