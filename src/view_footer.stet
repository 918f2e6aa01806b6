// The lines at the bottom of the screen: the help, or what takes its place.
part of view

fn footer(edit screen: Screen, records: Catalog) {
  has_sites = records.sites is not none
  ui.column(height: :fixed(if has_sites { 3 } else { 2 }), padding: (1, 0), () => {
    if screen.is_typing_filter {
      filter_input(edit screen, records)
    } else if screen.dialog is none and not screen.says_no_register {
      help_lines(has_sites)
    }

    if screen.says_no_register { no_register_line(edit screen) }
  })
}

// These are written out because `ui.key_help` would wrap between a key and its meaning.
fn help_lines(has_sites: Bool) {
  if ui.has_focus("volumes") {
    var keys: List<(Str, Str)> = [("↑↓", "move")]
    if has_sites { keys.push(("←→", "close, open")) }
    help_line(keys + [("space", "mark or unmark"), ("a", "all available"), ("tab", "records")])
  } else {
    help_line([
      ("↑↓", "move"),
      ("←→", "close, open"),
      ("enter", "open"),
      ("p", "print the folder's volumes"),
      ("f", "and files"),
    ])
  }

  if has_sites {
    help_line([("r", "only what depends on a site"), ("s", "print the folder's site report")])
  }

  help_line([
    ("d", "date"),
    ("[ ]", "earlier, later"),
    ("/", "filter"),
    ("l", "lost only"),
    ("v", "volumes"),
    ("q", "quit"),
  ])
}

fn help_line(keys: [(Str, Str)]) {
  var runs = List<Run>()
  for (key, meaning) in keys {
    runs.append([Run { text: key, style: strong }, Run { text: " {meaning}  ", style: muted }])
  }

  ui.styled_text(runs, wraps: false)
}

// The next key takes the line away, and then does what it always does.
fn no_register_line(edit screen: Screen) {
  ui.label("There's no register of sites in this folder.", style: warning)
  ui.intercept_keys(_ => {
    screen.says_no_register = false
    false
  })
}
