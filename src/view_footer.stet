// The lines at the bottom of the screen: the help, or what takes its place.
part of view

// Each key, with its meaning.
type HelpRow = List<(Str, Str)>

// It's as high as the help even while that's hidden, so that the tree doesn't move.
fn footer(edit screen: Screen, records: Catalog) {
  help = help_rows(records, ui.has_focus("volumes"))
  ui.column(height: :fixed(help.size), padding: (1, 0), () => {
    if screen.is_typing_filter {
      filter_input(edit screen, records)
    } else if screen.dialog is none and not screen.says_no_register {
      for row in help { help_line(row) }
    }

    if screen.says_no_register { no_register_line(edit screen) }
  })
}

// These are written out because `ui.key_help` would wrap between a key and its meaning.
fn help_rows(records: Catalog, is_in_panel: Bool) -> List<HelpRow> {
  var first: HelpRow = [("↑↓", "move")]
  if not is_in_panel or records.has_register() { first.push(("←→", "close, open")) }
  if is_in_panel {
    first.append([("space", "mark or unmark"), ("a", "all available"), ("tab", "records")])
  } else {
    first.append([("enter", "open"), ("p", "print the folder's volumes"), ("f", "and files")])
  }

  var rows: List<HelpRow> = [first]
  if records.has_register() {
    rows.push([("r", "only what depends on a site"), ("s", "print the folder's site report")])
  }

  rows.push([
    ("d", "date"),
    ("[ ]", "earlier, later"),
    ("/", "filter"),
    ("l", "lost only"),
    ("v", "volumes"),
    ("q", "quit"),
  ])

  rows
}

fn help_line(keys: HelpRow) {
  var runs = List<Run>()
  for (key, meaning) in keys {
    runs.append([Run { text: key, style: strong }, Run { text: " {meaning}  ", style: muted }])
  }

  ui.styled_text(runs, wraps: false)
}

// Returns whether this key, which needs a register, was pressed and can act. If it was pressed
// without one, the footer says so.
fn is_site_key_pressed(key: Char, edit screen: Screen, records: Catalog) -> Bool {
  if not ui.is_pressed(:char(key)) { return false }
  screen.says_no_register = not records.has_register()
  records.has_register()
}

// The next key takes the line away, and then does what it always does.
fn no_register_line(edit screen: Screen) {
  ui.label("There's no register of sites in this folder.", style: warning)
  ui.intercept_keys(_ => {
    screen.says_no_register = false
    false
  })
}
