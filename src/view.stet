// What the screen shows, and what each key does.
//
// All of this runs again after every key, so change the state only inside a handler, such as
// `if ui.is_pressed(…)`.
import printf
import time { Date }
import extra/term_ui as ui
import extra/tui { Run, Style }
import ./app { App }
import ./catalog { Catalog, Volume }
import ./names
import ./recovery { Fate }
import ./stamp
import ./tree
import ./wording

part view_dates, view_filter, view_print, view_tree, view_versions, view_volumes

pub type Screen {
  pub readonly app: App,
  dialog: Dialog? = none,
  chosen: List<Printout> = [],
  is_typing_filter: Bool = false,
  says_no_register: Bool = false,
  shows_volumes: Bool = false,
  volume_row: Size = 0,
  open_sites: Set<Size> = Set(),
}

type Dialog = dates(DatePicker) | history(History) | printout(Printout)

const strong = Style { bold: true }
const muted = Style { dim: true }
const good = Style { color: :green }
const warning = Style { color: :yellow }
const bad = Style { color: :red, bold: true }

pub fn Screen.new(take app: App) -> Screen { Screen { app } }

pub fn show(edit screen: Screen, records: Catalog) {
  heading(screen.app, records)
  unavailable_line(screen.app, records)
  left_out_line(screen.app)
  ui.row(() => {
    tree_panel(edit screen, records)
    if screen.shows_volumes { volume_panel(edit screen, records) }
  })

  details(screen.app, records)

  if ui.is_pressed(:char('d')) {
    screen.dialog = :dates(DatePicker { row: screen.app.backup else 0 })
  }

  if ui.is_pressed(:char('[')) { screen.app.step_back(records) }
  if ui.is_pressed(:char(']')) { screen.app.step_forward(records) }
  filter_keys(edit screen, records)
  if ui.is_pressed(:char('v')) { screen.shows_volumes = not screen.shows_volumes }
  print_keys(edit screen, records)
  if ui.is_pressed(:char('q')) { ui.quit() }

  has_sites = records.sites is not none
  ui.column(height: :fixed(if has_sites { 3 } else { 2 }), padding: (1, 0), () => {
    if screen.is_typing_filter {
      filter_input(edit screen, records)
    } else if screen.dialog is none and not screen.says_no_register {
      help_lines(has_sites)
    }

    if screen.says_no_register { no_register_line(edit screen) }
  })

  show_dialog(edit screen, records)
}

// The next key takes the line away, and then does what it always does.
fn no_register_line(edit screen: Screen) {
  ui.label("There's no register of sites in this folder.", style: warning)
  ui.intercept_keys(_ => {
    screen.says_no_register = false
    false
  })
}

// These are written out because `ui.key_help` would wrap between a key and its meaning.
fn help_lines(has_sites: Bool) {
  if ui.has_focus("volumes") {
    var keys: List<(Str, Str)> = [("↑↓", "move")]
    if has_sites { keys.push(("←→", "close, open")) }
    help_line(keys + [("space", "mark or unmark"), ("a", "all available"), ("tab", "records")])
  } else {
    help_line([
      ("↑↓", "move"),
      ("←→", "close, open"),
      ("enter", "open"),
      ("p", "print the folder's volumes"),
      ("f", "and files"),
    ])
  }

  if has_sites {
    help_line([("r", "only what depends on a site"), ("s", "print the folder's site report")])
  }

  help_line([
    ("d", "date"),
    ("[ ]", "earlier, later"),
    ("/", "filter"),
    ("l", "lost only"),
    ("v", "volumes"),
    ("q", "quit"),
  ])
}

fn help_line(keys: [(Str, Str)]) {
  var runs = List<Run>()
  for (key, meaning) in keys {
    runs.append([Run { text: key, style: strong }, Run { text: " {meaning}  ", style: muted }])
  }

  ui.styled_text(runs, wraps: false)
}

fn show_dialog(edit screen: Screen, records: Catalog) {
  edit dialog = screen.dialog else return
  is_done = match edit dialog {
    :dates(picker) => date_dialog(edit picker, edit screen.app, records)
    :history(history) => history_dialog(edit history, screen.app, records)
    :printout(printout) => printout_dialog(printout)
  }

  if is_done { screen.dialog = none }
}

fn heading(app: App, records: Catalog) {
  ui.row(padding: (1, 0), style: Style { reverse: true }, () => {
    ui.label("Records as of {app.date}", style: strong)
    ui.label("Restore Point Browser", align: :right, width: :fill)
  })

  chosen = app.backup else {
    first = stamp.format(records.backups[0].taken)
    return ui.label(" No backup had been taken by then. The first is from {first}.", style: bad)
  }

  backup = records.backups[chosen]
  ui.label(
    " Backup {chosen + 1} of {records.backups.size}, taken {stamp.format(backup.taken)}: "
      + "{backup.name}, {kind_of(backup, records)}"
  )
}

// The number comes first, so that a narrow screen can't cut it off.
fn left_out_line(app: App) {
  if app.left_out_count == 0 { return }
  count = app.left_out_count.with_noun("file is", "files are")
  ui.label(" {count} left out, because listings disagree.", style: bad)
}

// Draws `lead`, and then a name whose middle is cut if the row has no room for it.
fn name_label(lead: Str, name: Str, style: Style = Style {}) {
  ui.with_size(height: :fixed(1), (width, _) => ui.label(names.fitted(lead, name, width), style))
}

fn kind_of(backup: catalog.Backup, records: Catalog) -> Text {
  base = backup.base else return "complete"
  "changes since {records.backups[base].name}"
}

fn size_text(bytes: Int) -> Text { printf.format_size(bytes, :decimal) }
