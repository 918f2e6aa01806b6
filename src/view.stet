// What the screen shows, and what each key does.
//
// All of this runs again after every key, so change the state only inside a handler, such as
// `if ui.is_pressed(…)`.
import printf
import time { Date }
import extra/term_ui as ui
import extra/tui { Run, Style }
import ./app { App }
import ./catalog { Catalog, Volume }
import ./names
import ./recovery { Fate }
import ./stamp
import ./tree
import ./wording

part view_dates, view_details, view_filter, view_footer, view_heading
part view_print, view_tree, view_versions, view_volumes

pub type Screen {
  pub readonly app: App,
  dialog: Dialog? = none,
  chosen: List<Printout> = [],
  is_typing_filter: Bool = false,
  says_no_register: Bool = false,
  shows_volumes: Bool = false,
  volume_row: Size = 0,
  open_sites: Set<Size> = Set(),
}

type Dialog = dates(DatePicker) | history(History) | printout(Printout)

const strong = Style { bold: true }
const muted = Style { dim: true }
const good = Style { color: :green }
const warning = Style { color: :yellow }
const bad = Style { color: :red, bold: true }

pub fn Screen.new(take app: App) -> Screen { Screen { app } }

pub fn show(edit screen: Screen, records: Catalog) {
  heading(screen.app, records)
  ui.row(() => {
    tree_panel(edit screen, records)
    if screen.shows_volumes { volume_panel(edit screen, records) }
  })

  details(screen.app, records)

  if ui.is_pressed(:char('d')) {
    screen.dialog = :dates(DatePicker { row: screen.app.backup else 0 })
  }

  if ui.is_pressed(:char('[')) { screen.app.step_back(records) }
  if ui.is_pressed(:char(']')) { screen.app.step_forward(records) }
  filter_keys(edit screen, records)
  if ui.is_pressed(:char('v')) { screen.shows_volumes = not screen.shows_volumes }
  print_keys(edit screen, records)
  if ui.is_pressed(:char('q')) { ui.quit() }

  footer(edit screen, records)
  show_dialog(edit screen, records)
}

fn show_dialog(edit screen: Screen, records: Catalog) {
  edit dialog = screen.dialog else return
  is_done = match edit dialog {
    :dates(picker) => date_dialog(edit picker, edit screen.app, records)
    :history(history) => history_dialog(edit history, screen.app, records)
    :printout(printout) => printout_dialog(printout)
  }

  if is_done { screen.dialog = none }
}

// Draws `lead`, and then a name whose middle is cut if the row has no room for it.
fn name_label(lead: Str, name: Str, style: Style = Style {}) {
  ui.with_size(height: :fixed(1), (width, _) => ui.label(names.fitted(lead, name, width), style))
}

fn kind_of(backup: catalog.Backup, records: Catalog) -> Text {
  base = backup.base else return "complete"
  "changes since {records.backups[base].name}"
}

fn size_text(bytes: Int) -> Text { printf.format_size(bytes, :decimal) }
