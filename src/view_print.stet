// Choosing a folder: its restore list or site report is shown at once, and kept to print when the
// screen closes.
part of view

import ./report { Request }
import ./report_line { Line }
import ./restore_list
import ./site_report

type Printout { title: Text, lines: Frozen<List<Line>> }

fn print_keys(edit screen: Screen, records: Catalog) {
  for (key, with_files) in [('p', false), ('f', true)] {
    if screen.app.backup is some(backup) and ui.is_pressed(:char(key)) {
      request = request_at(screen.app, backup)
      screen.choose("Restore list", restore_list.list_for(records, request, with_files))
    }
  }

  if is_site_key_pressed('s', edit screen, records) and screen.app.backup is some(backup) {
    screen.choose("Site report", site_report.report_for(records, request_at(screen.app, backup)))
  }
}

// A selected file stands for the folder that it's in. The filter plays no part, since a list that
// left out hidden files wouldn't restore the folder.
fn request_at(app: App, backup: Size) -> Request {
  row = app.selected_row()
  folder = if row.kind is :file(_) { tree.parent_of(row.path) } else { row.path[..] }
  Request { folder, date: app.date, backup, unavailable: app.unavailable }
}

fn Screen.choose(edit self, title: Str, take lines: List<Line>) {
  printout = Printout { title, lines: Frozen.of(lines) }
  @chosen.push_unique(printout)
  @dialog = :printout(printout)
}

// Returns each list and report that was chosen, with a blank line between them.
pub fn Screen.printout(self) -> Text {
  var text = ""
  for number, printout in @chosen {
    if number > 0 { text.push('\n') }
    for line in printout.lines {
      text.add(line.text())
      text.push('\n')
    }
  }

  text
}

const scroll_bar_width = 1

// Returns true when it should close.
fn printout_dialog(printout: Printout) -> Bool {
  var is_done = false
  title = "{printout.title}, which is printed when you quit"
  ui.dialog("printout", title, width: :percent(96), height: :percent(80), () => {
    ui.with_size((width, _) => ui.scroll_list("lines", printout.lines.size, number => {
      printout_line(printout.lines[number], number == 0, width - scroll_bar_width)
    }))

    if ui.is_pressed(:escape, help: "back") or ui.is_pressed(:enter) { is_done = true }
    if ui.is_pressed(:char('q'), help: "print and quit") { ui.quit() }
    ui.key_help()
  })

  is_done
}

// This keeps the longest time, such as 09:30:15.250, on one row with its day.
const min_room_after_day = 12

// A list scrolls by rows, so any one row of a line may be all that's in view. Each row of an older
// version's line therefore begins with its day.
fn printout_line(line: Line, is_title: Bool, width: Int) {
  text = line.text()
  lead = line.through_day()
    else return ui.text(text, style: Style { bold: is_title or line.looks_like_heading() })

  room = width - lead.size
  if room < min_room_after_day { return ui.text(text) }

  var rows = tui.wrap([Run { text: text[lead.size..] }], room)
  for number, edit row in rows {
    tui.trim_row_end(edit row)
    row.insert(0, Run { text: lead, style: if number == 0 { Style {} } else { muted } })
    ui.styled_text(row, wraps: false)
  }
}
