// Choosing a folder: its restore list is shown at once, and kept to print when the screen closes.
part of view

import ./plan { Request }

type RestoreList = Frozen<List<Text>>

// A selected file stands for the folder that it's in. The filter plays no part, since a list that
// left out hidden files wouldn't restore the folder.
fn Screen.choose_folder(edit self, records: Catalog, backup: Size) {
  row = @app.selected_row()
  folder = if row.kind is :file(_) { tree.parent_of(row.path) } else { row.path[..] }
  request = Request { folder, date: @app.date, backup, unavailable: @app.unavailable }
  lines = Frozen.of(plan.restore_list(records, request))
  @chosen.push_unique(lines)
  @dialog = :restore_list(lines)
}

// Returns the restore list of each folder that was chosen, with a blank line between them.
pub fn Screen.printout(self) -> Text { @chosen.map(lines => lines.join("\n") + "\n").join("\n") }

// Returns true when it should close.
fn restore_dialog(lines: RestoreList) -> Bool {
  var is_done = false
  title = "Restore list, which is printed when you quit"
  ui.dialog("restore list", title, width: :percent(96), height: :percent(80), () => {
    ui.scroll_list("lines", lines.size, number => {
      line = lines[number]
      ui.text(line, style: Style { bold: number == 0 or line.ends_with("):") })
    })

    if ui.is_pressed(:escape, help: "back") or ui.is_pressed(:enter) { is_done = true }
    if ui.is_pressed(:char('q'), help: "print and quit") { ui.quit() }
    ui.key_help()
  })

  is_done
}
