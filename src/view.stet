// What the screen shows, and what each key does.
import extra/term_ui as ui
import ./catalog { Catalog }
import ./stamp

pub fn show(records: Catalog) {
  ui.panel("Backups", () => ui.scroll_list("backups", records.backups.size, i => {
    ui.label("{stamp.format(records.backups[i].taken)}  {records.backups[i].name}")
  }))

  if ui.is_pressed(:char('q'), help: "quit") { ui.quit() }
  ui.key_help()
}
