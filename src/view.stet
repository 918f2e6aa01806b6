// What the screen shows, and what each key does.
import extra/term_ui as ui

pub fn show(backups: [Text]) {
  ui.panel("Backups", () => ui.scroll_list("backups", backups.size, i => ui.label(backups[i])))
  if ui.is_pressed(:char('q'), help: "quit") { ui.quit() }
  ui.key_help()
}
