// The panel in which the user marks volumes as unavailable. It stands beside the records, so that
// what's lost shows at once.
part of view

fn volume_panel(edit screen: Screen, records: Catalog) {
  ui.panel("Volumes", width: :percent(30), () => {
    ui.autofocus("volumes")
    screen.volume_row = ui.list("volumes", records.volumes.size, screen.volume_row, row => {
      if screen.app.unavailable.has(Volume(row)) {
        name_label("[✗] ", records.volumes[row], style: bad)
      } else {
        name_label("[ ] ", records.volumes[row])
      }
    })

    if not records.volumes.is_empty() and ui.is_pressed(:char(' ')) {
      screen.app.toggle_volume(records, Volume(screen.volume_row))
    }

    if ui.is_pressed(:char('a')) { screen.app.set_unavailable(records, Set()) }

    if ui.is_pressed(:escape) { screen.shows_volumes = false }
  })
}

fn unavailable_line(app: App, records: Catalog) {
  if app.unavailable.is_empty() { return ui.label(" All volumes are available.", style: muted) }
  count = app.unavailable.size.with_noun("volume")
  ui.label(
    " {count} unavailable: {records.volume_names(app.unavailable.keys().sorted())}",
    style: bad,
  )
}
