// The lines above the tree.
part of view

fn heading(app: App, records: Catalog) {
  title_bar(app)
  backup_line(app, records)
  unavailable_line(app, records)
  left_out_line(app)
}

fn title_bar(app: App) {
  ui.row(padding: (1, 0), style: Style { reverse: true }, () => {
    ui.label("Records as of {app.date}", style: strong)
    ui.label("Restore Point Browser", align: :right, width: :fill)
  })
}

fn backup_line(app: App, records: Catalog) {
  chosen = app.backup else {
    first = stamp.format(records.backups[0].taken)
    return ui.label(" No backup had been taken by then. The first is from {first}.", style: bad)
  }

  backup = records.backups[chosen]
  ui.label(
    " Backup {chosen + 1} of {records.backups.size}, taken {stamp.format(backup.taken)}: "
      + "{backup.name}, {kind_of(backup, records)}"
  )
}

fn unavailable_line(app: App, records: Catalog) {
  if app.unavailable.is_empty() { return ui.label(" All volumes are available.", style: muted) }
  count = app.unavailable.size.with_noun("volume")
  ui.label(" {count} unavailable: {wording.marks_text(app.unavailable, records)}", style: bad)
}

// The number comes first, so that a narrow screen can't cut it off.
fn left_out_line(app: App) {
  if app.left_out_count == 0 { return }
  count = app.left_out_count.with_noun("file is", "files are")
  ui.label(" {count} left out, because listings disagree.", style: bad)
}
