// The dialog in which the user types a date or picks a backup.
part of view

type DatePicker { row: Size, typed: Text = "", is_refused: Bool = false }

// Returns true when it should close.
fn date_dialog(edit picker: DatePicker, edit app: App, records: Catalog) -> Bool {
  var is_done = false
  ui.dialog("dates", "Choose a date", width: :percent(90), height: :percent(70), () => {
    if ui.text_input("date", edit picker.typed, placeholder: "Type YYYY-MM-DD, or pick a backup") {
      is_done = picker.submit(edit app, records)
    }

    if ui.has_changed("typed date", picker.typed) {
      picker.is_refused = false
      if picker.date() is some(date) { picker.row = records.backup_on(date) else 0 }
    }

    if picker.is_refused {
      ui.label("Write a real date, such as 2026-03-01.", style: bad)
    }

    ui.separator()
    row = ui.list("backups", records.backups.size, picker.row, takes_focus: false, position => {
      backup = records.backups[position]
      ui.label("{stamp.format(backup.taken)}  {backup.name}, {kind_of(backup, records)}")
    })

    if row != picker.row { picker = DatePicker { row } }
    if ui.is_pressed(:escape, help: "back") { is_done = true }
    ui.key_help()
  })

  is_done
}

fn DatePicker.date(self) -> Date? { Date.parse(@typed.trim()) }

// Returns false if what was typed isn't a date.
fn DatePicker.submit(edit self, edit app: App, records: Catalog) -> Bool {
  if @typed.is_blank() {
    app.choose_backup(records, @row)
  } else if @date() is some(date) {
    app.choose_date(records, date)
  } else {
    @is_refused = true
  }

  not @is_refused
}
