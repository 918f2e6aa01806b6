// The dialog that shows a file's history, and each copy of the selected version.
part of view

import ./catalog { File, StoredCopy }

// `span` is the selected span of the file's timeline.
type History { file: Size, backup: Size, span: Size }

fn History.new(file: Size, app: App, records: Catalog) -> History {
  backup = app.backup else panic("a file is shown only at a backup")
  span = records.files[file].timeline.span_at(backup) else panic("an absent file has no row")
  History { file, backup, span }
}

// The Modified column is as wide as the file's longest time.
table HistoryColumn | title: Str   | width: ui.Length? | align: ui.Align {
  modified          | "Modified"   | none              | :left
  size              | "Size"       | :fixed(8)         | :right
  since             | "Held since" | :fixed(10)        | :left
  state             | "State"      | :fixed(11)        | :left
  remark            | ""           | :fill             | :left
}

// What a table needs beside the Modified column, to have every column and a whole "older, offered".
const other_columns_width = 49

const title_lead = "Versions of "

// The corners of a dialog, and the blank on each side of its title.
const title_margins = 4

// Returns true when it should close.
fn history_dialog(edit history: History, app: App, records: Catalog) -> Bool {
  path = "/{records.files[history.file].path}"
  var is_done = false

  // A dialog floats, so this takes no room. It only finds out how wide the dialog is to be.
  ui.with_size(width: :percent(96), height: :fixed(0), (width, _) => {
    title_width = max(width - title_margins, 0)
    title = names.fitted(title_lead, path, title_width)
    ui.dialog("history", title, width: :fixed(width), height: :percent(80), () => {
      ui.with_size((table_width, _) => history_table(edit history, table_width, app, records))
      ui.separator()
      ui.component("span {history.span}", () => ui.scroll("copies", () => {
        if not names.fits(title_lead, path, title_width) { ui.text(path, style: strong) }
        span_details(history, app, records)
      }))

      if ui.is_pressed(:escape, help: "back") or ui.is_pressed(:enter) { is_done = true }
      if ui.is_pressed(:char('q'), help: "quit") { ui.quit() }
      ui.key_help()
    })
  })

  is_done
}

// A version's own date comes first and has a fixed width, since a column that's left to `:fit`
// gives way to the others on a narrow screen. That would leave "Held since" as the only whole date.
fn history_table(edit history: History, width: Size, app: App, records: Catalog) {
  file = records.files[history.file]
  date_widths = file.versions.map(version => stamp.format(version.content.modified).size)
  date_width = date_widths.max() else panic("a file that's shown has a version")
  columns: List<HistoryColumn> = if width >= date_width + other_columns_width {
    copy HistoryColumn.all
  } else {
    [:modified, :state, :remark]
  }

  headings = columns.map(column => ui.TableColumn {
    title: column.title,
    width: column.width else :fixed(date_width),
    align: column.align,
  })

  // The newest is at the top.
  last = file.timeline.spans.size - 1
  selected = ui.table_list("versions", headings, last + 1, last - history.span, (row, column) => {
    cell = history_cell(history, last - row, columns[column], app, records)
    ui.label(cell.text, style: cell.style, align: columns[column].align)
  })

  history.span = last - selected
}

fn history_cell(
  history: History,
  position: Size,
  column: HistoryColumn,
  app: App,
  records: Catalog,
) -> Run {
  // Each version has its own date, and is called recoverable just when it has a whole copy.
  claim if records.files[history.file].timeline.spans[position].version is some(number) {
    listed = records.files[history.file].versions[number]
    match column {
      :modified => result.text == stamp.format(listed.content.modified)
      :state => result.text
        == if recovery.is_lost(listed, app.unavailable) { "lost" } else { "recoverable" }
      else => true
    }
  }

  file = records.files[history.file]
  span = file.timeline.spans[position]
  since = Run { text: "{time.date(records.backups[span.start].taken)}" }
  number = span.version else return match column {
    :modified => Run { text: "deleted", style: muted }
    :since => since
    :size | :state | :remark => Run { text: "" }
  }

  version = file.versions[number]
  match column {
    :modified => Run { text: stamp.format(version.content.modified) }
    :size => Run { text: size_text(version.content.size) }
    :since => since
    :state => if recovery.readable_copy(version, history.backup, app.unavailable) is none {
      Run { text: "lost", style: bad }
    } else {
      Run { text: "recoverable", style: good }
    }
    :remark => remark_on(file, position, history.backup, app.fates[history.file])
  }
}

// Says how a span of the timeline stands to the chosen backup.
fn remark_on(file: File, position: Size, backup: Size, fate: Fate) -> Run {
  // Only the version that's offered is marked so, and not where it's later or since deleted.
  claim (result.text == "older, offered")
    == (fate is :lost(_, some(older))
      and file.timeline.span_at(backup) is some(chosen)
      and position < chosen
      and file.timeline.spans[position].version == older.version
      and every between in position..chosen { file.timeline.spans[between].version is not none })

  spans = file.timeline.spans
  current = file.timeline.span_at(backup) else panic("an absent file has no row")
  if position == current { return Run { text: "◂ on the chosen date", style: strong } }
  if position > current { return Run { text: "later", style: muted } }
  if spans[position..current].any(span => span.version is none) {
    return Run { text: "before a deletion", style: muted }
  }

  if fate is :lost(_, some(older)) and spans[position].version == older.version {
    Run { text: "older, offered", style: warning }
  } else {
    Run { text: "older", style: muted }
  }
}

fn span_details(history: History, app: App, records: Catalog) {
  file = records.files[history.file]
  span = file.timeline.spans[history.span]
  number = span.version else return ui.text("Gone as of {records.backups[span.start].name}.")
  version = file.versions[number]
  size = version.content.size.with_noun("byte")
  copies = version.copies.size.with_noun("copy", "copies")
  ui.text("{size}, checksum {version.content.checksum}, {copies}:")
  for stored in reverse version.copies { ui.styled_text(copy_line(stored, app, records)) }
}

fn copy_line(stored: StoredCopy, app: App, records: Catalog) -> List<Run> {
  var runs: List<Run> = [Run { text: "  {records.backups[stored.backup].name}: " }]
  for piece, volume in stored.pieces {
    if piece > 0 { runs.push(Run { text: ", " }) }
    name = records.volume_name(volume)
    runs.push(
      if app.unavailable.has(volume) {
        Run { text: "{name} (unavailable)", style: bad }
      } else {
        Run { text: name, style: good }
      }
    )
  }

  runs
}
