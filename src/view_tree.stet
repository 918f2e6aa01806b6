// The table of folders and files.
part of view

import ./tree { Row }

table Column | title: Str | width: ui.Length | align: ui.Align {
  path       | "Name"     | :fill            | :left
  size       | "Size"     | :fixed(8)        | :right
  modified   | "Modified" | :fixed(10)       | :left
  state      | "State"    | :fixed(24)       | :left
}

fn tree_panel(edit screen: Screen, records: Catalog) {
  edit app = screen.app
  ui.panel("Records", width: :fill, () => {
    columns = Column.all
    headings = columns.map(column => {
      ui.TableColumn { title: column.title, width: column.width, align: column.align }
    })

    selected = ui.table_list("records", headings, app.rows.size, app.selected, (row, column) => {
      cell = tree_cell(app.rows[row], columns[column], app, records)
      ui.label(cell.text, style: cell.style, align: columns[column].align)
    })

    if selected != app.selected { app.select(selected) }

    if ui.is_pressed(:right) { app.set_open(records, true) }
    if ui.is_pressed(:left) { app.go_up(records) }
    if ui.is_pressed(:enter, help: "open") {
      if app.selected_row().kind is :folder(_, is_open) { app.set_open(records, not is_open) }
    }
  })
}

fn tree_cell(row: Row, column: Column, app: App, records: Catalog) -> Run {
  indent = "  ".repeat(row.depth)
  match row.kind {
    :folder(tally, is_open) => match column {
      :path => Run { text: "{indent}{if is_open { "▾" } else { "▸" }} {row.name()}", style: strong }
      :size => Run { text: size_text(tally.bytes) }
      :modified => Run { text: "" }
      :state => Run { text: tally.files.with_noun("file"), style: muted }
    }
    :file(number) => {
      file = records.files[number]
      content = file.versions[version_in(app.fates[number])].content
      match column {
        :path => Run { text: "{indent}  {row.name()}" }
        :size => Run { text: size_text(content.size) }
        :modified => Run { text: "{time.date(content.modified)}" }
        :state => Run { text: "recoverable", style: good }
      }
    }
  }
}

fn version_in(fate: recovery.Fate) -> Size {
  match fate {
    :absent => panic("an absent file has no row")
    :recoverable(source) => source.version
    :lost(version, _) => version
  }
}
