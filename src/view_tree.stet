// The table of folders and files.
part of view

import ./catalog { File }
import ./tree { Row, Tally }

table Column | title: Str | width: ui.Length | align: ui.Align {
  path       | "Name"     | :fill            | :left
  size       | "Size"     | :fixed(8)        | :right
  modified   | "Modified" | :fixed(10)       | :left
  state      | "State"    | :fixed(24)       | :left
}

// A narrower table has room for only the names and their states.
const full_table_width = 66

fn tree_panel(edit screen: Screen, records: Catalog) {
  edit app = screen.app
  ui.panel(filter_title(app.outline.filter), width: :fill, () => ui.with_size((width, _) => {
    columns: List<Column> = if width >= full_table_width {
      copy Column.all
    } else {
      [:path, :state]
    }

    headings = columns.map(column => {
      ui.TableColumn { title: column.title, width: column.width, align: column.align }
    })

    name_width = name_column_width(columns, width)
    selected = ui.table_list("records", headings, app.rows.size, app.selected, (row, column) => {
      cell = tree_cell(app.rows[row], columns[column], name_width, app, records)
      ui.label(cell.text, style: cell.style, align: columns[column].align)
    })

    if selected != app.selected { app.select(selected) }

    if ui.is_pressed(:right) { app.set_open(records, true) }
    if ui.is_pressed(:left) { app.go_up(records) }
    if ui.is_pressed(:enter) {
      match app.selected_row().kind {
        :folder(_, is_open) => app.set_open(records, not is_open)
        :file(number) => screen.dialog = :history(History.new(number, app, records))
      }
    }
  }))
}

// The names get what the other columns leave. A blank follows each column, and the last is for the
// scroll bar. A cell can't measure itself instead, since a narrow table would then give it no room.
fn name_column_width(columns: [Column], table_width: Size) -> Size {
  taken = columns.sum(column => if column.width is :fixed(width) { width + 1 } else { 1 })
  max(table_width - taken, 0)
}

fn tree_cell(row: Row, column: Column, name_width: Size, app: App, records: Catalog) -> Run {
  indent = "  ".repeat(row.depth)
  match row.kind {
    :folder(tally, is_open) => match column {
      :path => {
        lead = "{indent}{if is_open { "▾" } else { "▸" }} "
        Run { text: names.fitted(lead, row.name(), name_width), style: strong }
      }
      :size => Run { text: size_text(tally.bytes) }
      :modified => Run { text: "" }
      :state => folder_state(tally)
    }
    :file(number) => {
      file = records.files[number]
      content = file.versions[version_in(app.fates[number])].content
      match column {
        :path => Run { text: names.fitted("{indent}  ", row.name(), name_width) }
        :size => Run { text: size_text(content.size) }
        :modified => Run { text: "{time.date(content.modified)}" }
        :state => file_state(file, app.fates[number])
      }
    }
  }
}

fn folder_state(tally: Tally) -> Run {
  if tally.lost == 0 {
    return Run { text: tally.files.with_noun("file"), style: muted }
  }

  Run { text: "{tally.lost.with_commas()} lost of {tally.files.with_commas()}", style: bad }
}

// An older version's date comes before the word that offers it, so that a narrow screen can't cut
// off the date and leave the offer.
fn file_state(file: File, fate: Fate) -> Run {
  claim (result.text == "recoverable") == (fate is :recoverable(_))
  claim if fate is :lost(_, none) { result.text == "lost" }
  claim if fate is :lost(_, some(older)) {
    result.text == "lost; {time.date(file.versions[older.version].content.modified)} offered"
  }

  match fate {
    :absent => panic("an absent file has no row")
    :recoverable(_) => Run { text: "recoverable", style: good }
    :lost(_, none) => Run { text: "lost", style: bad }
    :lost(_, some(older)) => {
      date = time.date(file.versions[older.version].content.modified)
      Run { text: "lost; {date} offered", style: warning }
    }
  }
}

fn version_in(fate: Fate) -> Size {
  match fate {
    :absent => panic("an absent file has no row")
    :recoverable(source) => source.version
    :lost(version, _) => version
  }
}
