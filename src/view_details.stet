// The details of the selected file or folder, below the tree.
part of view

import ./dependence
import ./tree { Tally }

fn details(app: App, records: Catalog) {
  row = app.selected_row()
  ui.column(height: :fixed(details_height(records)), padding: (1, 0), () => {
    is_fruitless =
      app.outline.filter.is_on() and app.rows.size == 1 and row.kind is :folder(_, true)
    if is_fruitless {
      ui.label("Nothing matches the filter.", style: strong)
    } else {
      name_label("", "/{row.path}", style: strong)
    }

    match row.kind {
      :folder(tally, _) => for line in folder_lines(tally, records) {
        ui.label(line.text, style: line.style)
      }
      :file(number) => file_details(number, app, records)
    }
  })
}

// The details keep one height, so that the tree doesn't move with the selection. That's a row for
// the path, and room for the longest description, which is of a folder that has lost files.
fn details_height(records: Catalog) -> Size {
  1 + folder_lines(Tally { files: 1, lost: 1 }, records).size
}

fn folder_lines(tally: Tally, records: Catalog) -> List<Run> {
  recoverable = (tally.files - tally.lost).with_commas()
  var lines: List<Run> = [
    Run { text: "{recoverable} of {tally.files.with_noun("file")} can be recovered." },
  ]
  if tally.lost > 0 {
    (lost, older) = (tally.lost.with_commas(), tally.with_older.with_commas())
    lines.push(Run { text: "{lost} lost, {older} with an older version.", style: bad })
  }

  if records.has_register() {
    count = tally.dependent.with_noun("file depends", "files depend")
    style = if tally.dependent > 0 { warning } else { muted }
    lines.push(Run { text: "{count} on a site.", style })
  }

  lines
}

fn file_details(number: Size, app: App, records: Catalog) {
  file = records.files[number]
  fate = app.fates[number]
  version = file.versions[version_in(fate)]
  if fate is :recoverable(source) {
    modified = stamp.format(version.content.modified)
    volumes = records.volume_names(recovery.pieces_of(file, source))
    ui.label("{modified}  recoverable from {volumes}", style: good)
    if records.has_register() {
      verdict =
        site_verdict(dependence.needed_sites(records, number, fate, app.unavailable), records)
      ui.text(verdict.text, style: verdict.style)
    }

    return
  }

  backup = app.backup else panic("a file is shown only at a backup")
  ui.label(wording.loss_text(version, backup, app.unavailable, records), style: bad)
  :lost(_, some(older)) = fate else return ui.label("No older version can be recovered.")
  ui.label(wording.offer_line(:actual, file, older, records).text(), style: warning)
}

fn site_verdict(needed: [Size], records: Catalog) -> Run {
  claim needed.is_empty() == result.text.starts_with("Safe")
  claim needed.is_empty() or result.text == "Depends on {records.site_names(needed)}"

  if needed.is_empty() {
    return Run { text: "Safe from the loss of any one site", style: good }
  }

  Run { text: "Depends on {records.site_names(needed)}", style: warning }
}
