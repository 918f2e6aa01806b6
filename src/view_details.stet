// The details of the selected file or folder, below the tree.
part of view

import ./dependence
import ./tree { Tally }

fn details(app: App, records: Catalog) {
  row = app.selected_row()
  ui.column(height: :fixed(if records.sites is none { 3 } else { 4 }), padding: (1, 0), () => {
    is_fruitless =
      app.outline.filter.is_on() and app.rows.size == 1 and row.kind is :folder(_, true)
    if is_fruitless {
      ui.label("Nothing matches the filter.", style: strong)
    } else {
      name_label("", "/{row.path}", style: strong)
    }

    match row.kind {
      :folder(tally, _) => folder_details(tally, records.sites is not none)
      :file(number) => file_details(number, app, records)
    }
  })
}

fn folder_details(tally: Tally, has_sites: Bool) {
  recoverable = tally.files - tally.lost
  ui.label("{recoverable.with_commas()} of {tally.files.with_noun("file")} can be recovered.")
  if tally.lost > 0 {
    older = tally.with_older.with_commas()
    ui.label("{tally.lost.with_commas()} lost, {older} with an older version.", style: bad)
  }

  if has_sites {
    count = tally.dependent.with_noun("file depends", "files depend")
    ui.label("{count} on a site.", style: if tally.dependent > 0 { warning } else { muted })
  }
}

fn file_details(number: Size, app: App, records: Catalog) {
  file = records.files[number]
  fate = app.fates[number]
  version = file.versions[version_in(fate)]
  if fate is :recoverable(source) {
    modified = stamp.format(version.content.modified)
    volumes = records.volume_names(recovery.pieces_of(file, source))
    ui.label("{modified}  recoverable from {volumes}", style: good)
    if records.sites is not none {
      verdict =
        site_verdict(dependence.needed_sites(records, number, fate, app.unavailable), records)
      ui.text(verdict.text, style: verdict.style)
    }

    return
  }

  backup = app.backup else panic("a file is shown only at a backup")
  ui.label(wording.loss_text(version, backup, app.unavailable, records), style: bad)
  :lost(_, some(older)) = fate else return ui.label("No older version can be recovered.")
  ui.label(wording.offer_line(:actual, file, older, records).text(), style: warning)
}

fn site_verdict(needed: [Size], records: Catalog) -> Run {
  claim needed.is_empty() == result.text.starts_with("Safe")
  claim needed.is_empty() or result.text == "Depends on {records.site_names(needed)}"

  if needed.is_empty() {
    return Run { text: "Safe from the loss of any one site", style: good }
  }

  Run { text: "Depends on {records.site_names(needed)}", style: warning }
}
