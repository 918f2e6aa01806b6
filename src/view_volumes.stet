// The panel in which the user marks volumes as unavailable. It stands beside the records, so that
// what's lost shows at once.
part of view

// Without a register, the volumes have no site above them.
type PanelRow = site(Size) | volume(Volume, site: Size?)

fn volume_panel(edit screen: Screen, records: Catalog) {
  ui.panel("Volumes", width: :percent(30), () => {
    ui.autofocus("volumes")
    rows = panel_rows(records, screen.open_sites)
    screen.volume_row = ui.list("volumes", rows.size, screen.volume_row, row => {
      panel_label(rows[row], screen, records)
    })

    if rows.get(screen.volume_row) is some(selected) {
      if ui.is_pressed(:char(' ')) {
        match selected {
          :site(site) => screen.app.toggle_site(records, records.site(site))
          :volume(volume, _) => screen.app.toggle_volume(records, volume)
        }
      }

      if selected is :site(site) | :volume(_, some(site)) {
        if ui.is_pressed(:right) { screen.open_sites.add(site) }
        if ui.is_pressed(:left) {
          screen.open_sites.swap_remove(site)
          screen.volume_row = rows.find(:site(site)) else panic("every site has a row")
        }
      }
    }

    if ui.is_pressed(:char('a')) { screen.app.set_unavailable(records, Set()) }

    if ui.is_pressed(:escape) { screen.shows_volumes = false }
  })
}

fn panel_rows(records: Catalog, open_sites: Set<Size>) -> List<PanelRow> {
  known = records.sites else return List.filled_by(
    records.volumes.size,
    number => PanelRow.volume(Volume(number), none),
  )

  var rows = List<PanelRow>()
  for position, site in known.all {
    rows.push(:site(position))
    if not open_sites.has(position) { continue }
    for volume in site.volumes { rows.push(:volume(volume, position)) }
  }

  rows
}

fn panel_label(row: PanelRow, screen: Screen, records: Catalog) {
  match row {
    :site(position) => {
      site = records.site(position)
      arrow = if screen.open_sites.has(position) { "▾" } else { "▸" }
      marked = site.volumes.count(volume => screen.app.unavailable.has(volume))
      mark_label("{arrow} ", site.name, marked, site.volumes.size)
    }
    :volume(volume, site) => {
      marked = if screen.app.unavailable.has(volume) { 1 } else { 0 }
      mark_label(if site is none { "" } else { "    " }, records.volume_name(volume), marked, 1)
    }
  }
}

// Draws a row that stands for `total` volumes, of which `marked` are unavailable.
fn mark_label(indent: Str, name: Str, marked: Int, total: Int) {
  if marked == total {
    name_label("{indent}[✗] ", name, style: bad)
  } else if marked > 0 {
    name_label("{indent}[-] ", name, style: warning)
  } else {
    name_label("{indent}[ ] ", name)
  }
}
