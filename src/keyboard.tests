// Types into the view and reads its screen. A Session runs the view with no terminal.
import extra/term_ui as ui
import extra/tui
import ./app { App }
import ./catalog { Catalog }
import ./fixtures {
  catalog_of, deed_history, file_line, island, listing_on, sample, three_sites, with_register,
}
import ./view { Screen }

pub const up = "\x1b[A"
pub const down = "\x1b[B"
pub const right = "\x1b[C"
pub const left = "\x1b[D"
pub const home = "\x1b[H"
pub const end_key = "\x1b[F"
pub const escape = "\x1b"

// These select land/ in the fixtures' sample, and land/map.tif in their island.
pub const to_land = "{home}{down.repeat(4)}"
pub const to_map = "{down}{down}{right}{down}{down}"

pub data Browser { records: Catalog, screen: Screen, session: ui.Session }

pub fn Browser.new(take records: Catalog, size: (Int, Int) = (80, 24)) -> Browser {
  Browser { screen: Screen.new(App.new(records)), records, session: ui.Session.new(size) }
}

pub fn Browser.draw(edit self) -> tui.Frame {
  @session.render((edit provider) => with ui.View = edit provider {
    view.show(edit @screen, @records)
  })
}

// Types the keys, and returns the screen with each run of spaces made into one.
pub fn Browser.press(edit self, keys: Str) -> Text {
  @session.send_keys(keys, uses_alt: false)
  @draw().text().lines().map(squeezed).join("\n")
}

// Opens the panel, toggles each of these sites or volumes, and closes the panel again.
pub fn Browser.mark(edit self, names: [Str]) {
  if names.is_empty() { return }
  _ = @press("v")
  for name in names { _ = @toggle(name) }
  _ = @press("v")
}

// Presses Space on this site or volume in the open panel, and returns the screen.
pub fn Browser.toggle(edit self, name: Str) -> Text { @press(keys_in_panel(@records, name) + " ") }

// Returns the keys that go to this site or volume in the panel. They close each site that they
// pass.
fn keys_in_panel(records: Catalog, name: Str) -> Text {
  known = records.sites else {
    row = records.volumes.find(name) else panic("there's no volume {name}")
    return home + down.repeat(row)
  }

  var keys = Text(home)
  for site in known.all {
    if site.name == name { return keys }
    if site.volumes.find_where(volume => records.volume_name(volume) == name) is some(row) {
      return keys + right + down.repeat(row + 1)
    }

    keys.add(left + down)
  }

  panic("there's no site or volume {name}")
}

pub fn Browser.selected_path(self) -> Str { @screen.app.selected_row().path }

// Returns the lines in the panel or the dialog whose title begins so, apart from blanks and rules.
pub fn Browser.lines_in(edit self, title: Str) -> List<Text> {
  shown = @draw().text()
  (above, some(rest)) = shown.cut_text("╭ {title}") else panic("nothing has the title {title}")
  start = above[(above.find_last('\n') else -1) + 1..].char_count()
  width = rest.cut_text("╮").0.char_count() + title.char_count() + 1

  var inside = List<Text>()
  for line in rest.lines()[1..] {
    cells = line.char_list()
    if cells[start] == '╰' { break }
    var text = ""
    for cell in cells[start + 1..start + 1 + width] { text.push_char(cell) }
    if not text.is_blank() and not text.contains("─") { inside.push(squeezed(text)) }
  }

  inside
}

// Returns the rows between the tree and the help, with any blank ones.
pub fn Browser.rows_for_details(edit self) -> List<Text> {
  rows = @draw().text().lines().map(squeezed)
  border = rows.find_last_where(row => row.starts_with("╰")) else panic("the tree has no border")
  help = rows.find_last_where(row => row.starts_with("↑↓")) else panic("the help isn't shown")
  copy rows[border + 1..help]
}

// Returns the selected path, and then the lines that describe it.
pub fn Browser.details(edit self) -> List<Text> {
  var rows = @rows_for_details()
  while rows.last() == "" { rows.pop() }
  rows
}

pub fn squeezed(line: Str) -> Text { line.words().list().join(" ") }

// Returns the screen after these volumes of the fixtures' island are marked, and the keys typed.
pub fn screen_after(keys: Str, marked: [Str] = []) -> Text {
  var browser = Browser(island())
  browser.mark(marked)
  browser.press(keys)
}

// Selects the one file of `deed_history`, with these volumes marked.
pub fn deed_without(volumes: Str) -> Browser {
  var browser = Browser(deed_history())
  browser.mark(volumes.split(',').list())
  _ = browser.press(down)
  browser
}

// The file has two versions, on volumes with long names, and then is deleted.
pub fn browser_with_file(path: Str, size: (Int, Int) = (80, 24)) -> Browser {
  Browser(
    catalog_of([
      listing_on(2, none, [file_line(path, 1, "TALLINN-DATA-EMBASSY-0412")]),
      listing_on(4, 2, [file_line(path, 3, "TALLINN-DATA-EMBASSY-0413")]),
      listing_on(6, 4, ["deleted {path}"]),
    ]),
    size,
  )
}

// Browses the sample, at three sites. `more` has further lines for the register.
pub fn browser_with_sites(more: Str = "") -> Browser {
  Browser(with_register(sample(), "{three_sites}\n{more}"), (80, 40))
}
