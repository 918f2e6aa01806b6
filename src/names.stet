// Fits a name into one row of the screen. Records and volumes are numbered at the end of their
// names, so it's the middle that's cut.
import unicode
import extra/tui

// `lead` is what comes before the name in the row, such as an indent or a mark.
pub fn fits(lead: Str, name: Str, width: Size) -> Bool { tui.display_width(lead + name) <= width }

// Returns `lead` and then as much of `name` as fits. If `lead` alone fills the row, the result is
// too wide, and is left for its widget to cut.
pub fn fitted(lead: Str, name: Str, width: Size) -> Text {
  spaced = without_tabs(name, tui.display_width(lead))
  if fits(lead, name, width) { return lead + spaced }

  room = max(width - tui.display_width("{lead}…"), 0)
  "{lead}{beginning(spaced, room / 2)}…{ending(spaced, room.ceil_div(2))}"
}

const tab_width = 8

// A tab's width depends on where it's drawn, so it would change when what's before it is cut.
fn without_tabs(name: Str, first_column: Size) -> Text {
  var spaced = "", column: Int = first_column
  for position, part in name.split('\t').list() {
    blanks = if position == 0 { 0 } else { tab_width - column % tab_width }
    spaced.add(" ".repeat(blanks) + part)
    column += blanks + tui.display_width(part)
  }

  spaced
}

fn beginning(name: Str, room: Int) -> Str {
  var size = 0, used = 0
  for character in unicode.graphemes(name) {
    used += tui.display_width(character)
    if used > room { break }
    size += character.size
  }

  name[..size]
}

fn ending(name: Str, room: Int) -> Str {
  var start: Int = name.size, used = 0
  while start > 0 {
    previous = unicode.grapheme_start(name, start - 1)
    used += tui.display_width(name[previous..start])
    if used > room { break }
    start = previous
  }

  name[start..]
}
