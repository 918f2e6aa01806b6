// How the screen shows a name that's wider than its room.
import ../fixtures {
  catalog_of, conveyance, file_line, first_version, judgment, listing_on, numbered_listing, weekday,
  with_register,
}
import ../keyboard { Browser, browser_with_file, down, escape, right, up }

fn registries() -> Browser { Browser(catalog_of([numbered_listing()])) }

const open_births = "{down}{right}{down}{right}"

test "a row keeps both ends of a name that doesn't fit, and all of one that just does" {
  var browser = registries()
  _ = browser.press(open_births)
  expect browser.lines_in("Records")[4..8].join("\n") == """
    birth-certi…6-000412.pdf 100 B 2026-02-01 recoverable
    birth-certi…6-000413.pdf 100 B 2026-02-01 recoverable
    birth-register-2026a.csv 100 B 2026-02-01 recoverable
    birth-regis…r-2026ab.csv 100 B 2026-02-01 recoverable
    """
}

test "volumes that differ at the end can be told apart, and so can the files that they hold" {
  var browser = registries()
  _ = browser.press(open_births + "v")
  expect browser.lines_in("Volumes")
    == ["[ ] T-1", "[ ] TALLINN-…SSY-0412", "[ ] TALLINN-…SSY-0413"]

  shown = browser.toggle("TALLINN-DATA-EMBASSY-0413")
  expect shown.contains("[✗] TALLINN-…SSY-0413")
  expect shown.contains("0412.pdf recoverable") and shown.contains("0413.pdf lost")
}

test "a site's name has its middle cut, as a volume's does" {
  records = catalog_of([numbered_listing()])
  lines = "site T-1 Tallinn embassy\nsite * Tallinn data embassy, room 12"
  var browser = Browser(with_register(records, lines))
  _ = browser.press("v{down}{right}")
  expect browser.lines_in("Volumes").join(", ")
    == "▸ [ ] Tallinn embassy, ▾ [ ] Tallinn…room 12, [ ] TALLIN…Y-0412, [ ] TALLIN…Y-0413"
}

test "a long path keeps its file's name in the details and the title, and is whole above the copies" {
  var browser = registries()
  _ = browser.press("/judgment 0\r{down.repeat(7)}")
  expect browser.details()[0]
    == "/courts/high court/judgments/2026/civi… from the lands court/judgment 0413.pdf"
  expect browser.press("\r")
    .contains("╭ Versions of /courts/high court/judgments/… lands court/judgment 0413.pdf ╮")
  expect browser.lines_in("Versions")[2..6].join("\n") == """
    /courts/high court/judgments/2026/civil division/appeals from the lands
    court/judgment 0413.pdf
    100 bytes, checksum sum, 1 copy:
    full: T-1
    """
}

test "a path that would fit the title but for its first words is whole above the copies" {
  monday = weekday("mon", none, [first_version(conveyance, "A")])
  var browser = Browser(catalog_of([monday]))
  expect browser.press("//\r{keyboard.end_key}\r")
    .contains("╭ Versions of /land/deeds/northern district…yances/registered/no-00412.pdf ╮")
  expect browser.lines_in("Versions")[2..4] == ["/{conveyance}", "5 bytes, checksum c1, 1 copy:"]
}

test "a path that's whole in the title isn't repeated" {
  var browser = registries()
  _ = browser.press(open_births + down + "\r")
  lines = browser.lines_in("Versions of /civil/births/birth-certificate-2026-000412.pdf ─")
  expect lines[2] == "100 bytes, checksum sum, 1 copy:"
}

test "a filter finds the part of a name that's cut" {
  var browser = registries()
  _ = browser.press("/ficate-202\r")
  expect browser.screen.app.rows.map(row => row.path) == [
    "",
    "civil/",
    "civil/births/",
    "civil/births/birth-certificate-2026-000412.pdf",
    "civil/births/birth-certificate-2026-000413.pdf",
  ]
}

// A character as a reader sees it: how it's listed, how it's drawn, and the columns that it takes.
table Glyph | listed: Str       | drawn: Str        | columns: Int {
  letter    | "x"               | "x"               | 1
  digit     | "4"               | "4"               | 1
  composed  | "õ"               | "õ"               | 1
  accented  | "e\u{323}\u{302}" | "e\u{323}\u{302}" | 1
  wide      | "島"              | "島"              | 2
  flag      | "🇹🇻"              | "🇹🇻"              | 2
  joined    | "👩\u{200d}💻"    | "👩\u{200d}💻"    | 2
  control   | "\x01"            | "?"               | 1
  slash     | "/"               | "/"               | 1
}

fn listed(glyphs: [Glyph]) -> Text { glyphs.map(glyph => glyph.listed).join("") }
fn drawn(glyphs: [Glyph]) -> Text { glyphs.map(glyph => glyph.drawn).join("") }
fn columns(glyphs: [Glyph]) -> Int { glyphs.sum(glyph => glyph.columns) }

// What the rule in NOTES.md puts in this much room, with blanks to fill it.
fn filling(name: [Glyph], room: Int) -> Text {
  if columns(name) <= room { return drawn(name) + " ".repeat(room - columns(name)) }
  end_room = (room - 1).ceil_div(2)
  var beginning = name, end = name
  while columns(beginning) > room - 1 - end_room { beginning = beginning[..beginning.size - 1] }
  while columns(end) > end_room { end = end[1..] }
  "{drawn(beginning)}…{drawn(end)}" + " ".repeat(room - 1 - columns(beginning) - columns(end))
}

// Returns all that's between the list of versions and the copies, as one line.
fn above_copies(screen: Str) -> Text {
  inside = screen.lines().map(line => {
    widest = line.split_text("│").max_by(part => part.size) else panic("a line has a part")
    Text(widest.trim())
  })

  copies = inside.find_where(line => line.starts_with("100 bytes")) else panic("no copies")
  rule = inside[..copies].find_last_where(line => line.starts_with("──")) else panic("no rule")
  inside[rule + 1..copies].join("")
}

type NameLetter = Glyph where it is not :slash
type NameSize = Int where 1 <= it <= 50
type Depth = Int where 0 <= it <= 3

// These are the widths at which the deepest name has a column.
type ScreenWidth = Int where 41 <= it <= 130

test "each place shows a name whole if it fits, and else as much of both ends as it has room for" (
  letters: [NameLetter; 50],
  size: NameSize,
  depth: Depth,
  width: ScreenWidth,
) {
  name: List<Glyph> = letters[..size].map(letter => letter)
  folder = name + [:slash]
  var path: List<Glyph> = [:slash]
  for _ in 0..depth { path += [:letter, :slash] }
  path += folder + name

  // The file, its folder and its volume all have the same name.
  records = catalog_of([listing_on(1, none, [file_line(listed(path[1..]), 1, listed(name))])])
  var browser = Browser(records, (width, 60))
  _ = browser.press("//\r{down.repeat(depth + 2)}")
  rows = browser.draw().text().lines().map(line => copy line)
  (other_columns, next_cell) = if width >= 68 { (48, "    100 B") } else { (28, " ") }
  room = width - other_columns - 2 * (depth + 2)
  indent = "  ".repeat(depth + 1)
  expect rows[depth + 6].starts_with("│{indent}▾ {filling(folder, room)}{next_cell}")
  expect rows[depth + 7].starts_with("│{indent}    {filling(name, room - 2)}{next_cell}")
  expect rows[55] == " {filling(path, width - 2).trim_end()}"

  _ = browser.press("\r")
  versions = browser.draw().text()
  title_room = width * 96 / 100 - "╭ Versions of  ╮".char_count()
  expect versions.contains("╭ Versions of {filling(path, title_room).trim_end()} ")
  expect above_copies(versions) == if columns(path) > title_room { drawn(path) } else { "" }

  _ = browser.press("{escape}v")
  volume = filling(name, width * 30 / 100 - "│[ ]  │".char_count())
  expect browser.draw().text().contains("│[ ] {volume} │")
  _ = browser.press(" ")
  expect browser.draw().text().contains("│[✗] {volume} │")
}

test "a tab in a name takes the room that it would in the whole name" {
  (name, shown) = each(
    ("map\tof\tthe\t00000413", "map of      the     00000413"),
    ("map\tof\tthe\t000000413", "map of      t…     000000413"),
  )
  var browser = browser_with_file(name)
  _ = browser.press("[")
  expect browser.draw().text().contains("│    {shown}    300 B")
}

test "a list that scrolls leaves its names the same room" {
  var browser = Browser(catalog_of([
    listing_on(1, none, List.filled_by(40, number => {
      file_line(
        "birth-certificate-2026-{number.zero_pad(6)}.pdf",
        1,
        "TALLINN-DATA-EMBASSY-04{number + 10}",
      )
    })),
  ]))

  expect browser.press("\x1b[F").contains("birth-certifi…026-000039.pdf 100 B")
  expect browser.press("v\x1b[F").contains("[ ] TALLINN-…SSY-0449┃")
}

test "the states stay under their heading, however little room the names have" {
  var browser = browser_with_file(judgment, (each(12..68), 24))
  _ = browser.press("[//\r")
  lines = browser.draw().text().lines().map(line => copy line)
  heading = lines[4].cut_text("State").0.char_count()
  expect lines[5].cut_text("1 file").0.char_count() == heading
  expect lines[12].cut_text("recov").0.char_count() == heading
}

test "the whole path is shown with each version, and with a deletion" {
  var browser = browser_with_file(judgment)
  (keys, below) = each((down, "100 bytes"), (up, "Gone as of d6."))
  _ = browser.press("[//\r{down.repeat(7)}\r{keys}")
  lines = browser.lines_in("Versions")
  expect "{lines[4]} {lines[5]}" == "/{judgment}" and lines[6].starts_with(below)
}

test "a path too long for the dialog scrolls with the copies, and leaves the versions in view" {
  var browser = browser_with_file("deed-".repeat(400) + "0413")
  expect browser.press("[{down}\r").contains("2026-03-01 09:30 100 B 2026-03-02 recoverable older")
  shown = browser.press("\t\x1b[F")
  expect shown.contains("deed-0413 │") and shown.contains("d4: TALLINN-DATA-EMBASSY-0413")
}
