// Types generated keys into the browser, and compares what it draws and prints with model.tests.
import ./fixtures { catalog_of }
import ./keyboard { Browser, down, escape, home, squeezed }
import ./model { Edition, Model, Night, Record, Stored, Tape }

type Step = toggle(Tape) | back | forward | type_date(Day) | clear_marks | only_lost
type Day = Int where 10 <= it <= 20

// What the user has chosen, apart from the marks.
type Choice { day: Int, backup: Int?, only_lost: Bool = false }

// Every row that the tree can have, in order, with its name.
const nodes: List<(Text, Text)> = [
  ("", "/"),
  ("land/", "land/"),
  ("land/deeds/", "deeds/"),
  ("land/deeds/1.pdf", "1.pdf"),
  ("land/map.tif", "map.tif"),
  ("landings/", "landings/"),
  ("landings/log", "log"),
]

const height = 40

// A file that the chosen backup holds, and what a restore would read for it.
type Held { record: Record, edition: Edition, restored: Stored? }

fn Held.is_lost(self) -> Bool { @restored?.edition != @edition }

fn held_under(model: Model, path: Str, chosen: Int?) -> List<Held> {
  backup = chosen else return []
  Record.all.filter(record => record.path.starts_with(path)).filter_map(record => Held {
    record,
    edition: try model.history(record)[backup],
    restored: model.restored(record, backup),
  })
}

fn names(tapes: [Tape]) -> Text { tapes.map(tape => "{tape}").join(", ") }

fn sorted_tapes(copies: [Stored]) -> List<Tape> {
  Tape.all.filter(tape => copies.any(stored => stored.tapes.has(tape)))
}

fn folder_row(name: Str, files: [Held]) -> Text {
  lost = files.count(file => file.is_lost())
  state = if lost > 0 { "{lost} lost of {files.size}" } else { files.size.with_noun("file") }
  "▾ {name} {files.sum(file => file.edition * 100)} B {state}"
}

fn file_row(name: Str, file: Held) -> Text {
  state: Text = match file.restored {
    none => "lost"
    some(older) if file.is_lost() => "lost; 2026-03-0{older.edition} offered"
    some(_) => "recoverable"
  }

  "{name} {file.edition}00 B 2026-03-0{file.edition} {state}"
}

fn folder_details(files: [Held]) -> List<Text> {
  lost = files.filter(file => file.is_lost())
  older = lost.count(file => file.restored is not none)
  [
    "{files.size - lost.size} of {files.size.with_noun("file")} can be recovered.",
    if lost.is_empty() { "" } else { "{lost.size} lost, {older} with an older version." },
  ]
}

fn file_details(model: Model, file: Held, backup: Int) -> List<Text> {
  if file.restored is some(stored) and not file.is_lost() {
    return ["2026-03-0{file.edition} 09:30 recoverable from {names(stored.tapes)}", ""]
  }

  usual = model.copies_of(file.record, file.edition, backup)[0]
  var missing = usual.tapes.filter(tape => model.marked.has(tape))
  missing.dedup()
  loss = "2026-03-0{file.edition} 09:30 lost without {names(missing)}"
  older = file.restored else return [loss, "No older version can be recovered."]
  [loss, "2026-03-0{older.edition} 09:30 older version, offered from {names(older.tapes)}"]
}

// Returns the lines of a file's list of versions, as it opens.
fn versions(model: Model, file: Held, chosen: Int) -> List<Text> {
  held = model.history(file.record)
  var lines: List<Text> = ["Modified Size Held since State"]
  for backup in reverse 0..held.size {
    before: Edition? = if backup > 0 { held[backup - 1] } else { none }
    if held[backup] == before { continue }
    since = "2026-03-{model.backups[backup].day()}"
    edition = held[backup] else {
      lines.push("deleted {since}")
      continue
    }

    state = if model.readable(file.record, edition, chosen) is none {
      "lost"
    } else {
      "recoverable"
    }

    remark = remark_on(held, backup, chosen, file)
    lines.push("2026-03-0{edition} 09:30 {edition}00 B {since} {state} {remark}")
  }

  copies = model.copies_of(file.record, file.edition, held.size)
  lines.push("{file.edition}00 bytes, checksum sum, {copies.size.with_noun("copy", "copies")}:")
  for stored in copies {
    tapes =
      stored.tapes.map(tape => "{tape}{if model.marked.has(tape) { " (unavailable)" } else { "" }}")
    lines.push("n{stored.backup}: {tapes.join(", ")}")
  }

  lines + ["escape back q quit"]
}

fn remark_on(held: [Edition?], backup: Int, chosen: Int, file: Held) -> Str {
  if backup > chosen { return "later" }
  since = held[backup..chosen + 1]
  if since.all(edition => edition == file.edition) { return "◂ on the chosen date" }
  if since.any(edition => edition is none) { return "before a deletion" }
  if file.is_lost() and file.restored?.edition == held[backup] { "older, offered" } else { "older" }
}

// Returns the lines of a folder's restore list, with no blanks or indents.
fn restore_list(model: Model, folder: Str, day: Int, backup: Int) -> List<Text> {
  files = held_under(model, folder, backup)
  lost = files.filter(file => file.is_lost())
  needed = sorted_tapes(files.filter(file => not file.is_lost()).filter_map(file => file.restored))
  more = sorted_tapes(lost.filter_map(file => file.restored)).filter(tape => not needed.has(tape))
  marked = Tape.all.filter(tape => model.marked.has(tape))
  var lines: List<Text> = [
    "To restore /{folder} as of 2026-03-{day}",
    "Backup: n{backup}, taken {model.backups[backup].time()}",
    "Unavailable: {if marked.is_empty() { "none" } else { names(marked) }}",
    "Recoverable: {files.size - lost.size} of {files.size.with_noun("file")}",
    "Volumes needed ({needed.size}):",
  ]

  lines += needed.map(tape => "{tape}")
  if not more.is_empty() {
    lines.push("More volumes, for older versions ({more.size}):")
  }

  lines += more.map(tape => "{tape}")
  if not lost.is_empty() { lines.push("Lost files ({lost.size}):") }
  for file in lost {
    lines.push("/{file.record.path}")
    lines.extend(
      file_details(model, file, backup).first_items(if file.restored is none { 1 } else { 2 })
    )
  }

  lines
}

// Marks or unmarks a tape, if any listing names it, and returns the keys that do the same.
fn toggle(edit model: Model, tape: Tape) -> Text {
  row = sorted_tapes(model.copies).find(tape) else return ""
  if not model.marked.swap_remove(tape) { model.marked.add(tape) }
  "v{home}{down.repeat(row)} v"
}

// Takes the step in the model, and returns its keys.
fn take_step(edit model: Model, edit choice: Choice, step: Step) -> Text {
  match step {
    :toggle(tape) => toggle(edit model, tape)
    :back | :forward => {
      next = (choice.backup else -1) + if step is :back { -1 } else { 1 }
      if model.backups.get(next) is some(backup) {
        (choice.day, choice.backup) = (backup.day(), next)
      }

      if step is :back { "[" } else { "]" }
    }
    :type_date(day) => {
      choice.day = day
      choice.backup = Size.of(model.backups.count(backup => backup.day() <= day) - 1)
      "d2026-03-{day}\r"
    }
    :clear_marks => {
      model.marked = Set()
      "vav"
    }
    :only_lost => {
      choice.only_lost = not choice.only_lost
      "l"
    }
  }
}

fn check_heading(lines: [Str], model: Model, choice: Choice) {
  expect lines[0].starts_with("Records as of 2026-03-{choice.day} ")
  if choice.backup is some(number) {
    backup = model.backups[number]
    kind = if backup.base is some(base) { "changes since n{base}" } else { "complete" }
    expect lines[1]
      == "Backup {number + 1} of {model.backups.size}, taken {backup.time()}: n{number}, {kind}"
  } else {
    expect lines[1].starts_with("No backup had been taken by then.")
  }

  marked = Tape.all.filter(tape => model.marked.has(tape))
  expect lines[2]
    == if marked.is_empty() {
      "All volumes are available."
    } else {
      "{marked.size.with_noun("volume")} unavailable: {names(marked)}"
    }
}

// Chooses the selected folder, whose list has to be both shown and kept for printing.
fn check_printing(edit browser: Browser, expected: [Text]) {
  _ = browser.press("p")
  expect browser.lines_in("Restore list") == expected + ["escape back q print and quit"]
  _ = browser.press(escape)

  printed = browser.screen.printout().lines().filter(line => not line.is_empty()).map(squeezed)
  expect "{printed.join("\n")}\nTo restore".contains("{expected.join("\n")}\nTo restore")
}

// Selects each row in turn, and checks all that's shown of it.
fn check_screen(edit browser: Browser, model: Model, choice: Choice) {
  check_heading(browser.press(home).lines(), model, choice)
  var rows: List<Text> = ["Name Size Modified State"]
  for (path, name) in nodes {
    files = held_under(model, path, choice.backup)
    if not path.is_empty() and not files.any(file => file.is_lost() or not choice.only_lost) {
      continue
    }

    shown = browser.press(if path.is_empty() { "" } else { down })
    details = shown.lines()[height - 4..height - 2].map(line => copy line)
    if name.ends_with("/") {
      rows.push(folder_row(name, files))
      expect details == folder_details(files)
      if choice.backup is some(backup) {
        check_printing(edit browser, restore_list(model, path, choice.day, backup))
      }
    } else {
      backup = choice.backup else panic("only a backup holds a file")
      rows.push(file_row(name, files[0]))
      expect details == file_details(model, files[0], backup)
      _ = browser.press("\r")
      expect browser.lines_in("Versions of /{path}") == versions(model, files[0], backup)
      _ = browser.press(escape)
    }
  }

  expect browser.lines_in(if choice.only_lost { "Lost records" } else { "Records" }) == rows
}

test "the screen follows the listings, the date and the marks" (
  nights: [Night; 7],
  marks: [Tape; 2],
  steps: [Step; 5],
) {
  set_time_limit(120s)
  var model = Model {}
  for night in nights { model.add(night) }

  // The program gets them out of order.
  listings = [3, 6, 0, 5, 1, 4, 2].map(number => model.listing(number))
  var browser = Browser(catalog_of(listings), (80, height))
  var choice = Choice { day: model.backups[6].day(), backup: 6 }
  _ = browser.press("//\r")  // This filter opens every folder.
  for tape in marks { _ = browser.press(toggle(edit model, tape)) }

  check_screen(edit browser, model, choice)
  for step in steps {
    _ = browser.press(take_step(edit model, edit choice, step))
    check_screen(edit browser, model, choice)
  }
}
