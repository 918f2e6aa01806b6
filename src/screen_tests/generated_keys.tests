// Types generated keys into the browser, and compares what it draws and prints with model.tests.
import ../fixtures { catalog_of, with_register }
import ../keyboard { Browser, down, escape, home, left, right, squeezed }
import ../model { Edition, Model, Night, Place, Record, Stored, Tape }

type Step = toggle(Tape) | back | forward | type_date(Day) | clear_marks | only_lost
type SiteStep = toggle_site(Place) | only_dependent | other(Step)
type Day = Int where 10 <= it <= 20

// What the user has chosen, apart from the marks.
type Choice { day: Int, backup: Int?, only_lost: Bool = false, only_dependent: Bool = false }

// Every row that the tree can have, in order, with its name.
const nodes: List<(Text, Text)> = [
  ("", "/"),
  ("land/", "land/"),
  ("land/deeds/", "deeds/"),
  ("land/deeds/1.pdf", "1.pdf"),
  ("land/map.tif", "map.tif"),
  ("landings/", "landings/"),
  ("landings/log", "log"),
]

// This has room for the longest list, so that it needn't be scrolled.
const height = 48

// A file that the chosen backup holds, and what a restore would read for it.
type Held { record: Record, edition: Edition, restored: Stored? }

fn Held.is_lost(self) -> Bool { @restored?.edition != @edition }

fn held_under(model: Model, path: Str, chosen: Int?) -> List<Held> {
  backup = chosen else return []
  Record.all.filter(record => record.path.starts_with(path)).filter_map(record => Held {
    record,
    edition: try model.history(record)[backup],
    restored: model.restored(record, backup),
  })
}

// Whatever the chain gives and a list doesn't count has to be named.
fn left_out_under(model: Model, path: Str, chosen: Int?) -> List<Record> {
  counted = held_under(model, path, chosen).map(file => file.record)
  model.given_by_chain(chosen else return [])
    .filter(record => record.path.starts_with(path) and not counted.has(record))
}

// Returns the sites that would make the file lost if they were marked as well.
fn needed_sites(model: Model, file: Held, backup: Int) -> List<Place> {
  if file.is_lost() { return [] }
  model.sites().filter(place => {
    model.without(place).readable(file.record, file.edition, backup) is none
  })
}

fn is_dependent(model: Model, file: Held, chosen: Int?) -> Bool {
  chosen is some(backup) and not needed_sites(model, file, backup).is_empty()
}

fn is_kept(model: Model, file: Held, choice: Choice) -> Bool {
  kinds = [
    (choice.only_lost, file.is_lost()),
    (choice.only_dependent, is_dependent(model, file, choice.backup)),
  ]

  kinds.all(((is_on, _)) => not is_on) or kinds.has((true, true))
}

fn is_gone(model: Model, place: Place) -> Bool {
  model.tapes_at(place).all(tape => model.marked.has(tape))
}

fn marks_text(model: Model) -> Text {
  gone = model.sites().filter(place => is_gone(model, place))
  others = Tape.all.filter(tape => {
    model.marked.has(tape) and not gone.any(place => model.tapes_at(place).has(tape))
  })

  (gone.map(place => "all of {place}") + others.map(tape => "{tape}")).join(", ")
}

fn names(tapes: [Tape]) -> Text { tapes.map(tape => "{tape}").join(", ") }

fn sorted_tapes(copies: [Stored]) -> List<Tape> {
  Tape.all.filter(tape => copies.any(stored => stored.tapes.has(tape)))
}

fn folder_row(name: Str, files: [Held]) -> Text {
  lost = files.count(file => file.is_lost())
  state = if lost > 0 { "{lost} lost of {files.size}" } else { files.size.with_noun("file") }
  "▾ {name} {files.sum(file => file.edition * 100)} B {state}"
}

fn file_row(name: Str, file: Held) -> Text {
  state: Text = match file.restored {
    none => "lost"
    some(older) if file.is_lost() => "lost; 2026-03-0{older.edition} offered"
    some(_) => "recoverable"
  }

  "{name} {file.edition}00 B 2026-03-0{file.edition} {state}"
}

fn folder_details(model: Model, files: [Held], chosen: Int?) -> List<Text> {
  lost = files.filter(file => file.is_lost())
  older = lost.count(file => file.restored is not none)
  var lines: List<Text> = [
    "{files.size - lost.size} of {files.size.with_noun("file")} can be recovered.",
  ]
  if not lost.is_empty() {
    lines.push("{lost.size} lost, {older} with an older version.")
  }

  if model.places is not none {
    lines.push(match files.count(file => is_dependent(model, file, chosen)) {
      1 => "1 file depends on a site."
      count => "{count} files depend on a site."
    })
  }

  lines
}

fn file_details(model: Model, file: Held, backup: Int) -> List<Text> {
  if file.restored is some(stored) and not file.is_lost() {
    source = "2026-03-0{file.edition} 09:30 recoverable from {names(stored.tapes)}"
    if model.places is none { return [source] }
    needed = needed_sites(model, file, backup).map(place => "{place}")
    if needed.is_empty() { return [source, "Safe from the loss of any one site"] }
    return [source, "Depends on {needed.join(", ")}"]
  }

  usual = model.copies_of(file.record, file.edition, backup)[0]
  var missing = usual.tapes.filter(tape => model.marked.has(tape))
  missing.dedup()
  loss = "2026-03-0{file.edition} 09:30 lost without {names(missing)}"
  older = file.restored else return [loss, "No older version can be recovered."]
  [loss, "2026-03-0{older.edition} 09:30 older version, offered from {names(older.tapes)}"]
}

// Returns the lines of a file's list of versions, as it opens.
fn versions(model: Model, file: Held, chosen: Int) -> List<Text> {
  held = model.history(file.record)
  var lines: List<Text> = ["Modified Size Held since State"]
  for backup in reverse 0..held.size {
    before: Edition? = if backup > 0 { held[backup - 1] } else { none }
    if held[backup] == before { continue }
    since = "2026-03-{model.backups[backup].day()}"
    edition = held[backup] else {
      lines.push("deleted {since}")
      continue
    }

    state = if model.readable(file.record, edition, chosen) is none {
      "lost"
    } else {
      "recoverable"
    }

    remark = remark_on(held, backup, chosen, file)
    lines.push("2026-03-0{edition} 09:30 {edition}00 B {since} {state} {remark}")
  }

  copies = model.copies_of(file.record, file.edition, held.size)
  lines.push("{file.edition}00 bytes, checksum sum, {copies.size.with_noun("copy", "copies")}:")
  for stored in copies {
    tapes =
      stored.tapes.map(tape => "{tape}{if model.marked.has(tape) { " (unavailable)" } else { "" }}")
    lines.push("n{stored.backup}: {tapes.join(", ")}")
  }

  lines + ["escape back q quit"]
}

fn remark_on(held: [Edition?], backup: Int, chosen: Int, file: Held) -> Str {
  if backup > chosen { return "later" }
  since = held[backup..chosen + 1]
  if since.all(edition => edition == file.edition) { return "◂ on the chosen date" }
  if since.any(edition => edition is none) { return "before a deletion" }
  if file.is_lost() and file.restored?.edition == held[backup] { "older, offered" } else { "older" }
}

fn heading(title: Str, model: Model, folder: Str, day: Int, backup: Int) -> List<Text> {
  files = held_under(model, folder, backup)
  [
    "{title} /{folder} as of 2026-03-{day}",
    "Backup: n{backup}, taken {model.backups[backup].time()}",
    "Unavailable: {if model.marked.is_empty() { "none" } else { marks_text(model) }}",
    "Recoverable: {files.count(file => not file.is_lost())} of {files.size.with_noun("file")}",
  ]
}

// Puts a list or a report together, with the files that it leaves out.
fn assembled(top: [Text], parts: [Text], left_out: [Record]) -> List<Text> {
  if left_out.is_empty() { return top + parts }
  top
    + ["Left out, because listings disagree: {left_out.size.with_noun("file")}"]
    + parts
    + ["Left out ({left_out.size}):"]
    + left_out.map(record => "/{record.path}")
}

// Returns the tape's line, and then one for each piece of these files that's read from it.
fn tape_and_files(tape: Tape, files: [Held]) -> List<Text> {
  var lines: List<Text> = ["{tape}"]
  for file in files {
    stored = file.restored else continue
    label = if file.is_lost() { "2026-03-0{stored.edition} 09:30 older version of " } else { "" }
    (name, source) = ("{label}/{file.record.path}", "in backup n{stored.backup}")
    if stored.tapes == [tape] { lines.push("{name} {source}") }
    [first, second] = stored.tapes else continue
    if first == tape { lines.push("{name} (piece 1 of 2) {source}") }
    if second == tape { lines.push("{name} (piece 2 of 2) {source}") }
  }

  lines
}

fn tape_lines(model: Model, tapes: [Tape], files: [Held]) -> List<Text> {
  if model.places is none { return tapes.flat_map(tape => tape_and_files(tape, files)) }
  var lines = List<Text>()
  for place in model.sites() {
    here = model.tapes_at(place).filter(tape => tapes.has(tape))
    if not here.is_empty() { lines.push("{place} ({here.size}):") }
    lines += here.flat_map(tape => tape_and_files(tape, files))
  }

  lines
}

// Returns the lines of a folder's restore list, with no blanks or indents.
fn restore_list(model: Model, folder: Str, day: Int, backup: Int, with_files: Bool) -> List<Text> {
  files = held_under(model, folder, backup)
  listed = files.filter(_ => with_files)
  lost = files.filter(file => file.is_lost())
  needed = sorted_tapes(files.filter(file => not file.is_lost()).filter_map(file => file.restored))
  more = sorted_tapes(lost.filter_map(file => file.restored)).filter(tape => not needed.has(tape))
  top = heading("To restore", model, folder, day, backup)
  var lines: List<Text> = ["Volumes needed ({needed.size}):"]
  lines += tape_lines(model, needed, listed)
  if not more.is_empty() {
    lines.push("More volumes, for older versions ({more.size}):")
  }

  lines += tape_lines(model, more, listed)
  if not lost.is_empty() { lines.push("Lost files ({lost.size}):") }
  for file in lost {
    lines.push("/{file.record.path}")
    lines.extend(
      file_details(model, file, backup).first_items(if file.restored is none { 1 } else { 2 })
    )
  }

  assembled(top, lines, left_out_under(model, folder, backup))
}

// Returns the lines of a folder's site report, with no blanks or indents.
fn site_report(model: Model, folder: Str, day: Int, backup: Int) -> List<Text> {
  files = held_under(model, folder, backup)
  safe = files.count(file => not file.is_lost() and not is_dependent(model, file, backup))
  var top = heading("Sites for", model, folder, day, backup), lines = List<Text>()
  top.push("Safe from the loss of any one site: {safe} of {files.size.with_noun("file")}")
  for place in model.sites() {
    dependents = files.filter(file => needed_sites(model, file, backup).has(place))
    if not dependents.is_empty() { lines.push("Depending on {place} ({dependents.size}):") }
    for file in dependents {
      lines.push("/{file.record.path}")
      older = model.without(place).restored(file.record, backup) else continue
      lines.push(
        "2026-03-0{older.edition} 09:30 older version, would be offered from {names(older.tapes)}"
      )
    }
  }

  assembled(top, lines, left_out_under(model, folder, backup))
}

// Marks or unmarks a tape, if any listing names it, and returns the keys that do the same.
fn toggle(edit model: Model, tape: Tape) -> Text {
  row = sorted_tapes(model.copies).find(tape) else return ""
  if not model.marked.swap_remove(tape) { model.marked.add(tape) }
  for site_row, place in model.sites() {
    below = model.tapes_at(place).find(tape) else continue
    return "v{home}{down.repeat(site_row)}{right}{down.repeat(below + 1)} {left}v"
  }

  "v{home}{down.repeat(row)} v"
}

fn toggle_site(edit model: Model, place: Place) -> Text {
  row = model.sites().find(place) else return ""
  was_gone = is_gone(model, place)
  for tape in model.tapes_at(place) {
    if was_gone { model.marked.swap_remove(tape) } else { model.marked.add(tape) }
  }

  "v{home}{down.repeat(row)} v"
}

// Takes the step in the model, and returns its keys.
fn take_step(edit model: Model, edit choice: Choice, step: Step) -> Text {
  match step {
    :toggle(tape) => toggle(edit model, tape)
    :back | :forward => {
      next = (choice.backup else -1) + if step is :back { -1 } else { 1 }
      if model.backups.get(next) is some(backup) {
        (choice.day, choice.backup) = (backup.day(), next)
      }

      if step is :back { "[" } else { "]" }
    }
    :type_date(day) => {
      choice.day = day
      choice.backup = Size.of(model.backups.count(backup => backup.day() <= day) - 1)
      "d2026-03-{day}\r"
    }
    :clear_marks => {
      model.marked = Set()
      "vav"
    }
    :only_lost => {
      choice.only_lost = not choice.only_lost
      "l"
    }
  }
}

fn check_heading(lines: [Str], model: Model, choice: Choice) {
  expect lines[0].starts_with("Records as of 2026-03-{choice.day} ")
  if choice.backup is some(number) {
    backup = model.backups[number]
    kind = if backup.base is some(base) { "changes since n{base}" } else { "complete" }
    expect lines[1]
      == "Backup {number + 1} of {model.backups.size}, taken {backup.time()}: n{number}, {kind}"
  } else {
    expect lines[1].starts_with("No backup had been taken by then.")
  }

  marked = Tape.all.filter(tape => model.marked.has(tape))
  expect lines[2]
    == if marked.is_empty() {
      "All volumes are available."
    } else {
      "{marked.size.with_noun("volume")} unavailable: {marks_text(model)}"
    }

  match left_out_under(model, "", choice.backup).size {
    0 => expect lines[3].starts_with("╭")
    1 => expect lines[3] == "1 file is left out, because listings disagree."
    count => expect lines[3] == "{count} files are left out, because listings disagree."
  }
}

// Chooses the selected folder, whose list or report has to be both shown and kept for printing.
fn check_printing(edit browser: Browser, key: Str, title: Str, expected: [Text]) {
  _ = browser.press(key)
  expect browser.lines_in(title) == expected + ["escape back q print and quit"]
  _ = browser.press(escape)

  printed = browser.screen.printout().lines().filter(line => not line.is_empty()).map(squeezed)
  text = "{printed.join("\n")}\nTo restore"
  expect ["To restore", "Sites for"].any(next => text.contains("{expected.join("\n")}\n{next}"))
}

fn tree_title(choice: Choice) -> Text {
  if not choice.only_dependent {
    return if choice.only_lost { "Lost records" } else { "Records" }
  }

  `Records matching "/" that ` + if choice.only_lost { "are lost or depend" } else { "depend" }
}

// Selects each row in turn, and checks all that's shown of it.
fn check_screen(edit browser: Browser, model: Model, choice: Choice) {
  check_heading(browser.press(home).lines(), model, choice)
  var rows: List<Text> = ["Name Size Modified State"]
  for (path, name) in nodes {
    files = held_under(model, path, choice.backup)
    if not path.is_empty() and not files.any(file => is_kept(model, file, choice)) { continue }

    shown = browser.press(if path.is_empty() { "" } else { down })
    (first, end) = if model.places is none {
      (height - 4, height - 2)
    } else {
      (height - 6, height - 3)
    }

    details = shown.lines()[first..end].join("\n").trim_end().lines().map(line => copy line)
    if name.ends_with("/") {
      rows.push(folder_row(name, files))
      expect details == folder_details(model, files, choice.backup)
      if choice.backup is some(backup) {
        for (key, width) in [("f", 100), ("p", 80)] {
          browser.session.resize((width, height))  // f's longest line wraps in 80 columns.
          expected = restore_list(model, path, choice.day, backup, with_files: key == "f")
          check_printing(edit browser, key, "Restore list", expected)
        }

        if model.places is not none {
          check_printing(
            edit browser,
            "s",
            "Site report",
            site_report(model, path, choice.day, backup),
          )
        }
      }
    } else {
      backup = choice.backup else panic("only a backup holds a file")
      rows.push(file_row(name, files[0]))
      expect details == file_details(model, files[0], backup)
      _ = browser.press("\r")
      expect browser.lines_in("Versions of /{path}") == versions(model, files[0], backup)
      _ = browser.press(escape)
    }
  }

  expect browser.lines_in(tree_title(choice)) == rows
}

// Gives the model its backups and marks, and returns a browser that has the same.
fn start(edit model: Model, nights: [Night], marks: [Tape]) -> Browser {
  for night in nights { model.add(night) }

  // The program gets them out of order.
  var records = catalog_of([3, 6, 0, 5, 1, 4, 2].map(number => model.listing(number)))
  if model.register() is some(lines) { records = with_register(records, lines) }
  var browser = Browser(records, (80, height))
  _ = browser.press("//\r")  // This filter opens every folder.
  for tape in marks { _ = browser.press(toggle(edit model, tape)) }
  browser
}

test "the screen follows the listings, the date and the marks" (
  nights: [Night; 7],
  marks: [Tape; 2],
  steps: [Step; 5],
) {
  set_time_limit(120s)
  var model = Model {}
  var browser = start(edit model, nights, marks)
  var choice = Choice { day: model.backups[6].day(), backup: 6 }
  check_screen(edit browser, model, choice)
  for step in steps {
    _ = browser.press(take_step(edit model, edit choice, step))
    check_screen(edit browser, model, choice)
  }
}

test "with a register, it follows the sites too" (
  nights: [Night; 7],
  places: [Place; 5],
  mark: Tape,
  steps: [SiteStep; 5],
) {
  set_time_limit(120s)
  var model = Model { places }
  var browser = start(edit model, nights, [mark])
  var choice = Choice { day: model.backups[6].day(), backup: 6 }
  check_screen(edit browser, model, choice)
  for step in steps {
    _ = browser.press(match step {
      :toggle_site(place) => toggle_site(edit model, place)
      :only_dependent => {
        choice.only_dependent = not choice.only_dependent
        "r"
      }
      :other(usual) => take_step(edit model, edit choice, usual)
    })

    check_screen(edit browser, model, choice)
  }
}
