// What the screen and the printouts should say of a model. This shares no wording with the program.
import ../model { Edition, Model, Place, Record, Stored, Tape }

// A file that the chosen backup holds, and what a restore would read for it.
pub data Held { record: Record, edition: Edition, restored: Stored? }

pub fn Held.is_lost(self) -> Bool { @restored?.edition != @edition }

pub fn held_under(model: Model, path: Str, chosen: Int?) -> List<Held> {
  backup = chosen else return []
  Record.all.filter(record => record.path.starts_with(path)).filter_map(record => Held {
    record,
    edition: try model.history(record)[backup],
    restored: model.restored(record, backup),
  })
}

// Whatever the chain gives and a list doesn't count has to be named.
pub fn left_out_under(model: Model, path: Str, chosen: Int?) -> List<Record> {
  counted = held_under(model, path, chosen).map(file => file.record)
  model.given_by_chain(chosen else return [])
    .filter(record => record.path.starts_with(path) and not counted.has(record))
}

// Returns the sites that would make the file lost if they were marked as well.
fn needed_sites(model: Model, file: Held, backup: Int) -> List<Place> {
  if file.is_lost() { return [] }
  model.sites().filter(place => {
    model.without(place).readable(file.record, file.edition, backup) is none
  })
}

pub fn is_dependent(model: Model, file: Held, chosen: Int?) -> Bool {
  chosen is some(backup) and not needed_sites(model, file, backup).is_empty()
}

pub fn is_gone(model: Model, place: Place) -> Bool {
  model.tapes_at(place).all(tape => model.marked.has(tape))
}

pub fn marks_text(model: Model) -> Text {
  gone = model.sites().filter(place => is_gone(model, place))
  others = Tape.all.filter(tape => {
    model.marked.has(tape) and not gone.any(place => model.tapes_at(place).has(tape))
  })

  (gone.map(place => "all of {place}") + others.map(tape => "{tape}")).join(", ")
}

fn names(tapes: [Tape]) -> Text { tapes.map(tape => "{tape}").join(", ") }

pub fn sorted_tapes(copies: [Stored]) -> List<Tape> {
  Tape.all.filter(tape => copies.any(stored => stored.tapes.has(tape)))
}

pub fn folder_row(name: Str, files: [Held]) -> Text {
  lost = files.count(file => file.is_lost())
  state = if lost > 0 { "{lost} lost of {files.size}" } else { files.size.with_noun("file") }
  "▾ {name} {files.sum(file => file.edition * 100)} B {state}"
}

pub fn file_row(name: Str, file: Held) -> Text {
  state: Text = match file.restored {
    none => "lost"
    some(older) if file.is_lost() => "lost; 2026-03-0{older.edition} offered"
    some(_) => "recoverable"
  }

  "{name} {file.edition}00 B 2026-03-0{file.edition} {state}"
}

pub fn folder_details(model: Model, files: [Held], chosen: Int?) -> List<Text> {
  lost = files.filter(file => file.is_lost())
  older = lost.count(file => file.restored is not none)
  var lines: List<Text> = [
    "{files.size - lost.size} of {files.size.with_noun("file")} can be recovered.",
  ]
  if not lost.is_empty() {
    lines.push("{lost.size} lost, {older} with an older version.")
  }

  if model.places is not none {
    lines.push(match files.count(file => is_dependent(model, file, chosen)) {
      1 => "1 file depends on a site."
      count => "{count} files depend on a site."
    })
  }

  lines
}

pub fn file_details(model: Model, file: Held, backup: Int) -> List<Text> {
  if file.restored is some(stored) and not file.is_lost() {
    source = "2026-03-0{file.edition} 09:30 recoverable from {names(stored.tapes)}"
    if model.places is none { return [source] }
    needed = needed_sites(model, file, backup).map(place => "{place}")
    if needed.is_empty() { return [source, "Safe from the loss of any one site"] }
    return [source, "Depends on {needed.join(", ")}"]
  }

  usual = model.copies_of(file.record, file.edition, backup)[0]
  var missing = usual.tapes.filter(tape => model.marked.has(tape))
  missing.dedup()
  loss = "2026-03-0{file.edition} 09:30 lost without {names(missing)}"
  older = file.restored else return [loss, "No older version can be recovered."]
  [loss, "2026-03-0{older.edition} 09:30 older version, offered from {names(older.tapes)}"]
}

// Returns the lines of a file's list of versions, as it opens.
pub fn versions(model: Model, file: Held, chosen: Int) -> List<Text> {
  held = model.history(file.record)
  var lines: List<Text> = ["Modified Size Held since State"]
  for backup in reverse 0..held.size {
    before: Edition? = if backup > 0 { held[backup - 1] } else { none }
    if held[backup] == before { continue }
    since = "2026-03-{model.backups[backup].day()}"
    edition = held[backup] else {
      lines.push("deleted {since}")
      continue
    }

    state = if model.readable(file.record, edition, chosen) is none {
      "lost"
    } else {
      "recoverable"
    }

    remark = remark_on(held, backup, chosen, file)
    lines.push("2026-03-0{edition} 09:30 {edition}00 B {since} {state} {remark}")
  }

  copies = model.copies_of(file.record, file.edition, held.size)
  lines.push("{file.edition}00 bytes, checksum sum, {copies.size.with_noun("copy", "copies")}:")
  for stored in copies {
    tapes =
      stored.tapes.map(tape => "{tape}{if model.marked.has(tape) { " (unavailable)" } else { "" }}")
    lines.push("n{stored.backup}: {tapes.join(", ")}")
  }

  lines + ["escape back q quit"]
}

fn remark_on(held: [Edition?], backup: Int, chosen: Int, file: Held) -> Str {
  if backup > chosen { return "later" }
  since = held[backup..chosen + 1]
  if since.all(edition => edition == file.edition) { return "◂ on the chosen date" }
  if since.any(edition => edition is none) { return "before a deletion" }
  if file.is_lost() and file.restored?.edition == held[backup] { "older, offered" } else { "older" }
}

fn heading(title: Str, model: Model, folder: Str, day: Int, backup: Int) -> List<Text> {
  files = held_under(model, folder, backup)
  [
    "{title} /{folder} as of 2026-03-{day}",
    "Backup: n{backup}, taken {model.backups[backup].time()}",
    "Unavailable: {if model.marked.is_empty() { "none" } else { marks_text(model) }}",
    "Recoverable: {files.count(file => not file.is_lost())} of {files.size.with_noun("file")}",
  ]
}

// Puts a list or a report together, with the files that it leaves out.
fn assembled(top: [Text], parts: [Text], left_out: [Record]) -> List<Text> {
  if left_out.is_empty() { return top + parts }
  top
    + ["Left out, because listings disagree: {left_out.size.with_noun("file")}"]
    + parts
    + ["Left out ({left_out.size}):"]
    + left_out.map(record => "/{record.path}")
}

// Returns the tape's line, and then one for each piece of these files that's read from it.
fn tape_and_files(tape: Tape, files: [Held]) -> List<Text> {
  var lines: List<Text> = ["{tape}"]
  for file in files {
    stored = file.restored else continue
    label = if file.is_lost() { "2026-03-0{stored.edition} 09:30 older version of " } else { "" }
    (name, source) = ("{label}/{file.record.path}", "in backup n{stored.backup}")
    if stored.tapes == [tape] { lines.push("{name} {source}") }
    [first, second] = stored.tapes else continue
    if first == tape { lines.push("{name} (piece 1 of 2) {source}") }
    if second == tape { lines.push("{name} (piece 2 of 2) {source}") }
  }

  lines
}

fn tape_lines(model: Model, tapes: [Tape], files: [Held]) -> List<Text> {
  if model.places is none { return tapes.flat_map(tape => tape_and_files(tape, files)) }
  var lines = List<Text>()
  for place in model.sites() {
    here = model.tapes_at(place).filter(tape => tapes.has(tape))
    if not here.is_empty() { lines.push("{place} ({here.size}):") }
    lines += here.flat_map(tape => tape_and_files(tape, files))
  }

  lines
}

// Returns the lines of a folder's restore list, with no blanks or indents.
pub fn restore_list(
  model: Model,
  folder: Str,
  day: Int,
  backup: Int,
  with_files: Bool,
) -> List<Text> {
  files = held_under(model, folder, backup)
  listed = files.filter(_ => with_files)
  lost = files.filter(file => file.is_lost())
  needed = sorted_tapes(files.filter(file => not file.is_lost()).filter_map(file => file.restored))
  more = sorted_tapes(lost.filter_map(file => file.restored)).filter(tape => not needed.has(tape))
  top = heading("To restore", model, folder, day, backup)
  var lines: List<Text> = ["Volumes needed ({needed.size}):"]
  lines += tape_lines(model, needed, listed)
  if not more.is_empty() {
    lines.push("More volumes, for older versions ({more.size}):")
  }

  lines += tape_lines(model, more, listed)
  if not lost.is_empty() { lines.push("Lost files ({lost.size}):") }
  for file in lost {
    lines.push("/{file.record.path}")
    lines.extend(
      file_details(model, file, backup).first_items(if file.restored is none { 1 } else { 2 })
    )
  }

  assembled(top, lines, left_out_under(model, folder, backup))
}

// Returns the lines of a folder's site report, with no blanks or indents.
pub fn site_report(model: Model, folder: Str, day: Int, backup: Int) -> List<Text> {
  files = held_under(model, folder, backup)
  safe = files.count(file => not file.is_lost() and not is_dependent(model, file, backup))
  var top = heading("Sites for", model, folder, day, backup), lines = List<Text>()
  top.push("Safe from the loss of any one site: {safe} of {files.size.with_noun("file")}")
  for place in model.sites() {
    dependents = files.filter(file => needed_sites(model, file, backup).has(place))
    if not dependents.is_empty() { lines.push("Depending on {place} ({dependents.size}):") }
    for file in dependents {
      lines.push("/{file.record.path}")
      older = model.without(place).restored(file.record, backup) else continue
      lines.push(
        "2026-03-0{older.edition} 09:30 older version, would be offered from {names(older.tapes)}"
      )
    }
  }

  assembled(top, lines, left_out_under(model, folder, backup))
}
