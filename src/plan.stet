// Works out which volumes are needed to restore a folder, and words that as a list to print.
import time { Date }
import ./catalog { Catalog, File, Volume }
import ./left_out
import ./pick_list { Pick, Picks, picks_for }
import ./recovery { Fate, Source, fate_of, pieces_of }
import ./report_line { Line, part_heading }
import ./stamp

pub data Plan {
  // How many files can be restored as they stood, and the volumes that they're on.
  recoverable: Int = 0,
  volumes: Set<Volume> = Set(),
  // The positions of the other files, and the volumes of the older versions offered for them.
  lost: List<Size> = [],
  older_volumes: Set<Volume> = Set(),
}

spec fn can_restore(file: File, version: Size, volumes: Set<Volume>) -> Bool {
  any stored in file.versions[version].copies {
    every volume in stored.pieces { volumes.has(volume) }
  }
}

spec fn is_within(file: File, source: Source, volumes: Set<Volume>) -> Bool {
  file.versions.get(source.version) is some(version)
    and version.copies.get(source.stored) is some(stored)
    and every volume in stored.pieces { volumes.has(volume) }
}

spec fn has_volumes_for(plan: Plan, file: File, fate: Fate) -> Bool {
  match fate {
    :recoverable(source) => is_within(file, source, plan.volumes)
    :lost(_, some(older)) => is_within(file, older, plan.older_volumes)
    :absent | :lost(_, none) => true
  }
}

spec fn is_held(file: File, folder: Str, backup: Size) -> Bool {
  file.path.starts_with(folder) and file.timeline.version_at(backup) is not none
}

// `folder` is empty or ends in a slash.
pub fn plan_for(files: [File], folder: Str, backup: Size, unavailable: Set<Volume>) -> Plan {
  // Someone who fetches just these volumes gets back every file that isn't named as lost.
  claim every number, file in files {
    if file.path.starts_with(folder) and file.timeline.version_at(backup) is some(version) {
      can_restore(file, version, result.volumes) or result.lost.has(number)
    }
  }

  // Nobody is sent for an unavailable volume, or told that a file is lost when it isn't.
  claim every volume in result.volumes { not unavailable.has(volume) }
  claim every volume in result.older_volumes { not unavailable.has(volume) }
  claim every number in result.lost {
    files[number].path.starts_with(folder)
      and fate_of(files[number], backup, unavailable) is :lost(_, _)
  }

  // The volumes for older versions have a whole copy of each one that's offered.
  claim every number in result.lost {
    if fate_of(files[number], backup, unavailable) is :lost(_, some(older)) {
      can_restore(files[number], older.version, result.older_volumes)
    }
  }

  // The volumes are those of the very copies that are restored or offered.
  claim every file in files {
    if file.path.starts_with(folder) {
      has_volumes_for(result, file, fate_of(file, backup, unavailable))
    }
  }

  // Nobody is sent for a volume that the folder has no use for.
  claim every volume in result.volumes {
    any file in files {
      file.path.starts_with(folder)
        and fate_of(file, backup, unavailable) is :recoverable(source)
        and pieces_of(file, source).has(volume)
    }
  }

  claim every volume in result.older_volumes {
    any number in result.lost {
      fate_of(files[number], backup, unavailable) is :lost(_, some(older))
        and pieces_of(files[number], older).has(volume)
    }
  }

  // Each of the folder's files is counted once, as recoverable or as lost.
  claim result.recoverable + result.lost.size == files.count(file => is_held(file, folder, backup))
  claim every i in 1..result.lost.size { result.lost[i - 1] < result.lost[i] }

  var plan = Plan {}
  for number, file in files {
    invariant every done in 0..number {
      if files[done].path.starts_with(folder)
          and files[done].timeline.version_at(backup) is some(version) {
        can_restore(files[done], version, plan.volumes) or plan.lost.has(done)
      }
    }

    invariant every done in files[..number] {
      if done.path.starts_with(folder) {
        has_volumes_for(plan, done, fate_of(done, backup, unavailable))
      }
    }

    if not file.path.starts_with(folder) { continue }
    match fate_of(file, backup, unavailable) {
      :absent => {}
      :recoverable(source) => {
        plan.recoverable += 1
        plan.volumes.extend(pieces_of(file, source))
      }
      :lost(_, older) => {
        plan.lost.push(number)
        if older is some(source) { plan.older_volumes.extend(pieces_of(file, source)) }
      }
    }
  }

  plan
}

// No piece is on a volume that a list leaves out, and no volume in a list has nothing to take. This
// is only for its claim.
pub fn picks_match_plan(
  files: [File],
  folder: Str,
  backup: Size,
  unavailable: Set<Volume>,
) -> ProofOnly<Bool> {
  claim result

  plan = plan_for(files, folder, backup, unavailable)
  picks = picks_for(files, folder, backup, unavailable)

  // A volume's first pick is from a copy that the plan has the volumes for.
  prove every _, here in picks {
    every pick in here {
      has_volumes_for(plan, files[pick.file], fate_of(files[pick.file], backup, unavailable))
    }
  }

  prove every _, here in picks { here.has(here[0]) }
  prove every volume, _ in picks { plan.volumes.has(volume) or plan.older_volumes.has(volume) }

  // Each of the plan's volumes has a piece of such a copy, and so it has a pick.
  prove every volume in plan.volumes { picks.has(volume) }
  prove every number in plan.lost {
    number < files.size and files[number].path.starts_with(folder)
  }

  prove every number in plan.lost {
    if fate_of(files[number], backup, unavailable) is :lost(_, some(older)) {
      every volume in pieces_of(files[number], older) { picks.has(volume) }
    }
  }

  prove every volume in plan.older_volumes { picks.has(volume) }
  proof_only(
    every volume: Volume {
      picks.has(volume) == (plan.volumes.has(volume) or plan.older_volumes.has(volume))
    }
  )
}

pub data Request { folder: Str, date: Date, backup: Size, unavailable: read Set<Volume> }

// `with_files` adds what to take from each volume, and changes no other line.
pub fn restore_list(records: Catalog, request: Request, with_files: Bool = false) -> List<Line> {
  // Each volume that the plan needs has a line, and so does each lost file.
  spec planned = plan_for(records.files, request.folder, request.backup, request.unavailable)
  claim every volume in planned.volumes { result.has(volume_line(volume, records)) }

  claim every volume in planned.older_volumes { result.has(volume_line(volume, records)) }

  claim every number in planned.lost { result.has(path_line(records.files[number])) }

  // So does each offer, and so no older version's volumes are listed without its date.
  claim every number in planned.lost {
    file = records.files[number]
    if fate_of(file, request.backup, request.unavailable) is :lost(_, some(older)) {
      result.has(offer_line(file, older, records))
    }
  }

  // Each file that's left out has a line too.
  claim every number in left_out.files_in(records, request.folder, request.backup) {
    result.has(path_line(records.files[number]))
  }

  plan = plan_for(records.files, request.folder, request.backup, request.unavailable)
  picks = if with_files {
    picks_for(records.files, request.folder, request.backup, request.unavailable)
  } else {
    Picks()
  }

  held = plan.recoverable + plan.lost.size
  omitted = left_out.files_in(records, request.folder, request.backup)
  var lines = heading("To restore", request, plan.recoverable, held, records)
  add_left_out_count(edit lines, omitted.size)
  add_volumes(edit lines, "Volumes needed", plan.volumes, picks, records)
  more = plan.older_volumes.difference(plan.volumes)
  if not more.is_empty() {
    add_volumes(edit lines, "More volumes, for older versions", more, picks, records)
  }

  if not plan.lost.is_empty() { lines.append(part_heading("Lost files", plan.lost.size)) }

  for done, number in plan.lost {
    // The lines so far are kept.
    invariant every volume in plan.volumes { lines.has(volume_line(volume, records)) }
    invariant every volume in plan.older_volumes { lines.has(volume_line(volume, records)) }
    invariant every named in plan.lost[..done] { lines.has(path_line(records.files[named])) }
    invariant every named in plan.lost[..done] {
      file = records.files[named]
      if fate_of(file, request.backup, request.unavailable) is :lost(_, some(older)) {
        lines.has(offer_line(file, older, records))
      }
    }

    add_lost_file(edit lines, records.files[number], request, records)
  }

  add_left_out_files(edit lines, omitted, records)
  lines
}

// Returns the lines that begin a restore list or a site report.
pub fn heading(
  title: Str,
  request: Request,
  recoverable: Int,
  held: Int,
  records: Catalog,
) -> List<Line> {
  backup = records.backups[request.backup]
  marked = marks_text(request.unavailable, records)
  [
    :plain("{title} /{request.folder} as of {request.date}"),
    :plain("Backup: {backup.name}, taken {stamp.format(backup.taken)}"),
    :plain("Unavailable: {if marked.is_empty() { "none" } else { marked }}"),
    :plain("Recoverable: {recoverable.with_commas()} of {held.with_noun("file")}"),
  ]
}

// This ends the heading of a restore list or a site report.
pub fn add_left_out_count(edit lines: List<Line>, count: Size) {
  if count > 0 {
    lines.push(:plain("Left out, because listings disagree: {count.with_noun("file")}"))
  }
}

// This is the last part of a restore list or a site report.
pub fn add_left_out_files(edit lines: List<Line>, omitted: [Size], records: Catalog) {
  claim every line in old lines { lines.has(line) }
  claim every number in omitted { lines.has(path_line(records.files[number])) }

  if omitted.is_empty() { return }
  lines.append(part_heading("Left out", omitted.size))
  lines.append(omitted.map(number => path_line(records.files[number])))
}

fn add_volumes(
  edit lines: List<Line>,
  title: Str,
  volumes: Set<Volume>,
  picks: Picks,
  records: Catalog,
) {
  require every volume in volumes { 0 <= Int(volume) < records.volumes.size }
  claim every line in old lines { lines.has(line) }
  claim every volume in volumes { lines.has(volume_line(volume, records)) }

  lines.append(part_heading(title, volumes.size))
  sorted = volumes.keys().sorted()
  known = records.sites else {
    for volume in sorted { add_volume(edit lines, volume, picks, records) }
    return
  }

  for position, site in known.all {
    invariant every volume in volumes {
      if known.places.get(Int(volume)) is some(place) and place < position {
        lines.has(volume_line(volume, records))
      }
    }

    here = sorted.filter(volume => known.place_of(volume) == position)
    if not here.is_empty() {
      lines.push(:plain("  {site.name} ({here.size.with_commas()}):"))
    }

    for volume in here { add_volume(edit lines, volume, picks, records) }
  }

  // Each of the catalog's volumes is at one of those sites.
  prove known.places.size == records.volumes.size
}

fn add_volume(edit lines: List<Line>, volume: Volume, picks: Picks, records: Catalog) {
  claim every line in old lines { lines.has(line) }
  claim lines.has(volume_line(volume, records))

  // The volume's line is followed by one for each of its picks, and nothing else is added.
  claim lines[..(old lines).size] == old lines
  claim lines[(old lines).size] == volume_line(volume, records)
  claim match picks.get(volume) {
    some(here) => lines[(old lines).size + 1..] == here.map(pick => pick_line(pick, records))
    none => lines.size == (old lines).size + 1
  }

  lines.push(volume_line(volume, records))
  if picks.get(volume) is some(here) { lines.append(here.map(pick => pick_line(pick, records))) }
}

fn volume_indent(records: Catalog) -> Str {
  if records.sites is none { "  " } else { "    " }
}

fn volume_line(volume: Volume, records: Catalog) -> Line {
  :plain("{volume_indent(records)}{records.volume_name(volume)}")
}

// An older version may be among current files, where a bare path would pass for the lost version.
fn pick_line(pick: Pick, records: Catalog) -> Line {
  spec picked = records.files[pick.file]
  spec version = picked.versions[pick.source.version]
  claim match result {
    :plain(text) =>
      not pick.is_older and text.starts_with("{volume_indent(records)}  /{picked.path}")
    :older(_, modified, text) => pick.is_older
      and modified == version.content.modified
      and text.starts_with("older version of /{picked.path}")
  }

  // A volume may have other versions of the file, so the line says which backup stored this one.
  claim if result is :plain(text) | :older(_, _, text) {
    text.ends_with("  in backup {records.backups[version.copies[pick.source.stored].backup].name}")
  }

  file = records.files[pick.file]
  stored = file.versions[pick.source.version].copies[pick.source.stored]
  var words = "/{file.path}"
  if stored.pieces.size > 1 {
    words.add("  (piece {pick.piece + 1} of {stored.pieces.size})")
  }

  words.add("  in backup {records.backups[stored.backup].name}")

  indent = "{volume_indent(records)}  "
  if not pick.is_older { return :plain(indent + words) }
  :older(
    indent.size,
    file.versions[pick.source.version].content.modified,
    "older version of {words}",
  )
}

pub fn path_line(file: File) -> Line { :plain("  /{file.path}") }

pub fn offer_line(file: File, older: Source, records: Catalog) -> Line {
  claim result is :older(_, modified, words)
    and modified == file.versions[older.version].content.modified
    and words.ends_with(records.volume_names(pieces_of(file, older)))

  volumes = records.volume_names(pieces_of(file, older))
  :older(4, file.versions[older.version].content.modified, "older version, offered from {volumes}")
}

fn add_lost_file(edit lines: List<Line>, file: File, request: Request, records: Catalog) {
  claim every line in old lines { lines.has(line) }
  claim lines.has(path_line(file))
  claim if fate_of(file, request.backup, request.unavailable) is :lost(_, some(offered)) {
    lines.has(offer_line(file, offered, records))
  }

  :lost(version, older) = fate_of(file, request.backup, request.unavailable) else {
    panic("a plan names only files that are lost")
  }

  loss = loss_text(file.versions[version], request.backup, request.unavailable, records)
  lines.push(path_line(file))
  lines.push(:plain("    {loss}"))
  if older is some(source) { lines.push(offer_line(file, source, records)) }
}

// Names the sites that are wholly marked, and then the other marked volumes.
pub fn marks_text(unavailable: Set<Volume>, records: Catalog) -> Text {
  var names = List<Text>(), others = unavailable.keys()
  if records.sites is some(known) {
    is_gone = known.all.map(site => site.is_all_marked(unavailable))
    for position, site in known.all {
      if is_gone[position] { names.push("all of {site.name}") }
    }

    others.retain(volume => not is_gone[known.place_of(volume)])
  }

  if not others.is_empty() { names.push(records.volume_names(others.sorted())) }
  names.join(", ")
}

pub fn loss_text(
  version: catalog.Version,
  backup: Size,
  unavailable: Set<Volume>,
  records: Catalog,
) -> Text {
  missing = records.volume_names(recovery.missing_volumes(version, backup, unavailable))
  "{stamp.format(version.content.modified)}  lost without {missing}"
}
