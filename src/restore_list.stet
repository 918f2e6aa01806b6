// Words a folder's plan as a list to print.
import ./catalog { Catalog, File, Volume }
import ./left_out
import ./pick_list { Pick, Picks, picks_for }
import ./plan { plan_for }
import ./recovery { fate_of }
import ./report { Request, path_line }
import ./report_line { Depth, Line, heading_line, part_heading }
import ./wording { loss_text, offer_line }

// `with_files` adds what to take from each volume, and changes no other line.
pub fn list_for(records: Catalog, request: Request, with_files: Bool = false) -> List<Line> {
  // Each volume that the plan needs has a line, and so does each lost file.
  spec planned = plan_for(records.files, request.folder, request.backup, request.unavailable)
  claim every volume in planned.volumes { result.has(volume_line(volume, records)) }

  claim every volume in planned.older_volumes { result.has(volume_line(volume, records)) }

  claim every number in planned.lost { result.has(path_line(records.files[number])) }

  // So does each offer, and so no older version's volumes are listed without its date.
  claim every number in planned.lost {
    file = records.files[number]
    if fate_of(file, request.backup, request.unavailable) is :lost(_, some(older)) {
      result.has(offer_line(:actual, file, older, records).at_depth(2))
    }
  }

  // Each file that's left out has a line too.
  claim every number in left_out.files_in(records, request.folder, request.backup) {
    result.has(path_line(records.files[number]))
  }

  plan = plan_for(records.files, request.folder, request.backup, request.unavailable)
  picks = if with_files {
    picks_for(records.files, request.folder, request.backup, request.unavailable)
  } else {
    Picks()
  }

  var lines = List<Line>()
  add_volumes(edit lines, "Volumes needed", plan.volumes, picks, records)
  more = plan.older_volumes.difference(plan.volumes)
  if not more.is_empty() {
    add_volumes(edit lines, "More volumes, for older versions", more, picks, records)
  }

  if not plan.lost.is_empty() { lines.append(part_heading("Lost files", plan.lost.size)) }

  for done, number in plan.lost {
    // The lines so far are kept.
    invariant every volume in plan.volumes { lines.has(volume_line(volume, records)) }
    invariant every volume in plan.older_volumes { lines.has(volume_line(volume, records)) }
    invariant every named in plan.lost[..done] { lines.has(path_line(records.files[named])) }
    invariant every named in plan.lost[..done] {
      file = records.files[named]
      if fate_of(file, request.backup, request.unavailable) is :lost(_, some(older)) {
        lines.has(offer_line(:actual, file, older, records).at_depth(2))
      }
    }

    add_lost_file(edit lines, records.files[number], request, records)
  }

  held = plan.recoverable + plan.lost.size
  top = report.top_lines("To restore", request, plan.recoverable, held, records)
  report.assemble(top, lines, request, records)
}

fn add_volumes(
  edit lines: List<Line>,
  title: Str,
  volumes: Set<Volume>,
  picks: Picks,
  records: Catalog,
) {
  require every volume in volumes { 0 <= Int(volume) < records.volumes.size }
  claim every line in old lines { lines.has(line) }
  claim every volume in volumes { lines.has(volume_line(volume, records)) }

  lines.append(part_heading(title, volumes.size))
  sorted = volumes.keys().sorted()
  known = records.sites else {
    for volume in sorted { add_volume(edit lines, volume, picks, records) }
    return
  }

  for position, site in known.all {
    invariant every volume in volumes {
      if known.places.get(Int(volume)) is some(place) and place < position {
        lines.has(volume_line(volume, records))
      }
    }

    here = sorted.filter(volume => known.place_of(volume) == position)
    if not here.is_empty() { lines.push(heading_line(site.name, here.size).at_depth(1)) }

    for volume in here { add_volume(edit lines, volume, picks, records) }
  }

  // Each of the catalog's volumes is at one of those sites.
  prove known.places.size == records.volumes.size
}

fn add_volume(edit lines: List<Line>, volume: Volume, picks: Picks, records: Catalog) {
  claim every line in old lines { lines.has(line) }
  claim lines.has(volume_line(volume, records))

  // The volume's line is followed by one for each of its picks, and nothing else is added.
  claim lines[..(old lines).size] == old lines
  claim lines[(old lines).size] == volume_line(volume, records)
  claim match picks.get(volume) {
    some(here) => lines[(old lines).size + 1..] == here.map(pick => pick_line(pick, records))
    none => lines.size == (old lines).size + 1
  }

  lines.push(volume_line(volume, records))
  if picks.get(volume) is some(here) { lines.append(here.map(pick => pick_line(pick, records))) }
}

// With a register, a volume is under its site's heading.
fn volume_depth(records: Catalog) -> Depth {
  if records.has_register() { 2 } else { 1 }
}

fn volume_line(volume: Volume, records: Catalog) -> Line {
  Line { depth: volume_depth(records), words: records.volume_name(volume) }
}

// An older version may be among current files, where a bare path would pass for the lost version.
fn pick_line(pick: Pick, records: Catalog) -> Line {
  spec picked = records.files[pick.file]
  spec version = picked.versions[pick.source.version]
  claim result.depth == volume_depth(records) + 1
  claim if pick.is_older {
    result.older_date == version.content.modified
      and result.words.starts_with("older version of /{picked.path}")
  } else {
    result.older_date is none and result.words.starts_with("/{picked.path}")
  }

  // A volume may have other versions of the file, so the line says which backup stored this one.
  claim result.words.ends_with(
    "  in backup {records.backups[version.copies[pick.source.stored].backup].name}"
  )

  file = records.files[pick.file]
  stored = file.versions[pick.source.version].copies[pick.source.stored]
  backup = records.backups[stored.backup].name
  words = if stored.pieces.size > 1 {
    "/{file.path}  (piece {pick.piece + 1} of {stored.pieces.size})  in backup {backup}"
  } else {
    "/{file.path}  in backup {backup}"
  }

  depth = volume_depth(records) + 1
  if not pick.is_older { return Line { depth, words } }
  older_date = file.versions[pick.source.version].content.modified
  Line { depth, older_date, words: "older version of {words}" }
}

fn add_lost_file(edit lines: List<Line>, file: File, request: Request, records: Catalog) {
  claim every line in old lines { lines.has(line) }
  claim lines.has(path_line(file))
  claim if fate_of(file, request.backup, request.unavailable) is :lost(_, some(offered)) {
    lines.has(offer_line(:actual, file, offered, records).at_depth(2))
  }

  :lost(version, older) = fate_of(file, request.backup, request.unavailable) else {
    panic("a plan names only files that are lost")
  }

  loss = loss_text(file.versions[version], request.backup, request.unavailable, records)
  lines.push(path_line(file))
  lines.push(Line { depth: 2, words: loss })
  if older is some(source) {
    lines.push(offer_line(:actual, file, source, records).at_depth(2))
  }
}
