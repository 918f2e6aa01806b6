// What a restore list and a site report have in common.
import time { Date }
import ./catalog { Catalog, File, Volume }
import ./report_line { Line, part_heading }
import ./stamp
import ./wording { marks_text }

pub data Request { folder: Str, date: Date, backup: Size, unavailable: read Set<Volume> }

// Returns the lines that begin a restore list or a site report.
pub fn heading(
  title: Str,
  request: Request,
  recoverable: Int,
  held: Int,
  records: Catalog,
) -> List<Line> {
  backup = records.backups[request.backup]
  marked = marks_text(request.unavailable, records)
  [
    Line { words: "{title} /{request.folder} as of {request.date}" },
    Line { words: "Backup: {backup.name}, taken {stamp.format(backup.taken)}" },
    Line { words: "Unavailable: {if marked.is_empty() { "none" } else { marked }}" },
    Line { words: "Recoverable: {recoverable.with_commas()} of {held.with_noun("file")}" },
  ]
}

// This ends the heading of a restore list or a site report.
pub fn add_left_out_count(edit lines: List<Line>, count: Size) {
  if count > 0 {
    lines.push(Line { words: "Left out, because listings disagree: {count.with_noun("file")}" })
  }
}

// This is the last part of a restore list or a site report.
pub fn add_left_out_files(edit lines: List<Line>, omitted: [Size], records: Catalog) {
  claim every line in old lines { lines.has(line) }
  claim every number in omitted { lines.has(path_line(records.files[number])) }

  if omitted.is_empty() { return }
  lines.append(part_heading("Left out", omitted.size))
  lines.append(omitted.map(number => path_line(records.files[number])))
}

pub fn path_line(file: File) -> Line { Line { depth: 1, words: "/{file.path}" } }
