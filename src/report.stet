// What a restore list and a site report have in common.
import time { Date }
import ./catalog { Catalog, File, Volume }
import ./left_out
import ./report_line { Line, part_heading }
import ./stamp
import ./wording { marks_text }

pub data Request { folder: Str, date: Date, backup: Size, unavailable: read Set<Volume> }

// Returns the lines that begin a restore list or a site report.
pub fn top_lines(
  title: Str,
  request: Request,
  recoverable: Int,
  held: Int,
  records: Catalog,
) -> List<Line> {
  backup = records.backups[request.backup]
  marked = marks_text(request.unavailable, records)
  [
    Line { words: "{title} /{request.folder} as of {request.date}" },
    Line { words: "Backup: {backup.name}, taken {stamp.format(backup.taken)}" },
    Line { words: "Unavailable: {if marked.is_empty() { "none" } else { marked }}" },
    Line { words: "Recoverable: {recoverable.with_commas()} of {held.with_noun("file")}" },
  ]
}

// Puts a list or a report together. If any of the folder's files are left out, their number ends
// the lines at the top, and a last part names them.
pub fn assemble(
  take top: List<Line>,
  take parts: List<Line>,
  request: Request,
  records: Catalog,
) -> List<Line> {
  claim every line in old top { result.has(line) }
  claim every line in old parts { result.has(line) }
  claim every number in left_out.files_in(records, request.folder, request.backup) {
    result.has(path_line(records.files[number]))
  }

  omitted = left_out.files_in(records, request.folder, request.backup)
  if not omitted.is_empty() {
    count = omitted.size.with_noun("file")
    top.push(Line { words: "Left out, because listings disagree: {count}" })
    parts.append(part_heading("Left out", omitted.size))
    parts.append(omitted.map(number => path_line(records.files[number])))
  }

  parts.replace_range(0, 0, top)  // This spares a second list of what may be millions of lines.
  parts
}

pub fn path_line(file: File) -> Line { Line { depth: 1, words: "/{file.path}" } }
