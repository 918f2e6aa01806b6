// Reads the text of one backup's listing. README.md describes the format.
import system
import ./line_reader { Lines, first_word }
import ./stamp

// `base` names the backup that this one holds the changes since. A complete backup has none.
pub data Listing { name: Str, taken: Moment, base: Str?, entries: List<Entry> }

pub data Entry { path: Str, change: Change }

// `volumes` has the volume of each piece of the file.
pub type Change = stored(content: Content, volumes: List<Str>) | deleted

// Two stored files are the same version only if all of this is the same.
pub data Content { modified: Moment, size: Int, checksum: Text }

pub table Problem   | message: Str {
  no_name           | "expected `backup NAME`"
  no_time           | "expected `taken YYYY-MM-DDTHH:MM`"
  no_kind           | "expected `complete` or `changes-since NAME`"
  unknown_line      | "expected `file`, `deleted` or `end`"
  bad_modified      | "expected the time that the file was modified, as YYYY-MM-DDTHH:MM"
  bad_size          | "expected the file's size in bytes"
  bad_volumes       | "expected a checksum, and then volumes with commas between them"
  comma_before_path | "the path begins with a comma, but volumes have no spaces between them"
  bad_path          | "expected a path such as land/deeds/12.pdf, with no empty, . or .. part"
  repeated_path     | "this path is listed twice"
  complete_deletion | "a complete backup can't list a deletion"
  after_end         | "nothing may follow `end`"
  no_end            | "there's no `end` line, so the listing may have been cut short"
}

pub data BadLine { number: Int, problem: Problem }

pub BadLine is Shown {
  fn text(self) -> LogLine { "line {@number}: {system.unquoted_line(@problem.message)}" }
}

pub fn parse(text: Str) -> Listing {
  var lines = Lines.new(text)
  parse_lines(edit lines) catch problem { fail BadLine { number: max(lines.number, 1), problem } }
}

fn parse_lines(edit lines: Lines) -> Listing {
  some(("backup", name)) = lines.next() else fail Problem.no_name
  if name.is_empty() { fail Problem.no_name }
  some(("taken", time)) = lines.next() else fail Problem.no_time
  taken = stamp.parse(time.trim_end()) else fail Problem.no_time
  base: Str? = match lines.next() {
    some(("complete", "")) => none
    some(("changes-since", earlier)) if not earlier.is_empty() => earlier.trim_end()
    else => fail Problem.no_kind
  }

  var entries = List<Entry>(), paths = Set<Str>()
  loop {
    entry = match lines.next() else fail Problem.no_end {
      ("file", fields) => parse_file(fields)
      ("deleted", _) if base is none => fail Problem.complete_deletion
      ("deleted", path) => Entry { path, change: :deleted }
      ("end", "") => break
      else => fail Problem.unknown_line
    }

    if not is_path(entry.path) { fail Problem.bad_path }
    if not paths.add(entry.path) { fail Problem.repeated_path }
    entries.push(entry)
  }

  if lines.next() is not none { fail Problem.after_end }
  Listing { name: name.trim_end(), taken, base, entries }
}

fn parse_file(fields: Str) -> Entry {
  (time, after_time) = first_word(fields)
  (digits, after_size) = first_word(after_time)
  (checksum, after_checksum) = first_word(after_size)
  (names, path) = first_word(after_checksum)

  modified = stamp.parse(time) else fail Problem.bad_modified
  size = Int.of(digits.to_u64() else fail Problem.bad_size) else fail Problem.bad_size
  volumes = names.split(',').list()
  if volumes.has("") { fail Problem.bad_volumes }
  if path.starts_with(",") { fail Problem.comma_before_path }
  Entry { path, change: :stored(Content { modified, size, checksum }, volumes) }
}

fn is_path(path: Str) -> Bool { path.split('/').all(part => part is not ("" | "." | "..")) }
