const heading = "backup tue\ntaken 2026-03-03T02:00\nchanges-since mon\n"

fn problem_in(text: Str) -> (Int, Problem)? {
  _ = parse(text) catch bad { return (bad.number, bad.problem) }
  none
}

test "a listing has a heading, files and deletions" {
  text = heading + "file 2026-03-02T09:30 120 9f2c A,B land/old deeds.db\ndeleted x/y\nend\n"
  listing = parse(text)
  expect listing.name == "tue" and listing.base == "mon"
  expect stamp.format(listing.taken) == "2026-03-03 02:00"

  content = Content { modified: try stamp.parse("2026-03-02T09:30"), size: 120, checksum: "9f2c" }
  expect listing.entries == [
    Entry { path: "land/old deeds.db", change: :stored(content, ["A", "B"]) },
    Entry { path: "x/y", change: :deleted },
  ]
}

test "comments, blank lines, padding, CR LF and a byte-order mark are allowed" {
  text = "\u{feff}# hi\r\nbackup  a \r\n\r\ntaken 2026-03-03T02:00 \r\ncomplete \r\n"
    + " file 2026-03-02T09:30\t 0  0  A  b\r\nend\r\n# bye"
  listing = parse(text)
  expect listing.name == "a" and listing.base is none
  expect listing.entries.map(entry => entry.path) == ["b"]
}

test "a bad heading is refused" {
  expect problem_in(each("", "backup", "shopping list")) == (1, :no_name)
  expect problem_in("backup a\ntaken 2026-02-30T02:00") == (2, :no_time)
  expect problem_in("backup a\ntaken 2026-02-03T02:00\nchanges-since\nend") == (3, :no_kind)
}

test "a bad entry is refused" {
  (line, problem) = each(
    ("folder a", Problem.unknown_line),
    ("file yesterday 1 c A a", Problem.bad_modified),
    ("file 2026-03-02T09:30 -1 c A a", Problem.bad_size),
    ("file 2026-03-02T09:30 9223372036854775808 c A a", Problem.bad_size),
    ("file 2026-03-02T09:30 1 c", Problem.bad_volumes),
    ("file 2026-03-02T09:30 1 c A, B a", Problem.bad_volumes),
    ("file 2026-03-02T09:30 1 c A", Problem.bad_path),
    ("deleted /a", Problem.bad_path),
    ("deleted a/", Problem.bad_path),
    ("deleted a/../b", Problem.bad_path),
  )
  expect problem_in("{heading}{line}\nend") == (4, problem)
}

table Gap | text: Str {
  closed  | ""
  blank   | " "
  tab     | "\t"
}

test "blanks around the commas between a file's volumes never lose it a piece" (gaps: [Gap; 4]) {
  volumes = "A{gaps[0].text},{gaps[1].text}B{gaps[2].text},{gaps[3].text}C"
  text = "{heading}file 2026-03-02T09:30 1 c {volumes} land/a\nend"
  listing = parse(text) catch bad {
    expect bad.number == 4 and gaps.any(gap => gap is not :closed)
    return
  }

  expect listing.entries is [Entry { path: "land/a", change: :stored(_, ["A", "B", "C"]) }]
}

test "a listing can't say two things about a path" {
  expect problem_in(heading + "file 2026-03-02T09:30 1 c A a\ndeleted a\nend")
    == (5, :repeated_path)
  expect problem_in("backup a\ntaken 2026-03-03T02:00\ncomplete\ndeleted a\nend")
    == (4, :complete_deletion)
}

test "two listings in one file are refused" {
  expect problem_in("{heading}end\n{heading}end") == (5, :after_end)
}

test "a listing that's cut short anywhere is refused, since it may have lost a deletion" {
  text = heading + "file 2026-03-02T09:30 1 c A a\ndeleted weekend\nend"
  expect problem_in(text[..each(0..text.size)]) is not none
}

test "any text is read or refused, without a panic" (line: Text) {
  _ = problem_in(heading + each("", "file ", "file 2026-03-02T09:30 1 ", "deleted ") + line)
}
