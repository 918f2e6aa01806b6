// Reads the text of the register of sites. README.md describes the format.
import unicode
import ./line_reader { Lines, first_word }

// A volume's name, or the beginning of one.
pub data Entry { text: Text, is_beginning: Bool }

pub fn Entry.matches(self, volume: Str) -> Bool {
  if @is_beginning { volume.starts_with(@text) } else { volume == @text }
}

pub fn Entry.written(self) -> Text {
  if @is_beginning { "{@text}*" } else { @text }
}

// `sites` has the names in the order that they were first given, and `entries` has positions in it.
pub data Register {
  sites: Set<Text> = Set(),
  entries: Map<Entry, Size> = Map(),
  unavailable: List<Entry> = [],
}

// Returns the site that names the volume exactly, or else the one with the longest beginning of it.
pub fn Register.site_of(self, volume: Str) -> Size? {
  claim if @entries.get(Entry { text: volume, is_beginning: false }) is some(exact) {
    result == exact
  }

  claim (result is none) == every entry, _ in @entries { not entry.matches(volume) }
  claim if result is some(chosen) {
    any entry, site in @entries {
      site == chosen and entry.matches(volume) and every other, _ in @entries {
        if other.matches(volume) { other.text.size <= entry.text.size }
      }
    }
  }

  if @entries.get(Entry { text: volume, is_beginning: false }) is some(site) { return site }
  for size in reverse 0..volume.size + 1 {
    invariant every entry, _ in @entries {
      if entry.matches(volume) { entry.text.size < size and entry.is_beginning }
    }

    // No entry ends inside a character, so none is skipped below.
    prove every entry, _ in @entries {
      if entry.matches(volume) { volume.is_boundary(entry.text.size) }
    }

    if not volume.is_boundary(size) { continue }
    text = volume[..size]
    if @entries.get(Entry { text, is_beginning: true }) is some(site) { return site }
  }

  none
}

pub type Problem =
  | no_heading
  | unknown_line
  | bad_entries
  | no_site_name
  | comment_in_name(name: Text)
  | comma_before_name(name: Text)
  | two_spellings(first: Text, second: Text)
  | shared_entry(entry: Text, first: Text, second: Text)
  | after_end
  | no_end

pub Problem is Shown {
  fn text(self) -> LogLine {
    match self {
      :no_heading => "expected `sites`, alone on its line"
      :unknown_line => "expected `site`, `unavailable` or `end`"
      :bad_entries => "expected volumes with commas and no spaces between them"
      :no_site_name => "expected the site's name after its volumes"
      :comment_in_name(name) => "the site's name {name} has a #, but a comment needs its own line"
      :comma_before_name(name) =>
        "the site's name {name} begins with a comma, but volumes have no spaces between them"
      :two_spellings(first, second) =>
        "the sites {first} and {second} differ only in case or blanks"
      :shared_entry(entry, first, second) => "{entry} is given to both {first} and {second}"
      :after_end => "nothing may follow `end`"
      :no_end => "there's no `end` line, so the register may have been cut short"
    }
  }
}

pub data BadLine { number: Int, problem: Problem }

pub BadLine is Shown {
  fn text(self) -> LogLine { "line {@number}: {@problem}" }
}

pub fn is_register(text: Str) -> Bool {
  var lines = Lines.new(text)
  lines.next() is some(("sites", _))
}

pub fn parse(text: Str) -> Register {
  var lines = Lines.new(text)
  parse_lines(edit lines) catch problem { fail BadLine { number: lines.number, problem } }
}

fn parse_lines(edit lines: Lines) -> Register {
  some(("sites", "")) = lines.next() else fail Problem.no_heading
  var register = Register {}, spellings = Map<Text, Text>()
  loop {
    match lines.next() else fail Problem.no_end {
      ("site", fields) => register.add_site(fields, edit spellings)
      ("unavailable", fields) => {
        (entries, "") = first_word(fields) else fail Problem.bad_entries
        register.unavailable.append(parse_entries(entries))
      }
      ("end", "") => break
      else => fail Problem.unknown_line
    }
  }

  if lines.next() is not none { fail Problem.after_end }
  register
}

// `spellings` has each site's name so far, by its `site_key`.
fn Register.add_site(edit self, fields: Str, edit spellings: Map<Text, Text>) {
  (written, rest) = first_word(fields)
  entries = parse_entries(written)

  // A no-break space at the end would otherwise make two sites that look like one.
  name = unicode.trim(rest)
  if name.is_empty() { fail Problem.no_site_name }

  // If one site were taken for two, a file with a copy at each would be called safe.
  if name.has('#') { fail Problem.comment_in_name(name) }
  if name.starts_with(",") { fail Problem.comma_before_name(name) }
  spelling = spellings.get_or_insert(site_key(name), name)
  if spelling != name { fail Problem.two_spellings(spelling, name) }

  @sites.add(name)
  site = @sites.position(name) else panic("it was just added")
  for entry in entries {
    first = @entries.get_or_insert(entry, site)
    if first != site {
      fail Problem.shared_entry(entry.written(), @sites.key_at(first), name)
    }
  }
}

// Names have the same key if they differ only in case, or in the blanks between their words.
fn site_key(name: Str) -> Text { unicode.words(unicode.name_key(name)).join(" ") }

fn parse_entries(written: Str) -> List<Entry> {
  entries = written.split(',').list()
  if entries.has("") { fail Problem.bad_entries }
  entries.map(entry => Entry { text: entry.trim_suffix("*"), is_beginning: entry.ends_with("*") })
}
