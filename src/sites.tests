import ./catalog { Catalog }
import ./fixtures { catalog_of, file_line, listing_on, with_register }

fn records_on(volumes: Str, lines: Str) -> Catalog {
  with_register(catalog_of([listing_on(1, none, [file_line("a", 1, volumes)])]), lines)
}

fn placed(volumes: Str, lines: Str) -> List<Text>? {
  records = records_on(volumes, lines)
  (try records.sites).all.map(site => "{site.name}: {records.volume_names(site.volumes)}")
}

fn marked(volumes: Str, lines: Str) -> Text? {
  records = records_on(volumes, "site * Suva\n{lines}")
  records.volume_names((try records.sites).marked_at_start.keys().sorted())
}

test "a volume is at the site that names it, or else the one with the longest beginning" {
  lines = "site * Any\nsite LUX-1* Ten\nsite LUX-1 One\nsite L* Lux\nsite LUX-2 Two"
  expect try placed("LUX-1,LUX-12,LUX-2,LUX-22,lux-13,Lé", lines)
    == ["Any: lux-13", "Ten: LUX-12", "One: LUX-1", "Lux: LUX-22, Lé", "Two: LUX-2"]
}

test "sites are in the order first named, even by a line with no volumes, and none is empty" {
  lines = "site X* Suva\nsite Y* Apia\nsite A Nauru\nsite C,B Suva"
  expect try placed("A,B,C", lines) == ["Suva: B, C", "Nauru: A"]
}

test "a volume whose name ends in a star isn't named exactly by the same entry" {
  expect try placed("A*,AB", "site A* Suva\nsite A** Apia") == ["Suva: AB", "Apia: A*"]
}

test "the volumes that match any unavailable line start marked" {
  expect marked("A,AB,B,BA,BB,C", "unavailable A,BB\nunavailable B*") == "A, B, BA, BB"
  expect marked("A,B", "unavailable *") == "A, B" and marked("A,B", "") == ""
}

test "a volume with no site is refused" {
  expect placed("A,AB,C", "site A Suva") fails Misfit.no_site("AB")
}

test "an entry with no star has to name a volume, and is named ahead of the volume that it missed" {
  entry = each("A", "AB1", "B", "D", "ab")
  expect placed("AB,C", "site C,{entry} Suva") fails Misfit.no_volume(entry)
}

test "an unavailable entry that matches nothing is refused, even beside one that does" {
  entry = each("A", "AB1*", "B", "D*", "ab")
  expect marked("AB,C", "unavailable C,{entry}") fails Misfit.no_match(entry)
}

// So few letters make many of the names begin alike.
type Letter = a | b | c
data Name { letters: [Letter; 3], size: NameSize }
type NameSize = Int where 0 <= it <= 3

fn Name.text(self) -> Text { @letters[..@size].map(letter => letter.name).join("") }

test "volumes are placed and marked as a search of every entry would have it" (
  names: [Name; 6],
  given: [(Name, Bool); 6],
  gone: (Name, Bool),
) {
  volumes = Set.of(names.map(name => "V{name.text()}")).into_list().sorted()
  written = (given[..] + [gone]).map(((name, has_star)) => {
    "V{name.text()}{if has_star { "*" } else { "" }}"
  })

  var entries: List<Text> = written[..6] + ["*"]
  strays = entries.filter(entry => not entry.ends_with("*") and not volumes.has(entry))
  if strays.first() is some(stray) {
    expect placed(volumes.join(","), own_sites(entries)) fails Misfit.no_volume(stray)
  }

  entries.retain(entry => not strays.has(entry))
  records = records_on(volumes.join(","), own_sites(entries))
  sites = try records.sites
  for number, volume in volumes {
    longest = entries.filter(entry => begins(entry, volume)).max_by(entry => entry.size)
    site = sites.all[sites.places[number]]
    expect site.name == if entries.has(volume) { volume } else { try longest }
    expect site.volumes.has(Volume(number))
  }

  expected = volumes.filter(volume => volume == written[6] or begins(written[6], volume))
  found = marked(volumes.join(","), "unavailable {written[6]}") catch Misfit(_) { "refused" }
  expect found == if expected.is_empty() { "refused" } else { expected.join(", ") }
}

// Gives each entry a site of its own, which is named after it.
fn own_sites(entries: [Text]) -> Text { entries.map(entry => "site {entry} {entry}").join("\n") }

fn begins(entry: Str, volume: Str) -> Bool {
  entry.strip_suffix("*") is some(beginning) and volume.starts_with(beginning)
}

// Ways to miswrite `site V-01,V-02 Suva`, where the line means those volumes to be at that site.
type Slip =
  | comment(gap: Gap, words: Name)
  | gap_before_comma(Gap)
  | dropped(Offset)
  | added(Offset, Letter)
  | lower_case

type Offset = Int where 0 <= it <= 8

table Gap  | text: Str {
  closed   | ""
  blank    | " "
  tab      | "\t"
  no_break | "\u{a0}"
}

fn line_with(slip: Slip) -> Text {
  entries = "V-01,V-02"
  match slip {
    :comment(gap, words) => "site {entries} Suva{gap.text}#{words.text()}"
    :gap_before_comma(gap) => "site V-01{gap.text},V-02 Suva"
    :dropped(at) => "site {entries[..at]}{entries[at + 1..]} Suva"
    :added(at, letter) => "site {entries[..at]}{letter}{entries[at..]} Suva"
    :lower_case => "site {entries.lower_ascii()} Suva"
  }
}

test "a register with a slip is refused, or else has each volume where it was meant" (slip: Slip) {
  others = each("site V-03 Suva", "site V-03 Suva\nsite * Home", "site * Suva")
  sites = placed("V-01,V-02,V-03", "{others}\n{line_with(slip)}") catch e {
    expect e is Misfit(_) | register.BadLine(_)
    expect slip != :gap_before_comma(:closed)
    return
  }

  expect try sites == ["Suva: V-01, V-02, V-03"]
}
