fn problem_in(text: Str) -> (Int, Problem)? {
  _ = parse(text) catch bad { return (bad.number, bad.problem) }
  none
}

fn entries_in(register: Register) -> List<Text> {
  register.entries.map((entry, site) => "{entry.written()} at {register.sites.key_at(site)}")
}

test "a register has sites in the order first named, and the volumes that start marked" {
  register = parse("""
    sites
    site TALLINN-* Tallinn data embassy
    site LUX-*,SUVA-02 Luxembourg
    unavailable LUX-01,LUX-02
    site *,TALLINN-* Tallinn data embassy
    unavailable SUVA-*
    end
    """)
  expect register.sites.keys() == ["Tallinn data embassy", "Luxembourg"]
  expect entries_in(register) == [
    "TALLINN-* at Tallinn data embassy",
    "LUX-* at Luxembourg",
    "SUVA-02 at Luxembourg",
    "* at Tallinn data embassy",
  ]
  expect register.unavailable.map(entry => entry.written()) == ["LUX-01", "LUX-02", "SUVA-*"]
}

test "comments, blank lines, padding, CR LF and a byte-order mark are allowed" {
  text = "\u{feff}# hi\r\n\r\n sites \r\nsite\tA  Suva \u{a0}\r\nunavailable  A \r\nend \r\n# bye"
  expect is_register(text) and entries_in(parse(text)) == ["A at Suva"]
}

test "a register is known by its first line" {
  expect not is_register(each("", "backup sites", "# sites", "site A B", "backup a\nsites"))
  expect is_register("sites abroad") and problem_in("sites abroad\nend") == (1, :no_heading)
}

test "only a star at the end makes an entry a beginning" {
  expect parse_entries("A*B,A**,*") == [
    Entry { text: "A*B", is_beginning: false },
    Entry { text: "A*", is_beginning: true },
    Entry { text: "", is_beginning: true },
  ]
}

test "a bad line is refused" {
  (line, problem) = each(
    ("place A Suva", Problem.unknown_line),
    ("sites", Problem.unknown_line),
    ("end now", Problem.unknown_line),
    ("site", Problem.bad_entries),
    ("site A, B Suva", Problem.bad_entries),
    ("site A,,B Suva", Problem.bad_entries),
    ("site APIA-* ", Problem.no_site_name),
    ("site A # Suva", Problem.comment_in_name("# Suva")),
    ("site A Vault#2", Problem.comment_in_name("Vault#2")),
    ("site A , B Suva", Problem.comma_before_name(", B Suva")),
    ("site A \u{a0},B Suva", Problem.comma_before_name(",B Suva")),
    ("unavailable", Problem.bad_entries),
    ("unavailable A,", Problem.bad_entries),
    ("unavailable A B", Problem.bad_entries),
  )
  expect problem_in("sites\n{line}\nend") == (2, problem)
}

test "an entry can't be given to two sites, but a name and a beginning are different entries" {
  entry = each("A", "A*", "*")
  expect problem_in("sites\nsite {entry} Suva\nsite B,{entry} Apia\nend")
    == (3, :shared_entry(entry, "Suva", "Apia"))
  expect problem_in("sites\nsite A Suva\nsite A* Apia\nend") is none
}

test "a site can't be spelled in two ways that differ only in case or blanks" {
  (first, second) = each(
    ("Suva", "SUVA"),
    ("Apia vault", "Apia  vault"),
    ("Apia vault", "Apia\tvault"),
    ("Apia\u{a0}vault", "Apia vault"),
    ("Apia  vault", "apia Vault"),
    ("Nouméa", "NOUMÉA"),
    ("Nouméa", "Noume\u{301}a"),
    ("Gießen", "GIESSEN"),
  )
  expect problem_in("sites\nsite A {first}\nsite B Nauru\nsite C {first}\nsite D {second}\nend")
    == (5, :two_spellings(first, second))
}

test "names with other words or letters are different sites" {
  (first, second) = each(
    ("Suva", "Suva annex"),
    ("Apia vault", "Apiavault"),
    ("Apia vault", "Api avault"),
    ("Apia vault", "Apia-vault"),
    ("Nouméa", "Noumea"),
  )
  expect parse("sites\nsite A {first}\nsite B {second}\nend").sites.keys() == [first, second]
}

test "nothing may follow the end" {
  expect problem_in("sites\nend\nunavailable A") == (3, :after_end)
}

test "a register that's cut short anywhere is refused, since it may have lost a mark" {
  text = "sites\nsite A Ostend\nunavailable A\nend"
  expect problem_in(text[..each(0..text.size)]) is not none
}

test "any text is read or refused, without a panic" (line: Text) {
  _ = problem_in("sites\n" + each("", "site ", "site A ", "unavailable ") + line)
}
