import ./fixtures { catalog_of, file_line, listing_on, volumes_named, with_register }

// Each day has a complete backup of the one file, as (the day it was modified, its volumes). A
// volume's letter is its site's. Returns the names of the sites that the file depends on.
fn needed_in(days: [(Int, Str)], backup: Size, marked: [Str]) -> List<Text>? {
  listings = List.filled_by(days.size, index => {
    listing_on(index + 1, none, [file_line("a", days[index].0, days[index].1)])
  })

  records = with_register(catalog_of(listings), "site C* C\nsite B* B\nsite A* A")
  unavailable = volumes_named(records, marked)
  fate = recovery.fate_of(records.files[0], backup, unavailable)
  known = try records.sites
  needed_sites(records, 0, fate, unavailable).map(site => known.all[site].name)
}

test "a file depends on each site that has a piece of its only copy, in the register's order" {
  expect try needed_in([(1, "A1,C1,A2,B1")], 0, []) == ["C", "B", "A"]
}

test "a second copy helps only with the sites that it has no piece at" {
  expect try needed_in([(1, "A1"), (1, "A2")], 1, []) == ["A"]
  expect try needed_in([(1, "A1,B1"), (1, "B2,C1")], 1, []) == ["B"]
  expect try needed_in([(1, "A1,B1"), (1, "B2,C1"), (1, "C2,A2")], 1, []) == []
}

test "a later backup's copy counts, and a copy that can't be read doesn't" {
  expect try needed_in([(1, "A1"), (1, "B1,B2")], 0, []) == []
  expect try needed_in([(1, "A1"), (1, "B1,B2")], 0, ["B2"]) == ["A"]
}

test "an older version doesn't make a file safe, and a lost file depends on nothing" {
  expect try needed_in([(1, "A1"), (2, "B1")], 1, []) == ["B"]
  expect try needed_in([(1, "A1"), (2, "B1")], 1, ["B1"]) == []
}
