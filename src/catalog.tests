import ./fixtures { catalog_of, file_line, island, listing_on, march }

fn paths_at(catalog: Catalog, backup: Size) -> List<Text> {
  catalog.files.filter(file => file.timeline.version_at(backup) is not none).map(file => file.path)
}

test "a date has the last backup that was taken by the end of it" {
  catalog = island()
  expect [1, 2, 4, 5, 31].map(day => catalog.backup_on(march(day))) == [none, 0, 0, 1, 2]
}

test "changes are laid over the backup that they build on" {
  catalog = island()
  expect paths_at(catalog, 0) == ["births.db", "land/deeds/1.pdf", "land/draft.txt", "land/map.tif"]
  expect paths_at(catalog, 2)
    == ["births.db", "land/deeds/1.pdf", "land/deeds/2.pdf", "land/map.tif"]
}

test "a file that a complete backup leaves out is gone" {
  catalog = catalog_of([listing_on(1, none, [file_line("a", 1, "A")]), listing_on(2, none, [])])
  expect paths_at(catalog, 1).is_empty()
}

test "a file that was deleted and put back is kept by a backup that builds on an earlier one" {
  catalog = catalog_of([
    listing_on(2, none, [file_line("deed", 1, "A")]),
    listing_on(3, 2, ["deleted deed"]),
    listing_on(4, 3, [file_line("deed", 1, "B")]),
    listing_on(6, 2, []),
  ])
  expect paths_at(catalog, 1).is_empty() and paths_at(catalog, 3) == ["deed"]
}

test "where listings disagree about a deletion, the later backup has neither file" {
  catalog = catalog_of([
    listing_on(2, none, [file_line("deed", 1, "A")]),
    listing_on(3, 2, ["deleted deed"]),
    listing_on(4, 3, [file_line("deed", 4, "B")]),
    listing_on(6, 2, []),
  ])
  expect paths_at(catalog, 2) == ["deed"] and paths_at(catalog, 3).is_empty()
}

test "listings may come in any order, and a version that's stored twice has two copies" {
  catalog = catalog_of([
    listing_on(3, none, [file_line("a", 1, "Z,B")]),
    listing_on(1, none, [file_line("a", 1, "C")]),
  ])
  expect catalog.volumes == ["B", "C", "Z"]
  [version] = catalog.files[0].versions else panic("it should have one version")
  expect version.copies == [
    StoredCopy { backup: 0, pieces: [Volume(1)] },
    StoredCopy { backup: 1, pieces: [Volume(2), Volume(0)] },
  ]
}

test "a file whose contents changed is a new version, even with the same time and size" {
  line = file_line("a", 1, "A")
  catalog = catalog_of([listing_on(1, none, [line]), listing_on(2, 1, [line.replace("sum", "x")])])
  expect catalog.files[0].versions.size == 2
}

test "a file with another time or size is a new version, even with the same checksum" {
  line = file_line("a", 1, "A")
  changed = each(line.replace("09:30", "09:30:01"), line.replace(" 100 ", " 101 "))
  catalog = catalog_of([listing_on(1, none, [line]), listing_on(2, 1, [changed])])
  expect catalog.files[0].versions.size == 2
}

test "a version is known again, however many the file has" {
  count = each(1..31)
  catalog = catalog_of(List.filled_by(count * 2, backup => {
    text = listing_on(1, none, [file_line("a", backup % count + 1, "A")])
    text.replace("backup d1", "backup {backup.zero_pad(2)}")
  }))

  copies =
    catalog.files[0].versions.map(version => version.copies.map(stored => Int(stored.backup)))
  expect copies == List.filled_by(count, first => copy [first, first + count][..])
}

test "every piece of a file is kept, in order, however many it has" {
  names = List.filled_by(300, piece => "V{piece * 7 % 290}")
  catalog = catalog_of([listing_on(1, none, [file_line("a", 1, names.join(","))])])
  expect catalog.volume_names(catalog.files[0].versions[0].copies[0].pieces) == names.join(", ")
}

test "backups that were taken together are in the order of their names" {
  first = listing_on(1, none, [])
  catalog = catalog_of([first.replace("d1", "mirror"), first])
  expect catalog.backups.map(backup => backup.name) == ["d1", "mirror"]
  expect catalog.backup_on(march(1)) == 1
}

test "listings that don't fit together are refused" {
  first = listing_on(1, none, [file_line("land/a", 1, "A")])
  expect catalog_of([]) fails Mismatch.no_listings
  expect catalog_of([first, first]) fails Mismatch.repeated_name("d1")
  expect catalog_of([first, listing_on(3, 2, [])]) fails Mismatch.missing_base("d3", "d2")
  expect catalog_of([listing_on(2, 2, [])]) fails Mismatch.late_base("d2", "d2")
  expect catalog_of([listing_on(2, 3, []), listing_on(3, 2, [])]) fails Mismatch.late_base(
    "d2",
    "d3",
  )
  expect catalog_of([first, listing_on(2, 1, ["deleted land"])]) fails Mismatch.unknown_deletion(
    "d2",
    "land",
  )
}

test "a backup can't build on one that was taken at the same time" {
  mirror = listing_on(1, 1, []).replace("backup d1", "backup mirror")
  expect catalog_of([listing_on(1, none, []), mirror]) fails Mismatch.late_base("mirror", "d1")
}

test "a file can't be deleted before it's first stored" {
  expect catalog_of([
    listing_on(1, none, []),
    listing_on(2, 1, ["deleted a"]),
    listing_on(3, 2, [file_line("a", 3, "A")]),
  ]) fails Mismatch.unknown_deletion("d2", "a")
}

test "a folder can't be deleted by its name, even if a file once had that name" {
  expect catalog_of([
    listing_on(1, none, [file_line("land", 1, "A")]),
    listing_on(2, none, [file_line("land/deed", 2, "B")]),
    listing_on(3, 2, ["deleted land"]),
  ]) fails Mismatch.folder_deletion("d3", "land")
}

test "a file can give way to a folder of its name, and the folder to a file" {
  catalog = catalog_of([
    listing_on(1, none, [file_line("land", 1, "A")]),
    listing_on(2, 1, ["deleted land", file_line("land/deed", 2, "B")]),
    listing_on(3, 2, ["deleted land/deed", file_line("land", 3, "C")]),
  ])
  expect paths_at(catalog, 1) == ["land/deed"] and paths_at(catalog, 2) == ["land"]
}

test "a file can be deleted again, though another's name begins with its own" {
  catalog = catalog_of([
    listing_on(1, none, [file_line("land", 1, "A"), file_line("land.db", 1, "A")]),
    listing_on(2, 1, ["deleted land"]),
    listing_on(3, 2, ["deleted land"]),
  ])
  expect paths_at(catalog, 2) == ["land.db"]
}

test "a file can be deleted again, though its name was once a folder's" {
  catalog = catalog_of([
    listing_on(1, none, [file_line("land/deed", 1, "A"), file_line("tax.db", 1, "A")]),
    listing_on(2, none, [file_line("land", 2, "B"), file_line("tax.db", 1, "B")]),
    listing_on(3, 2, ["deleted land"]),
    listing_on(4, 3, ["deleted land"]),
  ])
  expect paths_at(catalog, 3) == ["tax.db"]
}

// What a complete backup has under the name land.
table Shape | paths: Str {
  unused    | ""
  file      | "land"
  folder    | "land/deed"
  deep      | "land/deeds/1.pdf land/map"
}

test "a deletion is carried out or refused for a true reason, whatever its name has been" {
  shapes = [each(Shape.all), each(Shape.all), each(Shape.all)]
  base = each(0..3)
  neighbors: List<Text> = ["land.db", "landings/log"]
  listings = List.filled_by(3, backup => {
    lines = shapes[backup].paths.words().map(path => file_line(path, 1, "A"))
    listing_on(backup + 1, none, lines + neighbors.map(path => file_line(path, 1, "A")))
  })

  has_file_to_delete = shapes[base..].has(:file)
  catalog = catalog_of(listings + [listing_on(4, base + 1, ["deleted land"])]) catch e {
    expect not has_file_to_delete
    if shapes.has(:file) {
      expect e is Mismatch(:folder_deletion("d4", "land")) and shapes[base] is :folder | :deep
    } else {
      expect e is Mismatch(:unknown_deletion("d4", "land"))
    }

    return
  }

  left = paths_at(catalog, 3)
  expect not left.has("land") and (has_file_to_delete or left == neighbors)
}

test "sizes too large to add up are refused" {
  huge = "file 2026-03-01T09:30 9223372036854775807 x A"
  expect catalog_of([listing_on(1, none, ["{huge} a", "{huge} b"])]) fails Mismatch.too_large("d1")
}

// Spellings of the same volume have the same number.
table Written    | volume: Int | text: Str {
  upper          | 1           | "LUX-01"
  lower          | 1           | "lux-01"
  mixed          | 1           | "Lux-01"
  short          | 2           | "LUX-1"
  accented       | 3           | "Nouméa"
  accented_upper | 3           | "NOUMÉA"
  accent_apart   | 3           | "Noume\u{301}a"
  unaccented     | 4           | "Noumea"
  sharp_s        | 5           | "Gießen"
  double_s       | 5           | "GIESSEN"
}

test "no volume is taken for two, and listings are refused only for a true pair of spellings" (
  written: [[Written; 2]; 3],
) {
  listings = List.filled_by(written.size, number => {
    volumes = written[number].map(spelling => spelling.text).join(",")
    listing_on(number + 1, none, [file_line("a", 1, volumes)])
  })

  var uses = List<(Written, Text)>()
  for number, spellings in written {
    for spelling in spellings { uses.push((spelling, "{spelling.text} in listing{number}")) }
  }

  catalog = catalog_of(listings) catch Mismatch(mismatch) {
    message = Text("{mismatch}").replace("\"", "")
    expect any (first, first_use) in uses {
      any (second, second_use) in uses {
        first != second
          and first.volume == second.volume
          and message.contains("{first_use} and {second_use}")
      }
    }

    return
  }

  expect catalog.volumes.size == Set.of(uses.map(((spelling, _)) => spelling.volume)).size
}
