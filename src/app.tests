// Compares the browser with a model that keeps a whole snapshot for each day. The model writes the
// listings from its snapshots, so the browser has to work its way back to them.
import ./fixtures { catalog_of, file_line, find_volume, listing_on, march }
import ./report { Request }
import ./report_line { texts }
import ./restore_list

// In the order of their paths.
table Record | path: Str {
  birth      | "births.db"
  deed       | "land/deeds/1.pdf"
  map        | "land/map.tif"
  landing    | "landings/log"
}

type Tape = a | b | c | d | e

// A version is known by the day that it was modified. With so few, a file often goes back to one.
type Edition = Int where 1 <= it <= 3
type Edit = write(Record, Edition) | remove(Record)

// `base` chooses the earlier day to build on. Each file is stored in two pieces.
data Day { edits: List<Edit>, base: u8?, tapes: (Tape, Tape) }

type Model {
  snapshots: List<Map<Record, Edition>> = [],
  copies: List<(Record, Edition, List<Text>)> = [],
  listings: List<Text> = [],
}

fn Model.add_day(edit self, day: Day) {
  var now = @snapshots.last() else Map()
  for change in day.edits {
    match change {
      :write(record, edition) => now[record] = edition
      :remove(record) => _ = now.swap_remove(record)
    }
  }

  today = @snapshots.size
  base: Int? = if today > 0 and day.base is some(choice) { choice % today } else { none }
  var lines = List<Text>()
  for record in Record.all {
    was = if base is some(earlier) { @snapshots[earlier].get(record) } else { none }
    edition = now.get(record) else {
      if was is not none { lines.push("deleted {record.path}") }
      continue
    }

    // A deleted edition comes back only by being stored, but one backup's copy is enough.
    if was != edition or not @has_had(record, edition) {
      tapes: List<Text> = ["{day.tapes.0}", "{day.tapes.1}"]
      lines.push(file_line(record.path, edition, tapes.join(",")))
      @copies.push((record, edition, tapes))
    }
  }

  @listings.push(listing_on(today + 1, base.map(earlier => earlier + 1), lines))
  @snapshots.push(now)
}

// Whether the file has had this edition since it was last absent.
fn Model.has_had(self, record: Record, edition: Edition) -> Bool {
  for snapshot in reverse @snapshots {
    if (snapshot.get(record) else return false) == edition { return true }
  }

  false
}

fn Model.can_read(self, record: Record, edition: Edition, tapes: [Text]) -> Bool {
  @copies.any(
    kept => kept.0 == record and kept.1 == edition and kept.2.all(tape => tapes.has(tape))
  )
}

// Returns the edition that restoring to this day from these tapes would give.
fn Model.best(self, record: Record, day: Int, tapes: [Text]) -> Edition? {
  for snapshot in reverse @snapshots[..day + 1] {
    edition = try snapshot.get(record)
    if @can_read(record, edition, tapes) { return edition }
  }

  none
}

// Returns each file's path, the day it was modified, and the day of the version that can be had.
fn files_shown(app: App, records: Catalog) -> List<(Text, Int, Int?)> {
  var shown = List<(Text, Int, Int?)>()
  for row in app.rows {
    :file(number) = row.kind else continue
    days = records.files[number].versions.map(version => time.date(version.content.modified).day)
    shown.push(match app.fates[number] {
      :absent => panic("an absent file has a row")
      :recoverable(source) => (row.path, days[source.version], days[source.version])
      :lost(version, older) => (row.path, days[version], older.map(source => days[source.version]))
    })
  }

  shown
}

test "every date shows that day's snapshot, and prints enough to restore it" (
  days: List<Day>,
  gone: List<Tape>,
) {
  var model = Model {}
  model.add_day(Day { edits: [:write(:deed, 1), :write(:map, 1)], base: none, tapes: (:a, :b) })
  for day in days.first_items(10) { model.add_day(day) }
  unavailable = gone.first_items(2).map(tape => "{tape}")
  available = Tape.all.map(tape => "{tape}").filter(name => not unavailable.has(name))

  records = catalog_of(model.listings.reversed())
  var app = App.new(records)
  app.set_unavailable(records, Set.of(unavailable.filter_map(name => find_volume(records, name))))
  app.set_filter(records, Filter { text: "/" })  // This opens every folder.

  for day, snapshot in model.snapshots {
    app.choose_date(records, march(day + 1))
    var expected = List<(Text, Int, Int?)>()
    for record in Record.all {
      edition = snapshot.get(record) else continue
      expected.push((record.path, edition, model.best(record, day, available)))
    }

    expect files_shown(app, records) == expected

    request = Request { folder: "land/", date: app.date, backup: day, unavailable: app.unavailable }
    lines = texts(restore_list.list_for(records, request))
    fetched = Tape.all.map(tape => "{tape}").filter(name => lines.has("  {name}"))
    expect fetched.all(name => available.has(name))
    for record, edition in snapshot {
      is_inside = record is :deed | :map
      best = model.best(record, day, available)
      expect lines.has("  /{record.path}") == (is_inside and best != edition)
      if is_inside { expect model.best(record, day, fetched) == best }
    }
  }
}
