// A slow, plain model of the rules in NOTES.md. It works from the lines of the listings, and shares
// no code with the program. Unlike the snapshots in app.tests, its listings may disagree with each
// other, and several may be from one day or one minute.

// In the order of their paths.
pub table Record | path: Str {
  deed           | "land/deeds/1.pdf"
  map            | "land/map.tif"
  landing        | "landings/log"
}

pub type Tape = a | b | c | d | e

// In the order that the register names them, which isn't that of their names.
pub type Place = tallinn | luxembourg | suva

// A version is known by the day in March that it was modified. Backups begin on the 10th.
pub type Edition = Int where 1 <= it <= 3

// `base` chooses the earlier backup to build on, and `lines` has an item for each Record.
pub data Night { gap: Gap, base: u8?, lines: [Line; 3] }

pub table Gap | hours: Int {
  next_day    | 24
  days_later  | 48
  same_day    | 1
  same_minute | 0
}

pub type Line = whole(Edition, Tape) | split(Edition, Tape, Tape) | silent | deleted

// `hour` counts from the start of March.
pub data Backup { name: Text, hour: Int, base: Int?, deleted: List<Record> }
pub data Stored { backup: Int, record: Record, edition: Edition, tapes: List<Tape> }

// `places` has an item for each Tape, or is none if there's no register.
pub data Model {
  backups: List<Backup> = [],
  copies: List<Stored> = [],
  marked: Set<Tape> = Set(),
  places: [Place; 5]? = none,
}

pub fn Backup.day(self) -> Int { @hour / 24 + 1 }

pub fn Backup.time(self) -> Text { "2026-03-{@day()} {(@hour % 24).zero_pad(2)}:00" }

// Leaves out what the program would refuse: a base that isn't earlier, and a deletion in a complete
// backup or of a file that was never stored.
pub fn Model.add(edit self, night: Night) {
  number = @backups.size
  hour = (@backups.last()?.hour else (9 * 24)) + night.gap.hours
  earlier = @backups.count(backup => backup.hour < hour)
  base: Int? = if earlier > 0 and night.base is some(choice) { choice % earlier } else { none }
  var deleted = List<Record>()
  for record in Record.all {
    match night.lines[Int(record)] {
      :whole(edition, tape) =>
        @copies.push(Stored { backup: number, record, edition, tapes: [tape] })
      :split(edition, first, second) =>
        @copies.push(Stored { backup: number, record, edition, tapes: [first, second] })
      :silent => {}
      :deleted => if base is not none and @copies.any(stored => stored.record == record) {
        deleted.push(record)
      }
    }
  }

  @backups.push(Backup { name: "n{number}", hour, base, deleted })
}

pub fn Model.listing(self, number: Int) -> Text {
  backup = @backups[number]
  var text = "backup {backup.name}\ntaken {backup.time().replace(" ", "T")}\n"
  text.add(if backup.base is some(base) { "changes-since n{base}\n" } else { "complete\n" })
  for record in backup.deleted { text.add("deleted {record.path}\n") }
  for stored in @copies.filter(stored => stored.backup == number) {
    content = "2026-03-0{stored.edition}T09:30 {stored.edition}00 sum"
    tapes = stored.tapes.map(tape => "{tape}").join(",")
    text.add("file {content} {tapes} {stored.record.path}\n")
  }

  text + "end\n"
}

// Returns the register's `site` lines. Each also has an entry that matches no volume.
pub fn Model.register(self) -> Text? {
  if @places is none { return none }
  lines = Place.all.map(place => {
    tapes = @tapes_at(place).map(tape => ",{tape}")
    "site spare-{place}*{tapes.join("")} {place}"
  })

  lines.join("\n")
}

// Returns the tapes at this place that any listing names.
pub fn Model.tapes_at(self, place: Place) -> List<Tape> {
  places = @places else return []
  Tape.all.filter(tape => {
    places[Int(tape)] == place and @copies.any(stored => stored.tapes.has(tape))
  })
}

pub fn Model.sites(self) -> List<Place> {
  Place.all.filter(place => not @tapes_at(place).is_empty())
}

// Returns the model with this whole place marked as well.
pub fn Model.without(self, place: Place) -> Model {
  Model { ..self, marked: Set.of(@marked.keys() + @tapes_at(place)) }
}

// Returns the edition that each backup holds.
pub fn Model.history(self, record: Record) -> List<Edition?> {
  var held = List<Edition?>()
  for number, backup in @backups {
    if @copies.first_where(stored => stored.backup == number and stored.record == record)
        is some(stored) {
      held.push(stored.edition)
    } else if backup.base is some(base)
        and not backup.deleted.has(record)
        and held[(held.find_last_where(edition => edition is none) else 0)..].has(held[base]) {
      held.push(held[base])
    } else {
      held.push(none)
    }
  }

  held
}

// Returns the files that there are after restoring a complete backup, and then each of the others
// in this backup's chain. No other listing plays a part.
pub fn Model.given_by_chain(self, number: Int) -> List<Record> {
  backup = @backups[number]
  before: List<Record> = if backup.base is some(base) { @given_by_chain(base) } else { [] }
  Record.all.filter(record => {
    (before.has(record) and not backup.deleted.has(record))
      or @copies.any(stored => stored.backup == number and stored.record == record)
  })
}

// Returns an edition's copies with the best first: those made by `backup` from the last one back,
// and then the later ones.
pub fn Model.copies_of(self, record: Record, edition: Edition, backup: Int) -> List<Stored> {
  every_copy = @copies.filter(stored => stored.record == record and stored.edition == edition)
  every_copy.filter(stored => stored.backup <= backup).reversed()
    + every_copy.filter(stored => stored.backup > backup)
}

pub fn Model.readable(self, record: Record, edition: Edition, backup: Int) -> Stored? {
  @copies_of(record, edition, backup)
    .first_where(stored => stored.tapes.all(tape => not @marked.has(tape)))
}

// Returns what a restore to `backup` would read: the edition that it holds, or else an older one.
pub fn Model.restored(self, record: Record, backup: Int) -> Stored? {
  for held in reverse @history(record)[..backup + 1] {
    if @readable(record, try held, backup) is some(stored) { return stored }
  }

  none
}

test "the model keeps a deletion that a later listing doesn't mention" {
  var model = Model {}
  for line in [Line.whole(1, :a), :deleted, :silent, :whole(2, :b)] {
    model.add(Night { gap: :next_day, base: 0, lines: [line, :silent, :silent] })
  }

  expect model.history(:deed) == [1, none, none, 2]
  expect model.given_by_chain(1).is_empty() and model.given_by_chain(2) == [:deed]
}
