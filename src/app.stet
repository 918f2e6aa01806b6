// The state of the browser, and what the user can do to it. This knows nothing about the screen.
import time { Date }
import ./catalog { Catalog, File, Volume }
import ./dependence
import ./left_out
import ./recovery { Fate }
import ./sites { Site }
import ./tree { Filter, Outline, Row }

pub type App {
  pub readonly date: Date,
  // This is none if the date is before the first backup.
  pub readonly backup: Size? = none,
  pub readonly unavailable: Set<Volume> = Set(),
  pub readonly outline: Outline = Outline {},
  // These three follow from the fields above. They're frozen because each key copies the App.
  pub readonly fates: Frozen<List<Fate>> = Frozen.of([]),
  pub readonly is_dependent: Frozen<List<Bool>> = Frozen.of([]),
  pub readonly rows: Frozen<List<Row>> = Frozen.of([]),
  // How many files the backup's own chain gives that aren't in its view.
  pub readonly left_out_count: Size = 0,
  pub readonly selected: Size = 0,
  // What the user last selected. It's kept while it has no row, and is selected when it's back.
  wanted_path: Text = "",
  // The files that the fates were worked out for.
  files: ProofOnly<List<File>> = proof_only([]),
  // The catalog that `is_dependent` was worked out for.
  assessed: ProofOnly<Catalog?> = proof_only(none),
}
  // The fates and the rows are never left over from another backup, or from other marks.
  claim @fates.size == @files.size
  claim every number, file in @files { @fates[number] == fate_at(file, @backup, @unavailable) }
  // Nor is whether each file depends on a site.
  claim @is_dependent.size == @fates.size
  claim if @assessed is some(records) {
    records.files.size == @fates.size and every number, fate in @fates {
      @is_dependent[number] == depends_on_a_site(records, number, fate, @unavailable)
    }
  }
  // Nor is the number of files that are left out.
  claim if @assessed is some(records) { @left_out_count == count_left_out(records, @backup) }
  // A file that the chosen backup doesn't hold has no row.
  claim every row in @rows {
    if row.kind is :file(number) {
      number < @files.size
        and @backup is some(backup)
        and @files[number].timeline.version_at(backup) is not none
    }
  }

// Starts at the last backup, with the marks that the register gives.
pub fn App.new(records: Catalog) -> App {
  last = records.backups.size - 1
  var app = App { date: time.date(records.backups[last].taken) }
  app.reassess(records, last, records.sites?.marked_at_start else Set())
  app
}

pub fn App.choose_date(edit self, records: Catalog, date: Date) {
  claim @date == date and @backup == records.backup_on(date)

  @date = date
  @reassess(records, records.backup_on(date), @unavailable)
}

pub fn App.choose_backup(edit self, records: Catalog, backup: Size) {
  @date = time.date(records.backups[backup].taken)
  @reassess(records, backup, @unavailable)
}

pub fn App.step_back(edit self, records: Catalog) {
  if @backup is some(backup) and backup > 0 { @choose_backup(records, backup - 1) }
}

pub fn App.step_forward(edit self, records: Catalog) {
  next = if @backup is some(backup) { backup + 1 } else { 0 }
  if next < records.backups.size { @choose_backup(records, next) }
}

pub fn App.set_unavailable(edit self, records: Catalog, take volumes: Set<Volume>) {
  @reassess(records, @backup, volumes)
}

pub fn App.toggle_volume(edit self, records: Catalog, volume: Volume) {
  var volumes = @unavailable
  if not volumes.swap_remove(volume) { volumes.add(volume) }
  @set_unavailable(records, volumes)
}

// Marks all of the site's volumes, or clears them if all were marked.
pub fn App.toggle_site(edit self, records: Catalog, site: Site) {
  claim every volume: Volume {
    @unavailable.has(volume)
      == if site.volumes.has(volume) {
        any other in site.volumes { not (old @unavailable).has(other) }
      } else {
        (old @unavailable).has(volume)
      }
  }

  volumes = if site.is_all_marked(@unavailable) {
    @unavailable.difference(Set.of(site.volumes))
  } else {
    site.added_to(@unavailable)
  }

  @set_unavailable(records, volumes)
}

pub fn App.set_filter(edit self, records: Catalog, take filter: Filter) {
  @outline.filter = filter

  // No match is left in a closed folder, and what was selected stays in sight.
  @outline.folds.retain((_, is_open) => is_open)
  var folder = tree.parent_of(@wanted_path)
  while not folder.is_empty() {
    @outline.folds[folder] = true
    folder = tree.parent_of(folder)
  }

  @lay_out(records)
}

pub fn App.selected_row(self) -> read Row { @rows[@selected] }

pub fn App.select(edit self, row: Size) {
  @selected = row
  @wanted_path = @rows[row].path
}

// Opens or closes the selected row, if it's a folder.
pub fn App.set_open(edit self, records: Catalog, is_open: Bool) {
  if @selected_row().kind is not :folder(_, _) { return }
  @select(@selected)
  @outline.folds[@wanted_path] = is_open
  @lay_out(records)
}

// Closes the selected folder, or else moves to the folder around the selection.
pub fn App.go_up(edit self, records: Catalog) {
  if @selected > 0 and @selected_row().kind is :folder(_, true) { return @set_open(records, false) }
  @select(tree.nearest_row(@rows, tree.parent_of(@selected_row().path)))
}

fn fate_at(file: File, backup: Size?, unavailable: Set<Volume>) -> Fate {
  recovery.fate_of(file, backup else return :absent, unavailable)
}

fn depends_on_a_site(records: Catalog, number: Size, fate: Fate, unavailable: Set<Volume>) -> Bool {
  not dependence.needed_sites(records, number, fate, unavailable).is_empty()
}

fn count_left_out(records: Catalog, backup: Size?) -> Size {
  left_out.files_in(records, "", backup else return 0).size
}

// The backup and the marks change only here, together with all that follows from them.
fn App.reassess(edit self, records: Catalog, backup: Size?, take unavailable: Set<Volume>) {
  claim @backup == backup and identical(@unavailable, old unavailable)
  claim identical(@files, records.files) and identical(@assessed, some(records))

  @files = proof_only(records.files)
  @assessed = proof_only(records)
  @fates = Frozen.of(records.files.map(file => fate_at(file, backup, unavailable)))
  @is_dependent = Frozen.of(List.filled_by(records.files.size, number => {
    depends_on_a_site(records, number, @fates[number], unavailable)
  }))

  @left_out_count = count_left_out(records, backup)
  (@backup, @unavailable) = (backup, unavailable)
  @rows = Frozen.of([])  // These were for the old fates.
  @lay_out(records)
}

fn App.lay_out(edit self, records: Catalog) {
  @rows = Frozen.of(tree.rows_of(records.files, @fates, @is_dependent, @outline))
  @selected = tree.nearest_row(@rows, @wanted_path)
}
