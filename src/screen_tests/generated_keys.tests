// Types generated keys into the browser, and compares what it draws and prints with expected.tests.
import ../fixtures { catalog_of, with_register }
import ../keyboard { Browser, down, escape, home, left, right, squeezed }
import ../model { Model, Night, Place, Tape }
import ./expected { Held }

type Step = toggle(Tape) | back | forward | type_date(Day) | clear_marks | only_lost
type SiteStep = toggle_site(Place) | only_dependent | other(Step)
type Day = Int where 10 <= it <= 20

// What the user has chosen, apart from the marks.
type Choice { day: Int, backup: Int?, only_lost: Bool = false, only_dependent: Bool = false }

// Every row that the tree can have, in order, with its name.
const nodes: List<(Text, Text)> = [
  ("", "/"),
  ("land/", "land/"),
  ("land/deeds/", "deeds/"),
  ("land/deeds/1.pdf", "1.pdf"),
  ("land/map.tif", "map.tif"),
  ("landings/", "landings/"),
  ("landings/log", "log"),
]

// This has room for the longest list, so that it needn't be scrolled.
const height = 48

// Marks or unmarks a tape, if any listing names it, and returns the keys that do the same.
fn toggle(edit model: Model, tape: Tape) -> Text {
  row = expected.sorted_tapes(model.copies).find(tape) else return ""
  if not model.marked.swap_remove(tape) { model.marked.add(tape) }
  for site_row, place in model.sites() {
    below = model.tapes_at(place).find(tape) else continue
    return "v{home}{down.repeat(site_row)}{right}{down.repeat(below + 1)} {left}v"
  }

  "v{home}{down.repeat(row)} v"
}

fn toggle_site(edit model: Model, place: Place) -> Text {
  row = model.sites().find(place) else return ""
  was_gone = expected.is_gone(model, place)
  for tape in model.tapes_at(place) {
    if was_gone { model.marked.swap_remove(tape) } else { model.marked.add(tape) }
  }

  "v{home}{down.repeat(row)} v"
}

// Takes the step in the model, and returns its keys.
fn take_step(edit model: Model, edit choice: Choice, step: Step) -> Text {
  match step {
    :toggle(tape) => toggle(edit model, tape)
    :back | :forward => {
      next = (choice.backup else -1) + if step is :back { -1 } else { 1 }
      if model.backups.get(next) is some(backup) {
        (choice.day, choice.backup) = (backup.day(), next)
      }

      if step is :back { "[" } else { "]" }
    }
    :type_date(day) => {
      choice.day = day
      choice.backup = Size.of(model.backups.count(backup => backup.day() <= day) - 1)
      "d2026-03-{day}\r"
    }
    :clear_marks => {
      model.marked = Set()
      "vav"
    }
    :only_lost => {
      choice.only_lost = not choice.only_lost
      "l"
    }
  }
}

fn check_heading(lines: [Str], model: Model, choice: Choice) {
  expect lines[0].starts_with("Records as of 2026-03-{choice.day} ")
  if choice.backup is some(number) {
    backup = model.backups[number]
    kind = if backup.base is some(base) { "changes since n{base}" } else { "complete" }
    expect lines[1]
      == "Backup {number + 1} of {model.backups.size}, taken {backup.time()}: n{number}, {kind}"
  } else {
    expect lines[1].starts_with("No backup had been taken by then.")
  }

  marked = Tape.all.filter(tape => model.marked.has(tape))
  expect lines[2]
    == if marked.is_empty() {
      "All volumes are available."
    } else {
      "{marked.size.with_noun("volume")} unavailable: {expected.marks_text(model)}"
    }

  match expected.left_out_under(model, "", choice.backup).size {
    0 => expect lines[3].starts_with("╭")
    1 => expect lines[3] == "1 file is left out, because listings disagree."
    count => expect lines[3] == "{count} files are left out, because listings disagree."
  }
}

// Chooses the selected folder, whose list or report has to be both shown and kept for printing.
fn check_printing(edit browser: Browser, key: Str, title: Str, lines: [Text]) {
  _ = browser.press(key)
  expect browser.lines_in(title) == lines + ["escape back q print and quit"]
  _ = browser.press(escape)

  printed = browser.screen.printout().lines().filter(line => not line.is_empty()).map(squeezed)
  text = "{printed.join("\n")}\nTo restore"
  expect ["To restore", "Sites for"].any(next => text.contains("{lines.join("\n")}\n{next}"))
}

fn is_kept(model: Model, file: Held, choice: Choice) -> Bool {
  kinds = [
    (choice.only_lost, file.is_lost()),
    (choice.only_dependent, expected.is_dependent(model, file, choice.backup)),
  ]

  kinds.all(((is_on, _)) => not is_on) or kinds.has((true, true))
}

fn tree_title(choice: Choice) -> Text {
  if not choice.only_dependent {
    return if choice.only_lost { "Lost records" } else { "Records" }
  }

  `Records matching "/" that ` + if choice.only_lost { "are lost or depend" } else { "depend" }
}

fn check_folder(edit browser: Browser, model: Model, choice: Choice, path: Str, files: [Held]) {
  expect browser.details()[1..] == expected.folder_details(model, files, choice.backup)
  backup = choice.backup else return
  for (key, width) in [("f", 100), ("p", 80)] {
    browser.session.resize((width, height))  // f's longest line wraps in 80 columns.
    list = expected.restore_list(model, path, choice.day, backup, with_files: key == "f")
    check_printing(edit browser, key, "Restore list", list)
  }

  if model.places is not none {
    report = expected.site_report(model, path, choice.day, backup)
    check_printing(edit browser, "s", "Site report", report)
  }
}

fn check_file(edit browser: Browser, model: Model, choice: Choice, file: Held) {
  backup = choice.backup else panic("only a backup holds a file")
  expect browser.details()[1..] == expected.file_details(model, file, backup)
  _ = browser.press("\r")
  expect browser.lines_in("Versions of /{file.record.path}")
    == expected.versions(model, file, backup)
  _ = browser.press(escape)
}

// Selects each row in turn, and checks all that's shown of it.
fn check_screen(edit browser: Browser, model: Model, choice: Choice) {
  check_heading(browser.press(home).lines(), model, choice)
  var rows: List<Text> = ["Name Size Modified State"]
  for (path, name) in nodes {
    files = expected.held_under(model, path, choice.backup)
    if not path.is_empty() {
      if not files.any(file => is_kept(model, file, choice)) { continue }
      _ = browser.press(down)
    }

    if name.ends_with("/") {
      rows.push(expected.folder_row(name, files))
      check_folder(edit browser, model, choice, path, files)
    } else {
      rows.push(expected.file_row(name, files[0]))
      check_file(edit browser, model, choice, files[0])
    }
  }

  expect browser.lines_in(tree_title(choice)) == rows
}

// Gives the model its backups and marks, and returns a browser that has the same.
fn start(edit model: Model, nights: [Night], marks: [Tape]) -> Browser {
  for night in nights { model.add(night) }

  // The program gets them out of order.
  var records = catalog_of([3, 6, 0, 5, 1, 4, 2].map(number => model.listing(number)))
  if model.register() is some(lines) { records = with_register(records, lines) }
  var browser = Browser(records, (80, height))
  _ = browser.press("//\r")  // This filter opens every folder.
  for tape in marks { _ = browser.press(toggle(edit model, tape)) }
  browser
}

test "the screen follows the listings, the date and the marks" (
  nights: [Night; 7],
  marks: [Tape; 2],
  steps: [Step; 5],
) {
  set_time_limit(120s)
  var model = Model {}
  var browser = start(edit model, nights, marks)
  var choice = Choice { day: model.backups[6].day(), backup: 6 }
  check_screen(edit browser, model, choice)
  for step in steps {
    _ = browser.press(take_step(edit model, edit choice, step))
    check_screen(edit browser, model, choice)
  }
}

test "with a register, it follows the sites too" (
  nights: [Night; 7],
  places: [Place; 5],
  mark: Tape,
  steps: [SiteStep; 5],
) {
  set_time_limit(120s)
  var model = Model { places }
  var browser = start(edit model, nights, [mark])
  var choice = Choice { day: model.backups[6].day(), backup: 6 }
  check_screen(edit browser, model, choice)
  for step in steps {
    _ = browser.press(match step {
      :toggle_site(place) => toggle_site(edit model, place)
      :only_dependent => {
        choice.only_dependent = not choice.only_dependent
        "r"
      }
      :other(usual) => take_step(edit model, edit choice, usual)
    })

    check_screen(edit browser, model, choice)
  }
}
