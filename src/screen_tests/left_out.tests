// What the browser shows and prints when listings disagree about a file.
import ../catalog { Catalog, Volume }
import ../fixtures { catalog_of, file_line, march, weekday, with_register }
import ../keyboard { Browser, down }
import ../model { Model, Night, Record }
import ../report { Request }
import ../report_line { texts }
import ../restore_list

// Tuesday's backup deletes land/a, but Wednesday's builds on Monday's and doesn't mention it.
fn disagreeing_week() -> Catalog {
  catalog_of([
    monday(),
    weekday("tue", "mon", ["deleted land/a"]),
    weekday("wed", "mon", []),
    weekday("thu", "wed", []),
    weekday("fri", "thu", ["deleted land/a"]),
  ])
}

fn monday() -> Text {
  weekday("mon", none, [file_line("land/a", 1, "A"), file_line("tax/k", 1, "B")])
}

const to_wednesday = "d2026-03-04\r"

test "a file that's left out has no row and needs no volume, but a list names it" {
  var browser = Browser(disagreeing_week())
  expect not browser.press("{to_wednesday}//\r").contains("land")
  _ = browser.press("p")
  expect browser.screen.printout() == """
    To restore / as of 2026-03-04
    Backup: wed, taken 2026-03-04 02:00
    Unavailable: none
    Recoverable: 1 of 1 file
    Left out, because listings disagree: 1 file

    Volumes needed (1):
      B

    Left out (1):
      /land/a

    """
}

test "another folder's list doesn't mention it" {
  var browser = Browser(with_register(disagreeing_week(), "site * Suva"))
  _ = browser.press(to_wednesday + down + each("p", "f", "s"))
  printed = browser.screen.printout()
  expect printed.contains(" /tax/ as of") and not printed.contains("Left out")
}

test "the screen counts it at just the backups whose own chains give it" {
  var browser = Browser(disagreeing_week(), each((80, 24), (40, 12)))
  day = each(1..7)
  key = each("", down, "l", "v")
  var shown = browser.press("d2026-03-0{day}\r{key}")
  if key == "v" { shown = browser.toggle("A") }
  expect if day is 4 | 5 {
    shown.contains("1 file is left out")
  } else {
    not shown.contains("left out")
  }
}

test "a site report names the files that an empty complete backup left out" {
  records = catalog_of([monday(), weekday("tue", none, []), weekday("wed", "mon", [])])
  var browser = Browser(with_register(records, "site * Suva"))
  expect browser.press("").contains("2 files are left out")
  _ = browser.press("s")
  expect browser.screen.printout() == """
    Sites for / as of 2026-03-04
    Backup: wed, taken 2026-03-04 02:00
    Unavailable: none
    Recoverable: 0 of 0 files
    Safe from the loss of any one site: 0 of 0 files
    Left out, because listings disagree: 2 files

    Left out (2):
      /land/a
      /tax/k

    """
}

test "each file that a backup's chain gives is either restored or named, and never both" (
  nights: [Night; 9],
) {
  var model = Model {}
  for night in nights { model.add(night) }
  records = catalog_of(List.filled_by(nights.size, number => model.listing(number)))
  unavailable = Set<Volume>()
  for backup in 0..nights.size {
    for folder in ["", "land/"] {
      request = Request { folder, date: march(31), backup, unavailable }
      printed = texts(restore_list.list_for(records, request, with_files: true)).join("\n")
      (restored, named) = printed.cut_text("\nLeft out (")
      for record in Record.all {
        is_given = record.path.starts_with(folder) and model.given_by_chain(backup).has(record)
        mentions = [restored, named else ""].count(part => part.contains(" /{record.path}"))
        expect mentions == if is_given { 1 } else { 0 }
      }
    }
  }
}
