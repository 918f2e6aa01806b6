// Choosing a restore list or a site report: its dialog, and what's printed on quitting.
import ../catalog { Catalog }
import ../fixtures { catalog_of, first_version, new_version, weekday, with_register }
import ../keyboard { Browser }

// The last backup's restore list has every part that one can have.
fn troubled_week() -> Catalog {
  records = catalog_of([
    weekday("mon", none, [
      first_version("a", "A"),
      first_version("b", "B,C"),
      first_version("c", "A"),
    ]),
    weekday("tue", "mon", ["deleted c"]),
    weekday("wed", "mon", [new_version("b", "D")]),
  ])

  with_register(records, "site A,B Apia\nsite C Nauru\nsite D Suva\nunavailable D")
}

test "a list's parts are printed in order, each with its own indents" {
  var browser = Browser(troubled_week())
  _ = browser.press("f")
  expect browser.screen.printout() == """
    To restore / as of 2026-03-04
    Backup: wed, taken 2026-03-04 02:00
    Unavailable: all of Suva
    Recoverable: 1 of 2 files
    Left out, because listings disagree: 1 file

    Volumes needed (1):
      Apia (1):
        A
          /a  in backup mon

    More volumes, for older versions (2):
      Apia (1):
        B
          2026-03-01 01:00  older version of /b  (piece 1 of 2)  in backup mon
      Nauru (1):
        C
          2026-03-01 01:00  older version of /b  (piece 2 of 2)  in backup mon

    Lost files (1):
      /b
        2026-03-03 01:00  lost without D
        2026-03-01 01:00  older version, offered from B, C

    Left out (1):
      /c

    """
}

test "in a dialog, just the title and the headings are bold, and just a repeated day is dimmed" {
  var browser = Browser(troubled_week(), (80, 40))
  shown = browser.press("f")
  first = try shown.lines().find_where(line => line.contains("To restore"))
  last = try shown.lines().find_where(line => line.contains(" /c "))

  var bold = List<Text>(), dimmed = List<(Text, Text)>()
  for row in browser.draw().runs()[first..last + 1] {
    // This passes over the borders, and the one column of the tree that shows beside the dialog.
    words = row.filter(run => run.text.bytes.count(byte => byte.is_letter() or byte.is_digit()) > 1)
    whole_row = keyboard.squeezed(words.map(run => run.text).join(""))
    for run in words {
      if run.style.bold { bold.push(run.text.trim()) }
      if run.style.dim { dimmed.push((run.text.trim(), whole_row)) }
    }
  }

  expect bold == [
    "To restore / as of 2026-03-04",
    "Volumes needed (1):",
    "Apia (1):",
    "More volumes, for older versions (2):",
    "Apia (1):",
    "Nauru (1):",
    "Lost files (1):",
    "Left out (1):",
  ]

  // These are the second rows of the two pieces' lines.
  expect dimmed == [("2026-03-01", "2026-03-01 mon"), ("2026-03-01", "2026-03-01 mon")]
}
