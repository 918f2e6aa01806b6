// These tests run the real main on a fake terminal. Time is simulated, so waiting takes no time.
import sockets { FakeSignals }
import system { FakeDisk, FakeEnv, FakeLog, FakeStdin, FakeStdout }
import unix { FakeTerminal }
import ./fixtures
import ./keyboard { down, escape, right }

const monday = """
  backup monday
  taken 2026-03-02T02:00
  complete
  file 2026-02-27T09:30 1200 9f2c TLL-1,TLL-2 land/parcels.db
  end
  """

fn disk_with_listing() -> FakeDisk {
  var disk = FakeDisk.new()
  disk.files["listings/mon.txt"] = copy monday.bytes
  disk.files["listings/.DS_Store"] = [0xff]
  disk
}

with Env = FakeEnv { vars: Map(), arguments: ["listings"] },
  Fs, Disk = disk_with_listing(),
  Log = FakeLog.new(),
  Signals = FakeSignals.new(),
  Stdin = FakeStdin { input: [], stays_open: true },
  Stdout, Console = FakeStdout.new(),
  Terminal = FakeTerminal.new()

fn has_logged(text: Str) -> Bool { Log.lines.any(line => line.contains(text)) }

test "it shows the backup, q quits, and the terminal is put back" {
  run_as_written()  // If the q were lost, the program would rightly keep running.
  Stdin.after(1s, "q")
  expect main() == 0 and Terminal.mode is :normal
  expect Stdout.out.contains("monday")
}

test "a chosen folder's volumes are printed once the screen has closed" {
  run_as_written()
  Terminal.has_piped_output = each(false, true)
  Stdin.after(1s, "\x1b[Bpq")
  expect main() == 0 and Stdout.out.ends_with("Volumes needed (2):\n  TLL-1\n  TLL-2\n")
}

test "q in a file's versions quits, and prints the lists that were chosen with whole names" {
  run_as_written()
  Fs.files["listings/mon.txt"] = copy fixtures.numbered_listing().bytes
  Stdin.after(1s, "{down}{right}{down}{right}{down}p{escape}")
  Stdin.after(2s, "\r")
  Stdin.after(3s, "q")
  Stdin.after(4s, "\x03")  // If the q did nothing, the test would otherwise never end.
  expect main() == 0 and Terminal.mode is :normal
  expect Stdout.out.ends_with("""
    To restore /civil/births/ as of 2026-03-01
    Backup: full, taken 2026-03-01 02:00
    Unavailable: none
    Recoverable: 4 of 4 files

    Volumes needed (3):
      T-1
      TALLINN-DATA-EMBASSY-0412
      TALLINN-DATA-EMBASSY-0413

    """)
}

test "Ctrl-C isn't a success, and prints nothing" {
  run_as_written()
  Stdin.after(1s, "p\x03")
  expect main() == 130 and not Stdout.out.ends_with("TLL-2\n")
}

test "the terminal is put back after SIGTERM" {
  run_as_written()  // If the signal were lost, the program would rightly keep running.
  Signals.after(1s, :term)
  _ = main()
  expect Terminal.mode is :normal and Signals.exit_signal == :term
}

test "it says so if there's no terminal" {
  Terminal.attached = false
  expect main() == 1 and has_logged("can't use the terminal")
}

test "a damaged listing is named, and nothing is shown" {
  run_as_written()
  Fs.files["listings/tue.txt"] = copy "backup tuesday\ntaken at dawn".bytes
  expect main() == 1 and Stdout.out.is_empty()
  expect has_logged("\"tue.txt\": line 2: expected `taken YYYY-MM-DDTHH:MM`")
}

test "a missing folder is named" {
  run_as_written()
  Env.arguments = ["elsewhere"]
  expect main() == 1 and has_logged("elsewhere")
}

test "a listing that another builds on has to be there" {
  run_as_written()
  Fs.files["listings/mon.txt"] = copy monday.replace("complete", "changes-since sunday").bytes
  expect main() == 1 and has_logged("monday has the changes since sunday, which has no listing")
}

test "listings that don't fit together are refused, with the reason" {
  run_as_written()
  tuesday = monday.replace("monday", "tuesday").replace("03-02", "03-03")
  (listing, reason) = each(
    (copy monday, "two listings are for the backup monday"),
    (
      tuesday.replace("complete", "changes-since tuesday"),
      "tuesday has the changes since tuesday, which isn't earlier",
    ),
    (
      tuesday.replace("complete", "changes-since monday\ndeleted land"),
      "tuesday deletes land, which no earlier backup has as a file",
    ),
    (tuesday.replace("1200", "{Int.max_value()}"), "with tuesday, the files' sizes add up"),
  )
  Fs.files["listings/tue.txt"] = copy listing.bytes
  Stdin.after(1s, "q")  // If they were accepted, the test would otherwise never end.
  expect main() == 1 and Stdout.out.is_empty() and has_logged(reason)
}

test "two volumes that differ only in case are refused, and a listing is named for each" {
  run_as_written()
  for (name, volume) in [("mon", "LUX-01"), ("tue", "lux-01")] {
    text = fixtures.weekday(name, none, [fixtures.file_line("a", 1, volume)])
    Fs.files["listings/{name}.txt"] = copy text.bytes
  }

  if each(false, true) {
    Fs.files["listings/places"] = copy "sites\nsite LUX-* Luxembourg\nsite * Home\nend".bytes
  }

  Stdin.after(1s, "q")  // If they were accepted, the test would otherwise never end.
  expect main() == 1 and Stdout.out.is_empty()
  expect has_logged("the volumes LUX-01 in mon.txt and lux-01 in tue.txt differ only in case")
}

test "a path that begins with a comma is refused, but a later part of one may" {
  run_as_written()
  (ending, exit_code) = each(("A ,B land/a", 1), ("A,B land/,a", 0))
  text = fixtures.weekday("mon", none, ["file 2026-03-01T01:00 5 c1 {ending}"])
  Fs.files["listings/mon.txt"] = copy text.bytes
  Stdin.after(1s, "q")
  expect main() == exit_code
  expect has_logged(`"mon.txt": line 4: the path begins with a comma`) == (exit_code == 1)
}

test "a folder with no listings is refused" {
  run_as_written()
  _ = Fs.files.swap_remove("listings/mon.txt")
  expect main() == 1 and has_logged("the folder has no listings")
}

// Puts the sample in the folder, with this register.
fn use_sample(text: Str) {
  _ = Fs.files.swap_remove("listings/mon.txt")
  for (name, listing) in fixtures.sample_files { Fs.files["listings/{name}"] = copy listing.bytes }
  Fs.files["listings/places"] = copy text.bytes
}

fn register_with(more: Str) -> Text { "sites\n{fixtures.three_sites}\n{more}\nend\n" }

test "the register's volumes start marked, and unmarking them doesn't change it" {
  run_as_written()
  text = register_with("site APIA-* Apia\nunavailable LUX-04")
  use_sample(text)
  Stdin.after(1s, "p\rvapq")
  expect main() == 0 and Fs.files["listings/places"] == text.bytes
  expect Stdout.out.lines().filter(line => line.starts_with("Unavailable: "))
    == ["Unavailable: LUX-04", "Unavailable: none"]
}

test "a register that's damaged or doesn't fit the listings is named, with the cause" {
  run_as_written()
  (text, cause) = each(
    (register_with("").replace("site SUVA-* Suva\n", ""), "the volume SUVA-01 has no site"),
    (register_with("site LUX-* Suva"), `line 5: "LUX-*" is given to both Luxembourg and Suva`),
    (register_with("site SUVA-02 SUVA"), "line 5: the sites Suva and SUVA differ only in case"),
    (register_with("site APIA-* suva"), "line 5: the sites Suva and suva differ only in case"),
    (
      register_with("site LUX-01 Apia vault\nsite LUX-02 Apia  vault"),
      `line 6: the sites "Apia vault" and "Apia  vault" differ only in case or blanks`,
    ),
    (register_with("unavailable LUX-4"), "the unavailable entry LUX-4 matches no volume"),
    (register_with("site APIA-*"), "line 5: expected the site's name"),
    (register_with("").trim_suffix("\nend\n"), "line 4: there's no `end` line"),
  )
  use_sample(text)
  Stdin.after(1s, "q")  // If it were accepted, the test would otherwise never end.
  expect main() == 1 and Stdout.out.is_empty() and has_logged("\"places\": {cause}")
}

test "a slip that would put a volume at the wrong site is named" {
  run_as_written()
  (line, cause) = each(
    ("site SUVA-02 Suva # moved", `line 5: the site's name "Suva # moved" has a #`),
    ("site LUX-1 Suva", "the site entry LUX-1 names no volume"),
    ("site LUX-01 ,LUX-02 Apia", `line 5: the site's name ",LUX-02 Apia" begins with a comma`),
  )
  use_sample(register_with(line))
  Stdin.after(1s, "q")  // If it were accepted, the test would otherwise never end.
  expect main() == 1 and Stdout.out.is_empty() and has_logged("\"places\": {cause}")
}

test "an entry with a star may match nothing, and a site's name may have a comma inside it" {
  run_as_written()
  use_sample(register_with(each("site APIA-* Apia", "site LUX-01 Apia, Samoa")))
  Stdin.after(1s, "q")
  expect main() == 0
}

test "a second register is refused, and both are named" {
  run_as_written()
  use_sample(register_with(""))
  Fs.files["listings/spare"] = copy register_with("").bytes
  Stdin.after(1s, "q")  // If it were accepted, the test would otherwise never end.
  expect main() == 1 and has_logged(`"spare": there's already a register of sites, places`)
}

test "a register alone isn't a listing" {
  run_as_written()
  Fs.files["listings/mon.txt"] = copy register_with("").bytes
  expect main() == 1 and has_logged("the folder has no listings")
}
