// restore-points FOLDER
//
// Reads a folder of backup listings, browses them on the terminal, and then prints the restore
// lists and site reports that were chosen.
import cli
import io
import screen_io { ScreenIo }
import terminal
import extra/term_ui as ui
import ./app { App }
import ./catalog { Builder, Catalog }
import ./listing
import ./register { Register }
import ./view { Screen }

// Shows records as they stood on any date, and the backup volumes needed to restore them.
data Options {
  folder: cli.File,  // the folder that has a listing for each backup
}

Options is cli.Cli { folder as "FOLDER" }

// How long the program has to finish after a signal such as SIGTERM.
const time_to_stop = 5s

type Failure { message: LogLine }

// Every file but a hidden one has to be a listing or the register. If one were passed over for its
// name, a date would silently show an earlier backup.
fn load(folder: Path) -> Catalog {
  var builder = Builder.new()
  var found: (Text, Register)? = none
  for name in io.list_names(folder) {
    if name.starts_with(".") { continue }
    text = io.read_text("{folder}/{name}")
    if not register.is_register(text) {
      parsed = listing.parse(text) catch e { fail Failure { message: "{name}: {e}" } }
      builder.add(name, parsed)
    } else if found is some((first, _)) {
      fail Failure { message: "{name}: there's already a register of sites, {first}" }
    } else {
      found = (name, register.parse(text) catch e { fail Failure { message: "{name}: {e}" } })
    }
  }

  var records = builder.finish()
  if found is some((name, listed)) {
    records.place_volumes(listed) catch e { fail Failure { message: "{name}: {e}" } }
  }

  records
}

// Takes over the terminal, even if the output is going to a file, and puts it back at the end.
fn run_on_screen(edit state: Screen, records: Catalog) -> ui.Ending {
  (ending, received) = terminal.take_over_output(
    () => terminal.full_screen(time_to_stop, screen => {
      with ScreenIo = screen.io() {
        ui.run(edit state, (edit draft, edit provider) => with ui.View = edit provider {
          view.show(edit draft, records)
        })
      }
    })
  ) catch e {
    fail Failure { message: "can't use the terminal: {e}" }
  }

  // If a signal stopped the program, it exits by that signal once main has returned.
  if received is some(signal) { Signals.exit_with_signal(signal) }
  ending
}

fn run(options: Options) -> u8 {
  records = load(options.folder.path())
  var state = Screen.new(App.new(records))
  if run_on_screen(edit state, records) is :interrupted { return 130 }  // as a shell reports Ctrl-C

  io.write_stdout(state.printout()) catch e { fail Failure { message: "can't print: {e}" } }
  0
}

fn main() -> u8 {
  // No listing or register is ever changed, even if the limits in package.stet are widened.
  claim never uses files except [files.read]

  options = cli.read<Options>("restore-points") catch e { return cli.report(e) }
  run(options) catch e {
    match e {
      Failure(failure) => io.report(1, "restore-points: {failure.message}")
      catalog.Mismatch(mismatch) => io.report(1, "restore-points: {mismatch}")
      io.Error(reason) => io.report(1, "restore-points: {reason}")
    }
  }
}
