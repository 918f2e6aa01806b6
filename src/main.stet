// restore-points FOLDER
//
// Reads a folder of backup listings, and browses them on the terminal.
import cli
import io
import screen_io { ScreenIo }
import terminal
import extra/term_ui as ui
import ./app { App }
import ./catalog { Builder, Catalog }
import ./listing
import ./view

// Shows records as they stood on any date, and the backup volumes needed to restore them.
data Options {
  folder: cli.File,  // the folder that has a listing for each backup
}

Options is cli.Cli { folder as "FOLDER" }

// How long the program has to finish after a signal such as SIGTERM.
const time_to_stop = 5s

type Failure { message: LogLine }

// Every file but a hidden one has to be a listing. If one were passed over for its name, a date
// would silently show an earlier backup.
fn load(folder: Path) -> Catalog {
  var builder = Builder.new()
  for name in io.list_names(folder) {
    if name.starts_with(".") { continue }
    text = io.read_text("{folder}/{name}")
    parsed = listing.parse(text) catch e { fail Failure { message: "{name}: {e}" } }
    builder.add(parsed)
  }

  builder.finish()
}

// Takes over the terminal, runs the view until it ends, and then puts the terminal back.
fn run_on_screen(records: Catalog) -> ui.Ending {
  var state = view.Screen.new(App.new(records))
  (ending, received) = terminal.full_screen(time_to_stop, screen => with ScreenIo = screen.io() {
    ui.run(edit state, (edit draft, edit provider) => with ui.View = edit provider {
      view.show(edit draft, records)
    })
  }) catch e {
    fail Failure { message: "can't use the terminal: {e}" }
  }

  // If a signal stopped the program, it exits by that signal once main has returned.
  if received is some(signal) { Signals.exit_with_signal(signal) }
  ending
}

fn main() -> u8 {
  options = cli.read<Options>("restore-points") catch e { return cli.report(e) }
  ending = run_on_screen(load(options.folder.path())) catch e {
    return match e {
      Failure(failure) => io.report(1, "restore-points: {failure.message}")
      catalog.Mismatch(mismatch) => io.report(1, "restore-points: {mismatch}")
      io.Error(reason) => io.report(1, "restore-points: {reason}")
    }
  }

  match ending {
    :quit => 0
    :interrupted => 130  // as a shell reports Ctrl-C
  }
}
