// bookmerge LEFT RIGHT
//
// Shows two bookmark collections side by side.
import cli
import io
import screen_io { ScreenIo }
import terminal
import extra/term_ui as ui
import ./address
import ./app { App }
import ./bookmarks { Entry }
import ./sources { Sources }
import ./view

// Combines two bookmark files, as browsers export them in HTML, into one.
data Options {
  left: cli.File,   // one collection
  right: cli.File,  // the other
}

Options is cli.Cli { left as "LEFT", right as "RIGHT" }

// How long the program has to finish after a signal such as SIGTERM.
const time_to_stop = 5s

type Failure { message: LogLine }

fn load(file: cli.File) -> List<Entry> {
  contents = io.read(file.path()) catch e { fail Failure { message: "can't read {e}" } }
  bookmarks.read(contents) catch problem {
    fail Failure { message: "can't read {file}: {problem.message}" }
  }
}

// Takes over the terminal, runs the view until it ends, and then puts the terminal back.
fn run_on_screen(edit app: App) -> ui.Ending {
  (ending, received) = terminal.full_screen(time_to_stop, screen => with ScreenIo = screen.io() {
    ui.run(edit app, (edit draft, edit provider) => with ui.View = edit provider {
      view.show(edit draft)
    })
  }) catch e {
    fail Failure { message: "can't use the terminal: {e}" }
  }

  // If a signal stopped the program, it exits by that signal once main has returned.
  if received is some(signal) { Signals.exit_with_signal(signal) }
  ending
}

fn run(options: Options) -> u8 {
  (left, right) = (options.left, options.right)
  var app =
    App.new(Sources.new(left.text(), load(left), right.text(), load(right), address.usual_tracking))
  match run_on_screen(edit app) {
    :quit => 0
    :interrupted => 130  // as a shell reports Ctrl-C
  }
}

fn main() -> u8 {
  options = cli.read<Options>("bookmerge") catch e { return cli.report(e) }
  run(options) catch failure { io.report(1, "bookmerge: {failure.message}") }
}
