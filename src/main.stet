// bookmerge LEFT RIGHT OUT
//
// Merges two bookmark collections on the terminal, and writes the results in the new folder OUT.
import cli
import io
import screen_io { ScreenIo }
import terminal
import extra/term_ui as ui
import ./address
import ./app { App }
import ./bookmarks { Entry }
import ./moves { Host, Move }
import ./output
import ./reader
import ./results { Results }
import ./sources { Sources }
import ./view

// Combines two bookmark files, as browsers export them in HTML, into one.
data Options {
  left: cli.File,            // one collection
  right: cli.File,           // the other
  out: cli.File,             // a folder to create, for the combined collection and the record
  tracking: List<Name>,      // also ignore this parameter when comparing addresses
  not_tracking: List<Name>,  // don't ignore this parameter, though it's on the built-in list
  moved: Moved,              // in the new collection, give links to the host OLD the host NEW
}

type Name = Text
  where not it.is_empty() and it.find_in(separators) is none,
    "must be one parameter's name, such as ref"

const separators = ascii_set("?&;=#, ")

type Moved = List<(Host, Host)>
  where Set.of(it.map(((from, _)) => from.lower_ascii())).size == it.size,
    "can't have the same OLD twice"

Options is cli.Cli {
  left as "LEFT",
  right as "RIGHT",
  out as "OUT",
  tracking as "--tracking NAME",
  not_tracking as "--not-tracking NAME",
  moved as "--moved OLD=NEW"
}

fn Options.tracking_list(self) -> List<Text> {
  var names = copy address.usual_tracking
  for name in @tracking { names.push_unique(name) }
  names.filter(name => not @not_tracking.any(excepted => excepted == name))
}

// How long the program has to finish after a signal such as SIGTERM.
const time_to_stop = 5s

type Failure { message: LogLine }

fn load(file: cli.File) -> List<Entry> {
  contents = io.read(file.path()) catch e { fail Failure { message: "can't read {e}" } }
  reader.read(contents) catch problem {
    fail Failure { message: "can't read {file}: {problem.message()}" }
  }
}

// After a failure she stays in the program, so that she can mend the cause and try again.
fn write_results(edit app: App, out: Path) {
  app.wants_to_write = false
  finished = Results.of_merge(app.merge) else panic("she's only asked once all is decided")
  output.save(out, finished) catch e {
    app.notice = "Couldn't write the folder: {e.reason}. Press w to try again."
    return
  }

  app.is_written = true
  ui.quit()
}

// Takes over the terminal, runs the view until it ends, and then puts the terminal back.
fn run_on_screen(edit app: App, out: Path) -> ui.Ending {
  (ending, received) = terminal.full_screen(time_to_stop, screen => with ScreenIo = screen.io() {
    ui.run(edit app, (edit draft, edit provider) => with ui.View = edit provider {
      view.show(edit draft)
      if draft.wants_to_write { write_results(edit draft, out) }
    })
  }) catch e {
    fail Failure { message: "can't use the terminal: {e}" }
  }

  // If a signal stopped the program, it exits by that signal once main has returned.
  if received is some(signal) { Signals.exit_with_signal(signal) }
  ending
}

fn run(options: Options) -> u8 {
  (left, right) = (options.left, options.right)
  moved = options.moved.map(((from, to)) => Move { from, to })
  var app = App.new(
    Sources.new(left.text(), load(left), right.text(), load(right), options.tracking_list(), moved)
  )
  output.rehearse(options.out.path()) catch e {
    fail Failure { message: "can't create the folder {options.out}: {e.reason}" }
  }

  ending = run_on_screen(edit app, options.out.path())
  if app.is_written {
    tally = app.merge.combined.tally
    Console.print("{tally.kept} kept in {options.out.text()}/{results.collection_name}")
    Console.print(
      "{tally.merged} merged and {tally.discarded} discarded, as listed in {options.out.text()}/{results.record_name}"
    )
  } else {
    Log.line("bookmerge: the merge wasn't finished")
  }

  match ending {
    :quit => 0
    :interrupted => 130  // as a shell reports Ctrl-C
  }
}

fn main() -> u8 {
  options = cli.read<Options>("bookmerge") catch e { return cli.report(e) }
  run(options) catch failure { io.report(1, "bookmerge: {failure.message}") }
}
