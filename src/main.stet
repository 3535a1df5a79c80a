// namesakes FOLDER
//
// Runs the board on the terminal, and saves the study in FOLDER after every change.
import cli
import io
import screen_io { ScreenIo }
import tasks
import terminal
import extra/term_ui as ui
import ./app { App }
import ./example
import ./saving { Saver }
import ./storage
import ./studies { Study }
import ./view

// Sorts old records among ancestors who share a name. Your work is kept in FOLDER.
data Options {
  folder: cli.File,
  example: Bool,  // if FOLDER is new, fill it with sixty invented records
}

Options is cli.Cli { folder as "FOLDER" }

// How long the program has to finish after a signal such as SIGTERM.
const time_to_stop = 5s

type Failure { message: LogLine }

type State { app: App, saver: Saver }

// Runs the view, with the watch on records.json beside it.
fn run_view(edit state: State) -> ui.Ending {
  folder = state.saver.folder
  redraw = tasks.Notify.new()
  options = ui.Options { redraw_on: redraw }
  with saving.Watch = saving.Watcher.new(state.app.board) {
    tasks.cancel_when(
      () => ui.run(
        edit state,
        options,
        (edit draft, edit provider) => with ui.View = edit provider {
          view.show(edit draft.app)
          draft.saver.autosave(draft.app)
          if draft.saver.problem() is some(problem) { view.warn_not_saved(draft.app, problem) }
        },
      ),
      () => saving.watch_records(folder, redraw),
    )
  }
}

// Takes over the terminal, runs the view until it ends, and then puts the terminal back.
fn run_on_screen(edit state: State) -> ui.Ending {
  (ending, received) = terminal.full_screen(time_to_stop, screen => with ScreenIo = screen.io() {
    run_view(edit state)
  })

  // If a signal stopped the program, it exits by that signal once main has returned.
  if received is some(signal) { Signals.exit_with_signal(signal) }
  ending
}

fn run(options: Options) -> ui.Ending {
  // It ends with no complaint only if that was made sure of after the last key.
  claim if succeeds {
    after run_on_screen(shown) returned _ {
      any Saver.make_sure(_, saved) returned _ { saved.board.study == shown.app.board.study }
    }
  }

  folder = options.folder.path()
  _lock = storage.open(folder) catch e {
    if e.reason is :busy {
      fail Failure { message: "that folder is open in another window" }
    }

    fail Failure { message: "can't open the folder: {e}" }
  }

  saved = storage.load(folder) catch e { fail Failure { message: "can't read records.json: {e}" } }
  app = App.new(saved else if options.example { example.four_john_hales() } else { Study.new("") })
  saver = Saver.start(folder, saved, app) catch e { fail Failure { message: "can't save: {e}" } }

  var state = State { app, saver }
  ending = run_on_screen(edit state) catch e {
    fail Failure { message: "can't use the terminal: {e}" }
  }

  state.saver.make_sure(state.app) catch e {
    Console.print(storage.encode(state.app.board.study))
    fail Failure { message: "can't save, so records.json is printed above: {e}" }
  }

  ending
}

fn main() -> u8 {
  claim result != 0 or run never failed

  options = cli.read<Options>("namesakes") catch e { return cli.report(e) }
  ending = run(options) catch failure { return io.report(1, "namesakes: {failure.message}") }
  match ending {
    :quit => 0
    :interrupted => 130  // as a shell reports Ctrl-C
  }
}
