// namesakes FOLDER
//
// Runs the board on the terminal, and saves the study in FOLDER after every change.
import cli
import io
import json
import screen_io { ScreenIo }
import terminal
import extra/term_ui as ui
import ./app { App }
import ./example
import ./storage
import ./studies { Study }
import ./styles
import ./view

// Sorts old records among ancestors who share a name. Your work is kept in FOLDER.
data Options {
  folder: cli.File,
  example: Bool,  // if FOLDER is new, fill it with sixty invented records
}

Options is cli.Cli { folder as "FOLDER" }

// How long the program has to finish after a signal such as SIGTERM.
const time_to_stop = 5s
const retry_interval = 2s

type Failure { message: LogLine }

type State {
  app: App,
  saved_revision: Size,
  own_versions: storage.OwnVersions,
  save_problem: Text? = none,
}

fn save_changes(folder: Path, edit state: State) {
  // A change counts as saved only once the current board has been written.
  claim before storage.save(_, board, _) { board == (old state).app.board.value }
  claim if succeeds { state.saved_revision == state.app.revision }
  claim state.saved_revision == old state.saved_revision or storage.save returned _

  // An earlier save isn't enough, since the file may have changed.
  claim if succeeds {
    storage.save returned _ or any io.read(_) returned contents {
      json.decode_saved<Study>(contents) returns found and found == state.app.board.study
    }
  }

  if state.saved_revision == state.app.revision { return }
  storage.save(folder, state.app.board.value, edit state.own_versions)
  state.saved_revision = state.app.revision
  state.save_problem = none
}

fn autosave(folder: Path, edit state: State) {
  is_retry_due = state.save_problem is not none and ui.every("retry", retry_interval)
  if ui.has_changed("revision", "{state.app.revision}") or is_retry_due {
    save_changes(folder, edit state) catch e { state.save_problem = "{e}" }
  }

  if state.save_problem is some(problem) {
    ui.text("NOT SAVED, still trying: {problem}", style: styles.bad)
  }
}

// Takes over the terminal, runs the view until it ends, and then puts the terminal back.
fn run_on_screen(folder: Path, edit state: State) -> ui.Ending {
  (ending, received) = terminal.full_screen(time_to_stop, screen => with ScreenIo = screen.io() {
    ui.run(edit state, (edit draft, edit provider) => with ui.View = edit provider {
      view.show(edit draft.app)
      autosave(folder, edit draft)
    })
  })

  // If a signal stopped the program, it exits by that signal once main has returned.
  if received is some(signal) { Signals.exit_with_signal(signal) }
  ending
}

fn run(options: Options) -> ui.Ending {
  // It ends with no complaint only if that was made sure of after the last key.
  claim if succeeds {
    after run_on_screen(_, _) returned _ { save_changes returned _ }
  }

  folder = options.folder.path()
  _lock = storage.open(folder) catch e {
    if e.reason is :busy {
      fail Failure { message: "that folder is open in another window" }
    }

    fail Failure { message: "can't open the folder: {e}" }
  }

  saved = storage.load(folder) catch e { fail Failure { message: "can't read records.json: {e}" } }
  var own_versions = storage.OwnVersions.new(saved)
  app = App.new(saved else if options.example { example.four_john_hales() } else { Study.new("") })

  // It's better to learn that the folder can't be written before typing anything.
  storage.save(folder, app.board.value, edit own_versions) catch e {
    fail Failure { message: "can't save: {e}" }
  }

  var state = State { saved_revision: app.revision, app, own_versions }
  ending = run_on_screen(folder, edit state) catch e {
    fail Failure { message: "can't use the terminal: {e}" }
  }

  save_changes(folder, edit state) catch e {
    Console.print(storage.encode(state.app.board.study))
    fail Failure { message: "can't save, so records.json is printed above: {e}" }
  }

  ending
}

fn main() -> u8 {
  options = cli.read<Options>("namesakes") catch e { return cli.report(e) }
  ending = run(options) catch failure { return io.report(1, "namesakes: {failure.message}") }
  match ending {
    :quit => 0
    :interrupted => 130  // as a shell reports Ctrl-C
  }
}
