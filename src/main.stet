// namesakes FOLDER
//
// Runs the board on the terminal, and saves the study in FOLDER after every change.
import cli
import io
import json
import screen_io { ScreenIo }
import tasks
import terminal
import extra/term_ui as ui
import ./app { App }
import ./boards { Board }
import ./example
import ./storage
import ./studies { Study }
import ./styles
import ./view

// Sorts old records among ancestors who share a name. Your work is kept in FOLDER.
data Options {
  folder: cli.File,
  example: Bool,  // if FOLDER is new, fill it with sixty invented records
}

Options is cli.Cli { folder as "FOLDER" }

// How long the program has to finish after a signal such as SIGTERM.
const time_to_stop = 5s
const retry_interval = 2s
const watch_interval = 2s

type Failure { message: LogLine }

type State {
  app: App,
  saved_revision: Size,
  own_versions: storage.OwnVersions,
  save_problem: Text? = none,
}

// The board whose study records.json should hold, or none if it's in need of saving.
shared port Watch = Watched { board, expect_board }

type Watched { expected: Frozen<Board>? }

fn Watched.board(self) -> Frozen<Board>? { @expected }

fn Watched.expect_board(edit self, take board: Frozen<Board>?) { @expected = board }

// A timer in the view would draw the board again at every look, and hold up typing in a large
// study.
fn watch_records(folder: Path, redraw: tasks.Notify) {
  while tasks.sleep(watch_interval) is :woke {
    if Watch.board() is some(board) and not storage.holds(folder, board.study) {
      Watch.expect_board(none)
      redraw.wake_all()
    }
  }
}

fn save_changes(folder: Path, edit state: State) {
  // A change counts as saved only once the current board has been written.
  claim before storage.save(_, board, _) { board == (old state).app.board.value }
  claim if succeeds { state.saved_revision == state.app.revision }
  claim state.saved_revision == old state.saved_revision or storage.save returned _

  // An earlier save isn't enough, since the file may have changed.
  claim state.app.board.study == old state.app.board.study
  claim if succeeds {
    storage.save returned _ or any io.read(_) returned contents {
      json.decode_saved<Study>(contents) returns found and found == state.app.board.study
    }
  }

  was_saved = state.saved_revision == state.app.revision and state.save_problem is none
  if was_saved and storage.holds(folder, state.app.board.study) { return }
  storage.save(folder, state.app.board.value, edit state.own_versions)
  state.saved_revision = state.app.revision
  state.save_problem = none
}

fn autosave(folder: Path, edit state: State) {
  is_due = if state.save_problem is none {
    Watch.board() is none
  } else {
    ui.every("retry", retry_interval)
  }

  if ui.has_changed("revision", "{state.app.revision}") or is_due {
    Watch.expect_board(none)
    save_changes(folder, edit state) catch e { state.save_problem = "{e}" }
    if state.save_problem is none { Watch.expect_board(state.app.board) }
  }

  problem = state.save_problem else return
  warning = "NOT SAVED, still trying: {problem}"
  if state.app.dialog is none {
    ui.text(warning, style: styles.bad)
  } else {
    // A tall box would cover it otherwise.
    ui.overlay(:bottom_left, width: :fill, () => ui.text(warning, style: styles.bad))
  }
}

fn run_view(folder: Path, edit state: State) -> ui.Ending {
  redraw = tasks.Notify.new()
  options = ui.Options { redraw_on: redraw }
  with Watch = Watched { expected: state.app.board } {
    tasks.cancel_when(
      () => ui.run(
        edit state,
        options,
        (edit draft, edit provider) => with ui.View = edit provider {
          view.show(edit draft.app)
          autosave(folder, edit draft)
        },
      ),
      () => watch_records(folder, redraw),
    )
  }
}

// Takes over the terminal, runs the view until it ends, and then puts the terminal back.
fn run_on_screen(folder: Path, edit state: State) -> ui.Ending {
  (ending, received) = terminal.full_screen(time_to_stop, screen => with ScreenIo = screen.io() {
    run_view(folder, edit state)
  })

  // If a signal stopped the program, it exits by that signal once main has returned.
  if received is some(signal) { Signals.exit_with_signal(signal) }
  ending
}

fn run(options: Options) -> ui.Ending {
  // It ends with no complaint only if that was made sure of after the last key.
  claim if succeeds {
    after run_on_screen(_, shown) returned _ {
      any save_changes(_, saved) returned _ { saved.app.board.study == shown.app.board.study }
    }
  }

  folder = options.folder.path()
  _lock = storage.open(folder) catch e {
    if e.reason is :busy {
      fail Failure { message: "that folder is open in another window" }
    }

    fail Failure { message: "can't open the folder: {e}" }
  }

  saved = storage.load(folder) catch e { fail Failure { message: "can't read records.json: {e}" } }
  var own_versions = storage.OwnVersions.new(saved)
  app = App.new(saved else if options.example { example.four_john_hales() } else { Study.new("") })

  // It's better to learn that the folder can't be written before typing anything.
  storage.save(folder, app.board.value, edit own_versions) catch e {
    fail Failure { message: "can't save: {e}" }
  }

  var state = State { saved_revision: app.revision, app, own_versions }
  ending = run_on_screen(folder, edit state) catch e {
    fail Failure { message: "can't use the terminal: {e}" }
  }

  save_changes(folder, edit state) catch e {
    Console.print(storage.encode(state.app.board.study))
    fail Failure { message: "can't save, so records.json is printed above: {e}" }
  }

  ending
}

fn main() -> u8 {
  claim result != 0 or run never failed

  options = cli.read<Options>("namesakes") catch e { return cli.report(e) }
  ending = run(options) catch failure { return io.report(1, "namesakes: {failure.message}") }
  match ending {
    :quit => 0
    :interrupted => 130  // as a shell reports Ctrl-C
  }
}
