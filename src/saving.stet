// When the study is saved, and what may be saved over. storage.stet reads and writes the files.
//
// A save: `Saver.autosave` sees that the study has changed, and `save_board` writes it. If that
// fails, the problem is kept for the screen, and the save is tried again until it works.
//
// An outside change: between saves, `watch_records` finds that records.json has lost the study, and
// wakes the view, whose `autosave` saves again. That brings back a missing file, but fails on
// another's.
import io
import json
import tasks
import extra/term_ui as ui
import ./app { App }
import ./boards { Board }
import ./storage
import ./studies { Study }

pub const retry_interval = 2s
const watch_interval = 2s

// How the latest save went. `revision` is the App's.
type Status = saved(revision: Size) | failed(problem: Text)

pub type Saver { pub readonly folder: Path, own_versions: OwnVersions, status: Status }

// This saves at once, since it's better to learn that the folder can't be written before typing
// anything.
pub fn Saver.start(folder: Path, loaded: Study?, app: App) -> Saver {
  claim if succeeds {
    any save_board(_, board, _) returned _ { board == app.board.value }
  }

  var own_versions = OwnVersions.new(loaded)
  save_board(folder, app.board.value, edit own_versions)
  Saver { folder, own_versions, status: :saved(app.revision) }
}

// Why the work on the screen isn't safe, if it isn't.
pub fn Saver.problem(self) -> Str? {
  if @status is :failed(problem) { problem } else { none }
}

// The view calls this on every pass, after it has handled the keys.
pub fn Saver.autosave(edit self, app: App) {
  is_due = match @status {
    :failed(_) => ui.every("retry", retry_interval)
    :saved(_) => match Watch.state() {
      :expecting(_) => false
      :saw_change => true
      :paused => true  // A panic cut a save short, and the event loop put the old status back.
    }
  }

  if ui.has_changed("revision", "{app.revision}") or is_due {
    Watch.set(:paused)
    @make_sure(app) catch e { @status = :failed("{e}") }
    if @status is :saved(_) { Watch.set(:expecting(app.board)) }
  }
}

// Saves the study, unless that's been done and records.json still has it.
pub fn Saver.make_sure(edit self, app: App) {
  // A change counts as saved only once the current board has been written.
  claim before save_board(_, board, _) { board == app.board.value }
  claim if succeeds { @status == :saved(app.revision) }
  claim @status == old @status or save_board returned _

  // An earlier save isn't enough, since the file may have changed.
  claim if succeeds {
    save_board returned _ or any io.read(_) returned contents {
      json.decode_saved<Study>(contents) returns found and found == app.board.study
    }
  }

  if @status == :saved(app.revision) and is_in_file(@folder, app.board.study) { return }
  save_board(@folder, app.board.value, edit @own_versions)
  @status = :saved(app.revision)
}

// A file that can't be read doesn't count. The save that follows will say why.
fn is_in_file(folder: Path, study: Study) -> Bool {
  found = storage.look_at_records(folder) catch _ { return false }
  found is :study(saved) and saved == study
}

// What this run has read from records.json or may have written there, which is all that it may save
// over. The lock doesn't keep out an editor or a sync, and stays with a folder that's renamed.
type OwnVersions { studies: List<Frozen<Study>> }

fn OwnVersions.new(loaded: Study?) -> OwnVersions {
  OwnVersions { studies: if loaded is some(study) { [Frozen.of(study)] } else { [] } }
}

fn OwnVersions.may_save_over(self, found: storage.Found) -> Bool {
  match found {
    :missing => true
    :damaged => false
    :study(saved) => @studies.any(own => own.value == saved)
  }
}

pub type Replaced {}

pub Replaced is Shown {
  fn text(self) -> LogLine { "records.json was changed outside this window" }
}

// The records go first, since the reports are made again from them at every start.
fn save_board(folder: Path, board: Board, edit own: OwnVersions) {
  claim before storage.write_reports(_, reported) {
    reported == board and any storage.write_records(_, study, _) returned _ { study == board.study }
  }

  claim if succeeds {
    storage.write_reports.calls.size == 1
      and storage.write_reports returned _
      and io.save never failed
  }

  found = storage.look_at_records(folder)
  if not own.may_save_over(found) { fail Replaced {} }

  // A write that fails may have left either the old records or the new.
  study = Frozen.of(board.study)
  own.studies.push_unique(study)
  storage.write_records(folder, board.study, was_missing: found is :missing)
  own.studies = [study]

  storage.write_reports(folder, board)
}

type WatchState =
  | expecting(Frozen<Board>)  // records.json should hold this board's study.
  | saw_change                // It didn't, and the view has yet to save again.
  | paused                    // A save is under way, or has failed.

// The view and `watch_records` are separate tasks, and this is all that they share.
pub shared port Watch = Watcher { state, set }

pub type Watcher { current: WatchState }

pub fn Watcher.new(take saved: Frozen<Board>) -> Watcher { Watcher { current: :expecting(saved) } }

fn Watcher.state(self) -> WatchState { @current }

fn Watcher.set(edit self, take state: WatchState) { @current = state }

// This runs beside the view. A timer in the view would draw the board again at every look, and hold
// up typing in a large study.
pub fn watch_records(folder: Path, redraw: tasks.Notify) {
  while tasks.sleep(watch_interval) is :woke {
    if Watch.state() is :expecting(board) and not is_in_file(folder, board.study) {
      Watch.set(:saw_change)
      redraw.wake_all()
    }
  }
}
