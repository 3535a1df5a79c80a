// A study's folder.
import io
import json
import ./boards { Board }
import ./reports
import ./studies { Study }

const records_file = "records.json"
const stories_file = "life-stories.txt"
const doubts_file = "in-doubt.txt"

// Makes the folder if need be, and keeps other copies of the program out until the lock is dropped.
pub fn open(folder: Path) -> io.Lock {
  io.make_folders(folder)
  io.lock("{folder}/", 0s)
}

// Returns none for a new study. A damaged file is a failure, so that it's never saved over. So is a
// missing one if there are reports, which may then be the last copy of the work.
pub fn load(folder: Path) -> Study? {
  is_new = [records_file, stories_file, doubts_file].all(name => not io.exists("{folder}/{name}"))
  if is_new { none } else { json.decode_saved<Study>(io.read("{folder}/{records_file}")) }
}

pub fn encode(study: Study) -> Text { json.pretty(json.encode(study)) + "\n" }

// Whether records.json can be read, and has this study in it.
pub fn holds(folder: Path, study: Study) -> Bool {
  contents = io.read("{folder}/{records_file}") catch _ { return false }
  found = json.decode_saved<Study>(contents) catch _ { return false }
  found == study
}

// What this run has read from records.json or may have written there, which is all that it may save
// over. The lock doesn't keep out an editor or a sync, and stays with a folder that's renamed.
pub type OwnVersions { studies: List<Frozen<Study>> }

pub fn OwnVersions.new(loaded: Study?) -> OwnVersions {
  OwnVersions { studies: if loaded is some(study) { [Frozen.of(study)] } else { [] } }
}

pub type Replaced {}

pub Replaced is Shown {
  fn text(self) -> LogLine { "records.json was changed outside this window" }
}

// Returns false if the file is missing, and fails if it's another's.
fn has_own_records(folder: Path, own: OwnVersions) -> Bool {
  contents = io.read("{folder}/{records_file}") catch io.Error { reason: :missing, .. } {
    return false
  }

  found = json.decode_saved<Study>(contents) catch _ { fail Replaced {} }
  if not own.studies.any(study => study.value == found) { fail Replaced {} }
  true
}

// The records go first, since the reports are made again from them at every start.
pub fn save(folder: Path, board: Board, edit own: OwnVersions) {
  claim before save_report(_, _) {
    (any io.save(_, contents) returned _ { contents == encode(board.study).bytes })
      or any io.save_new(_, contents) returned _ { contents == encode(board.study).bytes }
  }

  claim if succeeds { save_report.calls.size == 2 and io.save never failed }
  claim if succeeds {
    (any save_report(_, blocks) returned _ { blocks == reports.life_stories(board) })
      and any save_report(_, blocks) returned _ { blocks == reports.doubts(board) }
  }

  is_there = has_own_records(folder, own)

  // A save that fails may have left either the old records or the new.
  study = Frozen.of(board.study)
  own.studies.push_unique(study)
  if is_there {
    io.save("{folder}/{records_file}", encode(board.study))
  } else {
    // A sync or an editor that has removed the file may be about to put its own there.
    io.save_new("{folder}/{records_file}", encode(board.study), wait: 0s)
  }

  own.studies = [study]

  save_report("{folder}/{stories_file}", reports.life_stories(board))
  save_report("{folder}/{doubts_file}", reports.doubts(board))
}

fn save_report(path: Path, blocks: [reports.Block]) {
  claim if succeeds {
    any io.save(_, contents) returned _ { contents.starts_with(reports.to_text(blocks)) }
  }

  io.save(
    path,
    "{reports.to_text(blocks)}\n(This file is rewritten after every change. Copy it before you edit it.)\n",
  )
}
