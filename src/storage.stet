// A study's folder.
import io
import json
import ./boards { Board }
import ./reports
import ./studies { Study }

// Makes the folder if need be, and keeps other copies of the program out until the lock is dropped.
pub fn open(folder: Path) -> io.Lock {
  io.make_folders(folder)
  io.lock("{folder}/", 0s)
}

// Returns none for a new study. A damaged file is a failure, so that it's never saved over.
pub fn load(folder: Path) -> Study? {
  contents = io.read("{folder}/records.json") catch io.Error { reason: :missing, .. } {
    return none
  }

  json.decode_saved<Study>(contents)
}

pub fn encode(study: Study) -> Text { json.pretty(json.encode(study)) + "\n" }

// The records go first, since the reports are made again from them at every start.
pub fn save(folder: Path, board: Board) {
  io.save("{folder}/records.json", encode(board.study))
  save_report("{folder}/life-stories.txt", reports.life_stories(board))
  save_report("{folder}/in-doubt.txt", reports.doubts(board))
}

fn save_report(path: Path, blocks: [reports.Block]) {
  io.save(
    path,
    "{reports.to_text(blocks)}\n(This file is rewritten after every change. Copy it before you edit it.)\n",
  )
}
