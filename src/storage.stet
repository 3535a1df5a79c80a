// The files in a study's folder. saving.stet decides when to write them.
import io
import json
import ./boards { Board }
import ./reports
import ./studies { Study }

const records_file = "records.json"
const stories_file = "life-stories.txt"
const doubts_file = "in-doubt.txt"

// Makes the folder if need be, and keeps other copies of the program out until the lock is dropped.
pub fn open(folder: Path) -> io.Lock {
  io.make_folders(folder)
  io.lock("{folder}/", 0s)
}

// Returns none for a new study. A damaged file is a failure, so that it's never saved over. So is a
// missing one if there are reports, which may then be the last copy of the work.
pub fn load(folder: Path) -> Study? {
  is_new = [records_file, stories_file, doubts_file].all(name => not io.exists("{folder}/{name}"))
  if is_new { none } else { read_records(folder) }
}

fn read_records(folder: Path) -> Study {
  json.decode_saved<Study>(io.read("{folder}/{records_file}"))
}

// What's in records.json.
pub type Found = study(Study) | damaged | missing

// Fails only if the file can't be read.
pub fn look_at_records(folder: Path) -> Found {
  study = read_records(folder) catch e {
    match e {
      io.Error(error) => if error.reason is :missing { return :missing } else { fail error }
      else => return :damaged
    }
  }

  :study(study)
}

pub fn encode(study: Study) -> Text { json.pretty(json.encode(study)) + "\n" }

pub fn write_records(folder: Path, study: Study, was_missing: Bool) {
  claim if succeeds {
    (any io.save(_, contents) returned _ { contents == encode(study).bytes })
      or any io.save_new(_, contents) returned _ { contents == encode(study).bytes }
  }

  if was_missing {
    // A sync or an editor that has removed the file may be about to put its own there.
    io.save_new("{folder}/{records_file}", encode(study), wait: 0s)
  } else {
    io.save("{folder}/{records_file}", encode(study))
  }
}

pub fn write_reports(folder: Path, board: Board) {
  claim if succeeds { write_report.calls.size == 2 }
  claim if succeeds {
    (any write_report(_, blocks) returned _ { blocks == reports.life_stories(board) })
      and any write_report(_, blocks) returned _ { blocks == reports.doubts(board) }
  }

  write_report("{folder}/{stories_file}", reports.life_stories(board))
  write_report("{folder}/{doubts_file}", reports.doubts(board))
}

fn write_report(path: Path, blocks: [reports.Block]) {
  claim if succeeds {
    any io.save(_, contents) returned _ { contents.starts_with(reports.to_text(blocks)) }
  }

  io.save(
    path,
    "{reports.to_text(blocks)}\n(This file is rewritten after every change. Copy it before you edit it.)\n",
  )
}
