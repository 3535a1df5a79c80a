// What > may and must do, as README.md and NOTES.md say it. plain_suggestions.stet is proved
// against this, so it must not use that module's helpers.
import ./boards { Board }
import ./clash_rules
import ./records { Record }
import ./studies { Entry, Study }

// Whether the stray fits this lane and no other, and the lane isn't empty.
pub spec fn is_plain(board: Board, stray: Record, index: Size) -> Bool {
  opaque
  index < board.lanes.size
    and not board.lanes[index].entries.is_empty()
    and every other, lane in board.lanes {
      (other == index) != clashes_in(stray, lane.records, board.study)
    }
}

pub spec fn clashes_in(stray: Record, lane: [Record], study: Study) -> Bool {
  any member in lane { clash_rules.clash(member, stray, lane, study.criteria()) }
}

// Whether nothing differs from the board's study, except that strays are in their plain lanes.
pub spec fn has_only_plain_moves(after: Study, board: Board) -> Bool {
  after.criteria() == board.study.criteria()
    and after.lanes == board.study.lanes
    and after.next_number == board.study.next_number
    and after.entries.size == board.study.entries.size
    and every i, was in board.study.entries {
      is_left_or_plainly_moved(was, after.entries[i], board)
    }
}

spec fn is_left_or_plainly_moved(was: Entry, now: Entry, board: Board) -> Bool {
  now.number == was.number
    and now.record == was.record
    and (now.lane == was.lane
      or (was.lane is none and now.lane is some(index) and is_plain(board, was.record, index)))
}

// Whether these two records are in one lane of the study, and clash there.
pub spec fn are_at_odds(a: Entry, b: Entry, study: Study) -> Bool {
  study.entries.has(a)
    and study.entries.has(b)
    and a.number != b.number
    and a.lane is some(index)
    and b.lane == index
    and clash_rules.clash(a.record, b.record, study.records_in(index), study.criteria())
}

pub spec fn has_no_new_clash(after: Study, before: Study) -> Bool {
  opaque
  every a: Entry {
    every b: Entry {
      if are_at_odds(a, b, after) { are_at_odds(a, b, before) }
    }
  }
}
