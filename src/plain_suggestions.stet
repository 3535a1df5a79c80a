// Moving all the strays that are suggested for just one lane.
part plain_proofs

import ./boards { Board }
import ./clash_rules
import ./clashes
import ./plain_rules { are_at_odds, clashes_in, has_no_new_clash, has_only_plain_moves, is_plain }
import ./records { Record }
import ./studies { Entry, Study }

// Everything fits an empty lane, so that's no plain suggestion.
fn plain_lane(board: Board, stray: Record) -> Size? {
  claim every index: Size { (result == index) == is_plain(board, stray, index) }

  [lane] = board.suggestions(stray) else return none
  if board.lanes[lane].entries.is_empty() { none } else { lane }
}

data Move { stray: Entry, lane: Size }

spec fn Move.is_plain_on(self, board: Board) -> Bool {
  board.strays.has(@stray) and is_plain(board, @stray.record, @lane)
}

spec fn Move.is_made_in(self, study: Study) -> Bool {
  study.entries.has(Entry { ..@stray, lane: @lane })
}

spec fn Move.is_barred_in(self, study: Study) -> Bool {
  clashes_in(@stray.record, study.records_in(@lane), study)
}

// `held_back` counts the strays that had a plain suggestion, but clash with one that moved.
pub data Outcome { study: Study, moved: Size, held_back: Size }

// Two strays may each fit a lane and yet clash with each other, so each has to fit it still when
// its turn comes. A remarriage that moves later may explain such a clash, so those that were held
// back are tried again.
pub fn take_all(board: Board) -> Outcome {
  claim has_only_plain_moves(result.study, board)
  claim has_no_new_clash(result.study, board.study)
  claim if result.moved == 0 { result.study == board.study }

  // A plain suggestion is taken, unless the stray clashes with that lane as it's left.
  claim every move: Move {
    if move.is_plain_on(board) {
      move.is_made_in(result.study) or move.is_barred_in(result.study)
    }
  }

  moves =
    board.strays.filter_map(stray => Move { stray, lane: try plain_lane(board, stray.record) })
  var study = copy board.study, waiting = copy moves
  loop {
    invariant every move: Move {
      if move.is_plain_on(board) { move.is_made_in(study) or waiting.has(move) }
    }

    held_back = move_those_that_fit(edit study, waiting, board)
    if held_back.size == waiting.size {
      return Outcome { study, moved: moves.size - held_back.size, held_back: held_back.size }
    }

    waiting = held_back
  }
}

// Returns the rest.
fn move_those_that_fit(edit study: Study, moves: [Move], board: Board) -> List<Move> {
  proved require is_harmless(study, board)
  proved require every move in moves { move.is_plain_on(board) }

  claim is_harmless(study, board)
  claim result.size <= moves.size and every move in result { moves.has(move) }
  claim every move in moves { move.is_made_in(study) or result.has(move) }
  claim keeps_placed(study, old study)
  claim if result.size == moves.size {
    study == old study and every move in moves { move.is_barred_in(study) }
  }

  var held_back = List<Move>()
  for done, move in moves {
    invariant every i in 0..done { moves[i].is_made_in(study) or held_back.has(moves[i]) }
    invariant if held_back.size == done {
      study == old study and every i in 0..done { moves[i].is_barred_in(study) }
    }

    if not move.make_if_it_fits(edit study, board) { held_back.push(move) }
  }

  held_back
}

fn Move.make_if_it_fits(self, edit study: Study, board: Board) -> Bool {
  proved require is_harmless(study, board) and @is_plain_on(board)

  claim is_harmless(study, board) and keeps_placed(study, old study)
  claim if result { @is_made_in(study) } else { study == old study and @is_barred_in(study) }

  if not clashes.fits(@stray.record, study.records_in(@lane), board.study.criteria()) {
    return false
  }

  spec before = study
  study.move(@stray.number, @lane)
  proof a_plain_move_changes_nothing_else(self, before, study, board)
  proof a_move_that_fits_adds_no_clash(self, before, study)
  true
}
