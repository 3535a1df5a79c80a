// Moving all the strays that are suggested for just one lane.
import ./boards { Board }
import ./clashes
import ./records { Record }
import ./studies { Entry, Study }

// Everything fits an empty lane, so that's no plain suggestion.
fn plain_lane(board: Board, stray: Record) -> Size? {
  [lane] = board.suggestions(stray) else return none
  if board.lanes[lane].entries.is_empty() { none } else { lane }
}

data Move { stray: Entry, lane: Size }

// `held_back` counts the strays that had a plain suggestion, but clash with one that moved.
pub data Outcome { study: Study, moved: Size, held_back: Size }

// Two strays may each fit a lane and yet clash with each other, so each has to fit it still when
// its turn comes. A remarriage that moves later may explain such a clash, so those that were held
// back are tried again.
pub fn take_all(board: Board) -> Outcome {
  moves =
    board.strays.filter_map(stray => Move { stray, lane: try plain_lane(board, stray.record) })
  var study = copy board.study, waiting = copy moves
  loop {
    held_back = move_those_that_fit(edit study, waiting)
    if held_back.size == waiting.size {
      return Outcome { study, moved: moves.size - held_back.size, held_back: held_back.size }
    }

    waiting = held_back
  }
}

// Returns the rest.
fn move_those_that_fit(edit study: Study, moves: [Move]) -> List<Move> {
  var held_back = List<Move>()
  for move in moves {
    if clashes.fits(move.stray.record, study.records_in(move.lane), study.criteria()) {
      study.move(move.stray.number, move.lane)
    } else {
      held_back.push(move)
    }
  }

  held_back
}
