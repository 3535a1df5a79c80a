// Why no single move of a plain suggestion breaks the rules in plain_rules.stet.
part of plain_suggestions

spec fn is_harmless(study: Study, board: Board) -> Bool {
  has_only_plain_moves(study, board) and has_no_new_clash(study, board.study)
}

spec fn keeps_placed(after: Study, before: Study) -> Bool {
  every entry in before.entries { entry.lane is none or after.entries.has(entry) }
}

// Whether the move adds this record to its lane, and changes nothing else in any lane.
spec fn Move.is_all_that_differs(self, before: Study, after: Study) -> Bool {
  after.criteria() == before.criteria() and every entry: Entry {
    if entry.lane is not none {
      after.entries.has(entry)
        == (before.entries.has(entry) or entry == Entry { ..@stray, lane: @lane })
    }
  }
}

proof fn a_plain_move_changes_nothing_else(move: Move, before: Study, after: Study, board: Board) {
  require move.is_plain_on(board) and has_only_plain_moves(before, board)
  require after.is_after_move(before, move.stray.number, move.lane)

  claim has_only_plain_moves(after, board)
  claim move.is_all_that_differs(before, after)
}

proof fn a_move_that_fits_adds_no_clash(move: Move, before: Study, after: Study) {
  require move.is_all_that_differs(before, after) and not move.is_barred_in(before)

  claim has_no_new_clash(after, before)

  spec criteria = before.criteria()
  prove every a: Entry {
    every b: Entry {
      if are_at_odds(a, b, after) { are_at_odds(a, b, before) }
    }
  } by {
    if are_at_odds(a, b, after) and a.lane is some(index) {
      spec (was, now) = (before.records_in(index), after.records_in(index))
      prove every record in was { now.has(record) }
      clashes.more_records_make_no_clash(a.record, b.record, was, now, criteria)
      clash_rules.order_makes_no_difference(a.record, b.record, was, criteria)
    }
  }
}
