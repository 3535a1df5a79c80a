// Why a board's flags, suggestions and likeliest lanes mean what README.md says.
part of boards

// A lane is likeliest exactly when the stray fits it and another, and scores at least 1 there and
// more than in every other lane that it fits.
pub proof fn likeliest_exactly_when_ahead(board: Board, stray: Record, index: Size) {
  spec fitting = board.suggestions(stray)
  claim (scores.likeliest(board.offers(stray)) == index)
    == (fitting.has(index)
      and (any other in fitting { other != index })
      and board.score(stray, index) >= 1
      and every other in fitting {
        other == index or board.score(stray, other) < board.score(stray, index)
      })

  spec offers = board.offers(stray)
  prove every i, offer in offers {
    offer.lane == fitting[i] and offer.score() == board.score(stray, fitting[i])
  }

  prove if fitting.size > 1 { fitting[0] != fitting[1] }
}

// Flags, suggestions and objections are worked out separately, but they agree.
pub proof fn flagged_exactly_when_opposed(board: Board, index: Size, position: Size) {
  require index < board.lanes.size and position < board.lanes[index].entries.size

  spec lane = board.lanes[index]
  claim lane.is_flagged(position) == board.is_opposed(lane.entries[position], index)

  spec criteria = board.study.criteria()
  prove every other, member in lane.entries {
    board.objects(member, lane.entries[position], index)
      == (lane.clashes.has(Pair { first: other, second: position })
        or lane.clashes.has(Pair { first: position, second: other }))
  } by {
    clash_rules.order_makes_no_difference(
      lane.records[other],
      lane.records[position],
      lane.records,
      criteria,
    )
  }
}

pub proof fn suggested_exactly_when_unopposed(board: Board, stray: Entry, index: Size) {
  require index < board.lanes.size and board.strays.has(stray)

  claim board.suggestions(stray.record).has(index) != board.is_opposed(stray, index)
}

// A suggested stray isn't flagged once it's moved, any other is, and the rest gain no clash with
// each other.
pub proof fn a_suggestion_foretells_the_move(
  before: Board,
  after: Board,
  stray: Entry,
  index: Size,
) {
  require before.strays.has(stray) and index < before.lanes.size and index < after.lanes.size
  require after.study.criteria() == before.study.criteria()
  require after.study.entries == before.study.entries_after_move(stray.number, index)

  claim before.suggestions(stray.record).has(index) != after.is_opposed(stray, index)
  claim every a: Entry {
    every b: Entry {
      if after.objects(a, b, index) { before.objects(a, b, index) }
    }
  }

  spec (lane, joined) = (before.lanes[index], after.lanes[index])
  spec criteria = before.study.criteria()
  spec moved = Entry { ..stray, lane: index }

  // The lane gains the stray and nothing else.
  prove every entry: Entry {
    joined.entries.has(entry) == (lane.entries.has(entry) or entry == moved)
  }

  prove every entry in lane.entries { joined.records.has(entry.record) }
  prove every entry in joined.entries { lane.records.has(entry.record) or entry == moved }
  prove every member: Entry {
    after.objects(member, stray, index) == before.objects(member, stray, index)
  } by {
    clashes.suggested_stray_is_in_no_clash(
      stray.record, member.record, lane.records, joined.records, criteria,
    )
  }

  suggested_exactly_when_unopposed(before, stray, index)
  prove every a: Entry {
    every b: Entry {
      if after.objects(a, b, index) { before.objects(a, b, index) }
    }
  } by {
    clashes.more_records_make_no_clash(a.record, b.record, lane.records, joined.records, criteria)
  }
}
