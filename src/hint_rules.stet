// What counts as a close baptism, and what a stray scores, as README.md and NOTES.md say it.
// close_baptisms.stet and scores.stet are proved against this.
//
// It must not use their helpers or constants, or Clue's columns. All that it shares with the code
// is the counting of days, and the matching of names and trades.
import ./calendar { Day }
import ./names
import ./records { Record }
import ./scores { Clue, Point }
import ./studies { Entry }

pub spec fn are_close(a: Record, b: Record) -> Bool {
  opaque
  a.kind is :child and b.kind is :child and every day: Day {
    every other_day: Day {
      if a.date.covers(day) and b.date.covers(other_day) {
        1 <= (day.serial() - other_day.serial()).abs() <= 239
      }
    }
  }
}

pub proof fn closeness_is_between_two(a: Record, b: Record) {
  claim are_close(a, b) == are_close(b, a) and not are_close(a, a)

  prove a.date.covers(a.date.first_day())
}

// Whether this record earns the stray that point, or for `:close` loses it.
pub spec fn counts(clue: Clue, stray: Record, member: Record, shared_name: Str) -> Bool {
  opaque
  match clue {
    :father => names.people_match(stray.father, member.father, shared_name)
    :mother => names.people_match(stray.mother, member.mother, shared_name)
    :spouse => names.people_match(stray.spouse, member.spouse, shared_name)
    :trade => names.trades_match(stray.trade, member.trade)
    :child => names.share_a_child(stray.children, member.children, shared_name)
      and (stray.kind is not :child or member.kind is not :child)
    :close => are_close(stray, member)
  }
}

pub spec fn is_found(clue: Clue, stray: Record, lane: [Entry], shared_name: Str) -> Bool {
  any member in lane { counts(clue, stray, member.record, shared_name) }
}

pub spec fn score(stray: Record, lane: [Entry], shared_name: Str) -> Int {
  opaque
  one_if_found(:father, stray, lane, shared_name)
    + one_if_found(:mother, stray, lane, shared_name)
    + one_if_found(:spouse, stray, lane, shared_name)
    + one_if_found(:trade, stray, lane, shared_name)
    + one_if_found(:child, stray, lane, shared_name)
    - one_if_found(:close, stray, lane, shared_name)
}

spec fn one_if_found(clue: Clue, stray: Record, lane: [Entry], shared_name: Str) -> Int {
  if is_found(clue, stray, lane, shared_name) { 1 } else { 0 }
}

// Whether the cited record is in the lane and counts for that point, and none before it does.
pub spec fn is_rightly_cited(point: Point, stray: Record, lane: [Entry], shared_name: Str) -> Bool {
  (any member in lane {
    member.number == point.number and counts(point.clue, stray, member.record, shared_name)
  })
    and every member in lane {
      if counts(point.clue, stray, member.record, shared_name) { point.number <= member.number }
    }
}

// Whether these are all the points that the stray earns or loses in this lane, and no others.
pub spec fn are_all_points(
  points: [Point],
  stray: Record,
  lane: [Entry],
  shared_name: Str,
) -> Bool {
  opaque
  (every point in points { is_rightly_cited(point, stray, lane, shared_name) })
    and every clue: Clue {
      if is_found(clue, stray, lane, shared_name) {
        any point in points { point.clue == clue }
      }
    }
}
