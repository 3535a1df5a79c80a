// What must never happen, whatever clash_rules.stet says: two people pass for one, or a record is
// turned away for saying too little.
import ./births
import ./calendar { Date, Day }
import ./clash_rules
import ./clashes { Criteria, Reason, contradict }
import ./hint_rules
import ./names
import ./records { Record, Years }
import ./visible { is_blank }

// Nobody is baptised, married or counted after being buried, without a flag.
pub proof fn the_dead_stay_dead(burial: Record, later: Record, lane: [Record], criteria: Criteria) {
  require burial.kind is :burial and later.kind is not :child and burial.date.is_before(later.date)
  claim contradict(burial, later, lane, criteria) and contradict(later, burial, lane, criteria)
}

// Nor has a child baptised years afterwards.
pub proof fn the_dead_have_no_children(
  burial: Record,
  child: Record,
  lane: [Record],
  criteria: Criteria,
) {
  require burial.kind is :burial and child.date.year > burial.date.year + 1
  claim contradict(burial, child, lane, criteria)
}

// Nobody is baptised twice, or has two first marriages, without a flag.
pub proof fn once_means_once(first: Record, second: Record, lane: [Record], criteria: Criteria) {
  require first.kind is :baptism | :marriage and second.kind == first.kind
  require first.date.is_before(second.date)
  claim contradict(first, second, lane, criteria)
}

// Nobody grows younger without a flag, however vague the dates are.
pub proof fn nobody_grows_younger(
  older: Record,
  younger: Record,
  lane: [Record],
  criteria: Criteria,
) {
  require older.age is some(:years(more))
    and younger.age is some(:years(fewer))
    and more - criteria.tolerance > fewer + criteria.tolerance

  spec is_flagged =
    contradict(older, younger, lane, criteria) and contradict(younger, older, lane, criteria)

  claim if younger.kind is :burial and older.kind is not :child { is_flagged }
  claim if younger.kind is :baptism | :marriage and older.kind == younger.kind { is_flagged }
  claim if older.kind is :marriage and younger.kind is :remarriage { is_flagged }
  claim if older.kind is :marriage and younger.kind is :census and not is_blank(younger.spouse) {
    is_flagged
  }
}

// Nobody has two spouses without a flag, unless a record is entered as a remarriage.
pub proof fn two_spouses_need_a_remarriage(
  a: Record,
  b: Record,
  lane: [Record],
  criteria: Criteria,
) {
  require not names.people_agree(a.spouse, b.spouse, criteria.shared_name)
  require a.kind is not :remarriage and b.kind is not :remarriage
  require every record in lane { record.kind is not :remarriage }
  claim contradict(a, b, lane, criteria)
}

// Nobody has two fathers or two mothers without a flag, whatever else is in the lane.
pub proof fn nobody_changes_parents(a: Record, b: Record, lane: [Record], criteria: Criteria) {
  require not names.people_agree(a.father, b.father, criteria.shared_name)
    or not names.people_agree(a.mother, b.mother, criteria.shared_name)
  claim contradict(a, b, lane, criteria)
}

// A man may change his trade, and that never counts against him.
pub proof fn a_trade_changes_no_birth_or_clash(
  a: Record,
  trade: Text,
  b: Record,
  lane: [Record],
  criteria: Criteria,
) {
  spec changed = Record { ..a, trade }
  claim births.allowed_by(changed, criteria.tolerance) == births.allowed_by(a, criteria.tolerance)
  claim contradict(changed, b, lane, criteria) == contradict(a, b, lane, criteria)
  claim contradict(b, changed, lane, criteria) == contradict(b, a, lane, criteria)
}

// Nor does a trade affect whether a remarriage explains two other records.
pub proof fn a_trade_changes_no_clash_between_others(
  a: Record,
  b: Record,
  lane: [Record],
  criteria: Criteria,
) {
  spec untraded = lane.map(record => Record { ..record, trade: "" })
  claim contradict(a, b, untraded, criteria) == contradict(a, b, lane, criteria)

  prove every reason: Reason {
    clash_rules.holds(reason, a, b, untraded, criteria)
      == clash_rules.holds(reason, a, b, lane, criteria)
  }
}

// A child may be baptised late, so being close is never a reason for a clash by itself.
pub proof fn close_baptisms_can_share_a_lane(
  a: Record,
  date: Date,
  lane: [Record],
  criteria: Criteria,
) {
  spec b = Record { ..a, date }
  claim if a.age is none and hint_rules.are_close(a, b) { not contradict(a, b, lane, criteria) }
}

// Children show a parent, but it makes no difference who they are.
pub proof fn other_children_make_no_clash(
  a: Record,
  children: Text,
  b: Record,
  lane: [Record],
  criteria: Criteria,
) {
  require not is_blank(a.children) and not is_blank(children)
  claim contradict(Record { ..a, children }, b, lane, criteria) == contradict(a, b, lane, criteria)
}

// A vague date has the benefit of the doubt: if one of its days would do, so does it.
pub proof fn a_vaguer_date_makes_no_clash(
  a: Record,
  vaguer: Date,
  b: Record,
  lane: [Record],
  criteria: Criteria,
) {
  require every day: Day {
    if a.date.covers(day) { vaguer.covers(day) }
  }

  claim if contradict(Record { ..a, date: vaguer }, b, lane, criteria) {
    contradict(a, b, lane, criteria)
  }

  // Whatever days and birthday suited the date still suit the vaguer one.
  spec vague = Record { ..a, date: vaguer }
  prove vaguer.covers(a.date.first_day()) and vaguer.covers(a.date.last_day())
  prove if clash_rules.ages_fit_in_order(a, b, criteria.tolerance) {
    clash_rules.ages_fit_in_order(vague, b, criteria.tolerance)
  }

  prove every reason: Reason {
    if reason is not :ages_out_of_order and clash_rules.holds(reason, vague, b, lane, criteria) {
      clash_rules.holds(reason, a, b, lane, criteria)
    }
  } by {
    cases reason
  }
}

pub proof fn more_tolerance_makes_no_clash(
  a: Record,
  b: Record,
  lane: [Record],
  criteria: Criteria,
  more: Years,
) {
  require criteria.tolerance <= more

  claim if contradict(a, b, lane, Criteria { ..criteria, tolerance: more }) {
    contradict(a, b, lane, criteria)
  }
}

// Taking a suggestion never leaves a lane with no birthday, if it had one.
pub proof fn a_suggestion_leaves_a_birthday(stray: Record, lane: [Record], criteria: Criteria) {
  require clashes.fits(stray, lane, criteria)

  claim if births.allowed_by_all(lane, criteria.tolerance) is some(range) and not range.is_empty() {
    not range.overlap(births.allowed_by(stray, criteria.tolerance)).is_empty()
  }
}

// A stray is never suggested where its age and another record's fit only in an impossible order.
pub proof fn a_suggestion_keeps_ages_in_order(
  stray: Record,
  member: Record,
  lane: [Record],
  criteria: Criteria,
) {
  require clashes.fits(stray, lane, criteria) and lane.has(member)
  claim clash_rules.ages_fit_in_order(member, stray, criteria.tolerance)

  prove not clash_rules.holds(:ages, member, stray, lane, criteria)
  prove not clash_rules.holds(:repeated, member, stray, lane, criteria)
  prove not clash_rules.holds(:after_burial, member, stray, lane, criteria)
  prove not clash_rules.holds(:already_married, member, stray, lane, criteria)
  prove not clash_rules.holds(:ages_out_of_order, member, stray, lane, criteria)
}
