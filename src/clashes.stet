// Whether the records in a lane could describe a single life.
part clash_proofs

import ./births
import ./calendar { Date }
import ./clash_rules
import ./names
import ./records { Record, Years }
import ./visible { is_blank }

// What a lane is judged by, apart from its records.
pub data Criteria { shared_name: Text, tolerance: Years }

pub type Reason =
  | ages           // No birthday suits both.
  | repeated       // Two different baptisms, first marriages or burials.
  | counted_twice  // Two entries in one year's census.
  | after_burial
  | already_married    // A first marriage, after a record of being married.
  | ages_out_of_order  // The ages and the order each fit, but not on the same days.
  | spouses
  | fathers
  | mothers
  | birthplaces
  | two_places  // Different places on the same day.

// `lane` is where to look for a remarriage that explains a change of spouse.
fn Reason.applies(self, a: Record, b: Record, lane: [Record], criteria: Criteria) -> Bool {
  claim result == clash_rules.holds(self, a, b, lane, criteria)

  match self {
    :ages => not births.share_a_birthday(a, b, criteria.tolerance)
    :repeated => a.kind == b.kind and a.kind.happens_once and not may_be_one_event(a, b)
    :counted_twice => a.kind is :census and b.kind is :census and a.date.year == b.date.year
    :after_burial => is_after_burial(a, b) or is_after_burial(b, a)
    :already_married => is_already_married(a, b) or is_already_married(b, a)
    :ages_out_of_order => are_ages_out_of_order(a, b, criteria.tolerance)
    :spouses => not names.people_agree(a.spouse, b.spouse, criteria.shared_name)
      and not has_remarried(a, b, lane, criteria)
      and not has_remarried(b, a, lane, criteria)
    :fathers => not names.people_agree(a.father, b.father, criteria.shared_name)
    :mothers => not names.people_agree(a.mother, b.mother, criteria.shared_name)
    :birthplaces => not names.places_agree(a.birthplace, b.birthplace)
    :two_places => a.date.is_same_day(b.date) and not names.places_agree(a.place, b.place)
  }
}

// One event often leaves two records, such as a register and the bishop's transcript of it.
fn may_be_one_event(a: Record, b: Record) -> Bool {
  a.date.may_equal(b.date) and names.places_agree(a.place, b.place)
}

// A child may be baptised in the year after a parent's burial.
fn is_after_burial(burial: Record, later: Record) -> Bool {
  claim result == clash_rules.follows_burial(later, burial)

  if burial.kind is not :burial or later.kind is :burial { return false }
  grace_years = if later.kind is :child { 1 } else { 0 }
  burial.date.last_day().rank() < later.date.first_day().years_earlier(grace_years).rank()
}

fn is_already_married(earlier: Record, marriage: Record) -> Bool {
  claim result == clash_rules.follows_being_married(marriage, earlier)

  shows_being_married(earlier)
    and marriage.kind is :marriage
    and earlier.date.is_before(marriage.date)
}

// A child's baptism doesn't count, since parents sometimes married afterwards.
fn shows_being_married(record: Record) -> Bool {
  record.kind is :remarriage or (record.kind is :census and not is_blank(record.spouse))
}

fn are_ages_out_of_order(a: Record, b: Record, tolerance: Years) -> Bool {
  claim result == clash_rules.ages_fit_only_out_of_order(a, b, tolerance)

  proof too_old_is_out_of_order(a, b, tolerance)
  proof too_old_is_out_of_order(b, a, tolerance)
  proof otherwise_ages_fit_in_order(a, b, tolerance)
  (is_too_old_for(a, b, tolerance) or is_too_old_for(b, a, tolerance))
    and births.share_a_birthday(a, b, tolerance)
}

// Whether `limit` sets the latest day for this record, and their dates allow that, but the person
// would have to grow younger, or age too fast after being buried.
fn is_too_old_for(record: Record, limit: Record, tolerance: Years) -> Bool {
  if not is_within_limit(record, limit) { return false }

  (youngest, _) = births.true_ages(record, tolerance)
  (_, oldest) = births.true_ages(limit, tolerance)
  if record.kind is not :child { return youngest > oldest }
  youngest > oldest + if may_turn_twice(youngest, limit.date, record.date) { 2 } else { 1 }
}

fn is_within_limit(record: Record, limit: Record) -> Bool {
  if record.kind == limit.kind {
    record.kind.happens_once and record.date.may_equal(limit.date)
  } else if limit.kind is :burial {
    not is_after_burial(limit, record)
  } else {
    record.kind is :marriage
      and shows_being_married(limit)
      and not is_already_married(limit, record)
  }
}

// The year after a burial has one birthday in it, unless it runs from 28 February to a leap day.
// Someone who was born on a leap day then has two, and reaches a multiple of four.
fn may_turn_twice(age: Int, burial: Date, baptism: Date) -> Bool {
  age % 4 == 0
    and baptism.year % 4 == 0
    and baptism.year == burial.year + 1
    and burial.may_equal(Date { year: burial.year, month: 2, day: 28 })
    and baptism.may_equal(Date { year: baptism.year, month: 2, day: 29 })
}

// Either record may be a stray that isn't in the lane yet.
fn has_remarried(earlier: Record, later: Record, lane: [Record], criteria: Criteria) -> Bool {
  is_remarriage_between(earlier, earlier, later, criteria)
    or is_remarriage_between(later, earlier, later, criteria)
    or lane.any(record => is_remarriage_between(record, earlier, later, criteria))
}

fn is_remarriage_between(
  wedding: Record,
  earlier: Record,
  later: Record,
  criteria: Criteria,
) -> Bool {
  claim result == clash_rules.explains_new_spouse(wedding, earlier, later, criteria)

  wedding.kind is :remarriage
    and earlier.date.may_be_before(wedding.date)
    and earlier.date.may_be_before(later.date)
    and not later.date.is_before(wedding.date)
    and names.people_agree(wedding.spouse, later.spouse, criteria.shared_name)
}

// Every reason why these two records can't both be in this lane.
pub fn reasons(a: Record, b: Record, lane: [Record], criteria: Criteria) -> List<Reason> {
  claim every reason: Reason {
    result.has(reason) == clash_rules.holds(reason, a, b, lane, criteria)
  }

  claim result.is_empty() != clash_rules.clash(a, b, lane, criteria)

  Reason.all.filter(reason => reason.applies(a, b, lane, criteria))
}

pub fn contradict(a: Record, b: Record, lane: [Record], criteria: Criteria) -> Bool {
  claim result == clash_rules.clash(a, b, lane, criteria)
  claim result or births.share_a_birthday(a, b, criteria.tolerance)

  Reason.all.any(reason => reason.applies(a, b, lane, criteria))
}

// Whether to suggest this stray for this lane.
pub fn fits(stray: Record, lane: [Record], criteria: Criteria) -> Bool {
  claim result == every member in lane { not clash_rules.clash(member, stray, lane, criteria) }

  lane.all(member => not contradict(member, stray, lane, criteria))
}
