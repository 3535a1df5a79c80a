// The lemmas about clashes.
part of clashes

import ./calendar { Day }
import ./clash_rules { ages_fit, ages_fit_in_order, dates_fit, is_too_late, keep_order }
import ./pairs

// The rest of a lane can only explain a clash, and never cause one.
pub proof fn more_records_make_no_clash(
  a: Record,
  b: Record,
  lane: [Record],
  more: [Record],
  criteria: Criteria,
) {
  require every record in lane { more.has(record) }

  claim if clash_rules.clash(a, b, more, criteria) { clash_rules.clash(a, b, lane, criteria) }
}

pub spec fn is_joined(joined: [Record], lane: [Record], stray: Record) -> Bool {
  every record: Record { joined.has(record) == (lane.has(record) or record == stray) }
}

// Once a suggested stray has joined a lane, at any position, it clashes with nothing there. And one
// that wasn't suggested would have clashed.
pub proof fn suggested_stray_is_in_no_clash(
  stray: Record,
  member: Record,
  lane: [Record],
  joined: [Record],
  criteria: Criteria,
) {
  require is_joined(joined, lane, stray)

  claim clash_rules.clash(member, stray, joined, criteria)
    == clash_rules.clash(member, stray, lane, criteria)
  claim clash_rules.clash(stray, member, joined, criteria)
    == clash_rules.clash(member, stray, lane, criteria)

  // A lane is only searched for a remarriage, and the stray is the only new candidate.
  prove every record in lane { joined.has(record) }
  prove every record in joined { lane.has(record) or record == stray }
}

// Records are only compared in pairs, but a lane with no flag always has a possible birthday.
pub proof fn no_clash_leaves_a_birthday(lane: [Record], criteria: Criteria) {
  claim if pairs.are_all([], lane, :clashing(criteria))
      and births.allowed_by_all(lane, criteria.tolerance) is some(range) {
    not range.is_empty()
  }

  prove if pairs.are_all([], lane, :clashing(criteria)) {
    every j in 0..lane.size {
      every i in 0..j {
        births.share_a_birthday(lane[i], lane[j], criteria.tolerance)
      }
    }
  }

  // Birth ranges are intervals, so if every two of them overlap, they all do.
  births.pairs_are_enough(lane, criteria.tolerance)
}

// The rest show why comparing two ages is enough, where clash_rules.stet searches every birthday
// and two days.
proof fn too_old_is_out_of_order(record: Record, limit: Record, tolerance: Years) {
  claim if is_too_old_for(record, limit, tolerance) {
    dates_fit(record, limit)
      and dates_fit(limit, record)
      and not ages_fit_in_order(record, limit, tolerance)
      and not ages_fit_in_order(limit, record, tolerance)
  }

  prove every born: Day {
    every day: Day {
      every last: Day {
        if is_life(born, record, day, limit, last, tolerance) {
          not is_too_old_for(record, limit, tolerance)
        }
      }
    }
  } by {
    no_life_is_too_old(born, record, day, limit, last, tolerance)
  }
}

spec fn is_life(
  born: Day,
  a: Record,
  day: Day,
  b: Record,
  other_day: Day,
  tolerance: Years,
) -> Bool {
  births.allows_on(day, a, tolerance, born)
    and births.allows_on(other_day, b, tolerance, born)
    and keep_order(a, day, b, other_day)
}

proof fn no_life_is_too_old(
  born: Day,
  record: Record,
  day: Day,
  limit: Record,
  last: Day,
  tolerance: Years,
) {
  require is_life(born, record, day, limit, last, tolerance)
  claim not is_too_old_for(record, limit, tolerance)
}

// If two dates share a day, this is the first.
spec fn later_start(a: Date, b: Date) -> Day {
  if a.first_day().rank() < b.first_day().rank() { b.first_day() } else { a.first_day() }
}

proof fn ages_fit_on(born: Day, a: Record, day: Day, b: Record, other_day: Day, tolerance: Years) {
  require is_life(born, a, day, b, other_day, tolerance)
  claim ages_fit_in_order(a, b, tolerance) and ages_fit_in_order(b, a, tolerance)
}

proof fn otherwise_ages_fit_in_order(a: Record, b: Record, tolerance: Years) {
  spec is_plausible =
    dates_fit(a, b) and not is_too_old_for(a, b, tolerance) and not is_too_old_for(b, a, tolerance)
  claim if is_plausible and ages_fit(a, b, tolerance) { ages_fit_in_order(a, b, tolerance) }

  prove every born: Day {
    every day: Day {
      every other_day: Day {
        if is_plausible
            and births.allows_on(day, a, tolerance, born)
            and births.allows_on(other_day, b, tolerance, born) {
          ages_fit_in_order(a, b, tolerance)
        }
      }
    }
  } by {
    if is_too_late(a, day, b, other_day) {
      days_can_be_put_in_order(born, a, day, b, other_day, tolerance)
    } else if is_too_late(b, other_day, a, day) {
      days_can_be_put_in_order(born, b, other_day, a, day, tolerance)
    } else {
      // These days are in order already.
      ages_fit_on(born, a, day, b, other_day, tolerance)
    }
  }
}

// From a birthday that suits the ages on days in the wrong order, this finds one that keeps it.
proof fn days_can_be_put_in_order(
  born: Day,
  record: Record,
  day: Day,
  limit: Record,
  last: Day,
  tolerance: Years,
) {
  require births.allows_on(day, record, tolerance, born)
    and births.allows_on(last, limit, tolerance, born)
  require is_too_late(record, day, limit, last)
  require dates_fit(record, limit) and not is_too_old_for(record, limit, tolerance)
  claim ages_fit_in_order(record, limit, tolerance) and ages_fit_in_order(limit, record, tolerance)

  (youngest, _) = births.true_ages(record, tolerance)
  (youngest_at_limit, oldest) = births.true_ages(limit, tolerance)
  prove is_within_limit(record, limit)
  if record.kind is not :child {
    // Both are on one day, which is a birthday.
    both = later_start(record.date, limit.date)
    ages_fit_on(
      both.years_earlier(max(youngest, youngest_at_limit)),
      record,
      both,
      limit,
      both,
      tolerance,
    )
  } else if youngest <= oldest + 1 {
    // The baptism is as early as it can be, on the first birthday after the latest burial.
    baptised = record.date.first_day()
    birthday = baptised.years_earlier(1).years_earlier(max(youngest - 1, youngest_at_limit))
    ages_fit_on(birthday, record, baptised, limit, limit.date.last_day(), tolerance)
  } else {
    baptised = Day { year: record.date.year, month: 2, day: 29 }
    ages_fit_on(
      baptised.years_earlier(youngest),
      record,
      baptised,
      limit,
      baptised.years_earlier(1),
      tolerance,
    )
  }
}
