// What counts as a clash, as README.md and NOTES.md say it. clashes.stet is proved against this.
//
// It speaks of the days that a date may mean and the birthdays that a record allows. It must not
// use the helpers in clashes.stet, Date's comparisons or Kind's columns, or a slip there would be
// here too. All that it shares with the code is the matching of names and places, and which lines
// are blank.
import ./births
import ./calendar { Date, Day }
import ./clashes { Criteria, Reason }
import ./names
import ./records { Record, Years }
import ./visible { is_blank }

pub spec fn clash(a: Record, b: Record, lane: [Record], criteria: Criteria) -> Bool {
  opaque
  any reason: Reason { holds(reason, a, b, lane, criteria) }
}

pub proof fn order_makes_no_difference(a: Record, b: Record, lane: [Record], criteria: Criteria) {
  claim clash(a, b, lane, criteria) == clash(b, a, lane, criteria)
}

// Whether, for this reason, these two records can't both be about the person in this lane.
pub spec fn holds(
  reason: Reason,
  a: Record,
  b: Record,
  lane: [Record],
  criteria: Criteria,
) -> Bool {
  opaque
  match reason {
    :ages => not ages_fit(a, b, criteria.tolerance)
    :repeated => a.kind is :baptism | :marriage | :burial
      and b.kind == a.kind
      and not (share_a_day(a.date, b.date) and names.places_agree(a.place, b.place))
    :counted_twice => a.kind is :census and b.kind is :census and a.date.year == b.date.year
    :after_burial => follows_burial(a, b) or follows_burial(b, a)
    :already_married => follows_being_married(a, b) or follows_being_married(b, a)
    :ages_out_of_order => ages_fit_only_out_of_order(a, b, criteria.tolerance)
    :spouses => not names.people_agree(a.spouse, b.spouse, criteria.shared_name)
      and not explains_spouses(a, a, b, criteria)
      and not explains_spouses(b, a, b, criteria)
      and not any wedding in lane { explains_spouses(wedding, a, b, criteria) }
    :fathers => not names.people_agree(a.father, b.father, criteria.shared_name)
    :mothers => not names.people_agree(a.mother, b.mother, criteria.shared_name)
    :birthplaces => not names.places_agree(a.birthplace, b.birthplace)
    :two_places => is_one_day(a.date, b.date) and not names.places_agree(a.place, b.place)
  }
}

// A pair that already clashes by its ages, or by its order, gets no extra reason.
pub spec fn ages_fit_only_out_of_order(a: Record, b: Record, tolerance: Years) -> Bool {
  opaque
  ages_fit(a, b, tolerance) and dates_fit(a, b) and not ages_fit_in_order(a, b, tolerance)
}

pub spec fn ages_fit(a: Record, b: Record, tolerance: Years) -> Bool {
  any born: Day {
    births.allows(a, tolerance, born) and births.allows(b, tolerance, born)
  }
}

pub spec fn dates_fit(a: Record, b: Record) -> Bool {
  any day: Day {
    any other_day: Day {
      a.date.covers(day) and b.date.covers(other_day) and keep_order(a, day, b, other_day)
    }
  }
}

// Whether the ages suit one birthday, on days that keep the order of the two records.
pub spec fn ages_fit_in_order(a: Record, b: Record, tolerance: Years) -> Bool {
  any born: Day {
    any day: Day {
      any other_day: Day {
        births.allows_on(day, a, tolerance, born)
          and births.allows_on(other_day, b, tolerance, born)
          and keep_order(a, day, b, other_day)
      }
    }
  }
}

pub spec fn keep_order(a: Record, day: Day, b: Record, other_day: Day) -> Bool {
  not is_too_late(a, day, b, other_day) and not is_too_late(b, other_day, a, day)
}

// Two records of what happens once are on the same day, since neither may be the later.
pub spec fn is_too_late(record: Record, day: Day, other: Record, other_day: Day) -> Bool {
  is_later = day.rank() > other_day.rank()
  match (record.kind, other.kind) {
    (:child, :burial) => is_over_a_year_after(day, other_day)
    (_, :burial) | (:baptism, :baptism) | (:marriage, :marriage | :remarriage) => is_later
    (:marriage, :census) => is_later and not is_blank(other.spouse)
    else => false
  }
}

spec fn share_a_day(a: Date, b: Date) -> Bool {
  any day: Day { a.covers(day) and b.covers(day) }
}

spec fn is_one_day(a: Date, b: Date) -> Bool {
  every day: Day {
    every other_day: Day {
      if a.covers(day) and b.covers(other_day) { day == other_day }
    }
  }
}

// Two burials are left to `:repeated`.
pub spec fn follows_burial(later: Record, burial: Record) -> Bool {
  burial.kind is :burial and later.kind is not :burial and every buried: Day {
    every day: Day {
      if burial.date.covers(buried) and later.date.covers(day) {
        if later.kind is :child {
          is_over_a_year_after(day, buried)
        } else {
          buried.rank() < day.rank()
        }
      }
    }
  }
}

// The year after 28 February takes in a leap day.
spec fn is_over_a_year_after(day: Day, start: Day) -> Bool {
  last_day = if start.month == 2 and start.day == 28 { 29 } else { start.day }
  (day.year, day.month, day.day) > (start.year + 1, start.month, last_day)
}

pub spec fn follows_being_married(marriage: Record, earlier: Record) -> Bool {
  marriage.kind is :marriage
    and (earlier.kind is :remarriage or (earlier.kind is :census and not is_blank(earlier.spouse)))
    and every day: Day {
      every wedding_day: Day {
        if earlier.date.covers(day) and marriage.date.covers(wedding_day) {
          day.rank() < wedding_day.rank()
        }
      }
    }
}

spec fn explains_spouses(wedding: Record, a: Record, b: Record, criteria: Criteria) -> Bool {
  explains_new_spouse(wedding, a, b, criteria) or explains_new_spouse(wedding, b, a, criteria)
}

// A remarriage to the later record's spouse, which may be after the earlier record and no later
// than the other.
pub spec fn explains_new_spouse(
  wedding: Record,
  earlier: Record,
  later: Record,
  criteria: Criteria,
) -> Bool {
  wedding.kind is :remarriage
    and names.people_agree(wedding.spouse, later.spouse, criteria.shared_name)
    and any day: Day {
      wedding.date.covers(day)
        and (any before: Day { earlier.date.covers(before) and before.rank() < day.rank() })
        and (any after: Day { later.date.covers(after) and day.rank() <= after.rank() })
    }
}
