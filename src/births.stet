// When someone can have been born. This works in days, because an age of 30 in March 1851 rules out
// part of 1820 and most of 1821.
import ./calendar { Date, Day }
import ./records { Record, Years }
import ./visible { is_blank }

const longest_life = 110
const age_of_majority = 21
const youngest_spouse_or_parent = 12  // This was long the legal age for a bride.

// Both ends are included. It's empty if `earliest` is after `latest`.
pub data Range { earliest: Day, latest: Day }

pub spec fn Range.has(self, day: Day) -> Bool { @earliest.rank() <= day.rank() <= @latest.rank() }

pub fn Range.is_empty(self) -> Bool {
  claim result == not any day: Day { @has(day) }

  @latest.rank() < @earliest.rank()
}

pub fn Range.overlap(self, other: Range) -> Range {
  Range {
    earliest: if other.earliest.rank() > @earliest.rank() { other.earliest } else { @earliest },
    latest: if other.latest.rank() < @latest.rank() { other.latest } else { @latest },
  }
}

// Completed years, which is negative before the birth.
spec fn age_on(day: Day, born: Day) -> Int {
  has_had_birthday = day.month > born.month or (day.month == born.month and day.day >= born.day)
  day.year - born.year - (if has_had_birthday { 0 } else { 1 })
}

// Whether the person in this record can really have been this old.
spec fn is_credible(age: Int, record: Record, tolerance: Years) -> Bool {
  age >= 0 and match record.age {
    some(:years(stated)) => (age - stated).abs() <= tolerance
    some(:between(band)) => band.least - tolerance <= age <= band.most + tolerance
    some(:full) => age + tolerance >= 21 and is_old_enough(age, record) and age <= 110
    some(:minor) => age - tolerance < 21 and is_old_enough(age, record) and age <= 110
    none => if record.kind is :baptism and not is_spouse_or_parent(record) {
      age <= tolerance
    } else {
      is_old_enough(age, record) and age <= 110
    }
  }
}

spec fn is_old_enough(age: Int, record: Record) -> Bool {
  age >= 12 or not is_spouse_or_parent(record)
}

// Whether this record could be about someone who was born on that day.
pub spec fn allows(record: Record, tolerance: Years, born: Day) -> Bool {
  any day: Day { allows_on(day, record, tolerance, born) }
}

// The same, if the record's date means this day.
pub spec fn allows_on(day: Day, record: Record, tolerance: Years, born: Day) -> Bool {
  record.date.covers(day) and is_credible(age_on(day, born), record, tolerance)
}

spec fn is_spouse_or_parent(record: Record) -> Bool {
  record.kind is :marriage | :remarriage | :child
    or not is_blank(record.spouse)
    or not is_blank(record.children)
}

// Whether this range would make someone a spouse or a parent before 12, on a record that states no
// number or band. It doesn't use `allows`, so that a slip there can't hide the harm.
pub spec fn Range.makes_too_young(self, record: Record) -> Bool {
  is_spouse_or_parent(record)
    and record.age is not some(:years(_) | :between(_))
    and age_on(record.date.last_day(), born: @latest) < 12
}

// The youngest and the oldest that the person in this record can have been.
pub fn true_ages(record: Record, tolerance: Years) -> (Int, Int) {
  least_unstated = if record.shows_spouse_or_parent() { youngest_spouse_or_parent } else { 0 }
  match record.age {
    some(:years(stated)) => (max(stated - tolerance, 0), stated + tolerance)
    some(:between(band)) => (max(band.least - tolerance, 0), band.most + tolerance)
    some(:full) => (max(age_of_majority - tolerance, least_unstated), longest_life)
    some(:minor) => (least_unstated, min(age_of_majority - 1 + tolerance, longest_life))
    none if record.kind is :baptism and not record.shows_spouse_or_parent() => (0, tolerance)
    none => (least_unstated, longest_life)
  }
}

pub fn allowed_by(record: Record, tolerance: Years) -> Range {
  claim every born: Day { result.has(born) == allows(record, tolerance, born) }
  claim not result.is_empty()
  claim not result.makes_too_young(record)

  // Nobody is born after a record of them was made, whatever the tolerance.
  claim result.latest.rank() <= record.date.last_day().rank()

  (youngest, oldest) = true_ages(record, tolerance)
  Range {
    earliest: record.date.first_day().years_earlier(oldest + 1).next(),
    latest: record.date.last_day().years_earlier(youngest),
  }
}

// The birth range of a lane that holds these records, or none if it holds nothing.
pub fn allowed_by_all(lane: [Record], tolerance: Years) -> Range? {
  claim (result is none) == lane.is_empty()
  claim if result is some(range) {
    every born: Day {
      range.has(born) == every record in lane { allows(record, tolerance, born) }
    }
  }

  claim if result is some(range) {
    every record in lane { not range.makes_too_young(record) }
  }

  // Each end is set by one of the records.
  claim if result is some(range) {
    (any record in lane { allowed_by(record, tolerance).earliest == range.earliest })
      and (any record in lane { allowed_by(record, tolerance).latest == range.latest })
  }

  var range = allowed_by(try lane.first(), tolerance)
  for record in lane { range = range.overlap(allowed_by(record, tolerance)) }
  range
}

pub fn share_a_birthday(a: Record, b: Record, tolerance: Years) -> Bool {
  claim result == any born: Day { allows(a, tolerance, born) and allows(b, tolerance, born) }

  not allowed_by(a, tolerance).overlap(allowed_by(b, tolerance)).is_empty()
}

// Ranges that overlap in pairs all share a day.
pub proof fn pairs_are_enough(lane: [Record], tolerance: Years) {
  claim if allowed_by_all(lane, tolerance) is some(range) {
    range.is_empty() != every a in lane {
      every b in lane { share_a_birthday(a, b, tolerance) }
    }
  }
}

// Trusting the ages less never rules out a birthday.
pub proof fn more_tolerance_never_narrows(record: Record, less: Years, more: Years, born: Day) {
  require less <= more
  claim if allowed_by(record, less).has(born) { allowed_by(record, more).has(born) }
}
