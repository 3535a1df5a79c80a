// The rules on ages in README.md and NOTES.md, one at a time. They speak of birthdays, and use
// neither the constants nor the spec in births.stet, so that a slip made there twice still shows
// here.
import ./births { allowed_by }
import ./calendar { Day }
import ./records { AgeBand, Record, Years }
import ./visible { is_blank }

// Whether someone has had that birthday by that day.
spec fn has_turned(born: Day, years: Int, day: Day) -> Bool {
  (born.year + years, born.month, born.day) <= (day.year, day.month, day.day)
}

// Whether the record's range holds just the people who were of these ages on one of its days.
spec fn allows_ages(record: Record, tolerance: Years, least: Int, most: Int) -> Bool {
  every born: Day {
    allowed_by(record, tolerance).has(born)
      == (has_turned(born, least, record.date.last_day())
        and not has_turned(born, most + 1, record.date.first_day()))
  }
}

spec fn is_unattached(record: Record) -> Bool {
  record.kind is :baptism | :census | :burial
    and is_blank(record.spouse)
    and is_blank(record.children)
}

spec fn is_infant_baptism(record: Record) -> Bool {
  record.kind is :baptism
    and is_blank(record.spouse)
    and is_blank(record.children)
    and record.age is none
}

// A number is completed years, on any record. The tolerance widens it both ways, as far as birth.
pub proof fn a_number_is_completed_years(record: Record, tolerance: Years) {
  claim if record.age is some(:years(stated)) {
    allows_ages(record, tolerance, max(stated - tolerance, 0), stated + tolerance)
  }
}

pub proof fn a_band_is_any_of_its_numbers(
  record: Record,
  band: AgeBand,
  tolerance: Years,
  born: Day,
) {
  require record.age == some(:between(band))

  claim allowed_by(record, tolerance).has(born) == any stated: Years {
    band.least <= stated <= band.most
      and allowed_by(Record { ..record, age: :years(stated) }, tolerance).has(born)
  }

  // If any of its numbers will do, so will the one that's nearest to the true age.
  years = record.date.year - born.year
  age = if has_turned(born, years, record.date.last_day()) { years } else { years - 1 }
  nearest: Years = min(max(age, band.least), band.most)
  prove allowed_by(record, tolerance).has(born)
    == allowed_by(Record { ..record, age: :years(nearest) }, tolerance).has(born)
}

pub proof fn an_infant_baptism_states_zero(record: Record, tolerance: Years) {
  require is_infant_baptism(record)
  claim allowed_by(record, tolerance) == allowed_by(Record { ..record, age: :years(0) }, tolerance)
}

// Any other record with no age allows up to 110, from 12 for a spouse or a parent, at any
// tolerance.
pub proof fn no_age_allows_a_whole_life(record: Record, tolerance: Years) {
  require record.age is none and not is_infant_baptism(record)
  claim allows_ages(record, tolerance, if is_unattached(record) { 0 } else { 12 }, 110)
}

// The 21st birthday divides the two, and the tolerance moves only that line.
pub proof fn full_and_minor_divide_at_21(record: Record, tolerance: Years) {
  spec least = if is_unattached(record) { 0 } else { 12 }
  claim if record.age is some(:full) {
    allows_ages(record, tolerance, max(21 - tolerance, least), 110)
  }

  claim if record.age is some(:minor) {
    allows_ages(record, tolerance, least, min(20 + tolerance, 110))
  }
}

// No tolerance makes anyone older than 110, unless the record states a number or a band.
pub proof fn nobody_outlives_110(record: Record, tolerance: Years) {
  require record.age is not some(:years(_) | :between(_)) and not is_infant_baptism(record)
  claim not has_turned(allowed_by(record, tolerance).earliest, 111, record.date.first_day())
}
