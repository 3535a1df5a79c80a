// Phrases that the screen and the saved stories share.
import ./births { Range }
import ./boards { Board, Objection }
import ./clashes { Reason }
import ./records { Record, Years }
import ./scores { Offer }
import ./studies { Entry, Study }
import ./visible { is_blank }

// Returns nothing if the record leaves the value out.
pub fn labeled(label: Str, value: Str) -> Text {
  if is_blank(value) { "" } else { label + value }
}

pub fn lane_name(study: Study, index: Size) -> Text {
  label = study.lanes[index]
  if label.is_empty() { "Lane {index + 1}" } else { "Lane {index + 1} ({label})" }
}

pub fn years(range: Range) -> Text {
  (first, last) = (range.earliest.year, range.latest.year)
  if first == last { "{first}" } else { "{first}–{last}" }
}

// As in "#12 (1851 census)".
pub fn mention(entry: Entry) -> Text {
  "#{entry.number} ({entry.record.date.year} {entry.record.kind.noun})"
}

// As in "#12 (2 November 1845)".
pub fn dated(entry: Entry) -> Text { "#{entry.number} ({entry.record.date})" }

pub fn stated_age(record: Record) -> Text {
  match record.age {
    none => ""
    some(:full) => "of full age"
    some(:minor) => "a minor"
    some(age) => "aged {age}"
  }
}

// All that a record says, but for its source and note.
pub fn facts(entry: Entry) -> Text {
  record = entry.record
  "#{entry.number} {record.kind.noun}, {record.date}"
    + labeled(", at ", record.place)
    + labeled(", ", stated_age(record))
    + labeled(", spouse ", record.spouse)
    + labeled(", born at ", record.birthplace)
    + labeled(", father ", record.father)
    + labeled(", mother ", record.mother)
    + labeled(", trade ", record.trade)
    + labeled(", children ", record.children)
}

pub fn source_and_note(record: Record) -> Text {
  "Source: {record.source}{labeled(". Note: ", record.note)}"
}

// What a record that fits this lane would do to its birth range.
pub fn fit(board: Board, record: Record, index: Size) -> Text {
  allowed = births.allowed_by(record, board.study.tolerance)
  before = board.lanes[index].born else return "is empty, and would be born {years(allowed)}"
  if before.is_empty() { return "gains no clash, but has no possible birth as it is" }
  after = years(before.overlap(allowed))
  if after == years(before) {
    "fits, born {after}"
  } else {
    "fits, and would narrow the birth to {after}"
  }
}

// As in "spouse #2, trade #3, close to #2".
pub fn points(offer: Offer) -> Text {
  offer.points.map(point => "{point.clue.label} #{point.number}").join(", ")
}

// As in "(likeliest) fits, born 1801–1804: spouse #5, trade #5". Only a stray has offers.
pub fn case_for(board: Board, record: Record, index: Size, offers: [Offer]) -> Text {
  cited = if offers.first_where(offer => offer.lane == index) is some(offer) {
    points(offer)
  } else {
    ""
  }

  rank = if scores.likeliest(offers) == index { "(likeliest) " } else { "" }
  "{rank}{fit(board, record, index)}{labeled(": ", cited)}"
}

// As in "#12 (1851 census): counted twice in 1851".
pub fn objection(subject: Record, against: Objection, tolerance: Years) -> Text {
  reasons = against.reasons.map(reason => explain(reason, subject, against.entry.record, tolerance))
  "{mention(against.entry)}: {reasons.join("; ")}"
}

fn explain(reason: Reason, a: Record, b: Record, tolerance: Years) -> Text {
  match reason {
    :ages => explain_ages(births.allowed_by(a, tolerance), births.allowed_by(b, tolerance))
    :repeated if a.kind is :marriage => "two first marriages (was one a remarriage?)"
    :repeated => "two different {a.kind.noun}s"
    :counted_twice => "counted twice in {a.date.year}"
    :after_burial =>
      "a {if a.kind is :burial { b.kind.noun } else { a.kind.noun }} after the burial"
    :already_married => "already married before the first marriage"
    :ages_out_of_order => "the ages fit only on days that the other record rules out"
    :spouses => "spouse {a.spouse} against {b.spouse}"
    :fathers => "father {a.father} against {b.father}"
    :mothers => "mother {a.mother} against {b.mother}"
    :birthplaces => "born at {a.birthplace} against {b.birthplace}"
    :two_places => "at {a.place} and at {b.place} on one day"
  }
}

// If the ranges miss each other within one year, their years would seem to overlap.
fn explain_ages(a: Range, b: Range) -> Text {
  both = a.overlap(b)
  if both.earliest.year == both.latest.year {
    "born by {both.latest}, yet not before {both.earliest}"
  } else {
    "born {years(a)} against {years(b)}"
  }
}
