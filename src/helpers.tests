import ./calendar { Date }
import ./records { Age, Kind, Record }

pub fn record(
  kind: Kind,
  date: Str,
  age: Str = "",
  spouse: Str = "",
  place: Str = "",
  birthplace: Str = "",
) -> Record {
  Record {
    kind,
    date: Date.parse(date) else panic("{date} isn't a date"),
    age: if age.is_empty() { none } else { Age.parse(age) else panic("{age} isn't an age") },
    spouse,
    place,
    birthplace,
    source: "the {kind.noun} register",
  }
}

pub type Choice = Int where 0 <= it <= 3

// A record drawn from so few values that generated ones often agree, and often just fail to.
pub data Sketch { kind: Kind, date: Choice, age: Choice, spouse: Choice, place: Choice }

pub fn Sketch.to_record(self) -> Record {
  record(
    @kind,
    ["1841", "1 May 1845", "1845", "1851"][@date],
    ["", "full", "30", "38"][@age],
    spouse: ["", "Mary", "Mary Cole", "Ann"][@spouse],
    place: ["", "Ashby", "Ashby, Norfolk", "Leeds"][@place],
  )
}
