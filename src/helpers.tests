import ./calendar { Date }
import ./records { Age, Kind, Record }

pub fn record(
  kind: Kind,
  date: Str,
  age: Str = "",
  spouse: Str = "",
  place: Str = "",
  birthplace: Str = "",
) -> Record {
  Record {
    kind,
    date: Date.parse(date) else panic("{date} isn't a date"),
    age: if age.is_empty() { none } else { Age.parse(age) else panic("{age} isn't an age") },
    spouse,
    place,
    birthplace,
    source: "the {kind.noun} register",
  }
}
