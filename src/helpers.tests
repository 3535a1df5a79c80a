import ./calendar { Date }
import ./records { Age, Kind, Record }
import ./studies { Study }

pub fn record(
  kind: Kind,
  date: Str,
  age: Str = "",
  spouse: Str = "",
  place: Str = "",
  birthplace: Str = "",
) -> Record {
  Record {
    kind,
    date: Date.parse(date) else panic("{date} isn't a date"),
    age: if age.is_empty() { none } else { Age.parse(age) else panic("{age} isn't an age") },
    spouse,
    place,
    birthplace,
    source: "the {kind.noun} register",
  }
}

pub type Choice = Int where 0 <= it <= 3

// A record drawn from so few values that generated ones often agree, and often just fail to.
pub data Sketch { kind: Kind, date: Choice, age: Choice, spouse: Choice, place: Choice }

pub fn Sketch.to_record(self) -> Record {
  record(
    @kind,
    ["1841", "1 May 1845", "1845", "1851"][@date],
    ["", "full", "30", "38"][@age],
    spouse: ["", "Mary", "Mary Cole", "Ann"][@spouse],
    place: ["", "Ashby", "Ashby, Norfolk", "Leeds"][@place],
  )
}

// Records 1 and 2 are the weaver's and 3 is the farmer's. Of the strays, 4 fits only the farmer, 5
// fits both and 6 fits neither.
pub fn two_men() -> Study {
  var study = Study.new("John Hale")
  study.add_lane("weaver")
  study.add_lane("farmer")
  _ = study.add(record(:baptism, "3 Feb 1803", place: "Ashby"))
  _ = study.add(record(:census, "30 Mar 1851", "47", spouse: "Mary", birthplace: "Ashby"))
  _ = study.add(record(:census, "30 Mar 1851", "30", spouse: "Ann"))
  _ = study.add(record(:census, "7 Apr 1861", "41", spouse: "Ann"))
  _ = study.add(record(:burial, "May 1870"))
  _ = study.add(record(:burial, "1880", "20"))
  study.move(1, 0)
  study.move(2, 0)
  study.move(3, 1)
  study
}

// Records 1 and 2 are baptisms on these dates, each in a lane of its own, and 3 is the stray.
pub fn two_baptisms(first: Str, second: Str, stray: Record) -> Study {
  var study = Study.new("John Hale")
  for index, date in [first, second] {
    study.add_lane("")
    number = study.add(record(:baptism, date))
    study.move(number, index)
  }

  _ = study.add(stray)
  study
}
