import unicode
import ./calendar { Date }
import ./clashes
import ./records { Age, Kind, Record }
import ./studies { Entry, Study }

pub fn record(
  kind: Kind,
  date: Str,
  age: Str = "",
  spouse: Str = "",
  place: Str = "",
  birthplace: Str = "",
  father: Str = "",
  mother: Str = "",
  trade: Str = "",
  children: Str = "",
) -> Record {
  Record {
    kind,
    date: Date.parse(date) else panic("{date} isn't a date"),
    age: if age.is_empty() { none } else { Age.parse(age) else panic("{age} isn't an age") },
    spouse,
    place,
    birthplace,
    father,
    mother,
    trade,
    children,
    source: "the {kind.noun} register",
  }
}

pub type Choice = Int where 0 <= it <= 3

// A record drawn from so few values that generated ones often agree, and often just fail to.
pub data Sketch { kind: Kind, date: Choice, age: Choice, spouse: Choice, place: Choice }

pub fn Sketch.to_record(self) -> Record {
  record(
    @kind,
    ["1841", "1 May 1845", "1845", "1851"][@date],
    ["", "full", "30", "38"][@age],
    spouse: ["", "Mary", "Mary Cole", "Ann"][@spouse],
    place: ["", "Ashby", "Ashby, Norfolk", "Leeds"][@place],
  )
}

// A study of three lanes. Each record goes to the lane with that number, or for 0 to the strays.
fn three_lanes(placed: [(Record, Choice)]) -> Study {
  var study = Study.new("John Hale")
  for _ in 0..3 { study.add_lane("") }
  for (member, choice) in placed {
    number = study.add(member)
    study.move(number, Size.of(choice - 1))
  }

  study
}

pub fn three_men(placed: [(Sketch, Choice)]) -> Study {
  three_lanes(placed.map(((sketch, choice)) => (sketch.to_record(), choice)))
}

// A record that seldom clashes, and often earns or loses a point.
pub data Traces {
  kind: Choice,
  date: Choice,
  father: Choice,
  mother: Choice,
  spouse: Choice,
  trade: Choice,
  children: Choice,
}

pub fn Traces.to_record(self) -> Record {
  record(
    [Kind.child, :child, :census, :remarriage][@kind],
    ["29 Jun 1846", "2 Nov 1845", "1846", "1841"][@date],
    spouse: ["", "?", "Mary Hale", "Mary Webb"][@spouse],
    father: ["", "? Hale", "Thomas", "Hale, Thomas"][@father],
    mother: ["", "Mrs Hale", "Sarah", "Sarah Cole"][@mother],
    trade: ["?", "weaver", "Farmer", "farmer of 60 acres"][@trade],
    children: ["", "James Hale", "?, Jane", "James,Jane"][@children],
  )
}

pub fn three_families(placed: [(Traces, Choice)]) -> Study {
  three_lanes(placed.map(((traces, choice)) => (traces.to_record(), choice)))
}

// The numbers of the other records in this lane that clash with this one. It doesn't use a Board.
pub fn opponents(study: Study, subject: Entry, lane: Size) -> List<Size> {
  members = study.entries_in(lane)
  together = members.map(member => member.record)
  criteria = clashes.Criteria { shared_name: study.name, tolerance: study.tolerance }
  members
    .filter(
      member => member.number != subject.number
        and clashes.contradict(member.record, subject.record, together, criteria)
    )
    .map(member => member.number)
}

// One lane of forty children's baptisms, from 1801 to 1840, of which only these two clash.
pub fn forty_children(one: Size, other: Size) -> Study {
  var study = Study.new("John Hale")
  study.add_lane("")
  for row in 0..40 {
    birthplace = if row == one { "Ashby" } else if row == other { "Leeds" } else { "" }
    number = study.add(record(:child, "{1801 + row}", birthplace: birthplace))
    study.move(number, 0)
  }

  study
}

// Records 1 and 2 are the weaver's and 3 is the farmer's. Of the strays, 4 fits only the farmer, 5
// fits both and 6 fits neither.
pub fn two_men() -> Study {
  var study = Study.new("John Hale")
  study.add_lane("weaver")
  study.add_lane("farmer")
  _ = study.add(record(:baptism, "3 Feb 1803", place: "Ashby"))
  _ = study.add(record(:census, "30 Mar 1851", "47", spouse: "Mary", birthplace: "Ashby"))
  _ = study.add(record(:census, "30 Mar 1851", "30", spouse: "Ann"))
  _ = study.add(record(:census, "7 Apr 1861", "41", spouse: "Ann"))
  _ = study.add(record(:burial, "May 1870"))
  _ = study.add(record(:burial, "1880", "20"))
  study.move(1, 0)
  study.move(2, 0)
  study.move(3, 1)
  study
}

// Two Johns who each have a wife Mary. Records 1 to 3 are a weaver's, 4 and 5 are a farmer's, and 6
// is the stray.
pub fn two_marys(stray: Record) -> Study {
  lanes: List<List<Record>> = [
    [
      record(:baptism, "3 Feb 1803", father: "Thomas", mother: "Sarah"),
      record(:child, "2 Nov 1845", spouse: "Mary", trade: "weaver", children: "James"),
      record(:census, "30 Mar 1851", "48", "Mary", trade: "weaver", children: "James, Jane"),
    ],
    [
      record(:baptism, "11 Mar 1804", father: "James", mother: "Lydia"),
      record(
        :census,
        "30 Mar 1851",
        "47",
        "Mary",
        trade: "farmer of 60 acres",
        children: "Lydia Hale",
      ),
    ],
  ]

  var study = Study.new("John Hale")
  for index, members in lanes {
    study.add_lane("")
    for member in members {
      number = study.add(member)
      study.move(number, index)
    }
  }

  _ = study.add(stray)
  study
}

// Records 1 and 2 are baptisms on these dates, each in a lane of its own, and 3 is the stray.
pub fn two_baptisms(first: Str, second: Str, stray: Record) -> Study {
  lanes_of([record(:baptism, first), record(:baptism, second)], stray)
}

// One lane that holds a baptism of 1803, as record 1, and these strays.
pub fn one_man(strays: [Record]) -> Study {
  var study = Study.new("John Hale")
  study.add_lane("")
  number = study.add(record(:baptism, "3 Feb 1803"))
  study.move(number, 0)
  for stray in strays { _ = study.add(stray) }
  study
}

// Each of these records has a lane of its own, and the stray is numbered after them.
pub fn lanes_of(members: [Record], stray: Record, shared_name: Str = "John Hale") -> Study {
  var study = Study.new(shared_name)
  for index, member in members {
    study.add_lane("")
    number = study.add(member)
    study.move(number, index)
  }

  _ = study.add(stray)
  study
}

// Every character in one of Unicode's classes, such as P for punctuation.
pub fn all_in(class: Str) -> List<Char> {
  var chars = List<Char>()
  for range in (unicode.property_ranges(class) else panic("there's no {class}")).chunks(2) {
    for code in range[0]..=range[1] {
      chars.push(Char.of(u32(code)) else panic("it's a character"))
    }
  }

  chars
}

pub const unseen: List<Char> = (
  all_in("Default_Ignorable_Code_Point") + all_in("Cf") + all_in("Cc")
).filter(char => not char.is_space())

// A character that doesn't show, and which of a text's gaps it's put in. Even a blank has one.
pub data Litter { which: u16, gaps: u32 }

pub fn Litter.add_to(self, text: Str) -> Text {
  mark = "{unseen[@which % unseen.size]}"
  var littered = ""
  for index, piece in text.char_list().map(char => "{char}") + [""] {
    if (@gaps >> (index % 32)) & 1 == 1 { littered.add(mark) }
    littered.add(piece)
  }

  littered
}
