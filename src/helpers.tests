import unicode
import ./calendar { Date }
import ./clashes
import ./records { Age, Kind, Record }
import ./studies { Entry, Study }

pub fn record(
  kind: Kind,
  date: Str,
  age: Str = "",
  spouse: Str = "",
  place: Str = "",
  birthplace: Str = "",
  father: Str = "",
  mother: Str = "",
  trade: Str = "",
  children: Str = "",
) -> Record {
  Record {
    kind,
    date: Date.parse(date) else panic("{date} isn't a date"),
    age: if age.is_empty() { none } else { Age.parse(age) else panic("{age} isn't an age") },
    spouse,
    place,
    birthplace,
    father,
    mother,
    trade,
    children,
    source: "the {kind.noun} register",
  }
}

// Each record goes to the lane with that number, counting from 1, or for 0 to the strays.
fn deal(placed: [(Record, Int)], lane_count: Size) -> Study {
  var study = Study.new("John Hale")
  for _ in 0..lane_count { study.add_lane("") }
  for (member, lane) in placed {
    number = study.add(member)
    study.move(number, Size.of(lane - 1))
  }

  study
}

// The records are numbered as they're given: a lane at a time, and then the strays.
pub fn study_of(
  lanes: [List<Record>],
  strays: [Record] = [],
  labels: [Str] = [],
  shared_name: Str = "John Hale",
) -> Study {
  var placed = List<(Record, Int)>()
  for index, lane in lanes {
    for member in lane { placed.push((member, index + 1)) }
  }

  for stray in strays { placed.push((stray, 0)) }
  var study = deal(placed, lanes.size)
  for index, label in labels { study.rename_lane(index, label) }
  study.name = shared_name
  study
}

pub type Choice = Int where 0 <= it <= 3

// A record drawn from so few values that generated ones often agree, and often just fail to.
pub data Sketch { kind: Kind, date: Choice, age: Choice, spouse: Choice, place: Choice }

pub fn Sketch.to_record(self) -> Record {
  record(
    @kind,
    ["1841", "1 May 1845", "1845", "1851"][@date],
    ["", "full", "30", "38"][@age],
    spouse: ["", "Mary", "Mary Cole", "Ann"][@spouse],
    place: ["", "Ashby", "Ashby, Norfolk", "Leeds"][@place],
  )
}

pub fn three_men(placed: [(Sketch, Choice)]) -> Study {
  deal(placed.map(((sketch, lane)) => (sketch.to_record(), Int(lane))), lane_count: 3)
}

// A record that seldom clashes, and often earns or loses a point.
pub data Traces {
  kind: Choice,
  date: Choice,
  father: Choice,
  mother: Choice,
  spouse: Choice,
  trade: Choice,
  children: Choice,
}

pub fn Traces.to_record(self) -> Record {
  record(
    [Kind.child, :child, :census, :remarriage][@kind],
    ["29 Jun 1846", "2 Nov 1845", "1846", "1841"][@date],
    spouse: ["", "?", "Mary Hale", "Mary Webb"][@spouse],
    father: ["", "? Hale", "Thomas", "Hale, Thomas"][@father],
    mother: ["", "Mrs Hale", "Sarah", "Sarah Cole"][@mother],
    trade: ["?", "weaver", "Farmer", "farmer of 60 acres"][@trade],
    children: ["", "James Hale", "?, Jane", "James,Jane"][@children],
  )
}

pub fn three_families(placed: [(Traces, Choice)]) -> Study {
  deal(placed.map(((traces, lane)) => (traces.to_record(), Int(lane))), lane_count: 3)
}

// The numbers of the other records in this lane that clash with this one. It doesn't use a Board.
pub fn opponents(study: Study, subject: Entry, lane: Size) -> List<Size> {
  members = study.entries_in(lane)
  together = members.map(member => member.record)
  criteria = clashes.Criteria { shared_name: study.name, tolerance: study.tolerance }
  members
    .filter(
      member => member.number != subject.number
        and clashes.contradict(member.record, subject.record, together, criteria)
    )
    .map(member => member.number)
}

// One lane of forty children's baptisms, from 1801 to 1840, of which only these two clash.
pub fn forty_children(one: Size, other: Size) -> Study {
  baptisms = List.filled_by(40, row => {
    birthplace = if row == one { "Ashby" } else if row == other { "Leeds" } else { "" }
    record(:child, "{1801 + row}", birthplace: birthplace)
  })

  study_of([baptisms])
}

// Records 1 and 2 are the weaver's and 3 is the farmer's. Of the strays, 4 fits only the farmer, 5
// fits both and 6 fits neither.
pub fn two_men() -> Study {
  study_of(
    [
      [
        record(:baptism, "3 Feb 1803", place: "Ashby"),
        record(:census, "30 Mar 1851", "47", spouse: "Mary", birthplace: "Ashby"),
      ],
      [record(:census, "30 Mar 1851", "30", spouse: "Ann")],
    ],
    strays: [
      record(:census, "7 Apr 1861", "41", spouse: "Ann"),
      record(:burial, "May 1870"),
      record(:burial, "1880", "20"),
    ],
    labels: ["weaver", "farmer"],
  )
}

// Two Johns who each have a wife Mary. Records 1 to 3 are a weaver's, 4 and 5 are a farmer's, and 6
// is the stray.
pub fn two_marys(stray: Record) -> Study {
  lanes: List<List<Record>> = [
    [
      record(:baptism, "3 Feb 1803", father: "Thomas", mother: "Sarah"),
      record(:child, "2 Nov 1845", spouse: "Mary", trade: "weaver", children: "James"),
      record(
        :census,
        "30 Mar 1851",
        "48",
        spouse: "Mary",
        trade: "weaver",
        children: "James, Jane",
      ),
    ],
    [
      record(:baptism, "11 Mar 1804", father: "James", mother: "Lydia"),
      record(
        :census,
        "30 Mar 1851",
        "47",
        spouse: "Mary",
        trade: "farmer of 60 acres",
        children: "Lydia Hale",
      ),
    ],
  ]

  study_of(lanes, strays: [stray])
}

// Records 1 and 2 are baptisms on these dates, each in a lane of its own, and 3 is the stray.
pub fn two_baptisms(first: Str, second: Str, stray: Record) -> Study {
  study_of([[record(:baptism, first)], [record(:baptism, second)]], strays: [stray])
}

// One lane that holds a baptism of 1803, as record 1, and these strays.
pub fn one_man(strays: [Record]) -> Study { study_of([[record(:baptism, "3 Feb 1803")]], strays) }

// Every character in one of Unicode's classes, such as P for punctuation.
pub fn all_in(class: Str) -> List<Char> {
  var chars = List<Char>()
  for range in (unicode.property_ranges(class) else panic("there's no {class}")).chunks(2) {
    for code in range[0]..=range[1] {
      chars.push(Char.of(u32(code)) else panic("it's a character"))
    }
  }

  chars
}

pub const unseen: List<Char> = (
  all_in("Default_Ignorable_Code_Point") + all_in("Cf") + all_in("Cc")
).filter(char => not char.is_space())

// A character that doesn't show, and which of a text's gaps it's put in. Even a blank has one.
pub data Litter { which: u16, gaps: u32 }

pub fn Litter.add_to(self, text: Str) -> Text {
  mark = "{unseen[@which % unseen.size]}"
  var littered = ""
  for index, piece in text.char_list().map(char => "{char}") + [""] {
    if (@gaps >> (index % 32)) & 1 == 1 { littered.add(mark) }
    littered.add(piece)
  }

  littered
}
