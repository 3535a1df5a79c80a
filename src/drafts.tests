import ./helpers { Litter, all_in }

test "a record needs a date and a source, and an age that can be read" {
  expect Draft { source: "register" }.to_record() fails :bad_date
  expect Draft { date: "1851", source: " " }.to_record() fails :no_source
  expect Draft { date: "1851", age: "3 months", source: "register" }.to_record() fails :bad_age
}

test "opening a record and saving it changes nothing" (kind: Kind, date: Date, age: Age?) {
  record = Record {
    kind,
    date,
    place: "a",
    age,
    spouse: "b",
    birthplace: "c",
    father: "d",
    mother: "e",
    trade: "f",
    children: "g,h",
    source: "i",
    note: "j",
  }

  expect Draft.of(record).to_record() == record
}

test "a date or an age is read by what shows, with any kind of space" (
  date: Date,
  age: Age?,
  litter: Litter,
  which_space: u8,
) {
  spaces = all_in("White_Space")
  space = "{spaces[which_space % spaces.size]}"
  record = Record { kind: :census, date, age, source: "register" }
  var draft = Draft.of(record)
  draft.date = litter.add_to(" {draft.date}".replace(" ", space))
  draft.age = litter.add_to("{draft.age} ".replace(" ", space))
  expect draft.to_record() == record
}

fn with_every_line(line: Str) -> Draft {
  Draft {
    date: "1851",
    place: line,
    spouse: line,
    birthplace: line,
    father: line,
    mother: line,
    trade: line,
    children: line,
    source: "register",
    note: line,
  }
}

test "a line with nothing to see is blank, and any other is kept as it was given" (litter: Litter) {
  nothing = litter.add_to(each("", " ", "\u{a0} ", "\u{2800}"))
  expect Draft.of(with_every_line(nothing).to_record()) == with_every_line("")
  expect Draft { date: "1851", source: nothing }.to_record() fails :no_source

  given = Draft { ..with_every_line(litter.add_to("a\u{a0}b")), source: litter.add_to("?") }
  expect Draft.of(given.to_record()) == given
}
