// What one old record says about the person who bears the shared name.
import json { Json }
import ./calendar { Date }
import ./visible { is_blank }

pub table Kind | noun: Str         | abbreviation: Str | happens_once: Bool {
  baptism      | "baptism"         | "bap"             | true
  marriage     | "marriage"        | "mar"             | true
  remarriage   | "remarriage"      | "rem"             | false
  child        | "child's baptism" | "chd"             | false
  census       | "census"          | "cen"             | false
  burial       | "burial"          | "bur"             | true
}

// More than any record claims, and less than a year typed in the wrong field.
pub type Years = Int where 0 <= it <= 200

pub data AgeBand { least: Years, most: Years } where least <= most

// Some censuses give only a band, and many marriage registers say only "of full age" or "minor".
pub type Age = years(Years) | between(AgeBand) | full | minor
pub Age is Json

// Reads "48", "40-44", "full" or "minor".
pub fn Age.parse(typed: Str) -> Age? {
  word = typed.trim().lower_ascii()
  if word is "full" | "full age" | "of full age" { return :full }
  if word == "minor" { return :minor }

  (first, second) = word.cut('-')
  least = try parse_years(first)
  most = try parse_years(second else return :years(least))
  if least <= most { :between(AgeBand { least, most }) } else { none }
}

fn parse_years(digits: Str) -> Years? { Years.of(try digits.trim().parse_digits(10)) }

Age is Shown {
  fn text(self) -> Text {
    match self {
      :years(years) => "{years}"
      :between(band) => "{band.least}-{band.most}"
      :full => "full age"
      :minor => "minor"
    }
  }
}

// A text has nothing to see if the record doesn't give it. In an older study, it may not be empty.
pub data Record {
  kind: Kind,
  date: Date,
  place: Text = "",
  age: Age? = none,
  spouse: Text = "",
  birthplace: Text = "",
  // These are the person's own parents, even on a child's baptism.
  father: Text = "",
  mother: Text = "",
  trade: Text = "",
  children: Text = "",  // Commas come between them.
  source: Text,
  note: Text = "",
}

pub fn Record.shows_spouse_or_parent(self) -> Bool {
  @kind is :marriage | :remarriage | :child or not is_blank(@spouse) or not is_blank(@children)
}

// A key for telling a life in order. A vaguely dated burial goes as late as it can, and records of
// one day go in the order of their kinds.
pub fn Record.place_in_time(self) -> (Int, Int) {
  day = if @kind is :burial { @date.last_day() } else { @date.first_day() }
  (day.rank(), Int(@kind))
}

test "an age reads back as it's shown" (age: Age) { expect Age.parse("{age}") == age }

test "what isn't an age is refused" {
  expect Age.parse(each("", "-3", "44-40", "1851", "4.5", "old", "1-2-3")) is none
}
