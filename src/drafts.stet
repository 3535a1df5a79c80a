// A record as it's being typed.
import unicode
import ./calendar { Date }
import ./records { Age, Kind, Record }
import ./visible

pub data Draft {
  kind: Kind = :baptism,
  date: Text = "",
  place: Text = "",
  age: Text = "",
  spouse: Text = "",
  birthplace: Text = "",
  father: Text = "",
  mother: Text = "",
  trade: Text = "",
  children: Text = "",
  source: Text = "",
  note: Text = "",
}

// The lines of the form, from the top.
pub table Line | label: Str   | hint: Str {
  kind         | "Kind"       | "← → to choose."
  date         | "Date"       | "30 Mar 1851, Mar 1851 or 1851"
  place        | "Place"      | "where it happened"
  age          | "Age"        | "if stated: 48, 40-44, full or minor"
  spouse       | "Spouse"     | "if named"
  birthplace   | "Birthplace" | "if stated"
  father       | "Father"     | "if named"
  mother       | "Mother"     | "if named"
  trade        | "Trade"      | "this person's, if stated"
  children     | "Children"   | "the child baptised, or those named: James, Jane"
  source       | "Source"     | "the register or reference"
  note         | "Note"       | "witnesses, or the clerk's own spelling"
}

// Returns none for the kind, which is chosen and not typed.
pub fn Draft.text_on(self, line: Line) -> edit Text? {
  match line {
    :kind => none
    :date => @date
    :place => @place
    :age => @age
    :spouse => @spouse
    :birthplace => @birthplace
    :father => @father
    :mother => @mother
    :trade => @trade
    :children => @children
    :source => @source
    :note => @note
  }
}

pub table Mistake | line: Line | message: Str {
  bad_date        | :date      | "Write a real date, as 30 Mar 1851, Mar 1851 or 1851."
  bad_age         | :age       | "Write the age as 48, 40-44, full or minor, and 0 for a baby."
  no_source       | :source    | "Say where you found it, so that the life story can cite it."
}

pub fn Draft.of(record: Record) -> Draft {
  Draft {
    kind: record.kind,
    date: "{record.date}",
    place: record.place,
    age: if record.age is some(age) { "{age}" } else { "" },
    spouse: record.spouse,
    birthplace: record.birthplace,
    father: record.father,
    mother: record.mother,
    trade: record.trade,
    children: record.children,
    source: record.source,
    note: record.note,
  }
}

fn as_saved(line: Str) -> Text {
  if visible.is_blank(line) { "" } else { unicode.trim(line) }
}

pub fn Draft.to_record(self) -> Record {
  date = Date.parse(visible.text(@date)) else fail Mistake.bad_date
  age = Age.parse(visible.text(@age))
  if age is none and not visible.is_blank(@age) { fail Mistake.bad_age }
  source = as_saved(@source)
  if source.is_empty() { fail Mistake.no_source }

  Record {
    kind: @kind,
    date,
    place: as_saved(@place),
    age,
    spouse: as_saved(@spouse),
    birthplace: as_saved(@birthplace),
    father: as_saved(@father),
    mother: as_saved(@mother),
    trade: as_saved(@trade),
    children: as_saved(@children),
    source,
    note: as_saved(@note),
  }
}
