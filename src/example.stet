// An invented study to practice on: four men and sixty records, of which one is in the wrong lane.
import csv
import ./drafts { Draft }
import ./records { Kind }
import ./studies { Study }

const rows: Str = embed "example.csv"

// `lane` counts from 1, as on the screen.
data Row {
  lane: Size?,
  kind: Kind,
  date: Text,
  place: Text,
  age: Text,
  spouse: Text,
  birthplace: Text,
  father: Text,
  mother: Text,
  trade: Text,
  children: Text,
  source: Text,
  note: Text,
}

Row is csv.Csv

pub fn four_john_hales() -> Study {
  var study = Study.new("John Hale")
  for label in ["weaver", "farmer", "smith", "labourer"] { study.add_lane(label) }
  add_rows(edit study) catch _ { panic("example.csv holds valid records") }
  study
}

fn add_rows(edit study: Study) {
  for row in csv.decode<Row>(rows, ',') {
    draft = Draft {
      kind: row.kind,
      date: row.date,
      place: row.place,
      age: row.age,
      spouse: row.spouse,
      birthplace: row.birthplace,
      father: row.father,
      mother: row.mother,
      trade: row.trade,
      children: row.children,
      source: row.source,
      note: row.note,
    }

    number = study.add(draft.to_record())
    if row.lane is some(shown) { study.move(number, shown - 1) }
  }
}
