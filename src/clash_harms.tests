import ./calendar { Month }
import ./helpers { Choice }
import ./records { Kind }

// How a clerk wrote down one event. `error` is how far out the age is, from -2 to 1 years.
data Clerk { month: Month, vagueness: Choice, error: Choice, detail: Choice, is_lost: Bool }

// John Hale was born at Ashby on 15 June 1800. He married Mary Cole and then Ann Pratt.
const life: List<(Int, Kind, Text, Text)> = [
  (1801, :baptism, "", "Ashby"),
  (1822, :child, "Mary Cole", "Ashby"),
  (1823, :marriage, "Mary Cole", "Thurton"),
  (1841, :census, "Mary Cole", "Ashby"),
  (1845, :remarriage, "Ann Pratt", "Norwich"),
  (1846, :child, "Ann Pratt", "Norwich"),
  (1851, :census, "Ann Pratt", "Lynn"),
  (1852, :burial, "Ann Pratt", "Ashby"),
]

fn Clerk.write(self, year: Int, kind: Kind, spouse: Str, place: Str) -> Record {
  true_age = year - 1800 - (if @month < 6 { 1 } else { 0 })
  forename = spouse.cut(' ').0
  Record {
    kind,
    date: Date {
      year,
      month: if @vagueness < 3 { @month } else { none },
      day: if @vagueness < 2 { 15 } else { none },
    },
    age: if @detail == 0 { none } else { :years(max(true_age + @error - 2, 0)) },
    spouse: if spouse.is_empty() {
      ""
    } else {
      [Text(spouse), Text(forename), "{forename} HALE", Text(spouse)][@detail]
    },
    place: [Text(), Text(place), "{place}, Norfolk", Text(place)][@detail],
    birthplace: ["", "Ashby", "Norfolk, Ashby", "ashby"][@detail],
    source: "a register",
  }
}

test "the records of one real life never clash, however they were written" (clerks: [Clerk; 8]) {
  criteria = Criteria { shared_name: "John Hale", tolerance: 2 }
  var lane = List<Record>()
  for index, (year, kind, spouse, place) in life {
    // Without the remarriage, the second wife is rightly flagged.
    if clerks[index].is_lost and kind is not :remarriage { continue }
    found = clerks[index].write(year, kind, spouse, place)
    expect clashes.fits(found, lane, criteria)
    lane.push(found)
  }

  expect clashes.in_lane(lane, criteria) == []
  born = births.allowed_by_all(lane, criteria.tolerance) else panic("the remarriage is there")
  expect born.earliest.rank() <= 1800_06_15 <= born.latest.rank()
}
