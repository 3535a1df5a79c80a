import ./calendar { Month }
import ./helpers { Choice, record }
import ./pairs
import ./records { Kind }

type Naming = Int where 0 <= it <= 6

// How a clerk wrote down one event. `error` is how far out the age is, from -2 to 1 years.
data Clerk {
  month: Month,
  vagueness: Choice,
  error: Choice,
  detail: Choice,
  naming: Naming,
  is_lost: Bool,
}

// John Hale was born at Ashby on 15 June 1800. He married Mary Cole and then Ann Pratt.
const life: List<(Int, Kind, Text, Text)> = [
  (1801, :baptism, "", "Ashby"),
  (1822, :child, "Mary Cole", "Ashby"),
  (1823, :marriage, "Mary Cole", "Thurton"),
  (1841, :census, "Mary Cole", "Ashby"),
  (1845, :remarriage, "Ann Pratt", "Norwich"),
  (1846, :child, "Ann Pratt", "Norwich"),
  (1851, :census, "Ann Pratt", "Lynn"),
  (1852, :burial, "Ann Pratt", "Ashby"),
]

fn Clerk.write(self, year: Int, kind: Kind, spouse: Str, place: Str) -> Record {
  true_age = year - 1800 - (if @month < 6 { 1 } else { 0 })
  forename = spouse.cut(' ').0
  Record {
    kind,
    date: Date {
      year,
      month: if @vagueness < 3 { @month } else { none },
      day: if @vagueness < 2 { 15 } else { none },
    },
    age: if @detail == 0 { none } else { :years(max(true_age + @error - 2, 0)) },
    spouse: if spouse.is_empty() {
      ""
    } else {
      [
        Text(spouse),
        Text(forename),
        "{forename} HALE",
        "Hale, {forename}",
        "Mrs {spouse}",
        "Mrs. Hale",
        "? Hale",
      ][@naming]
    },
    place: [Text(), Text(place), "{place}, Norfolk", Text(place)][@detail],
    birthplace: ["", "Ashby", "Norfolk, Ashby", "ashby"][@detail],
    source: "a register",
  }
}

test "the records of one real life never clash, however they were written" (clerks: [Clerk; 8]) {
  criteria = Criteria { shared_name: "John Hale", tolerance: 2 }
  var lane = List<Record>()
  for index, (year, kind, spouse, place) in life {
    // Without the remarriage, the second wife is rightly flagged.
    if clerks[index].is_lost and kind is not :remarriage { continue }
    found = clerks[index].write(year, kind, spouse, place)
    expect clashes.fits(found, lane, criteria)
    lane.push(found)
  }

  expect pairs.in_lane(lane, :clashing(criteria)) == []
  born = births.allowed_by_all(lane, criteria.tolerance) else panic("the remarriage is there")
  expect born.earliest.rank() <= 1800_06_15 <= born.latest.rank()
}

fn exact_days(date: Date) -> List<Date> {
  var days = List<Date>(), day = date.first_day()
  while day.rank() <= date.last_day().rank() {
    days.push(Date { year: date.year, month: day.month, day: day.day })
    day = day.next()
  }

  days
}

// 29 February 1852 is the 52nd birthday of someone who was only 50 on 28 February 1851.
test "a vague date's age clashes exactly when it would on each of its days" {
  criteria = Criteria { shared_name: "John Hale", tolerance: 0 }
  (kind, other_kind, spouse) = (each(Kind.all), each(Kind.all), each("", "Mary"))
  for date in ["1851", "Feb 1852"] {
    for other_date in ["28 Feb 1851", "30 Mar 1851", "1851", "29 Feb 1852", "1852"] {
      for age in 50..=53 {
        for other_age in 50..=53 {
          vague = record(kind, date, "{age}", spouse: spouse)
          other = record(other_kind, other_date, "{other_age}", spouse: spouse)
          expect contradict(vague, other, [], criteria) == exact_days(vague.date)
            .all(day => contradict(Record { ..vague, date: day }, other, [], criteria))
        }
      }
    }
  }
}
