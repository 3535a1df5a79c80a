fn date(typed: Str) -> Date { Date.parse(typed) else panic("{typed} isn't a date") }

test "a date may leave out its day or its month" {
  expect Date.parse(each("30 Mar 1851", " 30  march 1851 ", "30 MAR. 1851", "1851-03-30"))
    == Date { year: 1851, month: 3, day: 30 }
  expect Date.parse("Sept 1851") == Date { year: 1851, month: 9 }
  expect Date.parse("1851") == Date { year: 1851 }
}

test "what is unclear or impossible is refused" {
  expect Date.parse(
    each(
      "",
      "51",
      "18511",
      "3/4/1851",
      "Ju 1851",
      "31 Apr 1851",
      "29 Feb 1851",
      "1851-13-01",
      "-1851",
    )
  ) is none
}

test "a Julian leap day is a real day" { expect Date.parse("29 Feb 1700") is not none }

test "a date reads back as it's shown" (shown: Date) { expect Date.parse("{shown}") == shown }

test "a vague date is before another only if all of it is" {
  expect date("1850").is_before(date("1 Jan 1851"))
  expect date("Feb 1852").is_before(date("1 Mar 1852"))
  expect date("Feb 1852").may_equal(date("29 Feb 1852"))
  expect date("31 Dec 1851").may_equal(date("1851"))
  expect not date("1851").is_same_day(date("1851"))
}

test "a date may be before another unless all of it is on or after all of the other" {
  expect date("1851").may_be_before(date(each("1851", "2 Jan 1851", "1852")))
  expect not date("1851").may_be_before(date(each("1 Jan 1851", "1850")))
  expect not date("1 May 1851").may_be_before(date("1 May 1851"))
}

// The proofs take the lengths of the months as given.
test "each month has its own length, and every fourth February a day more" {
  (year, february) = each((1851, 28), (1850, 28), (1852, 29), (1900, 29))
  expect List.filled_by(12, index => Date { year, month: index + 1 }.last_day().day)
    == [31, february, 31, 30, 31, 30, 31, 31, 30, 31, 30, 31]
}

test "each month is read and shown by its own name" {
  names = "January February March April May June July August September October November December"
  for index, name in names.words().list() {
    expect date("{name[..3]} 1851") == Date { year: 1851, month: index + 1 }
    expect "{Date { year: 1851, month: index + 1 }}" == "{name} 1851"
  }
}
