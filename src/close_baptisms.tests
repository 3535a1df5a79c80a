import ./helpers { record }
import ./pairs

// Also checks that the order of the two records makes no difference.
fn are_dates_close(one: Str, other: Str) -> Bool {
  (a, b) = (record(:child, one), record(:child, other))
  expect are_close(a, b) == are_close(b, a)
  are_close(a, b)
}

test "baptisms are close from 1 to 239 days apart" {
  expect are_dates_close("2 Nov 1845", each("3 Nov 1845", "29 Jun 1846", "8 Mar 1845"))
  expect not are_dates_close("2 Nov 1845", each("2 Nov 1845", "30 Jun 1846", "7 Mar 1845"))
}

test "a vague date is close only if each of its days is" {
  expect are_dates_close("2 Nov 1845", each("May 1846", "Dec 1845", "Oct 1845"))
  expect not are_dates_close("2 Nov 1845", each("Jun 1846", "1846", "Nov 1845", "1845"))
  expect are_dates_close("Nov 1845", "May 1846") and not are_dates_close("Nov 1845", "Nov 1845")
}

test "a leap day counts, even in 1900" {
  year = each(1848, 1900)
  expect are_dates_close("2 Nov {year - 1}", "28 Jun {year}")
  expect not are_dates_close("2 Nov {year - 1}", "29 Jun {year}")
}

test "only children's baptisms are close" {
  (one, other) = (each(records.Kind.all), each(records.Kind.all))
  expect are_close(record(one, "2 Nov 1845"), record(other, "3 Nov 1845"))
    == (one is :child and other is :child)
}

test "every close pair in a lane is found, and not only neighbours" {
  lane = ["1 Jan 1845", "1 Jan 1845", "1 May 1845", "1 Dec 1845", "1850"].map(
    date => record(:child, date)
  )
  expect pairs.in_lane(lane, :close).map(pair => (pair.first, pair.second))
    == [(0, 2), (1, 2), (2, 3)]
}
