import ./helpers { record }

fn born(lane: [Record], tolerance: Years) -> Text {
  range = allowed_by_all(lane, tolerance) else return "unknown"
  if range.is_empty() { "never" } else { "{range.earliest} to {range.latest}" }
}

test "an age allows one year of birthdays, and the tolerance widens it on both sides" {
  census = record(:census, "30 Mar 1851", "30")
  expect born([census], 0) == "31 March 1820 to 30 March 1821"
  expect born([census], 2) == "31 March 1818 to 30 March 1823"
}

test "a vague date or age allows more" {
  expect born([record(:census, "1851", "30")], 0) == "2 January 1820 to 31 December 1821"
  expect born([record(:census, "6 Jun 1841", "40-44")], 0) == "7 June 1796 to 6 June 1801"
  expect born([record(:marriage, "1 May 1840", "full")], 1) == "2 May 1729 to 1 May 1820"
  expect born([record(:marriage, "1 May 1840", "minor")], 1) == "2 May 1818 to 1 May 1828"
}

test "a baptism is an infant's, unless it gives an age" {
  expect born([record(:baptism, "3 Feb 1803")], 2) == "4 February 1800 to 3 February 1803"
  expect born([record(:baptism, "3 Feb 1803", "19")], 0) == "4 February 1783 to 3 February 1784"
}

test "a record that names a spouse and gives no age allows 12 to 110, at any tolerance" {
  tolerance = each(0, 2, 10)
  married = record(each(:burial, :census), "20 Nov 1790", spouse: "Mary")
  expect born([married], tolerance) == "21 November 1679 to 20 November 1778"
  expect born([Record { ..married, spouse: "" }], tolerance)
    == "21 November 1679 to 20 November 1790"
}

test "a married minor is at least 12, but a stated number or band may be less" {
  expect born([record(:census, "30 Mar 1851", "minor", spouse: "Mary")], 2)
    == "31 March 1828 to 30 March 1839"
  expect born([record(:census, "30 Mar 1851", "10", spouse: "Mary")], 2)
    == "31 March 1838 to 30 March 1843"
  expect born([record(:census, "30 Mar 1851", "10-14", spouse: "Mary")], 2)
    == "31 March 1834 to 30 March 1843"
}

test "the tolerance takes full age no lower than 12 for a spouse or a parent" {
  of_age = record(each(:marriage, :remarriage, :child), "1 May 1840", "full")
  expect born([of_age], 2) == "2 May 1729 to 1 May 1821"
  expect born([of_age], each(9, 10, 25)) == "2 May 1729 to 1 May 1828"
  expect born([record(:census, "1 May 1840", "full")], 10) == "2 May 1729 to 1 May 1829"
}

test "no tolerance makes a minor older than 110, but it does widen a number" {
  minor = record(:census, "1 May 1840", "minor")
  expect born([minor], 89) == "2 May 1730 to 1 May 1840"
  expect born([minor], each(90, 91, 200)) == "2 May 1729 to 1 May 1840"
  expect born([record(:census, "1 May 1840", "20")], 91) == "2 May 1728 to 1 May 1840"
}

test "a baptism that names a spouse isn't an infant's" {
  expect born([record(:baptism, "1 May 1840", spouse: "Mary")], 2) == "2 May 1729 to 1 May 1828"
  expect born([record(:baptism, "1 May 1840")], 2) == "2 May 1837 to 1 May 1840"
}

test "anything under Children shows a parent, as a spouse does, but parents and a trade don't" {
  (kind, children) = (each(records.Kind.baptism, :census, :burial), each("Jane", "?", ","))
  expect born([record(kind, "30 Mar 1851", children: children)], 2)
    == "31 March 1740 to 30 March 1839"
  expect born([record(kind, "30 Mar 1851", "10", children: children)], 0)
    == "31 March 1840 to 30 March 1841"
  expect born([record(kind, "30 Mar 1851", father: "Thomas", mother: "Sarah", trade: "weaver")], 2)
    == born([record(kind, "30 Mar 1851")], 2)
}

test "a spouse is 12 by the last day that a vague date may mean" {
  expect born([record(:burial, "1790", spouse: "Mary")], 2) == "2 January 1679 to 31 December 1778"
}

test "ranges meet exactly around a leap day and a new year" {
  expect born([record(:burial, "29 Feb 1852", "31")], 0) == "1 March 1820 to 28 February 1821"
  expect born([record(:burial, "28 Feb 1851", "30")], 0) == "29 February 1820 to 28 February 1821"
  expect born([record(:burial, "31 Dec 1851", "0")], 0) == "1 January 1851 to 31 December 1851"
}

test "each record narrows the lane, in any order" {
  first = record(:census, "30 Mar 1851", "48")
  second = record(:census, "7 Apr 1861", "55")
  expect born([], 2) == "unknown"
  expect born([first, second], 1) == "never"
  expect born([first, second], 2) == "8 April 1803 to 30 March 1805"
  expect born([second, first], 2) == "8 April 1803 to 30 March 1805"
}

test "the most extreme records have a range" {
  expect born([record(:burial, "1000", "200")], 200) == "2 January 599 to 31 December 1000"
  expect born([record(:baptism, "31 Dec 9999")], 0) == "1 January 9999 to 31 December 9999"
}
