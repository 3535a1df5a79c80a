import ./helpers { Sketch, record }
import ./pairs { Pair }

const usual = Criteria { shared_name: "John Hale", tolerance: 2 }

// Also checks that the order of the two records makes no difference.
fn why(a: Record, b: Record, lane: [Record] = []) -> List<Reason> {
  expect reasons(a, b, lane, usual) == reasons(b, a, lane, usual)
  reasons(a, b, lane, usual)
}

test "ages clash when the tolerance misses by a day" {
  census = record(:census, "30 Mar 1851", "45")
  expect why(record(:baptism, "30 Mar 1803"), census) == [:ages]
  expect why(record(:baptism, "31 Mar 1803"), census) == []
}

test "a small child isn't a spouse or a parent" {
  expect why(record(:baptism, "1830"), record(each(:marriage, :remarriage, :child), "1836"))
    == [:ages]
}

test "what happens once may have two records, but not two dates or places" {
  kind = each(records.Kind.baptism, :marriage, :burial)
  first = record(kind, "3 Feb 1803", place: "Ashby")
  expect why(first, record(kind, "1803")) == []
  expect why(first, record(kind, "4 Feb 1803")) == [:repeated]
  expect why(first, record(kind, "1803", place: "Thurton")) == [:repeated]
}

test "a census counts each person once, but twins are baptised together" {
  expect why(record(:census, "1851"), record(:census, "30 Mar 1851")) == [:counted_twice]
  expect why(record(:census, "1851"), record(:census, "1861")) == []
  expect why(record(:child, "1 May 1851"), record(:child, "1 May 1851")) == []
}

test "only a child's baptism can follow a burial, and only for a year" {
  burial = record(:burial, "1 May 1850")
  expect why(burial, record(:census, "30 Mar 1851")) == [:after_burial]
  expect why(burial, record(:marriage, "1850")) == []
  expect why(burial, record(:child, "1 May 1851")) == []
  expect why(burial, record(:child, "2 May 1851")) == [:after_burial]
}

test "a vague burial may have been on its last day" {
  burial = record(:burial, "1851")
  expect why(burial, record(:census, each("30 Mar 1851", "31 Dec 1851"))) == []
  expect why(burial, record(:census, "1 Jan 1852")) == [:after_burial]
  expect why(burial, record(:child, each("1852", "31 Dec 1852"))) == []
  expect why(burial, record(:child, "1853")) == [:after_burial]
}

test "the year after a burial runs to the end of February, in a leap year or not" {
  expect why(record(:burial, "28 Feb 1851"), record(:child, "29 Feb 1852")) == []
  expect why(record(:burial, "28 Feb 1851"), record(:child, "1 Mar 1852")) == [:after_burial]
  expect why(record(:burial, "29 Feb 1852"), record(:child, "28 Feb 1853")) == []
  expect why(record(:burial, "29 Feb 1852"), record(:child, "1 Mar 1853")) == [:after_burial]
}

test "a first marriage can't follow a record of being married" {
  marriage = record(:marriage, "1845", spouse: "Mary")
  expect why(record(each(:census, :remarriage), "1841", spouse: "Mary"), marriage)
    == [:already_married]
  expect why(record(:census, "1841"), marriage) == []
  expect why(record(:child, "1844", spouse: "Mary"), marriage) == []
}

test "a vague first marriage may have come before a census of that year" {
  census = record(:census, "30 Mar 1851", spouse: "Mary")
  expect why(census, record(:marriage, each("1851", "Mar 1851", "30 Mar 1851"))) == []
  expect why(census, record(:marriage, each("Apr 1851", "31 Mar 1851"))) == [:already_married]
}

fn why_at(tolerance: Years, a: Record, b: Record) -> List<Reason> {
  criteria = Criteria { ..usual, tolerance }
  expect reasons(a, b, [], criteria) == reasons(b, a, [], criteria)
  reasons(a, b, [], criteria)
}

test "ages clash if they fit only with a census after the burial" {
  date = each("30 Mar 1851", "1851")
  census = record(:census, date, "51")
  expect why(census, record(:burial, "1851", "46")) == [:ages_out_of_order]
  expect why_at(3, census, record(:burial, "1851", "46")) == []
  expect why(census, record(:burial, "1851", "47")) == []
  expect why(record(:census, date, "46"), record(:burial, "1851", "51")) == []
}

test "two records of one event give one age" {
  kind = each(records.Kind.burial, :baptism, :marriage)
  exact = record(kind, "30 Mar 1851", "51")
  expect why_at(0, exact, record(kind, "1851", each("50", "52"))) == [:ages_out_of_order]
  expect why_at(0, exact, record(kind, "1851", "51")) == []
}

test "nobody is older at a first marriage than when already married" {
  marriage = record(:marriage, "1851", "31", spouse: "Mary")
  expect why_at(
    0,
    marriage,
    record(each(:census, :remarriage), "30 Mar 1851", "30", spouse: "Mary"),
  ) == [:ages_out_of_order]
  expect why_at(0, marriage, record(each(:census, :child), "30 Mar 1851", "30")) == []
}

test "a parent is at most a year older at a child's baptism than at burial" {
  burial = record(:burial, "30 Mar 1851", "40")
  expect why_at(0, burial, record(:child, "1852", "42")) == [:ages_out_of_order]
  expect why_at(0, burial, record(:child, "1852", "41")) == []
}

test "a parent who was born on a leap day may be two years older" {
  (buried, baptised) = (each("28 Feb 1851", "1851"), each("29 Feb 1852", "1852"))
  expect why_at(0, record(:burial, buried, "50"), record(:child, baptised, "52")) == []
  expect why_at(0, record(:burial, "1851", "51"), record(:child, "1852", "53"))
    == [:ages_out_of_order]
}

test "an age that isn't a number keeps the order too" {
  expect why_at(0, record(:census, "1851", "full"), record(:burial, "1851", "minor"))
    == [:ages_out_of_order]
  expect why_at(0, record(:marriage, "1851"), record(:burial, "1851", "11")) == [:ages_out_of_order]
}

test "a pair that clashes by its ages or its order gets no extra reason" {
  census = record(:census, "30 Mar 1851", "51")
  expect why(census, record(:burial, "1851", "40")) == [:ages]
  expect why(census, record(:burial, "Feb 1851", "46")) == [:after_burial]
  expect why(record(:burial, "30 Mar 1851", "51"), record(:burial, "Feb 1851", "46")) == [:repeated]
  expect why(record(:marriage, "Apr 1851", "51"), record(:remarriage, "Feb 1851", "46"))
    == [:already_married]
}

// README.md gives these as limits.
test "a vague date can still hide a clash among three records, or of two kinds" {
  lane = [
    record(:baptism, "1 Feb 1804"),
    record(:census, "30 Mar 1851"),
    record(:burial, "1851", "46"),
  ]

  expect pairs.in_lane(lane, :clashing(Criteria { ..usual, tolerance: 0 })) == []
  expect why(
    record(:census, "31 Dec 1851", place: "Leeds"),
    record(:burial, "1851", place: "Ashby"),
  ) == []
}

test "a new spouse needs a remarriage to that spouse in between" {
  mary = record(:census, "1841", spouse: "Mary")
  ann = record(:census, "1851", spouse: "Ann Hale")
  wedding = record(:remarriage, "1845", spouse: "Ann Pratt")
  expect why(mary, ann) == [:spouses]
  expect why(mary, ann, [wedding]) == []
  expect why(mary, wedding) == []
  expect why(mary, ann, [record(:remarriage, each("1840", "1852"), spouse: "Ann")]) == [:spouses]
  expect why(mary, ann, [record(:remarriage, "1845", spouse: "Jane")]) == [:spouses]
  expect why(wedding, record(:census, "1861", spouse: "Mary"), [mary, wedding]) == [:spouses]
}

test "Mrs Hale agrees with any wife, but still shows a spouse" {
  census = record(:census, "30 Mar 1851", spouse: "Mrs Hale")
  expect "{births.allowed_by(census, 2).latest}" == "30 March 1839"
  expect why(census, record(:marriage, "1845", spouse: "Ann Pratt")) == []
  expect why(census, record(:marriage, "1855", spouse: "Ann Pratt")) == [:already_married]
}

test "no other kind of record explains a new spouse" {
  mary = record(:child, "1841", spouse: "Mary")
  ann = record(:child, "1851", spouse: "Ann")
  between = record(each(records.Kind.all), "1845", spouse: "Ann")
  expect why(mary, ann, [between]).has(:spouses) == (between.kind is not :remarriage)
  expect why(mary, between).has(:spouses) == (between.kind is not :remarriage)
}

test "different fathers clash, and so do different mothers, whatever the kinds of record" {
  baptism = record(:baptism, "1803", father: "Thomas", mother: "Sarah")
  kind = each(records.Kind.all)
  date = if kind is :baptism { "1803" } else { "1845" }
  wedding = record(:remarriage, "1830", father: "William", mother: "Lydia")
  expect why(baptism, record(kind, date, father: "William"), [wedding]) == [:fathers]
  expect why(baptism, record(kind, date, father: "Thomas", mother: "Lydia"), [wedding])
    == [:mothers]
  expect why(baptism, record(kind, date, father: "Sarah", mother: "Thomas")) == [:fathers, :mothers]
}

test "parents' names are compared as spouses' are" {
  baptism = record(:baptism, "1803", father: "Thomas Hale", mother: "Sarah Cole")
  father = each("", "?", "? Hale", "Mr Hale", "thomas", "Hale, Thomas")
  mother = each("", "Mrs Hale", "Sarah Hale")
  expect why(baptism, record(:marriage, "1826", father: father, mother: mother)) == []
}

test "trades and children never clash" {
  expect why(
    record(:census, "1851", trade: "weaver", children: "James, Jane"),
    record(each(:census, :child), "1861", trade: "farmer", children: "Lydia"),
  ) == []
}

test "children show a parent, but not a marriage" {
  census = record(:census, "30 Mar 1851", children: "Jane")
  expect why(census, record(:marriage, "1855", spouse: "Mary")) == []
  expect why(census, record(:baptism, "1845")) == [:ages]
}

test "nobody marries two people on one day" {
  first = record(:marriage, "1 May 1845", spouse: "Mary")
  expect why(first, record(:remarriage, "1 May 1845", spouse: "Ann")) == [:spouses]
}

test "people move, but have one birthplace and are in one place a day" {
  census = record(:census, "30 Mar 1851", place: "Ashby", birthplace: "Ashby")
  expect why(census, record(:census, "1861", place: "Leeds", birthplace: "Ashby, Norfolk")) == []
  expect why(census, record(:census, "1861", birthplace: "Leeds")) == [:birthplaces]
  expect why(census, record(:child, "30 Mar 1851", place: "Leeds")) == [:two_places]
  expect why(census, record(:child, "Mar 1851", place: "Leeds")) == []
}

test "every reason is given, and every pair" {
  burial = record(:burial, "1850", "70")
  census = record(:census, "1851", "30")
  expect why(burial, census) == [:ages, :after_burial]
  expect pairs.in_lane([burial, record(:child, "1845"), census], :clashing(usual))
    == [Pair { first: 0, second: 2 }]
}

test "the order of two records never matters" (a: Record, b: Record, lane: List<Record>) {
  _ = why(a, b, lane)
}

test "a stray fits an empty lane, and a troubled one that it makes no worse" {
  troubled = [record(:census, "1851", "40"), record(:census, "1851", "41")]
  expect fits(record(:burial, "1860"), [], usual)
  expect fits(record(:burial, "1860"), troubled, usual)
  expect not fits(record(:burial, "1850"), troubled, usual)
}

test "a stray is suggested exactly when moving it adds no flag" (sketches: List<Sketch>, at: u8) {
  joined = sketches.first_items(6).map(sketch => sketch.to_record())
  if joined.is_empty() { return }
  position = at % joined.size
  lane = joined[..position] + joined[position + 1..]

  before = pairs.in_lane(lane, :clashing(usual)).map(clash => Pair {
    first: if clash.first < position { clash.first } else { clash.first + 1 },
    second: if clash.second < position { clash.second } else { clash.second + 1 },
  })

  expect fits(joined[position], lane, usual)
    == pairs.in_lane(joined, :clashing(usual)).all(clash => before.has(clash))
}
