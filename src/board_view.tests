// These read the marks off a drawn screen, and compare them with the proved rules.
import ./births
import ./example
import ./helpers {
  Choice, Sketch, Traces, forty_children, opponents, record, study_of, three_families, three_men,
  two_marys,
}
import ./keyboard { down, right }
import ./records { Record }
import ./reports
import ./screens { after }
import ./studies { Study }

fn expected_birth(members: [Entry], tolerance: records.Years) -> Text {
  range =
    births.allowed_by_all(members.map(member => member.record), tolerance) else return "no records"
  (first, last) = (range.earliest.year, range.latest.year)
  if range.is_empty() { return "no birth fits" }
  if first == last { "born {first}" } else { "born {first}–{last}" }
}

fn opening(entry: Entry) -> Text { "{entry.record.date.year} {entry.record.kind.abbreviation}" }

test "every lane shows its own records, flags and birth, and every stray its suggestions" (
  placed: List<(Sketch, Choice)>,
  tolerance: Choice,
  cursor: Choice,
) {
  var study = three_men(placed.first_items(16))
  study.tolerance = tolerance
  outcome = after(right.repeat(cursor), study, size: (100, 32))

  var clashing_pairs = 0
  for lane in 0..3 {
    (members, shown) = (study.entries_in(lane), outcome.column(lane + 1))
    expect shown[1] == expected_birth(members, tolerance)
    expect shown[2..].count(row => not row.is_empty()) == members.size
    for row, member in members {
      against = opponents(study, member, lane)
      expect shown[row + 2].starts_with(
        "{if against.is_empty() { " " } else { "!" }}{opening(member)}"
      )
      clashing_pairs += against.count(number => number > member.number)
    }
  }

  expect outcome.screen.contains(" {clashing_pairs.with_noun("clash", "clashes")} ")

  (strays, shown) = (study.entries_in(none), outcome.column(0))
  expect shown[1] == "{strays.size} to sort"
  expect shown[2..].count(row => not row.is_empty()) == strays.size
  for row, stray in strays {
    fitting = [1, 2, 3].filter(number => opponents(study, stray, number - 1).is_empty())

    // Only its spouse can earn a sketch a point, and a name's first word tells them apart.
    wife = stray.record.spouse.cut(' ').0
    ahead = fitting.filter(
      number => wife != ""
        and study.entries_in(number - 1).any(member => member.record.spouse.starts_with(wife))
    )

    mark: Text = if fitting.is_empty() {
      "none"
    } else if fitting.size > 1 and ahead is [likeliest] {
      "~{likeliest}"
    } else {
      "→{fitting.map(number => "{number}").join(",")}"
    }

    expect shown[row + 2].starts_with(opening(stray)) and shown[row + 2].ends_with(" {mark}")
  }
}

test "the verdicts on the selected record name the lanes and the records that they should" (
  placed: List<(Sketch, Choice)>,
  cursor: Choice,
) {
  study = three_men(placed.first_items(5))
  lane = Size.of(cursor - 1)
  selected = study.entries_in(lane).first() else return
  below = after(right.repeat(cursor), study, size: (200, 24)).screen
  compared = after(right.repeat(cursor) + "\r", study, size: (80, 60)).screen
  for index in 0..3 {
    against = opponents(study, selected, index)
    expect compared.contains("✓ Lane {index + 1}") == against.is_empty()
    expect compared.contains("✗ Lane {index + 1}") != against.is_empty()
    if lane is none {
      expect below.contains("✓ {index + 1} ") == against.is_empty()
      expect below.contains("✗ {index + 1} has #{against.first() else 0} ") != against.is_empty()
    } else if lane == index {
      expect below.contains("✓ It agrees") == against.is_empty()
      for entry in study.entries {
        expect below.contains("✗ #{entry.number} ") == against.has(entry.number)
      }
    }
  }
}

test "a clash is flagged however far down its lane, with the cursor there or elsewhere" {
  one = each(0..20)
  study = forty_children(one, 39 - one)
  rows = List.filled_by(
    40,
    row => "{if row == one or row == 39 - one { "!" } else { " " }}{1801 + row} chd",
  )
  expect after(each("", right), study, size: (80, 60)).column(1)[2..42] == rows

  // On a small screen, it has to be scrolled to.
  scrolled = after(right + down.repeat(39 - one), study)
  expect scrolled.highlighted.contains("!{1840 - one} chd")
  expect scrolled.screen.contains("✗ #{one + 1} (")
}

// Twelve men, baptised ten years apart from 1700, and a stray that suits only the last few.
fn twelve_men(suited: Size) -> Study {
  lanes: List<List<Record>> = List.filled_by(12, lane => [record(:baptism, "{1700 + 10 * lane}")])
  study_of(lanes, strays: [record(:burial, "1850", "40-{30 + 10 * suited}")])
}

test "a stray's mark names up to three lanes, even those that are off the screen" {
  (suited, mark) = each((1, "→12"), (2, "→11,12"), (3, "→10,11,12"), (4, "many"))
  expect after("", twelve_men(suited)).column(0)[2].ends_with(" {mark}")
}

test "a lane that's scrolled into view brings its own birth and flags" {
  var study = twelve_men(1)
  study.move(13, 10)
  outcome = after(right.repeat(12), study)
  expect outcome.column(3)[..3] == ["11", "no birth fits", "!1800 bap"]
  expect outcome.column(4)[..3] == ["12", "born 1807–1810", " 1810 bap"]
}

fn stray_mark(study: Study) -> Text {
  after("", study).column(0)[2].words().last() else panic("it has a row")
}

// The lines under the board for the lanes that the stray fits.
fn verdicts(study: Study) -> List<Text> {
  after("", study, size: (200, 24)).screen
    .lines()
    .filter(line => line.starts_with("✓"))
    .map(line => Text(line.trim_end()))
}

fn wedding(father: Str, mother: Str = "") -> Study {
  two_marys(record(:marriage, "1826", spouse: "Mary", father: father, mother: mother))
}

test "a marriage fits only the lanes that have its parents" {
  expect stray_mark(wedding("Thomas Hale")) == "→1"
  expect verdicts(wedding("Thomas Hale")) == ["✓ 1 fits, born 1800–1803: father #1, spouse #2"]
  expect after("", wedding("Thomas Hale")).screen
    .contains("✗ 2 has #4 (1804 baptism): father Thomas Hale against James")
  expect stray_mark(wedding("William")) == "none"
  expect stray_mark(wedding("Thomas", "Lydia")) == "none"
  expect after("", wedding("Thomas", "Lydia")).screen
    .contains("✗ 1 has #1 (1803 baptism): mother Lydia against Sarah")
  expect stray_mark(wedding("? Hale")) == "→1,2"
}

test "a burial with another father is flagged, though its trade agrees" {
  study = two_marys(record(:burial, "1870", father: "James", trade: "weaver"))
  expect stray_mark(study) == "→2"
  moved = after("1{right}", study)
  expect moved.column(1)[2..6] == ["!1803 bap", " 1845 chd Mary", " 1851 cen 48 Mary", "!1870 bur"]
  expect moved.screen.contains("✗ #6 (1870 burial): father Thomas against James")
}

test "close baptisms are both marked, with no clash, until the move is undone" {
  study = two_marys(record(:child, "29 Jun 1846", spouse: "Mary"))
  moved = after("1{right}{down}", study)
  expect moved.column(1)[1..6]
    == ["born 1800–1803", " 1803 bap", "?1845 chd Mary", "?1846 chd Mary", " 1851 cen 48 Mary"]
  expect moved.screen.contains(" 0 clashes ") and moved.screen.contains("✓ It agrees")
  expect moved.screen.contains("? It's close to #6 (29 June 1846).")
  expect not after("1u", study).screen.contains("?1")
}

test "a clash's mark comes before a caution's, for each row by itself" {
  study = two_marys(record(:child, "29 Jun 1846", father: "James"))
  expect after("1", study).column(1)[2..5] == ["!1803 bap", "?1845 chd Mary", "!1846 chd"]

  smith = after("", example.four_john_hales(), size: (80, 40)).column(3)
  expect smith.count(row => row.starts_with("!1855 chd")) == 2
  expect not smith.any(row => row.starts_with("?"))
}

fn baptism_of(children: Str, trade: Str, spouse: Str = "Mary") -> Study {
  two_marys(record(:child, "16 Jan 1848", spouse: spouse, trade: trade, children: children))
}

test "a trade or a child makes a lane likeliest, unless the lanes are level" {
  (children, trade, mark) = each(
    ("", "", "→1,2"),
    ("", "Farmer", "~2"),
    ("", "smith", "→1,2"),
    ("Lydia", "", "~2"),
    ("Lydia", "weaver", "→1,2"),
  )
  expect stray_mark(baptism_of(children, trade)) == mark
  expect after("", baptism_of(children, trade)).screen.contains("likeliest") == (mark == "~2")
  expect stray_mark(baptism_of("Jane", "weaver", "Ann")) == "none"
}

test "the likeliest lane comes first, the other is still offered, and nothing moves" {
  study = baptism_of("", "Farmer")
  expect verdicts(study) == [
    "✓ 2 (likeliest) fits, born 1801–1804: spouse #5, trade #5",
    "✓ 1 fits, born 1800–1803: spouse #2",
  ]

  expect after("", study).screen.contains("1 to sort")
  compared = after("\r", study).screen
  expect compared.contains("✓ Lane 2 (likeliest) fits, born 1801–1804: spouse #5, trade #5")
  expect compared.contains("✓ Lane 1 fits, born 1800–1803: spouse #2")
  expect after("d", study).screen.contains("Lane 2 is likeliest: spouse #5, trade #5")
  expect after("d", study).screen.contains("Lane 1: spouse #2")
}

test "a child's name counts against a census, but not against another baptism" {
  var study = baptism_of("James", "")
  expect stray_mark(study) == "~1" and verdicts(study)[0].ends_with(": spouse #2, child #3")
  study.delete(3)
  expect stray_mark(study) == "→1,2"
}

test "a close baptism costs a point, only if it's close on every day that it may mean" {
  close = two_marys(record(:child, each("29 Jun 1846", "May 1846"), spouse: "Mary"))
  expect stray_mark(close) == "~2"
  expect verdicts(close)[1] == "✓ 1 fits, born 1800–1803: spouse #2, close to #2"

  date = each("30 Jun 1846", "Jun 1846", "1846", "2 Nov 1845")
  apart = two_marys(record(:child, date, spouse: "Mary"))
  expect stray_mark(apart) == "→1,2" and not after("", apart).screen.contains("close")
  expect stray_mark(two_marys(record(:child, "29 Jun 1846", spouse: "Mrs Hale"))) == "→1,2"
}

test "a record that's in a lane isn't scored, so it never cites itself" {
  compared = after("{right}{down}\r", baptism_of("", "")).screen
  expect compared.contains("✓ Lane 2 fits") and not compared.contains("spouse #")
}

test "a long list of points wraps, so all of it is shown at 80 columns" {
  var study = two_marys(
    record(
      :child,
      "May 1846",
      "43",
      spouse: "Mary",
      place: "Ashby",
      birthplace: "Ashby",
      father: "Thomas",
      mother: "Sarah",
      trade: "weaver",
      children: "Jane",
    )
  )
  study.add_lane("")
  shown = after(each("", "\r"), study).screen.replace("│", "").words().list().join(" ")
  expect shown.contains("father #1, mother #1, spouse #2, trade #2, child #3, close to #2")
  expect shown.contains("3 is empty")
}

test "each of the example's strays has room for a verdict on all four lanes" {
  shown = after(down.repeat(each(0..12)), example.four_john_hales()).screen
  expect shown.count("✓ ") + shown.count("✗ ") == 4
}

test "the likeliest lane is marked in place of many, even if it's off the screen" {
  var study = twelve_men(4)
  study.correct(11, record(:baptism, "1800", father: "Thomas"))
  study.correct(13, record(:burial, "1850", "40-70", father: "Thomas"))
  expect stray_mark(study) == "~11" and verdicts(study)[0].starts_with("✓ 11 (likeliest) ")
}

test "the row, the verdicts and the doubts give the same points and the same likeliest lane" (
  stray: Traces,
  placed: List<(Traces, Choice)>,
) {
  var study = three_families(placed.first_items(8).filter(((_, choice)) => choice > 0))
  _ = study.add(stray.to_record())
  board = Board.new(study)
  offers = board.offers(stray.to_record())
  likeliest = scores.likeliest(offers)
  (mark, below) = (stray_mark(study), verdicts(study))
  compared = after("\r", study, size: (80, 80)).screen.replace("│", "").words().list().join(" ")
  doubted = reports.doubts(board)

  expect below.size == offers.size and mark.starts_with("~") == (likeliest is not none)
  for offer in offers {
    (number, cited) = (offer.lane + 1, wording.points(offer))
    is_likeliest = likeliest == offer.lane
    verdict = "{number} {if is_likeliest { "(likeliest) " } else { "" }}"
      + wording.fit(board, stray.to_record(), offer.lane)
      + labeled(": ", cited)
    expect below.has("✓ {verdict}") and compared.contains("✓ Lane {verdict} ")
    expect doubted.has(
      :item("Lane {number}{if is_likeliest { " is likeliest" } else { "" }}: {cited}")
    ) != cited.is_empty()
    if is_likeliest { expect mark == "~{number}" and below[0] == "✓ {verdict}" }
  }
}

fn census_of_1860(birthplace: Str) -> Record {
  record(:census, "1860", "40", birthplace: birthplace)
}

test "a town that's named like its state or county isn't every town there" {
  albany = record(:census, "1850", "30", birthplace: "Albany, New York")
  study = study_of([[albany]], strays: [census_of_1860("New York, New York")])
  expect stray_mark(study) == "none" and after(">", study).screen.contains("Nothing moved")
  expect stray_mark(study_of([[albany]], strays: [census_of_1860(each("New York", "Albany"))]))
    == "→1"

  baptisms = study_of([[record(:baptism, "3 Feb 1803", place: "Durham, Durham")]], strays: [
    record(:baptism, "3 Feb 1803", place: "Gateshead, Durham"),
  ])
  expect after("1", baptisms).screen.count("!1803 bap") == 2
}

fn daughter_of(father: Str) -> Study {
  study_of(
    [[record(:baptism, "1803", father: "David Morgan")]],
    strays: [record(:marriage, "1826", father: father)],
    shared_name: "Mary Jones",
  )
}

test "Morgan Morgan isn't every Morgan" {
  expect stray_mark(daughter_of("Morgan Morgan")) == "none"
  expect stray_mark(daughter_of("Morgan")) == "→1"
  expect verdicts(daughter_of("Morgan")) == ["✓ 1 fits, born 1800–1803: father #1"]
}

fn born_at(birthplace: Str) -> Study {
  study_of(
    [[record(:census, "1850", "30", birthplace: "Albany, N.Y.")], [record(:census, "1850", "31")]],
    strays: [census_of_1860(birthplace)],
  )
}

test "a state's initials are the same with or without their stops" {
  study = born_at(each("Albany, NY", "Albany, N. Y."))
  expect stray_mark(study) == "→1,2" and after(">", study).screen.contains("Nothing moved")
  expect stray_mark(born_at("Albany, New York")) == "→2"
}

fn lloyd_jones(bride: Str, wife: Str) -> Study {
  study_of(
    [[record(:marriage, "1826", spouse: bride)], [record(:baptism, "1800")]],
    strays: [record(:census, "1851", spouse: wife)],
    shared_name: "John Lloyd-Jones",
  )
}

test "a wife under a hyphenated shared surname agrees with her own wedding" {
  wife = each("Mary Lloyd-Jones", "Mary Lloyd Jones", "Lloyd-Jones, Mary")
  expect stray_mark(lloyd_jones("Mary Cole", wife)) == "~1"
  expect stray_mark(lloyd_jones("Mary Cole", each("Ann Lloyd-Jones", "Mary Jones"))) == "→2"
}

test "Mrs Lloyd-Jones agrees with anyone, and earns no point" {
  study =
    lloyd_jones(each("Mary Cole", "Mary Lloyd-Jones"), each("Mrs Lloyd-Jones", "? Lloyd-Jones"))
  expect stray_mark(study) == "→1,2"
}

// README.md gives the rest of these as limits.
test "a remarriage that names no spouse explains a new one" {
  marriage = record(:marriage, "1826", spouse: "Mary")
  strays = [record(:child, "1845", spouse: "Ann")]
  expect stray_mark(study_of([[marriage]], strays)) == "none"
  expect stray_mark(study_of([[marriage, record(:remarriage, "1840")]], strays)) == "→1"
}

test "a father with another surname agrees with one who has the shared surname, and earns a point" {
  study = study_of(
    [[record(:baptism, "1803", father: "Thomas Hale")], [record(:baptism, "1804")]],
    strays: [record(:marriage, "1826", father: "Thomas Cole")],
  )
  expect stray_mark(study) == "~1" and verdicts(study)[0].ends_with(": father #1")
}

test "a middle name, a husband's name or a remark makes another spouse" {
  spouse = each("Mary Ann Hale", "Mrs John Hale", "Mary Hale, widow", "none")
  study = study_of([[record(:marriage, "1826", spouse: "Mary Cole")]], strays: [
    record(:census, "1851", spouse: spouse),
  ])
  expect stray_mark(study) == "none"
}

test "a vague remarriage is told before the first marriage of that year, with no clash" {
  marriage = record(:marriage, "3 Jan 1826", spouse: "Mary")
  study = study_of([[marriage, record(:remarriage, "1826", spouse: "Ann")]])
  expect after("", study).screen.contains(" 0 clashes ")
  (_, rest) = after("s", study).screen.cut_text("In 1826, John married again, to Ann. [#2]")
  expect rest is some(later) and later.contains("On 3 January 1826, John married Mary. [#1]")
}

test "> gives no warning of a clash that a vague date hides" {
  var study = study_of([[record(:baptism, "1 Feb 1804"), record(:burial, "1851", "46")]], strays: [
    record(:census, "30 Mar 1851"),
  ])
  study.tolerance = 0
  outcome = after(">", study)
  expect outcome.screen.lines().any(line => line.trim() == "1 stray moved, and 0 are left.")
  expect outcome.screen.contains(" 0 clashes ") and outcome.column(1)[1] == "born 1804"
}
