import ./example
import ./helpers { Choice, Sketch, opponents, record, three_men, two_marys, two_men }
import ./studies { Study }

test "a story gives the birth, each event and its source" {
  expect to_text(life_story(Board.new(two_men()), 0)) == """
    Lane 1 (weaver): John Hale
    ==========================

    Born between 31 March 1801 [#2] and 3 February 1803 [#1], if a stated age may
    be out by 2 years.

    On 3 February 1803, John was baptised at Ashby. [#1]

    On 30 March 1851, John (aged 47, born at Ashby, spouse of Mary) was counted in
    the census. [#2]

    Sources
        [#1] the baptism register
        [#2] the census register

    """
}

test "a wedding names the spouse once, and a note is kept" {
  expect sentence(record(:marriage, "1826", "minor", spouse: "Mary"), "John")
    == "In 1826, John (a minor) married Mary."
  expect sentence(
    Record { ..record(:remarriage, "1845", spouse: "Ann", place: "Leeds"), note: "by licence" },
    "John",
  ) == "In 1845, John married again, to Ann at Leeds. Note: by licence"
}

test "each kind of record is told with all that it says" {
  (kind, told) = each(
    (records.Kind.baptism, ", spouse of Mary) was baptised"),
    (:marriage, ") married Mary"),
    (:remarriage, ") married again, to Mary"),
    (:child, ", spouse of Mary) had a child baptised"),
    (:census, ", spouse of Mary) was counted in the census"),
    (:burial, ", spouse of Mary) was buried"),
  )
  whole = Record { ..record(kind, "May 1845", "40-44", "Mary", "Leeds", "Ashby"), note: "a smith" }
  expect sentence(whole, "John")
    == "In May 1845, John (aged 40-44, born at Ashby{told} at Leeds. Note: a smith"
}

test "parents, trade and children are told as typed, in a story and in the doubts" {
  kind = each(records.Kind.all)
  var study = two_men()
  for number in [1, 4] {
    study.correct(
      number,
      record(kind, "1851", father: "Hale, T.", mother: "?", trade: "WEAVER", children: "Jo,Ann"),
    )
  }

  board = Board.new(study)
  expect to_text(life_story(board, 0))
    .words()
    .list()
    .join(" ")
    .contains("John (father Hale, T., mother ?, trade WEAVER, parent of Jo,Ann) ")
  expect doubts(board).has(
    :paragraph("#4 {kind.noun}, 1851, father Hale, T., mother ?, trade WEAVER, children Jo,Ann")
  )
}

test "a long source or note is given whole, in a story and in the doubts" {
  long = "as the clerk wrote it, ".repeat(30)
  var study = two_men()
  for number in [1, 4] {
    noted = Record { ..study.entries[number - 1].record, source: "{long}p. 1", note: "{long}twice" }
    study.correct(number, noted)
  }

  board = Board.new(study)
  text = to_text(each(life_stories(board), doubts(board))).words().list().join(" ")
  expect text.contains(" {long}p. 1") and text.contains("Note: {long}twice")
}

test "the stories follow one another, even with no shared name" {
  var study = two_men()
  study.name = ""
  board = Board.new(study)
  expect life_stories(board) == life_story(board, 0) + [Block.gap, :gap] + life_story(board, 1)
  expect to_text(life_stories(board)).contains("this person was baptised")
}

test "a story's birth is its lane's range, and cites records that set its ends" (
  placed: List<(Sketch, Choice)>,
  tolerance: Choice,
) {
  var study = three_men(placed.first_items(8))
  study.tolerance = tolerance
  members = study.entries_in(0)
  range = births.allowed_by_all(members.map(member => member.record), tolerance) else return
  :paragraph(told) = life_story(Board.new(study), 0)[2] else panic("the birth comes first")
  expect told.starts_with("No date of birth") == range.is_empty()
  expect range.is_empty()
    or members.any(
      lower => members.any(
        upper => births.allowed_by(lower.record, tolerance).earliest == range.earliest
          and births.allowed_by(upper.record, tolerance).latest == range.latest
          and told.starts_with(
            "Born between {range.earliest} [#{lower.number}] and {range.latest} [#{upper.number}], "
          )
      )
    )
}

test "wrapping a paragraph or an item loses no word, however long" (lengths: List<u8>) {
  text = lengths.map(length => "é".repeat(length % 100 + 1)).join(" ")
  expect to_text([:paragraph(text), :gap, :item(text)]).words().list()
    == "{text} {text}".words().list()
}

test "a story with a clash says so" {
  var study = two_men()
  study.move(3, 0)
  story = to_text(life_stories(Board.new(study)))
  expect story.contains("No date of birth suits") and story.contains("can't all describe one life")
  expect story.contains("#2 (1851 census) and #3 (1851 census)")
    and story.contains("No records are in this lane")
}

test "a close pair is in its own lane's story, and under its own heading in the doubts" {
  var study = two_marys(record(:child, "29 Jun 1846", spouse: "Mary"))
  unmoved = Board.new(study)
  expect not to_text(life_stories(unmoved) + doubts(unmoved)).contains("Close baptisms")

  study.move(6, 0)
  board = Board.new(study)
  story = to_text(life_story(board, 0))
  expect story.contains("Born between 31 March 1800 [#3] and 3 February 1803 [#1]")
  expect story.contains("late.\n    #2 (2 November 1845) and #6 (29 June 1846)\n\nSources")
  expect not to_text(life_story(board, 1)).contains("Close baptisms")
  expect to_text(doubts(board)).ends_with("""
    There are no strays and no clashes.

    Close baptisms
    ==============

    Children who were baptised 1 to 239 days apart often had two fathers, but one
    may have been baptised late.

    In Lane 1:
        #2 (2 November 1845) and #6 (29 June 1846)

    """)
}

test "a pair that clashes is listed as close too" {
  board = Board.new(example.four_john_hales())
  pair = Block.item("#42 (1 April 1855) and #43 (17 June 1855)")
  expect life_story(board, 2).has(pair)
  expect doubts(board).last_items(2) == [Block.paragraph("In Lane 3 (smith):"), pair]
  expect to_text(doubts(board))
    .contains("#42 (1855 child's baptism) and #43 (1855 child's baptism)")
}

test "the doubts say where each stray could go, and why not elsewhere" {
  text = to_text(doubts(Board.new(two_men())))
  expect text.contains(
    "Could belong to Lane 2 (farmer).\n    Lane 2: spouse #3\n    Not lane 1, for #1 (1803 baptism)"
  )
  expect text.contains("Could belong to Lane 1 (weaver) or Lane 2 (farmer).")
    and text.contains("Fits no lane.")
  expect to_text(doubts(Board.new(Study.new("")))).contains("no strays and no clashes")
}

test "a record is told and sourced in its own story only, and doubted if it strays or clashes" (
  placed: List<(Sketch, Choice)>,
) {
  study = three_men(placed.first_items(10))
  board = Board.new(study)
  stories = List.filled_by(3, index => to_text(life_story(board, index)))
  doubted = doubts(board)
  for entry in study.entries {
    for index, story in stories {
      (told, sources) = story.cut_text("\nSources\n")
      expect told.contains("[#{entry.number}]\n") == (entry.lane == index)
      expect (sources else "").contains("[#{entry.number}] {entry.record.source}")
        == (entry.lane == index)
    }

    expect doubted.has(:paragraph(wording.facts(entry))) == (entry.lane is none)
    is_listed_as_clashing = doubted.any(block => is_clash_of(block, entry))
    expect is_listed_as_clashing
      == (entry.lane is some(index) and not board.objections(entry, index).is_empty())
  }
}

test "the doubts offer a stray just the lanes that it fits, and list each clash once" (
  placed: List<(Sketch, Choice)>,
) {
  study = three_men(placed.first_items(10))
  board = Board.new(study)
  var doubt_count = 0
  for stray in study.entries_in(none) {
    var fitting = List<Text>()
    text = to_text(stray_doubt(board, stray))
    for lane in 0..3 {
      against = opponents(study, stray, lane)
      if against.is_empty() { fitting.push("Lane {lane + 1}") }
      expect text.contains("Not lane {lane + 1}, for #{against.first() else 0} ")
        != against.is_empty()
    }

    expect text.contains(
      if fitting.is_empty() { "Fits no lane." } else { "Could belong to {fitting.join(" or ")}." }
    )
    doubt_count += 1
  }

  doubted = doubts(board)
  for entry in study.entries {
    lane = entry.lane else continue
    against = opponents(study, entry, lane)
    expect doubted.count(block => is_clash_of(block, entry)) == against.size
    expect life_story(board, lane).count(block => is_clash_of(block, entry)) == against.size
    doubt_count += against.size
  }

  expect doubted.has(:paragraph("There are no strays and no clashes.")) == (doubt_count == 0)
}

fn is_clash_of(block: Block, entry: Entry) -> Bool {
  block is :item(text) and text.starts_with("#") and text.contains(wording.mention(entry))
}
