// main.tests has the tests of when a save is made, and of what the screen says.
import system { FakeDisk }
import ./helpers { forty_children, record, two_men }
import ./records { Record }
import ./storage { encode, load }

with Fs, Disk, FileInfo, FileControl = FakeDisk.new()

// As it was saved before records had lines for parents, trade and children.
const older_study = `
  {
    "name": "John Hale", "tolerance": 2, "lanes": ["weaver", "farmer"], "next_number": 5,
    "entries": [
      {"number": 1, "lane": 0, "record": {
        "kind": "baptism", "date": {"year": 1803, "month": 2, "day": 3}, "place": "Ashby",
        "spouse": "", "birthplace": "", "source": "page 27", "note": "Father: Thomas. Children: Jo"}},
      {"number": 2, "lane": 1, "record": {
        "kind": "census", "date": {"year": 1851}, "place": "", "age": {"years": 47},
        "spouse": "Mary", "birthplace": "", "source": "folio 3", "note": ""}},
      {"number": 3, "lane": 1, "record": {
        "kind": "child", "date": {"year": 1845}, "place": "",
        "spouse": "Ann", "birthplace": "", "source": "page 111", "note": ""}},
      {"number": 4, "record": {
        "kind": "burial", "date": {"year": 1870}, "place": "",
        "spouse": "", "birthplace": "", "source": "page 156", "note": "Father: James"}}
    ]
  }
  `

test "an older study opens as it was, and its notes aren't searched" {
  io.make_folders("hale")
  io.save("hale/records.json", older_study)
  study = load("hale") else panic("it's there")
  expect study.entries.map(entry => entry.record) == [
    Record {
      ..record(:baptism, "3 Feb 1803", place: "Ashby"),
      source: "page 27",
      note: "Father: Thomas. Children: Jo",
    },
    Record { ..record(:census, "1851", "47", "Mary"), source: "folio 3" },
    Record { ..record(:child, "1845", spouse: "Ann"), source: "page 111" },
    Record { ..record(:burial, "1870"), source: "page 156", note: "Father: James" },
  ]

  board = Board.new(study)
  expect board.lanes.filter_map(lane => lane.born).map(born => "{born.earliest} to {born.latest}")
    == ["4 February 1800 to 3 February 1803", "2 January 1801 to 31 December 1806"]
  expect board.lanes.map(lane => lane.clashes.size) == [0, 1]
  expect board.suggestions(board.strays[0].record) == [0, 1]

  // The old file isn't taken for one that was changed from outside.
  var own = OwnVersions.new(study)
  save_board("hale", board, edit own)
  expect load("hale") == study
}

test "a power cut during a save leaves the old study or the new" {
  var changed = two_men()
  changed.move(4, 1)
  io.make_folders("hale")
  var own = OwnVersions.new(none)
  save_board("hale", Board.new(two_men()), edit own)

  Disk.power_loss_after = each(0..16)
  var is_saved = true
  save_board("hale", Board.new(changed), edit own) catch _ { is_saved = false }
  Disk.restart(each(0..10))
  found = load("hale")
  expect found == changed or (not is_saved and found == two_men())
}

test "the saved reports reach the end of a long lane" {
  var study = forty_children(37, 39)
  study.move(39, none)
  io.make_folders("hale")
  var own = OwnVersions.new(none)
  save_board("hale", Board.new(study), edit own)

  stories = io.read_text("hale/life-stories.txt")
  for number in 1..=40 {
    expect stories.count("[#{number}]\n") == if number == 39 { 0 } else { 1 }
    expect stories.contains("[#{number}] the child's baptism register\n") == (number != 39)
  }

  doubts = io.read_text("hale/in-doubt.txt")
  expect doubts.contains("\n#39 child's baptism, 1839\n")
  expect doubts.contains("#38 (1838 child's baptism) and #40 (1840 child's baptism)")
}

test "a backup that's put back isn't saved over, though this run once wrote it" {
  io.make_folders("hale")
  var own = OwnVersions.new(none)
  save_board("hale", Board.new(two_men()), edit own)
  save_board("hale", Board.new(Study.new("Ann Roe")), edit own)

  io.save("hale/records.json", encode(two_men()))
  expect save_board("hale", Board.new(Study.new("Jane Roe")), edit own) fails Replaced {}
  expect load("hale") == two_men() and io.read_text("hale/in-doubt.txt").contains("Ann Roe")
}

test "a file that arrives while a missing one is being written again isn't saved over" {
  run_as_written()
  io.make_folders("hale")
  var own = OwnVersions.new(two_men())
  delay = 1ms * each(0..30)
  _ = tasks.all(
    () => save_board("hale", Board.new(two_men()), edit own) catch _ {},
    () => {
      _ = tasks.sleep(delay)
      Fs.write_file("hale/records.json", "from a sync")
    },
  )

  expect io.read_text("hale/records.json") == "from a sync"
}
