import ./boards { Board }

test "moving the one misplaced record clears every clash" {
  var study = four_john_hales()
  expect study.entries.size == 60
  expect Board.new(study).lanes.map(lane => lane.clashes.is_empty()) == [true, true, false, true]

  misplaced = study.entries_in(2).first_where(entry => entry.record.spouse == "Susan")
    else panic("it's there")
  study.move(misplaced.number, 3)
  expect Board.new(study).lanes.all(lane => lane.clashes.is_empty())
}

test "the records have the parents, trades and children that their notes name" {
  study = four_john_hales()
  expect Board.new(study).lanes.sum(lane => lane.clashes.size) == 9
  for entry in study.entries {
    record = entry.record
    expect record.note.starts_with("son of") == (record.father != "" or record.mother != "")
    if record.kind is :baptism {
      expect record.note == "son of {record.father} and {record.mother}"
    }

    expect record.children == if record.kind is :child { record.note.cut(',').0 } else { "" }

    // The father in the note of a child's baptism is John himself.
    if record.note.cut_text("father a ").1 is some(trade) { expect record.trade == trade }
    expect record.note.contains(record.trade)
  }

  expect study.entries.count(entry => entry.record.trade != "") == 41
}
