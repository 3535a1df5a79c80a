import ./boards { Board }

test "moving the one misplaced record clears every clash" {
  var study = four_john_hales()
  expect study.entries.size == 60
  expect Board.new(study).lanes.map(lane => lane.clashes.is_empty()) == [true, true, false, true]

  misplaced = study.entries_in(2).first_where(entry => entry.record.spouse == "Susan")
    else panic("it's there")
  study.move(misplaced.number, 3)
  expect Board.new(study).lanes.all(lane => lane.clashes.is_empty())
}
