import ./helpers { record, two_baptisms, two_men }

fn all_suggestions(study: Study) -> List<List<Size>> {
  board = Board.new(study)
  board.strays.map(stray => board.suggestions(stray.record))
}

test "a stray may fit one lane, several or none" {
  expect all_suggestions(two_men()) == [[1], [0, 1], []]
}

test "suggestions follow the tolerance and each move" {
  var study = two_men()
  study.tolerance = 25
  expect all_suggestions(study) == [[1], [0, 1], [1]]
  study.move(5, 1)
  expect all_suggestions(study) == [[1], []]
}

test "a record that names a spouse is suggested from the twelfth birthday, and not a day sooner" {
  census = record(:census, "30 Mar 1851", spouse: "Mary")
  var study = two_baptisms("29 Mar 1840", "30 Mar 1840", census)
  study.tolerance = 0
  expect all_suggestions(study) == [[0]]

  study.move(3, 0)
  birthday = Day { year: 1839, month: 3, day: 30 }
  expect Board.new(study).lanes[0].born == births.Range { earliest: birthday, latest: birthday }
}

test "both records of a clash are flagged, and neither objects to itself" {
  var study = two_men()
  study.move(4, 1)
  study.move(2, 1)
  study.move(5, 1)
  board = Board.new(study)
  expect [0, 1, 2, 3].map(position => board.lanes[1].is_flagged(position))
    == [true, true, true, false]
  expect board.objections(study.entries[1], 1).map(objection => objection.entry.number) == [3, 4]
}
