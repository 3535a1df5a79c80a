import ./helpers { Choice, Litter, Sketch, record, three_men, two_baptisms, two_men }

fn all_suggestions(study: Study) -> List<List<Size>> {
  board = Board.new(study)
  board.strays.map(stray => board.suggestions(stray.record))
}

test "a stray may fit one lane, several or none" {
  expect all_suggestions(two_men()) == [[1], [0, 1], []]
}

test "suggestions follow the tolerance and each move" {
  var study = two_men()
  study.tolerance = 25
  expect all_suggestions(study) == [[1], [0, 1], [1]]
  study.move(5, 1)
  expect all_suggestions(study) == [[1], []]
}

test "a record that names a spouse is suggested from the twelfth birthday, and not a day sooner" {
  census = record(:census, "30 Mar 1851", spouse: "Mary")
  var study = two_baptisms("29 Mar 1840", "30 Mar 1840", census)
  study.tolerance = 0
  expect all_suggestions(study) == [[0]]

  study.move(3, 0)
  birthday = Day { year: 1839, month: 3, day: 30 }
  expect Board.new(study).lanes[0].born == births.Range { earliest: birthday, latest: birthday }
}

test "both records of a clash are flagged, and neither objects to itself" {
  var study = two_men()
  study.move(4, 1)
  study.move(2, 1)
  study.move(5, 1)
  board = Board.new(study)
  expect [0, 1, 2, 3].map(position => board.lanes[1].is_flagged(position))
    == [true, true, true, false]
  expect board.objections(study.entries[1], 1).map(objection => objection.entry.number) == [3, 4]
}

test "a saved study is judged the same with characters that don't show on any of its lines" (
  placed: List<(Sketch, Choice)>,
  litter: Litter,
) {
  study = three_men(placed.first_items(10))
  var littered = copy study
  littered.name = litter.add_to(study.name)
  for entry in study.entries {
    clean = entry.record
    littered.correct(entry.number, Record {
      ..clean,
      place: litter.add_to(clean.place),
      spouse: litter.add_to(clean.spouse),
      birthplace: litter.add_to(clean.birthplace),
      father: litter.add_to(clean.father),
      mother: litter.add_to(clean.mother),
      trade: litter.add_to(clean.trade),
      children: litter.add_to(clean.children),
    })
  }

  (board, expected) = (Board.new(littered), Board.new(study))
  for index, lane in board.lanes {
    expect lane.born == expected.lanes[index].born and lane.clashes == expected.lanes[index].clashes
  }

  for row, stray in board.strays {
    expect board.offers(stray.record) == expected.offers(expected.strays[row].record)
  }
}

test "a census whose Spouse line has nothing to see may come before a first marriage" {
  var study = two_baptisms("1803", "1804", record(:marriage, "1852", spouse: "Mary"))
  study.correct(1, record(:census, "1851", "30", spouse: " \u{200b}"))
  expect all_suggestions(study) == [[0, 1]]
}
