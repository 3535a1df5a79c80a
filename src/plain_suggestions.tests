import ./helpers { Choice, Sketch, one_man, opponents, record, three_men, two_men }

fn lanes_after(study: Study) -> List<Size?> {
  take_all(Board.new(study)).study.entries.map(entry => entry.lane)
}

test "a stray moves if it fits one lane, and stays if it fits several or none" {
  var expected = two_men()
  expected.move(4, 1)
  expect take_all(Board.new(two_men())) == Outcome { study: expected, moved: 1, held_back: 0 }
}

test "a stray whose only lane is empty stays" {
  var study = one_man([record(:census, "1851", "48")])
  expect lanes_after(study) == [0, 0]
  study.delete(1)
  expect take_all(Board.new(study)) == Outcome { study, moved: 0, held_back: 0 }
}

test "of two strays that fit a lane but clash with each other, only the earlier moves" {
  (earlier, later) = each(
    (record(:burial, "1860"), record(:burial, "1870")),
    (record(:burial, "1860"), record(:census, "1861")),
    (record(:child, "1830", spouse: "Mary"), record(:child, "1835", spouse: "Ann")),
    (record(:census, "30 Mar 1851", "46"), record(:census, "7 Apr 1861", "62")),
  )
  study = one_man([later, earlier])
  expect lanes_after(study) == [0, none, 0]
  outcome = take_all(Board.new(study))
  expect outcome.moved == 1 and outcome.held_back == 1
}

test "a stray that's held back doesn't hold back another" {
  children = [
    record(:child, "1830", spouse: "Mary"),
    record(:child, "1832", spouse: "Ann"),
    record(:child, "1834", spouse: "Mary"),
  ]
  expect lanes_after(one_man(children)) == [0, 0, none, 0]
}

test "a remarriage that moves too explains a second spouse, even from further down the column" {
  study = one_man([
    record(:child, "1830", spouse: "Mary"),
    record(:child, each("1840", "1842"), spouse: "Ann"),
    record(:remarriage, "Jun 1840", spouse: "Ann"),
  ])
  expect lanes_after(study) == [0, 0, 0, 0]
}

test "only strays with one lane move, none adds a clash, and all the rest of them would" (
  placed: List<(Sketch, Choice)>,
  strays: List<Sketch>,
  lane_count: Choice,
) {
  var study = three_men(placed.first_items(6))
  while study.lanes.size > lane_count { study.remove_lane(lane_count) }
  for stray in strays.first_items(10) { _ = study.add(stray.to_record()) }
  outcome = take_all(Board.new(study))

  var expected = copy study, moved = 0, held_back = 0
  for stray in study.entries_in(none) {
    fitting = [0, 1, 2][..lane_count].filter(lane => opponents(study, stray, lane).is_empty())
    [lane] = fitting else continue
    if study.entries_in(lane).is_empty() { continue }
    if opponents(outcome.study, stray, lane).is_empty() {
      expected.move(stray.number, lane)
      moved += 1
    } else {
      held_back += 1
    }
  }

  expect outcome == Outcome { study: expected, moved, held_back }
}
