import ./helpers { record, study_of }

fn Study.numbers_in(self, lane: Size?) -> List<Size> {
  @entries_in(lane).map(entry => entry.number)
}

// Record 1 is in the first lane, 2 in the second and 3 in the third.
fn three_trades() -> Study {
  census = record(:census, "1851")
  study_of([[census], [census], [census]], labels: ["weaver", "farmer", "smith"])
}

test "a record leaves one lane as it joins another" {
  var study = three_trades()
  study.move(1, 1)
  expect study.numbers_in(0) == [] and study.numbers_in(1) == [1, 2]
  study.move(1, none)
  expect study.numbers_in(1) == [2] and study.numbers_in(none) == [1]
}

test "a removed lane's records become strays" {
  var study = three_trades()
  study.remove_lane(1)
  expect study.lanes == ["weaver", "smith"]
  expect study.numbers_in(0) == [1] and study.numbers_in(1) == [3] and study.numbers_in(none) == [2]
}

test "a deleted record's number isn't used again" {
  var study = three_trades()
  study.delete(3)
  expect study.add(record(:burial, "1860")) == 4
}

test "records are in order of date, with a vague burial last" {
  var study = Study.new("")
  _ = study.add(record(:burial, "1851"))
  _ = study.add(record(:census, "30 Mar 1851"))
  _ = study.add(record(:baptism, "1803"))
  expect study.numbers_in(none) == [3, 2, 1]
  study.correct(1, record(:burial, "1850"))
  expect study.numbers_in(none) == [3, 1, 2]
}
