import ./boards { Board }
import ./helpers { Choice, Traces, record, three_families, two_marys }
import ./studies { Study }

// The first stray's score in each lane that it fits, and the likeliest of them, counting from 1.
fn standing(study: Study) -> (List<Int>, Int?) {
  board = Board.new(study)
  offers = board.offers(board.strays[0].record)
  (offers.map(offer => offer.score()), likeliest(offers).map(lane => lane + 1))
}

test "a lane is likeliest with at least one point, and more than each of the others" {
  baptism = record(:child, "16 Jan 1848", spouse: "Mary")
  expect standing(two_marys(baptism)) == ([1, 1], none)
  expect standing(two_marys(Record { ..baptism, trade: "Farmer" })) == ([1, 2], 2)
  expect standing(two_marys(Record { ..baptism, children: "Lydia", trade: "weaver" }))
    == ([2, 2], none)
  expect standing(two_marys(record(:child, "29 Jun 1846", spouse: "Mary"))) == ([0, 1], 2)
  expect standing(two_marys(record(:child, "29 Jun 1846", spouse: "Mrs Hale"))) == ([-1, 0], none)
}

test "one lane alone isn't likeliest, but an empty lane counts as another" {
  var study = two_marys(
    record(
      :burial,
      "1870",
      spouse: "Mary",
      father: "Thomas",
      mother: "Sarah",
      trade: "weaver",
      children: "James, Jane",
    )
  )
  expect standing(study) == ([5], none)
  study.add_lane("")
  expect standing(study) == ([5, 0], 1)
}

test "the lowest number is cited, and not the earliest date" {
  var study = two_marys(record(:burial, "1870", spouse: "Mary"))
  study.correct(2, record(:child, "1855", spouse: "Mary"))
  expect points_in(study.entries_in(0), study.entries[5].record, study.name)
    == [Point { clue: :spouse, number: 2 }]
}

// What each choice of `Traces` means, worked out by hand. No name is compared here.
fn shares(clue: Clue, a: Traces, b: Traces) -> Bool {
  are_baptisms = a.kind < 2 and b.kind < 2
  match clue {
    :father => a.father > 1 and b.father > 1
    :mother => a.mother > 1 and b.mother > 1
    :spouse => a.spouse > 1 and b.spouse > 1
    :trade => a.trade > 0 and b.trade > 0 and (a.trade == 1) == (b.trade == 1)
    :child => not are_baptisms and (a.children & b.children) != 0
    :close => are_baptisms and a.date != b.date and a.date < 2 and b.date < 2
  }
}

test "points, scores and the likeliest lane agree with a plain model" (
  stray: Traces,
  placed: List<(Traces, Choice)>,
) {
  members = placed.first_items(8)
  board = Board.new(three_families(members))
  offers = board.offers(stray.to_record())
  expect offers.map(offer => offer.lane) == board.suggestions(stray.to_record())

  var totals = List<Int>()
  for offer in offers {
    var expected = List<Point>()
    for clue in Clue.all {
      position = members.find_where(
        ((member, choice)) => choice == offer.lane + 1 and shares(clue, stray, member)
      )
      if position is some(found) { expected.push(Point { clue, number: found + 1 }) }
    }

    expect offer.points == expected
    totals.push(expected.size - 2 * expected.count(point => point.clue is :close))
  }

  for index, offer in offers {
    expect offer.score() == totals[index]
    is_best = totals.count(total => total >= totals[index]) == 1
    expect (likeliest(offers) == offer.lane) == (offers.size > 1 and totals[index] >= 1 and is_best)
  }
}
