// Pairs of records in one lane that clash, or that are close.
import ./clash_rules
import ./clashes { Criteria }
import ./close_baptisms
import ./hint_rules
import ./records { Record }

// Two records, by their positions in the lane.
pub data Pair { first: Size, second: Size }

pub type Relation = clashing(Criteria) | close

spec fn Relation.holds(self, a: Record, b: Record, lane: [Record]) -> Bool {
  match self {
    :clashing(criteria) => clash_rules.clash(a, b, lane, criteria)
    :close => hint_rules.are_close(a, b)
  }
}

fn Relation.links(self, a: Record, b: Record, lane: [Record]) -> Bool {
  claim result == @holds(a, b, lane)

  match self {
    :clashing(criteria) => clashes.contradict(a, b, lane, criteria)
    :close => close_baptisms.are_close(a, b)
  }
}

// Whether these are all of the lane's related pairs, and no others.
pub spec fn are_all(found: [Pair], lane: [Record], relation: Relation) -> Bool {
  (every pair in found {
    pair.first < pair.second < lane.size
      and relation.holds(lane[pair.first], lane[pair.second], lane)
  })
    and every second in 0..lane.size {
      every first in 0..second { is_covered(found, first, second, lane, relation) }
    }
}

spec fn is_covered(
  found: [Pair],
  first: Size,
  second: Size,
  lane: [Record],
  relation: Relation,
) -> Bool {
  if relation.holds(lane[first], lane[second], lane) { found.has(Pair { first, second }) }
}

pub fn in_lane(lane: [Record], relation: Relation) -> List<Pair> {
  claim are_all(result, lane, relation)

  var found = List<Pair>()
  for second in 0..lane.size {
    invariant every j in 0..second {
      every i in 0..j { is_covered(found, i, j, lane, relation) }
    }

    for first in 0..second {
      invariant every i in 0..first { is_covered(found, i, second, lane, relation) }

      if relation.links(lane[first], lane[second], lane) { found.push(Pair { first, second }) }
    }
  }

  found
}

pub fn involve(found: [Pair], position: Size) -> Bool {
  found.any(pair => pair.first == position or pair.second == position)
}
