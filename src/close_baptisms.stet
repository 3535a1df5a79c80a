// Children's baptisms that are too near each other for one mother's births. That often means two
// fathers, but a child may be baptised late, so it's a caution and no clash.
import ./calendar { Date }
import ./hint_rules
import ./records { Record }

pub const most_days_apart = 239

// Two close baptisms, by their positions in the lane.
pub data Pair { first: Size, second: Size }

pub fn are_close(a: Record, b: Record) -> Bool {
  claim result == hint_rules.are_close(a, b)

  a.kind is :child
    and b.kind is :child
    and (is_soon_after(a.date, b.date) or is_soon_after(b.date, a.date))
}

fn is_soon_after(later: Date, earlier: Date) -> Bool {
  earlier.is_before(later)
    and later.last_day().serial() - earlier.first_day().serial() <= most_days_apart
}

spec fn is_covered(found: [Pair], first: Size, second: Size, lane: [Record]) -> Bool {
  if hint_rules.are_close(lane[first], lane[second]) { found.has(Pair { first, second }) }
}

// Whether these are all of the lane's close pairs, and no others.
pub spec fn are_all(found: [Pair], lane: [Record]) -> Bool {
  (every pair in found {
    pair.first < pair.second < lane.size
      and hint_rules.are_close(lane[pair.first], lane[pair.second])
  })
    and every second in 0..lane.size {
      every first in 0..second { is_covered(found, first, second, lane) }
    }
}

pub fn in_lane(lane: [Record]) -> List<Pair> {
  claim are_all(result, lane)

  var found = List<Pair>()
  for second in 0..lane.size {
    invariant every j in 0..second {
      every i in 0..j { is_covered(found, i, j, lane) }
    }

    for first in 0..second {
      invariant every i in 0..first { is_covered(found, i, second, lane) }

      if are_close(lane[first], lane[second]) { found.push(Pair { first, second }) }
    }
  }

  found
}
