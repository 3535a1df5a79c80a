// How well a stray suits each lane that it fits. This is only a hint, and nothing follows from it.
import ./close_baptisms
import ./hint_rules
import ./names
import ./records { Record }
import ./studies { Entry }

pub table Clue | label: Str | worth: Int {
  father       | "father"   | 1
  mother       | "mother"   | 1
  spouse       | "spouse"   | 1
  trade        | "trade"    | 1
  child        | "child"    | 1
  close        | "close to" | -1
}

fn Clue.links(self, stray: Record, member: Record, shared_name: Str) -> Bool {
  claim result == hint_rules.counts(self, stray, member, shared_name)

  match self {
    :father => names.people_match(stray.father, member.father, shared_name)
    :mother => names.people_match(stray.mother, member.mother, shared_name)
    :spouse => names.people_match(stray.spouse, member.spouse, shared_name)
    :trade => names.trades_match(stray.trade, member.trade)
    // Names were reused, so two baptisms of a James are no sign of one family.
    :child => not (stray.kind is :child and member.kind is :child)
      and names.share_a_child(stray.children, member.children, shared_name)
    :close => close_baptisms.are_close(stray, member)
  }
}

// A point that's earned or lost, and the number of the record that's cited for it.
pub data Point { clue: Clue, number: Size }

fn Clue.point(self, stray: Record, lane: [Entry], shared_name: Str) -> Point? {
  claim (result is none) != hint_rules.is_found(self, stray, lane, shared_name)
  claim if result is some(point) {
    point.clue == self and hint_rules.is_rightly_cited(point, stray, lane, shared_name)
  }

  // Comparing names is slow, so this skips the records that couldn't be cited anyway.
  var lowest: Size? = none
  for member in lane {
    if lowest is some(number) and number <= member.number { continue }
    if @links(stray, member.record, shared_name) { lowest = member.number }
  }

  Point { clue: self, number: try lowest }
}

// A lane that a stray fits.
pub data Offer { lane: Size, points: List<Point> }

pub fn points_in(lane: [Entry], stray: Record, shared_name: Str) -> List<Point> {
  claim hint_rules.are_all_points(result, stray, lane, shared_name)
  claim result.sum(point => point.clue.worth) == hint_rules.score(stray, lane, shared_name)

  Clue.all.filter_map(clue => clue.point(stray, lane, shared_name))
}

pub fn Offer.score(self) -> Int { @points.sum(point => point.clue.worth) }

pub fn likeliest(offers: [Offer]) -> Size? {
  if offers.size < 2 { return none }
  best = try offers.max_by(offer => offer.score())
  is_alone = offers.all(offer => offer.lane == best.lane or offer.score() < best.score())
  if best.score() >= 1 and is_alone { best.lane } else { none }
}
