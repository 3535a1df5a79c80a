// A study, together with all that follows from it. The screen and the saved stories both read this.
part board_proofs

import ./births
import ./calendar { Day }
import ./clash_rules
import ./clashes { Reason }
import ./hint_rules
import ./pairs { Pair }
import ./records { Record }
import ./scores { Offer }
import ./studies { Entry, Study }

pub type Lane {
  pub readonly entries: List<Entry>,
  // The same, without their numbers.
  pub readonly records: List<Record>,
  // This is none if the lane is empty.
  pub readonly born: births.Range?,
  pub readonly clashes: List<Pair>,
  pub readonly close_pairs: List<Pair>,
}
  // No birth range makes a spouse or a parent younger than 12, unless that record states a number
  // or a band.
  claim if @born is some(range) {
    every record in @records { not range.makes_too_young(record) }
  }
  // A lane with no flag has a possible birthday.
  claim if @clashes.is_empty() and @born is some(range) { not range.is_empty() }
  claim pairs.are_all(@close_pairs, @records, :close)

// Whether this is the study's lane, with exactly the birth range and the clashes of its records.
pub spec fn Lane.follows_from(self, study: Study, index: Size) -> Bool {
  study.has_in(index, @entries)
    and @records == @entries.map(entry => entry.record)
    and pairs.are_all(@clashes, @records, :clashing(study.criteria()))
    and (@born is none) == @entries.is_empty()
    and if @born is some(range) {
      every born: Day {
        range.has(born) == every record in @records { births.allows(record, study.tolerance, born) }
      }
    }
}

fn Lane.new(study: Study, index: Size) -> Lane {
  claim result.entries == study.entries_in(index)
  claim result.clashes == pairs.in_lane(result.records, :clashing(study.criteria()))
  claim result.follows_from(study, index)

  entries = study.entries_in(index)
  members = entries.map(entry => entry.record)
  proof clashes.no_clash_leaves_a_birthday(members, study.criteria())
  Lane {
    entries,
    born: births.allowed_by_all(members, study.tolerance),
    clashes: pairs.in_lane(members, :clashing(study.criteria())),
    close_pairs: pairs.in_lane(members, :close),
    records: members,
  }
}

pub fn Lane.entries_of(self, pair: Pair) -> (read Entry, read Entry) {
  (@entries[pair.first], @entries[pair.second])
}

pub fn Lane.is_flagged(self, position: Size) -> Bool { pairs.involve(@clashes, position) }

pub fn Lane.has_caution(self, position: Size) -> Bool {
  require position < @records.size

  claim result == any other in @records { hint_rules.are_close(other, @records[position]) }

  prove every other, record in @records {
    hint_rules.are_close(record, @records[position])
      == (@close_pairs.has(Pair { first: other, second: position })
        or @close_pairs.has(Pair { first: position, second: other }))
  } by {
    hint_rules.closeness_is_between_two(@records[other], @records[position])
  }

  pairs.involve(@close_pairs, position)
}

// A board is never changed, only made again, so it can't be out of date.
pub type Board {
  pub readonly study: Study,
  pub readonly strays: List<Entry>,
  pub readonly lanes: List<Lane>,
}
  claim @study.has_in(none, @strays)
  claim @lanes.size == @study.lanes.size
  claim every index, lane in @lanes { lane.follows_from(@study, index) }

pub fn Board.new(take study: Study) -> Board {
  claim result.study == study and result.strays == study.entries_in(none)
  claim every index, lane in result.lanes { lane == Lane.new(study, index) }

  Board {
    strays: study.entries_in(none),
    lanes: List.filled_by(study.lanes.size, index => Lane.new(study, index)),
    study,
  }
}

// A lane's records, or for none the strays.
pub fn Board.column(self, lane: Size?) -> [Entry] {
  claim @study.has_in(lane, result)

  if lane is some(index) { @lanes[index].entries } else { @strays }
}

// The lanes to suggest for a stray.
pub fn Board.suggestions(self, stray: Record) -> List<Size> {
  claim every index in result { index < @lanes.size }
  claim every j in 0..result.size {
    every i in 0..j { result[i] < result[j] }
  }

  claim every index, lane in @lanes {
    result.has(index) == every member in lane.records {
      not clash_rules.clash(member, stray, lane.records, @study.criteria())
    }
  }

  criteria = @study.criteria()
  var suggested = List<Size>()
  for index, lane in @lanes {
    if clashes.fits(stray, lane.records, criteria) { suggested.push(index) }
  }

  suggested
}

// The same lanes, each with what the stray earns or loses there.
pub fn Board.offers(self, stray: Record) -> List<Offer> {
  claim result.map(offer => offer.lane) == @suggestions(stray)
  claim every offer in result {
    offer.lane < @lanes.size
      and hint_rules.are_all_points(offer.points, stray, @lanes[offer.lane].entries, @study.name)
      and offer.score() == @score(stray, offer.lane)
  }

  @suggestions(stray)
    .map(lane => Offer { lane, points: scores.points_in(@lanes[lane].entries, stray, @study.name) })
}

pub spec fn Board.score(self, stray: Record, index: Size) -> Int {
  hint_rules.score(stray, @lanes[index].entries, @study.name)
}

// A record in a lane that contradicts the one in question.
pub data Objection { entry: Entry, reasons: List<Reason> }

// Whether these are two records that can't both be in this lane.
pub spec fn Board.objects(self, member: Entry, subject: Entry, index: Size) -> Bool {
  member.number != subject.number
    and clash_rules.clash(member.record, subject.record, @lanes[index].records, @study.criteria())
}

// What speaks against this record's being in this lane, whether or not it's there now.
pub fn Board.objections(self, subject: Entry, index: Size) -> List<Objection> {
  claim result.is_empty() != @is_opposed(subject, index)
  claim every objection in result {
    @lanes[index].entries.has(objection.entry)
      and @objects(objection.entry, subject, index)
      and objection.reasons == clashes.reasons(
        objection.entry.record,
        subject.record,
        @lanes[index].records,
        @study.criteria(),
      )
  }

  claim every entry in @lanes[index].entries {
    if @objects(entry, subject, index) {
      any objection in result { objection.entry == entry }
    }
  }

  lane = @lanes[index]
  criteria = @study.criteria()
  lane.entries.filter_map(entry => {
    if entry.number == subject.number { return none }
    reasons = clashes.reasons(entry.record, subject.record, lane.records, criteria)
    if reasons.is_empty() { none } else { Objection { entry, reasons } }
  })
}

// Whether any other record in this lane speaks against this one.
pub spec fn Board.is_opposed(self, subject: Entry, index: Size) -> Bool {
  any member in @lanes[index].entries { @objects(member, subject, index) }
}
