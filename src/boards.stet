// A study, together with all that follows from it. The screen and the saved stories both read this.
import ./births
import ./calendar { Day }
import ./clashes { Clash, Reason }
import ./records { Record }
import ./studies { Entry, Study }

pub type Lane {
  pub readonly entries: List<Entry>,
  // The same, without their numbers.
  pub readonly records: List<Record>,
  // This is none if the lane is empty.
  pub readonly born: births.Range?,
  pub readonly clashes: List<Clash>,
}
  // No birth range makes a spouse or a parent younger than 12, unless that record states a number
  // or a band.
  claim if @born is some(range) {
    every record in @records { not range.makes_too_young(record) }
  }

fn Lane.new(study: Study, index: Size) -> Lane {
  claim result.entries == study.entries_in(index)
  claim result.records == result.entries.map(entry => entry.record)
  claim result.clashes == clashes.in_lane(result.records, study.criteria())
  claim (result.born is none) == result.entries.is_empty()
  claim if result.born is some(range) {
    every born: Day {
      range.has(born)
        == every record in result.records { births.allows(record, study.tolerance, born) }
    }
  }

  entries = study.entries_in(index)
  members = entries.map(entry => entry.record)
  Lane {
    entries,
    born: births.allowed_by_all(members, study.tolerance),
    clashes: clashes.in_lane(members, study.criteria()),
    records: members,
  }
}

pub fn Lane.is_flagged(self, position: Size) -> Bool {
  @clashes.any(clash => clash.first == position or clash.second == position)
}

// A board is never changed, only made again, so it can't be out of date.
pub type Board {
  pub readonly study: Study,
  pub readonly strays: List<Entry>,
  pub readonly lanes: List<Lane>,
}

pub fn Board.new(take study: Study) -> Board {
  claim result.study == study and result.strays == study.entries_in(none)
  claim result.lanes.size == study.lanes.size
  claim every index, lane in result.lanes { lane == Lane.new(study, index) }

  Board {
    strays: study.entries_in(none),
    lanes: List.filled_by(study.lanes.size, index => Lane.new(study, index)),
    study,
  }
}

// A lane's records, or for none the strays.
pub fn Board.column(self, lane: Size?) -> [Entry] {
  if lane is some(index) { @lanes[index].entries } else { @strays }
}

// The lanes to suggest for a stray.
pub fn Board.suggestions(self, stray: Record) -> List<Size> {
  claim every index in result { index < @lanes.size }
  claim every index, lane in @lanes {
    result.has(index) == clashes.fits(stray, lane.records, @study.criteria())
  }

  criteria = @study.criteria()
  var suggested = List<Size>()
  for index, lane in @lanes {
    if clashes.fits(stray, lane.records, criteria) { suggested.push(index) }
  }

  suggested
}

// A record in a lane that contradicts the one in question.
pub data Objection { entry: Entry, reasons: List<Reason> }

// What speaks against this record's being in this lane, whether or not it's there now.
pub fn Board.objections(self, subject: Entry, index: Size) -> List<Objection> {
  lane = @lanes[index]
  criteria = @study.criteria()
  lane.entries.filter_map(entry => {
    if entry.number == subject.number { return none }
    reasons = clashes.reasons(entry.record, subject.record, lane.records, criteria)
    if reasons.is_empty() { none } else { Objection { entry, reasons } }
  })
}
