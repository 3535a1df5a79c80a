// All that the user has typed and decided about one shared name.
import json { Json }
import ./clashes { Criteria }
import ./records { Record, Years }

const usual_tolerance = 2

// `number` is how the user cites the record, so it's never changed or given to another. `lane` is
// none for a stray.
pub data Entry { number: Size, lane: Size?, record: Record }

pub type Study {
  pub name: Text,
  pub tolerance: Years,
  // What the user calls each lane's person, such as "the weaver".
  pub readonly lanes: List<Text>,
  pub readonly entries: List<Entry>,
  pub readonly next_number: Size,
}
  // Each record is listed once, so it has at most one lane.
  // allow(slow-guard): Records are typed by hand, and this runs once, when the file is read.
  claim every j in 0..@entries.size {
    every i in 0..j { @entries[i].number < @entries[j].number }
  }
  claim every entry in @entries { entry.number < @next_number }
  // No record is out of sight, in a lane that doesn't exist.
  claim every entry in @entries {
    if entry.lane is some(lane) { lane < @lanes.size }
  }
  // So a deleted record's number isn't used again.
  claim every method { @next_number >= old @next_number }
  claim every method except [add_lane, rename_lane, remove_lane] { @lanes == old @lanes }

pub Study is Json { is_saved = true }

pub fn Study.new(name: Str) -> Study {
  Study { name, tolerance: usual_tolerance, lanes: [], entries: [], next_number: 1 }
}

pub fn Study.criteria(self) -> Criteria {
  claim result.shared_name == @name and result.tolerance == @tolerance

  Criteria { shared_name: @name, tolerance: @tolerance }
}

// Whether these are the records in that lane, each listed once.
pub spec fn Study.has_in(self, lane: Size?, listed: [Entry]) -> Bool {
  (every entry: Entry {
    listed.has(entry) == (@entries.has(entry) and entry.lane == lane)
  })
    and every j in 0..listed.size {
      every i in 0..j { listed[i].number != listed[j].number }
    }
}

// The records in a lane, or for none the strays, from the earliest to the latest.
pub fn Study.entries_in(self, lane: Size?) -> List<Entry> {
  claim @has_in(lane, result)

  @entries.filter(entry => entry.lane == lane).sorted_by(entry => entry.record.place_in_time())
}

// A lane's records, in the order that they were typed.
pub fn Study.records_in(self, lane: Size) -> List<Record> {
  claim every record: Record {
    result.has(record) == any entry in @entries { entry.lane == lane and entry.record == record }
  }

  @entries.filter_map(entry => if entry.lane == lane { entry.record } else { none })
}

pub proof fn no_record_has_two_people(study: Study, one: Size?, other: Size?) {
  require one != other

  claim every a in study.entries_in(one) {
    every b in study.entries_in(other) { a.number != b.number }
  }
}

// Whether every record is still there, as it was typed. Its lane may have changed.
pub spec fn Study.keeps_records_of(self, before: Study) -> Bool {
  every was in before.entries {
    any now in @entries { now.number == was.number and now.record == was.record }
  }
}

// Adds a stray, and returns its number.
pub fn Study.add(edit self, record: Record) -> Size {
  claim @entries == old @entries + [Entry { number: result, lane: none, record }]
  claim result == old @next_number

  number = @next_number
  @next_number += 1
  @entries.push(Entry { number, lane: none, record })
  number
}

pub fn Study.correct(edit self, number: Size, record: Record) {
  claim @entries == (old @entries).map(entry => if entry.number == number {
    Entry { ..entry, record }
  } else {
    entry
  })

  for edit entry in @entries {
    if entry.number == number { entry.record = record }
  }
}

pub fn Study.delete(edit self, number: Size) {
  claim @entries == (old @entries).filter(entry => entry.number != number)

  @entries.retain(entry => entry.number != number)
}

// The same entries, with that record in that lane.
pub spec fn Study.entries_after_move(self, number: Size, lane: Size?) -> [Entry] {
  @entries.map(entry => if entry.number == number { Entry { ..entry, lane } } else { entry })
}

// Whether that move is all that has changed.
pub spec fn Study.is_after_move(self, before: Study, number: Size, lane: Size?) -> Bool {
  @entries == before.entries_after_move(number, lane)
    and @name == before.name
    and @tolerance == before.tolerance
    and @lanes == before.lanes
    and @next_number == before.next_number
}

pub fn Study.move(edit self, number: Size, lane: Size?) {
  require if lane is some(index) { index < @lanes.size }

  claim @is_after_move(old self, number, lane)

  for edit entry in @entries {
    if entry.number == number { entry.lane = lane }
  }
}

pub fn Study.add_lane(edit self, label: Str) {
  claim @lanes == old @lanes + [Text(label)] and @entries == old @entries

  @lanes.push(label)
}

pub fn Study.rename_lane(edit self, lane: Size, label: Str) {
  require lane < @lanes.size

  claim @lanes == (old @lanes).with_item_at(lane, label) and @entries == old @entries

  @lanes[lane] = label
}

// Its records become strays, and the lanes after it close the gap.
pub fn Study.remove_lane(edit self, removed: Size) {
  require removed < @lanes.size

  claim @lanes == (old @lanes).without(removed)
  claim @entries.size == old @entries.size
  claim every i, before in old @entries {
    @entries[i].number == before.number and @entries[i].record == before.record
  }

  // Everyone else keeps their own records.
  claim every i, before in old @entries {
    if before.lane is some(was) and was != removed {
      @entries[i].lane is some(now) and @lanes[now] == (old @lanes)[was]
    } else {
      @entries[i].lane is none
    }
  }

  @lanes.remove(removed)
  for edit entry in @entries {
    if entry.lane is some(lane) and lane >= removed {
      entry.lane = if lane == removed { none } else { lane - 1 }
    }
  }
}
