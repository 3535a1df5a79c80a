// The life stories and the list of doubts, as paragraphs for the screen or for a file.
import unicode
import unicode/wrapping
import ./births
import ./boards { Board, Lane, Objection }
import ./clashes { Criteria }
import ./close_baptisms { most_days_apart }
import ./pairs { Pair }
import ./records { Record, Years }
import ./scores
import ./studies { Entry }
import ./wording { labeled }

pub type Block = heading(Text) | paragraph(Text) | item(Text) | gap

// Whether the story has a paragraph that cites this record, and gives its source as it was typed.
pub spec fn tells(story: [Block], entry: Entry) -> Bool {
  (any block in story { block.cites(entry) }) and any block in story { block.is_source_of(entry) }
}

spec fn Block.cites(self, entry: Entry) -> Bool {
  opaque
  self is :paragraph(text) and text.ends_with(" [#{entry.number}]")
}

spec fn Block.is_source_of(self, entry: Entry) -> Bool {
  opaque
  self is :item(text) and text == "[#{entry.number}] {entry.record.source}"
}

pub fn life_stories(board: Board) -> List<Block> {
  claim every entry in board.study.entries {
    if entry.lane is not none { tells(result, entry) }
  }

  if board.lanes.is_empty() { return [:paragraph("There are no lanes yet.")] }
  var stories = List<Block>()
  for index in 0..board.lanes.size {
    invariant every entry in board.study.entries {
      if entry.lane is some(lane) and lane < index { tells(stories, entry) }
    }

    if index > 0 { stories.extend([:gap, :gap]) }
    stories.append(life_story(board, index))
  }

  stories
}

pub fn life_story(board: Board, index: Size) -> List<Block> {
  claim every entry in board.study.entries {
    if entry.lane == index { tells(result, entry) }
  }

  story_of(board.lanes[index], wording.lane_name(board.study, index), board.study.criteria())
}

// Nothing in another lane, or among the strays, can get into a story.
pub proof fn a_story_tells_no_other_record(one: Board, other: Board, index: Size) {
  require index < one.lanes.size and index < other.lanes.size
  require one.lanes[index] == other.lanes[index]
  require one.study.lanes[index] == other.study.lanes[index]
  require one.study.criteria() == other.study.criteria()

  claim life_story(one, index) == life_story(other, index)
}

fn story_of(lane: Lane, lane_name: Str, criteria: Criteria) -> List<Block> {
  claim every entry in lane.entries { tells(result, entry) }

  var story: List<Block> = [:heading(lane_name + labeled(": ", criteria.shared_name)), :gap]
  if lane.entries.is_empty() {
    return story + [:paragraph("No records are in this lane yet.")]
  }

  story.push(:paragraph(birth(lane, criteria.tolerance)))
  person = unicode.words(criteria.shared_name).first() else "this person"
  story.append(events(lane.entries, person))

  if not lane.clashes.is_empty() {
    story.extend([:gap, :paragraph("As they stand, these records can't all describe one life:")])
    story.append(clash_items(lane, criteria))
  }

  if not lane.close_pairs.is_empty() {
    story.extend([:gap, :paragraph("Close baptisms. {close_caution}")])
    story.append(close_items(lane))
  }

  story.extend([:gap, :paragraph("Sources")])
  story + sources(lane.entries)
}

fn events(entries: [Entry], person: Str) -> List<Block> {
  claim every entry in entries {
    any block in result { block.cites(entry) }
  }

  var blocks = List<Block>()
  for entry in entries {
    blocks.extend([:gap, :paragraph("{sentence(entry.record, person)} [#{entry.number}]")])
  }

  blocks
}

fn sources(entries: [Entry]) -> List<Block> {
  claim result.size == entries.size
  claim every row, entry in entries { result[row].is_source_of(entry) }

  entries.map(entry => Block.item("[#{entry.number}] {entry.record.source}"))
}

// Each end of the range cites the record that sets it.
fn birth(lane: Lane, tolerance: Years) -> Text {
  range = lane.born else panic("a lane with records has a range")
  allowance = "if a stated age may be out by {tolerance.with_noun("year", "years")}"
  if range.is_empty() {
    return "No date of birth suits all of these records, {allowance}."
  }

  lower = lane.entries.first_where(
    entry => births.allowed_by(entry.record, tolerance).earliest == range.earliest
  ) else panic("a record sets each end")
  upper = lane.entries.first_where(
    entry => births.allowed_by(entry.record, tolerance).latest == range.latest
  ) else panic("a record sets each end")
  "Born between {range.earliest} [#{lower.number}] and {range.latest} [#{upper.number}], {allowance}."
}

fn sentence(record: Record, person: Str) -> Text {
  event: Text = match record.kind {
    :baptism => "was baptised"
    :marriage => "married{labeled(" ", record.spouse)}"
    :remarriage => "married again{labeled(", to ", record.spouse)}"
    :child => "had a child baptised"
    :census => "was counted in the census"
    :burial => "was buried"
  }

  is_wedding = record.kind is :marriage | :remarriage
  facts = [
    wording.stated_age(record),
    labeled("born at ", record.birthplace),
    labeled("father ", record.father),
    labeled("mother ", record.mother),
    labeled("trade ", record.trade),
    if is_wedding { "" } else { labeled("spouse of ", record.spouse) },
    labeled("parent of ", record.children),
  ].filter(fact => not fact.is_empty())

  when = if record.date.day is none { "In" } else { "On" }
  aside = if facts.is_empty() { "" } else { " ({facts.join(", ")})" }
  "{when} {record.date}, {person}{aside} {event}{labeled(" at ", record.place)}.{labeled(" Note: ", record.note)}"
}

// Whether each of the lane's clashes has an item that begins by naming both records.
pub spec fn lists_clashes(blocks: [Block], lane: Lane) -> Bool {
  every clash in lane.clashes {
    any block in blocks { block.names(clash, lane) }
  }
}

spec fn Block.names(self, clash: Pair, lane: Lane) -> Bool {
  opaque
  self is :item(text)
    and lane.entries.get(clash.first) is some(first)
    and lane.entries.get(clash.second) is some(second)
    and text.starts_with(
      "#{first.number} ({first.record.date.year} {first.record.kind.noun}) and #{second.number} ("
    )
}

// Whether a paragraph begins with this record's number, and an item with its source.
pub spec fn lists_stray(blocks: [Block], stray: Entry) -> Bool {
  (any block in blocks { block.introduces(stray) })
    and any block in blocks { block.gives_source_of(stray) }
}

spec fn Block.introduces(self, stray: Entry) -> Bool {
  opaque
  self is :paragraph(text) and text.starts_with("#{stray.number} ")
}

spec fn Block.gives_source_of(self, stray: Entry) -> Bool {
  opaque
  self is :item(text) and text.starts_with("Source: {stray.record.source}")
}

fn clash_items(lane: Lane, criteria: Criteria) -> List<Block> {
  claim result.size == lane.clashes.size
  claim every row, clash in lane.clashes { result[row].names(clash, lane) }

  lane.clashes.map(clash => {
    (first, second) = lane.entries_of(clash)
    against = Objection {
      entry: second,
      reasons: clashes.reasons(first.record, second.record, lane.records, criteria),
    }

    Block.item(
      "{wording.mention(first)} and {wording.objection(first.record, against, criteria.tolerance)}"
    )
  })
}

const close_caution: Text = "Children who were baptised 1 to {most_days_apart} days apart often had two fathers, but one may have been baptised late."

fn close_items(lane: Lane) -> List<Block> {
  lane.close_pairs.map(pair => {
    (first, second) = lane.entries_of(pair)
    Block.item("{wording.dated(first)} and {wording.dated(second)}")
  })
}

pub fn doubts(board: Board) -> List<Block> {
  claim every entry in board.study.entries {
    if entry.lane is none { lists_stray(result, entry) }
  }

  claim every lane in board.lanes { lists_clashes(result, lane) }

  var blocks: List<Block> = [:heading("Records still in doubt{labeled(": ", board.study.name)}")]
  for row, stray in board.strays {
    invariant every listed in board.strays[..row] { lists_stray(blocks, listed) }

    blocks.append(stray_doubt(board, stray))
  }

  for index, lane in board.lanes {
    invariant every listed in board.lanes[..index] { lists_clashes(blocks, listed) }

    if lane.clashes.is_empty() { continue }
    blocks.extend([
      :gap,
      :paragraph("Placed in {wording.lane_name(board.study, index)}, but clashing:"),
    ])
    blocks.append(clash_items(lane, board.study.criteria()))
  }

  if blocks.size == 1 {
    blocks.extend([:gap, :paragraph("There are no strays and no clashes.")])
  }

  blocks.append(close_doubts(board))
  blocks
}

fn close_doubts(board: Board) -> List<Block> {
  if board.lanes.all(lane => lane.close_pairs.is_empty()) { return [] }
  var blocks: List<Block> = [:gap, :heading("Close baptisms"), :gap, :paragraph(close_caution)]
  for index, lane in board.lanes {
    if lane.close_pairs.is_empty() { continue }
    blocks.extend([:gap, :paragraph("In {wording.lane_name(board.study, index)}:")])
    blocks.append(close_items(lane))
  }

  blocks
}

fn stray_doubt(board: Board, stray: Entry) -> List<Block> {
  claim lists_stray(result, stray)

  offers = board.offers(stray.record)
  names = offers.map(offer => wording.lane_name(board.study, offer.lane))
  var blocks: List<Block> = [
    :gap,
    :paragraph(wording.facts(stray)),
    :item(wording.source_and_note(stray.record)),
    :item(if names.is_empty() { "Fits no lane." } else { "Could belong to {names.join(" or ")}." }),
  ]

  likeliest = scores.likeliest(offers)
  for offer in offers {
    if offer.points.is_empty() { continue }
    rank = if offer.lane == likeliest { " is likeliest" } else { "" }
    blocks.push(:item("Lane {offer.lane + 1}{rank}: {wording.points(offer)}"))
  }

  for index in 0..board.lanes.size {
    against = board.objections(stray, index).first() else continue
    blocks.push(
      :item(
        "Not lane {index + 1}, for {wording.objection(stray.record, against, board.study.tolerance)}"
      )
    )
  }

  blocks
}

const page_width = 78
pub const item_indent = 4

fn wrap(text: Str, indent: Size) -> Text {
  wrapping
    .at_spaces(text, F64(page_width - indent), line => F64(unicode.display_width(line)))
    .map(line => "{" ".repeat(indent)}{line}\n")
    .join("")
}

pub fn to_text(blocks: [Block]) -> Text {
  blocks
    .map(block => match block {
      :heading(title) => "{title}\n{"=".repeat(unicode.display_width(title))}\n"
      :paragraph(text) => wrap(text, 0)
      :item(text) => wrap(text, item_indent)
      :gap => "\n"
    })
    .join("")
}
