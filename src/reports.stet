// The life stories and the list of doubts, as paragraphs for the screen or for a file.
import unicode
import unicode/wrapping
import ./births
import ./boards { Board, Lane, Objection }
import ./clashes
import ./records { Record, Years }
import ./studies { Entry }
import ./wording { labeled }

pub type Block = heading(Text) | paragraph(Text) | item(Text) | gap

pub fn life_stories(board: Board) -> List<Block> {
  if board.lanes.is_empty() { return [:paragraph("There are no lanes yet.")] }
  List.filled_by(board.lanes.size, index => life_story(board, index)).join([Block.gap, :gap])
}

pub fn life_story(board: Board, index: Size) -> List<Block> {
  lane = board.lanes[index]
  title = wording.lane_name(board.study, index) + labeled(": ", board.study.name)
  var story: List<Block> = [:heading(title), :gap]
  if lane.entries.is_empty() {
    return story + [:paragraph("No records are in this lane yet.")]
  }

  story.push(:paragraph(birth(lane, board.study.tolerance)))
  person = unicode.words(board.study.name).first() else "this person"
  for entry in lane.entries {
    story.extend([:gap, :paragraph("{sentence(entry.record, person)} [#{entry.number}]")])
  }

  if not lane.clashes.is_empty() {
    story.extend([:gap, :paragraph("As they stand, these records can't all describe one life:")])
    story.append(clash_items(board, lane))
  }

  story.extend([:gap, :paragraph("Sources")])
  story + lane.entries.map(entry => Block.item("[#{entry.number}] {entry.record.source}"))
}

// Each end of the range cites the record that sets it.
fn birth(lane: Lane, tolerance: Years) -> Text {
  range = lane.born else panic("a lane with records has a range")
  allowance = "if a stated age may be out by {tolerance.with_noun("year", "years")}"
  if range.is_empty() {
    return "No date of birth suits all of these records, {allowance}."
  }

  lower = lane.entries.first_where(
    entry => births.allowed_by(entry.record, tolerance).earliest == range.earliest
  ) else panic("a record sets each end")
  upper = lane.entries.first_where(
    entry => births.allowed_by(entry.record, tolerance).latest == range.latest
  ) else panic("a record sets each end")
  "Born between {range.earliest} [#{lower.number}] and {range.latest} [#{upper.number}], {allowance}."
}

fn sentence(record: Record, person: Str) -> Text {
  event: Text = match record.kind {
    :baptism => "was baptised"
    :marriage => "married{labeled(" ", record.spouse)}"
    :remarriage => "married again{labeled(", to ", record.spouse)}"
    :child => "had a child baptised"
    :census => "was counted in the census"
    :burial => "was buried"
  }

  is_wedding = record.kind is :marriage | :remarriage
  facts = [
    wording.stated_age(record),
    labeled("born at ", record.birthplace),
    if is_wedding { "" } else { labeled("spouse of ", record.spouse) },
  ].filter(fact => not fact.is_empty())

  when = if record.date.day is none { "In" } else { "On" }
  aside = if facts.is_empty() { "" } else { " ({facts.join(", ")})" }
  "{when} {record.date}, {person}{aside} {event}{labeled(" at ", record.place)}.{labeled(" Note: ", record.note)}"
}

fn clash_items(board: Board, lane: Lane) -> List<Block> {
  criteria = board.study.criteria()
  lane.clashes.map(clash => {
    (first, second) = (lane.entries[clash.first], lane.entries[clash.second])
    against = Objection {
      entry: second,
      reasons: clashes.reasons(first.record, second.record, lane.records, criteria),
    }

    Block.item(
      "{wording.mention(first)} and {wording.objection(first.record, against, criteria.tolerance)}"
    )
  })
}

pub fn doubts(board: Board) -> List<Block> {
  var blocks: List<Block> = [:heading("Records still in doubt{labeled(": ", board.study.name)}")]
  for stray in board.strays { blocks.append(stray_doubt(board, stray)) }
  for index, lane in board.lanes {
    if lane.clashes.is_empty() { continue }
    blocks.extend([
      :gap,
      :paragraph("Placed in {wording.lane_name(board.study, index)}, but clashing:"),
    ])
    blocks.append(clash_items(board, lane))
  }

  if blocks.size == 1 {
    blocks.extend([:gap, :paragraph("There are no strays and no clashes.")])
  }

  blocks
}

fn stray_doubt(board: Board, stray: Entry) -> List<Block> {
  names = board.suggestions(stray.record).map(index => wording.lane_name(board.study, index))
  var blocks: List<Block> = [
    :gap,
    :paragraph(wording.facts(stray)),
    :item(wording.source_and_note(stray.record)),
    :item(if names.is_empty() { "Fits no lane." } else { "Could belong to {names.join(" or ")}." }),
  ]

  for index in 0..board.lanes.size {
    against = board.objections(stray, index).first() else continue
    blocks.push(
      :item(
        "Not lane {index + 1}, for {wording.objection(stray.record, against, board.study.tolerance)}"
      )
    )
  }

  blocks
}

const page_width = 78
pub const item_indent = 4

fn wrap(text: Str, indent: Size) -> Text {
  wrapping
    .at_spaces(text, F64(page_width - indent), line => F64(unicode.display_width(line)))
    .map(line => "{" ".repeat(indent)}{line}\n")
    .join("")
}

pub fn to_text(blocks: [Block]) -> Text {
  blocks
    .map(block => match block {
      :heading(title) => "{title}\n{"=".repeat(unicode.display_width(title))}\n"
      :paragraph(text) => wrap(text, 0)
      :item(text) => wrap(text, item_indent)
      :gap => "\n"
    })
    .join("")
}
