// The strays and the lanes side by side, and below them the selected record.
import unicode
import extra/term_ui as ui
import extra/tui { Style }
import ./app { App }
import ./boards { Board, Lane }
import ./close_baptisms
import ./hint_rules
import ./records { Record }
import ./scores { Offer }
import ./studies { Entry }
import ./styles
import ./wording { labeled }

// With these, the strays and four lanes fit in 80 columns.
const least_strays_width = 20
const least_lane_width = 15

pub fn columns(edit app: App) {
  ui.with_size((width, _) => {
    count = app.board.lanes.size
    shown = min(count, max((width - least_strays_width) / least_lane_width, 1))
    first = max((app.cursor.lane else 0) + 1 - max(shown, 1), 0)

    ui.row(height: :fill, () => {
      ui.column(width: :weighted(least_strays_width), () => {
        heading("Strays", app.cursor.lane is none)
        ui.label("{app.board.strays.size} to sort")
        rows(edit app, none)
      })

      for index in first..first + shown {
        ui.separator()
        ui.column(width: :weighted(least_lane_width - 1), () => {
          heading("{index + 1} {app.board.study.lanes[index]}", app.cursor.lane == index)
          birth_range(app.board.lanes[index])
          rows(edit app, index)
        })
      }
    })

    if shown < count {
      ui.label("← lanes {first + 1} to {first + shown} of {count} →", align: :right)
    }
  })
}

fn heading(title: Str, is_current: Bool) {
  ui.label(
    title,
    style: if is_current { Style { ..styles.current, underline: true } } else { styles.strong },
  )
}

fn birth_range(lane: Lane) {
  match lane.born {
    none => ui.label("no records")
    some(range) if range.is_empty() => ui.label("no birth fits", style: styles.bad)
    some(range) => ui.label(
      "born {wording.years(range)}",
      style: if lane.clashes.is_empty() { styles.good } else { styles.bad },
    )
  }
}

// Only the cursor's column is a list, so the focus is always there.
fn rows(edit app: App, lane: Size?) {
  name = if lane is some(index) { "lane {index}" } else { "strays" }
  ui.component(name, () => ui.with_size((width, height) => {
    if app.cursor.lane != lane { return idle_rows(edit app, lane, width, height) }
    count = app.board.column(lane).size
    scrollbar_width = if count > height { 1 } else { 0 }
    row = ui.list(name, count, app.cursor.row, position => {
      record_row(app.board.value, lane, position, width - scrollbar_width)
    })

    app.select(lane, row)
  }))
}

fn idle_rows(edit app: App, lane: Size?, width: Size, height: Size) {
  count = app.board.column(lane).size
  shown = if count <= height { count } else { max(height - 1, 0) }
  for position in 0..shown {
    ui.row(() => {
      record_row(app.board.value, lane, position, width)
      if ui.is_clicked() { app.select(lane, position) }
    })
  }

  if shown < count { ui.label(" and {count - shown} more") }
}

fn record_row(board: Board, lane: Size?, position: Size, width: Int) {
  // A placed record's row begins with ! exactly when the record clashes with another in its lane.
  claim if lane is not none { ui.label called }
  claim before ui.label(text) {
    if lane is some(index) {
      text.starts_with("!") == board.is_opposed(board.lanes[index].entries[position], index)
    }
  }

  // Otherwise it begins with ? exactly when the record is close to another there.
  claim before ui.label(text) {
    if lane is some(index) and not text.starts_with("!") {
      text.starts_with("?") == any other in board.lanes[index].records {
        hint_rules.are_close(other, board.lanes[index].records[position])
      }
    }
  }

  // A stray's row is given the lanes that are suggested for it, with their points.
  claim if lane is none { stray_row called }
  claim before stray_row(record, offers) {
    record == board.strays[position].record and offers == board.offers(record)
  }

  record = board.column(lane)[position].record
  index = lane else return stray_row(record, board.offers(record), width)
  proof boards.flagged_exactly_when_opposed(board, index, position)
  (mark, style) = if board.lanes[index].is_flagged(position) {
    ("!", styles.bad)
  } else if board.lanes[index].has_caution(position) {
    ("?", styles.unsure)
  } else {
    (" ", styles.plain)
  }

  ui.label("{mark}{summary(record, width - 1)}", style: style, width: :fill)
}

fn stray_row(record: Record, offers: [Offer], width: Int) {
  (mark, style) = match offers.size {
    0 => (Text("none"), styles.bad)
    1 => ("→{offers[0].lane + 1}", styles.good)
    _ if scores.likeliest(offers) is some(index) => ("~{index + 1}", styles.unsure)
    2..=3 => ("→{offers.map(offer => "{offer.lane + 1}").join(",")}", styles.unsure)
    else => (Text("many"), styles.unsure)
  }

  ui.row(width: :fill, gap: 1, () => {
    ui.label(summary(record, width - mark.char_count() - 1), width: :fill)
    ui.label(mark, style: style, width: :fit)
  })
}

// The year and the kind, and then what there's room for. Only the first detail may be cut short.
fn summary(record: Record, width: Int) -> Text {
  age = if record.age is some(stated) and stated is not :full { "{stated}" } else { "" }
  var text = "{record.date.year} {record.kind.abbreviation}"
  details = "{age} {record.spouse}"
  for index, word in details.words().list() {
    if index > 0 and unicode.display_width("{text} {word}") > width { return text }
    text.add(" {word}")
  }

  with_place = text + labeled(" at ", record.place)
  if unicode.display_width(with_place) <= width { with_place } else { text }
}

pub fn record_details(entry: Entry) {
  ui.text(wording.facts(entry), style: styles.strong)
  ui.text(wording.source_and_note(entry.record))
}

// A placed record is judged against its own lane, and a stray against each, with those that it fits
// first, and the likeliest before them.
pub fn details(board: Board, entry: Entry) {
  // A record is never said to fit a lane that it clashes with.
  claim before wording.fit(_, _, index) { not board.is_opposed(entry, index) }

  record_details(entry)
  if entry.lane is some(index) {
    objections = board.objections(entry, index)
    if objections.is_empty() {
      ui.label("✓ It agrees with the rest of its lane.", style: styles.good)
    }

    for against in objections {
      ui.text(
        "✗ {wording.objection(entry.record, against, board.study.tolerance)}",
        style: styles.bad,
      )
    }

    for other in board.lanes[index].entries {
      if close_baptisms.are_close(other.record, entry.record) {
        ui.label("? It's close to {wording.dated(other)}.", style: styles.unsure)
      }
    }

    return
  }

  offers = board.offers(entry.record)
  likeliest = scores.likeliest(offers)
  for offer in offers.sorted_by(offer => offer.lane != likeliest) {
    ui.text(
      "✓ {offer.lane + 1} {wording.case_for(board, entry.record, offer.lane, offers)}",
      style: styles.good,
    )
  }

  for index in 0..board.lanes.size {
    if board.objections(entry, index).first() is some(against) {
      ui.label(
        "✗ {index + 1} has {wording.objection(entry.record, against, board.study.tolerance)}"
      )
    }
  }
}
