// The boxes that open over the board.
import extra/term_ui as ui
import ./app { App, Dialog, Named }
import ./board_view
import ./boards { Board }
import ./questions
import ./record_form
import ./reports { Block }
import ./scores { Offer }
import ./studies { Entry }
import ./styles
import ./wording

pub fn show(edit app: App) {
  match app.dialog {
    none => {}
    some(:record(form)) => record_form.show(edit app, form)
    some(:delete(entry)) => questions.confirm_deletion(edit app, entry)
    some(:undo(typed)) => questions.confirm_undo(edit app, typed)
    some(:name(named, typed)) => name_prompt(edit app, named, typed)
    some(:remove_lane(index)) => questions.confirm_lane_removal(edit app, index)
    some(:compare(entry, lane)) => comparison(edit app, entry, lane)
    some(:page(title, blocks)) => page(edit app, title, copy blocks)
  }
}

fn close_on_escape(edit app: App, help: Str) {
  if ui.is_pressed(:escape, help: help) { app.dialog = none }
  ui.key_help()
}

fn name_prompt(edit app: App, named: Named, take typed: Text) {
  (title, hint) = match named {
    :study => ("What name do these people share?", "such as John Hale")
    :new_lane => ("Who is the new lane for?", "such as the weaver")
    :lane(_) => ("Who is this lane for?", "such as the weaver")
  }

  ui.dialog("name", title, () => {
    is_entered = ui.text_input("name", edit typed, placeholder: hint)
    app.dialog = Dialog.name(named, typed)
    if is_entered { app.give_name(named, typed) }
    close_on_escape(edit app, "cancel")
  })
}

// The whole case for and against each lane. It's also the way to reach a lane beyond the ninth.
fn comparison(edit app: App, entry: Entry, lane: Size) {
  ui.dialog("compare", "Whose record is this?", width: styles.wide_box, height: :fill, () => {
    board_view.record_details(entry)
    ui.separator()
    offers: List<Offer> = if entry.lane is none { app.board.offers(entry.record) } else { [] }
    chosen = ui.list(
      "lanes",
      app.board.lanes.size,
      lane,
      index => verdict(app.board.value, entry, index, offers),
    )
    app.dialog = Dialog.compare(entry, chosen)
    if ui.is_pressed(:enter, help: "move it to this lane") { app.move_selected(chosen) }
    close_on_escape(edit app, "leave it")
  })
}

fn verdict(board: Board, entry: Entry, index: Size, offers: [Offer]) {
  // The record is said to fit exactly when nothing in the lane clashes with it.
  claim (wording.fit called) != board.is_opposed(entry, index)

  name = wording.lane_name(board.study, index)
    + if entry.lane == index { ", where it is now," } else { "" }
  objections = board.objections(entry, index)
  if objections.is_empty() {
    return ui.text(
      "✓ {name} {wording.case_for(board, entry.record, index, offers)}",
      style: styles.good,
    )
  }

  ui.text("✗ {name} clashes:", style: styles.bad)
  ui.column(
    padding: (4, 0),
    () => for against in objections {
      ui.text(wording.objection(entry.record, against, board.study.tolerance))
    },
  )
}

fn page(edit app: App, title: Str, blocks: Frozen<List<Block>>) {
  ui.dialog("page", title, width: styles.wide_box, height: :fill, () => {
    ui.scroll_list("blocks", blocks.value.size, index => match blocks.value[index] {
      :heading(text) => ui.text(text, style: styles.current)
      :paragraph(text) => ui.text(text)
      :item(text) => ui.column(padding: (reports.item_indent, 0), () => ui.text(text))
      :gap => ui.label("")
    })

    if ui.is_pressed(:escape) or ui.is_pressed(:char('q')) { app.dialog = none }
    ui.label("↑ ↓ scroll   Esc close")
  })
}
