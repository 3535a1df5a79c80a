// The boxes that open over the board.
import extra/term_ui as ui
import ./app { App, Dialog, Form, Named }
import ./board_view
import ./boards { Board }
import ./questions
import ./records { Kind }
import ./reports { Block }
import ./scores { Offer }
import ./studies { Entry }
import ./styles
import ./wording

const label_width = ui.Length.fixed(12)

pub fn show(edit app: App) {
  match app.dialog {
    none => {}
    some(:record(form)) => record_form(edit app, form)
    some(:delete(entry)) => questions.confirm_deletion(edit app, entry)
    some(:undo(typed)) => questions.confirm_undo(edit app, typed)
    some(:name(named, typed)) => name_prompt(edit app, named, typed)
    some(:remove_lane(index)) => questions.confirm_lane_removal(edit app, index)
    some(:compare(entry, lane)) => comparison(edit app, entry, lane)
    some(:page(title, blocks)) => page(edit app, title, copy blocks)
  }
}

fn close_on_escape(edit app: App, help: Str) {
  if ui.is_pressed(:escape, help: help) { app.dialog = none }
  ui.key_help()
}

table kind_hint(kind: Kind) -> Str {
  :baptism    => "this person's own"
  :marriage   => "this person's first"
  :remarriage => "as a widow or widower"
  :child      => "this person is a parent"
  :census     => "this person's line in it"
  :burial     => "this person's own"
}

fn record_form(edit app: App, take form: Form) {
  title = if form.number is some(number) { "Record #{number}" } else { "A new record" }
  ui.dialog("record", title, width: styles.wide_box, () => {
    is_finished = form_fields(edit form)
    app.dialog = Dialog.record(form)
    ui.separator()
    ui.label("Father and Mother are this person's own parents, even on a child's baptism.")
    ui.label(if form.mistake is some(mistake) { mistake.message } else { "" }, style: styles.bad)
    if ui.is_pressed(:char('s'), mods: :ctrl) or is_finished {
      app.save_form(form) catch mistake {
        app.dialog = Dialog.record(Form { ..form, mistake })
        ui.focus(mistake.field)
      }
    }

    questions.ignore_ctrl_c()
    if ui.is_pressed(:escape) {
      app.dialog = if form.draft == form.as_opened {
        none
      } else {
        Dialog.record(Form { ..form, is_asking_to_drop: true })
      }
    }

    ui.label("Enter next line, and save after the last   Ctrl-S save now   Esc cancel")
  })

  // The form is still drawn underneath, so it keeps its line and its cursor.
  if form.is_asking_to_drop { questions.confirm_drop(edit app, form) }
}

const field_names: List<Text> = [
  "Kind", "Date", "Place", "Age", "Spouse", "Birthplace", "Father", "Mother", "Trade", "Children",
  "Source", "Note",
]

// Returns true at Enter in the last field.
fn form_fields(edit form: Form) -> Bool {
  edit draft = form.draft
  kind_field(edit draft.kind)
  entered = [
    ui.is_pressed(:enter),
    field("Date", edit draft.date, "30 Mar 1851, Mar 1851 or 1851"),
    field("Place", edit draft.place, "where it happened"),
    field("Age", edit draft.age, "if stated: 48, 40-44, full or minor"),
    field("Spouse", edit draft.spouse, "if named"),
    field("Birthplace", edit draft.birthplace, "if stated"),
    field("Father", edit draft.father, "if named"),
    field("Mother", edit draft.mother, "if named"),
    field("Trade", edit draft.trade, "this person's, if stated"),
    field("Children", edit draft.children, "the child baptised, or those named: James, Jane"),
    field("Source", edit draft.source, "the register or reference"),
    field("Note", edit draft.note, "witnesses, or the clerk's own spelling"),
  ].has(true)

  focused = field_names.find_where(name => ui.has_focus(name)) else return false
  is_last = focused == field_names.size - 1
  if ui.is_pressed(:up) and focused > 0 { ui.focus(field_names[focused - 1]) }
  if (ui.is_pressed(:down) or entered) and not is_last { ui.focus(field_names[focused + 1]) }
  entered and is_last
}

fn field_label(name: Str) {
  ui.label(
    name,
    style: if ui.has_focus(name) { styles.current } else { styles.plain },
    width: label_width,
  )
}

fn field(name: Str, edit value: Text, hint: Str) -> Bool {
  var is_entered = false
  ui.row(() => {
    field_label(name)
    is_entered = ui.text_input(name, edit value, placeholder: hint)
  })

  is_entered
}

fn kind_field(edit kind: Kind) {
  var chosen = Size(Int(kind))
  ui.row(() => {
    field_label("Kind")
    ui.tabs("Kind", ["baptism", "marriage", "remarriage", "child", "census", "burial"], edit chosen)
  })

  kind = Kind.all[chosen]
  ui.row(() => {
    ui.label("", width: label_width)
    ui.label("← → to choose. A {kind.noun}: {kind_hint(kind)}.")
  })

  ui.separator()
}

fn name_prompt(edit app: App, named: Named, take typed: Text) {
  (title, hint) = match named {
    :study => ("What name do these people share?", "such as John Hale")
    :new_lane => ("Who is the new lane for?", "such as the weaver")
    :lane(_) => ("Who is this lane for?", "such as the weaver")
  }

  ui.dialog("name", title, () => {
    is_entered = ui.text_input("name", edit typed, placeholder: hint)
    app.dialog = Dialog.name(named, typed)
    if is_entered { app.give_name(named, typed) }
    close_on_escape(edit app, "cancel")
  })
}

// The whole case for and against each lane. It's also the way to reach a lane beyond the ninth.
fn comparison(edit app: App, entry: Entry, lane: Size) {
  ui.dialog("compare", "Whose record is this?", width: styles.wide_box, height: :fill, () => {
    board_view.record_details(entry)
    ui.separator()
    offers: List<Offer> = if entry.lane is none { app.board.offers(entry.record) } else { [] }
    chosen = ui.list(
      "lanes",
      app.board.lanes.size,
      lane,
      index => verdict(app.board.value, entry, index, offers),
    )
    app.dialog = Dialog.compare(entry, chosen)
    if ui.is_pressed(:enter, help: "move it to this lane") { app.move_selected(chosen) }
    close_on_escape(edit app, "leave it")
  })
}

fn verdict(board: Board, entry: Entry, index: Size, offers: [Offer]) {
  // The record is said to fit exactly when nothing in the lane clashes with it.
  claim (wording.fit called) != board.is_opposed(entry, index)

  name = wording.lane_name(board.study, index)
    + if entry.lane == index { ", where it is now," } else { "" }
  objections = board.objections(entry, index)
  if objections.is_empty() {
    return ui.text(
      "✓ {name} {wording.case_for(board, entry.record, index, offers)}",
      style: styles.good,
    )
  }

  ui.text("✗ {name} clashes:", style: styles.bad)
  ui.column(
    padding: (4, 0),
    () => for against in objections {
      ui.text(wording.objection(entry.record, against, board.study.tolerance))
    },
  )
}

fn page(edit app: App, title: Str, blocks: Frozen<List<Block>>) {
  ui.dialog("page", title, width: styles.wide_box, height: :fill, () => {
    ui.scroll_list("blocks", blocks.value.size, index => match blocks.value[index] {
      :heading(text) => ui.text(text, style: styles.current)
      :paragraph(text) => ui.text(text)
      :item(text) => ui.column(padding: (reports.item_indent, 0), () => ui.text(text))
      :gap => ui.label("")
    })

    if ui.is_pressed(:escape) or ui.is_pressed(:char('q')) { app.dialog = none }
    ui.label("↑ ↓ scroll   Esc close")
  })
}
