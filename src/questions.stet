// The boxes that ask before any work is lost.
import extra/term_ui as ui
import ./app { App, Dialog, Form, Typed }
import ./board_view
import ./studies { Entry }
import ./styles
import ./wording

// Names and handles the two keys that answer a question. Esc goes back to the board, or to the box
// that's given. Ctrl-Y returns true. That isn't a letter, so that no typed word can answer.
fn is_confirmed(edit app: App, yes: Str, no: Str, take back_to: Dialog? = none) -> Bool {
  ui.label("Ctrl-Y {yes}   Esc {no}")
  if ui.is_pressed(:escape) { app.dialog = back_to }
  ui.is_pressed(:char('y'), mods: :ctrl)
}

pub fn confirm_deletion(edit app: App, entry: Entry) {
  ui.dialog("delete", "Delete this record?", width: styles.wide_box, () => {
    board_view.record_details(entry)
    if is_confirmed(edit app, "delete it", "keep it") { app.delete(entry) }
  })
}

pub fn confirm_undo(edit app: App, typed: Typed) {
  title = "Undo {if typed.is_new { "adding" } else { "correcting" }} this record?"
  ui.dialog("undo", title, width: styles.wide_box, () => {
    board_view.record_details(typed.entry)
    if is_confirmed(edit app, "undo it for good", "keep it") { app.undo() }
  })
}

pub fn confirm_lane_removal(edit app: App, index: Size) {
  ui.dialog("remove lane", "Remove {wording.lane_name(app.board.study, index)}?", () => {
    ui.text("Its records will go back to the strays.")
    if is_confirmed(edit app, "remove it", "keep it") { app.remove_lane(index) }
  })
}

pub fn confirm_drop(edit app: App, form: Form) {
  ui.dialog("drop", "Drop what you typed?", () => {
    ui.text("It hasn't been saved, and can't be brought back.")
    ignore_ctrl_c()
    back_to = Dialog.record(Form { ..form, is_asking_to_drop: false })
    if is_confirmed(edit app, "drop it", "go back to it", back_to) { app.dialog = none }
  })
}

// Someone who is typing means "copy" by Ctrl-C, and quitting would lose the record.
pub fn ignore_ctrl_c() { _ = ui.is_pressed(:char('c'), mods: :ctrl) }
