// What the screen shows, and what each key does.
import extra/term_ui as ui
import ./app { App, Dialog }
import ./board_view
import ./boards { Board }
import ./dialogs
import ./help
import ./reports
import ./styles

// Room for a record that takes two rows, its source, and a verdict for each of four lanes.
const details_height = 7

// This runs again after every key or timer, so change the state only inside a handler, such as
// `if ui.is_pressed(…)`.
pub fn show(edit app: App) {
  ui.intercept_keys(_ => {
    app.notice.clear()
    false
  })

  title_line(app.board.value)
  ui.separator()
  board_view.columns(edit app)
  ui.separator()
  ui.column(height: :fixed(details_height), () => {
    details(app)
    if not app.notice.is_empty() { ui.label(app.notice, style: styles.current) }
  })

  ui.label("a add  e edit  1-9 to lane  Enter compare  s story  d doubts  ? help  q quit")
  board_keys(edit app)
  dialogs.show(edit app)
}

pub fn warn_not_saved(app: App, problem: Str) {
  warning = "NOT SAVED, still trying: {problem}"
  if app.dialog is none {
    ui.text(warning, style: styles.bad)
  } else {
    // A tall box would cover it otherwise.
    ui.overlay(:bottom_left, width: :fill, () => ui.text(warning, style: styles.bad))
  }
}

fn title_line(board: Board) {
  clash_count = board.lanes.sum(lane => lane.clashes.size)
  ui.row(gap: 3, () => {
    ui.label(board.study.name, style: styles.strong, width: :fill)
    ui.label(board.study.entries.size.with_noun("record", "records"))
    ui.label(
      clash_count.with_noun("clash", "clashes"),
      style: if clash_count == 0 { styles.plain } else { styles.bad },
    )
    ui.label("tolerance ±{board.study.tolerance.with_noun("year", "years")}")
  })
}

fn details(app: App) {
  ui.column(height: :fill, () => {
    if app.selected() is some(entry) { board_view.details(app.board.value, entry) }
    if app.board.study.entries.is_empty() { ui.text("Press a to type in your first record.") }
    if app.board.lanes.is_empty() {
      ui.text("Press n to add a lane for each person who had this name.")
    }
  })
}

fn board_keys(edit app: App) {
  // No single key on the board loses or alters a record.
  claim app.board.study.keeps_records_of((old app).board.study)

  if ui.is_pressed(:left) { app.go_left() }
  if ui.is_pressed(:right) { app.go_right() }
  for index, digit in "123456789".char_list() {
    if ui.is_pressed(:char(digit)) { app.move_selected(index) }
  }

  if ui.is_pressed(:char('0')) { app.move_selected(none) }
  if ui.is_pressed(:char('>')) { app.take_suggestions() }
  if ui.is_pressed(:enter) { app.compare_selected() }
  if ui.is_pressed(:char('+')) or ui.is_pressed(:char('=')) { app.adjust_tolerance(1) }
  if ui.is_pressed(:char('-')) { app.adjust_tolerance(-1) }
  if ui.is_pressed(:char('a')) { app.start_record() }
  if ui.is_pressed(:char('e')) { app.edit_selected() }
  if ui.is_pressed(:char('x')) and app.selected() is some(entry) {
    app.dialog = Dialog.delete(entry)
  }

  if ui.is_pressed(:char('t')) { app.ask_name(:study) }
  if ui.is_pressed(:char('n')) { app.ask_name(:new_lane) }
  if app.cursor.lane is some(index) {
    if ui.is_pressed(:char('r')) { app.ask_name(:lane(index)) }
    if ui.is_pressed(:char('X')) { app.dialog = Dialog.remove_lane(index) }
  }

  if ui.is_pressed(:char('s')) { app.open_story() }
  if ui.is_pressed(:char('d')) {
    app.open_page("From in-doubt.txt", reports.doubts(app.board.value))
  }

  if ui.is_pressed(:char('?')) { app.open_page("Help", help.page) }
  if ui.is_pressed(:char('u')) {
    if app.lost_by_undo() is some(typed) { app.dialog = Dialog.undo(typed) } else { app.undo() }
  }

  if ui.is_pressed(:char('q')) { ui.quit() }
}
