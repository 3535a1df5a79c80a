// The box in which a record is typed. drafts.stet lists its lines.
import extra/term_ui as ui
import ./app { App, Dialog, Form }
import ./drafts { Draft, Line }
import ./questions
import ./records { Kind }
import ./styles

const label_width = ui.Length.fixed(12)

pub fn show(edit app: App, take form: Form) {
  title = if form.number is some(number) { "Record #{number}" } else { "A new record" }
  ui.dialog("record", title, width: styles.wide_box, () => {
    is_finished = all_lines(edit form.draft)
    app.dialog = Dialog.record(form)
    ui.separator()
    ui.label("Father and Mother are this person's own parents, even on a child's baptism.")
    ui.label(if form.mistake is some(mistake) { mistake.message } else { "" }, style: styles.bad)
    if ui.is_pressed(:char('s'), mods: :ctrl) or is_finished {
      app.save_form(form) catch mistake {
        app.dialog = Dialog.record(Form { ..form, mistake })
        ui.focus(mistake.line.label)
      }
    }

    questions.ignore_ctrl_c()
    if ui.is_pressed(:escape) {
      app.dialog = if form.draft == form.as_opened {
        none
      } else {
        Dialog.record(Form { ..form, is_asking_to_drop: true })
      }
    }

    ui.label("Enter next line, and save after the last   Ctrl-S save now   Esc cancel")
  })

  // The form is still drawn underneath, so it keeps its line and its cursor.
  if form.is_asking_to_drop { questions.confirm_drop(edit app, form) }
}

// Returns true at Enter on the last line.
fn all_lines(edit draft: Draft) -> Bool {
  var is_entered = false
  for line in Line.all {
    if edit draft.text_on(line) is some(text) {
      if text_line(line, edit text) { is_entered = true }
    } else if kind_line(edit draft.kind) {
      is_entered = true
    }
  }

  focused = Line.all.find_where(line => ui.has_focus(line.label)) else return false
  is_last = focused == Line.all.size - 1
  if ui.is_pressed(:up) and focused > 0 { ui.focus(Line.all[focused - 1].label) }
  if (ui.is_pressed(:down) or is_entered) and not is_last { ui.focus(Line.all[focused + 1].label) }
  is_entered and is_last
}

fn line_label(line: Line) {
  style = if ui.has_focus(line.label) { styles.current } else { styles.plain }
  ui.label(line.label, style: style, width: label_width)
}

// This and `kind_line` return true at Enter.
fn text_line(line: Line, edit text: Text) -> Bool {
  var is_entered = false
  ui.row(() => {
    line_label(line)
    is_entered = ui.text_input(line.label, edit text, placeholder: line.hint)
  })

  is_entered
}

fn kind_line(edit kind: Kind) -> Bool {
  line = Line.kind
  var chosen = Size(Int(kind))
  ui.row(() => {
    line_label(line)
    ui.tabs(line.label, Kind.all.map(each => each.name), edit chosen)
  })

  kind = Kind.all[chosen]
  ui.row(() => {
    ui.label("", width: label_width)
    ui.label("{line.hint} A {kind.noun}: {kind_hint(kind)}.")
  })

  ui.separator()
  ui.is_pressed(:enter)
}

table kind_hint(kind: Kind) -> Str {
  :baptism    => "this person's own"
  :marriage   => "this person's first"
  :remarriage => "as a widow or widower"
  :child      => "this person is a parent"
  :census     => "this person's line in it"
  :burial     => "this person's own"
}
