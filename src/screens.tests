// Presses keys in the view, with no terminal, and reads the screen.
import extra/term_ui as ui
import ./app { App }
import ./helpers { two_men }
import ./studies { Study }
import ./view

pub data Outcome { study: Study, screen: Text, highlighted: Text }

pub data Window { app: App, session: ui.Session }

pub fn Window.new(take app: App = App.new(two_men()), size: (Int, Int) = (80, 24)) -> Window {
  Window { app, session: ui.Session.new(size) }
}

pub fn Window.draw(edit self) -> Outcome {
  frame = @session.render((edit provider) => with ui.View = edit provider { view.show(edit @app) })
  Outcome { study: @app.board.study, screen: frame.text(), highlighted: ui.highlighted_text(frame) }
}

// The keys arrive all at once, so `uses_alt: false` keeps Esc apart from the next one. main.tests
// has the keys that are pressed with Alt.
pub fn Window.press(edit self, keys: Str) -> Outcome {
  @session.send_keys(keys, uses_alt: false)
  @draw()
}

pub fn after(keys: Str, study: Study = two_men(), size: (Int, Int) = (80, 24)) -> Outcome {
  var window = Window.new(App.new(study), size)
  window.press(keys)
}

// The rows of one column, from its heading down. The strays are column 0.
pub fn Outcome.column(self, index: Size) -> List<Text> {
  @screen.lines()
    .filter(line => line.contains("│"))
    .map(line => { Text(line.split_text("│").list()[index].trim_end()) })
}

// Whether the row that begins like this ends with this mark, among the strays.
pub fn Outcome.marks(self, opening: Str, mark: Str) -> Bool {
  scrollbar = "┃"
  @column(0)
    .any(row => row.starts_with(opening) and row.trim_suffix(scrollbar).trim().ends_with(" {mark}"))
}
