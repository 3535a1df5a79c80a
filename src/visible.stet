// What a text looks like. One that's pasted from a web page may hold more than that.
import unicode

// Direction marks, zero-width spaces, soft hyphens and the like.
fn is_unseen(char: Char) -> Bool {
  char is not ' '..='~'
    and (unicode.is_default_ignorable(char) or unicode.category(char) is :format | :control)
}

// U+2800 is the blank of braille.
fn is_gap(char: Char) -> Bool { char.is_space() or char == '\u{2800}' }

// Leaves out what doesn't show, and makes each kind of space a plain one.
pub fn text(given: Str) -> Text {
  var shown = ""
  for char in given.chars {
    if is_gap(char) { shown.push(' ') } else if not is_unseen(char) { shown.push_char(char) }
  }

  shown
}

// Whether there's nothing to see.
pub fn is_blank(given: Str) -> Bool { given.chars.all(char => is_gap(char) or is_unseen(char)) }
