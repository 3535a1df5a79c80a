// What a terminal sends for the keys that the tests press.
pub const enter = "\r"
pub const escape = "\x1b"
pub const ctrl_c = "\x03"
pub const ctrl_s = "\x13"
pub const ctrl_u = "\x15"
pub const ctrl_y = "\x19"
pub const backspace = "\x7f"
pub const up = "\x1b[A"
pub const down = "\x1b[B"
pub const right = "\x1b[C"
pub const left = "\x1b[D"

pub fn pasted(text: Str) -> Text { "\x1b[200~{text}\x1b[201~" }

// The tests have their own list, so that they notice if the form's order changes.
pub const form_lines: List<Text> = [
  "Kind", "Date", "Place", "Age", "Spouse", "Birthplace", "Father", "Mother", "Trade", "Children",
  "Source", "Note",
]

fn row_of(line: Str) -> Size {
  form_lines.find_where(each => each == line) else panic("the form has no {line}")
}

// The keys that go down the form from one line, typing on the way, and stop on the last line that's
// given.
pub fn fill(
  date: Str? = none,
  place: Str? = none,
  age: Str? = none,
  spouse: Str? = none,
  birthplace: Str? = none,
  father: Str? = none,
  mother: Str? = none,
  trade: Str? = none,
  children: Str? = none,
  source: Str? = none,
  note: Str? = none,
  from: Str = "Kind",
  next: Str = enter,
) -> Text {
  lines: List<Str?> = [
    none,
    date,
    place,
    age,
    spouse,
    birthplace,
    father,
    mother,
    trade,
    children,
    source,
    note,
  ]
  last = lines.find_last_where(typed => typed is not none) else panic("no line was given")
  lines[row_of(from)..last + 1].map(typed => Text(typed else "")).join(next)
}

pub fn go_up(from: Str, to: Str) -> Text { up.repeat(row_of(from) - row_of(to)) }

// Enter on the last line saves it.
pub const add_a_record: Text = "a" + fill(date: "1851", source: "register", note: "") + enter
