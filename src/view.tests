import ./example
import ./helpers { Choice, one_man, record, study_of, two_baptisms, two_men }
import ./keyboard {
  backspace, ctrl_s, ctrl_u, ctrl_y, down, enter, escape, fill, form_lines, go_up, left, pasted,
  right, up,
}
import ./screens { Window, after }
import ./studies { Study }
import ./wording

test "the example in README.md runs as shown" {
  var window = Window.new(App.new(example.four_john_hales()))
  lines = fill(
    date: "9 Apr 1843",
    place: "Ashby",
    spouse: "Ann",
    children: "Lucy",
    source: "Ashby baptisms page 106",
  )
  added = window.press("a{left}{left}{lines}{ctrl_s}").screen
  expect added.contains("#61 child's baptism") and added.contains(" 9 clashes ")
  expect added.contains("✓ 2 fits, born 1796–1798: spouse #16")
  expect added.contains("✗ 1 has #8 (1826 marriage): spouse Ann against Mary Cole")

  expect window.press(right.repeat(3)).screen
    .contains("✗ #43 (1855 child's baptism): spouse Mary against Susan")
  moved = window.press("{down.repeat(4)}4").screen
  expect moved.contains("#43 went to Lane 4 (labourer).") and moved.contains(" 0 clashes ")

  placed = window.press(">")
  expect placed.screen.contains("6 strays moved, and 7 are left.")
  expect placed.study.entries[60].lane == 1 and placed.marks("1894 bur", "→3")
  doubted = window.press(">{left.repeat(3)}{up.repeat(5)}")
  expect doubted.highlighted.contains("1832 chd Mary") and doubted.marks("1832 chd", "→1,3")

  story = window.press("1{right}{right}s").screen
  expect story.contains("Born between 31 March 1796 [#35] and 24 June 1798 [#1], if a stated age")
  expect story.contains("On 24 June 1798, John (father William, mother Grace) was baptised at")
  _ = window.press("{escape}q")
  expect window.session.has_quit()
}

test "the board shows each birth range, and why a stray does or doesn't fit" {
  screen = after("").screen
  expect screen.contains("born 1801–1803") and screen.contains("born 1818–1823")
  expect screen.contains("→2") and screen.contains("→1,2") and screen.contains("none")
  expect screen.contains("✓ 2 fits, and would narrow the birth to 1818–1822")
  expect screen.contains("✗ 1 has #1 (1803 baptism): born 1817–1822 against 1800–1803")
}

test "a digit moves the record, and the cursor goes on to the next stray" {
  outcome = after("2")
  expect outcome.study.entries[3].lane == 1 and outcome.screen.contains("born 1818–1822")
  expect outcome.screen.contains("#4 went to Lane 2 (farmer).")
    and outcome.highlighted.contains("1870 bur")
  expect after("{right}{down}0").study.entries[1].lane is none
  expect after("{right}{right}{right}{left}{left}{left}{down}1").study.entries[4].lane == 0
}

test "a move that clashes is allowed, and flagged on both records" {
  expect after("1").screen.contains("and clashes with 2 records.")
  screen = after("1{right}").screen
  expect screen.contains("2 clashes") and screen.contains("no birth fits")
  expect screen.contains("!1803 bap") and screen.contains("!1861 cen")
  expect screen.contains("✗ #4 (1861 census): born 1800–1803 against 1817–1822")
}

fn man_and_boy() -> Study {
  two_baptisms("4 May 1750", "9 Mar 1788", record(:burial, "20 Nov 1790", spouse: "Mary"))
}

test "a married man's burial is suggested for the man, and not for a boy of two" {
  screen = after("", man_and_boy()).screen
  expect screen.contains("→1") and not screen.contains("→1,2")
  expect screen.contains("✗ 2 has #2 (1788 baptism): born 1679–1778 against 1785–1788")
  expect after("1s", man_and_boy()).screen.contains("between 5 May 1747 [#1] and 4 May 1750 [#1]")
  expect after("1d", man_and_boy()).screen.contains("There are no strays and no clashes.")
}

test "a married man's burial clashes in the lane of a boy of two" {
  screen = after("2", man_and_boy()).screen
  expect screen.contains("!1788 bap") and screen.contains("!1790 bur")
  expect screen.contains("no birth fits")
  expect after("2d", man_and_boy()).screen.contains("#2 (1788 baptism) and #3 (1790 burial)")
}

// The lane has a census, and the stray is a burial of that year, five years younger.
fn census_and_burial() -> Study {
  study_of([[record(:census, "30 Mar 1851", "51")]], strays: [record(:burial, "1851", "46")])
}

test "a burial whose age fits only before the census isn't suggested, and is flagged once moved" {
  screen = after("", census_and_burial()).screen
  expect screen.contains("none") and not screen.contains("→1")
  moved = after("1", census_and_burial()).screen
  expect moved.contains("!1851 cen") and moved.contains("!1851 bur")
  expect after("1{right}", census_and_burial()).screen
    .contains("✗ #2 (1851 burial): the ages fit only on days that the other record rules out")
  expect after("1d", census_and_burial()).screen.contains("#1 (1851 census) and #2 (1851 burial)")
  expect after("1s", census_and_burial()).screen
    .contains("between 2 January 1802 [#2] and 30 March 1802 [#1]")
}

test "a lane that doesn't exist takes nothing" {
  outcome = after("3")
  expect outcome.study == two_men() and outcome.screen.contains("There is no lane 3.")
}

test "the ranges follow the tolerance, which stops at 0" {
  expect after("+").screen.contains("born 1817–1824")
  outcome = after("-----")
  expect outcome.study.tolerance == 0
  expect outcome.screen.contains("born 1820–1821") and outcome.screen.contains("no birth fits")
}

test "= raises the tolerance as + does, and at 200 there's nothing more to undo" {
  var study = study_of([[record(:census, "1851", "48")]])
  study.tolerance = 199
  raised = after("=", study)
  expect raised.study.tolerance == 200 and raised.screen.contains("born 1602–1851")
  expect raised.screen == after("+", study).screen and after("=+", study).study == raised.study
  expect after("=+u", study).study == study
  expect after("=+uu", study).screen.contains("There is nothing to undo.")
}

test "undo goes back one change at a time" {
  expect after("21+uu").study == after("2").study
  outcome = after("21+uuuu")
  expect outcome.study == two_men() and outcome.screen.contains("nothing to undo")
}

test "u shows a record and asks, before it takes back the adding of it" {
  sixty = example.four_john_hales()
  added = Step.add.keys()
  asked = after("{added}burial\r", sixty)
  expect asked.screen.contains("Undo adding this record?") and asked.study.entries.size == 61
  expect asked.screen.contains("│ #61 ")
  expect after("{added}burial\r{escape}", sixty).screen == after("{added} ", sixty).screen
  expect after("{added}burial\r{escape}u{ctrl_y}", sixty).study == sixty
}

test "u asks about a correction, wherever the cursor has gone, but not about a move" {
  sixty = example.four_john_hales()
  tenth = sixty.entries[9]
  row = sixty.entries_in(tenth.lane).find(tenth) else panic("it's in its own column")
  chosen = right.repeat((tenth.lane else -1) + 1) + down.repeat(row)
  corrected = "{chosen}e" + fill(source: ", verso") + ctrl_s
  asked = after("{corrected}{down}u", sixty)
  expect asked.screen.contains("Undo correcting this record?") and asked.screen.contains("│ #10 ")
  expect asked.study.entries[9].record.source == "{tenth.record.source}, verso"
  expect after("{corrected}u{ctrl_y}", sixty).study == sixty

  moved = "{corrected}u{escape}2"
  expect after(moved, sixty).study.entries[9].lane == 1 and tenth.lane != 1
  expect after("{moved}u", sixty).study == asked.study
}

test "a form that's saved unchanged doesn't hide the record before it from the question" {
  expect after("{Step.add.keys()}e{ctrl_s}u").screen.contains("Undo adding this record?")
}

test "a record is typed a line at a time, and is then the selected stray" {
  outcome = after(
    "a{left}"
      + fill(
        date: "2 apr 1871",
        place: "Leeds",
        age: "68",
        spouse: "Mary",
        birthplace: "Ashby",
        father: "Tom",
        mother: "Sarah",
        trade: "smith",
        children: "Ann,Jo",
        source: "RG 10/1",
        note: "quarryman",
      )
      + enter
  )
  entry = outcome.study.entries[6]
  expect wording.facts(entry)
    == "#7 census, 2 April 1871, at Leeds, aged 68, spouse Mary, born at Ashby"
      + ", father Tom, mother Sarah, trade smith, children Ann,Jo"
  expect outcome.screen.contains("children Ann,Jo")
  expect entry.record.source == "RG 10/1" and entry.record.note == "quarryman"
  expect entry.lane is none and outcome.highlighted.contains("1871 cen")
}

test "the whole form fits the screen for every kind, and says whose parents it asks for" {
  screen = after("a{left.repeat(each(0..6))}{ctrl_s}").screen
  rows = form_lines.map(name => screen.find_bytes("│ {name} ") else panic("{name} is hidden"))
  expect rows.is_sorted()
  expect screen.contains("this person's own parents, even on a child's baptism.")
  expect screen.contains("╭ A new record") and screen.contains("╰")
  expect screen.contains("Write a real date") and screen.contains("Esc cancel")
}

test "a spouse is shown and kept as typed, however it's compared" {
  typed = each("Hale, Mary", "Mrs. Hale", "? Hale")
  outcome = after("a" + fill(date: "1871", spouse: typed, source: "register") + ctrl_s)
  expect outcome.study.entries[6].record.spouse == typed
  expect outcome.screen.contains("spouse {typed}") and outcome.screen.contains("✓ 1 fits")
}

test "a spouse that's pasted with an unseen character is the same spouse, and is saved with it" {
  spouse = each("\u{200e}Mary Cole", "Mary\u{200b} Cole", "Ma\u{ad}ry Cole")
  study = study_of(
    [[record(:marriage, "1826", spouse: "Mary Cole")], [record(:baptism, "1800")]],
    strays: [record(:census, "1851")],
  )
  outcome = after("e" + fill(spouse: pasted(spouse), next: down) + ctrl_s, study)
  expect outcome.screen.contains("~1") and outcome.study.entries[2].record.spouse == spouse
}

test "a date may be pasted with no-break spaces or an unseen character" {
  date = each("30\u{a0}Mar\u{a0}1851", "\u{200e}30 Mar 1851")
  outcome = after("a" + fill(date: pasted(date), source: "register", next: down) + ctrl_s)
  expect outcome.study.entries.get(6)?.record.date == record(:census, "30 Mar 1851").date
}

test "a Spouse line with nothing to see is no spouse" {
  study = study_of([[record(:census, "1851", "48")]])
  lines = fill(date: "1803", spouse: pasted("\u{200e}"), source: "r", next: down)
  outcome = after("a{left.repeat(4)}{lines}{ctrl_s}", study)
  added = outcome.study.entries[1].record
  expect added.kind is :baptism and added.spouse == "" and outcome.screen.contains("→1")
}

test "nor is one that was saved that way, which stays as it is" {
  study = study_of([[record(:census, "1851", "48")]], strays: [
    record(:baptism, "1803", spouse: "\u{200e}"),
  ])
  outcome = after("", study)
  expect outcome.screen.contains("→1") and not outcome.screen.contains("spouse")
  expect outcome.study == study
}

test "a mistake keeps what was typed, and goes to its line" {
  keys = "a{down}" + fill(date: "31 Feb 1871", place: "Leeds", from: "Date") + ctrl_s
  expect after(keys).study == two_men() and after(keys).screen.contains("Write a real date")
  mended = "{ctrl_u}1871{ctrl_s}register" + go_up(from: "Source", to: "Birthplace") + "Ashby"
  entry = after("{keys}{mended}{ctrl_s}").study.entries[6]
  expect wording.facts(entry) == "#7 burial, 1871, at Leeds, born at Ashby"
}

test "a corrected record keeps its lane, which is judged again" {
  keys = "{right}{down}e" + fill(age: "{ctrl_u}27")
  outcome = after("{keys}{ctrl_s}")
  expect outcome.study.entries[1].lane == 0 and outcome.screen.contains("no birth fits")
  expect after("{keys}{escape}{ctrl_y}").screen == after("{right}{down}").screen
  expect after("{keys}{escape}{ctrl_y}").study == two_men()
}

test "Esc closes an unchanged form at once" {
  keys =
    each("a", "e", "a{left}{right}", "e" + fill(place: "x{backspace}", next: down), "a{ctrl_s}")
  expect after("{keys}{escape}").screen == after("").screen
}

test "Esc asks about any change to a form, even its kind or a space, and Ctrl-Y drops it" {
  keys = each(
    "a" + fill(date: "1851", place: "Ash"),
    "a{left}",
    "e{left}",
    "a" + fill(date: " "),
    "e" + fill(age: ctrl_u),
    "a" + fill(date: "x") + ctrl_s,
  )
  expect after("{keys}{escape}").screen.contains("Drop what you typed?")
  expect after("{keys}{escape}{escape}").screen == after(keys).screen
  expect after("{keys}{escape}{escape}{escape}").screen.contains("Drop what you typed?")
  dropped = after("{keys}{escape}{ctrl_y}")
  expect dropped.study == two_men() and dropped.screen == after("").screen
}

test "going back to the form finds the cursor where it was" {
  keys = "a" + fill(date: "1851", place: "Asy{left}{escape}{escape}hb", source: "register") + ctrl_s
  expect after(keys).study.entries[6].record.place == "Ashby"
}

test "a record is deleted only after Ctrl-Y, and can be brought back" {
  expect after("x{escape}{ctrl_y}").study == two_men()
  expect after("x{ctrl_y}").study.entries.map(entry => entry.number) == [1, 2, 3, 5, 6]
  expect after("x{ctrl_y}u").study == two_men()
}

test "each question names Ctrl-Y, which answers it, and y does nothing" {
  keys = each("x", "{right}X", "a" + fill(date: "1851") + escape, "{Step.add.keys()}u")
  asked = after(keys)
  expect asked.screen.contains("Ctrl-Y ")
  typed = after(keys + each("y", "Y"))
  expect typed.screen == asked.screen and typed.study == asked.study

  answered = after(keys + ctrl_y)
  expect not answered.screen.contains("Ctrl-Y ")
  expect (answered.study == asked.study) == asked.screen.contains("Drop what you typed?")
}

test "typing Bury on the board leaves undo's question showing" {
  sixty = example.four_john_hales()
  typed = after("{Step.add.keys()}Bury", sixty)
  expect typed.screen.contains("Undo adding this record?") and typed.study.entries.size == 61
  expect after("{Step.add.keys()}Bury{ctrl_y}", sixty).study == sixty
}

test "a new study asks for the name, and says how to begin" {
  expect after("", Study.new("")).screen.contains("What name do these people share?")
  outcome = after(" Jane Roe \r1exrX{right}", Study.new(""))
  expect outcome.study == Study.new("Jane Roe") and outcome.screen.contains("Press a to type in")
  expect after("ts\r").study.name == "John Hales"
}

test "lanes are added, renamed and removed" {
  expect after("nsmith\r{right}r{ctrl_u}tailor\r").study.lanes == ["tailor", "farmer", "smith"]
  expect after("nsmith{escape}{right}X{escape}").study == two_men()
  study = after("{right}{right}X{ctrl_y}").study
  expect study.lanes == ["weaver"] and study.entries[2].lane is none
}

test "lanes that don't fit on the screen scroll into view" {
  keys = "n\r".repeat(3) + "nsixth\r "
  expect after(keys).screen.contains("lanes 1 to 4 of 6")
    and not after(keys).screen.contains("sixth")
  expect after(keys + right.repeat(6)).screen.contains("6 sixth")
}

test "Enter compares a record with every lane, starting at one that it fits" {
  screen = after("\r").screen
  expect screen.contains("1801–1806; spouse Ann")
    and screen.contains("against Mary")
    and screen.contains("✓ Lane 2 (farmer) fits")
  expect after("\r{escape}").study == two_men()
  expect after("\r\r").study == after("2").study
  expect after("n\r".repeat(9) + "\r" + down.repeat(9) + "\r").study.entries[3].lane == 10
}

// A weaver and a farmer each have a wife Mary, and the stray is the baptism of a Mary's child.
fn weaver_and_farmer(trade: Str) -> Study {
  study_of(
    [
      [record(:child, "2 Nov 1845", spouse: "Mary", trade: "weaver")],
      [record(:census, "30 Mar 1851", spouse: "Mary", trade: "farmer")],
    ],
    strays: [record(:child, "16 Jan 1848", spouse: "Mary", trade: trade)],
  )
}

test "Enter starts at a stray's likeliest lane, or else at the first that fits" {
  (trade, mark, lane) = each(("farmer", "~2", 1), ("", "→1,2", 0))
  expect after("", weaver_and_farmer(trade)).screen.contains(mark)
  expect after("\r\r", weaver_and_farmer(trade)).study.entries[2].lane == lane
}

test "Enter starts at a placed record's own lane, and at lane 1 for a stray that fits none" {
  study = weaver_and_farmer("farmer")
  expect after("1{right}{down}\r\r", study).study == after("1", study).study
  expect after("{down}{down}\r\r").study.entries[5].lane == 0
}

// The study, with these records in these lanes, which count from 1 as on the screen.
fn with_moves(take study: Study, moves: [(Size, Int)]) -> Study {
  for (number, lane) in moves { study.move(number, lane - 1) }
  study
}

test "> moves each stray that shows one lane, wherever the cursor is, and says how many" {
  sixty = example.four_john_hales()
  outcome = after(each("", down.repeat(11), right.repeat(4)) + ">", sixty)
  expect outcome.study == with_moves(sixty, [(13, 1), (30, 1), (47, 1), (10, 2), (52, 2), (58, 4)])
  expect outcome.screen.contains("6 strays moved, and 6 are left.")
  expect after(">s", sixty).screen.contains("Born between 8 April 1802 [#47] and 3 February 1803")
}

test "a stray that the moves leave one lane waits for the next >, and each > is undone by itself" {
  sixty = example.four_john_hales()
  (once, twice, thrice) = (after(">", sixty), after(">>", sixty), after(">>>", sixty))
  expect once.marks("1894 bur", "→3")
  expect twice.study == with_moves(once.study, [(60, 3)])
  expect twice.screen.contains("1 stray moved, and 5 are left.")
  expect thrice.study == twice.study
  expect thrice.screen.contains("Nothing moved, and 5 strays are left.")
  expect after(">>>u", sixty).study == once.study and after(">>>uu", sixty).study == sixty
}

test "> goes by the lanes as they are now, and u leaves the move before it" {
  sixty = example.four_john_hales()
  row = sixty.entries_in(2).find(sixty.entries[42]) else panic("#43 is in lane 3")
  keys = "{right.repeat(3)}{down.repeat(row)}4"
  corrected = with_moves(sixty, [(43, 4)])
  outcome = after("{keys}>", sixty)
  expect outcome.study == with_moves(corrected, [(10, 2), (47, 1), (52, 2), (53, 3), (58, 4)])
  expect outcome.marks("1832 chd", "→1,3") and outcome.marks("1848 chd", "→1,3")
  expect after("{keys}>u", sixty).study == corrected
}

test "with an empty lane, > moves nothing, and leaves nothing to undo" {
  sixty = example.four_john_hales()
  added = after("n\r", sixty)
  expect added.marks("1832 bur", "→5") and added.marks("1828 chd", "~2")
  expect added.marks("1871 cen 73", "→2,5")
  outcome = after("n\r>", sixty)
  expect outcome.study == added.study and outcome.screen.contains("Nothing moved")
  expect after("n\r>u", sixty).study == sixty
  expect after(">", Study.new("John Hale")).screen.contains("Nothing moved")
}

test "> is only a character in a form, and does nothing behind any other box" {
  sixty = example.four_john_hales()
  typed = after("a{down.repeat(10)}a > b", sixty)
  expect typed.screen.contains("Source      a > b") and typed.study == sixty
  expect after(each("n", "t", "x", "\r", "s", "d", "?", "{right}X") + ">", sixty).study == sixty
}

test "a close baptism is no bar to >, and both rows get their caution" {
  study = study_of([[record(:child, "2 Nov 1845", spouse: "Mary")]], strays: [
    record(:child, "29 Jun 1846", spouse: "Mary"),
  ])
  screen = after(">", study).screen
  expect screen.contains("?1845 chd") and screen.contains("?1846 chd")
  expect screen.contains("1 stray moved, and 0 are left.")
}

test "> leaves a stray that has only a likeliest lane" {
  expect after(">", weaver_and_farmer("farmer")).study == weaver_and_farmer("farmer")
}

test "> says when it holds back a stray that would clash with another" {
  outcome = after(">", one_man([record(:burial, "1860"), record(:burial, "1870")]))
  expect outcome.screen.contains("1 stray moved, and 1 is left. 1 would clash with what moved.")
  expect outcome.screen.contains(" 0 clashes ") and outcome.marks("1870 bur", "none")
}

test "after >, the cursor is on the same record, or among the strays if that has moved" {
  sixty = example.four_john_hales()
  (keys, row) = each(
    ("{right}{down.repeat(4)}", "1834 chd"),
    (down.repeat(2), "1832 bur"),
    (down.repeat(9), "1871 cen 50"),
    (down.repeat(10), "1894 bur"),
  )
  expect after("{keys}>", sixty).highlighted.contains(row)
}

test "s shows the life stories, and d the doubts" {
  expect after("s").screen.contains("Lane 1 (weaver): John Hale")
  screen = after("{right}{right}s").screen
  expect screen.contains("Lane 2 (farmer): John Hale") and not screen.contains("weaver")
  expect after("d").screen.contains("Could belong to Lane 2")
  expect after("d1{escape}").screen == after("").screen
}

test "? lists the keys" {
  expect after("").screen.contains("? help  q quit") and after("?").screen.contains("u  undo")
  expect after("?").screen.contains(">       move each stray that shows just one lane")
}

test "help explains each mark" {
  screen = after("?").screen
  expect screen.contains("~2      It fits several lanes")
    and screen.contains("?       This child's")
}

test "a long column says how much is hidden, and a notice doesn't hide the keys" {
  screen = after("+", example.four_john_hales()).screen
  expect screen.contains("and 3 more") and screen.contains("1834 rem Ann ")
  expect screen.contains("may be out by 3 years") and screen.contains("? help")
}

test "any keys and clicks, on a screen of any size, can be undone" (
  choices: List<u8>,
  columns: u8,
  rows: u8,
) {
  var window = Window.new(size: (Int(columns), Int(rows) / 4))
  _ = window.draw()
  for choice in choices.first_items(40) {
    events = window.session.active_events()
    window.session.send_event(events[choice % events.size])
    _ = window.draw()
    expect (window.app.selected() is none)
      == window.app.board.column(window.app.cursor.lane).is_empty()
  }

  for _ in choices { window.app.undo() }
  expect window.app.board.study == two_men()
}

type Step =
  | go_right
  | go_left
  | go_down
  | move(Choice)
  | take_suggestions
  | add
  | correct
  | delete
  | add_lane
  | rename_lane
  | remove_lane
  | rename_study
  | widen
  | undo

fn Step.keys(self) -> Text {
  match self {
    :go_right => right
    :go_left => left
    :go_down => down
    :move(digit) => "{digit}"
    :take_suggestions => ">"
    :add => "a" + fill(date: "1845", source: "register") + ctrl_s
    :correct => "e" + fill(place: ", Norfolk") + ctrl_s
    :delete => "x{ctrl_y}"
    :add_lane => "nsmith\r"
    :rename_lane => "r?\r"
    :remove_lane => "X{ctrl_y}"
    :rename_study => "ts\r"
    :widen => "+"
    :undo => "u{ctrl_y}"
  }
}

// With no record or lane to act on, the rest of a step's keys would be taken for commands.
fn Step.is_possible(self, state: App) -> Bool {
  match self {
    :correct => state.selected() is not none
    :rename_lane => state.cursor.lane is not none
    else => true
  }
}

// A study, and whether the form made it.
data Stage { study: Study, was_typed: Bool }

// Presses u, and Ctrl-Y if it asks, which it must do exactly when the form made the latest study.
fn go_back(edit window: Window, edit history: List<Stage>) {
  latest = history[history.size - 1]
  outcome = window.press("u")
  expect (window.app.dialog is some(:undo(_))) == latest.was_typed
  if latest.was_typed {
    expect outcome.study == latest.study
    _ = window.press(ctrl_y)
  }

  if history.size > 1 { _ = history.pop() }
  expect history.last()?.study == window.app.board.study and window.app.dialog is none
}

test "u goes back through each study in turn, whatever was done in between" (steps: List<Step>) {
  var window = Window.new()
  var history: List<Stage> = [Stage { study: two_men(), was_typed: false }]
  for step in steps.first_items(16) {
    if step is :undo {
      go_back(edit window, edit history)
    } else if step.is_possible(window.app) {
      study = window.press(step.keys()).study
      expect window.app.dialog is none
      if history.last()?.study != study {
        history.push(Stage { study, was_typed: step is :add | :correct })
      }
    }
  }

  for _ in 0..history.size { go_back(edit window, edit history) }
}

fn typed_work(study: Study) -> Set<Text> {
  Set.of(study.entries.map(entry => wording.facts(entry) + wording.source_and_note(entry.record)))
}

const some_steps: List<Step> = [
  :go_right,
  :move(1),
  :take_suggestions,
  :add,
  :correct,
  :delete,
  :remove_lane,
  :undo,
]

test "whatever was done before, no single key on the board loses or alters a record" {
  var window = Window.new()
  for step in [each(some_steps), each(some_steps)] {
    if not step.is_possible(window.app) { continue }
    _ = window.press(step.keys())
  }

  _ = window.draw()
  for event in window.session.active_events() {
    var tried = Window.new(window.app)
    tried.session.send_event(event)
    expect typed_work(tried.draw().study).has_all(typed_work(window.app.board.study))
  }
}

test "whichever line of a form is changed, no single key or click closes it without saving" {
  line = each(0..12)
  keys = each("a", "e") + down.repeat(line) + if line == 0 { left } else { "x" }
  var window = Window.new()
  _ = window.press(keys)
  for event in window.session.active_events() {
    var tried = Window.new()
    tried.session.send_keys(keys)
    tried.session.send_event(event)
    is_saved = tried.draw().study != two_men()
    expect not tried.session.has_quit() and (tried.app.dialog is some(:record(_))) != is_saved
  }
}

test "undo has no limit" {
  expect after("+".repeat(150) + "u".repeat(149)).study.tolerance == 3
}
