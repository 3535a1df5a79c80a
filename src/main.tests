// These tests run the real main on a fake terminal. Time is simulated, so waiting takes no time.
// `run_as_written` keeps keys and signals from being lost, after which main would rightly not end.
// Schedule every key before main starts, since FakeStdin doesn't wake a read that's waiting.
import json
import sockets { FakeSignals }
import system { FakeDisk, FakeEnv, FakeLog, FakeStdin, FakeStdout }
import tasks
import unix { FakeTerminal }
import extra/tui
import ./helpers { record, two_marys, two_men }
import ./keyboard { add_a_record, ctrl_c, ctrl_s, ctrl_y, down, enter, escape, fill, pasted, right }
import ./records
import ./saving { retry_interval }

with Env = FakeEnv { vars: Map(), arguments: ["hale"] },
  Fs, Disk, FileInfo, FileControl = FakeDisk.new(),
  Log = FakeLog.new(),
  Signals = FakeSignals.new(),
  Stdin = FakeStdin { input: [], stays_open: true },
  Stdout, Console = FakeStdout.new(),
  Terminal = FakeTerminal.new()

fn saved() -> Study { storage.load("hale") else panic("nothing was saved") }

fn start_with(study: Study) {
  io.make_folders("hale")
  io.save("hale/records.json", storage.encode(study))
}

// Times count from the start of main, as those of the keys do.
type Timeline { start: MonotonicTime }

fn Timeline.wait_until(self, time: Duration) { _ = tasks.sleep(@start + time - Clock.monotonic()) }

// Runs main, and beside it `meanwhile`, which can meddle with the files or look at the screen.
fn main_while<E>(meanwhile: fn(Timeline) fails E) -> u8 {
  timeline = Timeline { start: Clock.monotonic() }
  (_, code) = tasks.all(() => meanwhile(timeline), () => main())
  code
}

fn has_logged(text: Str) -> Bool { Log.lines.any(line => line.contains(text)) }

fn is_warning_on_screen() -> Bool {
  var pane = tui.Pane.new(80, 24, 0)
  _ = pane.push(Stdout.out)
  pane.frame(0).text().contains("NOT SAVED")
}

// What was printed once the program had left the full screen.
fn printed() -> Study? {
  output = Stdout.out.utf8_lossy()
  (_, after_screen) = output.cut_text("\x1b[?1049l")
  (_, fields) = (try after_screen).cut('{')
  json.decode_saved<Study>("\{{try fields}") catch _ { none }
}

test "q quits and puts the terminal back, and the next run carries on" {
  run_as_written()
  Stdin.after(1s, "John Hale\rnweaver\r")
  Stdin.after(2s, "q")
  expect main() == 0 and Terminal.mode is :normal
  expect Stdout.out.contains("Strays")

  Stdin.after(1s, "nfarmer\r+q")
  expect main() == 0
  expect saved().name == "John Hale"
    and saved().lanes == ["weaver", "farmer"]
    and saved().tolerance == 3
  expect io.read_text("hale/life-stories.txt").contains("Lane 2 (farmer): John Hale")
  expect io.read_text("hale/in-doubt.txt").contains("no strays and no clashes")
}

test "--example fills a new folder, and never replaces a study" {
  run_as_written()
  Env.arguments = ["--example", "hale"]
  Stdin.after(1s, "x{ctrl_y}q")
  expect main() == 0 and saved().entries.size == 59
  Stdin.after(1s, "q")
  expect main() == 0 and saved().entries.size == 59
}

test "every field is saved as it was typed, and survives being opened in the next run" {
  run_as_written()
  typed = each(`Zoë "Z" O’Neil \ {1}`, "two  spaces, 村, 🌳", "a long line ".repeat(40) + "ends")
  Stdin.after(
    1s,
    "John Hale\ra"
      + fill(
        date: "1803",
        place: "p {typed}",
        age: "7",
        spouse: "s {typed}",
        birthplace: "b {typed}",
      )
      + enter,
  )
  Stdin.after(
    2s,
    fill(
      father: "f {typed}",
      mother: "m {typed}",
      trade: "t {typed}",
      children: "c {typed}",
      source: "r {typed}",
      note: "n {typed}",
      from: "Father",
    ) + "\rq",
  )
  expect main() == 0
  Stdin.after(1s, "e" + fill(note: "!") + "\rq")
  expect main() == 0
  expect saved().entries.map(entry => entry.record) == [
    records.Record {
      ..record(:baptism, "1803", "7", "s {typed}", "p {typed}", "b {typed}"),
      father: "f {typed}",
      mother: "m {typed}",
      trade: "t {typed}",
      children: "c {typed}",
      source: "r {typed}",
      note: "n {typed}!",
    },
  ]
}

test "a record's father and trade are in its story after a restart" {
  run_as_written()
  burial = record(:burial, "1870", father: "James", trade: "weaver")
  start_with(two_marys(burial))
  Stdin.after(1s, "1q")
  expect main() == 0

  // This opens the last record of lane 1 in the form, and saves it.
  Stdin.after(1s, "{right}{down.repeat(3)}e{ctrl_s}q")
  expect main() == 0 and saved().entries[5].record == burial
  expect io.read_text("hale/life-stories.txt")
    .contains("In 1870, John (father James, trade weaver) was buried. [#6]")
}

test "an undo is saved like any other change" {
  run_as_written()
  Stdin.after(1s, "John Hale\rnweaver\r")
  Stdin.after(2s, "u")
  Stdin.after(3s, "q")
  expect main() == 0 and saved() == Study.new("John Hale")
  expect not io.read_text("hale/life-stories.txt").contains("weaver")
}

test "an undone record's number is used again, but a deleted one's isn't, even in the next run" {
  run_as_written()
  Env.arguments = ["--example", "hale"]
  Stdin.after(1s, "{add_a_record}u{ctrl_y}{add_a_record}")
  Stdin.after(3s, "x{ctrl_y}q")
  code = main_while(timeline => {
    timeline.wait_until(2s)
    expect saved().entries[60..].map(entry => entry.number) == [61]
  })

  expect code == 0 and not Stdout.out.contains("There is nothing to undo.")
  Stdin.after(1s, "u")
  Stdin.after(2s, "{add_a_record}q")
  expect main() == 0 and Stdout.out.contains("There is nothing to undo.")
  expect saved().entries[60..].map(entry => entry.number) == [62]
}

test "what > moves is saved at once, and is in the stories and out of the doubts in the next run" {
  run_as_written()
  Env.arguments = ["--example", "hale"]
  Stdin.after(1s, ">")
  Stdin.after(3s, "q")
  code = main_while(timeline => {
    timeline.wait_until(2s)
    expect saved().entries_in(none).size == 6
  })

  Stdin.after(1s, "q")
  expect code == 0 and main() == 0
  stories = io.read_text("hale/life-stories.txt").split_text("): John Hale").list()
  for (number, lane) in [(13, 1), (30, 1), (47, 1), (10, 2), (52, 2), (58, 4)] {
    expect saved().entries[number - 1].lane == lane - 1 and stories[lane].contains("[#{number}]")
  }

  doubts = io.read_text("hale/in-doubt.txt")
  expect doubts.lines().filter(line => line.starts_with("#")).map(line => line.cut(' ').0)
    == ["#14", "#26", "#38", "#39", "#53", "#60"]
}

test "typing a word on the board doesn't lose the record that was just added" {
  run_as_written()
  Env.arguments = ["--example", "hale"]
  Stdin.after(1s, add_a_record)
  Stdin.after(2s, each("burial\r", "Bury", "July"))
  Signals.after(3s, :term)
  _ = main()
  expect saved().entries.size == 61
}

test "Ctrl-C isn't a success" {
  run_as_written()
  Stdin.after(1s, "John Hale\r{ctrl_c}")
  expect main() == 130 and saved().name == "John Hale"
}

test "the terminal is put back after SIGTERM" {
  run_as_written()
  Signals.after(1s, :term)
  _ = main()
  expect Terminal.mode is :normal and Signals.exit_signal == :term
}

test "it says so if there's no terminal" {
  run_as_written()
  Terminal.attached = false
  expect main() == 1 and has_logged("can't use the terminal")
}

test "a folder that can't be written is refused before anything is typed" {
  run_as_written()
  Fs.free_bytes = 0
  expect main() == 1 and has_logged("can't save") and not Stdout.out.contains("Strays")
}

test "a damaged file is refused and left alone" {
  run_as_written()
  (good, bad) = each(
    (`"number": 2`, `"number": 1`),
    (`"lane": 1`, `"lane": 2`),
    (`"day": 7`, `"day": 31`),
    (`"spouse"`, `"wife"`),
    ("]", ""),
  )
  damaged = storage.encode(two_men()).replace(good, bad)
  io.make_folders("hale")
  io.save("hale/records.json", damaged)
  expect main() == 1 and has_logged("can't read records.json")
  expect io.read_text("hale/records.json") == damaged
}

test "stories whose records have gone missing aren't saved over" {
  run_as_written()
  io.make_folders("hale")
  io.save("hale/life-stories.txt", "the last copy")
  expect main() == 1 and has_logged("can't read records.json")
  expect io.read_text("hale/life-stories.txt") == "the last copy"
}

test "Ctrl-C doesn't lose a record that's being typed" {
  run_as_written()
  Stdin.after(1s, "John Hale\ra" + fill(date: "1803{ctrl_c}", source: "register", note: "") + "\rq")
  expect main() == 0 and saved().entries.size == 1
}

test "a stray Esc doesn't lose a record that's being typed" {
  run_as_written()
  Stdin.after(1s, "John Hale\ra" + fill(date: "1851", place: "Ash"))
  the_rest = fill(place: "by", source: "register", note: "", from: "Place") + enter
  for index, key in [escape, "q", ctrl_c, escape, the_rest] { Stdin.after(2s + 1s * index, key) }

  Stdin.after(10s, "q")
  expect main() == 0 and saved().entries.map(entry => entry.record.place) == ["Ashby"]
}

test "Option-Left goes back a word in a record that's being typed" {
  run_as_written()
  Stdin.after(1s, "John Hale\ra" + fill(date: "1803", source: "Ashby register"))
  Stdin.after(2s, "\x1bb")  // This is what a Mac's terminal sends.
  Stdin.after(3s, fill(source: "parish ", note: "", from: "Source") + enter)
  Signals.after(4s, :term)
  _ = main()
  expect saved().entries.map(entry => entry.record.source) == ["Ashby parish register"]
}

// The keys other than Esc, as terminals send them, alone and with Alt.
fn keys_but_escape() -> List<Text> {
  var keys: List<Text> = ["é", "\x1bOP", "\x1b[Z", "\x1b[3~", "\x1b[5~", "\x1b[6~"]
  for code in 0..128 {
    if code != 0x1b { keys.push("{Char(u8(code))}") }
  }

  for arrow in "ABCDHF".chars {
    for mods in ["", "1;2", "1;3", "1;5", "1;9"] { keys.push("\x1b[{mods}{arrow}") }
  }

  keys + keys.map(key => "\x1b{key}")
}

// The cursor is in the note, which is all that the key may change.
test "no key but Esc loses the record that's being typed, or changes anything else" {
  set_time_limit(120s)
  run_as_written()
  Stdin.after(
    1s,
    "J\ra" + fill(
      date: "1851",
      place: "p",
      age: "7",
      spouse: "s",
      birthplace: "b",
      father: "f",
      mother: "m",
      trade: "t",
      children: "c",
      source: "r",
      note: "n",
    ),
  )
  Stdin.after(2s, each(keys_but_escape()))
  Stdin.after(3s, ctrl_s)
  Signals.after(4s, :term)
  _ = main()

  note = saved().entries.first()?.record.note else ""
  var expected = Study.new("J")
  _ = expected.add(records.Record {
    ..record(:baptism, "1851", "7", "s", "p", "b", "f", "m", "t", "c"),
    source: "r",
    note,
  })

  expect saved() == expected
}

// If a key had gone back to the form, the Esc that follows it would ask again.
test "only Ctrl-Y and Esc answer the form's question, and no key reaches the form behind it" {
  set_time_limit(120s)
  run_as_written()
  Stdin.after(1s, "J\ra" + fill(date: "1851", source: "r") + escape)
  Stdin.after(2s, each(keys_but_escape().filter(key => key != ctrl_y) + [pasted(ctrl_y)]))
  Stdin.after(3s, escape)
  Stdin.after(4s, "egister{ctrl_s}")
  Signals.after(5s, :term)
  _ = main()
  expect saved().entries.map(entry => entry.record)
    == [records.Record { ..record(:baptism, "1851"), source: "register" }]
}

test "Esc by itself and then Ctrl-Y cancels the record" {
  run_as_written()
  Stdin.after(1s, "John Hale\ra" + fill(date: "1803", source: "register") + escape)
  Stdin.after(2s, "{ctrl_y}{ctrl_s}q")
  expect main() == 0 and saved() == Study.new("John Hale")
}

test "a failed save is shown, and tried again while the program runs" {
  run_as_written()
  Stdin.after(2s, "John Hale\r")
  Stdin.after(1m, "q")
  code = main_while(timeline => {
    timeline.wait_until(1s)
    Fs.free_bytes = 0
    timeline.wait_until(11s)
    Fs.free_bytes = 1 << 20
    timeline.wait_until(12s + retry_interval)
    expect saved().name == "John Hale"
  })

  expect code == 0 and Stdout.out.contains("NOT SAVED")
}

test "work that still can't be saved at the end is printed" {
  run_as_written()
  Stdin.after(2s, "John Hale\r")
  Stdin.after(1m, "q")
  code = main_while(timeline => {
    timeline.wait_until(1s)
    Fs.free_bytes = 0
  })

  expect code == 1 and Stdout.out.contains(`"name": "John Hale"`)
}

// If a key had closed the question, the Ctrl-Y that follows it would do nothing.
test "only Ctrl-Y and Esc answer the question before an undo" {
  set_time_limit(120s)
  run_as_written()
  start_with(two_men())
  key = each(keys_but_escape().filter(key => key != ctrl_y))
  Stdin.after(1s, "{add_a_record}u")
  Stdin.after(5s, key)
  Stdin.after(9s, ctrl_y)
  Stdin.after(13s, "q")
  _ = main_while(timeline => {
    timeline.wait_until(8s)
    expect saved().entries.size == 7
  })

  // Ctrl-C quits, as it does at the question before a deletion.
  expect saved().entries.size == if key == ctrl_c { 7 } else { 6 }
}

test "a forgotten window doesn't save over a new study that has taken its folder's name" {
  run_as_written()
  start_with(two_men())
  newer = storage.encode(Study.new("Ann Roe"))
  Stdin.after(5s, "+")
  Stdin.after(9s, "q")
  code = main_while(timeline => {
    timeline.wait_until(4s)
    io.rename("hale", "old hale")
    io.make_folders("hale")
    io.save("hale/records.json", newer)
  })

  expect io.read_text("hale/records.json") == newer
  expect code == 1 and Stdout.out.contains("NOT SAVED") and Stdout.out.contains(`"tolerance": 3`)
}

table Event        | keys: Str {
  change           | "+"
  undo             | "u"
  put_other_study  | " "
  put_damaged_file | " "
  remove_file      | " "
}

// The study that should be on the screen, and whatever else has been put in records.json.
type Model { study: Study = two_men(), foreign: Text? = none }

// An event's keys are scheduled before main starts, and this does the rest. `index` makes each file
// that's put there differ from the last.
fn Model.play(edit self, event: Event, index: Size) {
  match event {
    :change => @study.tolerance += 1
    :undo => @study.tolerance = max(@study.tolerance - 1, 2)
    :put_other_study => @put(storage.encode(Study.new("{index} Roe")))
    :put_damaged_file => @put(storage.encode(@study).first_bytes(20 + index))
    :remove_file => {
      io.remove("hale/records.json")
      @foreign = none
    }
  }
}

fn Model.put(edit self, contents: Str) {
  io.save("hale/records.json", contents)
  @foreign = contents
}

// What must hold once the program has had time to notice an event.
fn Model.expect_settled(self) {
  expect is_warning_on_screen() == (@foreign is not none)
  expect Fs.files.get("hale/records.json")?.utf8_lossy() == (@foreign else storage.encode(@study))
}

test "whatever else is put in records.json stays there, and otherwise each change is saved" {
  run_as_written()
  start_with(two_men())
  events = [each(Event.all), each(Event.all), each(Event.all)]
  turn = retry_interval + 2s  // This is long enough for a failed save to be tried again.
  for index, event in events { Stdin.after(turn * (index + 1) + 1s, event.keys) }
  Stdin.after(turn * (events.size + 1) + 1s, "q")
  _ = main_while(timeline => {
    var model = Model {}
    for index, event in events {
      timeline.wait_until(turn * (index + 1))
      model.play(event, index)
      timeline.wait_until(turn * (index + 2))
      model.expect_settled()
    }
  })
}

table Pause | length: Duration {
  instant   | 100ms
  brief     | 1.3s
  long      | 5s
}

type Ending = quit | ctrl_c

test "however soon it's ended, the records are in the file, or else are printed with a complaint" (
  steps: List<(Event, Pause)>,
  ending: Ending,
) {
  run_as_written()
  start_with(two_men())
  var time = 1s
  for (event, pause) in steps.first_items(6) {
    if event is :change | :undo { Stdin.after(time, event.keys) }
    time += pause.length
  }

  Stdin.after(time, if ending is :quit { "q" } else { ctrl_c })

  var model = Model {}
  code = main_while(timeline => {
    var due = 1s - 50ms  // This keeps just ahead of the keys.
    timeline.wait_until(due)
    for index, (event, pause) in steps.first_items(6) {
      model.play(event, index)
      due += pause.length
      timeline.wait_until(due)
      if pause is :long { model.expect_settled() }
    }
  })

  if model.foreign is some(contents) {
    expect code == 1 and printed() == model.study and io.read_text("hale/records.json") == contents
  } else {
    expect code == (if ending is :quit { 0 } else { 130 }) and saved() == model.study
  }
}

test "the warning shows over every box" {
  run_as_written()
  start_with(two_men())
  Stdin.after(5s, each("a", "e", "x", "t", "s", "d", "?", enter))
  Stdin.after(9s, escape)
  Stdin.after(13s, "q")
  _ = main_while(timeline => {
    timeline.wait_until(6s)
    io.save("hale/records.json", "damaged")
    timeline.wait_until(8.5s)
    expect is_warning_on_screen()
  })
}

// A save that fails may still have replaced the file, which mustn't then be taken for another's.
test "saving recovers from a failure at any step, even if the study has changed again" {
  run_as_written()
  start_with(two_men())
  (keys, tolerance) = each(("+", 3), ("++", 4))
  failing_call = each(0..60)
  Stdin.after(5s, keys)
  Stdin.after(9s, "q")
  code = main_while(timeline => {
    timeline.wait_until(4s)
    Fs.failing_calls = [failing_call]
  })

  Fs.failing_calls = []  // A fault that's left over would hit the test's own reading.
  var expected = two_men()
  expected.tolerance = tolerance
  expect code == 0 and saved() == expected
}

// A record is added to the example, and saved, by three seconds. q comes just after `time`.
fn add_to_the_example_and_quit(time: Duration) {
  Env.arguments = ["--example", "hale"]
  Stdin.after(2.5s, add_a_record)
  Stdin.after(time + 100ms, "q")
}

test "an old copy that's put back after the last change is warned of, and the records are printed" {
  run_as_written()
  wait = each(5s, 0s)
  add_to_the_example_and_quit(3s + wait)
  code = main_while(timeline => {
    timeline.wait_until(1s)
    old_copy = io.read_text("hale/records.json")
    timeline.wait_until(3s)
    io.save("hale/records.json", old_copy)
    timeline.wait_until(3s + wait)
    expect is_warning_on_screen() == (wait == 5s)
  })

  expect code == 1 and printed()?.entries.size == 61 and saved() == example.four_john_hales()
}

test "a records.json that's moved aside or deleted just before quitting is written again" {
  run_as_written()
  is_moved = each(true, false)
  add_to_the_example_and_quit(3s)
  code = main_while(timeline => {
    timeline.wait_until(3s)
    if is_moved {
      io.rename("hale/records.json", "hale/aside.json")
    } else {
      io.remove("hale/records.json")
    }
  })

  Stdin.after(1s, "q")
  expect code == 0 and main() == 0 and saved().entries.size == 61
}

test "an exact copy of records.json is no cause for a warning" {
  run_as_written()
  add_to_the_example_and_quit(each(3s, 8s))
  code = main_while(timeline => {
    timeline.wait_until(3s)
    io.save("hale/records.json", io.read("hale/records.json"))
  })

  expect code == 0 and not Stdout.out.contains("NOT SAVED") and saved().entries.size == 61
}

// The study on one line, with its name last and not first.
fn laid_out_otherwise(study: Study) -> Text {
  name = `"name":"John Hale"`
  fields = json.encode(study)
  rest = fields.strip_prefix("\{{name},") else panic("the name comes first")
  "\{{rest.trim_suffix("}")},{name}}"
}

test "the same study in another layout is no cause for a warning, and is saved over" {
  run_as_written()
  Env.arguments = ["--example", "hale"]
  Stdin.after(7s, "+")
  Stdin.after(9s, "q")
  code = main_while(timeline => {
    timeline.wait_until(1s)
    io.save("hale/records.json", laid_out_otherwise(saved()))
    timeline.wait_until(8s)
    expect saved().tolerance == 3
  })

  expect code == 0 and not Stdout.out.contains("NOT SAVED")
}

test "a change that's made while records.json is damaged is saved once the file is put back" {
  run_as_written()
  Env.arguments = ["--example", "hale"]
  Stdin.after(7s, "+")
  Stdin.after(14s, "q")
  code = main_while(timeline => {
    timeline.wait_until(1s)
    as_it_was = io.read_text("hale/records.json")
    io.save("hale/records.json", "damaged")
    timeline.wait_until(6s)
    expect is_warning_on_screen()
    timeline.wait_until(8s)
    expect io.read_text("hale/records.json") == "damaged"
    io.save("hale/records.json", as_it_was)
    timeline.wait_until(13s)
    expect not is_warning_on_screen() and saved().tolerance == 3
  })

  expect code == 0
}

test "a folder that's removed isn't made again, and its records are printed" {
  run_as_written()
  Env.arguments = ["--example", "hale"]
  Stdin.after(7s, "q")
  code = main_while(timeline => {
    timeline.wait_until(1s)
    io.remove_tree("hale")
    timeline.wait_until(6s)
    expect is_warning_on_screen()
  })

  expect code == 1 and printed() == example.four_john_hales() and not io.exists("hale")
}
