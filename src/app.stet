// The state of the interface, and what the user can do to it. It knows nothing about the screen.
import unicode
import ./boards { Board }
import ./drafts { Draft, Mistake }
import ./plain_suggestions
import ./records { Record, Years }
import ./reports { Block }
import ./scores
import ./studies { Entry, Study }
import ./wording

// `lane` is none among the strays.
pub data Cursor { lane: Size? = none, row: Size = 0 }

pub data Form {
  number: Size?,  // This is none for a new record.
  as_opened: Draft,
  draft: Draft,
  mistake: Mistake? = none,
  is_asking_to_drop: Bool = false,
}

fn Form.new(number: Size?, draft: Draft) -> Form { Form { number, as_opened: draft, draft } }

// A record as the latest change left it, which either added or corrected it.
pub data Typed { entry: Entry, is_new: Bool }

// What a name is being asked for.
pub type Named = study | new_lane | lane(Size)

pub type Dialog =
  | record(Form)
  | delete(Entry)
  | undo(Typed)
  | name(Named, Text)
  | remove_lane(Size)
  | compare(entry: Entry, lane: Size)
  | page(title: Text, blocks: Frozen<List<Block>>)

// How things were before a change, and what the user was told of that change.
type Snapshot { study: Frozen<Study>, cursor: Cursor, notice: Text }

// The event loop copies this for every key, so the large parts are Frozen.
pub type App {
  pub readonly board: Frozen<Board>,
  pub readonly cursor: Cursor = Cursor {},
  // This goes up whenever the study changes, even by an undo.
  pub readonly revision: Size = 0,
  pub notice: Text = "",
  pub dialog: Dialog? = none,
  past: List<Snapshot> = [],
}
  // Whatever changes the study keeps the old one for undo, on top of all that was kept before.
  claim every method except [undo] {
    if @board.study == old @board.study {
      @past == old @past
    } else {
      @past.size == old @past.size + 1
        and (old @past).is_prefix_of(@past)
        and @past[@past.size - 1].study.value == old @board.study
    }
  }
  // Only the form and the question before a deletion can alter a record, and they say which.
  claim every method except [change, undo, save_form, delete] {
    @board.study.keeps_records_of(old @board.study)
  }
  // Nor does a record change lanes unless it's moved, or its lane is removed.
  claim every method except [
    change,
    undo,
    save_form,
    delete,
    move_selected,
    take_suggestions,
    remove_lane,
  ] { @board.study.entries == old @board.study.entries }
  claim every method except [change, undo, give_name] { @board.study.name == old @board.study.name }
  claim every method except [change, undo, adjust_tolerance] {
    @board.study.tolerance == old @board.study.tolerance
  }
  claim every method except [change, undo, give_name, remove_lane] {
    @board.study.lanes == old @board.study.lanes
  }
  // A change is saved when the revision moves, so none may leave it where it was.
  claim every method {
    @revision >= old @revision and (@revision > old @revision or @board.study == old @board.study)
  }

pub fn App.new(take study: Study) -> App {
  claim result.board.study == study and result.past.is_empty()

  var app = App { board: Frozen.of(Board.new(study)) }
  if app.board.study.name.is_empty() { app.ask_name(:study) }
  app
}

pub fn App.selected(self) -> Entry? { @board.column(@cursor.lane).get(@cursor.row) }

// Goes to the column's last row, if it has no such row.
pub fn App.select(edit self, lane: Size?, row: Size) {
  @cursor = Cursor { lane, row: min(row, max(@board.column(lane).size - 1, 0)) }
}

pub fn App.go_left(edit self) {
  if @cursor.lane is some(lane) { @select(Size.of(lane - 1), @cursor.row) }
}

pub fn App.go_right(edit self) {
  next = if @cursor.lane is some(lane) { lane + 1 } else { 0 }
  if next < @board.lanes.size { @select(next, @cursor.row) }
}

// Every change to the study goes through here, so each can be undone. It also closes the dialog
// that asked for it.
fn App.change(edit self, notice: Str, apply: fn(edit Study)) {
  @dialog = none
  var study = copy @board.study
  apply(edit study)
  if study == @board.study { return }

  @past.push(Snapshot { study: Frozen.of(@board.study), cursor: @cursor, notice })
  @board = Frozen.of(Board.new(study))
  @revision += 1
  @notice = notice
  is_lane_gone = @cursor.lane is some(lane) and lane >= @board.lanes.size
  @select(if is_lane_gone { none } else { @cursor.lane }, @cursor.row)
}

// There's no redo, so this would be gone for good.
pub fn App.lost_by_undo(self) -> Typed? {
  claim (result is none)
    == if @past.last() is some(latest) { latest.study.value.keeps_records_of(@board.study) }

  earlier = (try @past.last()).study.value
  entry = try @board.study.entries.first_where(
    now => not earlier.entries.any(was => was.number == now.number and was.record == now.record)
  )

  Typed { entry, is_new: entry.number >= earlier.next_number }
}

pub fn App.undo(edit self) {
  claim if (old @past).last() is some(latest) {
    @board.study == latest.study.value and @past == (old @past)[..old @past.size - 1]
  } else {
    @board.study == old @board.study and @past.is_empty()
  }

  @dialog = none
  snapshot = @past.pop() else {
    @notice = "There is nothing to undo."
    return
  }

  @board = Frozen.of(Board.new(snapshot.study.value))
  @revision += 1
  @cursor = snapshot.cursor
  @notice = "Undone: {snapshot.notice}"
}

// The cursor stays in its column, so that the strays can be dealt out one after another.
pub fn App.move_selected(edit self, lane: Size?) {
  spec is_real_lane = if lane is some(index) { index < old @board.lanes.size }
  claim @board.study.entries
    == if (old self).selected() is some(moved) and is_real_lane {
      (old @board.study).entries_after_move(moved.number, lane)
    } else {
      old @board.study.entries
    }

  entry = @selected() else return
  index = lane else return @change(
    "#{entry.number} is a stray again.",
    study => study.move(entry.number, none),
  )

  if index >= @board.lanes.size {
    @notice = "There is no lane {index + 1}. Press n to add one."
    return
  }

  count = @board.objections(entry, index).size
  warning = if count == 0 {
    ""
  } else {
    ", and clashes with {count.with_noun("record", "records")}"
  }

  notice = "#{entry.number} went to {wording.lane_name(@board.study, index)}{warning}."
  @change(notice, study => study.move(entry.number, index))
}

// The cursor stays on its record, unless that leaves the column.
pub fn App.take_suggestions(edit self) {
  claim @board.study == plain_suggestions.take_all(old @board.value).study

  outcome = plain_suggestions.take_all(@board.value)
  if outcome.moved == 0 {
    @notice = "Nothing moved, and {@board.strays.size.with_noun("stray is", "strays are")} left."
    return
  }

  left = @board.strays.size - outcome.moved
  var notice =
    "{outcome.moved.with_noun("stray", "strays")} moved, and {left.with_noun("is", "are")} left."
  if outcome.held_back > 0 {
    notice.add(" {outcome.held_back} would clash with what moved.")
  }

  selected = @selected()
  @change(notice, study => study = outcome.study)
  if selected is some(entry) and @board.column(@cursor.lane).find(entry) is some(row) {
    @select(@cursor.lane, row)
  }
}

pub fn App.adjust_tolerance(edit self, step: Int) {
  tolerance = Years.of(@board.study.tolerance + step) else return
  notice = "A stated age may be out by {tolerance.with_noun("year", "years")}."
  @change(notice, study => study.tolerance = tolerance)
}

// Records often come in batches from one register, so a new one starts as the same kind as the
// last.
pub fn App.start_record(edit self) {
  kind = @board.study.entries.last()?.record.kind else :baptism
  @dialog = Dialog.record(Form.new(none, Draft { kind }))
}

pub fn App.edit_selected(edit self) {
  entry = @selected() else return
  @dialog = Dialog.record(Form.new(entry.number, Draft.of(entry.record)))
}

// Whether the record was added as a stray, or else replaced the one with that number, and no more.
spec fn is_saved(record: Record, number: Size?, before: Study, after: Study) -> Bool {
  opaque
  corrected = number
    else return after.entries
      == before.entries + [Entry { number: before.next_number, lane: none, record }]
  after.entries == before.entries.map(entry => if entry.number == corrected {
    Entry { ..entry, record }
  } else {
    entry
  })
}

pub fn App.save_form(edit self, form: Form) {
  spec before = old @board.study
  claim if fails { @board.study == before }
  claim if form.draft.to_record() returns record {
    succeeds and is_saved(record, form.number, before, @board.study)
  }

  record = form.draft.to_record()
  number = form.number else @board.study.next_number
  if form.number is none {
    @change("Added #{number} to the strays.", study => { _ = study.add(record) })
  } else {
    @change("Corrected #{number}.", study => study.correct(number, record))
  }

  lane = if form.number is none { none } else { @cursor.lane }
  row = @board.column(lane).find_where(entry => entry.number == number)
    else panic("a new record is a stray, and a corrected one keeps its lane")
  @select(lane, row)
}

pub fn App.delete(edit self, entry: Entry) {
  claim @board.study.entries
    == (old @board.study.entries).filter(kept => kept.number != entry.number)

  @change("Deleted {wording.mention(entry)}.", study => study.delete(entry.number))
}

pub fn App.ask_name(edit self, named: Named) {
  current: Text = match named {
    :study => @board.study.name
    :new_lane => ""
    :lane(index) => @board.study.lanes[index]
  }

  @dialog = Dialog.name(named, current)
}

pub fn App.give_name(edit self, named: Named, typed: Str) {
  name = unicode.trim(typed)
  match named {
    :study => @change("Set the shared name.", study => study.name = name)
    :new_lane => @change("Added lane {@board.lanes.size + 1}.", study => study.add_lane(name))
    :lane(index) => @change("Renamed lane {index + 1}.", study => study.rename_lane(index, name))
  }
}

pub fn App.remove_lane(edit self, index: Size) {
  notice = "Removed {wording.lane_name(@board.study, index)}. Its records are strays."
  @change(notice, study => study.remove_lane(index))
}

// Starts at the record's own lane, or else at its likeliest, or else at the first that's suggested.
pub fn App.compare_selected(edit self) {
  entry = @selected() else return
  if @board.lanes.is_empty() { return }
  if entry.lane is some(own) {
    @dialog = Dialog.compare(entry, own)
  } else {
    offers = @board.offers(entry.record)
    @dialog = Dialog.compare(entry, scores.likeliest(offers) else offers.first()?.lane else 0)
  }
}

pub fn App.open_page(edit self, title: Str, take blocks: List<Block>) {
  @dialog = Dialog.page(title, Frozen.of(blocks))
}

// Shows the story of the cursor's lane, or from among the strays, everyone's.
pub fn App.open_story(edit self) {
  blocks = match @cursor.lane {
    some(index) => reports.life_story(@board.value, index)
    none => reports.life_stories(@board.value)
  }

  @open_page("From life-stories.txt", blocks)
}
