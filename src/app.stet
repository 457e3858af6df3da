// The state of the interface, and what the user can do to it. It knows nothing about the screen.
import io
import ./checklist { Checklist }
import ./draft { Draft, Example, Kind }
import ./flags
import ./renumbering { Renumbering }
import ./spreadsheet
import ./storage { ChangedOnDisk, ChartFile, Document, HoldsTheClaims, WouldNotOpen, chart_path }
import ./wording { Wording }

pub data Notice { text: Text, is_problem: Bool = false }

// What the keys are doing at the moment.
pub type Mode =
  | browsing
  | helping
  | reading
  | moving(target: Size)
  | typing(Purpose, typed: Text)
  | checking(Checklist)
  | lifting(cursor: Size)
  | confirming_quit
  | confirming_overwrite(then_quits: Bool)
  | confirming_chart

// What a line of typed text is for.
pub type Purpose = new_claim | wording | new_example(Kind) | example_name | features(Checklist)

// A state that undo or redo can go back to.
pub data Snapshot { contents: Frozen<Draft>, selected: Size, selected_example: Size }

// The draft before the last edit, and where that edit took its claims, if it could move any.
pub data Comparison { before: Frozen<Draft>, renumbering: Renumbering? }

fn Comparison.old_position(self, at: Size) -> Size {
  if @renumbering is some(moved) { moved.old_positions[at] } else { at }
}

pub data App {
  document: Document,
  chart_file: ChartFile = ChartFile.new(),
  contents: Frozen<Draft>,
  // The chart's cursor. Each is 0 if there's nothing to select.
  selected: Size = 0,
  selected_example: Size = 0,
  mode: Mode = :browsing,
  notice: Notice? = none,
  past: List<Snapshot> = [],
  future: List<Snapshot> = [],
  comparison: Comparison? = none,
  has_quit: Bool = false,
  // When a signal to stop was first noticed.
  stopping_since: MonotonicTime? = none,
}

pub fn App.open(path: Path) -> App {
  (document, contents) = storage.open(path)
  var app = App { document, contents }
  if app.is_unsaved() {
    app.say("The claims were renumbered, to run in order with each branch together.")
  }

  app
}

pub fn App.is_unsaved(self) -> Bool {
  claim result or @document.holds(@contents)

  not @document.holds(@contents)
}

pub fn App.was_edited(self) -> Bool {
  claim result == (@past.size + @future.size > 0)

  not @past.is_empty() or not @future.is_empty()
}

pub fn App.save(edit self, then_quits: Bool = false, overwrites: Bool = false) {
  claim before Document.save(_, contents, is_forced) {
    identical(contents, old @contents) and is_forced == overwrites
  }

  claim identical(@contents, old @contents)
  claim if @has_quit and not old @has_quit { Document.save returned _ }

  @mode = :browsing
  @document.save(@contents, overwrites) catch e {
    match e {
      ChangedOnDisk(_) => @mode = :confirming_overwrite(then_quits)
      WouldNotOpen(_) => @refuse("Not saved, as it wouldn't open the same. Undo the last edits.")
      io.Error(problem) => @refuse("Not saved: {problem}")
    }

    return
  }

  @say("Saved {@contents.tree.size().with_noun("claim", "claims")}.")
  @has_quit = then_quits
}

pub fn App.write_chart(edit self, overwrites: Bool = false) {
  claim before ChartFile.write(_, text, claims, is_forced) {
    text == spreadsheet.write(old @contents.value)
      and identical(claims, old @document)
      and is_forced == overwrites
  }

  // It isn't an edit, a save or a step for undo.
  claim identical(self, App { ..old self, chart_file: @chart_file, mode: @mode, notice: @notice })

  @mode = :browsing
  @chart_file.write(spreadsheet.write(@contents.value), @document, overwrites) catch e {
    return match e {
      ChangedOnDisk(_) => @mode = :confirming_chart
      HoldsTheClaims(_) =>
        @refuse("Chart not written: {chart_path.display()} is your file of claims.")
      io.Error(problem) => @refuse("Chart not written: {problem}")
    }
  }

  @say("Wrote the chart to {chart_path.display()}.")
}

// Since the user's edits were saved, something else may have overwritten them.
pub fn App.check_file(edit self) {
  if @was_edited() { @document.look_again() }
}

pub fn App.quit(edit self) {
  claim if @has_quit and not old @has_quit { not @is_unsaved() }

  @check_file()
  if @is_unsaved() { @mode = :confirming_quit } else { @has_quit = true }
}

pub fn App.wording(self) -> read Wording { @contents.tree.claims[@selected].wording }

pub fn App.introduced(self) -> [Text] { @contents.tree.claims[@selected].introduces }

pub fn App.example(self) -> read Example { @contents.examples[@selected_example] }

pub fn App.say(edit self, text: Str) { @notice = Notice { text } }

pub fn App.refuse(edit self, text: Str) { @notice = Notice { text, is_problem: true } }

// Whether a history has gained one step, which has these contents.
spec fn is_pushed(before: [Snapshot], after: [Snapshot], contents: Frozen<Draft>) -> Bool {
  after.size == before.size + 1
    and identical(after[..before.size], before)
    and identical(after[before.size].contents, contents)
}

// Makes an edited draft the current one, as one step for undo. The cursor follows its claim.
pub fn App.commit(edit self, take edited: Draft, summary: Str, renumbering: Renumbering? = none) {
  claim @contents.value == old edited
  claim if old edited != old @contents.value { is_pushed(old @past, @past, old @contents) }

  // An edit can't pass for saved, or escape being kept at an interruption.
  claim identical(@document, old @document)
  claim if old edited != old @contents.value or (old self).was_edited() { @was_edited() }

  if edited == @contents.value { return @say("Nothing changed.") }

  before = @snapshot()
  is_comparable =
    edited.tree.size() == @contents.tree.size() and edited.examples.size == @contents.examples.size
  @restore(Snapshot {
    ..before,
    contents: Frozen.of(edited),
    selected: if renumbering is some(moved) { moved.new_position(@selected) } else { @selected },
  })

  if is_comparable {
    @comparison = Comparison { before: before.contents, renumbering }
  }

  @past.push(before)
  @future.clear()
  @say(summary + @chart_changes())
}

pub fn App.undo(edit self) {
  claim if not (old @past).is_empty() {
    is_pushed(@past, old @past, @contents) and is_pushed(old @future, @future, old @contents)
  }

  earlier = @past.pop() else return @refuse("There's nothing to undo.")
  @future.push(@snapshot())
  @restore(earlier)
  @say("Undone.")
}

pub fn App.redo(edit self) {
  claim if not (old @future).is_empty() {
    is_pushed(@future, old @future, @contents) and is_pushed(old @past, @past, old @contents)
  }

  later = @future.pop() else return @refuse("There's nothing to redo.")
  @past.push(@snapshot())
  @restore(later)
  @say("Redone.")
}

fn App.snapshot(self) -> Snapshot {
  Snapshot { contents: @contents, selected: @selected, selected_example: @selected_example }
}

fn App.restore(edit self, snapshot: Snapshot) {
  @contents = snapshot.contents
  @comparison = none
  @select(snapshot.selected)
  @select_example(snapshot.selected_example)
}

// Whether the last edit changed this cell of the chart.
pub fn App.has_flipped(self, at: Size, example: Size) -> Bool {
  last = @comparison else return false
  last.before.matches(last.old_position(at), example) != @contents.matches(at, example)
}

fn App.chart_changes(self) -> Text {
  last = @comparison else return ""
  var gained = 0, lost = 0
  for example in 0..@contents.examples.size {
    before = last.before.column(example)
    for at, is_match in @contents.column(example) {
      if is_match == before[last.old_position(at)] { continue }
      if is_match { gained += 1 } else { lost += 1 }
    }
  }

  if gained + lost == 0 { "" } else { " Matches: {gained} gained (+), {lost} lost (-)." }
}

// Selects the next claim that's flagged, going on from the top after the last.
pub fn App.select_next_flag(edit self) {
  @select(flags.next_flagged(@contents.tree, @selected) else return @say("Nothing is flagged."))
}

pub fn App.select(edit self, at: Int) { @selected = nearest(at, @contents.tree.size()) }

pub fn App.select_example(edit self, at: Int) {
  @selected_example = nearest(at, @contents.examples.size)
}

// A cursor stops at the ends of its list.
pub fn nearest(at: Int, count: Size) -> Size { max(min(at, count - 1), 0) }
