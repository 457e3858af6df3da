// The layout of the screen, and what each key does.
import extra/term_ui as ui
import extra/tui { Run }
import ./app { App, Notice, Purpose }
import ./chart
import ./checklist { Checklist }
import ./commands { Command }
import ./details
import ./edits
import ./flags
import ./storage
import ./styles

const page_size = 10
const lower_height: ui.Length = :percent(40)

// This runs again after every key, so it changes the state only inside a handler.
pub fn show(edit state: App) {
  // Only o overwrites someone else's changes, and only x drops the user's own, each when asked.
  claim before storage.Document.save(_, _, overwrites) {
    if overwrites {
      old state.mode is :confirming_overwrite(_) and ui.is_pressed(:char('o')) returned true
    }
  }

  claim before storage.ChartFile.write(_, _, _, overwrites) {
    if overwrites {
      old state.mode is :confirming_chart and ui.is_pressed(:char('o')) returned true
    }
  }

  claim ui.quit never called or state.has_quit
  claim if state.has_quit and not old state.has_quit {
    storage.Document.save returned _
      or App.is_unsaved returned false
      or (old state.mode is :confirming_quit and ui.is_pressed(:char('x')) returned true)
  }

  // A notice stays until the next key.
  ui.intercept_keys(_ => {
    state.notice = none
    false
  })

  title_bar(state)
  chart.show(state)
  match state.mode {
    :browsing => browse(edit state)
    :moving(target) => choose_parent(edit state, target)
    :typing(purpose, typed) => prompt(edit state, purpose, typed)
    :checking(list) => check_features(edit state, list)
    :lifting(cursor) => choose_lift(edit state, cursor)
    :confirming_quit => confirm_quit(edit state)
    :confirming_overwrite(then_quits) => confirm_overwrite(edit state, then_quits)
    :confirming_chart => confirm_chart(edit state)
    :helping => page(edit state, "Keys", help_text)
    :reading => {
      contents = state.contents
      at = state.selected
      page(edit state, "Claim {at + 1}", () => details.full_report(contents.value, at))
    }
  }

  if state.has_quit { ui.quit() }
}

fn title_bar(state: App) {
  flag_count = flags.all_flags(state.contents.tree).sum()
  ui.row(gap: 2, padding: (1, 0), () => {
    ui.label("Patent Claim Tree", style: styles.accent)
    ui.label(state.document.path.display(), width: :fill)
    if state.is_unsaved() { ui.label("unsaved", style: styles.strong) }
    if flag_count > 0 { ui.label("! {flag_count} flagged", style: styles.warning) }
  })
}

// The last rows: what has just happened, and the keys that matter most now.
fn footer(state: App, keys: [(Str, Str)]) {
  ui.column(padding: (1, 0), () => {
    notice = state.notice else Notice { text: " " }
    ui.text(notice.text, style: if notice.is_problem { styles.problem } else { styles.strong })
    hints(keys)
  })
}

fn hints(keys: [(Str, Str)]) {
  runs = keys.flat_map(((key, action)) => {
    [Run { text: key, style: styles.accent }, Run { text: " {action}  " }]
  })

  ui.styled_text(runs, wraps: false)
}

fn detail_panels(state: App) {
  ui.row(height: lower_height, () => {
    details.claim_panel(state)
    details.examples_panel(state)
  })
}

fn browse(edit state: App) {
  detail_panels(state)
  footer(state, [
    ("?", "keys"),
    ("a", "add"),
    ("e", "edit"),
    ("i/m", "tag"),
    ("f", "example"),
    ("v", "move"),
    ("l", "lift"),
    ("s", "save"),
    ("q", "quit"),
  ])

  if rows_pressed(state.contents.tree.size()) is some(rows) { state.select(state.selected + rows) }
  if ui.is_pressed(:left) { state.select_example(state.selected_example - 1) }
  if ui.is_pressed(:right) { state.select_example(state.selected_example + 1) }
  if ui.is_pressed(:enter) { commands.run(edit state, :read) }
  for command in Command.all {
    if ui.is_pressed(:char(command.key)) { commands.run(edit state, command) }
  }
}

fn choose_parent(edit state: App, target: Size) {
  detail_panels(state)
  footer(state, [
    ("↑↓", "choose"),
    ("Enter", "move claim {state.selected + 1} under {target + 1}"),
    ("t", "make it independent"),
    ("Esc", "cancel"),
  ])

  count = state.contents.tree.size()
  if rows_pressed(count) is some(rows) { state.mode = :moving(app.nearest(target + rows, count)) }
  if ui.is_pressed(:enter) {
    edits.move(edit state, (edit tree, at) => tree.move_under(at, target))
  }

  if ui.is_pressed(:char('t')) {
    edits.move(edit state, (edit tree, at) => tree.move_under(at, none))
  }

  if ui.is_pressed(:escape) { state.mode = :browsing }
}

fn prompt(edit state: App, purpose: Purpose, take typed: Text) {
  (title, placeholder) = match purpose {
    :new_claim => ("New claim", "A kettle comprising a vessel and a heater.")
    :wording => ("Wording of claim {state.selected + 1}", "")
    :new_example(kind) => (kind.title, "Its name")
    :example_name => ("Name of the example", "")
    :features(list) =>
      (checklist_title(state, list), "Features, with semicolons between: lid; steam sensor")
  }

  var is_entered = false
  ui.panel(title, height: lower_height, padding: (1, 0), () => {
    is_entered = ui.text_input("prompt", edit typed, placeholder: placeholder, max_rows: 100)
  })

  footer(state, [("Enter", "accept"), ("Esc", "cancel")])

  state.mode = :typing(purpose, typed)
  if is_entered { edits.accept_text(edit state, purpose, typed) }
  if ui.is_pressed(:escape) { state.mode = :browsing }
}

fn check_features(edit state: App, list: Checklist) {
  names = list.known.names()
  checked = list.checked(state)
  picker(state, checklist_title(state, list), names.size, list.cursor, at => {
    "[{if checked.has(names[at]) { "x" } else { " " }}] {names[at]}"
  })

  footer(state, [
    ("↑↓", "choose"),
    ("Space", "check or uncheck"),
    ("n", "new features"),
    ("Enter", "done"),
  ])

  if rows_pressed(names.size) is some(rows) {
    state.mode =
      :checking(Checklist { ..list, cursor: app.nearest(list.cursor + rows, names.size) })
  }

  if ui.is_pressed(:char(' ')) { list.toggle(edit state) }
  if ui.is_pressed(:char('n')) { state.mode = :typing(:features(list), "") }
  if ui.is_pressed(:enter) or ui.is_pressed(:escape) { state.mode = :browsing }
}

fn checklist_title(state: App, list: Checklist) -> Text {
  match list.owner {
    :tags(role) => "Claim {state.selected + 1} {role.name}"
    :example => "{state.example().name} has"
  }
}

fn choose_lift(edit state: App, cursor: Size) {
  features = copy state.introduced()
  picker(state, "Lift from claim {state.selected + 1}", features.size, cursor, at => features[at])
  footer(state, [("↑↓", "choose"), ("Enter", "lift into the parent"), ("Esc", "cancel")])

  if rows_pressed(features.size) is some(rows) {
    state.mode = :lifting(app.nearest(cursor + rows, features.size))
  }

  if ui.is_pressed(:enter) { edits.lift(edit state, cursor) }
  if ui.is_pressed(:escape) { state.mode = :browsing }
}

// A list of features, beside the claim that it's being compared with.
fn picker(state: App, title: Str, count: Size, cursor: Size, text_of: fn(Size) -> Text) {
  ui.row(height: lower_height, () => {
    details.claim_panel(state)
    ui.panel(title, width: details.side_width, padding: (1, 0), border_style: styles.accent, () => {
      details.choices(count, cursor, text_of)
    })
  })
}

fn confirm_quit(edit state: App) {
  question(state, "Your changes aren't saved.", [
    ("s", "save and quit"),
    ("x", "quit without saving"),
  ])
  if ui.is_pressed(:char('s')) { state.save(then_quits: true) }
  if ui.is_pressed(:char('x')) { state.has_quit = true }
  if ui.is_pressed(:escape) { state.mode = :browsing }
}

fn confirm_overwrite(edit state: App, then_quits: Bool) {
  question(state, "Not saved: something else has changed the file.", [("o", "overwrite it")])
  if ui.is_pressed(:char('o')) { state.save(then_quits, overwrites: true) }
  if ui.is_pressed(:escape) { state.mode = :browsing }
}

fn confirm_chart(edit state: App) {
  question(state, "Chart not written: {storage.chart_path.display()} may have your remarks.", [
    ("o", "overwrite it"),
  ])
  if ui.is_pressed(:char('o')) { state.write_chart(overwrites: true) }
  if ui.is_pressed(:escape) { state.mode = :browsing }
}

fn question(state: App, text: Str, answers: [(Str, Str)]) {
  detail_panels(state)
  ui.column(padding: (1, 0), () => {
    ui.text(text, style: styles.warning)
    hints(answers + [("Esc", "go back")])
  })
}

// Covers the screen with a text to read.
fn page(edit state: App, title: Str, text: fn()) {
  ui.dialog("page", title, width: :fill, height: :fill, () => {
    ui.scroll("text", () => text())
    hints([("↑↓", "scroll"), ("Esc", "close")])
    if ui.is_pressed(:escape) or ui.is_pressed(:enter) or ui.is_pressed(:char('q')) {
      state.mode = :browsing
    }
  })
}

fn help_text() {
  ui.text("↑ and ↓ choose a claim. ← and → choose an example.")
  ui.row(gap: 2, () => {
    ui.column(width: :fill, () => help_section(:claims))
    ui.column(width: :fill, () => {
      help_section(:examples)
      help_section(:anywhere)
    })
  })
}

fn help_section(heading: commands.Heading) {
  ui.label("")
  ui.label(heading.title, style: styles.strong)
  for command in Command.all {
    if command.heading == heading { hints([("{command.key}", command.help)]) }
  }
}

// Returns how far the user has asked to go in a list of `count` rows.
fn rows_pressed(count: Size) -> Int? {
  if ui.is_pressed(:up) or ui.is_pressed(:char('k')) { return -1 }
  if ui.is_pressed(:down) or ui.is_pressed(:char('j')) { return 1 }
  if ui.is_pressed(:page_up) { return -page_size }
  if ui.is_pressed(:page_down) { return page_size }
  if ui.is_pressed(:home) { return -count }
  if ui.is_pressed(:end) { return count }
  none
}
