// The outline of the claims, with a column beside it for each example.
import unicode
import extra/term_ui as ui
import extra/tui { Frame, Run, Style }
import ./app { App }
import ./flags
import ./outline { Outline }
import ./styles

// The items in `first..end` are the ones that fit.
pub data Window { first: Size, end: Size }

// Keeps the cursor near the middle, unless it's near an end of the list.
pub fn Window.around(cursor: Size, count: Size, room: Int) -> Window {
  claim if cursor < count and room > 0 { result.first <= cursor < result.end }

  size = max(min(room, count), 0)
  first = max(min(cursor - size / 2, count - size), 0)
  Window { first, end: first + size }
}

// What the panel's border and padding take.
const border_columns = 4
const border_rows = 2

// In a short window, the chart gives up its border, and then its heading, to show a claim.
pub fn show(state: App) {
  ui.with_size((width, height) => {
    has_border = height >= border_rows + 2
    inner_width = if has_border { width - border_columns } else { width }
    if height == 0 or not is_wide_enough(state, inner_width) {
      ui.overlay(:top_left, width: :fill, () => {
        ui.text("The window is too small.", style: styles.warning)
      })
    } else if has_border {
      ui.panel("Claims", height: :fill, padding: (1, 0), () => contents(state))
    } else {
      contents(state)
    }
  })
}

fn contents(state: App) {
  if state.contents.tree.size() == 0 { return ui.text("Press n to write the first claim.") }
  ui.canvas((edit frame) => draw(edit frame, state))
}

// How the chart's width is shared between the outline and the examples that are in view.
type Columns { outline_width: Int, cell_width: Int, examples: Window }

fn Columns.of(state: App, width: Int) -> Columns {
  labels = state.contents.labels()
  cell_width = (labels.map(label => label.size).max() else 0) + 2
  examples = Window.around(state.selected_example, labels.size, max(width / 2 / cell_width, 1))
  Columns {
    outline_width: width - (examples.end - examples.first) * cell_width,
    cell_width,
    examples,
  }
}

// Whether there's room for the chosen claim's number, beside the cells.
fn is_wide_enough(state: App, width: Int) -> Bool {
  if state.contents.tree.size() == 0 { return true }
  at = cursor(state)
  row = outline_row(state, at, Columns.of(state, width).outline_width)
  row.any(run => run.text.starts_with("{at + 1}."))
}

fn draw(edit frame: Frame, state: App) {
  labels = state.contents.labels()
  Columns { outline_width, cell_width, examples } = Columns.of(state, frame.columns)
  top = if frame.rows > 1 { 1 } else { 0 }
  rows = Window.around(cursor(state), state.contents.tree.size(), frame.rows - top)

  if top > 0 {
    frame.put(0, 0, unicode.truncate(heading(state, rows, examples), outline_width), styles.muted)
  }

  for at in rows.first..rows.end {
    frame.put_row(0, top + at - rows.first, outline_row(state, at, outline_width))
  }

  for index in examples.first..examples.end {
    left = outline_width + (index - examples.first) * cell_width + 2
    style = if index == state.selected_example { styles.selection } else { styles.strong }
    if top > 0 { frame.put(left, 0, labels[index], style) }
    for at in rows.first..rows.end {
      frame.put_row(left, top + at - rows.first, cell(state, at, index))
    }
  }
}

// Says which part of the chart is in view, or else what its marks mean.
fn heading(state: App, rows: Window, columns: Window) -> Text {
  parts = [
    (rows, state.contents.tree.size(), "claims"),
    (columns, state.contents.examples.size, "examples"),
  ].filter(((window, count, _)) => window.end - window.first < count)
  if parts.is_empty() { return "● covers a product  ▲ matches an earlier invention" }

  parts
    .map(((window, count, noun)) => "{noun} {window.first + 1}-{window.end} of {count}")
    .join(", ")
}

fn outline_row(state: App, at: Size, width: Int) -> List<Run> {
  tree = state.contents.tree
  flag = if flags.flagged(tree, at).is_empty() { "  " } else { "! " }
  lines = branch_lines(tree, at, max_levels: max(width / 8, 1))
  words = "{at + 1}. {tree.claims[at].wording.text()}"
  is_moving = state.mode is :moving(_) and state.selected <= at < tree.branch_end(state.selected)
  style = Style {
    color: if is_moving { :cyan } else { :usual },
    underline: is_moving,
    bold: tree.parent(at) is none,
    reverse: at == cursor(state),
  }

  [
    Run { text: flag, style: styles.warning },
    Run { text: lines, style: styles.muted },
    Run { text: unicode.fit(words, width - flag.size - lines.char_count()), style },
  ]
}

// Draws the lines that join a claim to its nearest ancestors.
fn branch_lines(tree: Outline, at: Size, max_levels: Int) -> Text {
  var pieces = List<Str>(), current = at
  while tree.parent(current) is some(parent) {
    if pieces.size == max_levels {
      pieces.push("…")
      break
    }

    pieces.push(branch_piece(current == at, tree.next_sibling(current) is not none))
    current = parent
  }

  pieces.reversed().join("")
}

table branch_piece(is_own_level: Bool, has_next_sibling: Bool) -> Str {
  true  | true  => "├ "
  true  | false => "└ "
  false | true  => "│ "
  false | false => "  "
}

fn cell(state: App, at: Size, index: Size) -> List<Run> {
  is_match = state.contents.matches(at, index)
  mark = styles.match_mark(state.contents.examples[index].kind, is_match)
  if not state.has_flipped(at, index) { return [mark] }

  [mark, Run { text: if is_match { "+" } else { "-" }, style: styles.warning }]
}

// During a move, the cursor is on the new parent.
fn cursor(state: App) -> Size {
  if state.mode is :moving(target) { target } else { state.selected }
}
