// Explains the selected row of the chart: the claim's features, and what each example lacks.
import unicode
import extra/term_ui as ui
import extra/tui { Run }
import ./app { App }
import ./chart { Window }
import ./citation
import ./coverage
import ./draft { Draft }
import ./flags
import ./outline { Outline }
import ./styles

pub const side_width: ui.Length = :percent(42)

pub fn claim_panel(state: App) {
  tree = state.contents.tree
  if tree.size() == 0 {
    return ui.panel("Claim", width: :fill, () => {})
  }

  ui.panel("Claim {state.selected + 1}", width: :fill, padding: (1, 0), () => {
    flag_line(tree, state.selected)
    features(tree, state.selected)
    ui.text(tree.claims[state.selected].wording.text(), style: styles.muted)
  })
}

pub fn examples_panel(state: App) {
  contents = state.contents.value
  ui.panel("Examples", width: side_width, padding: (1, 0), () => {
    if contents.examples.is_empty() {
      return ui.text("Press p to add a product, or P for an earlier invention.")
    }

    labels = contents.labels()
    choices(
      labels.size,
      state.selected_example,
      index => "{labels[index]} {contents.examples[index].name}",
    )
    if contents.tree.size() > 0 {
      ui.column(height: :at_most(3), () => {
        needed = coverage.sources(contents.tree, state.selected)
        ui.styled_text(verdict(contents, state.selected, needed, state.selected_example))
      })
    }
  })
}

// Draws a list with a cursor. Unlike `ui.list` it takes no keys, which belong to the current mode.
pub fn choices(count: Size, cursor: Size, text_of: fn(Size) -> Text) {
  ui.canvas((edit frame) => {
    rows = Window.around(cursor, count, frame.rows)
    for index in rows.first..rows.end {
      has_more = (index == rows.first and index > 0) or (index == rows.end - 1 and rows.end < count)
      text = unicode.fit(text_of(index), frame.columns - 1) + (if has_more { "⋮" } else { " " })
      frame.put(
        0,
        index - rows.first,
        text,
        if index == cursor { styles.selection } else { styles.plain },
      )
    }
  })
}

// Shows all that there is to say about a claim, for when the panels are too small.
pub fn full_report(contents: Draft, at: Size) {
  ui.text(contents.tree.claims[at].wording.text())
  ui.label("")
  flag_line(contents.tree, at)
  features(contents.tree, at)
  needed = coverage.sources(contents.tree, at)
  for index, label in contents.labels() {
    ui.label("")
    ui.text("{label} {contents.examples[index].name}", style: styles.strong)
    ui.styled_text(verdict(contents, at, needed, index))
  }
}

fn flag_line(tree: Outline, at: Size) {
  flagged = flags.flagged(tree, at)
  if flagged.is_empty() { return }
  explained = flagged.map(feature => feature + flag_cause(tree, at, feature))
  ui.text("! Not introduced: {explained.join("; ")}", style: styles.warning)
}

fn flag_cause(tree: Outline, at: Size, feature: Str) -> Text {
  if not tree.claims[at].wording.has_several_alternatives() { return "" }
  " (because of {citation.names(flags.flag_causes(tree, at, feature))})"
}

fn features(tree: Outline, at: Size) {
  item = tree.claims[at]
  sources = coverage.sources(tree, at)
  if sources.is_empty() {
    is_bare = coverage.matches(tree, at, Set())
    ui.text(
      if is_bare {
        "No features are tagged, so it matches everything."
      } else {
        "No feature is on every route."
      }
    )
  }

  field("Introduces", item.introduces)
  field("Mentions", item.mentions)
  field("Inherits", sources.filter_map((feature, claims) => {
    if claims == [at] {
      none
    } else {
      "{feature} ({claims.map(source => "{source + 1}").join(" or ")})"
    }
  }))

  if item.wording.citations.size > 1 {
    others = item.wording.citations[1..].map(other => citation.names(other.targets))
    field("Also cites, but doesn't inherit from", others)
  }
}

fn field(name: Str, values: [Text]) {
  if values.is_empty() { return }
  ui.styled_text([Run { text: "{name}: ", style: styles.strong }, Run { text: values.join("; ") }])
}

fn verdict(contents: Draft, at: Size, needed: Map<Text, List<Size>>, index: Size) -> List<Run> {
  example = contents.examples[index]
  is_match = contents.matches(at, index)
  text = match (is_match, example.kind) {
    (true, :product) => "Claim {at + 1} covers it." + way_in(contents.tree, at, example.features)
    (true, :earlier) =>
      "It anticipates claim {at + 1}." + way_in(contents.tree, at, example.features)
    (false, _) => obstacle(coverage.lacking(needed, example.features))
  }

  [styles.match_mark(example.kind, is_match), Run { text: " {text}" }]
}

fn way_in(tree: Outline, at: Size, has: Set<Text>) -> Text {
  if not tree.claims[at].wording.has_several_alternatives() { return "" }
  " It matches through {citation.names(coverage.matched_through(tree, at, has))}."
}

fn obstacle(lacking: [Text]) -> Text {
  if lacking.is_empty() { "No match: no route fits." } else { "It lacks: {lacking.join("; ")}" }
}
