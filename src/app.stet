// The state of the interface, and what the user can do to it. It knows nothing about the screen.
import ./claim_file { Loaded }
import ./coverage
import ./draft { Draft }

pub data Notice { text: Text, is_problem: Bool = false }

// What the keys are doing at the moment.
pub type Mode = browsing | helping | reading

pub data App {
  path: Path,
  contents: Frozen<Draft>,
  // The chart's cursor. Each is 0 if there's nothing to select.
  selected: Size = 0,
  selected_example: Size = 0,
  mode: Mode = :browsing,
  notice: Notice? = none,
  has_quit: Bool = false,
}

pub fn App.new(path: Path, take loaded: Loaded) -> App {
  var app = App { path, contents: Frozen.of(loaded.contents) }
  if loaded.was_renumbered {
    app.say("The claims were renumbered, to keep each branch together.")
  }

  app
}

pub fn App.say(edit self, text: Str) { @notice = Notice { text } }

pub fn App.refuse(edit self, text: Str) { @notice = Notice { text, is_problem: true } }

// Selects the next claim that's flagged, going on from the top after the last.
pub fn App.select_next_flag(edit self) {
  count = @contents.tree.size()
  for step in 1..=count {
    at = (@selected + step) % count
    if not coverage.flagged(@contents.tree, at).is_empty() { return @select(at) }
  }

  @say("Nothing is flagged.")
}

pub fn App.select(edit self, at: Int) { @selected = nearest(at, @contents.tree.size()) }

pub fn App.select_example(edit self, at: Int) {
  @selected_example = nearest(at, @contents.examples.size)
}

// A cursor stops at the ends of its list.
pub fn nearest(at: Int, count: Size) -> Size { max(min(at, count - 1), 0) }
