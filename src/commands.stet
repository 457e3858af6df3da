// The commands that a single key gives while the user is looking at the chart.
import ./app { App }
import ./checklist
import ./edits
import ./reparenting

// What there has to be for a command to make sense.
pub type Needs = nothing | claims | examples | both

// Where the help lists a command.
pub table Heading | title: Str {
  claims          | "The selected claim"
  examples        | "The selected example"
  anywhere        | "Anywhere"
}

pub table Command | key: Char | needs: Needs | heading: Heading | help: Str {
  read            | 'r'       | :claims      | :claims          | "read it in full (or Enter)"
  add_child       | 'a'       | :claims      | :claims          | "add a dependent claim under it"
  reword          | 'e'       | :claims      | :claims          | "edit its wording"
  tag_introduced  | 'i'       | :claims      | :claims          | "tag the features it introduces"
  tag_mentioned   | 'm'       | :claims      | :claims          | "tag the features it mentions"
  lift            | 'l'       | :claims      | :claims          | "lift a feature into its parent"
  remove          | 'd'       | :claims      | :claims          | "delete it and its dependents"
  move            | 'v'       | :claims      | :claims          | "move it under any other claim"
  indent          | '>'       | :claims      | :claims          | "move it under its sibling above"
  outdent         | '<'       | :claims      | :claims          | "move it out beside its parent"
  move_up         | 'K'       | :claims      | :claims          | "swap it with its sibling above"
  move_down       | 'J'       | :claims      | :claims          | "swap it with its sibling below"
  list_features   | 'f'       | :examples    | :examples        | "list its features"
  rename_example  | 'E'       | :examples    | :examples        | "edit its name"
  remove_example  | 'D'       | :examples    | :examples        | "delete it"
  add_independent | 'n'       | :nothing     | :anywhere        | "add an independent claim"
  add_product     | 'p'       | :nothing     | :anywhere        | "add a product"
  add_earlier     | 'P'       | :nothing     | :anywhere        | "add an earlier invention"
  undo            | 'u'       | :nothing     | :anywhere        | "undo"
  redo            | 'U'       | :nothing     | :anywhere        | "redo"
  next_flag       | '!'       | :nothing     | :anywhere        | "go to the next flag"
  write_chart     | 'c'       | :both        | :anywhere        | "write the chart as a spreadsheet"
  keys            | '?'       | :nothing     | :anywhere        | "show these keys"
  save            | 's'       | :nothing     | :anywhere        | "save"
  quit            | 'q'       | :nothing     | :anywhere        | "quit"
}

pub fn run(edit state: App, command: Command) {
  if command.needs is :claims | :both and state.contents.tree.size() == 0 {
    return state.refuse("There are no claims yet. Press n to add one.")
  }

  if command.needs is :examples | :both and state.contents.examples.is_empty() {
    return state.refuse("There are no examples yet. Press p or P to add one.")
  }

  match command {
    :read => state.mode = :reading
    :add_child => state.mode =
      :typing(:new_claim, reparenting.child_opening(state.wording(), state.selected) + " ")
    :reword => state.mode = :typing(:wording, state.wording().text())
    :tag_introduced => checklist.open(edit state, :tags(:introduces))
    :tag_mentioned => checklist.open(edit state, :tags(:mentions))
    :lift => edits.begin_lift(edit state)
    :remove => edits.remove_claim(edit state)
    :move => edits.begin_move(edit state)
    :indent => edits.move(edit state, (edit tree, at) => tree.indent(at))
    :outdent => edits.move(edit state, (edit tree, at) => tree.outdent(at))
    :move_up => edits.move(edit state, (edit tree, at) => tree.move_up(at))
    :move_down => edits.move(edit state, (edit tree, at) => tree.move_down(at))
    :list_features => checklist.open(edit state, :example)
    :rename_example => state.mode = :typing(:example_name, state.example().name)
    :remove_example => edits.remove_example(edit state)
    :add_independent => state.mode = :typing(:new_claim, "")
    :add_product => state.mode = :typing(:new_example(:product), "")
    :add_earlier => state.mode = :typing(:new_example(:earlier), "")
    :undo => state.undo()
    :redo => state.redo()
    :next_flag => state.select_next_flag()
    :write_chart => state.write_chart()
    :keys => state.mode = :helping
    :save => state.save()
    :quit => state.quit()
  }
}
