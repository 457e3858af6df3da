// The commands that a single key gives while the user is looking at the chart.
import ./app { App }
import ./checklist
import ./edits
import ./reparenting

// What has to be selected for a command to make sense.
pub type Subject = claims | examples | anywhere

pub table Command | key: Char | subject: Subject | help: Str {
  read            | 'r'       | :claims          | "read it in full (or Enter)"
  add_child       | 'a'       | :claims          | "add a dependent claim under it"
  reword          | 'e'       | :claims          | "edit its wording"
  tag_introduced  | 'i'       | :claims          | "tag the features it introduces"
  tag_mentioned   | 'm'       | :claims          | "tag the features it mentions"
  lift            | 'l'       | :claims          | "lift a feature into its parent"
  remove          | 'd'       | :claims          | "delete it and its dependents"
  move            | 'v'       | :claims          | "move it under any other claim"
  indent          | '>'       | :claims          | "move it under its sibling above"
  outdent         | '<'       | :claims          | "move it out beside its parent"
  move_up         | 'K'       | :claims          | "swap it with its sibling above"
  move_down       | 'J'       | :claims          | "swap it with its sibling below"
  list_features   | 'f'       | :examples        | "list its features"
  rename_example  | 'E'       | :examples        | "edit its name"
  remove_example  | 'D'       | :examples        | "delete it"
  add_independent | 'n'       | :anywhere        | "add an independent claim"
  add_product     | 'p'       | :anywhere        | "add a product"
  add_earlier     | 'P'       | :anywhere        | "add an earlier invention"
  undo            | 'u'       | :anywhere        | "undo"
  redo            | 'U'       | :anywhere        | "redo"
  next_flag       | '!'       | :anywhere        | "go to the next flag"
  write_chart     | 'c'       | :anywhere        | "write the chart as a spreadsheet"
  keys            | '?'       | :anywhere        | "show these keys"
  save            | 's'       | :anywhere        | "save"
  quit            | 'q'       | :anywhere        | "quit"
}

pub fn run(edit state: App, command: Command) {
  needs_both = command is :write_chart
  if (needs_both or command.subject is :claims) and state.contents.tree.size() == 0 {
    return state.refuse("There are no claims yet. Press n to add one.")
  }

  if (needs_both or command.subject is :examples) and state.contents.examples.is_empty() {
    return state.refuse("There are no examples yet. Press p or P to add one.")
  }

  match command {
    :read => state.mode = :reading
    :add_child => state.mode =
      :typing(:new_claim, reparenting.child_opening(state.wording(), state.selected) + " ")
    :reword => state.mode = :typing(:wording, state.wording().text())
    :tag_introduced => checklist.open(edit state, :tags(:introduces))
    :tag_mentioned => checklist.open(edit state, :tags(:mentions))
    :lift => edits.begin_lift(edit state)
    :remove => edits.remove_claim(edit state)
    :move => edits.begin_move(edit state)
    :indent => edits.move(edit state, (edit tree, at) => tree.indent(at))
    :outdent => edits.move(edit state, (edit tree, at) => tree.outdent(at))
    :move_up => edits.move(edit state, (edit tree, at) => tree.move_up(at))
    :move_down => edits.move(edit state, (edit tree, at) => tree.move_down(at))
    :list_features => checklist.open(edit state, :example)
    :rename_example => state.mode = :typing(:example_name, state.example().name)
    :remove_example => edits.remove_example(edit state)
    :add_independent => state.mode = :typing(:new_claim, "")
    :add_product => state.mode = :typing(:new_example(:product), "")
    :add_earlier => state.mode = :typing(:new_example(:earlier), "")
    :undo => state.undo()
    :redo => state.redo()
    :next_flag => state.select_next_flag()
    :write_chart => state.write_chart()
    :keys => state.mode = :helping
    :save => state.save()
    :quit => state.quit()
  }
}
