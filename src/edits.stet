// The changes that the user can make to the draft. One that's refused says why, and leaves the mode
// as it was, so that the user can try again.
import ./app { App, Purpose }
import ./citation
import ./cleaning
import ./draft { Example, Kind }
import ./outline { Outline, Refusal }
import ./renumbering { Renumbering }

// Applies one of the outline's moves to the selected claim.
pub fn move(edit state: App, how: fn(edit Outline, Size) -> Renumbering fails Refusal) {
  from = state.selected
  var edited = state.contents.value
  renumbering = how(edit edited.tree, from) catch e { return refuse_move(edit state, e) }

  state.commit(edited, whereabouts(edited.tree, from, renumbering.new_position(from)), renumbering)
  state.mode = :browsing
}

pub fn begin_move(edit state: App) {
  state.contents.tree.check_movable(state.selected) catch e { return refuse_move(edit state, e) }
  state.mode = :moving(state.selected)
}

fn refuse_move(edit state: App, reason: Refusal) {
  state.refuse("Can't move claim {state.selected + 1}: {reason}.")
}

fn whereabouts(tree: Outline, from: Size, to: Size) -> Text {
  place = place_of(tree, to)
  if from == to {
    "Claim {to + 1} is {place}."
  } else {
    "Claim {from + 1} is now {to + 1}, {place}."
  }
}

fn place_of(tree: Outline, at: Size) -> Text {
  if tree.parent(at) is some(parent) { return "under claim {parent + 1}" }
  if tree.claims[at].wording.citations.is_empty() { "independent" } else { "at the top level" }
}

pub fn accept_text(edit state: App, purpose: Purpose, typed: Str) {
  {
    match purpose {
      :new_claim => add_claim(edit state, typed)
      :wording => reword(edit state, typed)
      :new_example(kind) => add_example(edit state, kind, example_name(typed))
      :example_name => rename_example(edit state, example_name(typed))
      :features(list) => return list.add_typed(edit state, typed)
    }
  } catch e {
    return state.refuse("Can't accept that: {e}.")
  }

  state.mode = :browsing
}

fn add_claim(edit state: App, typed: Str) {
  var edited = state.contents.value
  at = edited.tree.add(edited.tree.parse(typed, edited.tree.size()))
  state.commit(edited, "Added claim {at + 1}. Press i and m to tag its features.")
  state.select(at)
}

fn reword(edit state: App, typed: Str) {
  from = state.selected
  var edited = state.contents.value
  renumbering = edited.tree.reword(from, edited.tree.parse(typed, from))
  to = renumbering.new_position(from)
  old_parent = state.contents.tree.parent(from).map(parent => renumbering.new_position(parent))
  summary = if edited.tree.parent(to) == old_parent {
    "Reworded claim {from + 1}."
  } else {
    whereabouts(edited.tree, from, to)
  }

  state.commit(edited, summary, renumbering)
}

pub fn remove_claim(edit state: App) {
  at = state.selected
  end = state.contents.tree.branch_end(at)
  var edited = state.contents.value
  renumbering = edited.tree.remove(at) catch e {
    return state.refuse("Can't delete claim {at + 1}: {e}.")
  }

  removed = if end == at + 1 { "claim {end}" } else { "claims {at + 1} to {end}" }
  state.commit(
    edited,
    "Deleted {removed}.{lost_alternatives(state.contents.tree, renumbering)} Press u to undo.",
  )
}

// Names the claims that a deletion took an alternative from, by their old and new numbers.
fn lost_alternatives(before: Outline, renumbering: Renumbering) -> Text {
  changed = renumbering.old_positions.filter(at => {
    before.claims[at].wording.alternatives().any(alternative => not renumbering.keeps(alternative))
  })

  if changed.is_empty() { return "" }
  " That changed {citation.names(changed)}, now {citation.numbers(renumbering.follow(changed))}."
}

pub fn begin_lift(edit state: App) {
  if state.contents.tree.parent(state.selected) is none {
    place = place_of(state.contents.tree, state.selected)
    state.refuse("Claim {state.selected + 1} is {place}, so it has no parent to lift into.")
  } else if state.introduced().is_empty() {
    state.refuse("Claim {state.selected + 1} doesn't introduce any feature.")
  } else {
    state.mode = :lifting(0)
  }
}

// Lifts the feature that's at `index` of those that the selected claim introduces.
pub fn lift(edit state: App, index: Size) {
  var edited = state.contents.value
  feature = edited.tree.claims[state.selected].introduces[index]
  edited.tree.lift(state.selected, feature) catch e { return state.refuse("Can't lift it: {e}.") }
  state.commit(edited, "Lifted {feature}. Check both wordings.")
  state.mode = :browsing
}

type BlankName {}

BlankName is Shown {
  fn text(self) -> Text { "an example needs a name" }
}

fn example_name(typed: Str) -> Text {
  name = cleaning.tidy(typed)
  if name.is_empty() { fail BlankName {} }
  name
}

fn add_example(edit state: App, kind: Kind, name: Str) {
  var edited = state.contents.value
  edited.examples.push(Example { kind, name })
  state.commit(edited, "Added {name}. Press f to list its features.")
  state.select_example(state.contents.examples.size - 1)
}

fn rename_example(edit state: App, name: Str) {
  var edited = state.contents.value
  edited.examples[state.selected_example].name = name
  state.commit(edited, "Renamed it.")
}

pub fn remove_example(edit state: App) {
  var edited = state.contents.value
  removed = edited.examples.remove(state.selected_example)
  state.commit(edited, "Deleted {removed.name}. Press u to undo.")
}
