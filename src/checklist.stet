// Choosing the features of a claim or an example from all those that are in use.
import ./app { App }
import ./draft { Vocabulary }
import ./outline { Role }

// Whose features are being chosen: the selected claim's, or the selected example's.
pub type Owner = tags(Role) | example

// `known` isn't refreshed, so a feature that's unchecked by mistake stays in the list.
pub data Checklist { owner: Owner, known: Vocabulary, cursor: Size = 0 }

pub fn open(edit state: App, owner: Owner) {
  list = Checklist { owner, known: state.contents.vocabulary() }
  state.mode = if list.known.names().is_empty() {
    :typing(:features(list), "")
  } else {
    :checking(list)
  }
}

pub fn Checklist.checked(self, state: App) -> List<Text> {
  match @owner {
    :tags(role) => state.contents.tree.claims[state.selected].tags(role)
    :example => state.example().features.keys()
  }
}

pub fn Checklist.toggle(self, edit state: App) {
  feature = @known.names()[@cursor]
  checked = @checked(state)
  if checked.has(feature) {
    @commit(edit state, checked.filter(other => other != feature), "Removed {feature}.")
  } else {
    @commit(edit state, checked + [feature], "Added {feature}.")
  }
}

// Checks the features that were typed, and goes back to the list if there's anything in it.
pub fn Checklist.add_typed(self, edit state: App, typed: Str) {
  var list = self, checked = @checked(state)
  added = list.known.read_list(typed)
  for feature in added { checked.push_unique(feature) }
  @commit(edit state, checked, "Added {added.join("; ")}.")

  names = list.known.names()
  if names.find_last_where(name => added.has(name)) is some(at) { list.cursor = at }
  state.mode = if names.is_empty() { :browsing } else { :checking(list) }
}

fn Checklist.commit(self, edit state: App, features: List<Text>, summary: Str) {
  var edited = state.contents.value
  match @owner {
    :tags(role) => edited.tree.set_tags(state.selected, role, features)
    :example => edited.examples[state.selected_example].features = Set.of(features)
  }

  state.commit(edited, summary)
}
