// Tries every rewording of every short list in which no claim has a second reference. These tests
// say what a user can count on, whatever the rules are for where a claim goes.
import ../citation { Scope }
import ../claim_file
import ../outline { Outline }
import ../wording { Wording }

// Returns a wording for each set of lower-numbered claims that the one at `at` could depend on.
fn wordings_for(at: Size) -> List<Text> {
  var choices: List<List<Text>> = [[]]
  for number in 1..=at {
    choices.append(choices.map(numbers => numbers + ["{number}"]))
  }

  choices.map(numbers => {
    if numbers.is_empty() { return "A pot." }
    if numbers.size == at { return "Lid of any preceding claim." }
    "Lid of claim {numbers.join(" or ")}."
  })
}

// Returns none if a file with these claims would be renumbered.
fn opened(texts: [Text]) -> Outline? {
  loaded = claim_file.read(List.filled_by(texts.size, at => "{at + 1}. {texts[at]}\n").join(""))
  if loaded.was_renumbered { none } else { loaded.contents.tree }
}

// Returns each list of this many claims that opens with no renumbering.
fn lists_of(count: Size) -> Map<List<Text>, Outline> {
  if count == 0 { return Map.of_pairs([(List<Text>(), Outline.new())]) }

  var lists = Map<List<Text>, Outline>()
  for shorter, _ in lists_of(count - 1) {
    for last in wordings_for(count - 1) {
      if opened(shorter + [last]) is some(tree) { lists[shorter + [last]] = tree }
    }
  }

  lists
}

test "a rewording that cites only lower-numbered claims is accepted" {
  set_time_limit(120s)
  count = each(1..=6)
  lists = lists_of(count)
  for at in 0..count {
    for typed in wordings_for(at) {
      words = Wording.parse(typed, Scope { own: at, positions: outline.positions(count) })
      for texts, tree in lists {
        var edited = copy tree
        renumbering = edited.reword(at, words) catch e {
          panic("in {texts}, claim {at + 1} can't be {typed}, as {e}")
        }

        expect Set.of(edited.claims[renumbering.new_position(at)].wording.alternatives())
          == Set.of(renumbering.follow(words.alternatives()))
      }
    }
  }
}

test "a rewording changes nothing else if the list would open with no renumbering" {
  set_time_limit(120s)
  count = each(1..=6)
  lists = lists_of(count)
  for at in 0..count {
    for typed in wordings_for(at) {
      words = Wording.parse(typed, Scope { own: at, positions: outline.positions(count) })
      for texts, tree in lists {
        expected = lists.get(texts[..at] + [typed] + texts[at + 1..]) else continue
        var edited = copy tree
        expect edited.reword(at, words).old_positions == outline.positions(count)
        expect edited == expected
      }
    }
  }
}
