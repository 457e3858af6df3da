// Rewriting a wording's references as its claims get new numbers.
import unicode
import ../citation { Scope }
import ../renumbering { Renumbering }
import ../wording { Piece, Wording }

// Rewrites a wording of the last of these claims, which are listed by their old numbers.
fn renumbered(text: Str, old_numbers: [Int], deleted: [Int] = []) -> Text? {
  before = Scope {
    own: old_numbers[old_numbers.size - 1] - 1,
    positions: (old_numbers + deleted).map(n => Size(n - 1)).sorted(),
  }

  after = Scope {
    own: old_numbers.size - 1,
    positions: List.filled_by(old_numbers.size, at => Size(at)),
  }

  renumbering = Renumbering.of(old_numbers.map(n => Size(n - 1)))
  Wording.parse(text, before).renumbered(renumbering, after)?.text()
}

test "single numbers are replaced in place, and a phrase stays while it's right" {
  expect renumbered("Any of Claims 3, 1 and 2.", [2, 3, 1, 4]) == "Any of Claims 2, 3 and 1."
  kept =
    each("Pot of any of claims 1-3.", "Pot of any foregoing claim.", "Pot of claims 1-2 and 3.")
  expect renumbered(kept, [2, 3, 1, 4]) == kept
}

test "a phrase that's no longer right is written afresh, whole" {
  lead = each("", "any of ", "either one of the ", "one or more of ", "any of the previous method ")
  text = "Pot of {lead}claims 1 through 3, with a lid."
  expect renumbered(text, [1, 3, 9]) == "Pot of claim 1 or 2, with a lid."
  expect renumbered(text, [7, 1, 2, 3, 9]) == "Pot of any one of claims 2 to 4, with a lid."
  expect renumbered(text, [3, 7, 1, 2, 9]) == "Pot of any one of claims 1, 3 or 4, with a lid."
  expect renumbered("Pot of any preceding claim.", [1, 2, 3, 9, 4, 5, 6])
    == "Pot of any one of claims 1 to 3, 5 or 6."
  expect renumbered("Pot of any preceding claim.", [9, 1, 2]) == "Pot of claim 2."
}

test "a reference isn't written afresh if it would be misread, or lose a claim's part" {
  rest =
    each("any preceding claim holds water", "any preceding claim and 2 cups", "claims 1 to 3(a)")
  expect renumbered("A kit where the pot of {rest}.", [1, 9, 2, 3, 4]) is none
  expect renumbered("Pot of claims 1 to 3 housed in a box.", [1, 9, 2, 3, 4])
    == "Pot of any one of claims 1, 3 or 4 housed in a box."
}

test "whatever numbers its claims get, a wording reads back the same" (
  pieces: List<Piece>,
  shift: u16,
) {
  var wording = Wording.parse(pieces.map(piece => piece.text).join("")) catch _ { return }
  for edit citation in wording.citations {
    if citation.form is :phrase(_, _) { continue }
    citation.targets = citation.targets.map(target => Size((target + shift) % 2000))
  }

  expect Wording.parse(wording.text()) == wording
}

// The twelve claims before the wording's own are shuffled by `keys`, with a new one among them.
test "however claims are reordered, a wording names the same ones once it's saved, or is refused" (
  pieces: List<Piece>,
  keys: [u8; 13],
) {
  positions = List.filled_by(14, at => Size(at))
  typed = "The pot of{each(" claims 1 to 12", " any preceding claim", " claim 12")}"
    + pieces.map(piece => piece.text).join("")
  before = Wording.parse(typed, Scope { own: 12, positions: positions[..13] }) catch _ { return }
  if before.first_cited_from(12) is not none { return }

  order = (positions[..12] + [13]).sorted_by(at => keys[min(at, 12)]) + [12]
  scope = Scope { own: 13, positions }
  after = before.renumbered(Renumbering.of(order), scope) else return
  reread = Wording.parse(after.text(), scope)
  expect reread.citations.map(one => Set.of(one.targets.map(at => order[at])))
    == before.citations.map(one => Set.of(one.targets))
}

// Each edit that a wording of claim 5 is put through, as `renumbered` takes it: a new claim in the
// middle, a swap, and a deletion of each claim.
const edits: List<(List<Int>, List<Int>)> = [
  ([1, 9, 2, 3, 4, 5], []),
  ([4, 2, 3, 1, 5], []),
  ([2, 3, 4, 5], [1]),
  ([1, 3, 4, 5], [2]),
  ([1, 2, 4, 5], [3]),
  ([1, 2, 3, 5], [4]),
]

test "a wording that speaks of all of some claims never comes to offer a choice of them" {
  lead = each("all", "Each", "every", "both")
    + each(" ", " of ", " one of ")
    + each("", "the ", "the preceding ", "said method ")
  list = each("claims 1 to 3", "claims 1, 2-4", "claims 1 and 2 through 4", "claims")
  typed = "A kit of {lead}{list}, in a box."
  (kept, deleted) = edits[each(0..edits.size)]
  saved = renumbered(typed, kept, deleted) catch _ { none }
  expect saved is none or saved == typed
}

test "all of a list of single claims keeps its words, or the edit is refused" {
  lead = each("every one of", "each one of the", "all of")
  list = if lead == "all of" { "claims 1, 2, 3 or 4" } else { "claims 1, 2, 3 and 4" }
  typed = "A kit of {lead} {list}, in a box."
  (kept, deleted) = edits[each(0..edits.size)]
  text = renumbered(typed, kept, deleted) else return
  expect unicode.split_where(text, c => c.is_digit())
    == unicode.split_where(typed, c => c.is_digit())
}
