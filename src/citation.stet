// One reference to other claims, such as "claim 3" or "claim 1 or 2". Claims are named by position,
// which is one less than the number that a reader sees.
import ./renumbering { Renumbering }

// One item of a list of claims.
pub type Part = one(Size) | range(low: Size, high: Size)

// "Claim 1, 2 or 4" has the lead "Claim ", and the joints ", " and " or ".
pub type Form = numbers(lead: Text, joints: List<Text>)

// A reference with several `targets` names them as alternatives. `after` has the words from its end
// up to the next reference.
pub data Citation { targets: List<Size>, form: Form, after: Text } where targets.size > 0

pub fn Citation.single(target: Size, after: Str) -> Citation {
  Citation { targets: [target], form: :numbers("claim ", []), after }
}

pub fn Citation.text(self) -> Text {
  :numbers(lead, joints) = @form
  var text = "{lead}{@targets[0] + 1}"
  for i, joint in joints { text.add("{joint}{@targets[i + 1] + 1}") }
  text + @after
}

// "Claim 1 or 1" has just one alternative.
pub fn Citation.has_several(self) -> Bool { @targets.any(target => target != @targets[0]) }

// Whether two references are the same, but for following their claims to new positions.
pub spec fn is_renamed(before: Citation, after: Citation, renumbering: Renumbering) -> Bool {
  after.after == before.after
    and after.form == before.form
    and after.targets.size == before.targets.size
    and every t in 0..before.targets.size {
      after.targets[t] == renumbering.new_position(before.targets[t])
    }
}

pub fn Citation.renumbered(self, renumbering: Renumbering) -> Citation {
  claim is_renamed(self, result, renumbering)

  Citation { ..self, targets: @targets.map(target => renumbering.new_position(target)) }
}

// Names some claims in a message, as in "claims 1 to 3, 5 and 6".
pub fn names(positions: [Size]) -> Text {
  "{if ascending(positions).size == 1 { "claim" } else { "claims" }} {numbers(positions)}"
}

pub fn numbers(positions: [Size]) -> Text { written(parts_of(ascending(positions)), " and ") }

fn ascending(positions: [Size]) -> List<Size> {
  var ordered = positions.sorted()
  ordered.dedup()
  ordered
}

// Three or more in a row make a range.
fn parts_of(ordered: [Size]) -> List<Part> {
  var parts = List<Part>(), start: Size = 0
  for end in 1..=ordered.size {
    if end < ordered.size and ordered[end] == ordered[end - 1] + 1 { continue }
    if end - start >= 3 {
      parts.push(:range(ordered[start], ordered[end - 1]))
    } else {
      for position in ordered[start..end] { parts.push(:one(position)) }
    }

    start = end
  }

  parts
}

fn written(parts: [Part], last_joint: Str) -> Text {
  var text = ""
  for i, part in parts {
    if i > 0 {
      text.add(if i == parts.size - 1 { last_joint } else { ", " })
    }

    text.add(match part {
      :one(position) => "{position + 1}"
      :range(low, high) => "{low + 1} to {high + 1}"
    })
  }

  text
}

test "claims are named in order, with a range for three in a row" {
  expect names([2, 2]) == "claim 3" and names([3, 0, 2]) == "claims 1, 3 and 4"
  expect names([0, 1, 2]) == "claims 1 to 3" and names([5, 4, 2, 1, 0]) == "claims 1 to 3, 5 and 6"
}
