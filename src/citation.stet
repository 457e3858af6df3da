// One reference to other claims, such as "claim 3", "claim 1 or 2" or "any preceding claim". Claims
// are named by position, which is one less than the number that a reader sees.
import unicode
import ./renumbering { Renumbering }

// One item of a list of claims.
pub type Part = one(Size) | range(low: Size, high: Size) | preceding

// What ranges and "preceding" are read against: the position of the claim that has them, and those
// of all the claims, in ascending order.
pub data Scope { own: Size = 0, positions: [Size] = [] }

// Returns the claims that a list names, in ascending order. A range's ends are among them even if
// they don't exist, so that they're refused as any other missing claim is.
pub fn Scope.claims_in(self, parts: [Part]) -> List<Size> {
  var named = List<Size>()
  for part in parts {
    match part {
      :one(position) => named.push(position)
      :range(low, high) => {
        named.extend(@positions[@count_below(low)..@count_below(high)])
        named.extend([low, high])
      }
      :preceding => named.extend(@positions[..@count_below(@own)])
    }
  }

  ascending(named)
}

fn Scope.count_below(self, limit: Size) -> Size {
  @positions.partition_point(other => other < limit)
}

// Single numbers can be replaced where they stand: "Claim 1, 2 or 4" has the lead "Claim ", and the
// joints ", " and " or ". A phrase has a range or "preceding", and is kept or replaced whole.
pub type Form = numbers(lead: Text, joints: List<Text>) | phrase(words: Text, parts: List<Part>)

// A reference with several `targets` names them as alternatives. `after` has the words from its end
// up to the next reference.
pub data Citation { targets: List<Size>, form: Form, after: Text } where targets.size > 0

pub fn Citation.single(target: Size, after: Str) -> Citation {
  Citation { targets: [target], form: :numbers("claim ", []), after }
}

// Returns the reference itself, without what comes after it.
pub fn Citation.words(self) -> Text {
  match @form {
    :phrase(words, _) => words
    :numbers(lead, joints) => {
      var text = "{lead}{@targets[0] + 1}"
      for i, joint in joints { text.add("{joint}{@targets[i + 1] + 1}") }
      text
    }
  }
}

// "Claim 1 or 1" has just one alternative.
pub fn Citation.has_several(self) -> Bool { @targets.any(target => target != @targets[0]) }

// Whether a reference is a list of single numbers that loses none of its claims.
pub spec fn stays_in_place(before: Citation, renumbering: Renumbering) -> Bool {
  before.form is :numbers(_, _) and every target in before.targets { renumbering.keeps(target) }
}

// Whether two references name the same claims, apart from any that were deleted. A list of single
// numbers that loses none has nothing changed but those numbers.
pub spec fn is_renamed(before: Citation, after: Citation, renumbering: Renumbering) -> Bool {
  after.after == before.after
    and every target in before.targets {
      not renumbering.keeps(target) or after.targets.has(renumbering.new_position(target))
    }
    and every target in after.targets {
      target < renumbering.size() and before.targets.has(renumbering.old_positions[target])
    }
    and (not stays_in_place(before, renumbering)
      or (after.form == before.form
        and after.targets.size == before.targets.size
        and every t in 0..before.targets.size {
          after.targets[t] == renumbering.new_position(before.targets[t])
        }))
}

// Has a reference follow its claims into the new `scope`. Returns none if it would have to be
// written afresh, and would then lose the parts of claims that it names.
pub fn Citation.renumbered(self, renumbering: Renumbering, scope: Scope) -> Citation? {
  claim if result is some(changed) { is_renamed(self, changed, renumbering) }
  claim if stays_in_place(self, renumbering) { result is not none }

  // A phrase keeps its words while they name just the right claims.
  claim if @form is :phrase(_, parts)
      and scope.claims_in(parts) == ascending(renumbering.follow(@targets)) {
    result is some(changed) and changed.form == @form
  }

  targets = renumbering.follow(@targets)
  if @form is :numbers(_, _) and targets.size == @targets.size {
    return Citation { ..self, targets }
  }

  ordered = ascending(targets)
  if @form is :phrase(_, parts) and scope.claims_in(parts) == ordered {
    return Citation { ..self, targets: ordered }
  }

  if @names_parts() { return none }
  Citation { form: afresh(ordered), targets: ordered, after: @after }
}

// Whether it's like "claim 1(a) or 2" or "claim 1 or claim 2b".
fn Citation.names_parts(self) -> Bool {
  @words().lower_ascii().replace("claim(s)", "").contains("(")
    or (@after.chars.first() is some(c) and (c == '(' or unicode.is_letter(c)))
}

// Writes "claim 1", "claim 1 or 3", or for more, "any one of claims 1 to 3, 5 or 6".
fn afresh(ordered: [Size]) -> Form {
  lead = if ordered.size > 2 { "any one of claims " } else { "claim " }
  parts = parts_of(ordered)
  if parts.size < ordered.size { return :phrase(lead + written(parts, " or "), parts) }

  :numbers(lead, List.filled_by(parts.size - 1, i => "{joint_before(i + 1, parts.size, " or ")}"))
}

// Names some claims in a message, as in "claims 1 to 3, 5 and 6".
pub fn names(positions: [Size]) -> Text {
  "{if ascending(positions).size == 1 { "claim" } else { "claims" }} {numbers(positions)}"
}

pub fn numbers(positions: [Size]) -> Text { written(parts_of(ascending(positions)), " and ") }

fn ascending(positions: [Size]) -> List<Size> {
  claim every position: Size { result.has(position) == positions.has(position) }

  var ordered = positions.sorted()
  ordered.dedup()
  ordered
}

// Three or more in a row make a range.
fn parts_of(ordered: [Size]) -> List<Part> {
  var parts = List<Part>(), start: Size = 0
  for end in 1..=ordered.size {
    if end < ordered.size and ordered[end] == ordered[end - 1] + 1 { continue }
    if end - start >= 3 {
      parts.push(:range(ordered[start], ordered[end - 1]))
    } else {
      for position in ordered[start..end] { parts.push(:one(position)) }
    }

    start = end
  }

  parts
}

fn written(parts: [Part], last_joint: Str) -> Text {
  var text = ""
  for i, part in parts {
    text.add(joint_before(i, parts.size, last_joint))
    text.add(match part {
      :one(position) => "{position + 1}"
      :range(low, high) => "{low + 1} to {high + 1}"
      :preceding => panic("only a user writes that")
    })
  }

  text
}

fn joint_before(index: Size, count: Size, last_joint: Str) -> Str {
  if index == 0 { "" } else if index == count - 1 { last_joint } else { ", " }
}

test "claims are named in order, with a range for three in a row" {
  expect names([2, 2]) == "claim 3" and names([3, 0, 2]) == "claims 1, 3 and 4"
  expect names([0, 1, 2]) == "claims 1 to 3" and names([5, 4, 2, 1, 0]) == "claims 1 to 3, 5 and 6"
}
