// The words of one claim, with its references to other claims picked out so that they can be
// renumbered. Claims are named by position, which is one less than the number that a reader sees.
import ./citation { Citation, Part, Scope, is_renamed, stays_in_place }
import ./cleaning
import ./references { Item, Reference }
import ./references/words { Span }
import ./renumbering { Renumbering }
import ./wording_error { WordingError }

// "The kettle of claim 3, with a lid" has the opening "The kettle of " and one citation.
pub data Wording { opening: Text, citations: List<Citation> = [] }

pub fn Wording.parse(typed: Str, scope: Scope = Scope {}) -> Wording {
  text = cleaning.visible(typed)
  if text.is_empty() { fail WordingError.blank }
  check_one_claim(text)

  found = references.find(text.lower_ascii())
  var citations = List<Citation>()
  for i, reference in found {
    end = found.get(i + 1)?.start else text.size
    citations.push(read_citation(text, reference, text[reference.end..end], scope))
  }

  Wording { opening: text[..(found.first()?.start else text.size)], citations }
}

fn read_citation(text: Str, reference: Reference, after: Str, scope: Scope) -> Citation {
  numbers = reference.items.filter_map(item => if item is :number(span) { span } else { none })
  if numbers.size < reference.items.size {
    parts = reference.items.map(item => read_part(text, item, scope))
    form = citation.Form.phrase(text[reference.start..reference.end], parts)
    return Citation { targets: scope.claims_in(parts), form, after }
  }

  lead = text[reference.start..numbers[0].start]
  joints = List.filled_by(numbers.size - 1, i => "{text[numbers[i].end..numbers[i + 1].start]}")
  targets = numbers.map(number => target_at(text, number))
  Citation { targets, form: :numbers(lead, joints), after }
}

fn read_part(text: Str, item: Item, scope: Scope) -> Part {
  match item {
    :number(span) => :one(target_at(text, span))
    :range(from, to) => {
      (low, high) = (target_at(text, from), target_at(text, to))
      if low >= high { fail WordingError.backward_range }
      :range(low, high)
    }
    :preceding => {
      if not (scope.positions.first() is some(lowest) and lowest < scope.own) {
        fail WordingError.nothing_precedes
      }

      :preceding
    }
  }
}

fn target_at(text: Str, number: Span) -> Size {
  written = text[number.start..number.end]
  position_of(written) else fail WordingError.bad_number(written)
}

// Refuses a tidy text such as "A pan. 2. A lid.", in which a number stands as a sentence by itself.
pub fn check_one_claim(text: Str) {
  parts = text.split_text(". ")
  for i in 1..parts.size - 1 {
    if not parts[i].is_empty() and parts[i].bytes.all(byte => byte.is_digit()) {
      fail WordingError.two_claims(parts[i])
    }
  }
}

// Returns the position that a claim's number stands for.
pub fn position_of(number: Str) -> Size? {
  value = try number.parse_digits(10)
  if value == 0 { none } else { Size.of(value - 1) }
}

pub fn Wording.text(self) -> Text {
  var text = @opening
  for citation in @citations { text.add(citation.words() + citation.after) }
  text
}

// Whether two wordings are the same, but for each reference following its claim to a new position.
pub spec fn is_rewritten(before: Wording, after: Wording, renumbering: Renumbering) -> Bool {
  after.opening == before.opening
    and after.citations.size == before.citations.size
    and every c in 0..before.citations.size {
      is_renamed(before.citations[c], after.citations[c], renumbering)
    }
}

// Returns none if a reference has to be written afresh, and would then be read as something else,
// as "any preceding claim holds" would once it's "claim 1 or 3 holds". That's always so if it means
// all of its claims, since it would be written as a choice of them.
pub fn Wording.renumbered(self, renumbering: Renumbering, scope: Scope) -> Wording? {
  claim if result is some(changed) { is_rewritten(self, changed, renumbering) }
  claim if every citation in @citations { stays_in_place(citation, renumbering) } {
    result is not none
  }

  var citations = List<Citation>(), is_afresh = false
  for done, citation in @citations {
    invariant if every other in @citations { stays_in_place(other, renumbering) } { not is_afresh }

    changed = try citation.renumbered(renumbering, scope)
    if changed.form != citation.form {
      before = if done == 0 { @opening } else { @citations[done - 1].after }
      if references.means_all(before, citation.words()) { return none }
      is_afresh = true
    }

    citations.push(changed)
  }

  words = Wording { opening: @opening, citations }
  if is_afresh { words.checked(scope) } else { words }
}

// A claim depends on each of the claims that its first reference names.
pub fn Wording.alternatives(self) -> [Size] {
  if @citations.is_empty() { [] } else { @citations[0].targets }
}

pub fn Wording.has_several_alternatives(self) -> Bool {
  @citations.first() is some(first) and first.has_several()
}

// Returns the claims that all of its references name.
pub fn Wording.cited(self) -> List<Size> { @citations.flat_map(citation => citation.targets) }

// Returns the first claim that it cites at or after the position `start`.
pub fn Wording.first_cited_from(self, start: Size) -> Size? {
  claim (result is none) == every citation in @citations {
    every target in citation.targets { target < start }
  }

  for citation in @citations {
    if citation.targets.first_where(target => target >= start) is some(target) { return target }
  }

  none
}

// Whether it cites the claim at `target`, and doesn't depend on it.
pub fn Wording.also_cites(self, target: Size) -> Bool {
  claim result == (any c in 1..@citations.size {
    @citations[c].targets.has(target) and not @citations[0].targets.has(target)
  })

  not @alternatives().has(target) and @citations.any(citation => citation.targets.has(target))
}

// Returns the wording, unless its text would be read as something else.
pub fn Wording.checked(self, scope: Scope = Scope {}) -> Wording? {
  claim if Wording.parse(@text(), scope) returns reread and reread == self {
    result == self
  } else {
    result is none
  }

  reread = Wording.parse(@text(), scope) catch _ { return none }
  if reread == self { self } else { none }
}
