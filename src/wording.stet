// The words of one claim, with its references to other claims picked out so that they can be
// renumbered. Claims are named by position, which is one less than the number that a reader sees.
import unicode
import ./citation { Citation, Part, Scope, is_renamed, stays_in_place }
import ./cleaning
import ./marks
import ./references { Item, Reference }
import ./references/words { Span }
import ./renumbering { Renumbering }
import ./wording_error { WordingError }

// "The kettle of claim 3, with a lid" has the opening "The kettle of " and one citation.
pub data Wording { opening: Text, citations: List<Citation> = [] }

// These end the subject of an independent claim, as in "A kettle comprising a lid".
const transitions = [", ", ":", " comprising", " consisting", " including", " having", " wherein"]

// These join a subject to its parent, as in "The kettle of claim 1".
const parent_links = [
  " of",
  " according to",
  " in accordance with",
  " as in",
  " as per",
  " as claimed in",
  " as recited in",
  " as defined in",
  " as described in",
  " as set forth in",
]

pub fn Wording.parse(typed: Str, scope: Scope = Scope {}) -> Wording {
  text = cleaning.visible(typed)
  if text.is_empty() { fail WordingError.blank }
  check_one_claim(text)

  found = references.find(text.lower_ascii())
  var citations = List<Citation>()
  for i, reference in found {
    end = found.get(i + 1)?.start else text.size
    citations.push(read_citation(text, reference, text[reference.end..end], scope))
  }

  Wording { opening: text[..(found.first()?.start else text.size)], citations }
}

fn read_citation(text: Str, reference: Reference, after: Str, scope: Scope) -> Citation {
  numbers = reference.items.filter_map(item => if item is :number(span) { span } else { none })
  if numbers.size < reference.items.size {
    parts = reference.items.map(item => read_part(text, item, scope))
    form = citation.Form.phrase(text[reference.start..reference.end], parts)
    return Citation { targets: scope.claims_in(parts), form, after }
  }

  lead = text[reference.start..numbers[0].start]
  joints = List.filled_by(numbers.size - 1, i => "{text[numbers[i].end..numbers[i + 1].start]}")
  targets = numbers.map(number => target_at(text, number))
  Citation { targets, form: :numbers(lead, joints), after }
}

fn read_part(text: Str, item: Item, scope: Scope) -> Part {
  match item {
    :number(span) => :one(target_at(text, span))
    :range(from, to) => {
      (low, high) = (target_at(text, from), target_at(text, to))
      if low >= high { fail WordingError.backward_range }
      :range(low, high)
    }
    :preceding => {
      if not (scope.positions.first() is some(lowest) and lowest < scope.own) {
        fail WordingError.nothing_precedes
      }

      :preceding
    }
  }
}

fn target_at(text: Str, number: Span) -> Size {
  written = text[number.start..number.end]
  position_of(written) else fail WordingError.bad_number(written)
}

// Refuses a tidy text such as "A pan. 2. A lid.", in which a number stands as a sentence by itself.
pub fn check_one_claim(text: Str) {
  parts = text.split_text(". ")
  for i in 1..parts.size - 1 {
    if not parts[i].is_empty() and parts[i].bytes.all(byte => byte.is_digit()) {
      fail WordingError.two_claims(parts[i])
    }
  }
}

// Returns the position that a claim's number stands for.
pub fn position_of(number: Str) -> Size? {
  value = try number.parse_digits(10)
  if value == 0 { none } else { Size.of(value - 1) }
}

pub fn Wording.text(self) -> Text {
  var text = @opening
  for citation in @citations { text.add(citation.words() + citation.after) }
  text
}

// Whether two wordings are the same, but for each reference following its claim to a new position.
pub spec fn is_rewritten(before: Wording, after: Wording, renumbering: Renumbering) -> Bool {
  after.opening == before.opening
    and after.citations.size == before.citations.size
    and every c in 0..before.citations.size {
      is_renamed(before.citations[c], after.citations[c], renumbering)
    }
}

// Returns none if a reference has to be written afresh, and would then be read as something else,
// as "any preceding claim holds" would once it's "claim 1 or 3 holds". That's always so if it means
// all of its claims, since it would be written as a choice of them.
pub fn Wording.renumbered(self, renumbering: Renumbering, scope: Scope) -> Wording? {
  claim if result is some(changed) { is_rewritten(self, changed, renumbering) }
  claim if every citation in @citations { stays_in_place(citation, renumbering) } {
    result is not none
  }

  var citations = List<Citation>(), is_afresh = false
  for done, citation in @citations {
    invariant if every other in @citations { stays_in_place(other, renumbering) } { not is_afresh }

    changed = try citation.renumbered(renumbering, scope)
    if changed.form != citation.form {
      before = if done == 0 { @opening } else { @citations[done - 1].after }
      if references.means_all(before, citation.words()) { return none }
      is_afresh = true
    }

    citations.push(changed)
  }

  words = Wording { opening: @opening, citations }
  if is_afresh { words.checked(scope) } else { words }
}

// A claim depends on each of the claims that its first reference names.
pub fn Wording.alternatives(self) -> [Size] {
  if @citations.is_empty() { [] } else { @citations[0].targets }
}

pub fn Wording.has_several_alternatives(self) -> Bool {
  @citations.first() is some(first) and first.has_several()
}

// Returns the claims that all of its references name.
pub fn Wording.cited(self) -> List<Size> { @citations.flat_map(citation => citation.targets) }

// Returns the first claim that it cites at or after the position `start`.
pub fn Wording.first_cited_from(self, start: Size) -> Size? {
  claim (result is none) == every citation in @citations {
    every target in citation.targets { target < start }
  }

  for citation in @citations {
    if citation.targets.first_where(target => target >= start) is some(target) { return target }
  }

  none
}

// Whether it cites the claim at `target`, and doesn't depend on it.
pub fn Wording.also_cites(self, target: Size) -> Bool {
  claim result == (any c in 1..@citations.size {
    @citations[c].targets.has(target) and not @citations[0].targets.has(target)
  })

  not @alternatives().has(target) and @citations.any(citation => citation.targets.has(target))
}

// Returns the wording with another parent or with none, in which case "The kettle of claim 1, with
// a lid" becomes "A kettle, with a lid". Returns none if it has several alternatives, already cites
// the new parent, would read as citing other claims than it should, or would keep part of the
// reference that it loses. It then has to be reworded by hand. A phrase such as "any preceding
// claim" only gets its new words once it's renumbered.
pub fn Wording.with_parent(self, parent: Size?) -> Wording? {
  claim if result is some(changed) {
    changed.alternatives().first() == parent
      and not changed.has_several_alternatives()
      and changed.citations.size <= max(@citations.size, 1)
  }

  // Two references that named different claims never come to name the same one.
  claim if result is some(changed) and parent is some(target) {
    every c in 1..changed.citations.size {
      changed.citations[c] == @citations[c]
        and (@alternatives().has(target) or not changed.citations[c].targets.has(target))
    }
  }

  // From one parent to another, nothing changes but that number.
  claim if parent is some(target)
      and @citations.size > 0
      and not @has_several_alternatives()
      and not @also_cites(target) {
    result is some(changed)
      and changed.opening == @opening
      and changed.citations.size == @citations.size
      and changed.citations[0].form == @citations[0].form
      and changed.citations[0].after == @citations[0].after
  }

  // A wording that gains or loses its reference is refused only if it wouldn't read back, or if
  // some of that reference would be left.
  claim if parent is some(target) and @citations.is_empty() {
    result == dependent_form(@opening, target).checked()
  }

  claim if parent is none and @citations.size == 1 and not @has_several_alternatives() {
    if comes_out_whole(@up_to_number(), @citations[0].after) {
      result == independent_form(@up_to_number(), @citations[0].after).checked()
    } else {
      result is none
    }
  }

  // None of it would be left if it has a known link, and no label after its number.
  claim if parent is none and @citations.size == 1 and not @has_several_alternatives() {
    if has_known_link(@up_to_number()) and not begins_with_label(@citations[0].after) {
      result == independent_form(@up_to_number(), @citations[0].after).checked()
    }
  }

  // No other reference or alternative is ever dropped or merged to let a move through.
  claim if @has_several_alternatives() { result is none }
  claim if parent is none and @citations.size > 1 { result is none }
  claim if parent is some(target) and @also_cites(target) { result is none }

  claim if parent is none and @citations.is_empty() { result == self }

  if @has_several_alternatives() { return none }

  first = @citations.first() else {
    return if parent is some(target) { dependent_form(@opening, target).checked() } else { self }
  }

  if parent is some(target) {
    if @also_cites(target) { return none }
    var changed = self
    changed.citations[0] = Citation { ..first, targets: List.filled(first.targets.size, target) }
    return changed
  }

  opening = @up_to_number()
  if @citations.size > 1 or not comes_out_whole(opening, first.after) { return none }
  independent_form(opening, first.after).checked()
}

// Returns the words that would come before the number if the first reference had just one, as in
// "The kettle of claim ".
fn Wording.up_to_number(self) -> Text {
  if @citations[0].form is :numbers(lead, []) { @opening + lead } else { @opening + "claim " }
}

// Whether an opening is like "The kettle of claim ", and not "The kettle of any one of claim ".
spec fn has_known_link(opening: Str) -> Bool {
  linked = up_to_last_claim(opening)
  any link in parent_links { linked.ends_with(link) } and every link in parent_links {
    not linked.ends_with(" one" + link) and not linked.ends_with(" any" + link)
  }
}

spec fn up_to_last_claim(opening: Str) -> Str {
  opening[..opening.lower_ascii().cut_last_text("claim").0.size].trim()
}

// Whether the words after a number begin with more of its reference, as in "1a" or "1 above".
spec fn begins_with_label(after: Str) -> Bool {
  after.starts_with("(")
    or after.starts_with(" (")
    or after.starts_with(" above")
    or (after.chars.first() is some(c) and unicode.is_letter(c))
}

// Returns the wording, unless its text would be read as something else.
fn Wording.checked(self, scope: Scope = Scope {}) -> Wording? {
  claim if Wording.parse(@text(), scope) returns reread and reread == self {
    result == self
  } else {
    result is none
  }

  reread = Wording.parse(@text(), scope) catch _ { return none }
  if reread == self { self } else { none }
}

// Suggests how a child of this claim should begin, as in "The kettle of claim 3,".
pub fn Wording.child_opening(self, at: Size) -> Text {
  dependent = if @citations.is_empty() { dependent_form(@opening, at) } else { self }
  "{dependent.up_to_number()}{at + 1},"
}

// Whether two subjects are the same, apart from "The" in place of "A" or "An".
spec fn is_same_subject(independent: [u8], dependent: [u8]) -> Bool {
  dependent == independent
    or (dependent.starts_with("The ")
      and (independent == "A " + dependent[4..] or independent == "An " + dependent[4..]))
}

// Turns "A kettle comprising a lid" into "The kettle of claim 1, comprising a lid".
fn dependent_form(text: Str, parent: Size) -> Wording {
  // Every word stays. The reference goes in at one place, perhaps with a comma after it.
  claim result.citations == [Citation.single(parent, result.citations[0].after)]
  claim any end in 0..=text.size {
    after = result.citations[0].after.bytes
    (after == text.bytes[end..] or after == "," + text.bytes[end..]) and any subject: Text {
      is_same_subject(text.bytes[..end].trim(), subject)
        and result.opening == if subject.is_empty() { "of " } else { subject + " of " }
    }
  }

  end = transitions.filter_map(word => text.find_bytes(word)).min() else text.trim_suffix(".").size
  (subject, rest) = (definite(text[..end].trim()), text[end..])
  opening = if subject.is_empty() { "of " } else { "{subject} of " }
  after = if rest.starts_with(" ") { ",{rest}" } else { "{rest}" }
  Wording { opening, citations: [Citation.single(parent, after)] }
}

// Turns "The kettle of claim " and ", with a lid" into "A kettle, with a lid".
fn independent_form(opening: Str, after: Str) -> Wording {
  // Every word stays, apart from the reference and the link before it.
  claim result.citations.is_empty() and any subject: Text {
    is_same_subject(subject, subject_of(opening))
      and result.opening == if subject.is_empty() { after.trim_start() } else { subject + after }
  }

  subject = indefinite(subject_of(opening))
  Wording { opening: if subject.is_empty() { "{after.trim_start()}" } else { subject + after } }
}

// Whether a reference can go without leaving words that belong to it, such as a link that isn't
// known, the "any one" of "any one of claim 1", or the "(a)" of "claim 1(a)".
fn comes_out_whole(opening: Str, after: Str) -> Bool {
  (linked, subject) = (before_claim(opening), subject_of(opening))
  is_link_known = linked.is_empty() or subject != linked
  is_link_known
    and not [" one", " any"].any(word => subject.ends_with(word))
    and not ["(", " (", " above"].any(start => after.starts_with(start))
    and not (after.chars.first() is some(c) and unicode.is_letter(c))
}

// Turns an opening such as "The kettle of claim no. " into "The kettle of".
fn before_claim(opening: Str) -> Str {
  opening[..opening.lower_ascii().cut_last_text("claim").0.size].trim()
}

// Turns an opening such as "The kettle of claim " into "The kettle".
fn subject_of(opening: Str) -> Text {
  // It drops only the last "claim" with its label, and one link.
  spec linked = up_to_last_claim(opening)
  claim result == linked or any link in parent_links { result + link == linked }
  claim if any link in parent_links { linked.ends_with(link) } { result != linked }

  before_word = before_claim(opening)
  for link in parent_links {
    if before_word.strip_suffix(link) is some(subject) { return subject }
  }

  before_word
}

fn definite(subject: Str) -> Text {
  claim is_same_subject(subject, result)

  noun = subject.strip_prefix("A ") else subject.strip_prefix("An ") else return subject
  "The {noun}"
}

fn indefinite(subject: Str) -> Text {
  claim is_same_subject(result, subject)

  noun = subject.strip_prefix("The ") else return subject
  if begins_with_vowel_sound(marks.removed(noun)) { "An {noun}" } else { "A {noun}" }
}

// This goes by spelling, so it's wrong about a few words, such as "hour".
fn begins_with_vowel_sound(word: Str) -> Bool {
  if word.starts_with("unin") { return true }
  if ["use", "uti", "eu", "uni"].any(start => word.starts_with(start)) { return false }
  word.get(0) is some('a' | 'e' | 'i' | 'o' | 'u')
}
