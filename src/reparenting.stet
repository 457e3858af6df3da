// The English for a claim that gains, changes or loses its parent.
import unicode
import ./citation { Citation }
import ./marks
import ./wording { Wording }

// These end the subject of an independent claim, as in "A kettle comprising a lid".
const transitions = [", ", ":", " comprising", " consisting", " including", " having", " wherein"]

// These join a subject to its parent, as in "The kettle of claim 1".
const parent_links = [
  " of",
  " according to",
  " in accordance with",
  " as in",
  " as per",
  " as claimed in",
  " as recited in",
  " as defined in",
  " as described in",
  " as set forth in",
]

// Returns the wording with another parent or with none, in which case "The kettle of claim 1, with
// a lid" becomes "A kettle, with a lid". Returns none if it has several alternatives, already cites
// the new parent, would read as citing other claims than it should, or would keep part of the
// reference that it loses. It then has to be reworded by hand. A phrase such as "any preceding
// claim" only gets its new words once it's renumbered.
//
// The lemmas at the end of this file say what happens in each case.
pub fn with_parent(words: Wording, parent: Size?) -> Wording? {
  claim if result is some(changed) {
    changed.alternatives().first() == parent
      and not changed.has_several_alternatives()
      and changed.citations.size <= max(words.citations.size, 1)
  }

  if words.has_several_alternatives() { return none }

  match (parent, words.citations.is_empty()) {
    (none, true) => words
    (none, false) => without_reference(words)
    (some(target), true) => dependent_form(words.opening, target).checked()
    (some(target), false) => with_number(words, target)
  }
}

fn with_number(words: Wording, target: Size) -> Wording? {
  if words.also_cites(target) { return none }

  var changed = words
  changed.citations[0].targets = List.filled(words.citations[0].targets.size, target)
  changed
}

fn without_reference(words: Wording) -> Wording? {
  (opening, after) = (up_to_number(words), words.citations[0].after)
  if words.citations.size > 1 or not comes_out_whole(opening, after) { return none }
  independent_form(opening, after).checked()
}

// Suggests how a child of this claim should begin, as in "The kettle of claim 3,".
pub fn child_opening(words: Wording, at: Size) -> Text {
  dependent = if words.citations.is_empty() { dependent_form(words.opening, at) } else { words }
  "{up_to_number(dependent)}{at + 1},"
}

// Returns the words that would come before the number if the first reference had just one, as in
// "The kettle of claim ".
fn up_to_number(words: Wording) -> Text {
  if words.citations[0].form is :numbers(lead, []) {
    words.opening + lead
  } else {
    words.opening + "claim "
  }
}

// Turns "A kettle comprising a lid" into "The kettle of claim 1, comprising a lid".
fn dependent_form(text: Str, parent: Size) -> Wording {
  // Every word stays. The reference goes in at one place, perhaps with a comma after it.
  claim result.citations == [Citation.single(parent, result.citations[0].after)]
  claim any end in 0..=text.size {
    after = result.citations[0].after.bytes
    (after == text.bytes[end..] or after == "," + text.bytes[end..]) and any subject: Text {
      is_same_subject(text.bytes[..end].trim(), subject)
        and result.opening == if subject.is_empty() { "of " } else { subject + " of " }
    }
  }

  end = transitions.filter_map(word => text.find_bytes(word)).min() else text.trim_suffix(".").size
  (subject, rest) = (definite(text[..end].trim()), text[end..])
  opening = if subject.is_empty() { "of " } else { "{subject} of " }
  after = if rest.starts_with(" ") { ",{rest}" } else { "{rest}" }
  Wording { opening, citations: [Citation.single(parent, after)] }
}

// Turns "The kettle of claim " and ", with a lid" into "A kettle, with a lid".
fn independent_form(opening: Str, after: Str) -> Wording {
  // Every word stays, apart from the reference and the link before it.
  claim result.citations.is_empty() and any subject: Text {
    is_same_subject(subject, subject_of(opening))
      and result.opening == if subject.is_empty() { after.trim_start() } else { subject + after }
  }

  subject = indefinite(subject_of(opening))
  Wording { opening: if subject.is_empty() { "{after.trim_start()}" } else { subject + after } }
}

// Whether a reference can go without leaving words that belong to it, such as a link that isn't
// known, the "any one" of "any one of claim 1", or the "(a)" of "claim 1(a)".
fn comes_out_whole(opening: Str, after: Str) -> Bool {
  (linked, subject) = (before_claim(opening), subject_of(opening))
  is_link_known = linked.is_empty() or subject != linked
  is_link_known
    and not [" one", " any"].any(word => subject.ends_with(word))
    and not ["(", " (", " above"].any(start => after.starts_with(start))
    and not (after.chars.first() is some(c) and unicode.is_letter(c))
}

// Turns an opening such as "The kettle of claim no. " into "The kettle of".
fn before_claim(opening: Str) -> Str {
  opening[..opening.lower_ascii().cut_last_text("claim").0.size].trim()
}

// Turns an opening such as "The kettle of claim " into "The kettle".
fn subject_of(opening: Str) -> Text {
  // It drops only the last "claim" with its label, and one link.
  spec linked = up_to_last_claim(opening)
  claim result == linked or any link in parent_links { result + link == linked }
  claim if any link in parent_links { linked.ends_with(link) } { result != linked }

  before_word = before_claim(opening)
  for link in parent_links {
    if before_word.strip_suffix(link) is some(subject) { return subject }
  }

  before_word
}

fn definite(subject: Str) -> Text {
  claim is_same_subject(subject, result)

  noun = subject.strip_prefix("A ") else subject.strip_prefix("An ") else return subject
  "The {noun}"
}

fn indefinite(subject: Str) -> Text {
  claim is_same_subject(result, subject)

  noun = subject.strip_prefix("The ") else return subject
  if begins_with_vowel_sound(marks.removed(noun)) { "An {noun}" } else { "A {noun}" }
}

// This goes by spelling, so it's wrong about a few words, such as "hour".
fn begins_with_vowel_sound(word: Str) -> Bool {
  if word.starts_with("unin") { return true }
  if ["use", "uti", "eu", "uni"].any(start => word.starts_with(start)) { return false }
  word.get(0) is some('a' | 'e' | 'i' | 'o' | 'u')
}

// No other reference or alternative is ever dropped or merged to let a move through.
pub proof fn no_other_reference_is_lost(words: Wording, parent: Size?) {
  spec moved = with_parent(words, parent)
  claim if words.has_several_alternatives() { moved is none }
  claim if parent is none and words.citations.size > 1 { moved is none }
  claim if parent is some(target) and words.also_cites(target) { moved is none }
}

// Two references that named different claims never come to name the same one.
pub proof fn later_references_stay_apart(words: Wording, target: Size) {
  claim if with_parent(words, target) is some(changed) {
    every c in 1..changed.citations.size {
      changed.citations[c] == words.citations[c]
        and (words.alternatives().has(target) or not changed.citations[c].targets.has(target))
    }
  }
}

pub proof fn another_parent_changes_only_the_number(words: Wording, target: Size) {
  require words.citations.size > 0 and not words.has_several_alternatives()
  require not words.also_cites(target)

  claim with_parent(words, target) is some(changed)
    and changed.opening == words.opening
    and changed.citations.size == words.citations.size
    and changed.citations[0].form == words.citations[0].form
    and changed.citations[0].after == words.citations[0].after
}

// An independent claim can stay as it is, and is refused a parent only if it wouldn't read back.
pub proof fn a_reference_goes_in(words: Wording, target: Size) {
  require words.citations.is_empty()

  claim with_parent(words, none) == words
  claim if with_parent(words, target) returns moved {
    moved == dependent_form(words.opening, target).checked()
  }
}

// A claim keeps its one reference only if it wouldn't read back, or some of that would be left.
// None would be if it has a known link, and no label after its number.
pub proof fn a_reference_comes_out(words: Wording) {
  require words.citations.size == 1 and not words.has_several_alternatives()

  spec opening = up_to_number(words)
  spec after = words.citations[0].after
  claim if with_parent(words, none) returns moved {
    moved
      == if comes_out_whole(opening, after) {
        independent_form(opening, after).checked()
      } else {
        none
      }
  }

  claim if has_known_link(opening) and not begins_with_label(after) {
    comes_out_whole(opening, after)
  }
}

// Whether two subjects are the same, apart from "The" in place of "A" or "An".
spec fn is_same_subject(independent: [u8], dependent: [u8]) -> Bool {
  dependent == independent
    or (dependent.starts_with("The ")
      and (independent == "A " + dependent[4..] or independent == "An " + dependent[4..]))
}

// Whether an opening is like "The kettle of claim ", and not "The kettle of any one of claim ".
spec fn has_known_link(opening: Str) -> Bool {
  linked = up_to_last_claim(opening)
  any link in parent_links { linked.ends_with(link) } and every link in parent_links {
    not linked.ends_with(" one" + link) and not linked.ends_with(" any" + link)
  }
}

// This is kept apart from `before_claim`, so that one slip can't change both the code and its
// claims.
spec fn up_to_last_claim(opening: Str) -> Str {
  opening[..opening.lower_ascii().cut_last_text("claim").0.size].trim()
}

// Whether the words after a number begin with more of its reference, as in "1a" or "1 above".
spec fn begins_with_label(after: Str) -> Bool {
  after.starts_with("(")
    or after.starts_with(" (")
    or after.starts_with(" above")
    or (after.chars.first() is some(c) and unicode.is_letter(c))
}
