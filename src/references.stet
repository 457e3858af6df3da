// Finds a text's references to claims, and refuses those that renumbering would spoil.
import scan
import unicode
import ./marks
import ./references/joints
import ./references/leads { Lead }
import ./references/number_list { NumberList }
import ./references/quantities
import ./references/words { Span, mark, within_reach }
import ./wording_error { WordingError }

// `preceding` stands for a phrase such as "any preceding claim".
pub type Item = number(Span) | range(low: Span, high: Span) | preceding

// A reference is one claim's number or a list of alternatives, with words such as "any one of
// claims" before it.
pub data Reference { start: Size, end: Size, items: List<Item> }

// An item, before it's known which reference it's in. The first of a list has its "claim" at
// `word_start`, and any words that lead up to that at `start`. Each later one `is_bound` to the one
// before if the list names alternatives however they're joined.
data Found { item: Item, start: Size, word_start: Size, end: Size, is_bound: Bool = false }

// A claim's number that's written in one of these ways is refused, since it can't be rewritten.
const number_words = [
  "one", "two", "three", "four", "five", "six", "seven", "eight", "nine", "ten", "eleven", "twelve",
  "twenty", "thirty", "forty", "fifty", "sixty", "seventy", "eighty", "ninety",
]

// These aren't "claim" run together with the word before it, as "ofclaim" is.
const other_words = ["reclaim", "disclaim", "proclaim", "acclaim", "exclaim", "counterclaim"]

// Finds the references in a visible text that's in lower case. What's marked is no part of one, and
// ends any list that comes before it.
pub fn find(written: Str) -> List<Reference> {
  text = marks.replaced(written, mark)
  var input = scan.new(text), found = List<Found>(), last_word: Str = ""
  while not input.is_at_end() {
    if input.eat(mark) {
      _ = input.eat_chars_while(c => marks.is_in_word(c) or c == '-')
      last_word = mark
      continue
    }

    word = input.eat_chars_while(unicode.is_letter)
    if word.is_empty() {
      _ = input.next()
      continue
    }

    if word == "claim" or word == "claims" {
      word_start = input.offset() - word.size
      lead = Lead.ending(text[..word_start])
      start = lead.start
      is_plural = input.eat("(s)") or word == "claims"
      if found.last() is some(last) and word_start < last.end {
        continue  // It's inside a range, as in "claims 1 to claim 3".
      } else if joints.next_number(text, input.offset()) is some((joint, first))
          and joint.is_empty() {
        if last_word == "between" { fail WordingError.range }
        list = items_of(number_list.read(text, first, list_kind(is_plural, lead.offers_choice())))
        found.push(Found { ..list[0], start, word_start })
        found.extend(list[1..])
      } else if lead.names_preceding(is_plural) {
        if begins_with_number(text[input.offset()..]) { fail WordingError.unreadable }
        found.push(Found { item: :preceding, start, word_start, end: input.offset() })
      } else if not is_next_to_mark(text[..word_start], text[input.offset()..]) {
        if begins_with_number(text[input.offset()..]) { fail WordingError.unreadable }
        fail WordingError.stray_word
      }
    } else if is_garbled_claim(word, text[input.offset()..])
        or (found.last() is some(last)
          and ends_list_in_words(text, last.end, word, input.offset())) {
      fail WordingError.unreadable
    }

    last_word = word
  }

  grouped(text, found)
}

table list_kind(is_plural: Bool, offers_choice: Bool) -> number_list.Kind {
  false | _     => :singular
  true  | false => :plural
  true  | true  => :choice
}

// Returns a list's numbers and ranges.
fn items_of(list: NumberList) -> List<Found> {
  is_bound = list.is_choice()
  var found: List<Found> = [Found.number(list.first, is_bound: false)]
  for entry in list.rest {
    edit last = found[found.size - 1]
    if entry.ends_range and last.item is :number(low) {
      last.item = :range(low, entry.number)
      last.end = entry.number.end
    } else {
      found.push(Found.number(entry.number, is_bound))
    }
  }

  found
}

fn Found.number(span: Span, is_bound: Bool) -> Found {
  Found { item: :number(span), start: span.start, word_start: span.start, end: span.end, is_bound }
}

// Puts alternatives together in one reference. Commas only join those that lead up to an "or". A
// range is always read as alternatives, so it fails if one means all of its claims.
fn grouped(text: Str, found: [Found]) -> List<Reference> {
  var references = List<Reference>(), end = found.size, leads_to_or = false
  for at, first in reverse found {
    between = if at > 0 { text[found[at - 1].end..first.start] } else { "" }
    leads_to_or = joints.is_or(between)
      or (leads_to_or and joints.link_of(joints.joint_of(between)) is some(:comma))
    if leads_to_or or first.is_bound { continue }

    items = found[at..end].map(each => each.item)
    if items.any(item => item is not :number(_)) and leads.ends_with_all(text[..first.word_start]) {
      fail WordingError.all_of_range
    }

    start = if items is [:number(_)] { first.word_start } else { first.start }
    references.push(Reference { start, end: found[end - 1].end, items })
    end = at
  }

  references.reverse()
  references
}

// Whether a reference, after this text, is like "every one of claims 1 and 2".
pub fn means_all(before: Str, reference: Str) -> Bool {
  lead = before.lower_ascii() + reference.lower_ascii().cut_text("claim").0
  leads.ends_with_all(marks.replaced(lead, mark))
}

// Whether the word or number on either side of a "claim" is marked. One that's beyond a comma or a
// semicolon is in another phrase, and was marked for its own sake.
fn is_next_to_mark(before: Str, after: Str) -> Bool {
  (up_to_term, term) =
    unicode.split_suffix_where(unicode.split_suffix_where(before, is_in_gap).0, is_in_term)
  (up_to_term.ends_with(mark) and marks.ends_with_word(term))
    or unicode.split_prefix_where(after, is_in_gap).1.starts_with(mark)
}

fn is_in_gap(c: Char) -> Bool { not marks.is_in_word(c) and c is not ',' | ';' | '\x01' }

// A term is a whole word or number, such as "owner's", "last-mentioned" or "1,000".
fn is_in_term(c: Char) -> Bool { marks.is_in_word(c) or c is '-' | '\'' | '’' | '.' | ',' }

// Whether a number in any form comes next, after no more than a label and punctuation. One that
// follows a comma or a semicolon begins another phrase.
fn begins_with_number(text: Str) -> Bool {
  var input = scan.new(within_reach(text))
  while not input.is_at_end() {
    word = input.eat_chars_while(unicode.is_letter)
    if word.is_empty() {
      c = input.next() else break
      if c is ',' | ';' { return false }
      if unicode.category(c) is :decimal_number | :letter_number | :other_number { return true }
    } else if not joints.labels.has(word) and word != "n" and word != "nr" {
      // A scan may read 1 as l.
      return is_number_word(word) or joints.is_roman(word) or word == "l"
    }
  }

  false
}

fn is_number_word(word: Str) -> Bool { number_words.has(word) or word.ends_with("teen") }

// Whether a word stands for "claim" and has a number, as in "cl. 1" or "ofclaim 1".
fn is_garbled_claim(word: Str, after: Str) -> Bool {
  singular = word.trim_suffix("s")
  is_claim = singular.ends_with("claim") and not other_words.has(singular)
  (is_claim or (word == "cl" and after.starts_with("."))) and begins_with_number(after)
}

// Whether the word that stops at `end` is like the last of "claim 1 or two", and counts nothing.
fn ends_list_in_words(text: Str, last_end: Size, word: Str, end: Size) -> Bool {
  is_number_word(word)
    and end - last_end <= within_reach(text[last_end..]).size
    and joints.could_join(text[last_end..end - word.size])
    and quantities.ends_clause(text[end..])
}
