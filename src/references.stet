// Finds a text's references to claims, and refuses those that renumbering would spoil.
import scan
import unicode
import ./marks
import ./references/joints {
  Link, could_join, digits, is_linking, is_or, is_range_joint, is_roman, joint_of, labels, link_of,
  next_number,
}
import ./references/leads { Lead }
import ./references/quantities {
  begins_quantity, could_be_quantity, could_be_term_or_item, ends_clause, is_counted, is_measure,
}
import ./references/words {
  Span, first_word, from_next_word, goes_on_with, mark, max_joint_size, within_reach, words_of,
}
import ./wording_error { WordingError }

// `preceding` stands for a phrase such as "any preceding claim".
pub type Item = number(Span) | range(low: Span, high: Span) | preceding

// A reference is one claim's number or a list of alternatives, with words such as "any one of
// claims" before it.
pub data Reference { start: Size, end: Size, items: List<Item> }

// An item, before it's known which reference it's in. The first of a list has its "claim" at
// `word_start`, and any words that lead up to that at `start`. Each later one `is_bound` to the one
// before if the list names alternatives however they're joined.
data Found { item: Item, start: Size, word_start: Size, end: Size, is_bound: Bool = false }

// A claim's number that's written in one of these ways is refused, since it can't be rewritten.
const number_words = [
  "one", "two", "three", "four", "five", "six", "seven", "eight", "nine", "ten", "eleven", "twelve",
  "twenty", "thirty", "forty", "fifty", "sixty", "seventy", "eighty", "ninety",
]

// These aren't "claim" run together with the word before it, as "ofclaim" is.
const other_words = ["reclaim", "disclaim", "proclaim", "acclaim", "exclaim", "counterclaim"]

// These leave a range open, as in "claim 1 et seq".
const open_ends = [
  "et seq", "ff", "onward", "onwards", "or above", "or below", "or later", "or earlier",
  "and following", "and the following", ", etc",
]

// Finds the references in a visible text that's in lower case. What's marked is no part of one, and
// ends any list that comes before it.
pub fn find(written: Str) -> List<Reference> {
  text = marks.replaced(written, mark)
  var input = scan.new(text), found = List<Found>(), last_word: Str = ""
  while not input.is_at_end() {
    if input.eat(mark) {
      _ = input.eat_chars_while(c => marks.is_in_word(c) or c == '-')
      last_word = mark
      continue
    }

    word = input.eat_chars_while(unicode.is_letter)
    if word.is_empty() {
      _ = input.next()
      continue
    }

    if word == "claim" or word == "claims" {
      word_start = input.offset() - word.size
      lead = Lead.ending(text[..word_start])
      start = lead.start
      is_plural = input.eat("(s)") or word == "claims"
      if found.last() is some(last) and word_start < last.end {
        continue  // It's inside a range, as in "claims 1 to claim 3".
      } else if next_number(text, input.offset()) is some((joint, first)) and joint.is_empty() {
        if last_word == "between" { fail WordingError.range }
        list = number_list(text, first, is_plural, is_plural and lead.offers_choice())
        found.push(Found { ..list[0], start, word_start })
        found.extend(list[1..])
      } else if lead.names_preceding(is_plural) {
        if begins_with_number(text[input.offset()..]) { fail WordingError.unreadable }
        found.push(Found { item: :preceding, start, word_start, end: input.offset() })
      } else if not is_next_to_mark(text[..word_start], text[input.offset()..]) {
        if begins_with_number(text[input.offset()..]) { fail WordingError.unreadable }
        fail WordingError.stray_word
      }
    } else if is_garbled_claim(word, text[input.offset()..])
        or (found.last() is some(last)
          and ends_list_in_words(text, last.end, word, input.offset())) {
      fail WordingError.unreadable
    }

    last_word = word
  }

  grouped(text, found)
}

// Puts alternatives together in one reference. Commas only join those that lead up to an "or". A
// range is always read as alternatives, so it fails if one means all of its claims.
fn grouped(text: Str, found: [Found]) -> List<Reference> {
  var references = List<Reference>(), end = found.size, leads_to_or = false
  for at, first in reverse found {
    between = if at > 0 { text[found[at - 1].end..first.start] } else { "" }
    leads_to_or = is_or(between) or (leads_to_or and link_of(joint_of(between)) is some(:comma))
    if leads_to_or or first.is_bound { continue }

    items = found[at..end].map(each => each.item)
    if items.any(item => item is not :number(_)) and leads.ends_with_all(text[..first.word_start]) {
      fail WordingError.all_of_range
    }

    start = if items is [:number(_)] { first.word_start } else { first.start }
    references.push(Reference { start, end: found[end - 1].end, items })
    end = at
  }

  references.reverse()
  references
}

// Whether a reference, after this text, is like "every one of claims 1 and 2".
pub fn means_all(before: Str, reference: Str) -> Bool {
  lead = before.lower_ascii() + reference.lower_ascii().cut_text("claim").0
  leads.ends_with_all(marks.replaced(lead, mark))
}

// Whether the word or number on either side of a "claim" is marked. One that's beyond a comma or a
// semicolon is in another phrase, and was marked for its own sake.
fn is_next_to_mark(before: Str, after: Str) -> Bool {
  (up_to_term, term) =
    unicode.split_suffix_where(unicode.split_suffix_where(before, is_in_gap).0, is_in_term)
  (up_to_term.ends_with(mark) and marks.ends_with_word(term))
    or unicode.split_prefix_where(after, is_in_gap).1.starts_with(mark)
}

fn is_in_gap(c: Char) -> Bool { not marks.is_in_word(c) and c is not ',' | ';' | '\x01' }

// A term is a whole word or number, such as "owner's", "last-mentioned" or "1,000".
fn is_in_term(c: Char) -> Bool { marks.is_in_word(c) or c is '-' | '\'' | '’' | '.' | ',' }

// Whether a number in any form comes next, after no more than a label and punctuation. One that
// follows a comma or a semicolon begins another phrase.
fn begins_with_number(text: Str) -> Bool {
  var input = scan.new(within_reach(text))
  while not input.is_at_end() {
    word = input.eat_chars_while(unicode.is_letter)
    if word.is_empty() {
      c = input.next() else break
      if c is ',' | ';' { return false }
      if unicode.category(c) is :decimal_number | :letter_number | :other_number { return true }
    } else if not labels.has(word) and word != "n" and word != "nr" {
      return is_number_word(word) or is_roman(word) or word == "l"  // A scan may read 1 as l.
    }
  }

  false
}

fn is_number_word(word: Str) -> Bool { number_words.has(word) or word.ends_with("teen") }

// Whether a word stands for "claim" and has a number, as in "cl. 1" or "ofclaim 1".
fn is_garbled_claim(word: Str, after: Str) -> Bool {
  singular = word.trim_suffix("s")
  is_claim = singular.ends_with("claim") and not other_words.has(singular)
  (is_claim or (word == "cl" and after.starts_with("."))) and begins_with_number(after)
}

// Whether the word that stops at `end` is like the last of "claim 1 or two", and counts nothing.
fn ends_list_in_words(text: Str, last_end: Size, word: Str, end: Size) -> Bool {
  is_number_word(word)
    and end - last_end <= within_reach(text[last_end..]).size
    and could_join(text[last_end..end - word.size])
    and ends_clause(text[end..])
}

// Reads on from the first number of a list such as "1, 2 or 4". A quantity mustn't be taken for a
// claim, as in "claim 1, 5 mm thick" or "claim 1 and 2 cups", so after the singular a list only
// counts as far as an "or", unless its clause ends with it. It fails if the number on either side
// of the list's end could belong on the other.
fn number_list(text: Str, first: Span, is_plural: Bool, is_choice: Bool) -> List<Found> {
  var spans: List<Span> = [first], links = List<Link>(), last = first
  var kept_count: Size = 1, is_closed = false, has_range = false
  var odd_range_start: Size? = none
  while next_number(text, last.end) is some((joint, next)) {
    link = link_of(joint) else break
    ends_range = links.last() is some(:dash | :up_to)

    // A measure may follow a whole list, as in "claims 1 to 3 to 90 degrees" or "1 to 3, 5 mm".
    is_whole = not is_plural or ends_range or (is_choice and links.last() is some(:either))
    may_end = (link is :up_to and is_whole) or (link is :comma and has_range)
    if may_end and is_measure(text[next.start..]) { break }

    is_range = is_plural and is_range_joint(joint) and not ends_range
    if link is :up_to | :dash and not is_range and odd_range_start is none {
      odd_range_start = spans.size - 1
    }

    closes_list = link is :either or (is_plural and link is :both)
    is_kept =
      closes_list or (is_plural and not is_closed) or (is_range and kept_count == spans.size)
    spans.push(next)
    links.push(link)
    if is_kept { kept_count = spans.size }
    is_closed = is_closed or closes_list
    has_range = has_range or is_range
    last = next
  }

  if ends_clause(text[last.end..]) {
    kept_count = spans.size
  } else if is_plural and kept_count == 1 and not is_cut_short(text[last.end..]) {
    fail WordingError.range  // The others are named in some way that isn't understood.
  }

  if odd_range_start is some(at) and at < kept_count { fail WordingError.range }
  links.truncate(kept_count - 1)
  last = spans[kept_count - 1]
  if is_open_ended(text[last.end..]) { fail WordingError.range }

  for at in 1..kept_count {
    number = spans[at]
    has_own_claim = text[spans[at - 1].end..number.start].contains("claim")
    if not has_own_claim and links.get(at) != :dash and could_be_term_or_item(text, number) {
      fail WordingError.quantity(text[number.start..number.end])
    }
  }

  // This is how a list is written afresh, so its length mustn't cast doubt on it.
  is_standard = is_choice and links.filter(link => link is :either | :both) == [:either]
  if could_be_quantity(text, last, if is_standard { 2 } else { kept_count }) {
    fail WordingError.quantity(text[last.start..last.end])
  }

  if next_number(text, last.end) is some((_, next))
      and could_join(text[last.end..next.start])
      and not begins_quantity(text, next) {
    fail WordingError.quantity(text[next.start..next.end])
  }

  items_of(spans, links, is_choice or links.any(link => link is :dash | :up_to))
}

// Each link joins the number at its index to the next.
fn items_of(spans: [Span], links: [Link], is_bound: Bool) -> List<Found> {
  var found = List<Found>()
  for at, span in spans[..links.size + 1] {
    if at > 0 and links[at - 1] is :dash | :up_to { continue }

    is_range = links.get(at) is some(:dash | :up_to)
    found.push(Found {
      item: if is_range { :range(span, spans[at + 1]) } else { :number(span) },
      start: span.start,
      word_start: span.start,
      end: if is_range { spans[at + 1].end } else { span.end },
      is_bound: is_bound and at > 0,
    })
  }

  found
}

// Whether a mark stands where the list or range before this text would go on, as in "claims 1 \to
// 3".
fn is_cut_short(text: Str) -> Bool {
  (joint, some(_)) = text.first_bytes(max_joint_size).cut_text(mark) else return false
  is_link = link_of(joint.replace(" ", "")) is not none
    or words_of(joint).all(word => is_linking(word) or word == "et")
  is_link and joint.bytes.find_in(digits) is none and not is_counted(text)
}

fn is_open_ended(text: Str) -> Bool {
  open_ends.any(
    ending => text.trim_start().strip_prefix(ending) is some(rest) and ends_clause(rest)
  )
}
