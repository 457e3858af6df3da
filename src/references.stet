// Finds a text's references to claims. The modules in references/ read each piece of one, and
// refuse what renumbering would spoil.
import ./marks
import ./references/joints
import ./references/leads { Lead }
import ./references/near_misses
import ./references/number_list { NumberList }
import ./references/words { Span, Word, mark }
import ./wording_error { WordingError }

// `preceding` stands for a phrase such as "any preceding claim".
pub type Item = number(Span) | range(low: Span, high: Span) | preceding

// A reference is one claim's number or a list of alternatives, with words such as "any one of
// claims" before it.
pub data Reference { start: Size, end: Size, items: List<Item> }

// An item, before it's known which reference it's in. The first of a list has its "claim" at
// `word_start`, and any words that lead up to that at `start`. Each later one `is_bound` to the one
// before if the list names alternatives however they're joined.
data Found { item: Item, start: Size, word_start: Size, end: Size, is_bound: Bool = false }

// Finds the references in a visible text that's in lower case. What's marked is no part of one, and
// ends any list that comes before it.
pub fn find(written: Str) -> List<Reference> {
  text = marks.replaced(written, mark)
  var found = List<Found>()
  for word in words.unmarked(text) {
    last_end = found.last()?.end
    is_in_list = last_end is some(end) and word.start < end  // as in "claims 1 to claim 3"
    if not word.is_claim() {
      near_misses.check_other_word(text, word, last_end)
    } else if not is_in_list {
      read_items(text, word, edit found)
    }
  }

  grouped(text, found)
}

// Adds what one use of the word "claim" cites, if anything.
fn read_items(text: Str, word: Word, edit found: List<Found>) {
  lead = Lead.ending(text[..word.start])
  if joints.next_number(text, word.end) is some((joint, first)) and joint.is_empty() {
    near_misses.check_before_list(word)
    list = number_list.read(text, first, list_kind(word.is_plural(), lead.offers_choice()))
    found.push(Found {
      item: :number(first),
      start: lead.start,
      word_start: word.start,
      end: first.end,
    })

    add_rest(list, edit found)
  } else if lead.names_preceding(word.is_plural()) {
    near_misses.check_no_number(text, word)
    found.push(Found { item: :preceding, start: lead.start, word_start: word.start, end: word.end })
  } else {
    near_misses.check_stray_claim(text, word)
  }
}

table list_kind(is_plural: Bool, offers_choice: Bool) -> number_list.Kind {
  false | _     => :singular
  true  | false => :plural
  true  | true  => :choice
}

// Adds a list's later numbers. One that ends a range joins the item before it.
fn add_rest(list: NumberList, edit found: List<Found>) {
  is_bound = list.is_choice()
  for entry in list.rest {
    Span { start, end } = entry.number
    edit last = found[found.size - 1]
    if entry.ends_range and last.item is :number(low) {
      last.item = :range(low, entry.number)
      last.end = end
    } else {
      found.push(Found { item: :number(entry.number), start, word_start: start, end, is_bound })
    }
  }
}

// Puts alternatives together in one reference. Commas only join those that lead up to an "or". A
// range is always read as alternatives, so it fails if one means all of its claims.
fn grouped(text: Str, found: [Found]) -> List<Reference> {
  var references = List<Reference>(), end = found.size, leads_to_or = false
  for at, first in reverse found {
    between = if at > 0 { text[found[at - 1].end..first.start] } else { "" }
    leads_to_or = joints.is_or(between)
      or (leads_to_or and joints.link_of(joints.joint_of(between)) is some(:comma))
    if leads_to_or or first.is_bound { continue }

    items = found[at..end].map(each => each.item)
    if items.any(item => item is not :number(_)) and leads.ends_with_all(text[..first.word_start]) {
      fail WordingError.all_of_range
    }

    start = if items is [:number(_)] { first.word_start } else { first.start }
    references.push(Reference { start, end: found[end - 1].end, items })
    end = at
  }

  references.reverse()
  references
}

// Whether a reference, after this text, is like "every one of claims 1 and 2".
pub fn means_all(before: Str, reference: Str) -> Bool {
  lead = before.lower_ascii() + reference.lower_ascii().cut_text("claim").0
  leads.ends_with_all(marks.replaced(lead, mark))
}
