// Finds a text's references to claims, and refuses those that renumbering would spoil.
import scan
import unicode
import ./marks
import ./references/leads { Lead }
import ./references/words {
  Span, first_word, from_next_word, goes_on_with, mark, max_joint_size, within_reach, words_of,
}
import ./wording_error { WordingError }

// `preceding` stands for a phrase such as "any preceding claim".
pub type Item = number(Span) | range(low: Span, high: Span) | preceding

// A reference is one claim's number or a list of alternatives, with words such as "any one of
// claims" before it.
pub data Reference { start: Size, end: Size, items: List<Item> }

// An item, before it's known which reference it's in. The first of a list has its "claim" at
// `word_start`, and any words that lead up to that at `start`. Each later one `is_bound` to the one
// before if the list names alternatives however they're joined.
data Found { item: Item, start: Size, word_start: Size, end: Size, is_bound: Bool = false }

// How a number is joined to the one before it. The last two make a range.
type Link = comma | both | either | dash | up_to

const digits = ascii_set("0123456789")
const phrase_marks = ascii_set(",.;:()[]")
const list_marks = ascii_set(",;&")
const clause_marks = ascii_set(",.;:)")

// Apostrophes, the accents that are typed for them, primes, and a hyphen that isn't a dash.
const term_marks = "'\u{2018}\u{2019}\u{201b}\u{ff07}`\u{b4}"
  + "\u{2032}\u{2033}\u{2034}\u{2035}\u{2036}\u{2037}\u{2057}\u{2043}"

// The text between two numbers is a joint. These are compared with one, so they have no spaces.
const labels = ["no.", "no", "nos.", "nos", "number", "numbers", "#"]

const range_words = [
  "to", "through", "thru", "throughto", "till", "until", "upto", "uptoandincluding",
  "toandincluding", "throughandincluding", "upthrough",
]

// A number that has only these between it and a claim's may be another claim's, as in "claim 1 or
// alternatively 2". It takes a conjunction, a comma or a semicolon to join them.
const conjunctions = ["and", "or", "nor", "plus", "well", "to", "through", "thru", "bis"]

const asides = [
  "alternatively", "optionally", "preferably", "especially", "particularly", "particular", "also",
  "either", "else", "even", "above", "as", "in", "of", "up",
]

// These may be repeated after an "or", as in "according to claim 1 or according to claim 2".
const link_words = [
  "according", "accordance", "with", "per", "claimed", "recited", "defined", "described", "set",
  "forth",
]

// A claim's number that's written in one of these ways is refused, since it can't be rewritten.
const number_words = [
  "one", "two", "three", "four", "five", "six", "seven", "eight", "nine", "ten", "eleven", "twelve",
  "twenty", "thirty", "forty", "fifty", "sixty", "seventy", "eighty", "ninety",
]

// These aren't "claim" run together with the word before it, as "ofclaim" is.
const other_words = ["reclaim", "disclaim", "proclaim", "acclaim", "exclaim", "counterclaim"]

// These leave a range open, as in "claim 1 et seq".
const open_ends = [
  "et seq", "ff", "onward", "onwards", "or above", "or below", "or later", "or earlier",
  "and following", "and the following", ", etc",
]

// These begin a new clause, as in "The kettle of claim 1 having a lid".
const clause_words = [
  "wherein", "where", "whereby", "which", "with", "further", "comprising", "consisting",
  "including", "having", "characterized", "characterised",
]

// A number that comes before one of these doesn't count it, as in "claim 1, 2 or 3 to a patient".
const uncounted_words = [
  "and", "or", "to", "in", "into", "on", "onto", "at", "by", "for", "from", "as", "when", "that",
  "is", "are", "has", "have", "being", "comprises", "consists", "includes", "contains", "made",
  "adapted", "configured", "used",
]

// Without one of these, "claim 1 to 90" is taken for a range, which is the safer mistake.
const units = [
  "degree", "degrees", "deg", "c", "f", "k", "kelvin", "percent", "ppm", "wt", "times",
  "nm", "µm", "μm", "microns", "mm", "cm", "m", "km", "meters", "metres", "inches", "feet",
  "ml", "l", "liters", "litres", "mg", "g", "kg", "grams",
  "pa", "kpa", "mpa", "mbar", "bar", "psi", "atm", "torr",
  "v", "kv", "volts", "w", "kw", "watts", "hz", "khz", "mhz", "ghz", "rpm",
  "seconds", "minutes", "hours", "days",
]

// Finds the references in a visible text that's in lower case. What's marked is no part of one, and
// ends any list that comes before it.
pub fn find(written: Str) -> List<Reference> {
  text = marks.replaced(written, mark)
  var input = scan.new(text), found = List<Found>(), last_word: Str = ""
  while not input.is_at_end() {
    if input.eat(mark) {
      _ = input.eat_chars_while(c => marks.is_in_word(c) or c == '-')
      last_word = mark
      continue
    }

    word = input.eat_chars_while(unicode.is_letter)
    if word.is_empty() {
      _ = input.next()
      continue
    }

    if word == "claim" or word == "claims" {
      word_start = input.offset() - word.size
      lead = Lead.ending(text[..word_start])
      start = lead.start
      is_plural = input.eat("(s)") or word == "claims"
      if found.last() is some(last) and word_start < last.end {
        continue  // It's inside a range, as in "claims 1 to claim 3".
      } else if next_number(text, input.offset()) is some((joint, first)) and joint.is_empty() {
        if last_word == "between" { fail WordingError.range }
        list = number_list(text, first, is_plural, is_plural and lead.offers_choice())
        found.push(Found { ..list[0], start, word_start })
        found.extend(list[1..])
      } else if lead.names_preceding(is_plural) {
        if begins_with_number(text[input.offset()..]) { fail WordingError.unreadable }
        found.push(Found { item: :preceding, start, word_start, end: input.offset() })
      } else if not is_next_to_mark(text[..word_start], text[input.offset()..]) {
        if begins_with_number(text[input.offset()..]) { fail WordingError.unreadable }
        fail WordingError.stray_word
      }
    } else if is_garbled_claim(word, text[input.offset()..])
        or (found.last() is some(last)
          and ends_list_in_words(text, last.end, word, input.offset())) {
      fail WordingError.unreadable
    }

    last_word = word
  }

  grouped(text, found)
}

// Puts alternatives together in one reference. Commas only join those that lead up to an "or". A
// range is always read as alternatives, so it fails if one means all of its claims.
fn grouped(text: Str, found: [Found]) -> List<Reference> {
  var references = List<Reference>(), end = found.size, leads_to_or = false
  for at, first in reverse found {
    between = if at > 0 { text[found[at - 1].end..first.start] } else { "" }
    leads_to_or = is_or(between) or (leads_to_or and link_of(joint_of(between)) is some(:comma))
    if leads_to_or or first.is_bound { continue }

    items = found[at..end].map(each => each.item)
    if items.any(item => item is not :number(_)) and leads.ends_with_all(text[..first.word_start]) {
      fail WordingError.all_of_range
    }

    start = if items is [:number(_)] { first.word_start } else { first.start }
    references.push(Reference { start, end: found[end - 1].end, items })
    end = at
  }

  references.reverse()
  references
}

// Whether the text between two claims is "or" or "and/or", with no words that name anything.
fn is_or(between: Str) -> Bool {
  joint = without_part(between.trim_start())
  words = words_of(joint)
  words.has("or")
    and words.all(word => is_linking(word) or link_words.has(word))
    and joint.chars.all(c => c is 'a'..='z' | ' ' | ',' | '/' | '.' | '#')
}

// Whether a reference, after this text, is like "every one of claims 1 and 2".
pub fn means_all(before: Str, reference: Str) -> Bool {
  lead = before.lower_ascii() + reference.lower_ascii().cut_text("claim").0
  leads.ends_with_all(marks.replaced(lead, mark))
}

// Whether the word or number on either side of a "claim" is marked. One that's beyond a comma or a
// semicolon is in another phrase, and was marked for its own sake.
fn is_next_to_mark(before: Str, after: Str) -> Bool {
  (up_to_term, term) =
    unicode.split_suffix_where(unicode.split_suffix_where(before, is_in_gap).0, is_in_term)
  (up_to_term.ends_with(mark) and marks.ends_with_word(term))
    or unicode.split_prefix_where(after, is_in_gap).1.starts_with(mark)
}

fn is_in_gap(c: Char) -> Bool { not marks.is_in_word(c) and c is not ',' | ';' | '\x01' }

// A term is a whole word or number, such as "owner's", "last-mentioned" or "1,000".
fn is_in_term(c: Char) -> Bool { marks.is_in_word(c) or c is '-' | '\'' | '’' | '.' | ',' }

// Whether a number in any form comes next, after no more than a label and punctuation. One that
// follows a comma or a semicolon begins another phrase.
fn begins_with_number(text: Str) -> Bool {
  var input = scan.new(within_reach(text))
  while not input.is_at_end() {
    word = input.eat_chars_while(unicode.is_letter)
    if word.is_empty() {
      c = input.next() else break
      if c is ',' | ';' { return false }
      if unicode.category(c) is :decimal_number | :letter_number | :other_number { return true }
    } else if not labels.has(word) and word != "n" and word != "nr" {
      return is_number_word(word) or is_roman(word) or word == "l"  // A scan may read 1 as l.
    }
  }

  false
}

fn is_number_word(word: Str) -> Bool { number_words.has(word) or word.ends_with("teen") }

// Whether a word stands for "claim" and has a number, as in "cl. 1" or "ofclaim 1".
fn is_garbled_claim(word: Str, after: Str) -> Bool {
  singular = word.trim_suffix("s")
  is_claim = singular.ends_with("claim") and not other_words.has(singular)
  (is_claim or (word == "cl" and after.starts_with("."))) and begins_with_number(after)
}

// Whether the word that stops at `end` is like the last of "claim 1 or two", and counts nothing.
fn ends_list_in_words(text: Str, last_end: Size, word: Str, end: Size) -> Bool {
  is_number_word(word)
    and end - last_end <= within_reach(text[last_end..]).size
    and could_join(text[last_end..end - word.size])
    and ends_clause(text[end..])
}

// Reads on from the first number of a list such as "1, 2 or 4". A quantity mustn't be taken for a
// claim, as in "claim 1, 5 mm thick" or "claim 1 and 2 cups", so after the singular a list only
// counts as far as an "or", unless its clause ends with it. It fails if the number on either side
// of the list's end could belong on the other.
fn number_list(text: Str, first: Span, is_plural: Bool, is_choice: Bool) -> List<Found> {
  var spans: List<Span> = [first], links = List<Link>(), last = first
  var kept_count: Size = 1, is_closed = false, has_range = false
  var odd_range_start: Size? = none
  while next_number(text, last.end) is some((joint, next)) {
    link = link_of(joint) else break
    ends_range = links.last() is some(:dash | :up_to)

    // A measure may follow a whole list, as in "claims 1 to 3 to 90 degrees" or "1 to 3, 5 mm".
    is_whole = not is_plural or ends_range or (is_choice and links.last() is some(:either))
    may_end = (link is :up_to and is_whole) or (link is :comma and has_range)
    if may_end and is_measure(text[next.start..]) { break }

    is_range = is_plural and is_range_joint(joint) and not ends_range
    if link is :up_to | :dash and not is_range and odd_range_start is none {
      odd_range_start = spans.size - 1
    }

    closes_list = link is :either or (is_plural and link is :both)
    is_kept =
      closes_list or (is_plural and not is_closed) or (is_range and kept_count == spans.size)
    spans.push(next)
    links.push(link)
    if is_kept { kept_count = spans.size }
    is_closed = is_closed or closes_list
    has_range = has_range or is_range
    last = next
  }

  if ends_clause(text[last.end..]) {
    kept_count = spans.size
  } else if is_plural and kept_count == 1 and not is_cut_short(text[last.end..]) {
    fail WordingError.range  // The others are named in some way that isn't understood.
  }

  if odd_range_start is some(at) and at < kept_count { fail WordingError.range }
  links.truncate(kept_count - 1)
  last = spans[kept_count - 1]
  if is_open_ended(text[last.end..]) { fail WordingError.range }

  for at in 1..kept_count {
    number = spans[at]
    has_own_claim = text[spans[at - 1].end..number.start].contains("claim")
    if not has_own_claim and links.get(at) != :dash and runs_on(text, number) {
      fail WordingError.quantity(text[number.start..number.end])
    }
  }

  // This is how a list is written afresh, so its length mustn't cast doubt on it.
  is_standard = is_choice and links.filter(link => link is :either | :both) == [:either]
  if could_be_quantity(text, last, if is_standard { 2 } else { kept_count }) {
    fail WordingError.quantity(text[last.start..last.end])
  }

  if next_number(text, last.end) is some((_, next))
      and could_join(text[last.end..next.start])
      and not begins_quantity(text, next) {
    fail WordingError.quantity(text[next.start..next.end])
  }

  items_of(spans, links, is_choice or links.any(link => link is :dash | :up_to))
}

// Each link joins the number at its index to the next.
fn items_of(spans: [Span], links: [Link], is_bound: Bool) -> List<Found> {
  var found = List<Found>()
  for at, span in spans[..links.size + 1] {
    if at > 0 and links[at - 1] is :dash | :up_to { continue }

    is_range = links.get(at) is some(:dash | :up_to)
    found.push(Found {
      item: if is_range { :range(span, spans[at + 1]) } else { :number(span) },
      start: span.start,
      word_start: span.start,
      end: if is_range { spans[at + 1].end } else { span.end },
      is_bound: is_bound and at > 0,
    })
  }

  found
}

// Whether a mark stands where the list or range before this text would go on, as in "claims 1 \to
// 3".
fn is_cut_short(text: Str) -> Bool {
  (joint, some(_)) = text.first_bytes(max_joint_size).cut_text(mark) else return false
  is_link = link_of(joint.replace(" ", "")) is not none
    or words_of(joint).all(word => is_linking(word) or word == "et")
  is_link and joint.bytes.find_in(digits) is none and not is_counted(text)
}

// Whether the text between two numbers could make them one list, however it's phrased.
fn could_join(between: Str) -> Bool {
  words = words_of(between)
  ends_with_link = between.trim_end().bytes.last() is some(',' | ';' | '&')
    or (words.last() is some(word) and is_linking(word))
  ends_with_link
    and words.all(word => is_linking(word) or word.size == 1 or is_roman(word))
    and (between.bytes.find_in(list_marks) is not none or words.any(word => conjunctions.has(word)))
}

fn is_linking(word: Str) -> Bool {
  conjunctions.has(word) or asides.has(word) or labels.has(word)
}

fn is_roman(word: Str) -> Bool { word != "" and word.chars.all(c => c is 'i' | 'v' | 'x') }

// Whether a number is plainly a quantity, or begins a range of them, as in "5 to 10 parts".
fn begins_quantity(text: Str, number: Span) -> Bool {
  is_quantity(text[number.start..])
    or (next_number(text, number.end) is some((joint, next))
      and link_of(joint) is some(:dash | :up_to)
      and is_quantity(text[next.start..]))
}

// A comma alone doesn't make one, since "2,3" could be two claims.
fn is_quantity(text: Str) -> Bool {
  numerals = unicode.split_prefix_where(text, c => c is '0'..='9' | ',').0.trim_suffix(",")
  rest = text[numerals.size..]
  is_measure(text) or continues_number(rest) or is_counted(rest)
}

// Whether the last of a list's `count` numbers might not be a claim's. The further it is from the
// word "claim", the less it takes to doubt it.
fn could_be_quantity(text: Str, last: Span, count: Size) -> Bool {
  after = text[last.end..]
  next = first_word(from_next_word(after))
  is_measure(text[last.start..])
    or continues_number(after)
    or (count > 1 and is_counted(after))
    or (count > 2 and not next.is_empty() and may_be_counted(next))
}

// Whether the digits before this text are only part of a term such as "2.5", "2,000" or "2-ply".
fn continues_number(text: Str) -> Bool {
  text.bytes is ['.' | ',' | ':', '0'..='9', ..]
    or (text.strip_prefix("-") is some(rest) and rest.trim_prefix(mark).bytes is ['a'..='z', ..])
}

// Whether a number could begin a term such as "2H-pyran" or "2'-ol", or be an item's, as in "2) a
// cup".
fn runs_on(text: Str, number: Span) -> Bool {
  next = text[number.end..].chars.first() else return false
  unicode.is_letter(next)
    or is_dash(next)
    or term_marks.contains("{next}")
    or (next == ')' and not has_open_parenthesis(text[..number.start]))
}

fn has_open_parenthesis(text: Str) -> Bool {
  var closed = 0
  for byte in reverse text.bytes {
    if byte == ')' { closed += 1 }
    if byte == '(' { closed -= 1 }
    if closed < 0 { return true }
  }

  false
}

// Whether the number before this text counts something, as in "2 cups" or "2 or more lids".
fn is_counted(text: Str) -> Bool {
  noun = first_word(from_next_word(text))
  (noun.ends_with("s") and may_be_counted(noun))
    or ["or more", "or fewer", "or less"].any(words => goes_on_with(text, words))
}

fn may_be_counted(word: Str) -> Bool {
  not uncounted_words.has(word) and not clause_words.has(word)
}

// Returns the next number, if there's one close by, and what comes before it, without any label.
fn next_number(text: Str, at: Size) -> (Text, Span)? {
  start = at + try within_reach(text[at..]).bytes.find_in(digits)
  (joint_of(text[at..start]), Span { start, end: text.bytes.skip(start, digits) })
}

fn joint_of(between: Str) -> Text {
  joint = between.replace(" ", "")
  "{without_any(joint, labels)}"
}

// The "(a)" of "claim 1(a)" names a part of that claim.
fn without_part(text: Str) -> Str {
  if text.bytes is ['(', 'a'..='z', ')', ..] { text[3..] } else { text }
}

// Returns none if the numbers on either side of a joint have nothing to do with each other.
fn link_of(joint: Str) -> Link? {
  rest = without_part(joint)
  list_link(rest) else range_link(without_claim(rest))
}

fn without_claim(joint: Str) -> Str { without_any(joint, ["claims", "claim", "claim(s)"]) }

// Whether a joint is "to", "through" or a dash. Any other range is refused.
fn is_range_joint(joint: Str) -> Bool {
  link = without_claim(joint)
  link is "to" | "through" or (link != "" and link.chars.all(is_dash))
}

fn is_dash(c: Char) -> Bool { c == '−' or unicode.category(c) is :dash_punctuation }

table list_link(joint: Str) -> Link? {
  ","                                    => :comma
  "and" or ",and" or "&"                 => :both
  "or" or ",or" or "and/or" or ",and/or" => :either
  else                                   => none
}

// There are too many ways to write a dash to list them, so any symbol that doesn't end a phrase is
// taken for one.
fn range_link(joint: Str) -> Link? {
  if range_words.has(joint) { return :up_to }
  if joint.chars.any(unicode.is_letter) { return none }
  if joint.contains("..") or joint.contains("…") { return :dash }
  if phrase_marks.has(try joint.get(0)) { none } else { :dash }
}

fn without_any(text: Str, endings: [Str]) -> Str {
  from text, endings

  endings.filter_map(ending => text.strip_suffix(ending)).first() else text
}

// Whether the text begins with a number and its unit, as "90 degrees" and "1.5-2 bar" do.
fn is_measure(text: Str) -> Bool {
  (numerals, rest) = unicode.split_prefix_where(text, c => c is '0'..='9' | '.' | ',' | '-' | '–')
  if not numerals.bytes.last() is some('0'..='9') { return false }

  unit = from_next_word(rest)
  unit.starts_with("°") or unit.starts_with("%") or units.has(first_word(unit))
}

// Whether the number before this text has no noun or unit, and so can't be a quantity.
fn ends_clause(text: Str) -> Bool {
  rest = without_part(text).trim_start()
  first = rest.get(0) else return true
  if clause_marks.has(first) { return not rest[1..].trim_start().get(0) is some('0'..='9') }

  clause_words.has(first_word(from_next_word(rest)))
    or goes_on_with(rest, "in which")
    or rest.starts_with("or claim")
    or rest.starts_with("and claim")
}

fn is_open_ended(text: Str) -> Bool {
  open_ends.any(
    ending => text.trim_start().strip_prefix(ending) is some(rest) and ends_clause(rest)
  )
}
