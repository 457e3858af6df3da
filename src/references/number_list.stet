// Reads the numbers after "claim" or "claims", such as "1, 2 or 4", and leaves any quantity that
// follows them, as in "claim 1, 5 mm thick" or "claim 1 and 2 cups".
import ../wording_error { WordingError }
import ./joints { Link }
import ./quantities { ends_clause }
import ./words { Span, mark, max_joint_size, words_of }

// A list follows "claim", "claims", or words such as "any one of claims".
pub type Kind = singular | plural | choice

// A number after a list's first, and how it's joined to the one before. Only a range that can be
// renumbered has `ends_range`, so that of "claim 1 to 3" doesn't.
pub data Entry { link: Link, number: Span, ends_range: Bool }

pub data NumberList { kind: Kind, first: Span, rest: List<Entry> = [] }

// These leave a range open, as in "claim 1 et seq".
const open_ends = [
  "et seq", "ff", "onward", "onwards", "or above", "or below", "or later", "or earlier",
  "and following", "and the following", ", etc",
]

// Returns the numbers that are claims'. It fails if they can't be renumbered for certain.
pub fn read(text: Str, first: Span, kind: Kind) -> NumberList {
  var list = joined_numbers(text, first, kind)
  count = list.claims_after_first(text)
  following = list.rest.get(count)
  list.rest.truncate(count)

  if list.has_unknown_range(text, following) { fail WordingError.range }
  if list.doubtful_number(text) is some(number) {
    fail WordingError.quantity(text[number.start..number.end])
  }

  list
}

fn NumberList.last(self) -> Span { @rest.last()?.number else @first }

// Returns every number that's joined to the first, up to a measure that follows a whole list, as in
// "claims 1 to 3 to 90 degrees" or "claims 1 to 3, 5 mm thick".
fn joined_numbers(text: Str, first: Span, kind: Kind) -> NumberList {
  var list = NumberList { kind, first }, has_range = false
  while joints.next_number(text, list.last().end) is some((joint, number)) {
    link = joints.link_of(joint) else break
    may_end = (link is :up_to and not list.may_begin_range()) or (link is :comma and has_range)
    if may_end and quantities.is_measure(text[number.start..]) { break }

    ends_range = kind is not :singular and joints.is_range_joint(joint) and not list.ends_in_range()
    list.rest.push(Entry { link, number, ends_range })
    has_range = has_range or ends_range
  }

  list
}

fn NumberList.ends_in_range(self) -> Bool { @rest.last() is some(last) and last.link.is_range() }

// Whether a "to" after the list so far is taken for a range's, even if a unit follows.
fn NumberList.may_begin_range(self) -> Bool {
  match @kind {
    :singular => false
    :plural => not @ends_in_range()
    :choice => not @ends_in_range() and @rest.last()?.link != :either
  }
}

// Returns how many of `rest` are claims. They all are if the clause ends with them. Otherwise the
// list ends with the number or range after its last "or", or after "claims" its last "and" too.
fn NumberList.claims_after_first(self, text: Str) -> Size {
  if ends_clause(text[@last().end..]) { return @rest.size }

  is_plural = @kind is not :singular
  closing = @rest.find_last_where(
    entry => entry.link is :either or (is_plural and entry.link is :both)
  ) else return if is_plural { @rest.size } else { 0 }

  if @rest.get(closing + 1) is some(next) and next.ends_range { closing + 2 } else { closing + 1 }
}

// Whether the list, with the entry `following` it, takes in claims that it doesn't name in a known
// way, as "claim 1 to 3", "claim 1 et seq" and "claims 1 bis 3" do.
fn NumberList.has_unknown_range(self, text: Str, following: Entry?) -> Bool {
  after = text[@last().end..]
  is_lone_plural = @kind is not :singular and @rest.is_empty()
  @rest.any(is_odd_range)
    or (following is some(entry) and is_odd_range(entry))
    or is_open_ended(after)
    or (is_lone_plural and not ends_clause(after) and not is_cut_short(after))
}

fn is_odd_range(entry: Entry) -> Bool { entry.link.is_range() and not entry.ends_range }

fn is_open_ended(text: Str) -> Bool {
  next = text.trim_start()
  open_ends.any(ending => next.strip_prefix(ending) is some(rest) and ends_clause(rest))
}

// Whether a mark stands where the list or range before this text would go on, as in "claims 1 \to
// 3".
fn is_cut_short(text: Str) -> Bool {
  (joint, some(_)) = text.first_bytes(max_joint_size).cut_text(mark) else return false
  is_link = joints.link_of(joint.replace(" ", "")) is not none
    or words_of(joint).all(word => joints.is_linking(word) or word == "et")
  is_link and joint.bytes.find_in(joints.digits) is none and not quantities.is_counted(text)
}

// Returns the first number that could belong on either side of the list's end.
fn NumberList.doubtful_number(self, text: Str) -> Span? {
  @term_or_item(text) else @last_if_quantity(text) else @next_if_claim(text)
}

// Finds a listed number such as the 2 of "claim 1 or 2H-pyran". The dash of a range is no hyphen.
fn NumberList.term_or_item(self, text: Str) -> Span? {
  var previous = @first
  for at, entry in @rest {
    has_own_claim = text[previous.end..entry.number.start].contains("claim")
    begins_range = @rest.get(at + 1)?.link == :dash
    if not has_own_claim
        and not begins_range
        and quantities.could_be_term_or_item(text, entry.number) {
      return entry.number
    }

    previous = entry.number
  }

  none
}

// Finds the 3 of "claim 1, 2 or 3 cups". A choice with one "or" is how a list is written afresh, so
// its length mustn't cast doubt on it.
fn NumberList.last_if_quantity(self, text: Str) -> Span? {
  is_standard = @kind is :choice
    and @rest.count(entry => entry.link is :either) == 1
    and not @rest.any(entry => entry.link is :both)
  count = if is_standard { 2 } else { @rest.size + 1 }
  if quantities.could_be_quantity(text, @last(), count) { @last() } else { none }
}

// Finds the 2 of "claim 1 and 2 heated", which isn't in the list, and isn't plainly a quantity.
fn NumberList.next_if_claim(self, text: Str) -> Span? {
  end = @last().end
  (_, next) = try joints.next_number(text, end)
  could_be_listed = joints.could_join(text[end..next.start])
  if could_be_listed and not quantities.begins_quantity(text, next) { next } else { none }
}

// Whether the list names alternatives however its numbers are joined.
pub fn NumberList.is_choice(self) -> Bool {
  @kind is :choice or @rest.any(entry => entry.ends_range)
}
