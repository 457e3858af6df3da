// The text between two numbers is a joint. It says whether they're in one list or range.
import unicode
import ./words { Span, within_reach, words_of }

// How a number is joined to the one before it.
pub type Link = comma | both | either | dash | up_to

pub fn Link.is_range(self) -> Bool { self is :dash | :up_to }

pub const digits = ascii_set("0123456789")
const phrase_marks = ascii_set(",.;:()[]")
const list_marks = ascii_set(",;&")

// A joint is compared with these two lists once its spaces are gone, so they have none.
pub const labels = ["no.", "no", "nos.", "nos", "number", "numbers", "#"]

const range_words = [
  "to", "through", "thru", "throughto", "till", "until", "upto", "uptoandincluding",
  "toandincluding", "throughandincluding", "upthrough",
]

// A number that has only these between it and a claim's may be another claim's, as in "claim 1 or
// alternatively 2". It takes a conjunction, a comma or a semicolon to join them.
const conjunctions = ["and", "or", "nor", "plus", "well", "to", "through", "thru", "bis"]

const asides = [
  "alternatively", "optionally", "preferably", "especially", "particularly", "particular", "also",
  "either", "else", "even", "above", "as", "in", "of", "up",
]

// These may be repeated after an "or", as in "according to claim 1 or according to claim 2".
const link_words = [
  "according", "accordance", "with", "per", "claimed", "recited", "defined", "described", "set",
  "forth",
]

// Returns the next number, if there's one close by, and what comes before it, without any label.
pub fn next_number(text: Str, at: Size) -> (Text, Span)? {
  start = at + try within_reach(text[at..]).bytes.find_in(digits)
  (joint_of(text[at..start]), Span { start, end: text.bytes.skip(start, digits) })
}

pub fn joint_of(between: Str) -> Text {
  joint = between.replace(" ", "")
  "{without_any(joint, labels)}"
}

// The "(a)" of "claim 1(a)" names a part of that claim.
pub fn without_part(text: Str) -> Str {
  if text.bytes is ['(', 'a'..='z', ')', ..] { text[3..] } else { text }
}

// Returns none if the numbers on either side of a joint have nothing to do with each other.
pub fn link_of(joint: Str) -> Link? {
  rest = without_part(joint)
  list_link(rest) else range_link(without_claim(rest))
}

table list_link(joint: Str) -> Link? {
  ","                                    => :comma
  "and" or ",and" or "&"                 => :both
  "or" or ",or" or "and/or" or ",and/or" => :either
  else                                   => none
}

// There are too many ways to write a dash to list them, so any symbol that doesn't end a phrase is
// taken for one.
fn range_link(joint: Str) -> Link? {
  if range_words.has(joint) { return :up_to }
  if joint.chars.any(unicode.is_letter) { return none }
  if joint.contains("..") or joint.contains("…") { return :dash }
  if phrase_marks.has(try joint.get(0)) { none } else { :dash }
}

// Whether a joint is "to", "through" or a dash. Any other range is refused.
pub fn is_range_joint(joint: Str) -> Bool {
  link = without_claim(joint)
  link is "to" | "through" or (link != "" and link.chars.all(is_dash))
}

pub fn is_dash(c: Char) -> Bool { c == '−' or unicode.category(c) is :dash_punctuation }

fn without_claim(joint: Str) -> Str { without_any(joint, ["claims", "claim", "claim(s)"]) }

fn without_any(text: Str, endings: [Str]) -> Str {
  from text, endings

  endings.filter_map(ending => text.strip_suffix(ending)).first() else text
}

// Whether the text between two claims is "or" or "and/or", with no words that name anything.
pub fn is_or(between: Str) -> Bool {
  joint = without_part(between.trim_start())
  words = words_of(joint)
  words.has("or")
    and words.all(word => is_linking(word) or link_words.has(word))
    and joint.chars.all(c => c is 'a'..='z' | ' ' | ',' | '/' | '.' | '#')
}

// Whether the text between two numbers could make them one list, however it's phrased.
pub fn could_join(between: Str) -> Bool {
  words = words_of(between)
  ends_with_link = between.trim_end().bytes.last() is some(',' | ';' | '&')
    or (words.last() is some(word) and is_linking(word))
  ends_with_link
    and words.all(word => is_linking(word) or word.size == 1 or is_roman(word))
    and (between.bytes.find_in(list_marks) is not none or words.any(word => conjunctions.has(word)))
}

pub fn is_linking(word: Str) -> Bool {
  conjunctions.has(word) or asides.has(word) or labels.has(word)
}

pub fn is_roman(word: Str) -> Bool { word != "" and word.chars.all(c => c is 'i' | 'v' | 'x') }
