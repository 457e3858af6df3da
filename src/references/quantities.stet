// Tells a claim's number from a quantity, or from the start of a term, by what comes after it.
import unicode
import ./joints { is_dash, link_of, next_number, without_part }
import ./words { Span, first_word, from_next_word, goes_on_with, mark }

const clause_marks = ascii_set(",.;:)")

// These begin a new clause, as in "The kettle of claim 1 having a lid".
const clause_words = [
  "wherein", "where", "whereby", "which", "with", "further", "comprising", "consisting",
  "including", "having", "characterized", "characterised",
]

// A number that comes before one of these doesn't count it, as in "claim 1, 2 or 3 to a patient".
const uncounted_words = [
  "and", "or", "to", "in", "into", "on", "onto", "at", "by", "for", "from", "as", "when", "that",
  "is", "are", "has", "have", "being", "comprises", "consists", "includes", "contains", "made",
  "adapted", "configured", "used",
]

// Without one of these, "claim 1 to 90" is taken for a range, which is the safer mistake.
const units = [
  "degree", "degrees", "deg", "c", "f", "k", "kelvin", "percent", "ppm", "wt", "times",
  "nm", "µm", "μm", "microns", "mm", "cm", "m", "km", "meters", "metres", "inches", "feet",
  "ml", "l", "liters", "litres", "mg", "g", "kg", "grams",
  "pa", "kpa", "mpa", "mbar", "bar", "psi", "atm", "torr",
  "v", "kv", "volts", "w", "kw", "watts", "hz", "khz", "mhz", "ghz", "rpm",
  "seconds", "minutes", "hours", "days",
]

// What a number runs straight into. One that `casts_doubt` makes any number look like a quantity.
// One that `spoils_list` does so to a listed number, which has no "claim" of its own.
table Suffix | casts_doubt: Bool | spoils_list: Bool {
  nothing    | false             | false
  digits     | true              | false  // "2.5" and "2,000", but also the list "1,2,3"
  word       | true              | true   // "2-ply"
  symbol     | false             | true   // "2H-pyran" and "2'-ol", but also "claim 2a"
}

fn Suffix.starting(text: Str) -> Suffix {
  if text.bytes is ['.' | ',' | ':', '0'..='9', ..] { return :digits }
  if text.strip_prefix("-") is some(rest) and rest.trim_prefix(mark).bytes is ['a'..='z', ..] {
    return :word
  }

  if text.chars.first() is some(next) and continues_term(next) { :symbol } else { :nothing }
}

fn continues_term(c: Char) -> Bool {
  match c {
    '\'' | '\u{2018}' | '\u{2019}' | '\u{201b}' | '\u{ff07}' => true  // apostrophes
    '`' | '\u{b4}' => true  // the accents that are typed for them
    '\u{2032}'..='\u{2037}' | '\u{2057}' => true  // primes
    '\u{2043}' => true  // a hyphen that isn't a dash
    else => unicode.is_letter(c) or is_dash(c)
  }
}

// Whether a listed number could begin a term, or be an item's, as in "2) a cup".
pub fn could_be_term_or_item(text: Str, number: Span) -> Bool {
  after = text[number.end..]
  Suffix.starting(after).spoils_list
    or (after.starts_with(")") and not has_open_parenthesis(text[..number.start]))
}

fn has_open_parenthesis(text: Str) -> Bool {
  var closed = 0
  for byte in reverse text.bytes {
    if byte == ')' { closed += 1 }
    if byte == '(' { closed -= 1 }
    if closed < 0 { return true }
  }

  false
}

// Whether the last of a list's `count` numbers might not be a claim's. The further it is from the
// word "claim", the less it takes to doubt it.
pub fn could_be_quantity(text: Str, last: Span, count: Size) -> Bool {
  after = text[last.end..]
  next = first_word(from_next_word(after))
  is_measure(text[last.start..])
    or Suffix.starting(after).casts_doubt
    or (count > 1 and is_counted(after))
    or (count > 2 and not next.is_empty() and may_be_counted(next))
}

// Whether a number is plainly a quantity, or begins a range of them, as in "5 to 10 parts".
pub fn begins_quantity(text: Str, number: Span) -> Bool {
  is_quantity(text[number.start..])
    or (next_number(text, number.end) is some((joint, next))
      and link_of(joint) is some(:dash | :up_to)
      and is_quantity(text[next.start..]))
}

// A comma alone doesn't make one, since "2,3" could be two claims.
fn is_quantity(text: Str) -> Bool {
  numerals = unicode.split_prefix_where(text, c => c is '0'..='9' | ',').0.trim_suffix(",")
  rest = text[numerals.size..]
  is_measure(text) or Suffix.starting(rest).casts_doubt or is_counted(rest)
}

// Whether the text begins with a number and its unit, as "90 degrees" and "1.5-2 bar" do.
pub fn is_measure(text: Str) -> Bool {
  (numerals, rest) = unicode.split_prefix_where(text, c => c is '0'..='9' | '.' | ',' | '-' | '–')
  if not numerals.bytes.last() is some('0'..='9') { return false }

  unit = from_next_word(rest)
  unit.starts_with("°") or unit.starts_with("%") or units.has(first_word(unit))
}

// Whether the number before this text counts something, as in "2 cups" or "2 or more lids".
pub fn is_counted(text: Str) -> Bool {
  noun = first_word(from_next_word(text))
  (noun.ends_with("s") and may_be_counted(noun))
    or ["or more", "or fewer", "or less"].any(words => goes_on_with(text, words))
}

fn may_be_counted(word: Str) -> Bool {
  not uncounted_words.has(word) and not clause_words.has(word)
}

// Whether the number before this text has no noun or unit, and so can't be a quantity.
pub fn ends_clause(text: Str) -> Bool {
  rest = without_part(text).trim_start()
  first = rest.get(0) else return true
  if clause_marks.has(first) { return not rest[1..].trim_start().get(0) is some('0'..='9') }

  clause_words.has(first_word(from_next_word(rest)))
    or goes_on_with(rest, "in which")
    or rest.starts_with("or claim")
    or rest.starts_with("and claim")
}
