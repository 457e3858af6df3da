// Refuses words that a reader could take for a reference, but that can't be renumbered.
import scan
import unicode
import ../marks
import ../wording_error { WordingError }
import ./joints
import ./quantities
import ./words { Word, mark, within_reach }

// A claim's number that's written in one of these ways is refused, since it can't be rewritten.
const number_words = [
  "one", "two", "three", "four", "five", "six", "seven", "eight", "nine", "ten", "eleven", "twelve",
  "twenty", "thirty", "forty", "fifty", "sixty", "seventy", "eighty", "ninety",
]

// These aren't "claim" run together with the word before it, as "ofclaim" is.
const other_words = ["reclaim", "disclaim", "proclaim", "acclaim", "exclaim", "counterclaim"]

// For a "claim" that has a list. "Between claims 1 and 3" is a range.
pub fn check_before_list(word: Word) {
  if word.previous == "between" { fail WordingError.range }
}

// For a "claim" that has no list, as in "any preceding claim (2)".
pub fn check_no_number(text: Str, word: Word) {
  if begins_with_number(text[word.end..]) { fail WordingError.unreadable }
}

// For a "claim" that's in no reference, which only a mark can excuse.
pub fn check_stray_claim(text: Str, word: Word) {
  if is_next_to_mark(text[..word.start], text[word.end..]) { return }
  check_no_number(text, word)
  fail WordingError.stray_word
}

// For any other word. `last_end` is where the latest reference ends.
pub fn check_other_word(text: Str, word: Word, last_end: Size?) {
  if is_garbled_claim(text, word)
      or (last_end is some(end) and spells_last_of_list(text, word, end)) {
    fail WordingError.unreadable
  }
}

// Whether a word stands for "claim" and has a number, as in "cl. 1" or "ofclaim 1".
fn is_garbled_claim(text: Str, word: Word) -> Bool {
  (singular, after) = (word.letters.trim_suffix("s"), text[word.end..])
  is_claim = singular.ends_with("claim") and not other_words.has(singular)
  (is_claim or (word.letters == "cl" and after.starts_with("."))) and begins_with_number(after)
}

// Whether a word is like the last of "claim 1 or two", and counts nothing.
fn spells_last_of_list(text: Str, word: Word, list_end: Size) -> Bool {
  is_number_word(word.letters)
    and word.end - list_end <= within_reach(text[list_end..]).size
    and joints.could_join(text[list_end..word.start])
    and quantities.ends_clause(text[word.end..])
}

// Whether a number in any form comes next, after no more than a label and punctuation. One that
// follows a comma or a semicolon begins another phrase.
fn begins_with_number(text: Str) -> Bool {
  var input = scan.new(within_reach(text))
  while not input.is_at_end() {
    word = input.eat_chars_while(unicode.is_letter)
    if word.is_empty() {
      c = input.next() else break
      if c is ',' | ';' { return false }
      if unicode.category(c) is :decimal_number | :letter_number | :other_number { return true }
    } else if not joints.labels.has(word) and word != "n" and word != "nr" {
      // A scan may read 1 as l.
      return is_number_word(word) or joints.is_roman(word) or word == "l"
    }
  }

  false
}

fn is_number_word(word: Str) -> Bool { number_words.has(word) or word.ends_with("teen") }

// Whether the word or number on either side of a "claim" is marked. One that's beyond a comma or a
// semicolon is in another phrase, and was marked for its own sake.
fn is_next_to_mark(before: Str, after: Str) -> Bool {
  (up_to_term, term) =
    unicode.split_suffix_where(unicode.split_suffix_where(before, is_in_gap).0, is_in_term)
  (up_to_term.ends_with(mark) and marks.ends_with_word(term))
    or unicode.split_prefix_where(after, is_in_gap).1.starts_with(mark)
}

fn is_in_gap(c: Char) -> Bool { not marks.is_in_word(c) and c is not ',' | ';' | '\x01' }

// A term is a whole word or number, such as "owner's", "last-mentioned" or "1,000".
fn is_in_term(c: Char) -> Bool { marks.is_in_word(c) or c is '-' | '\'' | '’' | '.' | ',' }
