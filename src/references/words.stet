// Looks at the words of a text in lower case, in which each mark has been replaced by `mark`.
import scan
import unicode
import ../marks

// Where a claim's number stands in a text.
pub data Span { start: Size, end: Size }

// Stands for a backslash that marks ordinary text. No wording has this character.
pub const mark = "\x01"

// A run of letters, with the one before it. The `end` of "claim(s)" is after its parenthesis.
pub data Word { letters: Str, start: Size, end: Size, previous: Str }

pub fn Word.is_claim(self) -> Bool { @letters is "claim" | "claims" }

// Whether a word that `is_claim` is "claims" or "claim(s)".
pub fn Word.is_plural(self) -> Bool { @end - @start > "claim".size }

pub type Words { input: scan.Scanner, previous: Str = "" }

// Goes through the words that aren't marked.
pub fn unmarked(text: Str) -> Words { Words { input: scan.new(text) } }

pub Words is Iterator {
  fn next(edit self) -> Word? {
    loop {
      start = @input.offset()
      letters = @input.eat_chars_while(unicode.is_letter)
      if not letters.is_empty() {
        if letters is "claim" | "claims" { _ = @input.eat("(s)") }
        word = Word { letters, start, end: @input.offset(), previous: @previous }
        @previous = letters
        return word
      }

      if @input.eat(mark) {
        _ = @input.eat_chars_while(c => marks.is_in_word(c) or c == '-')
        @previous = mark
      } else {
        _ = try @input.next()
      }
    }
  }
}

// Numbers that are further apart than this aren't in one list or range.
pub const max_joint_size = 48

// Returns as much of a text as could be part of a reference that comes before it.
pub fn within_reach(text: Str) -> Str { text.first_bytes(max_joint_size).cut_text(mark).0 }

pub fn first_word(text: Str) -> Str { unicode.split_prefix_where(text, unicode.is_letter).0 }

pub fn words_of(text: Str) -> List<Str> {
  unicode.split_where(text, c => not unicode.is_letter(c)).filter(word => word != "")
}

// These two read past a mark. The "cups" of "claim 1 or 2 \cups" was always ordinary text, and
// still casts doubt on the 2.
pub fn from_next_word(text: Str) -> Str { text.trim_start().trim_prefix(mark) }

pub fn goes_on_with(text: Str, words: Str) -> Bool {
  from_next_word(text).first_bytes(max_joint_size).replace(mark, "").starts_with(words)
}
