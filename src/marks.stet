// A backslash at the start of a word or a number marks it as ordinary text, as in "any \claim".
// Any other backslash is an ordinary character.
import unicode

// Returns the text as a reader should have it.
pub fn removed(text: Str) -> Text { replaced(text, "") }

pub fn replaced(text: Str, stand_in: Str) -> Text {
  parts = text.split('\\').list()
  var changed = "{parts[0]}"
  for i in 1..parts.size {
    is_mark = begins_with_word(parts[i]) and not ends_with_word(parts[i - 1])
    changed.add(if is_mark { stand_in } else { `\` })
    changed.add(parts[i])
  }

  changed
}

pub fn begins_with_mark(text: Str) -> Bool {
  text.strip_prefix(`\`) is some(rest) and begins_with_word(rest)
}

// Letters, their accents and numerals make up words and numbers.
pub fn is_in_word(c: Char) -> Bool { unicode.category(c).label[0] is 'L' | 'M' | 'N' }

fn begins_with_word(text: Str) -> Bool { text.chars.first() is some(c) and is_in_word(c) }

// A character has at most four bytes, so there's no need to go through a long text.
pub fn ends_with_word(text: Str) -> Bool {
  text.last_bytes(4).chars.last() is some(c) and is_in_word(c)
}
