// Finds the numbers by which a text cites claims, and refuses those that renumbering would spoil.
import scan
import unicode
import ./wording

// Where a claim's number stands in a text.
pub data Span { start: Size, end: Size }

const digits = ascii_set("0123456789")
const vague_words = ["preceding", "previous", "foregoing", "above"]
const number_links = ["", " ", " no. ", " nos. ", " number ", " #"]
const list_links = [", or ", ", and ", " or ", " and ", " and/or ", ", ", ","]
const dashes = ["-", "–", " - ", " – "]
const range_words = [" to ", " through "]

// Finds the numbers that follow "claim" or "claims" in a text that's tidy and in lower case.
pub fn cited_numbers(text: Str) -> List<Span> {
  var input = scan.new(text), spans = List<Span>(), is_after_vague_word = false
  while not input.is_at_end() {
    word = input.eat_chars_while(unicode.is_letter)
    if word.is_empty() {
      _ = input.next()
      continue
    }

    if word == "claim" or word == "claims" {
      if number_after(text, input.offset(), number_links) is some(first) {
        spans.append(number_list(text, first, is_plural: word == "claims"))
      } else if is_after_vague_word {
        fail wording.WordingError.range
      }
    }

    is_after_vague_word = vague_words.has(word)
  }

  spans
}

// Reads on from the first number of a list such as "1, 2 or 4". A quantity mustn't be taken for a
// claim, as in "claim 1, 5 mm thick" or "claim 1 and 2 cups", so after the singular a list only
// counts as far as an "or".
fn number_list(text: Str, first: Span, is_plural: Bool) -> List<Span> {
  var spans: List<Span> = [first], last = first, kept_count: Size = 1, is_closed = false
  while number_after(text, last.end, list_links) is some(next) {
    link = text[last.end..next.start]
    closes_list = link.contains("or") or (is_plural and link.contains("and"))
    spans.push(next)
    if closes_list or (is_plural and not is_closed) { kept_count = spans.size }
    is_closed = is_closed or closes_list
    last = next
  }

  spans.truncate(kept_count)
  end = spans[kept_count - 1].end
  if number_after(text, end, dashes) is not none { fail wording.WordingError.range }
  if is_plural and number_after(text, end, range_words) is not none {
    fail wording.WordingError.range
  }

  spans
}

// Finds a number that's joined to the text before `at` by one of the links.
fn number_after(text: Str, at: Size, links: [Str]) -> Span? {
  for link in links {
    if not text[at..].starts_with(link) { continue }
    start = at + link.size
    end = text.bytes.skip(start, digits)
    if end > start { return Span { start, end } }
  }

  none
}
