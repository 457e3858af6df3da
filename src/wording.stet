// The words of one claim, with its references to other claims picked out so that they can be
// renumbered. Claims are named by position, which is one less than the number that a reader sees.
import unicode
import ./references

// A reference to the claim at `target`, and the words from there up to the next reference.
pub data Citation { target: Size, after: Text }

// "The kettle of claim 3, with a lid" has the opening "The kettle of claim " and one citation.
pub data Wording { opening: Text, citations: List<Citation> = [] }

pub type WordingError = blank | bad_number(Text) | range

pub WordingError is Shown {
  fn text(self) -> Text {
    match self {
      :blank => "a claim needs some wording"
      :bad_number(number) => "there's no claim {number}"
      :range => "a range of claims can't be renumbered, so cite each one, as in \"claim 1 or 2\""
    }
  }
}

// These end the subject of an independent claim, as in "A kettle comprising a lid".
const transitions = [", ", ":", " comprising", " consisting", " including", " having", " wherein"]

// These join a subject to its parent, as in "The kettle of claim 1".
const parent_links = [" of", " according to", " as claimed in", " as recited in", " as in"]

// Puts text on one line, with single spaces and no control characters.
pub fn tidy(text: Str) -> Text {
  unicode
    .split_where(text, c => c.is_space() or c.is_unsafe_to_print())
    .filter(word => not word.is_blank())
    .join(" ")
}

pub fn Wording.parse(typed: Str) -> Wording {
  text = tidy(typed)
  if text.is_empty() { fail WordingError.blank }

  spans = references.cited_numbers(text.lower_ascii())
  var citations = List<Citation>()
  for i, span in spans {
    written = text[span.start..span.end]
    target = position_of(written) else fail WordingError.bad_number(written)
    end = spans.get(i + 1)?.start else text.size
    citations.push(Citation { target, after: text[span.end..end] })
  }

  Wording { opening: text[..(spans.first()?.start else text.size)], citations }
}

// Returns the position that a claim's number stands for.
pub fn position_of(number: Str) -> Size? {
  value = try number.parse_digits(10)
  if value == 0 { none } else { Size.of(value - 1) }
}

pub fn Wording.text(self) -> Text {
  var text = @opening
  for citation in @citations { text.add("{citation.target + 1}{citation.after}") }
  text
}

// The first claim that a wording cites is the one that it depends on.
pub fn Wording.parent(self) -> Size? { @citations.first()?.target }

// Whether it cites the claim at `target`, and that isn't its parent.
pub fn Wording.also_cites(self, target: Size) -> Bool {
  @parent() != target and @citations.any(citation => citation.target == target)
}

// Returns the wording with another parent or with none, in which case "The kettle of claim 1, with
// a lid" becomes "A kettle, with a lid". Returns none if it already cites the new parent, or would
// read as citing other claims than it should, and so has to be reworded by hand.
pub fn Wording.with_parent(self, parent: Size?) -> Wording? {
  claim if result is some(changed) {
    changed.parent() == parent and changed.citations.size <= max(@citations.size, 1)
  }

  // Two references that named different claims never come to name the same one.
  claim if result is some(changed) {
    every a in 0..changed.citations.size {
      every b in 0..a {
        @citations[a].target == @citations[b].target
          or changed.citations[a].target != changed.citations[b].target
      }
    }
  }

  // From one parent to another, nothing changes but that number.
  claim if parent is some(target) and @citations.size > 0 and not @also_cites(target) {
    result is some(changed)
      and changed.opening == @opening
      and changed.citations.size == @citations.size
      and changed.citations[0].after == @citations[0].after
      and every c in 1..@citations.size { changed.citations[c] == @citations[c] }
  }

  var changed = self
  match (@citations.first(), parent) {
    (none, none) => return changed
    (some(_), some(target)) => {
      if @also_cites(target) { return none }
      changed.citations[0].target = target
      return changed
    }
    (none, some(target)) => changed = dependent_form(@opening, target)
    (some(first), none) => {
      if @citations.size > 1 { return none }
      changed = Wording { opening: tidy(independent_subject(@opening) + first.after) }
    }
  }

  reread = Wording.parse(changed.text()) catch _ { return none }
  if reread == changed { changed } else { none }
}

// Suggests how a child of this claim should begin, as in "The kettle of claim 3,".
pub fn Wording.child_opening(self, at: Size) -> Text {
  if @citations.is_empty() {
    "{dependent_form(@opening, at).opening}{at + 1},"
  } else {
    "{@opening}{at + 1},"
  }
}

fn dependent_form(text: Str, parent: Size) -> Wording {
  end = transitions.filter_map(word => text.find_bytes(word)).min() else text.trim_suffix(".").size
  (subject, rest) = (text[..end].trim(), text[end..])
  noun = subject.strip_prefix("A ") else subject.strip_prefix("An ")
  opening = if noun is some(bare) { "The {bare} of claim " } else { "{subject} of claim " }
  after = if rest.starts_with(" ") { ",{rest}" } else { "{rest}" }
  Wording { opening: opening.trim_start(), citations: [Citation { target: parent, after }] }
}

// Turns an opening such as "The kettle of claim " into "A kettle".
fn independent_subject(opening: Str) -> Text {
  before_word = opening.lower_ascii().cut_last('c').0.size  // No label such as "no." has a c.
  linked = opening[..before_word].trim()
  subject = parent_links.filter_map(link => linked.strip_suffix(link)).first() else linked
  noun = subject.strip_prefix("The ") else return subject
  if noun.get(0) is some('a' | 'e' | 'i' | 'o' | 'u') { "An {noun}" } else { "A {noun}" }
}
