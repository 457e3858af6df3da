// The text file that holds a draft. It's a numbered list of claims as a patent has them, with tags
// below each, and then the examples. README.md shows one.
import unicode
import ./citation { Scope }
import ./cleaning
import ./draft { Draft, Example, Kind, Vocabulary }
import ./marks
import ./numbering { Numbered, Renumbered }
import ./outline { Claim, Outline, Role }
import ./wording { Wording }

// `was_renumbered` is true if any claim now has another number than it had in the file.
pub data Loaded { contents: Draft, was_renumbered: Bool }

pub data LineError { number: Int, problem: Text }

pub LineError is Shown {
  fn text(self) -> Text { "line {@number}: {@problem}" }
}

// A claim as it's being read. Its words may go on over several lines.
type Paragraph {
  line_number: Int,
  position: Size,
  words: Text,
  introduces: List<Text> = [],
  mentions: List<Text> = [],
}

// What the line before was part of.
type Section = start | words | tags | example

type Reader {
  section: Section = :start,
  paragraphs: List<Paragraph> = [],
  examples: List<Example> = [],
  known: Vocabulary = Vocabulary.new(),
}

const indent = "   "

// A claim whose line ends with one of these may go on with a numbered step.
const before_a_step = [":", ";", ",", " and", " or"]

pub fn write(contents: Draft) -> Text {
  var blocks = List<Text>()
  for at, item in contents.tree.claims {
    tags = Role.all.map(role => feature_line(role.name, item.tags(role)))
    blocks.push(claim_line(at, item) + "\n" + tags.join(""))
  }

  for example in contents.examples {
    blocks.push(
      "{example.kind.title}: {example.name}\n" + feature_line("has", example.features.keys())
    )
  }

  blocks.join("\n")
}

// Returns the claims alone, with no tags, examples or marks, as they'd be sent to an attorney.
pub fn listing(tree: Outline) -> Text {
  List.filled_by(tree.size(), at => printed(at, tree.claims[at]) + "\n").join("\n")
}

// Returns a claim's number and wording, with no marks.
pub fn printed(at: Size, item: Claim) -> Text { marks.removed(claim_line(at, item)) }

fn claim_line(at: Size, item: Claim) -> Text { "{at + 1}. {item.wording.text()}" }

fn feature_line(label: Str, features: [Text]) -> Text {
  if features.is_empty() { "" } else { "{indent}{label}: {features.join("; ")}\n" }
}

// A line that isn't understood is refused, because the next save would drop it.
pub fn read(text: Str) -> Loaded {
  var reader = Reader {}
  plain = with_line_feeds(text)
  lines = plain.lines()
  for index, written in lines {
    line = cleaning.visible(written)
    if not is_as_saved(written, lines.get(index - 1)) { reader.check_not_words(index + 1, line) }
    reader.read_line(index + 1, line, written)
  }

  positions = reader.paragraphs.map(paragraph => paragraph.position).sorted()
  claims = reader.paragraphs.map(paragraph => paragraph.numbered(positions))
  Renumbered { tree, renumbering } = numbering.renumber(claims)
  Loaded {
    contents: Draft { tree, examples: reader.examples },
    was_renumbered: renumbering.old_positions != outline.positions(tree.size()),
  }
}

// Word processors and old systems end lines in other ways, which `tidy` would take for spaces. A
// page break at the start of a line isn't another line.
fn with_line_feeds(text: Str) -> Text {
  single = text.replace("\r\n", "\n").replace("\n\x0c", "\n")
  unicode
    .split_where(single, c => c is '\x0b'..='\r' | '\u{85}' | '\u{2028}' | '\u{2029}')
    .join("\n")
}

fn Paragraph.numbered(self, positions: [Size]) -> Numbered {
  words = Wording.parse(@words, Scope { own: @position, positions }) catch e {
    fail LineError { number: @line_number, problem: "{e}" }
  }

  item = Claim { wording: words, introduces: @introduces, mentions: @mentions }
  Numbered { position: @position, item }
}

// Whether a line begins a claim, a tag or an example just as `write` does. It's then taken for one
// even after a claim that has no period, so that whatever was saved can be opened.
fn is_as_saved(written: Str, line_before: Str?) -> Bool {
  label = written.cut(':').0
  if label.strip_prefix(indent) is some(name) { return Role.from_name(name) is not none }
  line_before == ""
    and (claim_heading(written) is not none or Kind.all.any(kind => kind.title == label))
}

// Refuses a line such as "product: a pot." after "1. A way to make a", or "1. heating" after "5. A
// method comprising:". Either guess could be wrong, and would change the claim with no warning.
fn Reader.check_not_words(self, number: Int, line: Str) {
  unfinished = @paragraphs.last() else return
  if @section is :example or unfinished.words.ends_with(".") { return }

  could_be_step = @section is :words
    and claim_heading(line) is not none
    and before_a_step.any(ending => unfinished.words.ends_with(ending))
  if could_be_step or could_be_label_or_words(line) {
    problem =
      "this could be the rest of claim {unfinished.position + 1}, so join it to the line above, "
        + "or end that claim with a period. A backslash (\\) before its first word also joins it"
    fail LineError { number, problem }
  }
}

fn could_be_label_or_words(line: Str) -> Bool {
  (label, some(_)) = line.cut(':') else return false
  name = label.lower_ascii()
  is_example = example_kind(name) is not none
  is_tag = Role.from_name(name) is not none or name == "has"
  ((is_example or is_tag) and line.ends_with(".")) or (is_example and label == name)
}

// `line` is what can be seen of `written`. An example's name keeps the rest, such as its joiners.
fn Reader.read_line(edit self, number: Int, line: Str, written: Str) {
  if line.is_empty() { return }

  if claim_heading(line) is some((position, words)) {
    check_one_claim(number, words)
    @paragraphs.push(Paragraph { line_number: number, position, words })
    @section = :words
    return
  }

  if written.cut(':').1 is some(value)
      and @read_labeled(number, line.cut(':').0.lower_ascii(), value) {
    return
  }

  // A claim is one sentence, so a misspelled tag after its period isn't taken for more words.
  if @section is :words
      and edit @paragraphs.last() is some(last)
      and (not last.words.ends_with(".") or marks.begins_with_mark(line)) {
    check_one_claim(number, line)
    return last.words.add(" {line}")
  }

  fail LineError { number, problem: "expected a numbered claim, a tag or an example" }
}

// Reading the whole wording would refuse this too, but could only name the claim's first line.
fn check_one_claim(number: Int, words: Str) {
  wording.check_one_claim(words) catch e { fail LineError { number, problem: "{e}" } }
}

// Reads a line such as "3. The kettle of claim 1".
fn claim_heading(line: Str) -> (Size, Str)? {
  (first_word, rest) = line.cut(' ')
  position = try wording.position_of(try first_word.strip_suffix("."))
  (position, rest else "")
}

fn example_kind(label: Str) -> Kind? {
  Kind.all.first_where(kind => kind.title.lower_ascii() == label)
}

// Returns false if the label isn't one of the format's.
fn Reader.read_labeled(edit self, number: Int, label: Str, value: Str) -> Bool {
  if example_kind(label) is some(kind) {
    name = cleaning.tidy(value)
    if name.is_empty() {
      fail LineError { number, problem: "an example needs a name" }
    }

    @examples.push(Example { kind, name })
    @section = :example
  } else if Role.from_name(label) is some(role) {
    if @section is :start | :example {
      fail LineError { number, problem: "this belongs under a claim" }
    }

    edit last = @paragraphs[@paragraphs.size - 1]
    edit tags = if role is :introduces { last.introduces } else { last.mentions }
    for feature in @known.read_list(value) { tags.push_unique(feature) }
    @section = :tags
  } else if label == "has" {
    if @section is not :example {
      fail LineError { number, problem: "this belongs under an example" }
    }

    @examples[@examples.size - 1].features.extend(@known.read_list(value))
  } else {
    return false
  }

  true
}
