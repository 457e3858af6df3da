// All that the user works on: the claims, and the examples that they're compared with.
import unicode
import ./cleaning
import ./coverage
import ./outline { Outline }

// `letter` heads an example's column in the chart.
pub table Kind | title: Str          | letter: Str {
  product      | "Product"           | "P"
  earlier      | "Earlier invention" | "E"
}

pub data Example { kind: Kind, name: Text, features: Set<Text> = Set() }

pub data Draft { tree: Outline = Outline.new(), examples: List<Example> = [] }

// The features that are in use. Names that differ only in case are one feature, which keeps the
// spelling that came first, so that the rest of the program can compare them exactly.
pub type Vocabulary { by_key: Map<Text, Text> = Map() }

pub fn Vocabulary.new() -> Vocabulary { Vocabulary {} }

pub fn Vocabulary.names(self) -> List<Text> { @by_key.values() }

// Reads a list such as "lid; Spout". It isn't split at commas, since chemical names have those.
// What can't be seen is dropped, so that it can't tell two names apart.
pub fn Vocabulary.read_list(edit self, typed: Str) -> List<Text> {
  var names = Set<Text>()
  for part in typed.split(';') {
    name = cleaning.visible(part)
    if not name.is_empty() { names.add(@spelling(name)) }
  }

  names.keys()
}

fn Vocabulary.spelling(edit self, name: Str) -> Text {
  @by_key.get_or_insert(unicode.name_key(name), name)
}

pub fn Draft.vocabulary(self) -> Vocabulary {
  var known = Vocabulary.new()
  for item in @tree.claims {
    for name in item.introduces + item.mentions { _ = known.spelling(name) }
  }

  for example in @examples {
    for name in example.features { _ = known.spelling(name) }
  }

  known
}

pub fn Draft.matches(self, at: Size, example: Size) -> Bool {
  claim result == coverage.covers(@tree.claims, at, @examples[example].features)

  coverage.matches(@tree, at, @examples[example].features)
}

pub fn Draft.column(self, example: Size) -> List<Bool> {
  claim result.size == @tree.claims.size
  claim every at in 0..result.size {
    result[at] == coverage.covers(@tree.claims, at, @examples[example].features)
  }

  coverage.column(@tree, @examples[example].features)
}

// Returns a short name for each example, such as P1, P2 and E1.
pub fn Draft.labels(self) -> List<Text> {
  var counts = Map<Kind, Int>()
  @examples.map(example => {
    counts.increment(example.kind)
    "{example.kind.letter}{counts[example.kind]}"
  })
}

test "a feature keeps its first spelling" {
  kettle = Example { kind: :product, name: "Acme", features: Set.of(["LED ring"]) }
  var known = Draft { examples: [kettle] }.vocabulary()
  expect known.read_list(" led  Ring;; 1,3-diene; Lid; lid ") == ["LED ring", "1,3-diene", "Lid"]
  expect known.names() == ["LED ring", "1,3-diene", "Lid"]
}

test "nothing that's invisible makes a name another feature" {
  var known = Vocabulary.new()
  _ = known.read_list("steam sensor")
  for code in 0x80..0x1_0000 {
    hidden = Char.of(u32(code)) else continue
    if not unicode.is_default_ignorable(hidden) { continue }
    for typed in ["{hidden}steam sensor", "steam sen{hidden}sor", "steam {hidden} sensor{hidden}"] {
      expect known.read_list("{typed}; {hidden}") == ["steam sensor"]
    }
  }
}

test "each kind of example is counted by itself" {
  examples = [Kind.product, Kind.earlier, Kind.product].map(kind => Example { kind, name: "x" })
  expect Draft { examples }.labels() == ["P1", "E1", "P2"]
}
