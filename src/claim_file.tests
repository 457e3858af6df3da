import ./cleaning

const sample: [u8] = embed "../examples/kettle.txt"

test "the sample is written just as it was read" {
  text = sample.utf8() else panic("the sample isn't UTF-8")
  loaded = read(text)
  expect loaded.contents.tree.size() == 7 and loaded.contents.labels() == ["P1", "P2", "E1", "E2"]
  expect write(loaded.contents) == text and not loaded.was_renumbered
}

test "a list from a word processor is read, and renumbered" {
  loaded = read(
    "\u{feff}1.\tA pot comprising:\r\n  a lid; and\r\n\r\n  1.5 m of cord.\r\n4.\r\nTap of claim 1.\r\n"
  )
  expect write(loaded.contents)
    == "1. A pot comprising: a lid; and 1.5 m of cord.\n\n2. Tap of claim 1.\n"
  expect loaded.was_renumbered
}

test "a file whose lines end in carriage returns has a claim on each" {
  expect write(read("2. A pot.\r5. A cup.\r").contents) == "1. A pot.\n\n2. A cup.\n"
}

test "a file means the same whichever of Unicode's line breaks it uses" {
  line_break = each("\r\n", "\r", "\x0b", "\x0c", "\u{85}", "\u{2028}", "\u{2029}")
  text = each(sample.utf8_lossy(), "1. A pot\n   mentions: 5 wt.\n\nProduct: Acme Inc.\n")
  expect read(text.replace("\n", line_break)) == read(text)
  expect read("1. A pot.{line_break}{line_break}milk") fails LineError { number: 3, .. }
}

test "a page break at the start of a line doesn't count as another line" {
  expect read("1. A pot.\n\x0c2. A cup.\nmilk") fails LineError { number: 3, .. }
}

test "a claim's tags go with it as it's renumbered" {
  loaded = read("2. Lid of claim 5.\nintroduces: lid\nmentions: base\n5. A pot.\nintroduces: base")
  expect write(loaded.contents)
    == "1. A pot.\n   introduces: base\n\n2. Lid of claim 1.\n   introduces: lid\n   mentions: base\n"
}

test "labels and features are read in any case" {
  loaded = read("1. A pot.\nIntroduces: Lid\nintroduces: lid; tap\nPRODUCT: Urn\nHas: LID")
  expect write(loaded.contents)
    == "1. A pot.\n   introduces: Lid; tap\n\nProduct: Urn\n   has: Lid\n"
}

test "a line that would be lost is refused" {
  expect read("What is claimed is:\n1. A pot.") fails LineError { number: 1, .. }
  expect read("1. A pot.\nintroduce: lid") fails LineError { number: 2, .. }
  expect read("1. A pot.\nhas: lid") fails LineError { number: 2, .. }
  expect read("1. A pot.\nProduct: Urn\nmentions: lid") fails LineError { number: 3, .. }
  expect read("Product: ") fails LineError { number: 1, .. }
  expect read("1. A pot.\n\n2. Lid of claim 1-3.") fails LineError { number: 3, .. }
}

test "a line that could be the rest of a claim isn't taken for a tag or an example" {
  gap = each("\n", "\r\n", "\n\n", "\n  ")
  rest = each(
    "product: a pot.",
    "product: a pot",
    "PRODUCT: a pot.",
    "earlier invention: a pot.",
    "introduces: a gas.",
    "mentions: a pot.",
    "has: a lid.",
  )

  expect read("1. A method comprising making a{gap}{rest}") fails LineError { number: 2..=3, .. }
  expect read("1. A way to make a\nProduct: a pot.") fails LineError { number: 2, .. }
  expect read("1. A way that\nintroduces: a gas; and\nmentions: it.") fails LineError {
    number: 3,
    ..,
  }
}

test "a claim's numbered steps aren't taken for claims" {
  expect read("10. A method comprising:\n1. heating; and\n2. cooling.") fails LineError {
    number: 2,
    ..,
  }
}

test "a claim with no period can still have tags and examples after it" {
  expect write(read("1. A pot\nintroduces: lid\n2. A cup\nProduct: Urn").contents)
    == "1. A pot\n   introduces: lid\n\n2. A cup\n\nProduct: Urn\n"

  saved =
    "1. A pot\n" + each("   introduces: 5 wt.\n", "   mentions: a.\n", "\nProduct: Acme Inc.\n")
  expect write(read(saved).contents) == saved
}

// Words that would be part of the format at the start of a line.
table Word | text: Str {
  plain    | "pot"
  product  | "product:"
  earlier  | "earlier invention:"
  tag      | "introduces:"
  has      | "has:"
  unknown  | "comprising:"
}

table Space | text: Str {
  same_line | " "
  new_line  | "\n"
  indented  | "\n\t"
  new_block | "\r\n\r\n"
}

test "wherever its lines break, a claim is read whole or refused" (words: List<(Space, Word)>) {
  text = "1. A" + words.map(((space, word)) => "{space.text}{word.text}").join("") + " lid."
  loaded = read(text) catch _ {
    expect words.any(((space, word)) => space != :same_line and word is not :plain | :unknown)
    return
  }

  expect write(loaded.contents) == "{cleaning.tidy(text)}\n"
}

test "however its steps are numbered and laid out, a claim is read whole or refused" {
  opening = each("10. A method comprising:", "10. A method comprising")
  gap = each("\n", "\r\n", "\n\t", "\n\n  ")
  joint = each(";", ",", "; and", " or")
  (first, second) = each(("1.", "2."), ("11.", "12."), ("1)", "2)"), ("a.", "b."))
  text = "{opening}{gap}{first} {each("heating", "Heating")}{joint}{gap}{second} cooling."
  loaded = read(text) catch _ {
    expect first is "1." | "11."
    return
  }

  expect "10{write(loaded.contents)[1..]}" == "{cleaning.tidy(text)}\n"
}

// What comes between two claims when they're copied from a page.
table Gap    | text: Str {
  line_break | "\n"
  blank_line | "\r\n\r\n"
  space      | " "
  spaces     | " \t "
  no_break   | "\u{a0}"
  hidden     | "\u{200b} \u{ad}"
}

test "however claims are laid out, each gets its row, or a line that has two is named" (
  claims: List<(Gap, Bool)>,
) {
  var text = "1. A pot.", line: Int = 1, crowded_line: Int? = none
  for at, (gap, is_wrapped) in claims {
    line += gap.text.count("\n")
    if not gap.text.contains("\n") and crowded_line is none { crowded_line = line }
    text.add(
      "{gap.text}{at * 7 + 2}. The pot of claim 1,{if is_wrapped { "\n" } else { " " }}with a lid."
    )
    if is_wrapped { line += 1 }
  }

  if crowded_line is some(expected) {
    expect read(text) fails LineError { number, .. } and number == expected
  } else {
    expect read(text).contents.tree.size() == claims.size + 1
  }
}

test "of two lines that each have two claims, the first is named" {
  expect read("1. A pot. 2. A pan,\nwith a lid. 3. A cup.") fails LineError { number: 1, .. }
  expect read("1. A pan,\nwith a lid. 2. A cup.") fails LineError { number: 2, .. }
}

test "a line that begins with a mark is more of the claim above it" {
  first = "1. A method comprising{each("", ":", ": heating.")}"
  rest = each(`\2. Stirring.`, `\product: a pot.`, `\introduces: a gas.`)
  expect write(read("{first}{each("\n", "\n\n", "\n   ")}{rest}").contents) == "{first} {rest}\n"
}

test "a listing leaves out just the backslashes that begin a word or a number" {
  (saved, listed) = each(
    (`\A (\2) 1-\3 \étui`, "A (2) 1-3 étui"),
    (`A C:\\temp`, `A C:\temp`),
    (`A a\b 1\2 é\b \ \. \(a) b\`, `A a\b 1\2 é\b \ \. \(a) b\`),
    ("A e\u{301}\\b", "A e\u{301}\\b"),
  )

  contents = read("1. {saved}").contents
  expect listing(contents.tree) == "1. {listed}\n" and write(contents) == "1. {saved}\n"
}

test "a claim that was saved unfinished still opens" {
  saved = "1. A pot{each("", ":", ";", ",", " and")}\n\n2. a cup.\n"
  expect write(read(saved).contents) == saved
}

// Text that looks like part of the format, for when it's in a wording or a name.
table Trap  | text: Str {
  nothing   | ""
  heading   | "\n2. "
  tag       | "\nmentions: "
  example   | "\nProduct: "
  separator | ";"
  period    | "."
  mark      | "\u{feff}"
  backslash | "\\"
  marked    | " \\claim \\2"
}

data Typed { before: Text, trap: Trap, after: Text }

fn Typed.text(self) -> Text { "{@before}{@trap.text}{@after}" }

test "whatever is typed is read back" (
  claims: List<(Typed, u8?, Role, Typed)>,
  examples: List<(Kind, Typed, Typed)>,
) {
  var contents = Draft {}, known = Vocabulary.new()
  for (words, parent, role, features) in claims {
    count = contents.tree.size()
    opening = if parent is some(n) and count > 0 { "Pot of claim {n % count + 1} " } else { "" }
    at = contents.tree.add(Wording.parse(opening + words.text())) catch _ { continue }
    contents.tree.set_tags(at, role, known.read_list(features.text()))
  }

  for (kind, typed_name, features) in examples {
    name = cleaning.tidy(typed_name.text())
    if name.is_empty() { continue }
    contents.examples.push(Example {
      kind,
      name,
      features: Set.of(known.read_list(features.text())),
    })
  }

  expect read(write(contents)) == Loaded { contents, was_renumbered: false }
}

test "a name that's opened is read back, though part of it can't be seen" {
  loaded = read("Product:\u{200b} Urn")
  expect read(write(loaded.contents)) == loaded
}

test "a damaged file is refused, or loses nothing at the next save" (at: u16, byte: u8) {
  var damaged = copy sample
  damaged[at % sample.size] = byte
  loaded = read(damaged.utf8_lossy()) catch _ { return }
  expect read(write(loaded.contents)).contents == loaded.contents
}

test "wherever an invisible character is put in a claim or its tags, the file reads the same" {
  text = "10. A pot with\na base.\nintroduces: base\n20. Lid of claim 10\n30. Tap of claim 20.\n"
  hidden = each("\u{ad}", "\u{200b}", "\u{200e}", "\u{202c}", "\u{fe0f}", "\u{feff}")
  for at in 0..=text.size {
    expect read("{text[..at]}{hidden}{text[at..]}") == read(text)
  }
}

test "an example's name keeps its joiners" {
  saved = "Product: می\u{200c}جوشد\n"
  expect write(read(saved).contents) == saved
}
