// The helpers that run the view with no terminal, and the tests of its layout and of finding one's
// way around. Each other subject has a file in tests/.
import system { FakeDisk }
import ./claim_file
import ./tests/samples { lid_and_spout, lid_or_spout, pots, sample }

with Fs, Disk, FileInfo, FileControl = FakeDisk.new()

pub const up = "\x1b[A"
pub const down = "\x1b[B"
pub const right = "\x1b[C"
pub const home = "\x1b[H"
pub const end = "\x1b[F"
pub const page_up = "\x1b[5~"
pub const page_down = "\x1b[6~"
pub const escape = "\x1b"
pub const clear_line = "\x15"

pub data Screen { state: App, session: ui.Session }

pub fn Screen.of(text: [u8], size: (Int, Int) = (80, 24)) -> Screen {
  Fs.files["claims.txt"] = copy text
  Screen { state: App.open("claims.txt"), session: ui.Session.new(size) }
}

// Types the keys, and returns the text on the screen.
pub fn Screen.press(edit self, keys: Str) -> Text {
  @session.send_keys(keys)
  edit state = @state
  @session.render((edit provider) => with ui.View = edit provider { show(edit state) }).text()
}

// Types the keys, and returns each row of the chart as its flag, its number and its marks.
pub fn Screen.chart_after(edit self, keys: Str) -> List<Text> {
  var rows = List<Text>()
  for line in @press(keys).lines()[3..] {
    if not line.starts_with("│") { break }
    words = line.words().list()
    number = words.first_where(word => word.trim_suffix(".").to_int() is not none) else continue
    marks = words.filter(word => ["●", "▲", "·"].any(mark => word.starts_with(mark)))
    rows.push("{if words.has("!") { "!" } else { "" }}{number} {marks.join(" ")}".trim())
  }

  rows
}

// Types the keys, and returns each row of the outline up to the comma or period that ends its
// reference.
pub fn Screen.outline_after(edit self, keys: Str) -> List<Text> {
  rows = @press(keys).lines()[3..3 + @state.contents.tree.size()]
  rows.map(
    row => "{row.char_list()[4..].map(c => "{c}").join("").cut_text(", with").0.cut_text(".  ").0}"
  )
}

// Types keys that should be refused with this message, and change nothing.
pub fn Screen.expect_refused(edit self, keys: Str, message: Str) {
  before = @file()
  expect @press(keys).contains(message)
  expect @file() == before and not @state.is_unsaved() and not @state.was_edited()
}

pub fn Screen.file(self) -> Text { claim_file.write(@state.contents.value) }

pub fn Screen.claims(self) -> List<Text> { @file().trim().split_text("\n\n").map(line => "{line}") }

pub fn Screen.wordings(self) -> List<Text> {
  @state.contents.tree.claims.map(item => item.wording.text())
}

test "the chart shows what each claim matches, and which are flagged" {
  var screen = Screen.of(sample)
  expect screen.chart_after("") == [
    "1. ● ● ▲ ·", "2. ● ● · ·", "3. ● · · ·", "4. · ● · ·", "!5. · ● · ·", "6. · ● · ▲",
    "7. · ● · ·",
  ]
  expect screen.press("").contains("│ └ 3. The electric kettle of claim 2")
  expect screen.press("").contains("! 1 flagged")
}

test "the chart scrolls both ways" {
  claims = List.filled_by(40, at => "{at + 1}. A pot.\n").join("")
  var screen = Screen.of(claims + "Product: Urn\n".repeat(30))
  shown = screen.press(end + right.repeat(40))
  expect shown.contains("40. A pot.") and shown.contains("P30") and shown.contains("-30 of 30")
}

test "the paging keys go ten claims at a time, and every key stops at the ends" {
  var screen = Screen.of(List.filled_by(25, at => "{at + 1}. A pot.\n").join(""))
  for (key, number) in [
    (page_down, 11),
    (page_down, 21),
    (page_down, 25),
    (page_up, 15),
    (home, 1),
    (up, 1),
    (end, 25),
  ] {
    expect screen.press(key).contains("Claim {number} ") and screen.state.selected == number - 1
  }

  expect screen.press("").contains("claims 17-25 of 25")
}

test "claims that are too deep for the window are indented alike, after an ellipsis" {
  chain = List.filled_by(13, at => "{at + 2}. The pot of claim {at + 1}.\n").join("")
  var screen = Screen.of("1. A pot.\n" + chain)
  shown = screen.press(end)
  indent = "  ".repeat(8) + "└ "
  expect shown.contains("│   {indent}10. The pot")
  for number in 11..=14 { expect shown.contains("│   …{indent}{number}. The pot") }
  expect shown.contains("No features are tagged, so it matches") and shown.contains("everything.")
}

test "a screen of any size can be drawn" (columns: u8, rows: u8) {
  var screen = Screen.of(sample, (Int(columns), Int(rows)))
  _ = screen.press("jj")
}

test "the panels explain the selected claim and example" {
  var screen = Screen.of(sample)
  shown = screen.press("jj" + right)
  expect shown.contains("Inherits: vessel (1); heater (1); lid (2)")
  expect shown.contains("It lacks: steam sensor")
  expect screen.press("kk" + right).contains("It anticipates claim 1")
}

test "Enter shows a claim against every example" {
  var screen = Screen.of(sample)
  shown = screen.press("j\r")
  expect shown.contains("Claim 2 covers it.") and shown.contains("It lacks: heater; lid")
  expect screen.press("q").contains("Examples") and not screen.session.has_quit()
}

test "r shows a claim's flags, what it inherits, what else it cites and each example" {
  var screen = Screen.of("""
    1. A pot.
       introduces: pot
    2. A cup.
       introduces: cup
    3. A kit comprising the cup of claim 2 and the pot of claim 1.
       mentions: pot

    Product: Mug
       has: cup; pot

    Product: Beaker
       has: cup
    """)

  shown = screen.press(end + "r")
  expect shown.contains("! Not introduced: pot") and shown.contains("Inherits: cup (2)")
  expect shown.contains("Also cites, but doesn't inherit from: claim 1")
  (before, some(beaker)) = shown.cut_text("P2 Beaker") else panic("there's no Beaker")
  expect before.cut_text("P1 Mug").1 is some(mug) and mug.contains("Claim 3 covers it.")
  expect beaker.contains("It lacks: pot")
}

test "the help has every key, on a small terminal" {
  var screen = Screen.of("")
  shown = screen.press("?")
  for command in Command.all { expect shown.contains("{command.key} {command.help}") }
}

test "citing another parent in the wording moves the claim" {
  var screen = Screen.of(sample)
  expect screen.press("je{clear_line}Lid of claim 7.\r")
    .contains("Claim 2 is now 6, under claim 5.")
  expect screen.file().contains("7. The electric kettle of claim 6, wherein the lid")
}

test "a file opens with each claim after all that it cites" {
  var screen = Screen.of(lid_and_spout + "4. The pot of claims 2 and 3, with a cord.")
  shown = screen.press("")
  expect shown.contains("├ 2. The pot of claim 1, with a spout.")
  expect shown.contains("└ 3. The pot of claim 1, with a lid.")
  expect shown.contains("└ 4. The pot of claims 3 and 2, with a cord.")
    and shown.contains("unsaved")
}

test "new wording can't cite its own claim or a later one, and its text stays" {
  (typed, message) = each(
    ("The pot of claim 1 or 3, with a lid.", "claim 2 would come before claim 3, which it cites."),
    ("The pot of claim 1 or 2, with a lid.", "claim 2 would cite itself."),
    ("The pot of claim 2, with a lid.", "so claim 2 can't cite claim 2."),
  )

  var screen = Screen.of(lid_and_spout)
  screen.expect_refused("je{clear_line}{typed}\r", message)
  expect screen.press("").contains(typed)
}

const too_small = "The window is too small."

test "a terminal of 10 rows shows the chosen claim with its cells" {
  var screen = Screen.of(sample, (80, 10))
  expect screen.press("").lines().any(line => line.contains("1. An") and line.contains("●   ●   ▲"))
  expect screen.press(down).lines().any(line => line.contains("2. The") and line.contains("●   ·"))
}

test "a terminal of 3 rows says that it's too small, and q still quits" {
  var screen = Screen.of(sample, (80, 3))
  expect screen.press("").contains(too_small)
  _ = screen.press("q")
  expect screen.session.has_quit()
}

test "any window shows the chosen claim's number and a cell, or says that it's too small" {
  (columns, rows) = each(
    (80, each(1..14)),
    (each(24, 30, 40), each(1, 3, 6, 9, 10, 12)),
    (each(6..24), each(10, 24)),
  )

  // Each leaves claim 3 chosen. A long message takes rows from the chart.
  keys = each(
    "jj",
    "jji",
    "jj<q",
    "vjj\r",
    "jje{clear_line}claim 1-3\r",
    "jje{clear_line}claim 1 days\r",
  )
  var screen = Screen.of(sample, (columns, rows))
  shown = screen.press(keys)
  has_row = shown.lines().any(line => line.contains(" 3.") and line.contains("●"))
  says_too_small = shown.words().list().join(" ").contains(too_small)
  expect has_row != says_too_small and not shown.contains("1-0")
  if columns == 80 and rows >= 10 { expect has_row }
}

test "v, < and > don't move a claim that has several alternatives" {
  var screen =
    Screen.of(each(lid_and_spout, "1. A pot.\n2. A pan.\n3. A cup.\n") + "4. Cord of claim 3 or 2.")
  screen.expect_refused(end + each("v", "<", ">"), "several alternatives, so edit its wording")
  expect screen.state.mode is :browsing
}

test "a claim stands under the nearest claim that all of its routes pass through" {
  var screen =
    Screen.of(lid_or_spout + "5. A pan.\n6. The pot or pan of claim 4 or 5, with a ring.")
  expect screen.outline_after("") == [
    "1. A pot",
    "├ 2. The pot of claim 1",
    "├ 3. The pot of claim 1",
    "└ 4. The pot of claim 2 or 3",
    "5. A pan",
    "6. The pot or pan of claim 4 or 5",
  ]
}

test "a claim follows its alternatives into another branch, and out again" {
  var screen = Screen.of(lid_or_spout + "5. The pot of claim 1, with a tap.")
  expect screen.outline_after("jj>")[1..] == [
    "├ 2. The pot of claim 1",
    "│ ├ 3. The pot of claim 2",
    "│ └ 4. The pot of claim 2 or 3",
    "└ 5. The pot of claim 1",
  ]

  expect screen.outline_after("vkk\r")[1..] == [
    "├ 2. The pot of claim 1",
    "├ 3. The pot of claim 1",
    "├ 4. The pot of claim 1",
    "└ 5. The pot of claim 2 or 4",
  ]
}

test "a claim can't be made to depend on one that has a route through it" {
  var screen = Screen.of(lid_or_spout)
  screen.expect_refused(
    each("jvjj\r", "je{clear_line}Lid of claim 4.\r", "je{clear_line}Lid of claim 1 or 4.\r"),
    "so claim 2 can't cite claim 4.",
  )
}

test "the details say which alternatives give a match or a flag, or that no route fits" {
  var screen = Screen.of(pots)
  expect screen.chart_after("") == ["1. ● ● ●", "2. · · ●", "3. ● · ·", "4. ● · ·", "!5. · · ●"]
  expect screen.press("jjj").contains("Inherits: vessel (1)  ")
  expect screen.press("").contains("matches through claim 3.")
  expect screen.press(right).contains("no route fits")
  expect screen.press(right).contains("It lacks: handle  ")

  shown = screen.press("j\r")
  expect shown.contains("! Not introduced: lid (because of claims 1, 3 and 4)")
  expect shown.contains("Claim 5 covers it. It matches through claims 1 and 2.")
}

test "a claim whose routes share no feature isn't said to match everything" {
  text = "1. A pot.\nintroduces: a\n2. A pan.\nintroduces: b\n3. Use of claim 1 or 2.\nProduct: Urn"
  var screen = Screen.of(text)
  shown = screen.press(end)
  expect shown.contains("No feature is on every route.") and shown.contains("no route fits")

  var shared = Screen.of(text.replace(": b", ": a"))
  expect shared.press(end).contains("Inherits: a (1 or 2)")
}

test "a new claim between alternatives has them rewritten, and they're saved as they are" {
  var screen = Screen.of(pots)
  expect screen.press("jawith a hinge.\r").contains("Added claim 3.")
  expect screen.wordings()[2..] == [
    "The pot of claim 2, with a hinge.",
    "The pot of claim 1, with a spout.",
    "The pot of claim 2 or 4, with a handle.",
    "The pot of any one of claims 1, 2, 4 or 5, with a knob on the lid.",
  ]

  chart = screen.chart_after("s")
  var reopened = Screen.of(copy Fs.files["claims.txt"])
  expect reopened.chart_after("") == chart and reopened.wordings() == screen.wordings()
}

test "a claim with alternatives stays below them, and follows one that's moved" {
  var screen = Screen.of(pots)
  screen.expect_refused("jjj<", "so edit its wording instead.")
  screen.expect_refused(">", "so edit its wording instead.")
  screen.expect_refused("K", "claim 4 would come before claim 3, which it cites.")
  expect screen.outline_after("k>") == [
    "1. A pot",
    "├ 2. The pot of claim 1",
    "│ ├ 3. The pot of claim 2",
    "│ └ 4. The pot of claim 2 or 3",
    "└ 5. The pot of any preceding claim",
  ]

  expect screen.chart_after("") == ["1. ● ● ●", "2. · · ●", "3. ·- · ·", "4. ·- · ·", "!5. · · ●"]
  expect screen.press(end).contains("lid (because of claim 1)")
}

test "\"preceding\" is every claim in a new claim, and every lower one in a reworded claim" {
  var screen = Screen.of(lid_and_spout + "4. A pan.")
  expect screen.outline_after("nUse of any preceding claim.\r")[4]
    == "5. Use of any preceding claim"
  expect screen.outline_after("kke{clear_line}Pot of any previous claim.\r")[2..]
    == ["└ 3. Pot of any previous claim", "4. A pan", "5. Use of any preceding claim"]
  expect screen.press("a").contains("Pot of claim 3, ")
  _ = screen.press(escape)
  expect screen.press("kke{clear_line}Pot of any preceding claim.\r").contains("no claim precedes")
}

test "a claim that only one claim precedes is an ordinary dependent" {
  var screen = Screen.of("1. A pot.\n2. The pot of any preceding claim, with a lid.\n3. A pan.")
  (keys, expected) =
    each(("j<", "A pot, with a lid."), ("jvj\r", "The pot of claim 2, with a lid."))
  _ = screen.press(keys)
  expect screen.wordings().has(expected)
}

test "an edit is refused if a reference would be misread once it was rewritten" {
  var screen =
    Screen.of(lid_and_spout + "4. A kit in which the pot of any preceding claim holds tea.")
  screen.expect_refused("jawith a hinge.\r", "claim 4 would be misread once its reference")
}

test "deleting an alternative takes it out of other claims, and undo puts it back" {
  var screen = Screen.of(pots)
  expect screen.chart_after("jl\r")
    == ["1. ·- ·- ●", "2. · · ●", "3. ·- · ·", "4. ·- · ·", "5. · · ●"]
  expect screen.press("d").contains("Deleted claim 2. That changed claims 4 and 5, now 3 and 4.")
  expect screen.outline_after("") == [
    "1. A pot",
    "├ 2. The pot of claim 1",
    "│ └ 3. The pot of claim 2",
    "└ 4. The pot of any preceding claim",
  ]

  expect screen.press("u").contains("4. The pot of claim 2 or 3, with a handle.")
}

// Returns the keys that give a claim new words, from the top of the list.
fn rewording(number: Int, words: Str) -> Text { "{"j".repeat(number - 1)}e{clear_line}{words}\r" }

const lid_and_hinge = """
  1. A pot.
  2. The pot of claim 1, with a lid.
  3. The pot of claim 2, with a hinge.

  """

test "a claim that's broadened at the end of its branch keeps its number and its words" {
  reference = each("claim 1 or 2", "any preceding claim")
  var screen = Screen.of(
    lid_and_hinge.replace("hinge", "spout") + "4. The pot of any preceding claim, with a knob."
  )

  expect screen.outline_after(rewording(3, "The pot of {reference}, with a spout.")) == [
    "1. A pot",
    "├ 2. The pot of claim 1",
    "├ 3. The pot of {reference}",
    "└ 4. The pot of any preceding claim",
  ]

  expect screen.press("").contains("Claim 3 is under claim 1.")
  expect screen.outline_after("u")[2] == "│ └ 3. The pot of claim 2"
}

test "a claim that's reworded to a higher level goes just after the branch that it leaves" {
  text = lid_and_hinge + "4. The pot of claim 1, with a spout.\n5. A pan."
  (hinge, spout) = ("The pot of claim 1, with a hinge.", "The pot of claim 1, with a spout.")
  (keys, expected) = each(
    (rewording(3, hinge), [hinge, spout, "A pan."]),
    (rewording(3, "A jar with a hinge."), [spout, "A jar with a hinge.", "A pan."]),
    ("jjvkk\r", [spout, hinge, "A pan."]),  // `v` makes it the last child.
  )

  var screen = Screen.of(text)
  _ = screen.press(keys)
  expect screen.wordings()[2..] == expected.map(words => "{words}")
}

const vent_spout_and_knob = lid_and_hinge + """
  4. The pot of claim 2, with a vent.
  5. The pot of claim 1, with a spout.
  6. The pot of any preceding claim, with a knob.
  """

test "a claim that's broadened passes only the rest of the branch that it leaves" {
  var screen = Screen.of(vent_spout_and_knob)
  _ = screen.press(rewording(3, "The pot of claim 1 or 2, with a hinge."))
  expect screen.claims()[2..] == [
    "3. The pot of claim 2, with a vent.",
    "4. The pot of claim 1 or 2, with a hinge.",
    "5. The pot of claim 1, with a spout.",
    "6. The pot of any preceding claim, with a knob.",
  ]
}

test "a claim that's broadened follows a later sibling that it cites, unless that depends on it" {
  var screen = Screen.of(vent_spout_and_knob)
  screen.expect_refused(
    rewording(3, "The pot of claim 2 or 6, with a hinge."),
    "so claim 3 can't cite claim 6.",
  )

  _ = screen.press("{clear_line}The pot of claim 2 or 5, with a hinge.\r")
  expect screen.claims()[2..] == [
    "3. The pot of claim 2, with a vent.",
    "4. The pot of claim 1, with a spout.",
    "5. The pot of claim 2 or 4, with a hinge.",
    "6. The pot of any preceding claim, with a knob.",
  ]
}

test "a claim that's broadened takes along one that has it as an alternative" {
  var screen = Screen.of("""
    1. A pot.
       introduces: pot
    2. The pot of claim 1, with a lid.
       introduces: lid
    3. The pot of claim 2, with a hinge.
       introduces: hinge
    4. The pot of claim 2 or 3, with a vent.
       introduces: vent
    5. The pot of any preceding claim, with a knob.
       introduces: knob

    Product: Lidless
       has: pot; hinge; vent
    """)

  expect screen.chart_after("") == ["1. ●", "2. ·", "3. ·", "4. ·", "5. ·"]
  expected = screen.file().replace("claim 2, with a hinge", "claim 1 or 2, with a hinge")
  expect screen.chart_after(rewording(3, "The pot of claim 1 or 2, with a hinge."))
    == ["1. ●", "2. ·", "3. ●+", "4. ●+", "5. ·"]
  expect screen.file() == expected
  expect screen.state.contents.tree.parents == [none, 0, 0, 0, 0]
}

test "a rewording renumbers nothing if the list is in order with it" {
  forks = """
    4. The pot of claim 2 or 3, with a vent.
    5. The pot of claim 2 or 3, with a knob.
    6. The pot of claim 2 or 4, with a tap.
    """

  // Claims 4 to 6 all get a new parent, whether claim 3 rises or sinks.
  (from, to) = each(("claim 2", "claim 1 or 2"), ("claim 1", "claim 2"))
  text = "1. A pot.\n2. The pot of claim 1, with a lid.\n3. The pot of {from}, with a hinge.\n"
  var screen = Screen.of(text + forks)
  expected = screen.file().replace("{from}, with a hinge", "{to}, with a hinge")
  _ = screen.press(rewording(3, "The pot of {to}, with a hinge."))
  expect screen.file() == expected
}
