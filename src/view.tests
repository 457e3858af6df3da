// The helpers that run the view with no terminal, and the tests of its layout and of finding one's
// way around. Each other subject has a file in tests/.
import system { FakeDisk }
import ./claim_file
import ./tests/samples { lid_and_spout, sample }

with Fs, Disk, FileInfo, FileControl = FakeDisk.new()

pub const up = "\x1b[A"
pub const down = "\x1b[B"
pub const right = "\x1b[C"
pub const home = "\x1b[H"
pub const end = "\x1b[F"
pub const page_up = "\x1b[5~"
pub const page_down = "\x1b[6~"
pub const escape = "\x1b"
pub const clear_line = "\x15"

pub data Screen { state: App, session: ui.Session }

pub fn Screen.of(text: [u8], size: (Int, Int) = (80, 24)) -> Screen {
  Fs.files["claims.txt"] = copy text
  Screen { state: App.open("claims.txt"), session: ui.Session.new(size) }
}

// Types the keys, and returns the text on the screen.
pub fn Screen.press(edit self, keys: Str) -> Text {
  @session.send_keys(keys)
  edit state = @state
  @session.render((edit provider) => with ui.View = edit provider { show(edit state) }).text()
}

// Types the keys, and returns each row of the chart as its flag, its number and its marks.
pub fn Screen.chart_after(edit self, keys: Str) -> List<Text> {
  var rows = List<Text>()
  for line in @press(keys).lines()[3..] {
    if not line.starts_with("│") { break }
    words = line.words().list()
    number = words.first_where(word => word.trim_suffix(".").to_int() is not none) else continue
    marks = words.filter(word => ["●", "▲", "·"].any(mark => word.starts_with(mark)))
    rows.push("{if words.has("!") { "!" } else { "" }}{number} {marks.join(" ")}".trim())
  }

  rows
}

// Types the keys, and returns each row of the outline up to the comma or period that ends its
// reference.
pub fn Screen.outline_after(edit self, keys: Str) -> List<Text> {
  rows = @press(keys).lines()[3..3 + @state.contents.tree.size()]
  rows.map(
    row => "{row.char_list()[4..].map(c => "{c}").join("").cut_text(", with").0.cut_text(".  ").0}"
  )
}

// Types keys that should be refused with this message, and change nothing.
pub fn Screen.expect_refused(edit self, keys: Str, message: Str) {
  before = @file()
  expect @press(keys).contains(message)
  expect @file() == before and not @state.is_unsaved() and not @state.was_edited()
}

pub fn Screen.file(self) -> Text { claim_file.write(@state.contents.value) }

pub fn Screen.claims(self) -> List<Text> { @file().trim().split_text("\n\n").map(line => "{line}") }

pub fn Screen.wordings(self) -> List<Text> {
  @state.contents.tree.claims.map(item => item.wording.text())
}

test "the chart shows what each claim matches, and which are flagged" {
  var screen = Screen.of(sample)
  expect screen.chart_after("") == [
    "1. ● ● ▲ ·", "2. ● ● · ·", "3. ● · · ·", "4. · ● · ·", "!5. · ● · ·", "6. · ● · ▲",
    "7. · ● · ·",
  ]
  expect screen.press("").contains("│ └ 3. The electric kettle of claim 2")
  expect screen.press("").contains("! 1 flagged")
}

test "a file opens with each claim after all that it cites" {
  var screen = Screen.of(lid_and_spout + "4. The pot of claims 2 and 3, with a cord.")
  shown = screen.press("")
  expect shown.contains("├ 2. The pot of claim 1, with a spout.")
  expect shown.contains("└ 3. The pot of claim 1, with a lid.")
  expect shown.contains("└ 4. The pot of claims 3 and 2, with a cord.")
    and shown.contains("unsaved")
}

test "claims that are too deep for the window are indented alike, after an ellipsis" {
  chain = List.filled_by(13, at => "{at + 2}. The pot of claim {at + 1}.\n").join("")
  var screen = Screen.of("1. A pot.\n" + chain)
  shown = screen.press(end)
  indent = "  ".repeat(8) + "└ "
  expect shown.contains("│   {indent}10. The pot")
  for number in 11..=14 { expect shown.contains("│   …{indent}{number}. The pot") }
  expect shown.contains("No features are tagged, so it matches") and shown.contains("everything.")
}

test "the chart scrolls both ways" {
  claims = List.filled_by(40, at => "{at + 1}. A pot.\n").join("")
  var screen = Screen.of(claims + "Product: Urn\n".repeat(30))
  shown = screen.press(end + right.repeat(40))
  expect shown.contains("40. A pot.") and shown.contains("P30") and shown.contains("-30 of 30")
}

test "the paging keys go ten claims at a time, and every key stops at the ends" {
  var screen = Screen.of(List.filled_by(25, at => "{at + 1}. A pot.\n").join(""))
  for (key, number) in [
    (page_down, 11),
    (page_down, 21),
    (page_down, 25),
    (page_up, 15),
    (home, 1),
    (up, 1),
    (end, 25),
  ] {
    expect screen.press(key).contains("Claim {number} ") and screen.state.selected == number - 1
  }

  expect screen.press("").contains("claims 17-25 of 25")
}

test "the panels explain the selected claim and example" {
  var screen = Screen.of(sample)
  shown = screen.press("jj" + right)
  expect shown.contains("Inherits: vessel (1); heater (1); lid (2)")
  expect shown.contains("It lacks: steam sensor")
  expect screen.press("kk" + right).contains("It anticipates claim 1")
}

test "Enter shows a claim against every example" {
  var screen = Screen.of(sample)
  shown = screen.press("j\r")
  expect shown.contains("Claim 2 covers it.") and shown.contains("It lacks: heater; lid")
  expect screen.press("q").contains("Examples") and not screen.session.has_quit()
}

test "r shows a claim's flags, what it inherits, what else it cites and each example" {
  var screen = Screen.of("""
    1. A pot.
       introduces: pot
    2. A cup.
       introduces: cup
    3. A kit comprising the cup of claim 2 and the pot of claim 1.
       mentions: pot

    Product: Mug
       has: cup; pot

    Product: Beaker
       has: cup
    """)

  shown = screen.press(end + "r")
  expect shown.contains("! Not introduced: pot") and shown.contains("Inherits: cup (2)")
  expect shown.contains("Also cites, but doesn't inherit from: claim 1")
  (before, some(beaker)) = shown.cut_text("P2 Beaker") else panic("there's no Beaker")
  expect before.cut_text("P1 Mug").1 is some(mug) and mug.contains("Claim 3 covers it.")
  expect beaker.contains("It lacks: pot")
}

test "the help has every key, on a small terminal" {
  var screen = Screen.of("")
  shown = screen.press("?")
  for command in Command.all { expect shown.contains("{command.key} {command.help}") }
}

const too_small = "The window is too small."

test "a screen of any size can be drawn" (columns: u8, rows: u8) {
  var screen = Screen.of(sample, (Int(columns), Int(rows)))
  _ = screen.press("jj")
}

test "a terminal of 10 rows shows the chosen claim with its cells" {
  var screen = Screen.of(sample, (80, 10))
  expect screen.press("").lines().any(line => line.contains("1. An") and line.contains("●   ●   ▲"))
  expect screen.press(down).lines().any(line => line.contains("2. The") and line.contains("●   ·"))
}

test "a terminal of 3 rows says that it's too small, and q still quits" {
  var screen = Screen.of(sample, (80, 3))
  expect screen.press("").contains(too_small)
  _ = screen.press("q")
  expect screen.session.has_quit()
}

test "any window shows the chosen claim's number and a cell, or says that it's too small" {
  (columns, rows) = each(
    (80, each(1..14)),
    (each(24, 30, 40), each(1, 3, 6, 9, 10, 12)),
    (each(6..24), each(10, 24)),
  )

  // Each leaves claim 3 chosen. A long message takes rows from the chart.
  keys = each(
    "jj",
    "jji",
    "jj<q",
    "vjj\r",
    "jje{clear_line}claim 1-3\r",
    "jje{clear_line}claim 1 days\r",
  )
  var screen = Screen.of(sample, (columns, rows))
  shown = screen.press(keys)
  has_row = shown.lines().any(line => line.contains(" 3.") and line.contains("●"))
  says_too_small = shown.words().list().join(" ").contains(too_small)
  expect has_row != says_too_small and not shown.contains("1-0")
  if columns == 80 and rows >= 10 { expect has_row }
}
