// A Session runs the view with no terminal.
import ./claim_file

const sample: [u8] = embed "../examples/kettle.txt"
const right = "\x1b[C"
const end = "\x1b[F"

type Screen { state: App, session: ui.Session }

fn Screen.of(text: [u8], size: (Int, Int) = (80, 24)) -> Screen {
  loaded = claim_file.read(text.utf8_lossy())
  Screen { state: App.new("claims.txt", loaded), session: ui.Session.new(size) }
}

// Types the keys, and returns the text on the screen.
fn Screen.press(edit self, keys: Str) -> Text {
  @session.send_keys(keys)
  edit state = @state
  @session.render((edit provider) => with ui.View = edit provider { show(edit state) }).text()
}

// Types the keys, and returns each row of the chart as its flag, its number and its marks.
fn Screen.chart_after(edit self, keys: Str) -> List<Text> {
  var rows = List<Text>()
  for line in @press(keys).lines()[3..] {
    if not line.starts_with("│") { break }
    words = line.words().list()
    number = words.first_where(word => word.trim_suffix(".").to_int() is not none) else continue
    marks = words.filter(word => ["●", "▲", "·"].any(mark => word.starts_with(mark)))
    rows.push("{if words.has("!") { "!" } else { "" }}{number} {marks.join(" ")}".trim())
  }

  rows
}

test "the chart shows what each claim matches, and which are flagged" {
  var screen = Screen.of(sample)
  expect screen.chart_after("") == [
    "1. ● ● ▲ ·", "2. ● ● · ·", "3. ● · · ·", "4. · ● · ·", "!5. · ● · ·", "6. · ● · ▲",
    "7. · ● · ·",
  ]
  expect screen.press("").contains("│ └ 3. The electric kettle of claim 2")
  expect screen.press("").contains("! 1 flagged")
}

test "the chart scrolls both ways" {
  claims = List.filled_by(40, at => "{at + 1}. A pot.\n").join("")
  var screen = Screen.of(claims + "Product: Urn\n".repeat(30))
  shown = screen.press(end + right.repeat(40))
  expect shown.contains("40. A pot.") and shown.contains("P30") and shown.contains("-30 of 30")
}

test "a screen of any size can be drawn" (columns: u8, rows: u8) {
  var screen = Screen.of(sample, (Int(columns), Int(rows)))
  _ = screen.press("jj")
}

test "the panels explain the selected claim and example" {
  var screen = Screen.of(sample)
  shown = screen.press("jj" + right)
  expect shown.contains("Inherits: vessel (1); heater (1); lid (2)")
  expect shown.contains("It lacks: steam sensor")
  expect screen.press("kk" + right).contains("It anticipates claim 1")
}

test "! goes to the next flag, from either side of it" {
  var screen = Screen.of(sample)
  expect screen.press(each("!", "jjjjjj!", "!!")).contains("! Not introduced: lid")
  var unflagged = Screen.of("1. A pot.")
  expect unflagged.press("!").contains("Nothing is flagged.")
}

test "Enter shows a claim against every example" {
  var screen = Screen.of(sample)
  shown = screen.press("j\r")
  expect shown.contains("Claim 2 covers it.") and shown.contains("It lacks: heater; lid")
  expect screen.press("q").contains("Examples") and not screen.session.has_quit()
}

test "the help has every key, on a small terminal" {
  var screen = Screen.of("")
  shown = screen.press("?")
  for command in Command.all { expect shown.contains("{command.key} {command.help}") }
}
