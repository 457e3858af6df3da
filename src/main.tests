// The helpers that run the real main on a simulated machine, and the tests of starting and ending.
// Each other subject has a file in tests/.
import extra/tui
import server/scenarios {
  CommandResult, HostProcess, becomes_true, read_file, run_command, start_command, write_file,
}
import ./tests/samples { sample }

pub const leaves_full_screen = "\x1b[?1049l"

pub const hint = `. A backslash (\) before a word or a number marks it as ordinary text`

pub const chart_name = "claim-chart.csv"

pub const wrote_chart = "Wrote the chart to claim-chart.csv."

pub fn with_sample(scene: fn()) {
  scenarios.run(main, autostart: false, files: [("kettle.txt", sample)], scene)
}

pub fn shown_by(process: HostProcess) -> Text {
  var pane = tui.Pane.new(80, 24, 0)
  _ = pane.push(process.terminal_output().bytes)
  pane.frame(0).text()
}

// Types the keys, and waits for the screen to show the text.
pub fn press(process: HostProcess, keys: Str, expected: Str) {
  process.type_text(keys)
  expect becomes_true(5s, () => shown_by(process).contains(expected))
}

pub fn open(file: Str) -> HostProcess {
  process = start_command(file, has_terminal: true)
  press(process, "", "Patent Claim Tree")
  process
}

// Returns the claims that --print gives for a file.
pub fn printed(text: Str) -> List<Text> {
  write_file("pot.txt", text)
  ended = run_command("--print pot.txt")
  expect ended.exit_code == 0 and ended.stderr == "" and read_file("pot.txt") == text
  ended.stdout.lines().filter_map(line => if line.is_empty() { none } else { "{line}" })
}

// Expects a file to be left as it is, and refused alike with and without --print. Returns the
// reason.
pub fn refusal(text: Str) -> Text {
  write_file("pot.txt", text)
  ended = run_command("pot.txt")
  expect read_file("pot.txt") == text
  expect run_command("--print pot.txt") == ended and read_file("pot.txt") == text

  problem = ended.stderr.trim_prefix("claimtree: can't open the claims: ").trim_suffix("\n")
  expect ended
    == CommandResult { exit_code: 1, stderr: "claimtree: can't open the claims: {problem}\n" }
  "{problem}"
}

// Opens a file, and returns each claim's row of the spreadsheet, after its wording.
pub fn answers(text: Str) -> List<Text> {
  write_file("pot.txt", text)
  press(open("pot.txt"), "c", wrote_chart)
  written = read_file(chart_name) else panic("there's no chart")
  written.lines()[1..].map(row => "{row.trim_suffix(",").cut_last(',').1 else ""}")
}

test "q quits, and the terminal is put back" with scenarios {
  with_sample(() => {
    process = open("kettle.txt")
    press(process, "", "7. The flask of claim 6")
    process.type_text("q")
    expect process.wait_for_exit(5s) == 0 and process.terminal_output().contains(leaves_full_screen)
  })
}

test "Ctrl-C isn't a success" with scenarios {
  with_sample(() => {
    process = open("kettle.txt")
    process.type_text("\x03")
    expect process.wait_for_exit(5s) == 130
  })
}

test "the terminal is put back after SIGTERM" with scenarios {
  with_sample(() => {
    process = open("kettle.txt")
    process.signal(:term)
    expect process.wait_for_exit(10s) == 143
      and process.terminal_output().contains(leaves_full_screen)
  })
}

test "it says so if there's no terminal" with scenarios {
  with_sample(() => {
    ended = run_command("kettle.txt")
    expect ended.exit_code == 1 and ended.stderr.contains("can't use the terminal")
  })
}

test "it takes just one file, and points to --help otherwise" with scenarios {
  with_sample(() => {
    ended = run_command(each("", "kettle.txt pot.txt"))
    expect ended.exit_code == 2 and ended.stderr.contains("--help")

    help = run_command("--help")
    expect help.exit_code == 0 and help.stdout.contains("--print")
  })
}
