// These tests run the real main on a simulated machine.
import extra/tui
import server/scenarios {
  CommandResult, HostProcess, becomes_true, read_file, run_command, start_command, write_file,
}

const sample: [u8] = embed "../examples/kettle.txt"

fn with_sample(scene: fn()) {
  scenarios.run(main, autostart: false, files: [("kettle.txt", sample)], scene)
}

fn screen(process: HostProcess) -> Text {
  var pane = tui.Pane.new(80, 24, 0)
  _ = pane.push(process.terminal_output().bytes)
  pane.frame(0).text()
}

// Types the keys, and waits for the screen to show the text.
fn press(process: HostProcess, keys: Str, expected: Str) {
  process.type_text(keys)
  expect becomes_true(5s, () => screen(process).contains(expected))
}

fn open(file: Str) -> HostProcess {
  process = start_command(file, has_terminal: true)
  press(process, "", "Patent Claim Tree")
  process
}

const leaves_full_screen = "\x1b[?1049l"

test "q quits, and the terminal is put back" with scenarios {
  with_sample(() => {
    process = open("kettle.txt")
    press(process, "", "7. The flask of claim 6")
    process.type_text("q")
    expect process.wait_for_exit(5s) == 0 and process.terminal_output().contains(leaves_full_screen)
  })
}

test "Ctrl-C isn't a success" with scenarios {
  with_sample(() => {
    process = open("kettle.txt")
    process.type_text("\x03")
    expect process.wait_for_exit(5s) == 130
  })
}

test "the terminal is put back after SIGTERM" with scenarios {
  with_sample(() => {
    process = open("kettle.txt")
    process.signal(:term)
    expect process.wait_for_exit(10s) == 143
      and process.terminal_output().contains(leaves_full_screen)
  })
}

test "it says so if there's no terminal" with scenarios {
  with_sample(() => {
    ended = run_command("kettle.txt")
    expect ended.exit_code == 1 and ended.stderr.contains("can't use the terminal")
  })
}

test "a file that isn't a list of claims is left alone" with scenarios {
  with_sample(() => {
    write_file("list.txt", "milk")
    problem = "line 1: expected a numbered claim, a tag or an example"
    expect run_command("list.txt")
      == CommandResult { exit_code: 1, stderr: "claimtree: can't open the claims: {problem}\n" }
    expect read_file("list.txt") == "milk"
  })
}
