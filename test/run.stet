// Types into the built program, PROGRAM, on a terminal of its own, and checks what it draws.
//
// One file has 10,000 claims and 50 examples, which is more than any real patent. The other has 200
// claims that each depend on all before them, and so more routes than could ever be listed. Longer
// lists of that kind keep the program busy while it's stopped.
import csv
import exec
import io
import net
import settings
import tasks
import extra/tui

// The running program. `screen` is a terminal emulator, which plays its output.
type Session { child: exec.Child, terminal: net.ConnId, screen: tui.Pane }

// Starts the program on a file with this text.
fn Session.start(file: Str) -> Session {
  program = settings.program("PROGRAM") else panic("PROGRAM isn't set")
  options = exec.Start {
    input: :terminal,
    output: :terminal,
    rows: 24,
    columns: 80,
    input_permit: exec.any_input(),
  }

  io.save("claims.txt", file)
  :started(child) = exec.start("{program} claims.txt", options) else panic("it didn't start")
  terminal = Exec.stream(child, :input) else panic("it has no terminal")
  Session { child, terminal, screen: tui.Pane.new(80, 24, 0) }
}

// Types the keys, and waits for the screen to show the text.
fn Session.press(edit self, keys: Str, expected: Str) {
  @terminal.add(keys.bytes)
  while not @shown().contains(expected) {
    output = tasks.limit_waits(60s, () => @terminal.next()) catch _ { none }
    _ = @screen.push(output else panic("it didn't show {expected}, but {@shown()}"))
  }
}

fn Session.shown(self) -> Text { @screen.frame(0).text() }

// Quits, and returns what the file then holds.
fn Session.quit(take self) -> Text {
  @terminal.add("q".bytes)

  // Read to the end, since it can't end while the terminal's buffer is full.
  while tasks.limit_waits(10s, () => @terminal.next()) is not none {}
  if not exec.wait_for_end(@child) is :exited(0) { panic("it didn't end cleanly") }

  io.read_text("claims.txt")
}

// Types the keys with no wait for the screen, and shows what's drawn in the next while.
fn Session.type_ahead(edit self, keys: Str, time: Duration) {
  @terminal.add(keys.bytes)
  end = Clock.monotonic() + time
  while Clock.monotonic() < end {
    output = tasks.limit_waits(10ms, () => @terminal.next()) catch _ { continue }
    _ = @screen.push(output else panic("it ended by itself"))
  }
}

type Stop = terminate | close_terminal

// Stops the program, and returns the draft that it kept.
fn Session.stop(take self, stop: Stop) -> Text {
  match stop {
    :terminate => {
      _ = Exec.signal(@child, :term, false)
      while tasks.limit_waits(15s, () => @terminal.next()) is not none {}
    }
    :close_terminal => _ = Net.close(@terminal)
  }

  if not tasks.limit_waits(15s, () => exec.wait_for_end(@child)) is :killed(_) {
    panic("it didn't end by the signal")
  }

  io.read_text("recovered-claims/1.txt") catch e { panic("the draft wasn't kept: {e}") }
}

// Each family is an independent claim with a chain of nine below it.
fn large_file() -> Text {
  var text = ""
  for number in 1..=10_000 {
    subject = if number % 10 == 1 { "A pot" } else { "The pot of claim {number - 1}" }
    text.add("{number}. {subject}, with part {number}.\n")
    text.add("introduces: part {number}\nmentions: part {number - (number - 1) % 10}\n")
  }

  for example in 0..50 {
    parts = List.filled_by(200, part => "part {example * 200 + part + 1}")
    text.add("Product: Pot {example}\nhas: {parts.join("; ")}\n")
  }

  text
}

fn forked_file() -> Text {
  var text = "1. A pot.\nintroduces: part 1\n"
  for number in 2..=200 {
    text.add("{number}. The pot of any preceding claim, with a part.\nintroduces: part {number}\n")
  }

  // Each of the other products lacks one part, so that most routes fit it.
  text.add("Product: Ends\nhas: part 1; part 200\n")
  for missing in 1..40 {
    parts = List.filled_by(200, at => "part {at + 1}").filter(part => part != "part {missing}")
    text.add("Product: Pot {missing}\nhas: {parts.join("; ")}\n")
  }

  text
}

// The keys to type, and what the screen should show next.
const large_steps: List<(Text, Text)> = [
  ("", "2. The pot of claim 1,"),
  ("J", "Claim 1 is now 11, independent."),
  ("jl\r", "Lifted part 2."),
  ("<", "! 10 flagged"),  // Nine claims mention part 1, and one mentions the lifted part 2.
  ("u", "Undone."),
  ("jje\x15The pot of claim 11 or 13.\r", "Claim 14 is under claim 11."),
  ("ue\x15A jar.\r", "Claim 14 is independent."),
  ("uke\x15The pot of claim 12 or 30.\r", "Claim 13 is now 23, at the top level."),
  ("uki", "Claim 12 introduces"),
  ("\rs", "Saved 10,000 claims."),
  ("c", "Wrote the chart"),
]

const forked_steps: List<(Text, Text)> = [
  ("", "2. The pot of any preceding"),
  ("\x1b[F", "Introduces: part 200"),
  ("\r", "Claim 200 covers it. It matches through claim 1."),
  ("q" + "\x1b[5~".repeat(10), "Introduces: part 100"),
  ("e\x15The pot of claim 99.\r", "Claim 100 is under claim 99."),
  ("ue\x15The pot of claim 2.\r", "Claim 100 is now 3, under claim 2."),
  ("ud", "That changed claims 101 to 200, now 100 to 199."),
  ("s", "Saved 199 claims."),
  ("c", "may have your remarks"),  // The other file's chart is still there.
  ("o", "Wrote the chart"),
]

fn main() {
  saved = play(large_file(), large_steps, 60s)
  if not saved.contains("\n13. The pot of claim 12, with part 3.\n") {
    panic("the references weren't rewritten")
  }

  check_chart(claims: 10_000, examples: 50, matches: 10_000)

  if play(forked_file(), forked_steps, 1s).count("any preceding claim") != 198 {
    panic("a phrase that was still right wasn't kept")
  }

  // "Ends" matches two claims, "Pot 1" none, and each other product all but one.
  check_chart(claims: 199, examples: 40, matches: 2 + 38 * 198)

  for at, keys in waiting_keys { stop_behind(keys, Stop.all[at % Stop.all.size]) }

  stop_while_typing(500, gap: 200ms, stop: :terminate)
  for count in [500, 1000] {
    for stop in Stop.all { stop_while_typing(count, gap: 0s, stop: stop) }
  }
}

fn check_chart(claims: Int, examples: Int, matches: Int) {
  rows = csv.rows(io.read_text("claim-chart.csv"), ',')
  if rows.size != claims + 1 or rows.any(row => row.size != examples + 2) {
    panic("the chart isn't whole")
  }

  found = rows.sum(row => row.count(cell => cell == "yes"))
  if found != matches { panic("the chart has {found} matches, and not {matches}") }
}

// Opens a file, takes each step within `limit`, quits, and returns what the file then holds.
fn play(file: Str, steps: [(Text, Text)], limit: Duration) -> Text {
  var session = Session.start(file)
  for (keys, expected) in steps {
    start = Clock.monotonic()
    session.press(keys, expected)
    if Clock.monotonic() - start > limit { panic("it took over {limit} to show {expected}") }
  }

  session.quit()
}

// No route introduces a feature below the first two claims, so a search for flags tries them all.
fn antibodies(count: Int) -> Text {
  var blocks = List<Text>()
  for number in 1..=count {
    blocks.push(
      if number <= 2 {
        "{number}. An antibody.\n   introduces: a; b; c\n"
      } else {
        "{number}. The antibody of any preceding claim.\n   mentions: a; b; c\n"
      }
    )
  }

  blocks.join("\n")
}

// Starts the program, and adds a product that isn't saved.
fn with_unsaved_kit(count: Int) -> Session {
  io.remove_tree("recovered-claims")
  var session = Session.start(antibodies(count))
  session.press("", "1. An antibody.")
  session.press("pKit\r", "Added Kit.")
  session
}

// Types a claim with a gap after each key, and stops the program straight after the last.
fn stop_while_typing(count: Int, gap: Duration, stop: Stop) {
  words = "A kit comprising an antibody and a vial."
  var session = with_unsaved_kit(count)
  session.press("n{words[..5]}", words[..5])
  for at in 5..words.size { session.type_ahead(words[at..at + 1], gap) }

  shown = session.shown()
  if session.stop(stop) != antibodies(count) + "\nProduct: Kit\n" { panic("the draft has changed") }

  kept = io.read_text("recovered-claims/2.txt").trim()
  if not words.starts_with(kept) { panic("it kept {kept}, which wasn't typed") }
  for end in 5..=words.size {
    if shown.contains(words[..end]) and kept.size < words[..end].trim().size {
      panic("it showed {words[..end]}, but only kept {kept}")
    }
  }
}

// Each of these can be repeated with no claim or product lost. They type, go from claim to claim,
// look for a flag, tag, reword, move, undo and redo, and write the chart.
const waiting_keys = ["nx", "\x1b[Fk", "!", "m \r", "e\r", "JK", "uU", "c", "\x1b[F\rq"]

// Stops the program with as many keys waiting as a terminal holds, which could take it minutes.
fn stop_behind(keys: Str, stop: Stop) {
  io.remove("claim-chart.csv")
  var session = with_unsaved_kit(500)
  session.press("nA vial.\r", "Added claim 501.")
  session.press("\x1b[H", "Introduces: a; b; c")
  session.type_ahead(keys.repeat(4000 / keys.size), 200ms)

  kept = session.stop(stop)
  if kept.count("The antibody of") != 498 or not kept.ends_with("\nProduct: Kit\n") {
    panic("the draft isn't whole, with {keys} waiting")
  }
}
