// claimtree [--print] FILE
//
// Shows the patent claims in FILE as a tree, beside a chart of the examples that each one matches.
import cli
import screen_io { ScreenIo }
import system
import tasks
import terminal
import extra/term_ui as ui
import ./app { App }
import ./claim_file
import ./cleaning
import ./storage
import ./view

// Nothing else can change a file.
claim never uses files except [
  files.read,
  storage.Document.save,
  storage.ChartFile.write,
  storage.rescue,
]

// Edits the patent claims in FILE, and charts the examples that each one matches.
data Options {
  file: cli.File,
  print: Bool,  // print the claims with no tags or examples, and exit
}

Options is cli.Cli { file as "FILE" }

// How long the program has to finish after a signal such as SIGTERM. It can't stop in the middle of
// a key, and one key can take many seconds in a very long list.
const time_to_stop = 1m

// How much of that time goes to keys that were typed ahead of the screen. The rest are dropped.
const time_for_waiting_keys = 2s

// A signal is only noticed at a wait, and there's none between keys that were read together.
fn has_time_for_keys(edit state: App) -> Bool {
  if tasks.yield_now() { return true }

  now = Clock.monotonic()
  since = state.stopping_since else now
  state.stopping_since = since
  now - since < time_for_waiting_keys
}

// Takes over the terminal, runs the view until it ends, and then puts the terminal back.
fn run_on_screen(edit state: App) -> ui.Ending {
  // With the mouse off, the terminal can still select text.
  options = ui.Options { uses_mouse: false }
  (ending, received) = terminal.full_screen(time_to_stop, screen => with ScreenIo = screen.io() {
    ui.run(edit state, options, (edit current, edit provider) => with ui.View = edit provider {
      if has_time_for_keys(edit current) { view.show(edit current) }
    })
  })

  // If a signal stopped the program, it exits by that signal once main has returned.
  if received is some(signal) { Signals.exit_with_signal(signal) }
  ending
}

fn tell(message: Str) { Log.line("claimtree: {system.unquoted_line(message)}") }

// The user may only have been trying something out, so their own file is left as it was.
fn rescue_unsaved(edit state: App) {
  claim identical(state.contents, old state.contents) and identical(state.mode, old state.mode)
  claim if state.was_edited() and state.is_unsaved() {
    keep(text: claim_file.write(state.contents.value)) called
  }

  claim if state.mode is :typing(_, typed) and not typed.is_blank() {
    keep(text: cleaning.tidy(typed) + "\n") called
  }

  state.check_file()
  if state.was_edited() and state.is_unsaved() {
    keep("your unsaved work", claim_file.write(state.contents.value))
  }

  if state.mode is :typing(_, typed) and not typed.is_blank() {
    keep("what you were typing", cleaning.tidy(typed) + "\n")
  }
}

fn keep(description: Str, text: Str) {
  claim storage.rescue(text) returned _ or Console.print(text) called

  path = storage.rescue(text) catch e {
    Console.print(text)
    return tell("{description} is printed above, since it couldn't be kept: {e}")
  }

  tell("{description} is in {path.display()}")
}

fn print_claims(path: Path) -> u8 {
  claim never uses files except [files.read]

  contents = storage.read(path) catch e {
    tell("can't open the claims: {e}")
    return 1
  }

  for line in claim_file.listing(contents.tree).lines() { Console.print(line) }
  0
}

fn main() -> u8 {
  // Unless the user has quit, the screen is never left without a look for unsaved work.
  claim run_on_screen never called or run_on_screen returned :quit or rescue_unsaved called

  options = cli.read<Options>("claimtree") catch e { return cli.report(e) }
  if options.print { return print_claims(options.file.path()) }

  var state = App.open(options.file.path()) catch e {
    tell("can't open the claims: {e}")
    return 1
  }

  ending = run_on_screen(edit state) catch e {
    tell("can't use the terminal: {e}")
    rescue_unsaved(edit state)
    return 1
  }

  if ending is :quit { return 0 }
  rescue_unsaved(edit state)
  130  // as a shell reports Ctrl-C
}
