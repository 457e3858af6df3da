// claimtree FILE
//
// Shows the patent claims in FILE as a tree, beside a chart of the examples that each one matches.
import cli
import io
import screen_io { ScreenIo }
import system
import terminal
import extra/term_ui as ui
import ./app { App }
import ./view

// Edits the patent claims in FILE, and charts the examples that each one matches.
data Options { file: cli.File }

Options is cli.Cli { file as "FILE" }

// How long the program has to finish after a signal such as SIGTERM.
const time_to_stop = 5s

// Takes over the terminal, runs the view until it ends, and then puts the terminal back.
fn run_on_screen(edit state: App) -> ui.Ending {
  // With the mouse off, the terminal can still select text.
  options = ui.Options { uses_mouse: false }
  (ending, received) = terminal.full_screen(time_to_stop, screen => with ScreenIo = screen.io() {
    ui.run(edit state, options, (edit current, edit provider) => with ui.View = edit provider {
      view.show(edit current)
    })
  })

  // If a signal stopped the program, it exits by that signal once main has returned.
  if received is some(signal) { Signals.exit_with_signal(signal) }
  ending
}

fn report(message: Str) -> u8 { io.report(1, "claimtree: {system.unquoted_line(message)}") }

fn main() -> u8 {
  options = cli.read<Options>("claimtree") catch e { return cli.report(e) }
  var state = App.open(options.file.path()) catch e { return report("can't open the claims: {e}") }
  ending = run_on_screen(edit state) catch e { return report("can't use the terminal: {e}") }
  match ending {
    :quit => 0
    :interrupted => 130  // as a shell reports Ctrl-C
  }
}
