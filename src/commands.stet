// The commands that a single key gives while the user is looking at the chart.
import ./app { App }

// What has to be selected for a command to make sense.
pub type Subject = claims | examples | anywhere

pub table Command | key: Char | subject: Subject | help: Str {
  read            | 'r'       | :claims          | "read it in full (or Enter)"
  next_flag       | '!'       | :anywhere        | "go to the next flag"
  keys            | '?'       | :anywhere        | "show these keys"
  quit            | 'q'       | :anywhere        | "quit"
}

pub fn run(edit state: App, command: Command) {
  if command.subject is :claims and state.contents.tree.size() == 0 {
    return state.refuse("There are no claims yet.")
  }

  if command.subject is :examples and state.contents.examples.is_empty() {
    return state.refuse("There are no examples yet.")
  }

  match command {
    :read => state.mode = :reading
    :next_flag => state.select_next_flag()
    :keys => state.mode = :helping
    :quit => state.has_quit = true
  }
}
