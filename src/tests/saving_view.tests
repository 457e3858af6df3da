// What counts as unsaved, and when q and s ask first.
import system { FakeDisk }
import ../app { App }
import ../commands { Command }
import ../view { Screen, clear_line, escape, right }
import ./samples { sample }

with Fs, Disk, FileInfo, FileControl = FakeDisk.new()

test "q asks first only if something would be lost" {
  var screen = Screen.of(sample)
  expect screen.press("Jq").contains("Your changes aren't saved.")
  _ = screen.press(escape)
  expect screen.press("").contains("unsaved") and not screen.session.has_quit()
  _ = screen.press(each("uq", "qx"))
  expect screen.session.has_quit() and Fs.files["claims.txt"] == sample
}

test "q asks if my saved edits have since been overwritten or deleted" {
  var screen = Screen.of(sample)
  expect screen.press("Js").contains("Saved 7 claims.")
  if each(true, false) {
    Fs.files["claims.txt"] = copy sample
  } else {
    _ = Fs.files.swap_remove("claims.txt")
  }

  expect screen.press("q").contains("Your changes aren't saved.") and not screen.session.has_quit()
}

test "q doesn't ask about a changed file that I only looked at" {
  var screen = Screen.of(sample)
  Fs.files["claims.txt"] = copy "1. A cup.".bytes
  _ = screen.press("jq")
  expect screen.session.has_quit()
}

test "once the file is known to have changed, q asks before it drops the claims" {
  var screen = Screen.of(sample)
  Fs.files["claims.txt"] = copy "1. A cup.".bytes
  expect screen.press("s").contains("something else has changed the file")
  _ = screen.press(escape)
  expect screen.press("q").contains("Your changes aren't saved.") and not screen.session.has_quit()
  expect Fs.files["claims.txt"] == "1. A cup."
}

test "a file that was renumbered as it was opened is unsaved" {
  var screen = Screen.of("2. A pot.\n7. Lid of claim 2.")
  expect screen.press("").contains("unsaved") and not screen.press("s").contains("unsaved")
  expect Fs.files["claims.txt"] == "1. A pot.\n\n2. Lid of claim 1.\n"
}

test "a draft that wouldn't open the same doesn't replace the file" {
  var screen = Screen.of(sample)

  // No key can make such a name.
  var edited = screen.state.contents.value
  edited.tree.set_tags(0, :introduces, [each("lid; tap", "lid\nand tap")])
  screen.state.commit(edited, "Tagged.")
  expect screen.press("qs").contains("Not saved, as it wouldn't open the same.")
  expect Fs.files["claims.txt"] == sample and not screen.session.has_quit()
  expect screen.press("us").contains("Saved 7 claims.")
}

test "whatever keys are pressed, the draft saves and reads back" (
  choices: List<u8>,
  starts_empty: Bool,
) {
  var screen = Screen.of(if starts_empty { [] } else { sample })
  typed = ["\r", "\r", "j", "j", " ", escape, right, "t", "Lid", "LID; tap", "claim 2", clear_line]
  keys = typed.map(text => "{text}") + Command.all.map(command => "{command.key}")
  for choice in choices { _ = screen.press(keys[choice % keys.size]) }

  screen.state.save()
  expect not screen.state.is_unsaved()
  expect App.open("claims.txt").contents == screen.state.contents
}
