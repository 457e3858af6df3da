// Tagging features, going to flags and lifting.
import system { FakeDisk }
import ../view { Screen, down, end, escape }
import ./samples { lid_or_spout, sample }

with Fs, Disk, FileInfo, FileControl = FakeDisk.new()

test "tagging flags a mention until it's introduced, and fills in the chart" {
  var screen = Screen.of("1. A pot.\n2. Lid of claim 1.\nProduct: Urn")
  expect screen.chart_after("jmLid\r\r") == ["1. ●", "!2. ·-"]
  expect screen.chart_after("ki \r") == ["1. ·-", "2. ·"]
  expect screen.chart_after("fnLID; tap\r") == ["1. ●+", "2. ●+"]
  expect screen.file().ends_with("has: Lid; tap\n")
}

test "a pasted feature is the one that it looks like" {
  var screen = Screen.of(
    "1. A pot.\nintroduces: steam sensor\nEarlier invention: Urn\nhas: steam sen\u{ad}sor"
  )

  expect screen.chart_after("") == ["1. ▲"]
}

test "a feature that's unchecked stays in the list" {
  var screen = Screen.of("1. A pot.\nintroduces: base")
  expect screen.press("i ").contains("[ ] base")
  expect screen.press(" ").contains("[x] base")
}

test "Esc keeps what was unchecked, as one step for undo" {
  var screen = Screen.of(sample)
  shown = screen.press("i{down} {escape}")
  expect screen.state.mode is :browsing and screen.state.introduced() == ["vessel"]
  expect shown.contains("unsaved") and shown.contains("! 2 flagged")
  expect screen.chart_after("")[..4] == ["1. ● ● ▲ ▲+", "2. ● ● · ·", "!3. ● · · ·", "4. · ● · ▲+"]

  undone = screen.press("u")
  expect undone.contains("! 1 flagged") and not undone.contains("unsaved")
}

test "! goes to the next flag, from either side of it" {
  var screen = Screen.of(sample)
  expect screen.press(each("!", "jjjjjj!", "!!")).contains("! Not introduced: lid")
  var unflagged = Screen.of("1. A pot.")
  expect unflagged.press("!").contains("Nothing is flagged.")
}

test "! takes the flagged claims in order, whichever features they mention" {
  mentions = ["lid", "", "tap; lid", "tap", ""]
  var screen =
    Screen.of(List.filled_by(5, at => "{at + 1}. A pot.\nmentions: {mentions[at]}\n").join(""))

  for expected in [2, 3, 0, 2] {
    expect screen.press("!").contains("! 4 flagged") and screen.state.selected == expected
  }
}

test "lifting a feature takes the parent clear of an earlier invention" {
  var screen = Screen.of(sample)
  chart = screen.chart_after("jl\r")
  expect chart[0] == "1. ● ● ·- ·" and chart[1] == "2. ● ● · ·" and chart[4] == "5. · ● · ·"
  expect screen.press("l").contains("Claim 2 doesn't introduce any feature.")
  expect screen.press("kl").contains("Claim 1 is independent")
}

test "the feature that's chosen is the one that's lifted" {
  text = "1. A pot.\n\n2. Lid of claim 1.\n   introduces: lid; knob\n"
  var screen = Screen.of(text)
  _ = screen.press("jl" + escape)
  expect screen.file() == text
  _ = screen.press("lj\r")
  expect screen.file()
    == "1. A pot.\n   introduces: knob\n\n2. Lid of claim 1.\n   introduces: lid\n   mentions: knob\n"
}

test "a lift goes into the claim that all routes pass through, and not from the top level" {
  var screen = Screen.of(
    lid_or_spout + "introduces: handle\n5. A pan.\n6. Ring of claim 4 or 5.\nintroduces: ring"
  )

  screen.expect_refused(end + "l", "Claim 6 is at the top level, so it has no parent to lift into.")
  _ = screen.press("kkl\r")
  expect screen.file().starts_with("1. A pot.\n   introduces: handle\n")
}
