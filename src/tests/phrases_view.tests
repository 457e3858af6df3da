// Which phrases are accepted as they're typed, and which are refused.
import system { FakeDisk }
import ../view { Screen, clear_line }
import ./samples { lid_and_spout }

with Fs, Disk, FileInfo, FileControl = FakeDisk.new()

test "a typed range that lacks \"claims\" is refused, and its text stays" {
  range = each("claim 1 to 3", "claim 1 through claim 3", "claim 1—3")
  var screen = Screen.of(lid_and_spout)
  screen.expect_refused("nThe pot of {range}.\r", "a range of claims can't be renumbered")
  expect screen.press("").contains("The pot of {range}.")
}

test "two claims that are typed as one are refused, and their text stays" {
  var screen = Screen.of(lid_and_spout)
  screen.expect_refused("{each("n", "e{clear_line}")}A pan. 2. A lid.\r", "backslash")
  expect screen.press("").contains("A pan. 2. A lid.")
}

test "the word claim is refused in ordinary text, and the text stays" {
  var screen = Screen.of(lid_and_spout)
  screen.expect_refused("nA form for an insurance claim.\r", "backslash")
  expect screen.press("").contains("A form for an insurance claim.")
}

test "the word claim is accepted with a mark on it or next to it, or as part of a longer word" {
  typed = each(
    `A form for an insurance \claim.`,
    `A game, to claim \3 prizes.`,
    `A form for the \first claim.`,
    "A tank for reclaimed water, as a claimant would use.",
  )

  var screen = Screen.of(lid_and_spout)
  expect screen.press("n{typed}\r").contains("Added claim 4.")
  expect screen.wordings()[3] == typed and screen.state.wording().citations.is_empty()
}
