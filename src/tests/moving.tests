// Moving a claim with v, <, >, K and J. alternatives.tests has the lists that have forks.
import system { FakeDisk }
import ../view { Screen, escape }
import ./samples { cord_and_cup, lid_and_spout, sample }

with Fs, Disk, FileInfo, FileControl = FakeDisk.new()

test "moving a claim renumbers it, clears its flag and marks what changed in the chart" {
  var screen = Screen.of(sample)
  shown = screen.press("!vkkk\r")
  expect shown.contains("Claim 5 is now 4, under claim 2.") and not shown.contains("flagged")
  expect shown.contains("4. The electric kettle of claim 2, further comprising…")

  expect screen.chart_after("kvjjj\r")[4..] == ["5. · ● · ▲", "6. · ● · ·", "!7. ·- · · ·"]
  expect screen.press("").contains("Matches: 0 gained (+), 1 lost (-).")
}

test "a branch can move with claims in it that cite each other" {
  var screen = Screen.of(cord_and_cup)
  _ = screen.press("J")
  expect screen.claims() == [
    "1. A cup.",
    "2. A pot.",
    "3. The pot of claim 2, with a lid.",
    "4. The pot of claims 2 and 3, with a cord.",
  ]
}

test "a claim that cites its parent twice can still be moved" {
  var screen =
    Screen.of(lid_and_spout + "4. The pot of claim 3, with a cap on the spout of claim 3.")
  expect screen.press("jjjvk\r").contains("Nothing changed.")
  _ = screen.press("<")
  expect screen.claims()[3] == "4. The pot of claim 1, with a cap on the spout of claim 3."
}

test "a claim that's made independent stops inheriting, and loses its reference" {
  var screen = Screen.of(sample)
  expect screen.chart_after(each("jjj<", "jjjvt")).any(row => row.ends_with(". · ● · ▲+"))
  expect screen.press("").contains("An electric kettle, wherein the vessel has")
}

test "a claim that's made independent begins with the article that its subject takes" {
  (subject, expected) = each(
    ("unit", "A unit"),
    ("use", "A use"),
    ("user interface", "A user interface"),
    ("eukaryotic cell", "A eukaryotic cell"),
    ("umbrella", "An umbrella"),
    ("uninterruptible supply", "An uninterruptible supply"),
  )

  var screen = Screen.of("1. A pot.\n2. The {subject} of claim 1, with a lid.")
  expect screen.press("j<").contains("2. {expected}, with a lid.")
}

test "a claim with no comma after its reference can be made independent" {
  var screen = Screen.of("1. A pot.\n2. The pot of claim 1 further comprising a lid.")
  _ = screen.press(each("j<", "jvt"))
  expect screen.claims() == ["1. A pot.", "2. A pot further comprising a lid."]
}

test "a move that's refused says why, and can be tried again" {
  var screen = Screen.of(sample)
  expect screen.press("vj\r").contains("Can't move claim 1: a claim can't depend on itself")
  expect screen.press("jjjj\r").contains("Claim 1 is now 3, under claim 1.")
}

test "a move can't put a claim before one that it cites" {
  var screen = Screen.of(cord_and_cup)
  screen.expect_refused(
    each("jjK", "jJ", "j<", "jvjj\r", "jvt"),
    "claim 3 would come before claim 2, which it cites.",
  )
}

test "a claim can't be moved under another that it already cites" {
  var screen = Screen.of(cord_and_cup)
  screen.expect_refused(
    each("jj>", "jjvk\r"),
    "it already cites claim 2, so edit its wording instead.",
  )

  var nested = Screen.of("1. A pot.\n2. Lid of claim 1.\n3. Knob of claims 2 and 1.")
  nested.expect_refused("jj<", "it already cites claim 1, so edit its wording instead.")
}

test "a claim with a second reference can't be made independent, or lose the claim it cites" {
  var screen = Screen.of(cord_and_cup)
  (keys, message) = each(
    ("jjvt", "it would then cite the wrong claim, so edit its wording"),
    ("jd", "Can't delete claim 2: claim 3 still cites claim 2."),
  )

  screen.expect_refused(keys, message)
}

test "a claim isn't made independent if part of its reference would be left" {
  var screen = Screen.of("1. A pot.\n2. The pot as laid out in claim 1, with a lid.")
  screen.expect_refused(each("j<", "jvt"), "its reference can't be taken out, so edit its wording")
}

test "after any number of refused moves there's nothing to save or undo" {
  var screen = Screen.of(cord_and_cup)
  for keys in ["jjK", ">", "kJ", "<", "vjj\r"] { screen.expect_refused(keys, "Can't move claim") }
  _ = screen.press(escape)
  shown = screen.press("u")
  expect shown.contains("There's nothing to undo.") and not shown.contains("unsaved")
}
