// Claims that depend on several others: where they stand, their details, and edits around them.
import system { FakeDisk }
import ../view { Screen, clear_line, end, escape, right }
import ./samples { lid_and_spout, lid_or_spout, pots }

with Fs, Disk, FileInfo, FileControl = FakeDisk.new()

test "a claim stands under the nearest claim that all of its routes pass through" {
  var screen =
    Screen.of(lid_or_spout + "5. A pan.\n6. The pot or pan of claim 4 or 5, with a ring.")
  expect screen.outline_after("") == [
    "1. A pot",
    "├ 2. The pot of claim 1",
    "├ 3. The pot of claim 1",
    "└ 4. The pot of claim 2 or 3",
    "5. A pan",
    "6. The pot or pan of claim 4 or 5",
  ]
}

test "the details say which alternatives give a match or a flag, or that no route fits" {
  var screen = Screen.of(pots)
  expect screen.chart_after("") == ["1. ● ● ●", "2. · · ●", "3. ● · ·", "4. ● · ·", "!5. · · ●"]
  expect screen.press("jjj").contains("Inherits: vessel (1)  ")
  expect screen.press("").contains("matches through claim 3.")
  expect screen.press(right).contains("no route fits")
  expect screen.press(right).contains("It lacks: handle  ")

  shown = screen.press("j\r")
  expect shown.contains("! Not introduced: lid (because of claims 1, 3 and 4)")
  expect shown.contains("Claim 5 covers it. It matches through claims 1 and 2.")
}

test "a claim whose routes share no feature isn't said to match everything" {
  text = "1. A pot.\nintroduces: a\n2. A pan.\nintroduces: b\n3. Use of claim 1 or 2.\nProduct: Urn"
  var screen = Screen.of(text)
  shown = screen.press(end)
  expect shown.contains("No feature is on every route.") and shown.contains("no route fits")

  var shared = Screen.of(text.replace(": b", ": a"))
  expect shared.press(end).contains("Inherits: a (1 or 2)")
}

test "\"preceding\" is every claim in a new claim, and every lower one in a reworded claim" {
  var screen = Screen.of(lid_and_spout + "4. A pan.")
  expect screen.outline_after("nUse of any preceding claim.\r")[4]
    == "5. Use of any preceding claim"
  expect screen.outline_after("kke{clear_line}Pot of any previous claim.\r")[2..]
    == ["└ 3. Pot of any previous claim", "4. A pan", "5. Use of any preceding claim"]
  expect screen.press("a").contains("Pot of claim 3, ")
  _ = screen.press(escape)
  expect screen.press("kke{clear_line}Pot of any preceding claim.\r").contains("no claim precedes")
}

test "a claim that only one claim precedes is an ordinary dependent" {
  var screen = Screen.of("1. A pot.\n2. The pot of any preceding claim, with a lid.\n3. A pan.")
  (keys, expected) =
    each(("j<", "A pot, with a lid."), ("jvj\r", "The pot of claim 2, with a lid."))
  _ = screen.press(keys)
  expect screen.wordings().has(expected)
}

test "v, < and > don't move a claim that has several alternatives" {
  var screen =
    Screen.of(each(lid_and_spout, "1. A pot.\n2. A pan.\n3. A cup.\n") + "4. Cord of claim 3 or 2.")
  screen.expect_refused(end + each("v", "<", ">"), "several alternatives, so edit its wording")
  expect screen.state.mode is :browsing
}

test "a claim with alternatives stays below them, and follows one that's moved" {
  var screen = Screen.of(pots)
  screen.expect_refused("jjj<", "so edit its wording instead.")
  screen.expect_refused(">", "so edit its wording instead.")
  screen.expect_refused("K", "claim 4 would come before claim 3, which it cites.")
  expect screen.outline_after("k>") == [
    "1. A pot",
    "├ 2. The pot of claim 1",
    "│ ├ 3. The pot of claim 2",
    "│ └ 4. The pot of claim 2 or 3",
    "└ 5. The pot of any preceding claim",
  ]

  expect screen.chart_after("") == ["1. ● ● ●", "2. · · ●", "3. ·- · ·", "4. ·- · ·", "!5. · · ●"]
  expect screen.press(end).contains("lid (because of claim 1)")
}

test "a claim follows its alternatives into another branch, and out again" {
  var screen = Screen.of(lid_or_spout + "5. The pot of claim 1, with a tap.")
  expect screen.outline_after("jj>")[1..] == [
    "├ 2. The pot of claim 1",
    "│ ├ 3. The pot of claim 2",
    "│ └ 4. The pot of claim 2 or 3",
    "└ 5. The pot of claim 1",
  ]

  expect screen.outline_after("vkk\r")[1..] == [
    "├ 2. The pot of claim 1",
    "├ 3. The pot of claim 1",
    "├ 4. The pot of claim 1",
    "└ 5. The pot of claim 2 or 4",
  ]
}

test "a claim can't be made to depend on one that has a route through it" {
  var screen = Screen.of(lid_or_spout)
  screen.expect_refused(
    each("jvjj\r", "je{clear_line}Lid of claim 4.\r", "je{clear_line}Lid of claim 1 or 4.\r"),
    "so claim 2 can't cite claim 4.",
  )
}

test "a new claim between alternatives has them rewritten, and they're saved as they are" {
  var screen = Screen.of(pots)
  expect screen.press("jawith a hinge.\r").contains("Added claim 3.")
  expect screen.wordings()[2..] == [
    "The pot of claim 2, with a hinge.",
    "The pot of claim 1, with a spout.",
    "The pot of claim 2 or 4, with a handle.",
    "The pot of any one of claims 1, 2, 4 or 5, with a knob on the lid.",
  ]

  chart = screen.chart_after("s")
  var reopened = Screen.of(copy Fs.files["claims.txt"])
  expect reopened.chart_after("") == chart and reopened.wordings() == screen.wordings()
}

test "an edit is refused if a reference would be misread once it was rewritten" {
  var screen =
    Screen.of(lid_and_spout + "4. A kit in which the pot of any preceding claim holds tea.")
  screen.expect_refused("jawith a hinge.\r", "claim 4 would be misread once its reference")
}

test "deleting an alternative takes it out of other claims, and undo puts it back" {
  var screen = Screen.of(pots)
  expect screen.chart_after("jl\r")
    == ["1. ·- ·- ●", "2. · · ●", "3. ·- · ·", "4. ·- · ·", "5. · · ●"]
  expect screen.press("d").contains("Deleted claim 2. That changed claims 4 and 5, now 3 and 4.")
  expect screen.outline_after("") == [
    "1. A pot",
    "├ 2. The pot of claim 1",
    "│ └ 3. The pot of claim 2",
    "└ 4. The pot of any preceding claim",
  ]

  expect screen.press("u").contains("4. The pot of claim 2 or 3, with a handle.")
}
