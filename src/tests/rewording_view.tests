// Where a claim goes when it's reworded.
import system { FakeDisk }
import ../view { Screen, clear_line }
import ./samples { lid_and_spout, sample }

with Fs, Disk, FileInfo, FileControl = FakeDisk.new()

// Returns the keys that give a claim new words, from the top of the list.
fn rewording(number: Int, words: Str) -> Text { "{"j".repeat(number - 1)}e{clear_line}{words}\r" }

const lid_and_hinge = """
  1. A pot.
  2. The pot of claim 1, with a lid.
  3. The pot of claim 2, with a hinge.

  """

const vent_spout_and_knob = lid_and_hinge + """
  4. The pot of claim 2, with a vent.
  5. The pot of claim 1, with a spout.
  6. The pot of any preceding claim, with a knob.
  """

test "citing another parent in the wording moves the claim" {
  var screen = Screen.of(sample)
  expect screen.press("je{clear_line}Lid of claim 7.\r")
    .contains("Claim 2 is now 6, under claim 5.")
  expect screen.file().contains("7. The electric kettle of claim 6, wherein the lid")
}

test "new wording can't cite its own claim or a later one, and its text stays" {
  (typed, message) = each(
    ("The pot of claim 1 or 3, with a lid.", "claim 2 would come before claim 3, which it cites."),
    ("The pot of claim 1 or 2, with a lid.", "claim 2 would cite itself."),
    ("The pot of claim 2, with a lid.", "so claim 2 can't cite claim 2."),
  )

  var screen = Screen.of(lid_and_spout)
  screen.expect_refused("je{clear_line}{typed}\r", message)
  expect screen.press("").contains(typed)
}

test "a claim that's reworded to a higher level goes just after the branch that it leaves" {
  text = lid_and_hinge + "4. The pot of claim 1, with a spout.\n5. A pan."
  (hinge, spout) = ("The pot of claim 1, with a hinge.", "The pot of claim 1, with a spout.")
  (keys, expected) = each(
    (rewording(3, hinge), [hinge, spout, "A pan."]),
    (rewording(3, "A jar with a hinge."), [spout, "A jar with a hinge.", "A pan."]),
    ("jjvkk\r", [spout, hinge, "A pan."]),  // `v` makes it the last child.
  )

  var screen = Screen.of(text)
  _ = screen.press(keys)
  expect screen.wordings()[2..] == expected.map(words => "{words}")
}

test "a claim that's broadened at the end of its branch keeps its number and its words" {
  reference = each("claim 1 or 2", "any preceding claim")
  var screen = Screen.of(
    lid_and_hinge.replace("hinge", "spout") + "4. The pot of any preceding claim, with a knob."
  )

  expect screen.outline_after(rewording(3, "The pot of {reference}, with a spout.")) == [
    "1. A pot",
    "├ 2. The pot of claim 1",
    "├ 3. The pot of {reference}",
    "└ 4. The pot of any preceding claim",
  ]

  expect screen.press("").contains("Claim 3 is under claim 1.")
  expect screen.outline_after("u")[2] == "│ └ 3. The pot of claim 2"
}

test "a claim that's broadened passes only the rest of the branch that it leaves" {
  var screen = Screen.of(vent_spout_and_knob)
  _ = screen.press(rewording(3, "The pot of claim 1 or 2, with a hinge."))
  expect screen.claims()[2..] == [
    "3. The pot of claim 2, with a vent.",
    "4. The pot of claim 1 or 2, with a hinge.",
    "5. The pot of claim 1, with a spout.",
    "6. The pot of any preceding claim, with a knob.",
  ]
}

test "a claim that's broadened follows a later sibling that it cites, unless that depends on it" {
  var screen = Screen.of(vent_spout_and_knob)
  screen.expect_refused(
    rewording(3, "The pot of claim 2 or 6, with a hinge."),
    "so claim 3 can't cite claim 6.",
  )

  _ = screen.press("{clear_line}The pot of claim 2 or 5, with a hinge.\r")
  expect screen.claims()[2..] == [
    "3. The pot of claim 2, with a vent.",
    "4. The pot of claim 1, with a spout.",
    "5. The pot of claim 2 or 4, with a hinge.",
    "6. The pot of any preceding claim, with a knob.",
  ]
}

test "a claim that's broadened takes along one that has it as an alternative" {
  var screen = Screen.of("""
    1. A pot.
       introduces: pot
    2. The pot of claim 1, with a lid.
       introduces: lid
    3. The pot of claim 2, with a hinge.
       introduces: hinge
    4. The pot of claim 2 or 3, with a vent.
       introduces: vent
    5. The pot of any preceding claim, with a knob.
       introduces: knob

    Product: Lidless
       has: pot; hinge; vent
    """)

  expect screen.chart_after("") == ["1. ●", "2. ·", "3. ·", "4. ·", "5. ·"]
  expected = screen.file().replace("claim 2, with a hinge", "claim 1 or 2, with a hinge")
  expect screen.chart_after(rewording(3, "The pot of claim 1 or 2, with a hinge."))
    == ["1. ●", "2. ·", "3. ●+", "4. ●+", "5. ·"]
  expect screen.file() == expected
  expect screen.state.contents.tree.parents == [none, 0, 0, 0, 0]
}

test "a rewording renumbers nothing if the list is in order with it" {
  forks = """
    4. The pot of claim 2 or 3, with a vent.
    5. The pot of claim 2 or 3, with a knob.
    6. The pot of claim 2 or 4, with a tap.
    """

  // Claims 4 to 6 all get a new parent, whether claim 3 rises or sinks.
  (from, to) = each(("claim 2", "claim 1 or 2"), ("claim 1", "claim 2"))
  text = "1. A pot.\n2. The pot of claim 1, with a lid.\n3. The pot of {from}, with a hinge.\n"
  var screen = Screen.of(text + forks)
  expected = screen.file().replace("{from}, with a hinge", "{to}, with a hinge")
  _ = screen.press(rewording(3, "The pot of {to}, with a hinge."))
  expect screen.file() == expected
}
