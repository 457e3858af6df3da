// Adding and deleting claims and examples, and undoing that.
import system { FakeDisk }
import ../view { Screen, clear_line, escape, right }
import ./samples { lid_and_spout, sample }

with Fs, Disk, FileInfo, FileControl = FakeDisk.new()

test "claims and examples are written from nothing" {
  var screen = Screen.of("")
  expect screen.press("a").contains("There are no claims yet.")
  _ = screen.press("nA pot comprising a base.\rnA cup.\rkawith a lid.\rpUrn\rPPan\r")
  expect screen.file() == """
    1. A pot comprising a base.

    2. The pot of claim 1, with a lid.

    3. A cup.

    Product: Urn

    Earlier invention: Pan

    """
  expect screen.press("E of 1891\r").contains("E1 Pan of 1891")
  expect screen.press("DDD").contains("There are no examples yet.")
}

test "an example can be renamed and deleted, and undo brings it back as the chosen one" {
  var screen = Screen.of(sample)
  expect screen.press("E{clear_line}\r").contains("Can't accept that: an example needs a name.")
  expect screen.state.mode is :typing(:example_name, _)
  expect screen.press("Acme 2\r").contains("P1 Acme 2")

  shown = screen.press(right + right + "D")
  expect shown.contains("Deleted Open boiling pan, 1891. Press u to undo.")
  expect shown.contains("E1 Laboratory flask")
  expect screen.press("u").contains("E1 Open boiling pan")
  expect screen.state.example().name == "Open boiling pan, 1891"
}

test "text that's refused stays, to be corrected" {
  var screen = Screen.of(sample)
  expect screen.press("nTap of claim 19\r").contains("there's no claim 19")
  expect screen.press("\x7f\r").contains("Added claim 6.")
  expect screen.press("p \r").contains("an example needs a name")
}

test "a new claim can't come before one that it cites, and its text stays" {
  var screen = Screen.of(lid_and_spout)
  screen.expect_refused(
    "nThe pot of claims 2 and 3, with a cord.\r",
    "the new claim would come before claim 3, which it cites.",
  )

  expect screen.press("").contains("The pot of claims 2 and 3, with a cord.")
  expect screen.press("{clear_line}The pot of claims 3 and 2, with a cord.\r")
    .contains("Added claim 4.")
  expect screen.claims()[3] == "4. The pot of claims 3 and 2, with a cord."
}

test "Esc drops an edit" {
  var screen = Screen.of(sample)
  _ = screen.press("equit" + escape)
  expect screen.state.mode is :browsing and screen.file() == sample
}

test "deleting a branch renumbers the rest" {
  var screen = Screen.of(sample)
  expect screen.press("jd").contains("Deleted claims 2 to 3.")
  expect screen.file().contains("5. The flask of claim 4,")
  expect screen.press("kdd").contains("Press n to write the first claim.")
  _ = screen.press("uuu")
  expect screen.file() == sample
}

test "undo and redo restore the claims and the cursor" {
  var screen = Screen.of(sample)
  original = screen.chart_after("j")
  _ = screen.press("J>K")
  moved = screen.state.contents
  expect screen.chart_after("uu") == original and screen.state.selected == 1
  expect screen.press("u").contains("nothing to undo")
  expect screen.press("UUU").contains("nothing to redo") and screen.state.contents == moved
  expect screen.press("uKU").contains("nothing to redo")
}
