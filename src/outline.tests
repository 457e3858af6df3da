// Adds the claims in turn, so each text cites the numbers that the claims have at that point.
fn outline_of(texts: [Str]) -> Outline {
  var outline = Outline.new()
  for text in texts { _ = outline.add(Wording.parse(text)) }
  outline
}

fn Outline.texts(self) -> List<Text> { @claims.map(item => item.wording.text()) }

test "a new claim goes at the end of its parent's branch, and later references follow" {
  var outline = outline_of(["A kettle.", "Lid of claim 1.", "A cup.", "Handle of claim 3."])
  expect outline.add(Wording.parse("Spout of claim 1, for claim 4.")) fails :new_claim_cites_later(
    3
  )
  expect outline.add(Wording.parse("Spout of claim 1, for claim 2.")) == 2
  expect outline.texts() == [
    "A kettle.",
    "Lid of claim 1.",
    "Spout of claim 1, for claim 2.",
    "A cup.",
    "Handle of claim 4.",
  ]
}

test "a new claim can't cite one that doesn't exist" {
  var outline = outline_of(["A kettle."])
  expect outline.add(Wording.parse("Lid of claim 2.")) fails :no_such_claim(1)
  expect outline.add(Wording.parse("Lid of claim 1 or 7.")) fails :no_such_claim(6)
  expect outline.texts() == ["A kettle."]
}

fn kettle() -> Outline {
  outline_of([
    "A pot.",
    "Lid of claim 1.",
    "Knob of claim 2.",
    "Tap of claim 1.",
    "A cup.",
    "Ear of claim 5 and 3.",
  ])
}

test "a claim takes its branch with it, and every reference follows" {
  var outline = kettle()
  _ = outline.move_under(1, 3)
  expect outline.texts() == [
    "A pot.",
    "Tap of claim 1.",
    "Lid of claim 2.",
    "Knob of claim 3.",
    "A cup.",
    "Ear of claim 5 and 4.",
  ]
}

test "moving down undoes moving up" {
  var outline = kettle()
  expect outline.move_up(3).new_position(3) == 1
  expect outline.texts()[1..4] == ["Tap of claim 1.", "Lid of claim 1.", "Knob of claim 3."]
  _ = outline.move_down(1)
  expect outline == kettle()
}

test "indenting undoes outdenting" {
  var outline = kettle()
  _ = outline.outdent(2)
  expect outline.texts()[2] == "Knob of claim 1."
  _ = outline.indent(2)
  expect outline == kettle()
}

test "impossible moves are refused" {
  var outline = kettle()
  expect outline.move_under(1, 1) fails :own_branch(1, 1)
  expect outline.move_under(1, 2) fails :own_branch(1, 2)
  expect outline.move_under(1, 4) fails :cites_later(5, 2)
  expect outline.move_under(5, 2) fails :already_cited(2)
  expect outline.move_under(5, none) fails :needs_rewording
  expect outline.move_up(1) fails :first_sibling
  expect outline.move_down(3) fails :last_sibling
  expect outline.outdent(4) fails :independent
}

test "new words move a claim only if they name another parent" {
  var outline = kettle()
  expect outline.reword(1, Wording.parse("Cap of claim 1.")).new_position(1) == 1
  expect outline.reword(1, Wording.parse("Cap of claim 4.")).new_position(1) == 2
  expect outline.texts()[1..4] == ["Tap of claim 1.", "Cap of claim 2.", "Knob of claim 3."]
}

test "a branch is removed only once no later reference cites it" {
  var outline = kettle()
  expect outline.remove(1) fails :still_cited(5, 2)
  _ = outline.remove(3)
  expect outline.texts()[3..] == ["A cup.", "Ear of claim 4 and 3."]
  _ = outline.remove(3)
  _ = outline.remove(0)
  expect outline.size() == 0
}

test "claims that are out of order aren't an outline" {
  texts = each(
    ["A pot.", "Lid of claim 1 or 3.", "Tap of claim 1."],
    ["A pot.", "A cup.", "Lid of claim 1."],
  )

  expect Outline.of(texts.map(text => Claim { wording: Wording.parse(text) })) is none
}

test "a claim that's left with one alternative goes under it, after any sibling that it cites" {
  texts: List<Str> = [
    "A pot.", "Lid of claim 1.", "Tap of claim 1.", "Tip of claim 3.", "Cap of claim 3.",
  ]
  var last = outline_of(texts + ["Ear of claim 1.", "Cord of claim 2 or claim 3."])
  _ = last.remove(1)
  expect last.texts()[2..]
    == ["Tip of claim 2.", "Cap of claim 2.", "Cord of claim 2.", "Ear of claim 1."]

  var between = outline_of(texts + ["Cord of claim 2 or 4 or 3."])
  _ = between.remove(1)
  expect between.texts()[2..] == ["Tip of claim 2.", "Cord of claim 2 or 3.", "Cap of claim 2."]
}

test "claims that go to one place keep their order, with each straight after what it cites" {
  var outline = outline_of([
    "A pot.",
    "Lid of claim 1.",
    "Tap of claim 1.",
    "Cord of claim 2 or 3.",
    "Ear of claim 2 or 3.",
    "Plug of claim 2 or 4.",
  ])

  _ = outline.indent(2)
  expect outline.texts()[2..]
    == ["Tap of claim 2.", "Cord of claim 2 or 3.", "Plug of claim 2 or 4.", "Ear of claim 2 or 3."]
}

test "a deletion is refused if a claim would come before one that it cites, or lose a part" {
  texts: List<Str> = ["A pot.", "Lid of claim 1.", "Tap of claim 1.", "Ear of claim 1."]
  var crossed = outline_of(texts + ["Cord of claim 2 or 3, for claim 4."])
  expect crossed.remove(1) fails :cites_later(4, 3)
  var labeled = outline_of(texts + ["Cord of claim 2(a) or 3(b)."])
  expect labeled.remove(2) fails :unwritable(4)
}
