// Adds the claims in turn, so each text cites the numbers that the claims have at that point.
fn outline_of(texts: [Str]) -> Outline {
  var outline = Outline.new()
  for text in texts { _ = outline.add(Wording.parse(text)) }
  outline
}

fn Outline.texts(self) -> List<Text> { @claims.map(item => item.wording.text()) }

test "a new claim goes at the end of its parent's branch, and later references follow" {
  var outline = outline_of(["A kettle.", "Lid of claim 1.", "A cup.", "Handle of claim 3."])
  expect outline.add(Wording.parse("Spout of claim 1, for claim 4.")) == 2
  expect outline.texts() == [
    "A kettle.",
    "Lid of claim 1.",
    "Spout of claim 1, for claim 5.",
    "A cup.",
    "Handle of claim 4.",
  ]
}

test "a new claim can't cite one that doesn't exist" {
  var outline = outline_of(["A kettle."])
  expect outline.add(Wording.parse("Lid of claim 2.")) fails :no_such_claim(1)
  expect outline.add(Wording.parse("Lid of claim 1 or 7.")) fails :no_such_claim(6)
  expect outline.texts() == ["A kettle."]
}
