fn renumbered(claims: [(Int, Str)]) -> List<Text> {
  numbered = claims.map(((number, text)) => {
    Numbered { position: number - 1, item: Claim { wording: Wording.parse(text) } }
  })

  renumber(numbered).claims.map(item => item.wording.text())
}

test "gaps are closed, branches are gathered and a parent comes before its children" {
  claims = [
    (2, "Knob of claim 9."),
    (3, "A pot."),
    (4, "A cup."),
    (9, "Lid of claim 3."),
    (7, "Tap of claim 3 or 2."),
  ]
  expect renumbered(claims)
    == ["A pot.", "Lid of claim 1.", "Knob of claim 2.", "Tap of claim 1 or 3.", "A cup."]
}

test "claims that don't make a tree are refused" {
  expect renumbered([(1, "A pot."), (1, "A cup.")]) fails :repeated(0)
  expect renumbered([(1, "A pot."), (2, "Lid of claim 1 or 5.")]) fails :missing(1, 4)
  expect renumbered([(1, "Lid of claim 1.")]) fails :circular(0)
  expect renumbered([
    (1, "A pot."),
    (2, "Lid of claim 3."),
    (3, "Tap of claim 2."),
  ]) fails :circular(1)
}

test "any parents are refused as a circle, or are all kept" (parents: List<u8?>) {
  parent_of = parents.map(parent => parent.map(n => n % parents.size))
  texts = List.filled_by(parents.size, at => {
    if parent_of[at] is some(parent) { "#{at} of claim {parent + 1}" } else { "#{at}" }
  })

  shown = renumbered(List.filled_by(texts.size, at => (at + 1, texts[at][..]))) catch :circular(_) {
    return
  }

  names = shown.map(text => text.cut(' ').0)
  for at, parent in parent_of {
    text = shown[names.find("#{at}") else panic("#{at} was lost")]
    expect Wording.parse(text).parent().map(above => "{names[above]}")
      == parent.map(above => "#{above}")
  }
}
