// Reading a wording. marks.tests, reparenting.tests and tests/rewriting.tests have the rest.
import unicode
import ./cleaning

// Returns the numbers of the claims that a text cites.
pub fn cited(text: Str) -> List<Int> { Wording.parse(text).cited().map(target => target + 1) }

// The pieces that matter to the parser, for building wordings from.
pub table Piece | text: Str {
  singular      | " claim "
  plural        | " Claims "
  one           | "1"
  twelve        | "12"
  comma         | ", "
  either        | " or "
  both          | " and "
  range         | " to "
  through       | " through "
  dash          | "—"
  choice        | " any one of"
  whichever     | " any"
  preceding     | " preceding"
  label         | " no. "
  unit          | " mm"
  plural_noun   | " cups"
  spelled       | " two"
  aside         | " (or "
  semicolon     | "; "
  period        | "."
  word          | "é"
}

test "a claim depends on its first reference, and only cites the others" {
  expect Wording.parse("A kettle.").alternatives().is_empty()
  expect Wording.parse("The kettle of claim 3, with the lid of Claim 1.").alternatives() == [2]
  expect cited("The kettle of claim 3, with the lid of Claim 1.") == [3, 1]
  expect cited("The kettle of CLAIM\u{a0}12(a).") == [12]
  expect cited("The kettle of claim No. 4, with the lid of claim #2.") == [4, 2]
}

test "every number in a list of claims is a reference" {
  expect cited("The kettle of claim 1 or 2.") == [1, 2]
  expect cited("The kettle of claim 1, 2, or 4.") == [1, 2, 4]
  expect cited("The kettle of claim\u{200b} 1 ,\u{200b} 2 or\u{200b} 4.") == [1, 2, 4]
  expect cited("The kettle of claim 1 or claim 2.") == [1, 2]
  expect cited("The kettle of claims 1 and 2.") == [1, 2]
  expect cited("The kettle of one of claims 1, 2, 3, with a lid.") == [1, 2, 3]
}

test "a quantity isn't a reference" {
  expect cited("A pump to reclaim 5 liters.").is_empty()
  expect cited("The kettle of claim 1, 5 mm thick.") == [1]
  expect cited("The kettle of claims 1 or 2, 5 mm thick.") == [1, 2]
  expect cited("A kit of the kettle of claim 1 and 2 cups.") == [1]
  expect cited("Heating the kettle of claim 1 to 90 degrees.") == [1]
}

// Returns the numbers of the claims that claim 50 depends on, in a file that has gaps.
fn alternatives(reference: Str) -> List<Int> {
  scope = Scope { own: 49, positions: [9, 19, 29, 39, 49, 59] }
  Wording.parse("The pot of {reference}.", scope).alternatives().map(target => target + 1)
}

test "a range takes in the claims between its ends, and \"preceding\" all that are lower" {
  expect alternatives("Claims 10 To 30") == [10, 20, 30]
  expect alternatives("any of claims 40, 10-20 and 20") == [10, 20, 40]
  expect alternatives("ANY PRECEDING CLAIM") == [10, 20, 30, 40]
  expect alternatives("claims {each("30 to 10", "10 to 10")}") fails :backward_range
  expect alternatives("any claim 10–30") fails :range
  expect Wording.parse("The pot of any preceding claim.") fails :nothing_precedes
}

test "a blank wording and an impossible number are refused" {
  expect Wording.parse(" \t\n") fails :blank
  expect Wording.parse("The kettle of claim 0.") fails :bad_number("0")
  expect Wording.parse("The kettle of claim 99999999999999999999.") fails :bad_number(_)
}

test "a wording is refused just if it has a period, a space, a number, a period and a space" {
  (before, number, after) = (
    each(". ", ".", " ", ": ", ". \\"),
    each("2", "0", "120", "", "2a", "b"),
    each(". ", ".", " ", ".5 "),
  )
  typed = "A pot as in FIG. 1 or FIG. A{before}{number}{after}A lid."
  if before == ". " and number.to_int() is not none and after == ". " {
    expect Wording.parse(typed) fails _
  } else {
    expect Wording.parse(typed) succeeds
  }
}

test "wording is put on one line" {
  expect Wording.parse(" A  kettle:\n\ta lid\x1b. ").text() == "A kettle: a lid ."
}

test "reading a wording keeps all of its words" (pieces: List<Piece>) {
  typed = pieces.map(piece => piece.text).join("")
  wording = Wording.parse(typed) catch _ { return }
  expect wording.text() == cleaning.tidy(typed)
}

test "any text is refused, or reads back the same" (typed: Text) {
  wording = Wording.parse(typed) catch _ { return }
  expect Wording.parse(wording.text()) == wording
}

test "nothing that's invisible changes how a wording is read" {
  typed = "The pot of claim 12 or 3, 5 mm thick."
  for code in 0x80..0x11_0000 {
    hidden = Char.of(u32(code)) else continue
    if not unicode.is_default_ignorable(hidden) { continue }
    expect Wording.parse(typed.chars.map(c => "{hidden}{c}{hidden}").join(""))
      == Wording.parse(typed)
    expect Wording.parse("{hidden} {hidden}") fails :blank
  }
}
