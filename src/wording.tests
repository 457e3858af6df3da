import unicode
import ./cleaning
import ./reparenting { with_parent }

// Returns the numbers of the claims that a text cites.
pub fn cited(text: Str) -> List<Int> { Wording.parse(text).cited().map(target => target + 1) }

test "a claim depends on its first reference, and only cites the others" {
  expect Wording.parse("A kettle.").alternatives().is_empty()
  expect Wording.parse("The kettle of claim 3, with the lid of Claim 1.").alternatives() == [2]
  expect cited("The kettle of claim 3, with the lid of Claim 1.") == [3, 1]
  expect cited("The kettle of CLAIM\u{a0}12(a).") == [12]
  expect cited("The kettle of claim No. 4, with the lid of claim #2.") == [4, 2]
}

test "every number in a list of claims is a reference" {
  expect cited("The kettle of claim 1 or 2.") == [1, 2]
  expect cited("The kettle of claim 1, 2, or 4.") == [1, 2, 4]
  expect cited("The kettle of claim\u{200b} 1 ,\u{200b} 2 or\u{200b} 4.") == [1, 2, 4]
  expect cited("The kettle of claim 1 or claim 2.") == [1, 2]
  expect cited("The kettle of claims 1 and 2.") == [1, 2]
  expect cited("The kettle of one of claims 1, 2, 3, with a lid.") == [1, 2, 3]
}

test "a quantity isn't a reference" {
  expect cited("A pump to reclaim 5 liters.").is_empty()
  expect cited("The kettle of claim 1, 5 mm thick.") == [1]
  expect cited("The kettle of claims 1 or 2, 5 mm thick.") == [1, 2]
  expect cited("A kit of the kettle of claim 1 and 2 cups.") == [1]
  expect cited("Heating the kettle of claim 1 to 90 degrees.") == [1]
}

// Returns the numbers of the claims that claim 50 depends on, in a file that has gaps.
fn alternatives(reference: Str) -> List<Int> {
  scope = Scope { own: 49, positions: [9, 19, 29, 39, 49, 59] }
  Wording.parse("The pot of {reference}.", scope).alternatives().map(target => target + 1)
}

test "a range takes in the claims between its ends, and \"preceding\" all that are lower" {
  expect alternatives("Claims 10 To 30") == [10, 20, 30]
  expect alternatives("any of claims 40, 10-20 and 20") == [10, 20, 40]
  expect alternatives("ANY PRECEDING CLAIM") == [10, 20, 30, 40]
  expect alternatives("claims {each("30 to 10", "10 to 10")}") fails :backward_range
  expect alternatives("any claim 10–30") fails :range
  expect Wording.parse("The pot of any preceding claim.") fails :nothing_precedes
}

// Rewrites a wording of the last of these claims, which are listed by their old numbers.
fn renumbered(text: Str, old_numbers: [Int], deleted: [Int] = []) -> Text? {
  before = Scope {
    own: old_numbers[old_numbers.size - 1] - 1,
    positions: (old_numbers + deleted).map(n => Size(n - 1)).sorted(),
  }

  after = Scope {
    own: old_numbers.size - 1,
    positions: List.filled_by(old_numbers.size, at => Size(at)),
  }

  renumbering = Renumbering.of(old_numbers.map(n => Size(n - 1)))
  Wording.parse(text, before).renumbered(renumbering, after)?.text()
}

test "single numbers are replaced in place, and a phrase stays while it's right" {
  expect renumbered("Any of Claims 3, 1 and 2.", [2, 3, 1, 4]) == "Any of Claims 2, 3 and 1."
  kept =
    each("Pot of any of claims 1-3.", "Pot of any foregoing claim.", "Pot of claims 1-2 and 3.")
  expect renumbered(kept, [2, 3, 1, 4]) == kept
}

test "a phrase that's no longer right is written afresh, whole" {
  lead = each("", "any of ", "either one of the ", "one or more of ", "any of the previous method ")
  text = "Pot of {lead}claims 1 through 3, with a lid."
  expect renumbered(text, [1, 3, 9]) == "Pot of claim 1 or 2, with a lid."
  expect renumbered(text, [7, 1, 2, 3, 9]) == "Pot of any one of claims 2 to 4, with a lid."
  expect renumbered(text, [3, 7, 1, 2, 9]) == "Pot of any one of claims 1, 3 or 4, with a lid."
  expect renumbered("Pot of any preceding claim.", [1, 2, 3, 9, 4, 5, 6])
    == "Pot of any one of claims 1 to 3, 5 or 6."
  expect renumbered("Pot of any preceding claim.", [9, 1, 2]) == "Pot of claim 2."
}

test "a reference isn't written afresh if it would be misread, or lose a claim's part" {
  rest =
    each("any preceding claim holds water", "any preceding claim and 2 cups", "claims 1 to 3(a)")
  expect renumbered("A kit where the pot of {rest}.", [1, 9, 2, 3, 4]) is none
  expect renumbered("Pot of claims 1 to 3 housed in a box.", [1, 9, 2, 3, 4])
    == "Pot of any one of claims 1, 3 or 4 housed in a box."
}

test "a blank wording and an impossible number are refused" {
  expect Wording.parse(" \t\n") fails :blank
  expect Wording.parse("The kettle of claim 0.") fails :bad_number("0")
  expect Wording.parse("The kettle of claim 99999999999999999999.") fails :bad_number(_)
}

test "a wording is refused just if it has a period, a space, a number, a period and a space" {
  (before, number, after) = (
    each(". ", ".", " ", ": ", ". \\"),
    each("2", "0", "120", "", "2a", "b"),
    each(". ", ".", " ", ".5 "),
  )
  typed = "A pot as in FIG. 1 or FIG. A{before}{number}{after}A lid."
  if before == ". " and number.to_int() is not none and after == ". " {
    expect Wording.parse(typed) fails _
  } else {
    expect Wording.parse(typed) succeeds
  }
}

test "wording is put on one line" {
  expect Wording.parse(" A  kettle:\n\ta lid\x1b. ").text() == "A kettle: a lid ."
}

// The pieces that matter to the parser, for building wordings from.
pub table Piece | text: Str {
  singular      | " claim "
  plural        | " Claims "
  one           | "1"
  twelve        | "12"
  comma         | ", "
  either        | " or "
  both          | " and "
  range         | " to "
  through       | " through "
  dash          | "—"
  choice        | " any one of"
  whichever     | " any"
  preceding     | " preceding"
  label         | " no. "
  unit          | " mm"
  plural_noun   | " cups"
  spelled       | " two"
  aside         | " (or "
  semicolon     | "; "
  period        | "."
  word          | "é"
}

test "reading a wording keeps all of its words" (pieces: List<Piece>) {
  typed = pieces.map(piece => piece.text).join("")
  wording = Wording.parse(typed) catch _ { return }
  expect wording.text() == cleaning.tidy(typed)
}

test "any text is refused, or reads back the same" (typed: Text) {
  wording = Wording.parse(typed) catch _ { return }
  expect Wording.parse(wording.text()) == wording
}

test "whatever numbers its claims get, a wording reads back the same" (
  pieces: List<Piece>,
  shift: u16,
) {
  var wording = Wording.parse(pieces.map(piece => piece.text).join("")) catch _ { return }
  for edit citation in wording.citations {
    if citation.form is :phrase(_, _) { continue }
    citation.targets = citation.targets.map(target => Size((target + shift) % 2000))
  }

  expect Wording.parse(wording.text()) == wording
}

test "nothing that's invisible changes how a wording is read" {
  typed = "The pot of claim 12 or 3, 5 mm thick."
  for code in 0x80..0x11_0000 {
    hidden = Char.of(u32(code)) else continue
    if not unicode.is_default_ignorable(hidden) { continue }
    expect Wording.parse(typed.chars.map(c => "{hidden}{c}{hidden}").join(""))
      == Wording.parse(typed)
    expect Wording.parse("{hidden} {hidden}") fails :blank
  }
}

// A "^" stands where one mark is enough to make the phrase ordinary text.
const misleading_phrases = [
  "^any ^claim below a limit",
  "^preceding ^claim",
  "any ^preceding ^claim",
  "one of ^the ^claims",
  "^claims ^above",
  "^claim ^3 prizes",
  "^Claim ^3 days after",
  "^claim ^no. 3",
  "^claim #^3",
  "^claim ^0",
  "^claims ^1 to 3",
  "^claim ^two",
  "^claim ^II",
  "^claim (^2)",
  "^cl. ^2",
  "^ofclaim ^2",
  "the ^second ^claim",
  "the ^2nd ^claim",
  "^re-^claim ^5 liters",
]

// These follow "claim 7", which stays a reference.
const misleading_endings = [
  " ^to ^9", "-^9", " ^or ^2-propanol", " ^or ^2,3-diene", " ^and ^2 heated", " (^or ^2)",
  ", ^2 or 3 cups", " ^or ^two", " ^et ^seq", " ^and ^following", " ^or ^2 steel cups",
  " through ^claim ^9",
]

// Puts a mark at one of the places that a phrase has for it.
fn marked_once(phrase: Str) -> Text {
  parts = phrase.split('^').list()
  at = each(1..parts.size)
  "{parts[..at].join("")}\\{parts[at..].join("")}"
}

test "one mark makes a phrase ordinary text, and the other references are read as usual" {
  phrase = marked_once(misleading_phrases[each(0..misleading_phrases.size)])
  expect cited("A way to pay {phrase}.").is_empty()
  expect cited("The way of claim 7 or 8, paying {phrase}, with the pot of claim 9.") == [7, 8, 9]
}

test "one mark ends a list or a range at the reference before it" {
  ending = marked_once(misleading_endings[each(0..misleading_endings.size)])
  expect cited("The pot of {each("claim", "claims")} 7{ending}.") == [7]
}

test "a mark on the words after a number doesn't change how that number is read" {
  number = each("claim 3", "claim 1 or 2", "claim 1 and 2", "claim 1, 2 or 3", "claim 1 to 90")
  rest =
    each(" ^cups", " ^days", " ^or ^more ^lids", "-^ply", " ^wherein", " ^in ^which", " ^heated")
  usual = cited("The pot of {number}{rest.replace("^", "")}.") catch _ { [] }
  marked = cited("The pot of {number}{marked_once(rest)}.") catch _ { [] }

  expect marked == usual
}

test "a mark elsewhere doesn't excuse \"claims\" with one number" {
  expect cited(`A player who claims 3 \prizes.`) fails :range
  expect cited(`The pot of claims 1 to three, with \2 lids.`) fails :range
  expect cited(`The pot of \any preceding claim.`) fails :stray_word
  expect cited(`The pot of claims 1 2 \and 3.`) fails :range
}

test "a backslash inside a word or a number marks nothing" {
  expect cited(`The pot of claims 1\3.`) fails :range
  expect cited(`The pot of a\claim 2.`) == [2]
}

// Joins the pieces, with a mark on the word or number of each that's chosen.
fn with_marks(pieces: [(Piece, Bool)]) -> Text {
  pieces
    .map(((piece, is_marked)) => {
      (gap, word) =
        unicode.split_prefix_where(piece.text, c => not unicode.is_letter(c) and not c.is_digit())
      if is_marked and not word.is_empty() { "{gap} \\{word} " } else { "{piece.text}" }
    })
    .join("")
}

test "a wording that's all marked is never refused, and cites nothing" (pieces: List<Piece>) {
  expect cited("A {with_marks(pieces.map(piece => (piece, true)))}").is_empty()
}

test "no renumbering or move touches what's marked" (pieces: List<(Piece, Bool)>, parent: u8?) {
  typed = "The pot of claim 5{with_marks(pieces)}"
  var wording = Wording.parse(typed) catch _ { return }
  for edit citation in wording.citations {
    if citation.form is :phrase(_, _) { continue }
    citation.targets = citation.targets.map(target => Size(target + 100))
  }

  for changed in [wording, with_parent(wording, parent.map(at => Size(at))) else wording] {
    expect marked_words(changed.text()) == marked_words(typed)
    expect Wording.parse(changed.text()) == changed
  }
}

fn marked_words(text: Str) -> List<Text> {
  text.split('\\').list()[1..].map(part => {
    "{unicode.split_prefix_where(part, c => unicode.is_letter(c) or c.is_digit()).0}"
  })
}

// Words that may stand around "claim", of which the program knows only some.
table Neighbor | text: Str {
  singular     | "claim"
  plural       | "CLAIMS"
  whichever    | "any"
  article      | "the"
  preceding    | "preceding"
  misspelled   | "preceeding"
  hyphenated   | "above-mentioned"
  possessive   | "owner's"
  longer       | "claimant"
  label        | "no."
  number       | "2"
  thousands    | "1,000"
  either       | "or"
}

test "each use of the word claim is in a reference, or has a mark on it or next to it" (
  drawn: List<(Neighbor, Bool)>,
) {
  words = drawn.first_items(each(2, 4, 40))
    .map(((word, is_marked)) => { "{if is_marked { `\` } else { "" }}{word.text}" })

  typed = "A pot {words.join(" ")} here."
  wording = Wording.parse(typed, Scope { own: 3, positions: [0, 1, 2, 3] }) catch _ { return }
  afters = wording.citations.map(citation => citation.after)
  for outside in [wording.opening] + afters {
    rest = outside.lower_ascii().words().list()
    for at, word in rest {
      if word is not "claim" | "claims" { continue }
      expect [at - 1, at + 1].any(near => rest.get(near) is some(next) and next.starts_with(`\`))
    }
  }
}

test "a mark next to the word claim is enough, whatever else is around it" {
  (far, near) = (each(Neighbor.all).text, each(Neighbor.all).text)
  if far.lower_ascii() is "claim" | "claims" { return }
  expect cited("A pot {far} \\{near} {each("claim", "Claims")} here.").is_empty()
  expect cited("A pot {far} {each("claim", "Claims")} \\{near} here.").is_empty()
}

test "each refusal of a phrase mentions the backslash" {
  phrase = each(
    "claim 1 to 3",
    "claims 3 to 1",
    "any preceding claim",
    "claim 3 days",
    "claim two",
    "claim 0",
    "an insurance claim",
    "all of claims 1 to 3",
    "tin. 2. A lid",
  )
  message = { Wording.parse("The pot of {phrase}.").text() } catch e { "{e}" }
  expect message.contains("backslash")
}

// The twelve claims before the wording's own are shuffled by `keys`, with a new one among them.
test "however claims are reordered, a wording names the same ones once it's saved, or is refused" (
  pieces: List<Piece>,
  keys: [u8; 13],
) {
  positions = List.filled_by(14, at => Size(at))
  typed = "The pot of{each(" claims 1 to 12", " any preceding claim", " claim 12")}"
    + pieces.map(piece => piece.text).join("")
  before = Wording.parse(typed, Scope { own: 12, positions: positions[..13] }) catch _ { return }
  if before.first_cited_from(12) is not none { return }

  order = (positions[..12] + [13]).sorted_by(at => keys[min(at, 12)]) + [12]
  scope = Scope { own: 13, positions }
  after = before.renumbered(Renumbering.of(order), scope) else return
  reread = Wording.parse(after.text(), scope)
  expect reread.citations.map(one => Set.of(one.targets.map(at => order[at])))
    == before.citations.map(one => Set.of(one.targets))
}

// Each edit that a wording of claim 5 is put through, as `renumbered` takes it: a new claim in the
// middle, a swap, and a deletion of each claim.
const edits: List<(List<Int>, List<Int>)> = [
  ([1, 9, 2, 3, 4, 5], []),
  ([4, 2, 3, 1, 5], []),
  ([2, 3, 4, 5], [1]),
  ([1, 3, 4, 5], [2]),
  ([1, 2, 4, 5], [3]),
  ([1, 2, 3, 5], [4]),
]

test "a wording that speaks of all of some claims never comes to offer a choice of them" {
  lead = each("all", "Each", "every", "both")
    + each(" ", " of ", " one of ")
    + each("", "the ", "the preceding ", "said method ")
  list = each("claims 1 to 3", "claims 1, 2-4", "claims 1 and 2 through 4", "claims")
  typed = "A kit of {lead}{list}, in a box."
  (kept, deleted) = edits[each(0..edits.size)]
  saved = renumbered(typed, kept, deleted) catch _ { none }
  expect saved is none or saved == typed
}

test "all of a list of single claims keeps its words, or the edit is refused" {
  lead = each("every one of", "each one of the", "all of")
  list = if lead == "all of" { "claims 1, 2, 3 or 4" } else { "claims 1, 2, 3 and 4" }
  typed = "A kit of {lead} {list}, in a box."
  (kept, deleted) = edits[each(0..edits.size)]
  text = renumbered(typed, kept, deleted) else return
  expect unicode.split_where(text, c => c.is_digit())
    == unicode.split_where(typed, c => c.is_digit())
}
