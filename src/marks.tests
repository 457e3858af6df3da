// How a mark changes the way that a wording is read.
import ./citation { Scope }
import ./reparenting { with_parent }
import ./wording { Piece, Wording, cited }

// A "^" stands where one mark is enough to make the phrase ordinary text.
const misleading_phrases = [
  "^any ^claim below a limit",
  "^preceding ^claim",
  "any ^preceding ^claim",
  "one of ^the ^claims",
  "^claims ^above",
  "^claim ^3 prizes",
  "^Claim ^3 days after",
  "^claim ^no. 3",
  "^claim #^3",
  "^claim ^0",
  "^claims ^1 to 3",
  "^claim ^two",
  "^claim ^II",
  "^claim (^2)",
  "^cl. ^2",
  "^ofclaim ^2",
  "the ^second ^claim",
  "the ^2nd ^claim",
  "^re-^claim ^5 liters",
]

// These follow "claim 7", which stays a reference.
const misleading_endings = [
  " ^to ^9", "-^9", " ^or ^2-propanol", " ^or ^2,3-diene", " ^and ^2 heated", " (^or ^2)",
  ", ^2 or 3 cups", " ^or ^two", " ^et ^seq", " ^and ^following", " ^or ^2 steel cups",
  " through ^claim ^9",
]

// Puts a mark at one of the places that a phrase has for it.
fn marked_once(phrase: Str) -> Text {
  parts = phrase.split('^').list()
  at = each(1..parts.size)
  "{parts[..at].join("")}\\{parts[at..].join("")}"
}

test "one mark makes a phrase ordinary text, and the other references are read as usual" {
  phrase = marked_once(misleading_phrases[each(0..misleading_phrases.size)])
  expect cited("A way to pay {phrase}.").is_empty()
  expect cited("The way of claim 7 or 8, paying {phrase}, with the pot of claim 9.") == [7, 8, 9]
}

test "one mark ends a list or a range at the reference before it" {
  ending = marked_once(misleading_endings[each(0..misleading_endings.size)])
  expect cited("The pot of {each("claim", "claims")} 7{ending}.") == [7]
}

test "a mark on the words after a number doesn't change how that number is read" {
  number = each("claim 3", "claim 1 or 2", "claim 1 and 2", "claim 1, 2 or 3", "claim 1 to 90")
  rest =
    each(" ^cups", " ^days", " ^or ^more ^lids", "-^ply", " ^wherein", " ^in ^which", " ^heated")
  usual = cited("The pot of {number}{rest.replace("^", "")}.") catch _ { [] }
  marked = cited("The pot of {number}{marked_once(rest)}.") catch _ { [] }

  expect marked == usual
}

test "a mark elsewhere doesn't excuse \"claims\" with one number" {
  expect cited(`A player who claims 3 \prizes.`) fails :range
  expect cited(`The pot of claims 1 to three, with \2 lids.`) fails :range
  expect cited(`The pot of \any preceding claim.`) fails :stray_word
  expect cited(`The pot of claims 1 2 \and 3.`) fails :range
}

test "a backslash inside a word or a number marks nothing" {
  expect cited(`The pot of claims 1\3.`) fails :range
  expect cited(`The pot of a\claim 2.`) == [2]
}

// Joins the pieces, with a mark on the word or number of each that's chosen.
fn with_marks(pieces: [(Piece, Bool)]) -> Text {
  pieces
    .map(((piece, is_marked)) => {
      (gap, word) =
        unicode.split_prefix_where(piece.text, c => not unicode.is_letter(c) and not c.is_digit())
      if is_marked and not word.is_empty() { "{gap} \\{word} " } else { "{piece.text}" }
    })
    .join("")
}

test "a wording that's all marked is never refused, and cites nothing" (pieces: List<Piece>) {
  expect cited("A {with_marks(pieces.map(piece => (piece, true)))}").is_empty()
}

test "no renumbering or move touches what's marked" (pieces: List<(Piece, Bool)>, parent: u8?) {
  typed = "The pot of claim 5{with_marks(pieces)}"
  var wording = Wording.parse(typed) catch _ { return }
  for edit citation in wording.citations {
    if citation.form is :phrase(_, _) { continue }
    citation.targets = citation.targets.map(target => Size(target + 100))
  }

  for changed in [wording, with_parent(wording, parent.map(at => Size(at))) else wording] {
    expect marked_words(changed.text()) == marked_words(typed)
    expect Wording.parse(changed.text()) == changed
  }
}

fn marked_words(text: Str) -> List<Text> {
  text.split('\\').list()[1..].map(part => {
    "{unicode.split_prefix_where(part, c => unicode.is_letter(c) or c.is_digit()).0}"
  })
}

// Words that may stand around "claim", of which the program knows only some.
table Neighbor | text: Str {
  singular     | "claim"
  plural       | "CLAIMS"
  whichever    | "any"
  article      | "the"
  preceding    | "preceding"
  misspelled   | "preceeding"
  hyphenated   | "above-mentioned"
  possessive   | "owner's"
  longer       | "claimant"
  label        | "no."
  number       | "2"
  thousands    | "1,000"
  either       | "or"
}

test "each use of the word claim is in a reference, or has a mark on it or next to it" (
  drawn: List<(Neighbor, Bool)>,
) {
  words = drawn.first_items(each(2, 4, 40))
    .map(((word, is_marked)) => { "{if is_marked { `\` } else { "" }}{word.text}" })

  typed = "A pot {words.join(" ")} here."
  wording = Wording.parse(typed, Scope { own: 3, positions: [0, 1, 2, 3] }) catch _ { return }
  afters = wording.citations.map(citation => citation.after)
  for outside in [wording.opening] + afters {
    rest = outside.lower_ascii().words().list()
    for at, word in rest {
      if word is not "claim" | "claims" { continue }
      expect [at - 1, at + 1].any(near => rest.get(near) is some(next) and next.starts_with(`\`))
    }
  }
}

test "a mark next to the word claim is enough, whatever else is around it" {
  (far, near) = (each(Neighbor.all).text, each(Neighbor.all).text)
  if far.lower_ascii() is "claim" | "claims" { return }
  expect cited("A pot {far} \\{near} {each("claim", "Claims")} here.").is_empty()
  expect cited("A pot {far} {each("claim", "Claims")} \\{near} here.").is_empty()
}

test "each refusal of a phrase mentions the backslash" {
  phrase = each(
    "claim 1 to 3",
    "claims 3 to 1",
    "any preceding claim",
    "claim 3 days",
    "claim two",
    "claim 0",
    "an insurance claim",
    "all of claims 1 to 3",
    "tin. 2. A lid",
  )
  message = { Wording.parse("The pot of {phrase}.").text() } catch e { "{e}" }
  expect message.contains("backslash")
}
