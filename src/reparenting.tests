import ./wording { Piece, cited }

fn moved(text: Str, parent: Size?) -> Text? { with_parent(Wording.parse(text), parent)?.text() }

test "a new parent replaces only the first reference" {
  expect moved("The kettle of claim 2, with the lid of claim 2.", 6)
    == "The kettle of claim 7, with the lid of claim 2."
}

test "a claim depends on each alternative of its first reference, and can't be given a parent" {
  words = Wording.parse("The pot of claim 3 or 1, with the lid of claim 2 or 4.")
  expect words.alternatives() == [2, 0] and with_parent(words, each(none, 0, 5)) is none
  expect Wording.parse("The pot of claims 3 and 1.").alternatives() == [2]
  expect child_opening(Wording.parse("The pot of any of claims 3 and 1."), 4)
    == "The pot of claim 5,"
}

test "a claim that's named twice is one alternative" {
  expect moved("The pot of claim 1 or 1.", 2) == "The pot of claim 3 or 3."
  expect moved("The pot of claim 1 or claim 1.", none) == "A pot."
}

test "an independent claim gains a reference when it gets a parent" {
  expect moved("A kettle comprising a lid.", 0) == "The kettle of claim 1, comprising a lid."
  expect moved("An urn, having a tap.", 1) == "The urn of claim 2, having a tap."
  expect moved("A 1,3-diene having a ring.", 0) == "The 1,3-diene of claim 1, having a ring."
  expect moved("Tea.", 0) == "Tea of claim 1."
}

test "a claim loses its reference when it becomes independent" {
  expect moved("The kettle of claim 1, with a lid.", none) == "A kettle, with a lid."
  expect moved("The urn according to Claim 3 with a tap.", none) == "An urn with a tap."
  expect moved("The cup of claim no. 3, with an ear.", none) == "A cup, with an ear."
  expect moved("A way to use the kettle of claim 1.", none) == "A way to use the kettle."
}

test "a claim that becomes independent doesn't keep half of its reference" {
  expect moved("The kettle as defined in claim 1, with a lid.", none) == "A kettle, with a lid."
  expect moved("The kettle of claim 1(a), with a lid.", none) is none
}

test "however it cites its parent, a claim loses all of the reference or isn't moved" {
  link = each(
    "of",
    "OF",
    "according to",
    "as claimed in",
    "as described in",
    "as set forth in",
    "as laid out in",
    "as per",
    "in accordance with",
    "pursuant to",
    "of the preceding",
    "of any one of",
    "according to one of",
  )

  number = each("1", "no. 1", "1a", "1(a)", "1 (ii)", "1 above")
  text = moved("The kettle {link} claim {number}, with a lid.", none) else return
  expect text == "A kettle, with a lid."
}

// The claim on known links shares the list of links with the code, and lets a move be refused if
// its result wouldn't read back.
test "a claim with a known link and no label can always be made independent" {
  link = each(
    "of",
    "according to",
    "in accordance with",
    "as in",
    "as per",
    "as claimed in",
    "as recited in",
    "as defined in",
    "as described in",
    "as set forth in",
  )

  reference = each("claim 1", "Claim 12", "claim no. 3")
  rest = each(
    "",
    ".",
    ", with a lid.",
    ": a lid.",
    "; and a lid.",
    " further comprising a lid.",
    " wherein it's hot.",
    " having a lid.",
    " made of steel.",
    " in a box (10).",
    " and 2 cups.",
  )

  expect moved("The pot {link} {reference}{rest}", none) == "A pot{rest}"
}

test "a claim that becomes dependent and then independent has its words back" {
  subject = each("A kettle", "An urn", "Tea", `A way to \claim a prize`)
  text = subject + each(".", ", with a lid.", ": a lid; and a tap.")
  dependent = moved(text, 2) else panic("{text} can't be moved")
  expect cited(dependent) == [3] and moved(dependent, none) == text
}

test "a wording may have no subject" {
  expect moved("claim 1 with a lid.", none) == "with a lid."
  expect moved(", with a lid.", 0) == "of claim 1, with a lid."
}

test "a wording that would cite the wrong claim is left for the user" {
  expect moved("The kettle of claim 1, with the lid of claim 2.", none) is none
  expect moved("A kettle, 2 or 3 mm thick.", 0) is none
  expect moved("claim 1", none) is none
}

test "a wording with any new parent reads back the same" (pieces: List<Piece>, parent: u8?) {
  wording = Wording.parse(pieces.map(piece => piece.text).join("")) catch _ { return }
  changed = with_parent(wording, parent.map(at => Size(at))) else return
  expect Wording.parse(changed.text()) == changed
}

// Subjects as English has them, on both sides of each spelling that decides the article.
const subjects = [
  "An apparatus",
  "An engine",
  "An ether",
  "An inlet",
  "An oven",
  "A pot",
  "A yoke",
  "A 3D printer",
  "A use",
  "A user interface",
  "A used tire",
  "An usher's lamp",
  "A utility knife",
  "A utilization meter",
  "An utterance detector",
  "A eukaryotic cell",
  "A eutectic alloy",
  "A European plug",
  "An evaporator",
  "A unit",
  "A universal joint",
  "A uniform",
  "A union nut",
  "An uninterruptible supply",
  "An uninsulated wire",
  "An undercarriage",
  "An umbrella",
  "An urn",
  "An ultrasonic probe",
  "An apparatus for use in a unit",
]

test "a subject gets its own article back when its claim becomes independent again" {
  text = "{subjects[each(0..subjects.size)]}{each(".", ", with a lid.")}"
  dependent = moved(text, 0) else panic("{text} can't be moved")
  expect dependent.starts_with("The ") and moved(dependent, none) == text
}

test "a marked subject takes the article that it would have had" {
  expect moved(`The \urn of claim 1.`, none) == `An \urn.`
  expect moved(`The \unit of claim 1.`, none) == `A \unit.`
}

test "a child's opening repeats its parent's subject" {
  expect child_opening(Wording.parse("An urn comprising a tap."), 0) == "The urn of claim 1,"
  expect child_opening(Wording.parse("An urn as in claim 1, with a lid."), 4)
    == "An urn as in claim 5,"
}
