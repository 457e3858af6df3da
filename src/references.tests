import unicode

// Returns the numbers, ranges and phrases by which a text cites claims.
fn cited(text: Str) -> List<Text> {
  find(text).flat_map(reference => reference.items).map(item => match item {
    :number(span) => "{text[span.start..span.end]}"
    :range(low, high) => "{text[low.start..low.end]}-{text[high.start..high.end]}"
    :preceding => "preceding"
  })
}

// Returns the words of each reference.
fn phrases(text: Str) -> List<Text> {
  find(text).map(reference => "{text[reference.start..reference.end]}")
}

test "alternatives are one reference, with the words that lead up to them" {
  phrase = each(
    "claim 1 or 2",
    "claims 1, 2, or 4",
    "claim 1 and/or 2",
    "claim no. 1(a) or no. 2",
    "claim 1 or claim 2",
    "claim 1, claim 2 and/or claim 4",
    "claim 1, 2 or claim 4",
    "claim 1 or, alternatively, claim 2",
    "claim 1 or according to claim 2",
    "claim 1 or any of claims 2 and 4",
    "either claim 1 or claim 2",
    "one or more of claims 1 or 2",
    "any of claims 1 and 2",
    "any one of claims 1, 2 and 4",
    "at least one of claims 1, 2, 4",
    "one of the preceding method claims 1 and 2",
  )

  expect phrases("the pot of {phrase}, with the lid of claim 7.") == [phrase, "claim 7"]
}

test "claims that aren't alternatives are references of their own" {
  expect phrases("the pot of {each("", "none of ", `\one of `, "the one of ")}claims 1 and 2.")
    == ["claims 1", "2"]
  expect phrases("the pot of claims 1 or 2 and 3.") == ["claims 1 or 2", "3"]
  joint = each(" and ", ", ", " or the pan of ", ` \or `, ", hot or cold, in ")
  expect phrases("the pot of claim 1{joint}claim 2.") == ["claim 1", "claim 2"]
}

test "a range is refused, unless it has \"claims\" and then to, through or a dash" {
  start = each("claim 1", "claims 1", "claim no. 1", "claim 1(a)", "claim 7 or 1", "claim 7, 1")
  link = each(
    " to ",
    " through ",
    " thru ",
    " until ",
    " up to ",
    " up to and including ",
    "—",
    " — ",
    "- ",
    "--",
    "−",
    "‑",
    "~",
    "..",
    " … ",
    ", ..., ",
  )

  end = each("3", "claim 3", "no. 3")
  text = "the kettle of {start}{link}{end}{each(".", ", with a lid.")}"
  if start == "claims 1" and ["to", "through", "—", "-", "--", "−", "‑"].has(link.trim()) {
    expect cited(text) == ["1-3"]
  } else {
    expect cited(text) fails :range
  }
}

test "a range that can't be renumbered is refused whatever words come next" {
  range =
    each("claim 1 to 3", "claim 1 through claim 3", "claim 1—3", "claims 1~3", "claims 1 to 2 to 3")
  rest = each("", " having a lid.", " made of steel.", " in a box.", ", 5 mm thick.", " or 5.")
  expect cited("the kettle of {range}{rest}") fails :range
}

test "no symbol between two claims' numbers hides the second" {
  for code in 0x21..0x3100 {
    symbol = Char.of(u32(code)) else continue
    if unicode.is_letter(symbol) or symbol.is_digit() { continue }
    found = cited("the kettle of claims 1{symbol}3, with a lid.") catch _ { continue }
    is_dash = symbol == '−' or unicode.category(symbol) is :dash_punctuation
    expect found == if is_dash { ["1-3"] } else { ["1", "3"] }
  }
}

test "\"claims\" with one number may stand for more, unless its clause ends there" {
  rest = each(" bis 3.", " to three.", " and following.", "; 2; 3.", " 2 3.", ":3.")
  expect cited("the kettle of claims 1{rest}") fails :range
  expect cited("the kettle of claims 1{each(".", ", with a lid.", " having a lid.")}") == ["1"]
  expect cited("the kettle of claims 1 or claim 3.") == ["1", "3"]
}

test "a quantity after a reference doesn't make a range" {
  rest = each(
    " to 90 degrees.",
    " to 90°c.",
    " up to 1.5 bar.",
    " to 1,000 rpm.",
    " to 90-95% of its size.",
    ", 2-3 mm thick.",
    ", -5 degrees cold.",
    " and up to 4 cups.",
    " (5 mm thick).",
    "; 2 cups.",
  )

  expect cited("heating the kettle of claim 1{rest}") == ["1"]
  expect cited("the kettle of claims 1 or 2, 5-10 mm thick.") == ["1", "2"]
  expect cited("joining the lid of claim 1 to the pot of claim 3.") == ["1", "3"]
}

test "a list of claims that runs into a quantity is refused" {
  list = each("claim 1, 2 or 3 mm", "claims 1, 2, 3 mm", "claims 1 or 2 and 3.5 cm")
  expect cited("the kettle of {list} thick.") fails :quantity("3")
}

test "a count or a measure that could be taken for a claim is refused" {
  expect cited("the kettle of claim 1, 2 or 3 cups being on it.") fails :quantity("3")
  expect cited("a mix of the oil of claim 1 or 2-propanol.") fails :quantity("2")
  expect cited("a way to pay an insurance claim 3 days after it's filed.") fails :quantity("3")
}

// Ways to cite claims, with the claims that a reader would understand.
const citations: List<(Text, List<Text>)> = [
  ("claim 7", ["7"]),
  ("claim 7 or 8", ["7", "8"]),
  ("claims 7 and 8", ["7", "8"]),
  ("claim 7, 8 or 9", ["7", "8", "9"]),
  ("claims 7, 8, and 9", ["7", "8", "9"]),
  ("claims 7 to 9", ["7-9"]),
  ("any one of claims 5 to 7 or 9", ["5-7", "9"]),
]

test "no quantity after a reference is taken for a claim" {
  (citation, meant) = citations[each(0..citations.size)]
  amount = each("2", "2 or 3", "2, 3 or 4", "2 and 3", "2.5", "2,000", "2-3", "2 to 3", "2:3")
  thing = each(" cups", " steel cups", " teeth", " mm of wire", "-ply sheet", " or more lids", "%")
  found = cited(
    "a kit of the pot of {citation}{each(", ", " and ", "; ")}{amount}{thing}."
  ) catch _ {
    return
  }

  expect found == meant
}

test "a list of claims is found in the middle of a sentence" {
  (citation, meant) = citations[each(0..citations.size)]
  rest = each(
    " and a carrier.",
    " or a salt of it.",
    " to a patient.",
    " in which the lid is hot.",
    " for use in a kitchen.",
    " made of steel.",
    " is heated.",
    ", 5 mm thick.",
  )

  expect cited("the pot of {citation}{rest}") == meant
}

test "a number that ends its clause is a reference" {
  list = each("claim 1 and 2", "claim 1, 2")
  expect cited("the kettle of {list}{each("", ".", ", with a lid.", " having a lid.")}")
    == ["1", "2"]
  expect cited("the kettle of claim 1, 2 or claim 4.") == ["1", "2", "4"]
  expect cited("the mix of claim 1, {each("2.5 mm thick.", "2:1 by weight.", "1,3-diene.")}")
    == ["1"]
}

test "a claim's number isn't passed over as a quantity or as other words" {
  expect cited("the kettle of claim 1 and 2 in which the lid is hot.") == ["1", "2"]
  expect cited("the kettle of claim 1 and 2 heated by gas.") fails :quantity("2")
  expect cited("the kettle of claim 1 (or 2), with a lid.") fails :quantity("2")
}

test "every claim of a list is found, or else the list is refused" {
  (citation, meant) = citations[each(0..citations.size)]
  part = each("", "a", "(ii)", " (a)(i)", " above")
  link = each(
    ", ",
    " and ",
    " or ",
    "; ",
    "; or ",
    " nor ",
    " (or ",
    " or of ",
    " as well as ",
    ", or alternatively ",
    " or, preferably, no. ",
    ", to ",
    " up through ",
  )

  rest = each(
    ".",
    ", with a lid.",
    " in which it's hot.",
    " heated by gas.",
    " is hot.",
    ", 5 mm thick.",
  )
  found = cited("the pot of {citation}{part}{link}3{rest}") catch _ { return }
  expect found == meant + ["3"]
}

test "a number that has words of its own is neither a claim nor a reason to refuse" {
  rest = each(
    ", wherein n is 2 or 3.",
    " at ph 7.",
    " in a 3d printer.",
    " and a 3d printer.",
    "; and (b) 2 steel cups.",
    " and h2o.",
    " (100).",
    " and 5 to 10 parts of oil.",
    ", 2 or more lids being on it.",
  )

  expect cited("the pot of claim 1{rest}") == ["1"]
}

test "a reference is found however its number is labeled or spaced" {
  word = each("claim", "claims", "claim(s)")
  label = each("", " ", " no. ", " no.", " no ", " nos. ", " number ", " numbers ", "#", " # ")
  expect cited("the kettle of {word}{label}1 or{label}2.") == ["1", "2"]
  expect cited("the kettle of {word}{label}1 ,{label}2 &{label}4.") == ["1", "2", "4"]
}

test "a part of a claim doesn't end a list" {
  expect cited("the kettle of claim 1(a) or 2(b).") == ["1", "2"]
  expect cited("the kettle of claims 1(a), with a lid.") == ["1"]
}

test "a phrase with no numbers is refused, unless it's like \"any preceding claim\"" {
  range = each(
    "the preceding claim",
    "the preceding claims",
    "any preceding claims",
    "any of the preceding claim",
    "all of the preceding claims",
    "one or more of the preceding claims",
    "none of the preceding claims",
    "any preceding dependent claim",
    "any of the foregoing kettle claims",
    "any earlier claim",
    "one of the previous method claims",
    "any of the claims above",
    "the claims hereinbefore",
    "any claim",
    "any other claim",
    "any one of the claims",
    "any claim between claim 1 and claim 3",
    "one of the claims",
    "one or more of the claims",
    "all of the claims",
  )

  expect cited("the kettle of {range}{each(".", ", with a lid.")}") fails :stray_word
}

test "a range that has no end, or an unknown link, is refused" {
  range = each(
    "claims 1 to 3 et seq",
    "one between claims 1 and 3",
    "claim 1 et seq",
    "claim 1 onwards",
    "claim 1 ff",
    "claim 3 or above",
    "claim 1 and following",
    "claim 1 and the following",
    "claims 1, 2, etc",
    "claim 1 up through claim 3",
  )

  expect cited("the kettle of {range}{each(".", ", with a lid.")}") fails :range
}

test "a reference is found or refused, however its word and its number are written" {
  word = each("of claim", "of claims", "ofclaim", "of subclaim", "of cl.")
  gap = each(" ", " no. ", " number ", " (", " [", ": ", "-", " n° ", " № ", " nr. ")
  number = each("2", "two", "twenty-one", "fourteen", "ii", "l", "２", "²")
  found = cited(
    "the pot {word}{gap}{number}{each(".", ", with a lid.", " made of steel.")}"
  ) catch _ {
    return
  }

  expect found == [number]
}

test "a claim can't be cited by its place, or spelled out in a list" {
  place = each("first", "second", "twelfth", "fifteenth", "twentieth", "2nd", "last", "main")
  expect cited("the pot of the {place} claim, with a lid.") fails _

  link = each(" or ", " and ", ", ", " to ", " through ")
  expect cited("the pot of claim 1{link}three{each(".", ", with a lid.")}") fails _
}

test "the word claim can be used in other ways, but only with a mark" {
  text = each(
    `a way to pay any insurance \claim, in which the \claim is checked.`,
    `a way to pay a \claim above a limit.`,
    `a way to pay the \health claim.`,
    `a way to pay a \first claim, 3 days after said first claim \is made.`,
    `a way to reclaim 5 liters, with one \claim in 3 paid.`,
    `a way to pay the "\health" claim(s), or a claim (\dental).`,
  )

  expect cited(text).is_empty()
  expect cited(text.replace(`\`, "")) fails :stray_word
}

test "a mark doesn't excuse the word claim from beyond another word, a number or a comma" {
  text = each(
    `the pot of \the second claim.`,
    `the pot of \the 2 claims.`,
    `a way to claim no. \3 prizes.`,
    `a \claim form for a claim.`,
    `the pot of the previous pot claims, \2 or \3 mm thick.`,
    `a way to \pay; claims being checked.`,
    `a way to \pay, claims being checked.`,
  )

  expect cited(text) fails :stray_word
}

test "other words near a reference don't hide it" {
  expect cited("joining the pot of claim 1 to two pipes and one, two or three lids.") == ["1"]
  expect cited("the pot of claim 1, two or three lids being on it.") == ["1"]
  expect cited("the kettle of any one of claims 1 or 2, above a flame.") == ["1", "2"]
  expect cited("the kettle of the preceding claim 3.") == ["3"]
  expect cited("a seal between the lid of claim 1 and the pot of claim 3.") == ["1", "3"]
}

test "a list with a range is one reference, wherever it stands in a sentence" {
  (phrase, meant) = each(
    ("claims 1 to 3", "1-3"),
    ("any of claims 1-3 and 5", "1-3 5"),
    ("any one of claims 1 to 3, 5 or 6", "1-3 5 6"),
    ("any one of claims 1 or 3 through 5", "1 3-5"),
    ("one of claims 1–3, 5–7", "1-3 5-7"),
    ("any one of the preceding claims 1 to 3", "1-3"),
    ("claim 1 or any one of claims 3 to 5", "1 3-5"),
    ("any preceding claim", "preceding"),
    ("any foregoing claim", "preceding"),
    ("any of the previous claims", "preceding"),
    ("any one of the preceding claims", "preceding"),
    ("one of the foregoing claims", "preceding"),
  )

  rest = each(".", ", with a lid.", " made of steel.", " and a cup.", ", 5 mm thick.")
  expect phrases("the pot of {phrase}{rest}") == [phrase]
  expect cited("the pot of {phrase}{rest}").join(" ") == meant
}

test "a measure can follow a list, unless its last number could begin that measure" {
  list = each("claims 1 to 3", "any one of claims 1, 2 or 4", "any preceding claim")
  expect phrases("heating the pot of {list} to 90 degrees.") == [list]
  expect cited("heating the pot of claims 1-3 and 5 to 90 degrees.") fails :quantity("90")
}

test "a doubtful quantity after a range is refused" {
  rest =
    each(" cups", " mm", " and 2 cups", " and 2 steel cups", ", 2 steel cups", ", 5-7 holds it")
  expect cited("the pot of any one of claims 1 to 3{rest}.") fails :quantity(_)
}

test "a long list is in doubt before most words, unless it's written as the program would" {
  expect cited("the pot of {each("claim", "claims")} 1, 2 or 4 housed in a box.") fails :quantity(
    "4"
  )
  expect cited("the pot of any of claims 1 or 2, 3 or 4 steel cups.") fails :quantity("4")
  expect cited("the pot of any one of claims 1, 2 or 4 cups.") fails :quantity("4")
  expect cited("the pot of any one of claims 1, 2 or 4 housed in a box.") == ["1", "2", "4"]
}

test "a parenthesis that closes something, a claim's part or a dash doesn't spoil a list" {
  expect phrases("the pot (see claim 1 or 2).") == ["claim 1 or 2"]
  expect phrases("the pot of claim 1(a) or 2(b).") == ["claim 1(a) or 2"]
  expect cited("the pot of any of claims 1-3.") == ["1-3"]
}

// Lists whose last number has no "claim" of its own.
const lists = [
  "claim 1 or 2",
  "claims 1 and 2",
  "claim 1, 3 or no. 2",
  "claims 1 to 2",
  "any of claims 3, 1-2",
  "claim 3 or claim 1 or 2",
]

// Unicode has no category for apostrophes and primes, and files some hyphens with the symbols.
const apostrophes = "'`\u{b4}\u{2bc}\u{2018}\u{2019}\u{201b}\u{ff07}"
const primes = "\u{2b9}\u{2ba}\u{2032}\u{2033}\u{2034}\u{2035}\u{2036}\u{2037}\u{2057}"
const other_hyphens = "\u{2043}\u{2212}"

test "a listed number that runs into more of a term or a unit is refused, and no other" {
  for code in 0x21..0x1_0000 {
    next = Char.of(u32(code)) else continue
    if next.is_digit() { continue }
    is_term = unicode.is_letter(next)
      or unicode.category(next) is :dash_punctuation
      or (apostrophes + primes + other_hyphens + ")").contains("{next}")

    list = lists[code % lists.size]
    is_refused = { cited("the oil of {list}{next}(é) in water.").is_empty() } catch _ { true }
    expect is_refused == (is_term or next is '%' | '°')
  }
}

test "any number of a list can be in doubt, unless it has a \"claim\" of its own" {
  rest = each("a", "'", "′-ol", "‑ol", "-(ol)", ")")
  expect cited("the oil of {lists[each(0..lists.size)]}{rest}.") fails :quantity("2")
  expect cited("the oil of claim 1, 2{each("or 3", "and 3")}.") fails :quantity("2")
  own = each("claim 1 or claim 2", "claims 1 to claim 2", "claims 1 - claim no. 2", "claim 2")
  expect cited("the oil of {own}{rest}.") succeeds
}

test "a listed number can come before a \")\" just if a \"(\" is still open" (opens: List<Bool>) {
  var before = "", depth = 0
  for is_opening in opens {
    before.add(if is_opening { "(x " } else { "y) " })
    depth = if is_opening { depth + 1 } else { max(depth - 1, 0) }
  }

  text = "a kit {before}of {lists[each(0..lists.size)]}) a cup."
  if depth > 0 { expect cited(text) succeeds } else { expect cited(text) fails :quantity("2") }
}

test "a range is refused after all, each, every or both" {
  lead = each("all", "each", "every", "both") + each(" ", " of ", " one of ", " of the ")
  list = each("claims 1 to 3", "claims 1-3 and 5", "claims 1 and 3 to 5")
  expect cited("a kit of {each("", "claim 7 or ")}{lead}{list}.") fails :all_of_range
  expect cited("a kit of each one of the preceding claims.") fails :all_of_range
}

test "a range is a choice if that word is marked, is part of another, or isn't just before it" {
  lead = each(`\all of`, "overall", "catch-all", "each pot of", "all of any one of")
  expect cited("a kit of {lead} claims 1 to 3.") == ["1-3"]
}

// This goes by the program's own list, so that it covers any phrase that's added there.
test "each phrase that picks from some claims makes them alternatives, however they're joined" {
  quantifier = each(leads.Quantifier.all).words
  if not quantifier.ends_with(" of") { return }

  list = each("2 and 3", "2 & 3", "2, 3", "1, 2, and 3", "2 or 3", "1 and 2 or 3")
  phrase = "{quantifier} {each("", "the ", "the preceding method ")}claims {list}"
  expect phrases("the pot of {phrase}, with the lid of claim 7.") == [phrase, "claim 7"]
}
