// Which phrases a file is opened with, which are refused, and how a mark lets one in.
import server/scenarios { read_file, write_file }
import ../main { answers, open, press, printed, refusal, shown_by, with_sample, hint }
import ./samples { lid_and_spout }

test "a reference is found though it has invisible characters in it" with scenarios {
  with_sample(() => {
    expect printed("10. A pot.\n20. The pot of cla\u{ad}im 1\u{200b}0, with a lid.\n")
      == ["1. A pot.", "2. The pot of claim 1, with a lid."]
  })
}

test "a file is left alone if its claims can't be renumbered" with scenarios {
  with_sample(() => {
    for range in ["claim 1 to 3", "claim 1 through claim 3", "claim 1—3", "claim 1 et seq"] {
      expect refusal(lid_and_spout + "4. The pot of {range}, with a cord.")
        == `line 4: a range of claims can't be renumbered unless it's like "claims 1 to 3" `
          + `or "any preceding claim"`
          + hint
    }

    expect refusal(lid_and_spout + "4. The pot of claim 1, 2 or 3 mm thick.")
      == "line 4: 3 could be a claim or a quantity, so reword the quantity, "
        + `or put "claim" before each claim's number and a comma after it`
        + hint

    expect refusal("1. A pot.\n1. A cup.") == "two claims are numbered 1"
    expect refusal("2. Lid of claim 1.") == "claim 2 cites claim 1, which isn't there"
  })
}

test "a file is left alone if a range has no meaning, or can't be rewritten" with scenarios {
  with_sample(() => {
    for (range, problem) in [
      (
        "claims 3 to 1",
        "line 4: a range of claims has to go from a lower number to a higher one{hint}",
      ),
      ("claims 1 to 9", "claim 4 cites claim 9, which isn't there"),
      ("claims 1 to 99999999999", "claim 4 cites claim 99999999999, which isn't there"),
      ("claims 1 to 4", "claim 4 cites itself"),
    ] {
      expect refusal(lid_and_spout + "4. The pot of {range}, with a cord.") == problem
    }

    expect refusal("1. The pot of any preceding claim.")
      == "line 1: no claim precedes this one{hint}"
    expect refusal("1. A pot.\n3. A pan.\n7. Use of claims 1 to 3(a).")
      == "claim 7 would be misread once its reference was rewritten, so edit its wording first"
  })
}

test "a claim that spells out its parent isn't opened as an independent one" with scenarios {
  with_sample(() => {
    expect refusal(lid_and_spout + "4. The pot of claim two, with a cord.")
      == `line 4: a reference can only be renumbered if it's written in digits, as in "of claim 1"`
        + hint

    expect refusal(lid_and_spout + "4. The pot of the second claim, with a cord.")
      == `line 4: the word "claim" has to be part of a reference, such as "claim 1", "claims 1 to 3" `
        + `or "any preceding claim"`
        + hint
  })
}

fn resin_and_dye(reference: Str) -> Text {
  """
    1. A composition comprising a resin.
       introduces: resin
    2. The composition of {reference}, further comprising a dye.
       introduces: dye

    Product: Ink
       has: dye
    """
}

test "a claim that points to others in unknown words isn't opened as an independent one"
    with scenarios {
  with_sample(() => {
    reference = each(
      "any of the previous composition claims",
      "any one of the above-mentioned claims",
      "any of the preceeding claims",
      "any proceeding claim",
      "the last-mentioned claim",
    )

    problem = refusal(resin_and_dye(reference))
    expect problem.starts_with("line 3: ") and problem.contains("backslash")
  })
}

test "a claim that depends on any preceding claim needs that claim's features" with scenarios {
  with_sample(() => {
    expect answers(resin_and_dye("any preceding claim")) == ["no", "no"]
  })
}

fn kit_of(reference: Str) -> Text {
  "1. A pot.\n2. A lid.\n3. A stand.\n4. A kit comprising the parts of {reference}.\n"
}

test "a range that means all of its claims is refused, with what to write instead" with scenarios {
  with_sample(() => {
    reference = each(
      "all of claims 1 to 3",
      "all claims 1 to 3",
      "each of claims 1 to 3",
      "every one of claims 1-3",
    )

    message = refusal(kit_of(reference))
    expect message.starts_with("line 4: ")
    expect [`"any one of"`, `"and"`, "backslash"].all(advice => message.contains(advice))
  })
}

test "any one of a range names alternatives, and all of a list depends on its first"
    with scenarios {
  with_sample(() => {
    expect printed(kit_of("any one of claims 1 to 3")) == [
      "1. A pot.",
      "2. A lid.",
      "3. A stand.",
      "4. A kit comprising the parts of any one of claims 1 to 3.",
    ]
    expect printed(kit_of("all of claims 1, 2 and 3")) == [
      "1. A lid.",
      "2. A stand.",
      "3. A pot.",
      "4. A kit comprising the parts of all of claims 3, 1 and 2.",
    ]
  })
}

fn pourer(reference: Str) -> Text {
  """
    1. A pot.
       introduces: pot
    2. The pot of claim 1, with a lid.
       introduces: lid
    3. The pot of claim 1, with a spout.
       introduces: spout
    4. The pot of {reference}, with a knob.
       introduces: knob

    Product: Pourer
       has: pot; spout; knob
    """
}

test "either of two claims, or one or more of them, are alternatives" with scenarios {
  with_sample(() => {
    reference = "{each("either of", "one or more of", "either one of")} claims 2 and 3"
    text = pourer(reference)
    expect answers(text) == ["yes", "no", "yes", "yes"]

    process = open("pot.txt")
    expect not shown_by(process).contains("renumbered")
      and not shown_by(process).contains("unsaved")
    press(process, "jds", "Saved 3 claims.")
    expect printed(read_file("pot.txt") else "")[2] == "3. The pot of claim 2, with a knob."
  })
}

test "plain \"claims 2 and 3\" depends on the first alone" with scenarios {
  with_sample(() => {
    expect printed(pourer("claims 2 and 3"))[2..]
      == ["3. The pot of claim 1, with a lid.", "4. The pot of claims 3 and 2, with a knob."]
    expect answers(pourer("claims 2 and 3")) == ["yes", "yes", "no", "no"]
  })
}

fn oil_or(compound: Str) -> Text {
  """
    1. An oil.
       introduces: oil
    2. A wax.
       introduces: wax
    3. A blend of water and the oil of claim 1 or {compound}.
       introduces: water

    Product: Polish
       has: wax; water
    """
}

test "a compound's number isn't taken for a claim" with scenarios {
  with_sample(() => {
    compound = each(
      "2'-deoxyuridine",
      "2H-pyran",
      "2-(methylamino)ethanol",
      "2\u{2032}-deoxyuridine",
      "2\u{2011}propanol",
    )

    expect refusal(oil_or(compound)).starts_with("line 5: 2 could be a claim or a quantity")
  })
}

test "a marked compound keeps its number, and isn't an alternative" with scenarios {
  with_sample(() => {
    text = oil_or(`\2'-deoxyuridine`)
    expect printed(text) == [
      "1. An oil.",
      "2. A blend of water and the oil of claim 1 or 2'-deoxyuridine.",
      "3. A wax.",
    ]
    expect answers(text) == ["no", "no", "yes"]
  })
}

const listed_kit = """
  1. A pot.
  2. A pan.
  3. The pan of claim 2, with a lid.
  4. A kit comprising: 1) the pan of claim 3, 2) a cup, and 3) a tray.
  """

test "an item's number isn't taken for a claim" with scenarios {
  with_sample(() => {
    problem = refusal(listed_kit)
    expect problem.starts_with("line 4: ") and problem.contains("backslash")
  })
}

test "a marked item keeps its number when a claim is added" with scenarios {
  with_sample(() => {
    write_file("pot.txt", listed_kit.replace("2) a cup", `\2) a cup`))
    press(open("pot.txt"), "awith a spout.\rs", "Saved 5 claims.")
    expect printed(read_file("pot.txt") else "")[4]
      == "5. A kit comprising: 1) the pan of claim 4, 2) a cup, and 3) a tray."
  })
}

test "a file that's refused for a phrase is told of the backslash" with scenarios {
  with_sample(() => {
    expect refusal("1. A method comprising flagging any claim below a threshold.")
      .contains("backslash")
  })
}

test "a backslash lets in a phrase that would be refused, and is saved but not printed"
    with scenarios {
  with_sample(() => {
    marked = "1. A method comprising flagging any \\claim below a threshold.\n"
    expect printed(marked) == ["1. A method comprising flagging any claim below a threshold."]

    process = open("pot.txt")
    press(process, "", `  1. A method comprising flagging any \claim below`)
    press(process, "nA way to claim \\3 prizes.\rs", "Saved 2 claims.")
    expect read_file("pot.txt") == "{marked}\n2. A way to claim \\3 prizes.\n"
  })
}

test "what's marked isn't renumbered, and the other references are" with scenarios {
  with_sample(() => {
    text = """
      10. A ticket.
      20. A method of using a ticket to \\claim 10 prizes.
      30. The ticket of claim 10, \\2 or \\3 inches wide.
      """
    expect printed(text) == [
      "1. A ticket.",
      "2. The ticket of claim 1, 2 or 3 inches wide.",
      "3. A method of using a ticket to claim 10 prizes.",
    ]
  })
}

test "--print leaves out a mark, and no other backslash" with scenarios {
  with_sample(() => {
    expect printed(`1. A method comprising: 1. Heating. \2. Stirring.`)
      == ["1. A method comprising: 1. Heating. 2. Stirring."]
    expect printed(`1. A pot marked a\b.`) == [`1. A pot marked a\b.`]
  })
}
