// Opening and printing a file: its lines, and the order that its claims are put in.
import server/scenarios { CommandResult, run_command, write_file }
import ../main { open, press, printed, refusal, with_sample }
import ./samples { lid_and_spout, two_claims }

test "--print gives the renumbered claims alone" with scenarios {
  with_sample(() => {
    write_file(
      "pot.txt",
      "3. A pot.\nintroduces: base\n8. The pot of claim 3, with a lid.\nProduct: Urn",
    )
    expect run_command("--print pot.txt") == CommandResult { stdout: two_claims }
    expect run_command("--print missing.txt").exit_code == 1
  })
}

test "--print gives nothing for an empty file, and says why it can't read another" with scenarios {
  with_sample(() => {
    write_file("empty.txt", "")
    expect run_command("--print empty.txt") == CommandResult {}

    write_file("old/latin.txt", concat(["1. A caf", [0xe9], "."]))
    (path, reason) = each(("old/latin.txt", "it isn't UTF-8 text"), ("old", "it's a folder"))
    ended = run_command("--print {path}")
    expect ended.exit_code == 1 and ended.stderr.contains(reason)
  })
}

test "a file that isn't a list of claims is left alone" with scenarios {
  with_sample(() => {
    expect refusal("milk") == "line 1: expected a numbered claim, a tag or an example"
  })
}

test "a claim isn't cut short at a line that looks like an example" with scenarios {
  with_sample(() => {
    expect refusal("1. A method comprising making a\nproduct: a pot.\n")
      == "line 2: this could be the rest of claim 1, so join it to the line above, "
        + `or end that claim with a period. A backslash (\) before its first word also joins it`

    expect printed("1. A method comprising making a product:\na pot.\n")
      == ["1. A method comprising making a product: a pot."]
  })
}

test "two claims on one line aren't opened as one" with scenarios {
  with_sample(() => {
    problem =
      refusal("1. A pot.\n2. The pot of claim 1, with a lid. 3. The pot of claim 1, with a knob.\n")
    expect problem.starts_with("line 2: ") and problem.contains("backslash")

    expect printed("1. A pot as shown in FIG. 3.") == ["1. A pot as shown in FIG. 3."]
  })
}

test "--print puts each claim after all that it cites" with scenarios {
  with_sample(() => {
    // The second is how an earlier version saved the first.
    for text in [
      lid_and_spout + "4. The pot of claims 2 and 3, with a cord.",
      """
        1. A pot.
        2. The pot of claim 1, with a lid.
        3. The pot of claims 2 and 4, with a cord.
        4. The pot of claim 1, with a spout.
        """,
    ] {
      expect printed(text) == [
        "1. A pot.",
        "2. The pot of claim 1, with a spout.",
        "3. The pot of claim 1, with a lid.",
        "4. The pot of claims 3 and 2, with a cord.",
      ]
    }

    expect printed(
      "1. A pot.\n2. The pot of claim 1 or 3, with a cord.\n3. The pot of claim 1, with a lid."
    )
      == [
        "1. A pot.",
        "2. The pot of claim 1, with a lid.",
        "3. The pot of claim 1 or 2, with a cord.",
      ]

    expect printed("1. A pot.\n2. A cup.\n3. The pot of claim 1, with the cup of claim 2.")
      == ["1. A cup.", "2. A pot.", "3. The pot of claim 2, with the cup of claim 1."]
  })
}

test "a list with alternatives prints as it is, if its numbers stay" with scenarios {
  with_sample(() => {
    claims: List<Text> = [
      "1. A pot.",
      "2. The pot of claim 1, with a lid.",
      "3. The pot of claim 1 or 2, with a spout.",
      "4. The pot of claim 2 or claim 3, with a knob.",
      "5. The pot according to any of claims 2-4, made of steel.",
      "6. A pan.",
      "7. A stove for the pot or pan of any one of the preceding claims, with a ring.",
    ]
    expect printed(claims.join("\n")) == claims

    write_file("pot.txt", claims.join("\n") + "\nintroduces: ring")
    process = open("pot.txt")
    for row in ["│   ├ 2.", "│   ├ 3.", "│   ├ 4.", "│   └ 5.", "│   7."] {
      press(process, "", row)
    }

    press(process, "jjjjjjl", "Claim 7 is at the top level, so it has no parent to lift into.")
  })
}

test "ranges are written afresh as a file's gaps are closed" with scenarios {
  with_sample(() => {
    text = """
      10. A pot.
      20. The pot of claim 10, with a lid.
      30. A pan.
      introduces: pan
      40. The pot of claim 10, with a spout.
      50. The pot of any of claims 10-20 and 40, with a knob.
      60. A kit comprising the pan of claim 30 and the pot of claims 10 through 20.
      """
    expect printed(text.replace("pot.\n", "pot.\nintroduces: pot\n")) == [
      "1. A pot.",
      "2. The pot of claim 1, with a lid.",
      "3. The pot of claim 1, with a spout.",
      "4. The pot of any one of claims 1 to 3, with a knob.",
      "5. A pan.",
      "6. A kit comprising the pan of claim 5 and the pot of claim 1 or 2.",
    ]

    process = open("pot.txt")
    press(process, "jjjjj", "Inherits: pan (5)  ")
    press(process, "kkkkd", "Can't delete claim 2: claim 6 still cites claim 2.")
  })
}

test "a file is left alone if a claim can't follow one that it cites" with scenarios {
  with_sample(() => {
    crossed = """
      4. The pot of claim 2, with a hinge.
      5. The pot of claims 2 and 3, with a cord.
      6. The pot of claims 3 and 4, with a filter.
      """
    expect refusal(lid_and_spout + crossed)
      == "claim 5 can't follow claim 3, which it cites, in any outline order"

    expect refusal("1. A pot.\n7. The pot of claim 1 or 7.") == "claim 7 cites itself"
    expect refusal("3. The pot of claim 5.\n5. The pot of claim 3.")
      == "claim 3 can't follow claim 5, as their parents go around in a circle"
  })
}

test "only a later reference leaves a list that refers backward with no order" with scenarios {
  with_sample(() => {
    crossed = lid_and_spout + """
      4. The pot of claim 2, with a hinge.
      5. The pot of claim 2 or 3, with a cord.
      6. The pot of claim 3 or 4, with a filter.
      """
    expect printed(crossed)[2..] == [
      "3. The pot of claim 2, with a hinge.",
      "4. The pot of claim 1, with a spout.",
      "5. The pot of claim 2 or 4, with a cord.",
      "6. The pot of claim 4 or 3, with a filter.",
    ]

    // An earlier version saved this, with claims 4 and 5 under claim 3.
    expect refusal(
      lid_and_spout + "4. The pot of claim 3 or 2.\n5. The pot of claim 3, with the lid of claim 4."
    ) == "claim 5 can't follow claim 4, which it cites, in any outline order"
  })
}
