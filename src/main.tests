// The helpers that run the real main on a simulated machine, and the tests of starting and ending.
// Each other subject has a file in tests/.
import extra/tui
import server/scenarios {
  CommandResult, HostProcess, becomes_true, read_file, run_command, start_command, write_file,
}
import ./tests/samples { lid_and_spout, sample, two_claims }

pub const leaves_full_screen = "\x1b[?1049l"

pub const hint = `. A backslash (\) before a word or a number marks it as ordinary text`

pub const chart_name = "claim-chart.csv"

pub const wrote_chart = "Wrote the chart to claim-chart.csv."

pub fn with_sample(scene: fn()) {
  scenarios.run(main, autostart: false, files: [("kettle.txt", sample)], scene)
}

pub fn shown_by(process: HostProcess) -> Text {
  var pane = tui.Pane.new(80, 24, 0)
  _ = pane.push(process.terminal_output().bytes)
  pane.frame(0).text()
}

// Types the keys, and waits for the screen to show the text.
pub fn press(process: HostProcess, keys: Str, expected: Str) {
  process.type_text(keys)
  expect becomes_true(5s, () => shown_by(process).contains(expected))
}

pub fn open(file: Str) -> HostProcess {
  process = start_command(file, has_terminal: true)
  press(process, "", "Patent Claim Tree")
  process
}

// Returns the claims that --print gives for a file.
pub fn printed(text: Str) -> List<Text> {
  write_file("pot.txt", text)
  ended = run_command("--print pot.txt")
  expect ended.exit_code == 0 and ended.stderr == "" and read_file("pot.txt") == text
  ended.stdout.lines().filter_map(line => if line.is_empty() { none } else { "{line}" })
}

// Expects a file to be left as it is, and refused alike with and without --print. Returns the
// reason.
pub fn refusal(text: Str) -> Text {
  write_file("pot.txt", text)
  ended = run_command("pot.txt")
  expect read_file("pot.txt") == text
  expect run_command("--print pot.txt") == ended and read_file("pot.txt") == text

  problem = ended.stderr.trim_prefix("claimtree: can't open the claims: ").trim_suffix("\n")
  expect ended
    == CommandResult { exit_code: 1, stderr: "claimtree: can't open the claims: {problem}\n" }
  "{problem}"
}

// Opens a file, and returns each claim's row of the spreadsheet, after its wording.
pub fn answers(text: Str) -> List<Text> {
  write_file("pot.txt", text)
  press(open("pot.txt"), "c", wrote_chart)
  written = read_file(chart_name) else panic("there's no chart")
  written.lines()[1..].map(row => "{row.trim_suffix(",").cut_last(',').1 else ""}")
}

test "q quits, and the terminal is put back" with scenarios {
  with_sample(() => {
    process = open("kettle.txt")
    press(process, "", "7. The flask of claim 6")
    process.type_text("q")
    expect process.wait_for_exit(5s) == 0 and process.terminal_output().contains(leaves_full_screen)
  })
}

test "Ctrl-C isn't a success" with scenarios {
  with_sample(() => {
    process = open("kettle.txt")
    process.type_text("\x03")
    expect process.wait_for_exit(5s) == 130
  })
}

test "the terminal is put back after SIGTERM" with scenarios {
  with_sample(() => {
    process = open("kettle.txt")
    process.signal(:term)
    expect process.wait_for_exit(10s) == 143
      and process.terminal_output().contains(leaves_full_screen)
  })
}

test "it says so if there's no terminal" with scenarios {
  with_sample(() => {
    ended = run_command("kettle.txt")
    expect ended.exit_code == 1 and ended.stderr.contains("can't use the terminal")
  })
}

test "it takes just one file, and points to --help otherwise" with scenarios {
  with_sample(() => {
    ended = run_command(each("", "kettle.txt pot.txt"))
    expect ended.exit_code == 2 and ended.stderr.contains("--help")

    help = run_command("--help")
    expect help.exit_code == 0 and help.stdout.contains("--print")
  })
}

test "a file that isn't a list of claims is left alone" with scenarios {
  with_sample(() => {
    expect refusal("milk") == "line 1: expected a numbered claim, a tag or an example"
  })
}

test "--print gives the renumbered claims alone" with scenarios {
  with_sample(() => {
    write_file(
      "pot.txt",
      "3. A pot.\nintroduces: base\n8. The pot of claim 3, with a lid.\nProduct: Urn",
    )
    expect run_command("--print pot.txt") == CommandResult { stdout: two_claims }
    expect run_command("--print missing.txt").exit_code == 1
  })
}

test "--print gives nothing for an empty file, and says why it can't read another" with scenarios {
  with_sample(() => {
    write_file("empty.txt", "")
    expect run_command("--print empty.txt") == CommandResult {}

    write_file("old/latin.txt", concat(["1. A caf", [0xe9], "."]))
    (path, reason) = each(("old/latin.txt", "it isn't UTF-8 text"), ("old", "it's a folder"))
    ended = run_command("--print {path}")
    expect ended.exit_code == 1 and ended.stderr.contains(reason)
  })
}

test "--print puts each claim after all that it cites" with scenarios {
  with_sample(() => {
    // The second is how an earlier version saved the first.
    for text in [
      lid_and_spout + "4. The pot of claims 2 and 3, with a cord.",
      """
        1. A pot.
        2. The pot of claim 1, with a lid.
        3. The pot of claims 2 and 4, with a cord.
        4. The pot of claim 1, with a spout.
        """,
    ] {
      expect printed(text) == [
        "1. A pot.",
        "2. The pot of claim 1, with a spout.",
        "3. The pot of claim 1, with a lid.",
        "4. The pot of claims 3 and 2, with a cord.",
      ]
    }

    expect printed(
      "1. A pot.\n2. The pot of claim 1 or 3, with a cord.\n3. The pot of claim 1, with a lid."
    )
      == [
        "1. A pot.",
        "2. The pot of claim 1, with a lid.",
        "3. The pot of claim 1 or 2, with a cord.",
      ]

    expect printed("1. A pot.\n2. A cup.\n3. The pot of claim 1, with the cup of claim 2.")
      == ["1. A cup.", "2. A pot.", "3. The pot of claim 2, with the cup of claim 1."]
  })
}

test "a claim isn't cut short at a line that looks like an example" with scenarios {
  with_sample(() => {
    expect refusal("1. A method comprising making a\nproduct: a pot.\n")
      == "line 2: this could be the rest of claim 1, so join it to the line above, "
        + `or end that claim with a period. A backslash (\) before its first word also joins it`

    expect printed("1. A method comprising making a product:\na pot.\n")
      == ["1. A method comprising making a product: a pot."]
  })
}

test "a file is left alone if its claims can't be renumbered" with scenarios {
  with_sample(() => {
    for range in ["claim 1 to 3", "claim 1 through claim 3", "claim 1—3", "claim 1 et seq"] {
      expect refusal(lid_and_spout + "4. The pot of {range}, with a cord.")
        == `line 4: a range of claims can't be renumbered unless it's like "claims 1 to 3" `
          + `or "any preceding claim"`
          + hint
    }

    expect refusal(lid_and_spout + "4. The pot of claim 1, 2 or 3 mm thick.")
      == "line 4: 3 could be a claim or a quantity, so reword the quantity, "
        + `or put "claim" before each claim's number and a comma after it`
        + hint

    expect refusal("1. A pot.\n1. A cup.") == "two claims are numbered 1"
    expect refusal("2. Lid of claim 1.") == "claim 2 cites claim 1, which isn't there"
  })
}

test "a claim that spells out its parent isn't opened as an independent one" with scenarios {
  with_sample(() => {
    expect refusal(lid_and_spout + "4. The pot of claim two, with a cord.")
      == `line 4: a reference can only be renumbered if it's written in digits, as in "of claim 1"`
        + hint

    expect refusal(lid_and_spout + "4. The pot of the second claim, with a cord.")
      == `line 4: the word "claim" has to be part of a reference, such as "claim 1", "claims 1 to 3" `
        + `or "any preceding claim"`
        + hint
  })
}

test "a file is left alone if a claim can't follow one that it cites" with scenarios {
  with_sample(() => {
    crossed = """
      4. The pot of claim 2, with a hinge.
      5. The pot of claims 2 and 3, with a cord.
      6. The pot of claims 3 and 4, with a filter.
      """
    expect refusal(lid_and_spout + crossed)
      == "claim 5 can't follow claim 3, which it cites, in any outline order"

    expect refusal("1. A pot.\n7. The pot of claim 1 or 7.") == "claim 7 cites itself"
    expect refusal("3. The pot of claim 5.\n5. The pot of claim 3.")
      == "claim 3 can't follow claim 5, as their parents go around in a circle"
  })
}

test "only a later reference leaves a list that refers backward with no order" with scenarios {
  with_sample(() => {
    crossed = lid_and_spout + """
      4. The pot of claim 2, with a hinge.
      5. The pot of claim 2 or 3, with a cord.
      6. The pot of claim 3 or 4, with a filter.
      """
    expect printed(crossed)[2..] == [
      "3. The pot of claim 2, with a hinge.",
      "4. The pot of claim 1, with a spout.",
      "5. The pot of claim 2 or 4, with a cord.",
      "6. The pot of claim 4 or 3, with a filter.",
    ]

    // An earlier version saved this, with claims 4 and 5 under claim 3.
    expect refusal(
      lid_and_spout + "4. The pot of claim 3 or 2.\n5. The pot of claim 3, with the lid of claim 4."
    ) == "claim 5 can't follow claim 4, which it cites, in any outline order"
  })
}

test "a reference is found though it has invisible characters in it" with scenarios {
  with_sample(() => {
    expect printed("10. A pot.\n20. The pot of cla\u{ad}im 1\u{200b}0, with a lid.\n")
      == ["1. A pot.", "2. The pot of claim 1, with a lid."]
  })
}

test "a backslash lets in a phrase that would be refused, and is saved but not printed"
    with scenarios {
  with_sample(() => {
    marked = "1. A method comprising flagging any \\claim below a threshold.\n"
    expect printed(marked) == ["1. A method comprising flagging any claim below a threshold."]

    process = open("pot.txt")
    press(process, "", `  1. A method comprising flagging any \claim below`)
    press(process, "nA way to claim \\3 prizes.\rs", "Saved 2 claims.")
    expect read_file("pot.txt") == "{marked}\n2. A way to claim \\3 prizes.\n"
  })
}

test "what's marked isn't renumbered, and the other references are" with scenarios {
  with_sample(() => {
    text = """
      10. A ticket.
      20. A method of using a ticket to \\claim 10 prizes.
      30. The ticket of claim 10, \\2 or \\3 inches wide.
      """
    expect printed(text) == [
      "1. A ticket.",
      "2. The ticket of claim 1, 2 or 3 inches wide.",
      "3. A method of using a ticket to claim 10 prizes.",
    ]
  })
}

test "--print leaves out a mark, and no other backslash" with scenarios {
  with_sample(() => {
    expect printed(`1. A method comprising: 1. Heating. \2. Stirring.`)
      == ["1. A method comprising: 1. Heating. 2. Stirring."]
    expect printed(`1. A pot marked a\b.`) == [`1. A pot marked a\b.`]
  })
}

test "a file that's refused for a phrase is told of the backslash" with scenarios {
  with_sample(() => {
    expect refusal("1. A method comprising flagging any claim below a threshold.")
      .contains("backslash")
  })
}

test "two claims on one line aren't opened as one" with scenarios {
  with_sample(() => {
    problem =
      refusal("1. A pot.\n2. The pot of claim 1, with a lid. 3. The pot of claim 1, with a knob.\n")
    expect problem.starts_with("line 2: ") and problem.contains("backslash")

    expect printed("1. A pot as shown in FIG. 3.") == ["1. A pot as shown in FIG. 3."]
  })
}

test "a list with alternatives prints as it is, if its numbers stay" with scenarios {
  with_sample(() => {
    claims: List<Text> = [
      "1. A pot.",
      "2. The pot of claim 1, with a lid.",
      "3. The pot of claim 1 or 2, with a spout.",
      "4. The pot of claim 2 or claim 3, with a knob.",
      "5. The pot according to any of claims 2-4, made of steel.",
      "6. A pan.",
      "7. A stove for the pot or pan of any one of the preceding claims, with a ring.",
    ]
    expect printed(claims.join("\n")) == claims

    write_file("pot.txt", claims.join("\n") + "\nintroduces: ring")
    process = open("pot.txt")
    for row in ["│   ├ 2.", "│   ├ 3.", "│   ├ 4.", "│   └ 5.", "│   7."] {
      press(process, "", row)
    }

    press(process, "jjjjjjl", "Claim 7 is at the top level, so it has no parent to lift into.")
  })
}

test "ranges are written afresh as a file's gaps are closed" with scenarios {
  with_sample(() => {
    text = """
      10. A pot.
      20. The pot of claim 10, with a lid.
      30. A pan.
      introduces: pan
      40. The pot of claim 10, with a spout.
      50. The pot of any of claims 10-20 and 40, with a knob.
      60. A kit comprising the pan of claim 30 and the pot of claims 10 through 20.
      """
    expect printed(text.replace("pot.\n", "pot.\nintroduces: pot\n")) == [
      "1. A pot.",
      "2. The pot of claim 1, with a lid.",
      "3. The pot of claim 1, with a spout.",
      "4. The pot of any one of claims 1 to 3, with a knob.",
      "5. A pan.",
      "6. A kit comprising the pan of claim 5 and the pot of claim 1 or 2.",
    ]

    process = open("pot.txt")
    press(process, "jjjjj", "Inherits: pan (5)  ")
    press(process, "kkkkd", "Can't delete claim 2: claim 6 still cites claim 2.")
  })
}

test "a file is left alone if a range has no meaning, or can't be rewritten" with scenarios {
  with_sample(() => {
    for (range, problem) in [
      (
        "claims 3 to 1",
        "line 4: a range of claims has to go from a lower number to a higher one{hint}",
      ),
      ("claims 1 to 9", "claim 4 cites claim 9, which isn't there"),
      ("claims 1 to 99999999999", "claim 4 cites claim 99999999999, which isn't there"),
      ("claims 1 to 4", "claim 4 cites itself"),
    ] {
      expect refusal(lid_and_spout + "4. The pot of {range}, with a cord.") == problem
    }

    expect refusal("1. The pot of any preceding claim.")
      == "line 1: no claim precedes this one{hint}"
    expect refusal("1. A pot.\n3. A pan.\n7. Use of claims 1 to 3(a).")
      == "claim 7 would be misread once its reference was rewritten, so edit its wording first"
  })
}

fn resin_and_dye(reference: Str) -> Text {
  """
    1. A composition comprising a resin.
       introduces: resin
    2. The composition of {reference}, further comprising a dye.
       introduces: dye

    Product: Ink
       has: dye
    """
}

test "a claim that points to others in unknown words isn't opened as an independent one"
    with scenarios {
  with_sample(() => {
    reference = each(
      "any of the previous composition claims",
      "any one of the above-mentioned claims",
      "any of the preceeding claims",
      "any proceeding claim",
      "the last-mentioned claim",
    )

    problem = refusal(resin_and_dye(reference))
    expect problem.starts_with("line 3: ") and problem.contains("backslash")
  })
}

test "a claim that depends on any preceding claim needs that claim's features" with scenarios {
  with_sample(() => {
    expect answers(resin_and_dye("any preceding claim")) == ["no", "no"]
  })
}

fn oil_or(compound: Str) -> Text {
  """
    1. An oil.
       introduces: oil
    2. A wax.
       introduces: wax
    3. A blend of water and the oil of claim 1 or {compound}.
       introduces: water

    Product: Polish
       has: wax; water
    """
}

test "a compound's number isn't taken for a claim" with scenarios {
  with_sample(() => {
    compound = each(
      "2'-deoxyuridine",
      "2H-pyran",
      "2-(methylamino)ethanol",
      "2\u{2032}-deoxyuridine",
      "2\u{2011}propanol",
    )

    expect refusal(oil_or(compound)).starts_with("line 5: 2 could be a claim or a quantity")
  })
}

test "a marked compound keeps its number, and isn't an alternative" with scenarios {
  with_sample(() => {
    text = oil_or(`\2'-deoxyuridine`)
    expect printed(text) == [
      "1. An oil.",
      "2. A blend of water and the oil of claim 1 or 2'-deoxyuridine.",
      "3. A wax.",
    ]
    expect answers(text) == ["no", "no", "yes"]
  })
}

const listed_kit = """
  1. A pot.
  2. A pan.
  3. The pan of claim 2, with a lid.
  4. A kit comprising: 1) the pan of claim 3, 2) a cup, and 3) a tray.
  """

test "an item's number isn't taken for a claim" with scenarios {
  with_sample(() => {
    problem = refusal(listed_kit)
    expect problem.starts_with("line 4: ") and problem.contains("backslash")
  })
}

test "a marked item keeps its number when a claim is added" with scenarios {
  with_sample(() => {
    write_file("pot.txt", listed_kit.replace("2) a cup", `\2) a cup`))
    press(open("pot.txt"), "awith a spout.\rs", "Saved 5 claims.")
    expect printed(read_file("pot.txt") else "")[4]
      == "5. A kit comprising: 1) the pan of claim 4, 2) a cup, and 3) a tray."
  })
}

fn kit_of(reference: Str) -> Text {
  "1. A pot.\n2. A lid.\n3. A stand.\n4. A kit comprising the parts of {reference}.\n"
}

test "a range that means all of its claims is refused, with what to write instead" with scenarios {
  with_sample(() => {
    reference = each(
      "all of claims 1 to 3",
      "all claims 1 to 3",
      "each of claims 1 to 3",
      "every one of claims 1-3",
    )

    message = refusal(kit_of(reference))
    expect message.starts_with("line 4: ")
    expect [`"any one of"`, `"and"`, "backslash"].all(advice => message.contains(advice))
  })
}

test "any one of a range names alternatives, and all of a list depends on its first"
    with scenarios {
  with_sample(() => {
    expect printed(kit_of("any one of claims 1 to 3")) == [
      "1. A pot.",
      "2. A lid.",
      "3. A stand.",
      "4. A kit comprising the parts of any one of claims 1 to 3.",
    ]
    expect printed(kit_of("all of claims 1, 2 and 3")) == [
      "1. A lid.",
      "2. A stand.",
      "3. A pot.",
      "4. A kit comprising the parts of all of claims 3, 1 and 2.",
    ]
  })
}

test "either of two claims, or one or more of them, are alternatives" with scenarios {
  with_sample(() => {
    reference = "{each("either of", "one or more of", "either one of")} claims 2 and 3"
    text = pourer(reference)
    expect answers(text) == ["yes", "no", "yes", "yes"]

    process = open("pot.txt")
    expect not shown_by(process).contains("renumbered")
      and not shown_by(process).contains("unsaved")
    press(process, "jds", "Saved 3 claims.")
    expect printed(read_file("pot.txt") else "")[2] == "3. The pot of claim 2, with a knob."
  })
}

test "plain \"claims 2 and 3\" depends on the first alone" with scenarios {
  with_sample(() => {
    expect printed(pourer("claims 2 and 3"))[2..]
      == ["3. The pot of claim 1, with a lid.", "4. The pot of claims 3 and 2, with a knob."]
    expect answers(pourer("claims 2 and 3")) == ["yes", "yes", "no", "no"]
  })
}

fn pourer(reference: Str) -> Text {
  """
    1. A pot.
       introduces: pot
    2. The pot of claim 1, with a lid.
       introduces: lid
    3. The pot of claim 1, with a spout.
       introduces: spout
    4. The pot of {reference}, with a knob.
       introduces: knob

    Product: Pourer
       has: pot; spout; knob
    """
}
