import ./citation { Scope }
import ./flags { flag_causes, flagged }
import ./wording { Wording }

fn add(edit tree: Outline, text: Str, introduces: List<Text>, mentions: List<Text> = []) {
  at = tree.add(Wording.parse(text))
  tree.set_tags(at, :introduces, introduces)
  tree.set_tags(at, :mentions, mentions)
}

fn kettle() -> Outline {
  var tree = Outline.new()
  add(edit tree, "A kettle.", ["vessel", "heater"], mentions: ["vessel"])
  add(edit tree, "Lid of claim 1.", ["lid"], mentions: ["vessel"])
  add(edit tree, "Knob of claim 2.", ["knob"], mentions: ["lid", "heater"])
  add(edit tree, "Whistle of claims 1 and 2.", ["whistle"], mentions: ["lid"])
  tree
}

// Returns the numbers of the claims that match.
fn matching(tree: Outline, features: List<Text>) -> List<Int> {
  List.filled_by(tree.size(), at => at + 1).filter(n => matches(tree, n - 1, Set.of(features)))
}

test "a claim needs its ancestors' features as well as its own" {
  expect matching(kettle(), ["vessel", "heater", "knob"]) == [1]
  expect matching(kettle(), ["vessel", "heater", "lid", "knob", "timer"]) == [1, 2, 3]
  expect matching(kettle(), ["vessel", "lid", "knob", "whistle"]).is_empty()
  expect matching(kettle(), []).is_empty()
}

test "a feature that's only mentioned is still needed" {
  features: List<Text> = ["vessel", "heater", "whistle"]
  expect matching(kettle(), features) == [1]
  expect lacking(sources(kettle(), 3), Set.of(features)) == ["lid"]
}

test "a claim with no features matches anything" {
  var tree = Outline.new()
  add(edit tree, "A thing.", [])
  expect matching(tree, []) == [1]
}

test "an introduction counts in the claim or an ancestor, and not in a sibling or a child" {
  var tree = kettle()
  expect flagged(tree, each(0, 1, 2)).is_empty()
  expect flagged(tree, 3) == ["lid"]
  tree.set_tags(1, :mentions, ["knob"])
  expect flagged(tree, 1) == ["knob"]
}

test "a move changes what's flagged" {
  var tree = kettle()
  _ = tree.outdent(2)
  expect flagged(tree, 2) == ["lid"]
  _ = tree.reword(3, Wording.parse("Whistle of claims 2 and 1."))
  expect flagged(tree, 2).is_empty()
}

test "each feature is traced to the first claim that has it" {
  expect sources(kettle(), 2)
    == Map.of_pairs([("vessel", [0]), ("heater", [0]), ("lid", [1]), ("knob", [2])])
}

test "a lift narrows the parent, and gives a sibling its introduction" {
  var tree = kettle()
  tree.lift(1, "lid")
  expect tree.claims[0].introduces == ["vessel", "heater", "lid"]
  expect tree.claims[1].introduces.is_empty() and tree.claims[1].mentions == ["vessel", "lid"]
  expect matching(tree, ["vessel", "heater"]).is_empty()
  expect matching(tree, ["vessel", "heater", "lid"]) == [1, 2]
  expect flagged(tree, 3).is_empty()
  expect tree.lift(0, "lid") fails :independent
}

// Claim 4 depends on claim 2 or 3, and claim 5 on claim 4.
fn forked() -> Outline {
  var tree = Outline.new()
  add(edit tree, "A pot.", ["vessel"])
  add(edit tree, "Lid of claim 1.", ["lid", "rim"])
  add(edit tree, "Spout of claim 1.", ["spout", "rim"])
  add(edit tree, "Handle of claim 2 or 3.", ["handle"], mentions: ["rim", "lid"])
  add(edit tree, "Grip of claim 4.", ["grip"], mentions: ["spout"])
  tree
}

test "an example has to have all of one route, and not parts of two" {
  expect matching(forked(), ["vessel", "spout", "rim", "handle", "lid"]) == [1, 2, 3, 4]

  var tree = forked()
  tree.set_tags(1, :introduces, ["lid", "hinge"])
  tree.set_tags(2, :introduces, ["spout", "filter"])
  features: List<Text> = ["vessel", "lid", "spout", "rim", "handle"]
  expect matching(tree, features) == [1] and lacking(sources(tree, 3), Set.of(features)).is_empty()
}

test "a mention is flagged unless every route introduces it" {
  expect flagged(forked(), 3) == ["lid"] and flag_causes(forked(), 3, "lid") == [2]
  expect flagged(forked(), 4) == ["spout"]
}

test "a feature is inherited if every route has it, from one claim or from several" {
  expect sources(forked(), 4) == Map.of_pairs([
    ("vessel", [0]),
    ("rim", [1, 2]),
    ("lid", [3]),
    ("handle", [3]),
    ("grip", [4]),
    ("spout", [4]),
  ])
}

test "of 200 claims that each depend on all before them, a product can match just the two ends" {
  var claims = List<Claim>()
  positions = outline.positions(200)
  for own in positions {
    text = if own == 0 { "A pot." } else { "The pot of any preceding claim, with a part." }
    claims.push(Claim {
      wording: Wording.parse(text, Scope { own, positions }),
      introduces: ["part {own + 1}"],
    })
  }

  tree = try Outline.of(claims)
  expect matching(tree, ["part 1", "part 200"]) == [1, 200]
}
