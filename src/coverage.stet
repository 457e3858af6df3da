// What each claim inherits, which examples it matches, and which of its mentions are flagged.
import ./outline { Claim, Outline, is_lifted }

// The position of the first alternative, or -1 for an independent claim.
spec fn parent_at(claims: [Claim], at: Int) -> Int {
  if 0 <= at < claims.size and claims[at].wording.alternatives().first() is some(first) {
    first
  } else {
    -1
  }
}

// Whether the claim at `at` or one of its ancestors introduces or mentions the feature.
spec fn includes(claims: [Claim], at: Int, feature: Str) -> Bool {
  decreases max(at + 1, 0)

  if not 0 <= at < claims.size { return false }

  claims[at].introduces.has(feature)
    or claims[at].mentions.has(feature)
    or (parent_at(claims, at) < at and includes(claims, parent_at(claims, at), feature))
}

// Whether the claim at `at` or one of its ancestors introduces the feature.
spec fn is_introduced(claims: [Claim], at: Int, feature: Str) -> Bool {
  decreases max(at + 1, 0)

  if not 0 <= at < claims.size { return false }

  claims[at].introduces.has(feature)
    or (parent_at(claims, at) < at and is_introduced(claims, parent_at(claims, at), feature))
}

// Whether an example with these features has all of a claim's own and inherited ones.
pub fn matches(tree: Outline, at: Size, features: Set<Text>) -> Bool {
  require at < tree.claims.size

  claim result == every feature: Text {
    if includes(tree.claims, at, feature) { features.has(feature) }
  }

  var current = at
  loop {
    // Whatever hasn't been found in the example yet comes from `current` or above it.
    invariant every feature: Text {
      if includes(tree.claims, at, feature) {
        features.has(feature) or includes(tree.claims, current, feature)
      }
    }

    item = tree.claims[current]
    if not item.introduces.all(feature => features.has(feature)) { return false }
    if not item.mentions.all(feature => features.has(feature)) { return false }
    current = tree.claims[current].wording.alternatives().first() else return true
  }
}

// A claim never covers something that its parent doesn't.
pub proof fn a_child_is_no_broader(tree: Outline, child: Size, parent: Size, features: Set<Text>) {
  require child < tree.claims.size and parent_at(tree.claims, child) == parent

  claim if matches(tree, child, features) { matches(tree, parent, features) }
}

// No claim covers more after a lift, and the one that the feature came from covers the same.
pub proof fn a_lift_never_broadens(
  before: Outline,
  after: Outline,
  from: Size,
  feature: Text,
  at: Size,
  features: Set<Text>,
) {
  require is_lifted(before.claims, after.claims, from, parent_at(before.claims, from), feature)
    and at < before.claims.size

  claim if matches(after, at, features) { matches(before, at, features) }
  claim matches(after, from, features) == matches(before, from, features)

  a_lift_adds_only_its_feature(before.claims, after.claims, from, feature, at)
}

proof fn a_lift_adds_only_its_feature(
  before: [Claim],
  after: [Claim],
  from: Int,
  feature: Text,
  at: Int,
) {
  require is_lifted(before, after, from, parent_at(before, from), feature)

  claim every other: Text {
    if includes(before, at, other) { includes(after, at, other) }
  }

  claim every other: Text {
    if includes(after, at, other) { other == feature or includes(before, at, other) }
  }

  decreases max(at + 1, 0)

  if 0 <= parent_at(before, at) < at {
    a_lift_adds_only_its_feature(before, after, from, feature, parent_at(before, at))
  }
}

// Returns the features that a claim mentions with no introduction in it or its ancestors.
pub fn flagged(tree: Outline, at: Size) -> List<Text> {
  require at < tree.claims.size

  claim every feature: Text {
    result.has(feature)
      == (tree.claims[at].mentions.has(feature) and not is_introduced(tree.claims, at, feature))
  }

  tree.claims[at].mentions.filter(feature => not has_introduction(tree, at, feature))
}

fn has_introduction(tree: Outline, at: Size, feature: Str) -> Bool {
  require at < tree.claims.size

  claim result == is_introduced(tree.claims, at, feature)

  var current = at
  while not tree.claims[current].introduces.has(feature) {
    current = tree.claims[current].wording.alternatives().first() else return false
  }

  true
}

// Whether `other` is the claim at `at` or one of its ancestors.
spec fn is_in_lineage(claims: [Claim], at: Int, other: Int) -> Bool {
  decreases max(at + 1, 0)

  if not 0 <= at < claims.size { return false }

  other == at
    or (parent_at(claims, at) < at and is_in_lineage(claims, parent_at(claims, at), other))
}

proof fn a_parent_is_in_the_lineage(claims: [Claim], at: Int, other: Int) {
  require is_in_lineage(claims, at, other) and 0 <= parent_at(claims, other) < other

  claim is_in_lineage(claims, at, parent_at(claims, other))
  decreases max(at + 1, 0)

  if other != at {
    a_parent_is_in_the_lineage(claims, parent_at(claims, at), other)
  }
}

// Whether the claim at `at` has the feature, and doesn't inherit it.
spec fn brings_in(claims: [Claim], at: Int, feature: Str) -> Bool {
  includes(claims, at, feature) and not includes(claims, parent_at(claims, at), feature)
}

// Returns a claim's own and inherited features, each with the first claim that brings it in.
pub fn sources(tree: Outline, at: Size) -> Map<Text, Size> {
  require at < tree.claims.size

  claim every feature: Text { result.has(feature) == includes(tree.claims, at, feature) }
  claim every feature, source in result {
    is_in_lineage(tree.claims, at, source) and brings_in(tree.claims, source, feature)
  }

  var lineage: List<Size> = [at], found = Map<Text, Size>()
  while tree.claims[lineage[lineage.size - 1]].wording.alternatives().first() is some(parent) {
    invariant every i in 1..lineage.size { lineage[i] == parent_at(tree.claims, lineage[i - 1]) }
    invariant every i in 0..lineage.size {
      lineage[i] <= at and is_in_lineage(tree.claims, at, lineage[i])
    }

    proof a_parent_is_in_the_lineage(tree.claims, at, lineage[lineage.size - 1])
    lineage.push(parent)
  }

  for level, source in reverse lineage {
    invariant every feature: Text {
      found.has(feature)
        == (level < lineage.size and includes(tree.claims, lineage[level], feature))
    }

    own = tree.claims[source].introduces + tree.claims[source].mentions
    for done, feature in own {
      invariant every other: Text {
        found.has(other)
          == (own[..done].has(other)
            or includes(tree.claims, parent_at(tree.claims, source), other))
      }

      if not found.has(feature) { found[feature] = source }
    }
  }

  found
}

// Returns the features that keep an example from matching a claim.
pub fn lacking(tree: Outline, at: Size, features: Set<Text>) -> List<Text> {
  require at < tree.claims.size

  claim every feature: Text {
    result.has(feature) == (includes(tree.claims, at, feature) and not features.has(feature))
  }

  // The chart and its explanation never disagree.
  claim result.is_empty() == matches(tree, at, features)

  sources(tree, at).keys().filter(feature => not features.has(feature))
}
