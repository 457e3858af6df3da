// What each claim inherits, which examples it matches, and which of its mentions are flagged.
import ./outline { Claim, Outline, is_lifted, parent_at }

// Whether the claim at `at` or one of its ancestors introduces or mentions the feature.
spec fn includes(claims: [Claim], at: Int, feature: Str) -> Bool {
  decreases max(at + 1, 0)

  if not 0 <= at < claims.size { return false }

  claims[at].introduces.has(feature)
    or claims[at].mentions.has(feature)
    or (parent_at(claims, at) < at and includes(claims, parent_at(claims, at), feature))
}

// Whether the claim at `at` or one of its ancestors introduces the feature.
spec fn is_introduced(claims: [Claim], at: Int, feature: Str) -> Bool {
  decreases max(at + 1, 0)

  if not 0 <= at < claims.size { return false }

  claims[at].introduces.has(feature)
    or (parent_at(claims, at) < at and is_introduced(claims, parent_at(claims, at), feature))
}

// Whether an example with these features has all of a claim's own and inherited ones.
pub fn matches(tree: Outline, at: Size, features: Set<Text>) -> Bool {
  require at < tree.claims.size

  claim result == every feature: Text {
    if includes(tree.claims, at, feature) { features.has(feature) }
  }

  var current = at
  loop {
    // Whatever hasn't been found in the example yet comes from `current` or above it.
    invariant every feature: Text {
      if includes(tree.claims, at, feature) {
        features.has(feature) or includes(tree.claims, current, feature)
      }
    }

    item = tree.claims[current]
    if not item.introduces.all(feature => features.has(feature)) { return false }
    if not item.mentions.all(feature => features.has(feature)) { return false }
    current = tree.parent(current) else return true
  }
}

// A claim never covers something that its parent doesn't.
pub proof fn a_child_is_no_broader(tree: Outline, child: Size, parent: Size, features: Set<Text>) {
  require child < tree.claims.size and parent_at(tree.claims, child) == parent

  claim if matches(tree, child, features) { matches(tree, parent, features) }
}

// No claim covers more after a lift, and the one that the feature came from covers the same.
pub proof fn a_lift_never_broadens(
  before: Outline,
  after: Outline,
  from: Size,
  feature: Text,
  at: Size,
  features: Set<Text>,
) {
  require is_lifted(before.claims, after.claims, from, feature) and at < before.claims.size

  claim if matches(after, at, features) { matches(before, at, features) }
  claim matches(after, from, features) == matches(before, from, features)

  a_lift_adds_only_its_feature(before.claims, after.claims, from, feature, at)
}

proof fn a_lift_adds_only_its_feature(
  before: [Claim],
  after: [Claim],
  from: Int,
  feature: Text,
  at: Int,
) {
  require is_lifted(before, after, from, feature)

  claim every other: Text {
    if includes(before, at, other) { includes(after, at, other) }
  }

  claim every other: Text {
    if includes(after, at, other) { other == feature or includes(before, at, other) }
  }

  decreases max(at + 1, 0)

  if 0 <= parent_at(before, at) < at {
    a_lift_adds_only_its_feature(before, after, from, feature, parent_at(before, at))
  }
}

// Returns the features that a claim mentions with no introduction in it or its ancestors.
pub fn flagged(tree: Outline, at: Size) -> List<Text> {
  require at < tree.claims.size

  claim every feature: Text {
    result.has(feature)
      == (tree.claims[at].mentions.has(feature) and not is_introduced(tree.claims, at, feature))
  }

  tree.claims[at].mentions.filter(feature => not has_introduction(tree, at, feature))
}

fn has_introduction(tree: Outline, at: Size, feature: Str) -> Bool {
  require at < tree.claims.size

  claim result == is_introduced(tree.claims, at, feature)

  var current = at
  while not tree.claims[current].introduces.has(feature) {
    current = tree.parent(current) else return false
  }

  true
}

// Returns a claim's own and inherited features, each with the first claim that brings it in.
pub fn sources(tree: Outline, at: Size) -> Map<Text, Size> {
  var lineage: List<Size> = [at], found = Map<Text, Size>()
  while tree.parent(lineage[lineage.size - 1]) is some(parent) { lineage.push(parent) }
  for source in lineage.reversed() {
    for feature in tree.claims[source].introduces + tree.claims[source].mentions {
      if not found.has(feature) { found[feature] = source }
    }
  }

  found
}

// Returns the features that keep an example from matching a claim.
pub fn lacking(tree: Outline, at: Size, features: Set<Text>) -> List<Text> {
  sources(tree, at).keys().filter(feature => not features.has(feature))
}
