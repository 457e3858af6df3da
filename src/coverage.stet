// What each claim inherits, and which examples it matches.
import ./outline { Claim, Outline, has_no_forks, is_in_branch, is_lifted, parent_at }
import ./routes { has_route, meets }

// Whether every route from the claim at `at` introduces or mentions the feature.
spec fn needs(claims: [Claim], at: Int, feature: Str) -> Bool {
  not has_route(claims, at, :without(feature))
}

// Whether an example with these features has every feature along some route from a claim.
pub spec fn covers(claims: [Claim], at: Int, features: Set<Text>) -> Bool {
  has_route(claims, at, :found_in(features))
}

pub fn matches(tree: Outline, at: Size, features: Set<Text>) -> Bool {
  require at < tree.claims.size

  claim result == covers(tree.claims, at, features)

  routes.exists_from_one(tree, at, :found_in(features))
}

// Returns an example's whole column of the chart.
pub fn column(tree: Outline, features: Set<Text>) -> List<Bool> {
  claim result.size == tree.claims.size
  claim every at in 0..tree.claims.size { result[at] == covers(tree.claims, at, features) }

  routes.exists_from_each(tree, tree.size(), :found_in(features))
}

// Returns those of a claim's alternatives that an example matches.
pub fn matched_through(tree: Outline, at: Size, features: Set<Text>) -> List<Size> {
  require at < tree.claims.size

  claim every next: Size {
    result.has(next)
      == (tree.claims[at].wording.alternatives().has(next) and covers(tree.claims, next, features))
  }

  routes.open_alternatives(tree, at, :found_in(features))
}

// A claim never covers something that its parent doesn't.
pub proof fn a_child_is_no_broader(tree: Outline, child: Size, parent: Size, features: Set<Text>) {
  require child < tree.claims.size and parent_at(tree.parents, child) == parent

  claim if covers(tree.claims, child, features) { covers(tree.claims, parent, features) }

  routes.a_route_serves_the_parent(tree, child, :found_in(features))
}

// No claim covers more after a lift, and the one that the feature came from covers the same.
pub proof fn a_lift_never_broadens(
  before: Outline,
  after: Outline,
  from: Size,
  feature: Text,
  at: Size,
  features: Set<Text>,
) {
  require is_lifted(before.claims, after.claims, from, parent_at(before.parents, from), feature)
  require at < before.claims.size

  claim if covers(after.claims, at, features) { covers(before.claims, at, features) }
  claim covers(after.claims, from, features) == covers(before.claims, from, features)

  spec parent = parent_at(before.parents, from)
  a_lift_only_asks_for_its_feature(before.claims, after.claims, from, parent, feature, at, features)
  a_lift_only_asks_for_its_feature(
    before.claims, after.claims, from, parent, feature, from, features,
  )
}

proof fn a_lift_only_asks_for_its_feature(
  before: [Claim],
  after: [Claim],
  from: Int,
  parent: Int,
  feature: Text,
  at: Int,
  features: Set<Text>,
) {
  require 0 <= at < before.size and from < before.size
  require is_lifted(before, after, from, parent, feature)

  claim if covers(after, at, features) { covers(before, at, features) }
  claim if features.has(feature) and covers(before, at, features) { covers(after, at, features) }

  decreases at

  prove every next in before[at].wording.alternatives() {
    if next < at {
      (not covers(after, next, features) or covers(before, next, features))
        and (not features.has(feature)
          or covers(after, next, features) == covers(before, next, features))
    }
  } by {
    a_lift_only_asks_for_its_feature(before, after, from, parent, feature, next, features)
  }
}

// Whether `other` is on some route from the claim at `at`.
spec fn is_on_a_route(claims: [Claim], at: Int, other: Int) -> Bool {
  decreases max(at + 1, 0)

  if not 0 <= at < claims.size { return false }

  other == at or any next in claims[at].wording.alternatives() {
    next < at and is_on_a_route(claims, next, other)
  }
}

proof fn a_route_goes_on(claims: [Claim], at: Int, other: Int, next: Size) {
  require is_on_a_route(claims, at, other) and next < other < claims.size
  require claims[other].wording.alternatives().has(next)

  claim is_on_a_route(claims, at, next)
  decreases max(at + 1, 0)

  if other != at {
    prove every step in claims[at].wording.alternatives() {
      if step < at and is_on_a_route(claims, step, other) { is_on_a_route(claims, step, next) }
    } by {
      a_route_goes_on(claims, step, other, next)
    }
  }
}

// Whether the claim at `at` has the feature, and would have a route without it otherwise.
spec fn brings_in(claims: [Claim], at: Int, feature: Str) -> Bool {
  if not 0 <= at < claims.size { return false }

  alternatives = claims[at].wording.alternatives()
  not meets(claims[at], :without(feature))
    and (alternatives.size == 0 or any next in alternatives { not needs(claims, next, feature) })
}

spec fn is_source(claims: [Claim], at: Int, source: Int, feature: Str) -> Bool {
  is_on_a_route(claims, at, source) and brings_in(claims, source, feature)
}

spec fn are_sources(claims: [Claim], at: Int, found: [Size], feature: Str) -> Bool {
  found.size > 0 and every source in found { is_source(claims, at, source, feature) }
}

// Returns the features that every route from a claim needs, each with the claims that bring it in.
// There's more than one of those only if they're on different routes.
pub fn sources(tree: Outline, at: Size) -> Map<Text, List<Size>> {
  require at < tree.claims.size

  claim every feature: Text { result.has(feature) == needs(tree.claims, at, feature) }
  claim every feature, claims in result { are_sources(tree.claims, at, claims, feature) }

  // What every route needs is on the first one.
  lineage = lineage_of(tree, at)
  candidates = on_first_route(tree, at)
  var found = Map<Text, List<Size>>()
  for feature, source in candidates {
    invariant every other: Text {
      found.has(other)
        == (candidates.has(other) and not _rest.has(other) and needs(tree.claims, at, other))
    }

    if lineage.has(source) {
      proof routes.a_route_serves_ancestors(tree, source, at, :without(feature))
      found[feature] = [source]
    } else if origins(tree, at, feature) is some(claims) {
      found[feature] = claims
    }
  }

  found
}

// Returns a claim and its ancestors.
fn lineage_of(tree: Outline, at: Size) -> Set<Size> {
  require at < tree.claims.size

  claim every top in result { is_in_branch(tree.parents, top, at) }

  var lineage = Set.of([at]), current = at
  while tree.parent(current) is some(parent) {
    invariant is_in_branch(tree.parents, current, at)

    lineage.add(parent)
    current = parent
  }

  lineage
}

// Returns the features along the route that takes each first alternative, each with the highest
// claim that has it.
fn on_first_route(tree: Outline, at: Size) -> Map<Text, Size> {
  require at < tree.claims.size

  claim every feature: Text { result.has(feature) or not needs(tree.claims, at, feature) }
  claim every feature, source in result { is_source(tree.claims, at, source, feature) }

  var route: List<Size> = [at], found = Map<Text, Size>()
  while tree.claims[route[route.size - 1]].wording.alternatives().first() is some(next) {
    invariant every i in 0..route.size {
      route[i] <= at and is_on_a_route(tree.claims, at, route[i])
    }

    invariant every i in 1..route.size {
      tree.claims[route[i - 1]].wording.alternatives().first() == route[i]
    }

    proof a_route_goes_on(tree.claims, at, route[route.size - 1], next)
    route.push(next)
  }

  for level, source in reverse route {
    invariant every feature: Text {
      found.has(feature) or level == route.size or not needs(tree.claims, route[level], feature)
    }

    spec above = found
    own = tree.claims[source].introduces + tree.claims[source].mentions
    for done, feature in own {
      invariant every other: Text {
        found.has(other) == (own[..done].has(other) or above.has(other))
      }

      if not found.has(feature) { found[feature] = source }
    }
  }

  found
}

// Returns the claims that bring a feature into the routes from `at`, or none if some route lacks
// it.
fn origins(tree: Outline, at: Size, feature: Str) -> List<Size>? {
  require at < tree.claims.size

  claim (result is not none) == needs(tree.claims, at, feature)
  claim if result is some(claims) { are_sources(tree.claims, at, claims, feature) }

  if routes.exists_from_one(tree, at, :without(feature)) { return none }

  can_lack = routes.exists_from_each(tree, at + 1, :without(feature))
  var is_reached = List.filled(at + 1, false), found = List<Size>()
  is_reached[at] = true
  for current in reverse 0..at + 1 {
    invariant every i in 0..=at {
      not is_reached[i] or (is_on_a_route(tree.claims, at, i) and not can_lack[i])
    }

    invariant every source in found { is_source(tree.claims, at, source, feature) }
    invariant found.size > 0 or any i in 0..current { is_reached[i] }

    if not is_reached[current] { continue }
    alternatives = tree.claims[current].wording.alternatives()
    if routes.can_go_on(alternatives, can_lack) {
      found.push(current)
      continue
    }

    for done, next in alternatives {
      invariant is_reached.size == at + 1 and (done == 0 or is_reached[alternatives[0]])

      proof a_route_goes_on(tree.claims, at, current, next)
      is_reached[next] = true
    }
  }

  found.reversed()
}

// Returns those of a claim's `sources` that an example doesn't have.
pub fn lacking(needed: Map<Text, List<Size>>, features: Set<Text>) -> List<Text> {
  claim every feature: Text {
    result.has(feature) == (needed.has(feature) and not features.has(feature))
  }

  needed.keys().filter(feature => not features.has(feature))
}

// The chart and its explanation never disagree. An example can only fail to match with nothing
// lacking if there are several routes.
pub proof fn a_match_lacks_nothing(tree: Outline, at: Size, features: Set<Text>) {
  require at < tree.claims.size

  spec lacks_nothing = every feature: Text {
    features.has(feature) or not needs(tree.claims, at, feature)
  }

  claim if covers(tree.claims, at, features) { lacks_nothing }
  claim if has_no_forks(tree.claims) and lacks_nothing { covers(tree.claims, at, features) }

  prove every feature: Text {
    if not features.has(feature) and covers(tree.claims, at, features) {
      not needs(tree.claims, at, feature)
    }
  } by {
    a_match_has_what_is_needed(tree.claims, at, features, feature)
  }

  if has_no_forks(tree.claims) and lacks_nothing { one_route_needs_all_it_has(tree, at, features) }
}

proof fn a_match_has_what_is_needed(claims: [Claim], at: Int, features: Set<Text>, feature: Text) {
  require not features.has(feature)

  claim if covers(claims, at, features) { not needs(claims, at, feature) }
  decreases max(at + 1, 0)

  if 0 <= at < claims.size {
    prove every next in claims[at].wording.alternatives() {
      if next < at and covers(claims, next, features) { not needs(claims, next, feature) }
    } by {
      a_match_has_what_is_needed(claims, next, features, feature)
    }
  }
}

proof fn one_route_needs_all_it_has(tree: Outline, at: Size, features: Set<Text>) {
  require at < tree.claims.size and has_no_forks(tree.claims)
  require every feature: Text { features.has(feature) or not needs(tree.claims, at, feature) }

  claim covers(tree.claims, at, features)
  decreases at

  if tree.claims[at].wording.alternatives().first() is some(next) {
    one_route_needs_all_it_has(tree, next, features)
  }
}
