// What each claim inherits, which examples it matches, and which of its mentions are flagged.
import ./outline { Claim, Outline, is_lifted, parent_at }
import ./routes { has_route }

// Whether every route from the claim at `at` introduces or mentions the feature.
spec fn needs(claims: [Claim], at: Int, feature: Str) -> Bool {
  not has_route(claims, at, :without(feature))
}

// Whether an example with these features has every feature along some route from a claim.
pub fn matches(tree: Outline, at: Size, features: Set<Text>) -> Bool {
  require at < tree.claims.size

  claim result == has_route(tree.claims, at, :found_in(features))

  routes.search(tree, at, :found_in(features))
}

// Returns an example's whole column of the chart.
pub fn column(tree: Outline, features: Set<Text>) -> List<Bool> {
  claim result.size == tree.claims.size
  claim every at in 0..tree.claims.size { result[at] == matches(tree, at, features) }

  routes.survey(tree, tree.size(), :found_in(features))
}

// Returns those of a claim's alternatives that an example matches.
pub fn matched_through(tree: Outline, at: Size, features: Set<Text>) -> List<Size> {
  require at < tree.claims.size

  claim every next: Size {
    result.has(next)
      == (tree.claims[at].wording.alternatives().has(next) and matches(tree, next, features))
  }

  routes.open_alternatives(tree, at, :found_in(features))
}

// A claim never covers something that its parent doesn't.
pub proof fn a_child_is_no_broader(tree: Outline, child: Size, parent: Size, features: Set<Text>) {
  require child < tree.claims.size and parent_at(tree.parents, child) == parent

  claim if matches(tree, child, features) { matches(tree, parent, features) }
}

// No claim covers more after a lift, and the one that the feature came from covers the same.
pub proof fn a_lift_never_broadens(
  before: Outline,
  after: Outline,
  from: Size,
  feature: Text,
  at: Size,
  features: Set<Text>,
) {
  require is_lifted(before.claims, after.claims, from, parent_at(before.parents, from), feature)
  require at < before.claims.size

  claim if matches(after, at, features) { matches(before, at, features) }
  claim matches(after, from, features) == matches(before, from, features)
}

// Returns the features that a claim mentions, and that some route from it doesn't introduce.
pub fn flagged(tree: Outline, at: Size) -> List<Text> {
  require at < tree.claims.size

  claim every feature: Text {
    result.has(feature)
      == (tree.claims[at].mentions.has(feature)
        and has_route(tree.claims, at, :not_introducing(feature)))
  }

  tree.claims[at].mentions.filter(feature => routes.search(tree, at, :not_introducing(feature)))
}

// Returns those of a claim's alternatives that have a route with no introduction of the feature.
pub fn flag_causes(tree: Outline, at: Size, feature: Str) -> List<Size> {
  require at < tree.claims.size

  claim every next: Size {
    result.has(next)
      == (tree.claims[at].wording.alternatives().has(next)
        and has_route(tree.claims, next, :not_introducing(feature)))
  }

  routes.open_alternatives(tree, at, :not_introducing(feature))
}

// Returns the features that every route from a claim needs, each with the claims that bring it in.
// There's more than one of those only if they're on different routes.
pub fn sources(tree: Outline, at: Size) -> Map<Text, List<Size>> {
  require at < tree.claims.size

  claim every feature: Text { result.has(feature) == needs(tree.claims, at, feature) }

  var ancestors = Set.of([at]), current = at
  while tree.parent(current) is some(parent) {
    ancestors.add(parent)
    current = parent
  }

  // What every route needs is on the first one.
  var found = Map<Text, List<Size>>()
  for feature, source in on_first_route(tree, at) {
    if ancestors.has(source) {
      found[feature] = [source]
    } else if origins(tree, at, feature) is some(claims) {
      found[feature] = claims
    }
  }

  found
}

// Returns the features along the route that takes each first alternative, each with the highest
// claim that has it.
fn on_first_route(tree: Outline, at: Size) -> Map<Text, Size> {
  var route: List<Size> = [at], found = Map<Text, Size>()
  while tree.claims[route[route.size - 1]].wording.alternatives().first() is some(next) {
    route.push(next)
  }

  for source in reverse route {
    for feature in tree.claims[source].introduces + tree.claims[source].mentions {
      if not found.has(feature) { found[feature] = source }
    }
  }

  found
}

// Returns the claims that bring a feature into the routes from `at`, or none if some route lacks
// it.
fn origins(tree: Outline, at: Size, feature: Str) -> List<Size>? {
  can_lack = routes.survey(tree, at + 1, :without(feature))
  if can_lack[at] { return none }

  var is_reached = List.filled(at + 1, false), found = List<Size>()
  is_reached[at] = true
  for current in reverse 0..at + 1 {
    if not is_reached[current] { continue }
    alternatives = tree.claims[current].wording.alternatives()
    if alternatives.is_empty() or alternatives.any(next => can_lack[next]) {
      found.push(current)
    } else {
      for next in alternatives { is_reached[next] = true }
    }
  }

  found.reversed()
}

// Returns those of a claim's `sources` that an example doesn't have.
pub fn lacking(needed: Map<Text, List<Size>>, features: Set<Text>) -> List<Text> {
  claim every feature: Text {
    result.has(feature) == (needed.has(feature) and not features.has(feature))
  }

  needed.keys().filter(feature => not features.has(feature))
}

// The chart and its explanation never disagree.
pub proof fn a_match_lacks_nothing(tree: Outline, at: Size, features: Set<Text>) {
  require at < tree.claims.size

  claim if matches(tree, at, features) { lacking(sources(tree, at), features).is_empty() }
}
