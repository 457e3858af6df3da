// A route runs from a claim up to an independent one, taking one alternative at each step. There
// can be far too many to list, so this module asks whether any has only claims of some kind.
//
// There are three ways to ask, which differ only in what they cost:
// - `exists_from_one` is for a single claim.
// - `exists_from_which` is for some claims that may be anywhere in the list.
// - `exists_from_each` is for every claim up to some point, such as a column of the chart.
import ./outline { Claim, Outline, is_in_branch, parent_at }

// What each claim on a route has to be like.
pub type Condition =
  | found_in(read Set<Text>)  // an example with these features has all of its own
  | not_introducing(Str)
  | without(Str)  // it neither introduces the feature nor mentions it

pub spec fn meets(item: Claim, condition: Condition) -> Bool {
  match condition {
    :found_in(features) => every feature in item.introduces { features.has(feature) }
      and every feature in item.mentions { features.has(feature) }
    :not_introducing(feature) => not item.introduces.has(feature)
    :without(feature) => not item.introduces.has(feature) and not item.mentions.has(feature)
  }
}

fn is_met(item: Claim, condition: Condition) -> Bool {
  claim result == meets(item, condition)

  match condition {
    :found_in(features) => item.introduces.all(feature => features.has(feature))
      and item.mentions.all(feature => features.has(feature))
    :not_introducing(feature) => not item.introduces.has(feature)
    :without(feature) => not item.introduces.has(feature) and not item.mentions.has(feature)
  }
}

// Whether every claim meets the condition, along some route from the one at `at`.
pub spec fn has_route(claims: [Claim], at: Int, condition: Condition) -> Bool {
  decreases max(at + 1, 0)

  if not (0 <= at < claims.size and meets(claims[at], condition)) { return false }

  alternatives = claims[at].wording.alternatives()
  alternatives.size == 0
    or any next in alternatives { next < at and has_route(claims, next, condition) }
}

// Whether a list of positions is one whole route.
pub spec fn is_route(claims: [Claim], route: [Int]) -> Bool {
  route.size > 0 and every i in 0..route.size {
    0 <= route[i] < claims.size
      and if i == route.size - 1 {
        claims[route[i]].wording.alternatives().size == 0
      } else {
        any next in claims[route[i]].wording.alternatives() { next == route[i + 1] }
      }
  }
}

pub spec fn all_meet(claims: [Claim], route: [Int], condition: Condition) -> Bool {
  every at in route { 0 <= at < claims.size and meets(claims[at], condition) }
}

// These two show that `has_route` means what it says.
pub proof fn any_whole_route_counts(tree: Outline, route: [Int], condition: Condition) {
  require is_route(tree.claims, route) and all_meet(tree.claims, route, condition)

  claim has_route(tree.claims, route[0], condition)
  decreases route.size

  if route.size > 1 { any_whole_route_counts(tree, route[1..], condition) }
}

pub proof fn only_a_whole_route_counts(claims: [Claim], at: Int, condition: Condition) {
  require has_route(claims, at, condition)

  spec route = route_from(claims, at, condition)
  claim is_route(claims, route) and route[0] == at and all_meet(claims, route, condition)

  decreases max(at + 1, 0)

  if next_step(claims, at, condition) is some(next) {
    only_a_whole_route_counts(claims, next, condition)
  }
}

spec fn next_step(claims: [Claim], at: Int, condition: Condition) -> Size? {
  if not 0 <= at < claims.size { return none }
  claims[at].wording.alternatives()
    .first_where(next => next < at and has_route(claims, next, condition))
}

spec fn route_from(claims: [Claim], at: Int, condition: Condition) -> [Int] {
  decreases max(at + 1, 0)

  if next_step(claims, at, condition) is some(next) {
    [at] + route_from(claims, next, condition)
  } else {
    [at]
  }
}

// Whether every route from the claim at `at` has the one at `via`.
spec fn passes_through(claims: [Claim], at: Int, via: Int) -> Bool {
  decreases max(at + 1, 0)

  if not 0 <= at < claims.size { return false }

  alternatives = claims[at].wording.alternatives()
  at == via
    or (alternatives.size > 0
      and every next in alternatives { next < at and passes_through(claims, next, via) })
}

// A claim stands under the nearest claim that all of its routes pass through, or else at the top.
pub proof fn the_parent_is_the_nearest_on_every_route(tree: Outline, at: Size, other: Size) {
  require other < at < tree.claims.size

  spec parent = parent_at(tree.parents, at)
  claim parent == -1 or passes_through(tree.claims, at, parent)
  claim if passes_through(tree.claims, at, other) { other <= parent }

  ancestors_are_on_every_route(tree, other, at)
}

proof fn ancestors_are_on_every_route(tree: Outline, top: Int, at: Int) {
  require 0 <= top and 0 <= at < tree.claims.size

  claim passes_through(tree.claims, at, top) == is_in_branch(tree.parents, top, at)
  decreases at

  prove every next in tree.claims[at].wording.alternatives() {
    passes_through(tree.claims, next, top) == is_in_branch(tree.parents, top, next)
  } by {
    ancestors_are_on_every_route(tree, top, next)
  }

  // This is the step from the alternatives to the claim itself.
  if top < at { outline.branches_follow_alternatives(tree, top, at) }
}

// A route from a claim includes one from each of its ancestors.
pub proof fn a_route_serves_ancestors(tree: Outline, top: Int, at: Int, condition: Condition) {
  require 0 <= top and at < tree.claims.size and is_in_branch(tree.parents, top, at)

  claim if has_route(tree.claims, at, condition) { has_route(tree.claims, top, condition) }
  decreases at

  if top < at {
    prove every next in tree.claims[at].wording.alternatives() {
      if has_route(tree.claims, next, condition) { has_route(tree.claims, top, condition) }
    } by {
      a_route_serves_ancestors(tree, top, next, condition)
    }
  }
}

pub proof fn a_route_serves_the_parent(tree: Outline, at: Int, condition: Condition) {
  require 0 <= at < tree.claims.size

  spec parent = parent_at(tree.parents, at)
  claim if parent >= 0 and has_route(tree.claims, at, condition) {
    has_route(tree.claims, parent, condition)
  }

  if parent >= 0 { a_route_serves_ancestors(tree, parent, at, condition) }
}

// Answers for one claim, and only looks at claims that are on its routes.
pub fn exists_from_one(tree: Outline, at: Size, condition: Condition) -> Bool {
  require at < tree.claims.size

  claim result == has_route(tree.claims, at, condition)

  var ruled_out = Set<Size>()
  try_ancestors_first(tree, at, condition, edit ruled_out)
}

// Returns those of the claims that have such a route. No search goes where an earlier one failed.
pub fn exists_from_which(tree: Outline, starts: [Size], condition: Condition) -> List<Size> {
  require every at in starts { at < tree.claims.size }

  claim every at: Size {
    result.has(at) == (starts.has(at) and has_route(tree.claims, at, condition))
  }

  claim every at: Size {
    if has_route(tree.claims, at, condition) {
      result.count(other => other == at) == starts.count(other => other == at)
    }
  }

  var found = List<Size>(), ruled_out = Set<Size>()
  for start in starts {
    if try_ancestors_first(tree, start, condition, edit ruled_out) { found.push(start) }
  }

  found
}

spec fn have_no_route(claims: [Claim], ruled_out: Set<Size>, condition: Condition) -> Bool {
  every at in ruled_out { not has_route(claims, at, condition) }
}

// Passes over the claims in `ruled_out`, and adds any others that it finds to have no route.
fn try_ancestors_first(
  tree: Outline,
  at: Size,
  condition: Condition,
  edit ruled_out: Set<Size>,
) -> Bool {
  require at < tree.claims.size
  proved require have_no_route(tree.claims, ruled_out, condition)

  claim result == has_route(tree.claims, at, condition)
  claim have_no_route(tree.claims, ruled_out, condition)

  // A claim's ancestors are on all of its routes, and are often the only one.
  var current = at, has_one_route = true
  loop {
    invariant if has_one_route and has_route(tree.claims, current, condition) {
      has_route(tree.claims, at, condition)
    }

    proof a_route_serves_the_parent(tree, current, condition)
    item = tree.claims[current]
    if not is_met(item, condition) { return false }
    if item.wording.alternatives().size > 1 { has_one_route = false }
    current = tree.parent(current) else break
  }

  has_one_route or try_every_alternative(tree, at, condition, edit ruled_out)
}

fn try_every_alternative(
  tree: Outline,
  at: Size,
  condition: Condition,
  edit ruled_out: Set<Size>,
) -> Bool {
  require at < tree.claims.size
  proved require have_no_route(tree.claims, ruled_out, condition)

  claim result == has_route(tree.claims, at, condition)
  claim have_no_route(tree.claims, ruled_out, condition)

  var waiting: List<Size> = [at], seen = Set.of([at])
  while waiting.pop() is some(current) {
    invariant seen.has(at) and every other in waiting { seen.has(other) }
    invariant every other in seen { other <= at and leads_on(tree.claims, at, other, condition) }
    invariant every other in seen {
      waiting.has(other) or is_dead_end(tree.claims, other, seen, condition)
    }

    item = tree.claims[current]
    if not is_met(item, condition) { continue }
    if item.wording.citations.is_empty() { return true }

    // The first alternative is tried first, as it's usually the nearest to the top.
    alternatives = item.wording.alternatives()
    for done, next in reverse alternatives {
      invariant seen.has(at) and every other in waiting { seen.has(other) }
      invariant every other in seen { other <= at and leads_on(tree.claims, at, other, condition) }
      invariant every other in seen {
        other == current or waiting.has(other) or is_dead_end(tree.claims, other, seen, condition)
      }

      invariant every i in done..alternatives.size {
        seen.has(alternatives[i]) or ruled_out.has(alternatives[i])
      }

      if not ruled_out.has(next) and seen.add(next) { waiting.push(next) }
    }
  }

  prove every other in seen { not has_route(tree.claims, other, condition) } by {
    dead_ends_have_no_route(tree.claims, other, seen, condition)
  }

  ruled_out.add_all(seen)
  false
}

// Whether a route from `other` would make one from `at`.
spec fn leads_on(claims: [Claim], at: Int, other: Int, condition: Condition) -> Bool {
  has_route(claims, at, condition) or not has_route(claims, other, condition)
}

// Whether a route can't end at a claim, or go on from it to an open one that hasn't been seen.
spec fn is_dead_end(claims: [Claim], at: Int, seen: Set<Size>, condition: Condition) -> Bool {
  if not (0 <= at < claims.size and meets(claims[at], condition)) { return true }

  alternatives = claims[at].wording.alternatives()
  alternatives.size > 0
    and every next in alternatives { seen.has(next) or not has_route(claims, next, condition) }
}

proof fn dead_ends_have_no_route(claims: [Claim], at: Size, seen: Set<Size>, condition: Condition) {
  require seen.has(at) and every other in seen { is_dead_end(claims, other, seen, condition) }

  claim not has_route(claims, at, condition)
  decreases at

  if at < claims.size and meets(claims[at], condition) {
    prove every next in claims[at].wording.alternatives() {
      if next < at and seen.has(next) { not has_route(claims, next, condition) }
    } by {
      dead_ends_have_no_route(claims, next, seen, condition)
    }
  }
}

// Answers for each of the first `count` claims, in one pass.
pub fn exists_from_each(tree: Outline, count: Size, condition: Condition) -> List<Bool> {
  require count <= tree.claims.size

  claim result.size == count
  claim every at in 0..count { result[at] == has_route(tree.claims, at, condition) }

  var found = List<Bool>()
  for at in 0..count {
    invariant found.size == at
      and every i in 0..at { found[i] == has_route(tree.claims, i, condition) }

    // Most claims are ruled out by their parent, with no look at their words.
    proof a_route_serves_the_parent(tree, at, condition)
    is_ruled_out = (tree.parent(at) is some(parent) and not found[parent])
      or not is_met(tree.claims[at], condition)
    found.push(not is_ruled_out and can_go_on(tree.claims[at].wording.alternatives(), found))
  }

  found
}

// Whether a route can end at a claim with these alternatives, or go on to one that's open.
pub fn can_go_on(alternatives: [Size], is_open: [Bool]) -> Bool {
  alternatives.is_empty() or alternatives.any(next => is_open[next])
}

// Returns the alternatives through which a claim's routes could go on meeting the condition.
pub fn open_alternatives(tree: Outline, at: Size, condition: Condition) -> List<Size> {
  require at < tree.claims.size

  claim every next: Size {
    result.has(next)
      == (tree.claims[at].wording.alternatives().has(next)
        and has_route(tree.claims, next, condition))
  }

  is_open = exists_from_each(tree, at, condition)
  tree.claims[at].wording.alternatives().filter(next => is_open[next])
}
