// A route runs from a claim up to an independent one, taking one alternative at each step. There
// can be far too many to list, so this module asks whether any has only claims of some kind.
import ./outline { Claim, Outline }

// What each claim on a route has to be like.
pub type Condition =
  | found_in(read Set<Text>)  // an example with these features has all of its own
  | not_introducing(Str)
  | without(Str)  // it neither introduces the feature nor mentions it

pub spec fn meets(item: Claim, condition: Condition) -> Bool {
  match condition {
    :found_in(features) => every feature in item.introduces { features.has(feature) }
      and every feature in item.mentions { features.has(feature) }
    :not_introducing(feature) => not item.introduces.has(feature)
    :without(feature) => not item.introduces.has(feature) and not item.mentions.has(feature)
  }
}

fn is_met(item: Claim, condition: Condition) -> Bool {
  claim result == meets(item, condition)

  match condition {
    :found_in(features) => item.introduces.all(feature => features.has(feature))
      and item.mentions.all(feature => features.has(feature))
    :not_introducing(feature) => not item.introduces.has(feature)
    :without(feature) => not item.introduces.has(feature) and not item.mentions.has(feature)
  }
}

// Whether every claim meets the condition, along some route from the one at `at`.
pub spec fn has_route(claims: [Claim], at: Int, condition: Condition) -> Bool {
  decreases max(at + 1, 0)

  if not (0 <= at < claims.size and meets(claims[at], condition)) { return false }

  alternatives = claims[at].wording.alternatives()
  alternatives.size == 0
    or any next in alternatives { next < at and has_route(claims, next, condition) }
}

// Answers for one claim, and only looks at claims that are on its routes.
pub fn search(tree: Outline, at: Size, condition: Condition) -> Bool {
  require at < tree.claims.size

  claim result == has_route(tree.claims, at, condition)

  // A claim's ancestors are on all of its routes, and are often the only one.
  var current = at, has_one_route = true
  loop {
    item = tree.claims[current]
    if not is_met(item, condition) { return false }
    if item.wording.alternatives().size > 1 { has_one_route = false }
    current = tree.parent(current) else break
  }

  has_one_route or explore(tree, at, condition)
}

fn explore(tree: Outline, at: Size, condition: Condition) -> Bool {
  require at < tree.claims.size

  claim result == has_route(tree.claims, at, condition)

  var waiting: List<Size> = [at], seen = Set.of([at])
  while waiting.pop() is some(current) {
    item = tree.claims[current]
    if not is_met(item, condition) { continue }
    if item.wording.citations.is_empty() { return true }

    // The first alternative is tried first, as it's usually the nearest to the top.
    for next in reverse item.wording.alternatives() {
      if seen.add(next) { waiting.push(next) }
    }
  }

  false
}

// Answers for each of the first `count` claims, in one pass.
pub fn survey(tree: Outline, count: Size, condition: Condition) -> List<Bool> {
  require count <= tree.claims.size

  claim result.size == count
  claim every at in 0..count { result[at] == has_route(tree.claims, at, condition) }

  var found = List<Bool>()
  for at in 0..count {
    item = tree.claims[at]
    alternatives = item.wording.alternatives()
    is_reached = alternatives.is_empty() or alternatives.any(next => found[next])
    found.push(is_reached and is_met(item, condition))
  }

  found
}

// Returns the alternatives through which a claim's routes could go on meeting the condition.
pub fn open_alternatives(tree: Outline, at: Size, condition: Condition) -> List<Size> {
  require at < tree.claims.size

  claim every next: Size {
    result.has(next)
      == (tree.claims[at].wording.alternatives().has(next)
        and has_route(tree.claims, next, condition))
  }

  is_open = survey(tree, at, condition)
  tree.claims[at].wording.alternatives().filter(next => is_open[next])
}
