// A claim has a flag for each feature that it mentions and that some route from it doesn't
// introduce.
import ./outline { Claim, Outline }
import ./routes { has_route }

// Returns the features that a claim mentions, and that some route from it doesn't introduce.
pub fn flagged(tree: Outline, at: Size) -> List<Text> {
  require at < tree.claims.size

  claim every feature: Text {
    result.has(feature)
      == (tree.claims[at].mentions.has(feature)
        and has_route(tree.claims, at, :not_introducing(feature)))
  }

  tree.claims[at].mentions.filter(
    feature => routes.exists_from_one(tree, at, :not_introducing(feature))
  )
}

// Returns those of a claim's alternatives that have a route with no introduction of the feature.
pub fn flag_causes(tree: Outline, at: Size, feature: Str) -> List<Size> {
  require at < tree.claims.size

  claim every next: Size {
    result.has(next)
      == (tree.claims[at].wording.alternatives().has(next)
        and has_route(tree.claims, next, :not_introducing(feature)))
  }

  routes.open_alternatives(tree, at, :not_introducing(feature))
}

// How many of the features that the claim at `at` mentions have a route with no introduction.
spec fn flag_count(claims: [Claim], at: Int) -> Int {
  if not 0 <= at < claims.size { return 0 }
  claims[at].mentions.count(feature => has_route(claims, at, :not_introducing(feature)))
}

// Returns the first flagged claim after the one at `from`, or else the first of all.
pub fn next_flagged(tree: Outline, from: Size) -> Size? {
  claim if result is some(next) { flag_count(tree.claims, next) > 0 }

  // It passes over no flagged claim.
  claim every at in 0..tree.claims.size {
    if flag_count(tree.claims, at) > 0 {
      result is some(next) and if at > from { from < next <= at } else { next > from or next <= at }
    }
  }

  counts = all_flags(tree)
  for at in from + 1..counts.size {
    if counts[at] > 0 { return at }
  }

  counts.find_where(count => count > 0)
}

// Returns how many flags each claim has. This runs for every key, so it doesn't call `flagged`, and
// the claims that mention one feature share their search.
pub fn all_flags(tree: Outline) -> List<Size> {
  claim result.size == tree.claims.size
  claim every at in 0..result.size { result[at] == flag_count(tree.claims, at) }

  mentioned_by = mentions_by_feature(tree)
  var counts: List<Size> = List.filled(tree.size(), 0)
  spec var searched: [Text] = []
  for feature, claims in mentioned_by {
    invariant every other: Text {
      searched.has(other) == (mentioned_by.has(other) and not _rest.has(other))
    }

    invariant counts.size == tree.claims.size and every at in 0..counts.size {
      counts[at] == flags_among(tree.claims, at, tree.claims[at].mentions, searched)
    }

    spec before = counts
    found = routes.exists_from_which(tree, claims, :not_introducing(feature))
    for done, at in found {
      invariant counts.size == before.size and every i in 0..counts.size {
        counts[i] == before[i] + found[..done].count(other => other == i)
      }

      counts[at] += 1
    }

    prove every at in 0..counts.size {
      counts[at] == flags_among(tree.claims, at, tree.claims[at].mentions, searched + [feature])
    } by {
      one_more_feature(tree.claims, at, tree.claims[at].mentions, searched, feature)
    }

    spec searched += [feature]
  }

  prove every at in 0..counts.size { counts[at] == flag_count(tree.claims, at) } by {
    prove every feature in tree.claims[at].mentions { searched.has(feature) }
  }

  counts
}

// How many of the mentions are flagged, of those whose feature has been searched for.
spec fn flags_among(claims: [Claim], at: Int, mentions: [Text], searched: [Text]) -> Int {
  mentions.count(
    feature => searched.has(feature) and has_route(claims, at, :not_introducing(feature))
  )
}

proof fn one_more_feature(
  claims: [Claim],
  at: Int,
  mentions: [Text],
  searched: [Text],
  feature: Text,
) {
  require not searched.has(feature)

  spec is_flagged = has_route(claims, at, :not_introducing(feature))
  claim flags_among(claims, at, mentions, searched + [feature])
    == flags_among(claims, at, mentions, searched)
      + if is_flagged { mentions.count(other => other == feature) } else { 0 }
}

// Returns the claims that mention each feature, once for every mention.
fn mentions_by_feature(tree: Outline) -> Map<Str, List<Size>> {
  claim every _, claims in result {
    every at in claims { at < tree.claims.size }
  }

  claim every feature: Text {
    every at in 0..tree.claims.size {
      times_listed(result.get(feature) else [], at)
        == tree.claims[at].mentions.count(other => other == feature)
    }
  }

  var found = Map<Str, List<Size>>()
  for at, item in tree.claims {
    invariant every feature: Text {
      every i in 0..tree.claims.size {
        times_listed(found.get(feature) else [], i)
          == if i < at { tree.claims[i].mentions.count(other => other == feature) } else { 0 }
      }
    }

    spec before = found
    for done, name in item.mentions {
      invariant every feature: Text {
        every i in 0..tree.claims.size {
          times_listed(found.get(feature) else [], i)
            == times_listed(before.get(feature) else [], i)
              + if i == at { item.mentions[..done].count(other => other == feature) } else { 0 }
        }
      }

      found.get_or_insert(name, []).push(at)
    }
  }

  found
}

spec fn times_listed(claims: [Size], at: Int) -> Int { claims.count(other => other == at) }
