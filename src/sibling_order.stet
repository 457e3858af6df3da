// Decides which sibling goes first when a claim in one's branch cites a claim in another's.
// Independent claims count as siblings too.
import graph
import ./outline { Claim }

// A claim, and one that it cites.
pub data Reference { citer: Size, cited: Size }

// The branch of `later` has to follow that of its sibling `earlier`, because of a reference.
data Wait { later: Size, earlier: Size, reason: Reference }

// Takes claims that have each branch together, after its top, and returns their positions in an
// order that's right among siblings: the next is the first that waits for none still to be placed.
// If no order puts every claim after all that it cites, it fails with a reference that's to blame.
pub fn of(claims: [Claim]) -> List<Size> {
  waits = find_waits(claims)
  var wait_counts = List.filled(claims.size, 0), waiters = List.filled(claims.size, List<Size>())
  for wait in waits {
    wait_counts[wait.later] += 1
    waiters[wait.earlier].push(wait.later)
  }

  var ready = Heap<Size>(), order = List<Size>()
  for at, count in wait_counts {
    if count == 0 { ready.push(at, is_earlier) }
  }

  while ready.pop(is_earlier) is some(at) {
    order.push(at)
    for waiter in waiters[at] {
      wait_counts[waiter] -= 1
      if wait_counts[waiter] == 0 { ready.push(waiter, is_earlier) }
    }
  }

  if order.size < claims.size { fail wait_on_circle(claims.size, waits).reason }
  order
}

fn is_earlier(a: Size, b: Size) -> Bool { a < b }

// A reference to an ancestor needs no wait, and none can help one to a descendant.
fn find_waits(claims: [Claim]) -> List<Wait> {
  var children = Map<Size?, List<Size>>(), branch_ends = List.filled_by(claims.size, at => at + 1)
  for at, item in claims { children.get_or_insert(item.wording.parent(), []).push(at) }
  for at, item in reverse claims {
    if item.wording.parent() is some(parent) {
      branch_ends[parent] = max(branch_ends[parent], branch_ends[at])
    }
  }

  // `lineage` runs from an independent claim down to the citer.
  var lineage = List<Size>(), waits = List<Wait>()
  for citer, item in claims {
    lineage.truncate(lineage.partition_point(above => citer < branch_ends[above]))
    lineage.push(citer)
    for cited in item.wording.cited() {
      if cited < citer < branch_ends[cited] { continue }

      // The two claims' lineages part at a pair of siblings, unless the citer is the ancestor.
      reason = Reference { citer, cited }
      shared_count = lineage.partition_point(above => above <= cited < branch_ends[above])
      later = lineage.get(shared_count) else fail reason
      siblings = children[claims[later].wording.parent()]
      earlier = siblings[siblings.partition_point(sibling => branch_ends[sibling] <= cited)]
      waits.push(Wait { later, earlier, reason })
    }
  }

  waits
}

// Other siblings may be stuck too, but only because they wait for one on a circle.
fn wait_on_circle(count: Size, waits: [Wait]) -> Wait {
  links = waits.map(wait => (wait.later, wait.earlier))
  :cycle(circle) = graph.dependency_order(List.filled_by(count, at => Size(at)), links) else {
    panic("siblings are only stuck if some wait in a circle")
  }

  waits[links.find((circle[0], circle[1])) else panic("a circle is made of links")]
}
