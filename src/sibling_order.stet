// Decides which sibling goes first when a claim in one's branch cites a claim in another's.
// Claims at the top level count as siblings too.
import graph
import ./placement { Node }

// A claim, and one that it cites.
pub data Reference { citer: Size, cited: Size }

// The branch of `later` has to follow that of its sibling `earlier`, because of a reference.
data Wait { later: Size, earlier: Size, reason: Reference }

// Keeps track of which claims still have to wait for a sibling to be placed.
type Queue { wait_counts: List<Int>, waiters: List<List<Size>>, order: List<Size> = [] }

fn Queue.of(count: Size, waits: [Wait]) -> Queue {
  var queue = Queue {
    wait_counts: List.filled(count, 0),
    waiters: List.filled(count, List<Size>()),
  }

  for wait in waits {
    queue.wait_counts[wait.later] += 1
    queue.waiters[wait.earlier].push(wait.later)
  }

  queue
}

// Places a claim, and returns those that were waiting for it alone.
fn Queue.place(edit self, index: Size) -> List<Size> {
  @order.push(index)
  var freed = List<Size>()
  for waiter in @waiters[index] {
    @wait_counts[waiter] -= 1
    if @wait_counts[waiter] == 0 { freed.push(waiter) }
  }

  freed
}

// Returns the claims in outline order. Of some siblings, the next is the first that waits for none
// still to be placed. If no order puts every claim after all that it cites, it fails with a
// reference that's to blame.
pub fn for_file(nodes: [Node], parents: [Size?]) -> List<Size> {
  waits = find_waits(nodes, parents)
  var queue = Queue.of(nodes.size, waits), ready = Heap<Size>()
  for index, count in queue.wait_counts {
    if count == 0 { ready.push(index, is_earlier) }
  }

  while ready.pop(is_earlier) is some(index) {
    for waiter in queue.place(index) { ready.push(waiter, is_earlier) }
  }

  if queue.order.size < nodes.size { fail wait_on_circle(nodes.size, waits).reason }
  placement.gathered(parents, queue.order)
}

fn is_earlier(a: Size, b: Size) -> Bool { a < b }

// Returns the claims in outline order. One that `is_displaced` to a new parent goes straight after
// the last sibling that it waits for, or else last. The others keep their order, even if one then
// cites a later one.
pub fn after_edit(nodes: [Node], parents: [Size?], is_displaced: [Bool]) -> List<Size> {
  waits = find_waits(nodes, parents).filter(wait => is_displaced[wait.later])
  var queue = Queue.of(nodes.size, waits)

  // These are listed last first, since they're taken from the end.
  var ready = List
    .filled_by(nodes.size, index => Size(index))
    .filter(index => queue.wait_counts[index] == 0)
    .sorted_by(index => is_displaced[index])
    .reversed()
  while ready.pop() is some(index) { ready.append(queue.place(index).reversed()) }

  if queue.order.size < nodes.size { fail wait_on_circle(nodes.size, waits).reason }
  placement.gathered(parents, queue.order)
}

// A reference to an ancestor needs no wait, and none can help one to a descendant.
fn find_waits(nodes: [Node], parents: [Size?]) -> List<Wait> {
  gathered = placement.gathered(parents, List.filled_by(nodes.size, index => index))

  // Each branch is `starts[index]..ends[index]` of `gathered`.
  var children = Map<Size?, List<Size>>(), starts = List.filled(nodes.size, 0)
  for at, index in gathered {
    children.get_or_insert(parents[index], []).push(index)
    starts[index] = at
  }

  var ends = starts.map(start => start + 1)
  for index in reverse gathered {
    if parents[index] is some(parent) { ends[parent] = max(ends[parent], ends[index]) }
  }

  // `lineage` runs from the top level down to the citer.
  var lineage = List<Size>(), waits = List<Wait>()
  for at, citer in gathered {
    lineage.truncate(lineage.partition_point(above => at < ends[above]))
    lineage.push(citer)
    for cited in nodes[citer].cited {
      cited_at = starts[cited]
      if cited_at < at < ends[cited] { continue }

      // The two claims' lineages part at a pair of siblings, unless the citer is the ancestor.
      reason = Reference { citer, cited }
      shared_count = lineage.partition_point(above => starts[above] <= cited_at < ends[above])
      later = lineage.get(shared_count) else fail reason
      siblings = children[parents[later]]
      earlier = siblings[siblings.partition_point(sibling => ends[sibling] <= cited_at)]
      waits.push(Wait { later, earlier, reason })
    }
  }

  waits
}

// Other siblings may be stuck too, but only because they wait for one on a circle.
fn wait_on_circle(count: Size, waits: [Wait]) -> Wait {
  links = waits.map(wait => (wait.later, wait.earlier))
  :cycle(circle) = graph.dependency_order(List.filled_by(count, at => Size(at)), links) else {
    panic("siblings are only stuck if some wait in a circle")
  }

  waits[links.find((circle[0], circle[1])) else panic("a circle is made of links")]
}
