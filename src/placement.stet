// Works out where claims stand in an outline, from what they cite. Here a claim is named by its
// index in a list that may be in any order.
import graph { Graph }
import ./renumbering { Renumbering }
import ./wording { Wording }

pub data Node { alternatives: List<Size>, cited: List<Size> }

// `indexes` takes each claim that's cited to its index, and leaves out any that's being deleted.
pub fn Node.of(words: Wording, indexes: Renumbering) -> Node {
  Node { alternatives: indexes.follow(words.alternatives()), cited: indexes.follow(words.cited()) }
}

// Each of these claims depends on the next, and the last on the first.
pub data Circle { members: List<Size> }

// Returns, for each claim, the nearest one that all of its routes pass through.
pub fn parents(nodes: [Node]) -> List<Size?> {
  links = Graph.of(nodes, (edit edges, node) => {
    for alternative in node.alternatives { edges.add(alternative) }
  })

  order = links.reverse_toposort() catch cycle {
    fail Circle { members: cycle.nodes.map(index => index) }
  }

  var found: List<Size?> = List.filled(nodes.size, none), ranks = List.filled(nodes.size, 0)
  for rank, index in order {
    ranks[index] = rank
    found[index] = meeting_point(nodes[index].alternatives, found, ranks)
  }

  found
}

// Returns the nearest claim whose branch has all of the alternatives. A parent has a lower rank
// than its children. Unlike `outline.common_parent`, this works on claims that aren't in outline
// order yet. It isn't proved, and needn't be, since `Outline.of` works out every parent again.
fn meeting_point(alternatives: [Size], parents: [Size?], ranks: [Int]) -> Size? {
  var common = try alternatives.last()
  for alternative in reverse alternatives {
    var other = alternative
    while other != common {
      if ranks[other] > ranks[common] {
        other = try parents[other]
      } else {
        common = try parents[common]
      }
    }
  }

  common
}

// Reorders the claims' indexes so that each branch is together, and siblings keep their order.
pub fn gathered(parents: [Size?], indexes: [Size]) -> List<Size> {
  var waiting = List<Size>()
  var children = List.filled(parents.size, List<Size>())
  var ordered = List<Size>()

  // Siblings are listed last first, since they're taken from the end.
  for index in reverse indexes {
    match parents[index] {
      some(parent) => children[parent].push(index)
      none => waiting.push(index)
    }
  }

  while waiting.pop() is some(index) {
    ordered.push(index)
    waiting.extend(children[index])
  }

  ordered
}
