// Turns claims as someone numbered them, with gaps or in any order, into an outline.
import graph
import ./outline { Claim, Outline }
import ./sibling_order
import ./wording { Citation, Wording }

// `position` is one less than the number that the claim was given, as its references are.
pub data Numbered { position: Size, item: Claim }

// Claims have the positions that they were given.
pub type NumberingError =
  | repeated(Size)
  | missing(citer: Size, cited: Size)
  | cites_itself(Size)
  | circular(child: Size, parent: Size)
  | cannot_follow(citer: Size, cited: Size)

pub NumberingError is Shown {
  fn text(self) -> Text {
    match self {
      :repeated(at) => "two claims are numbered {at + 1}"
      :missing(citer, cited) => "claim {citer + 1} cites claim {cited + 1}, which isn't there"
      :cites_itself(at) => "claim {at + 1} cites itself"
      :circular(child, parent) =>
        "claim {child + 1} can't follow claim {parent + 1}, as their parents go around in a circle"
      :cannot_follow(citer, cited) =>
        "claim {citer + 1} can't follow claim {cited + 1}, which it cites, in any outline order"
    }
  }
}

// Numbers the claims from 1, with each branch together and each claim after all that it cites.
// Siblings stay in the order that they came, except where one has to wait for another.
pub fn renumber(claims: [Numbered]) -> Outline {
  check_numbers(claims)
  gathered = outline_order(claims)
  if gathered.size < claims.size { fail circle_of_parents(claims) }

  order = sibling_order.of(renumbered(gathered)) catch e {
    fail NumberingError.cannot_follow(gathered[e.citer].position, gathered[e.cited].position)
  }

  ordered = outline_order(order.map(at => gathered[at]))
  Outline.of(renumbered(ordered)) else panic("each branch is together, after all that it cites")
}

// Has each reference name its claim by where that is in the list.
fn renumbered(ordered: [Numbered]) -> List<Claim> {
  claim result.size == ordered.size and every i in 0..ordered.size {
    (before, after) = (ordered[i].item.wording.citations, result[i].wording.citations)
    after.size == before.size and every c in 0..before.size {
      after[c].target < ordered.size and ordered[after[c].target].position == before[c].target
    }
  }

  var new_positions = Map<Size, Size>()
  for at, entry in ordered {
    invariant every position, place in new_positions {
      place < at and ordered[place].position == position
    }

    new_positions[entry.position] = at
  }

  ordered.map(entry => {
    words = entry.item.wording
    citations = words.citations.map(citation => {
      Citation { ..citation, target: new_positions[citation.target] }
    })

    Claim { ..entry.item, wording: Wording { opening: words.opening, citations } }
  })
}

fn check_numbers(claims: [Numbered]) {
  var positions = Set<Size>()
  for entry in claims {
    if positions.has(entry.position) { fail NumberingError.repeated(entry.position) }
    positions.add(entry.position)
  }

  for entry in claims {
    for citation in entry.item.wording.citations {
      if not positions.has(citation.target) {
        fail NumberingError.missing(entry.position, citation.target)
      }

      if citation.target == entry.position { fail NumberingError.cites_itself(entry.position) }
    }
  }
}

// Leaves out any claim that doesn't descend from an independent one.
fn outline_order(claims: [Numbered]) -> List<Numbered> {
  var waiting = List<Size>(), children = Map<Size, List<Size>>(), ordered = List<Numbered>()

  // Siblings are listed last first, since they're taken from the end.
  for index, entry in reverse claims {
    match entry.item.wording.parent() {
      some(parent) => children.get_or_insert(parent, []).push(index)
      none => waiting.push(index)
    }
  }

  while waiting.pop() is some(index) {
    ordered.push(claims[index])
    if children.get(claims[index].position) is some(below) { waiting.extend(below) }
  }

  ordered
}

// Blames a claim that's on the circle, and not one that only descends from it.
fn circle_of_parents(claims: [Numbered]) -> NumberingError {
  links = claims.filter_map(entry => (entry.position, try entry.item.wording.parent()))
  :cycle(circle) = graph.dependency_order(claims.map(entry => entry.position), links) else {
    panic("a claim that descends from no independent one leads to a circle")
  }

  :circular(circle[0], circle[1])
}
