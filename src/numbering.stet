// Turns claims as someone numbered them, with gaps or in any order, into an outline.
import ./outline { Claim, Outline, is_kept }
import ./placement { Circle, Node }
import ./renumbering { Renumbering }
import ./sibling_order

// `position` is one less than the number that the claim was given, as its references are.
pub data Numbered { position: Size, item: Claim }

// Claims have the positions that they were given.
pub type NumberingError =
  | repeated(Size)
  | missing(citer: Size, cited: Size)
  | cites_itself(Size)
  | circular(child: Size, parent: Size)
  | cannot_follow(citer: Size, cited: Size)

pub NumberingError is Shown {
  fn text(self) -> Text {
    match self {
      :repeated(at) => "two claims are numbered {at + 1}"
      :missing(citer, cited) => "claim {citer + 1} cites claim {cited + 1}, which isn't there"
      :cites_itself(at) => "claim {at + 1} cites itself"
      :circular(child, parent) =>
        "claim {child + 1} can't follow claim {parent + 1}, as their parents go around in a circle"
      :cannot_follow(citer, cited) =>
        "claim {citer + 1} can't follow claim {cited + 1}, which it cites, in any outline order"
    }
  }
}

pub data Renumbered { tree: Outline, renumbering: Renumbering }

// Numbers the claims from 1, with each branch together and each claim after all that it cites.
// Siblings stay in the order that they came, except where one has to wait for another.
pub fn renumber(claims: [Numbered]) -> Renumbered {
  // No claim is lost or added, and none says anything else.
  claim if succeeds { result.tree.claims.size == claims.size }
  claim if succeeds {
    every entry in claims {
      any at in 0..claims.size {
        result.renumbering.new_position(entry.position) == at
          and is_kept(entry.item, entry.item.wording, result.tree.claims[at], result.renumbering)
      }
    }
  }

  // So an old position stands for just one claim.
  claim if succeeds { has_no_repeats(claims) }

  check_numbers(claims)
  indexes = Renumbering.of(claims.map(entry => entry.position))
  order = choose_order(claims, indexes)
  renumbering = indexes.reordered(order)
  var ordered = List<read Claim>()
  for index in order { ordered.push(claims[index].item) }

  tree = Outline.of(outline.renumbered(ordered, renumbering))
    else panic("each branch is together, after all that it cites")
  Renumbered { tree, renumbering }
}

// Returns the claims' indexes, in the order that they should have.
fn choose_order(claims: [Numbered], indexes: Renumbering) -> List<Size> {
  nodes = claims.map(entry => Node.of(entry.item.wording, indexes))
  parents = placement.parents(nodes) catch circle { fail blame(claims, circle) }
  sibling_order.for_file(nodes, parents) catch e {
    fail NumberingError.cannot_follow(claims[e.citer].position, claims[e.cited].position)
  }
}

// Names two claims on a circle. It's only one of parents if none on it has other alternatives.
fn blame(claims: [Numbered], circle: Circle) -> NumberingError {
  members = circle.members.map(index => claims[index])
  at = members.find_where(entry => entry.item.wording.has_several_alternatives())
    else return :circular(members[0].position, members[1].position)

  :cannot_follow(members[at].position, members[(at + 1) % members.size].position)
}

spec fn has_no_repeats(claims: [Numbered]) -> Bool {
  every a in 0..claims.size {
    every b in 0..a { claims[a].position != claims[b].position }
  }
}

fn check_numbers(claims: [Numbered]) {
  claim if succeeds { has_no_repeats(claims) }

  var positions = Set<Size>()
  for done, entry in claims {
    invariant has_no_repeats(claims[..done])
    invariant every i in 0..done { positions.has(claims[i].position) }

    if positions.has(entry.position) { fail NumberingError.repeated(entry.position) }
    positions.add(entry.position)
  }

  for entry in claims {
    cited = entry.item.wording.cited()
    if cited.first_where(target => not positions.has(target)) is some(target) {
      fail NumberingError.missing(entry.position, target)
    }

    if cited.has(entry.position) { fail NumberingError.cites_itself(entry.position) }
  }
}
