// Turns claims as someone numbered them, with gaps or in any order, into an outline.
import ./outline { Claim, Outline }
import ./wording { Citation, Wording }

// `position` is one less than the number that the claim was given, as its references are.
pub data Numbered { position: Size, item: Claim }

pub type NumberingError = repeated(Size) | missing(citer: Size, cited: Size) | circular(Size)

pub NumberingError is Shown {
  fn text(self) -> Text {
    match self {
      :repeated(at) => "two claims are numbered {at + 1}"
      :missing(citer, cited) => "claim {citer + 1} cites claim {cited + 1}, which isn't there"
      :circular(at) => "the parents of claim {at + 1} go around in a circle"
    }
  }
}

// Numbers the claims from 1, with each branch together and siblings in the order that they came.
pub fn renumber(claims: [Numbered]) -> Outline {
  check_numbers(claims)
  ordered = outline_order(claims)
  var new_positions = Map<Size, Size>()
  for at, entry in ordered { new_positions[entry.position] = at }
  if claims.first_where(entry => not new_positions.has(entry.position)) is some(unreached) {
    fail NumberingError.circular(unreached.position)
  }

  renumbered = ordered.map(entry => {
    words = entry.item.wording
    citations = words.citations.map(citation => {
      Citation { ..citation, target: new_positions[citation.target] }
    })

    Claim { ..entry.item, wording: Wording { opening: words.opening, citations } }
  })

  Outline.of(renumbered) else panic("outline_order puts each branch together, after its parent")
}

fn check_numbers(claims: [Numbered]) {
  var positions = Set<Size>()
  for entry in claims {
    if positions.has(entry.position) { fail NumberingError.repeated(entry.position) }
    positions.add(entry.position)
  }

  for entry in claims {
    for citation in entry.item.wording.citations {
      if not positions.has(citation.target) {
        fail NumberingError.missing(entry.position, citation.target)
      }
    }
  }
}

// Leaves out any claim that doesn't descend from an independent one.
fn outline_order(claims: [Numbered]) -> List<Numbered> {
  var waiting = List<Size>(), children = Map<Size, List<Size>>(), ordered = List<Numbered>()

  // Siblings are listed last first, since they're taken from the end.
  for index, entry in reverse claims {
    match entry.item.wording.parent() {
      some(parent) => children.get_or_insert(parent, []).push(index)
      none => waiting.push(index)
    }
  }

  while waiting.pop() is some(index) {
    ordered.push(claims[index])
    if children.get(claims[index].position) is some(below) { waiting.extend(below) }
  }

  ordered
}
