// Why an edit can be refused, and the checks that find out.
part of outline

// Why the outline can't be changed as asked. Claims have the positions that they had before it.
pub type Refusal =
  | no_such_claim(Size)
  | own_branch(citer: Size, cited: Size)
  | cites_itself(Size)
  | cites_later(citer: Size, cited: Size)
  | new_claim_cites_later(cited: Size)
  | already_cited(Size)
  | several_alternatives
  | needs_rewording
  | unwritable(Size)
  | unremovable_reference
  | first_sibling
  | last_sibling
  | independent
  | still_cited(citer: Size, cited: Size)

pub Refusal is Shown {
  fn text(self) -> Text {
    match self {
      :no_such_claim(at) => "there's no claim {at + 1}"
      :own_branch(citer, cited) => "a claim can't depend on itself or on one of its dependents, "
        + "so claim {citer + 1} can't cite claim {cited + 1}"
      :cites_itself(at) => "claim {at + 1} would cite itself"
      :cites_later(citer, cited) =>
        "claim {citer + 1} would come before claim {cited + 1}, which it cites"
      :new_claim_cites_later(cited) =>
        "the new claim would come before claim {cited + 1}, which it cites"
      :already_cited(at) => "it already cites claim {at + 1}, so edit its wording instead"
      :several_alternatives => "it has several alternatives, so edit its wording instead"
      :needs_rewording => "it would then cite the wrong claim, so edit its wording instead"
      :unwritable(at) => "{Unwritable { position: at }}"
      :unremovable_reference => "its reference can't be taken out, so edit its wording instead"
      :first_sibling => "it's the first claim at its level"
      :last_sibling => "it's the last claim at its level"
      :independent => "an independent claim has no parent"
      :still_cited(citer, cited) => "claim {citer + 1} still cites claim {cited + 1}"
    }
  }
}

// A claim's reference would have to be written afresh, and can't be. That stops a file opening too.
pub data Unwritable { position: Size }

pub Unwritable is Shown {
  fn text(self) -> Text {
    "claim {@position + 1} would be misread once its reference was rewritten, "
      + "so edit its wording first"
  }
}

fn Outline.check_citations(self, words: Wording) {
  claim succeeds == cites_below(words, @claims.size)

  if words.first_cited_from(@claims.size) is some(cited) { fail Refusal.no_such_claim(cited) }
}

// Whether the words cite only claims that exist, and name a parent outside the branch at `at`.
spec fn has_place(tree: Outline, at: Int, words: Wording) -> Bool {
  0 <= at < tree.claims.size
    and cites_below(words, tree.claims.size)
    and not is_in_branch(tree.parents, at, level_of(tree.parent_for(words)))
}

fn Outline.check_place(self, at: Size, words: Wording) {
  require at < @claims.size

  claim succeeds == has_place(self, at, words)

  @check_citations(words)
  if @parent_for(words) is some(parent) and at <= parent < @branch_end(at) {
    fail Refusal.own_branch(at, words.alternatives()[0])
  }
}

// Only rewording can give a claim with several alternatives another parent.
pub fn Outline.check_movable(self, at: Size) {
  if @claims[at].wording.has_several_alternatives() { fail Refusal.several_alternatives }
}

// Returns the words that a claim would have under another parent.
fn Outline.words_under(self, at: Size, parent: Size?) -> Wording {
  words = @claims[at].wording
  if with_parent(words, parent) is some(moved) { return moved }
  if parent is some(target) and words.also_cites(target) { fail Refusal.already_cited(target) }
  if parent is none and words.citations.size == 1 { fail Refusal.unremovable_reference }
  fail Refusal.needs_rewording
}

// Whether a claim outside `start..end` cites one inside, other than by its first reference.
spec fn is_cited_from_outside(claims: [Claim], start: Int, end: Int) -> Bool {
  any i in 0..claims.size {
    not start <= i < end and any c in 1..claims[i].wording.citations.size {
      claims[i].wording.citations[c].targets.any(target => start <= target < end)
    }
  }
}

fn Outline.check_not_cited(self, start: Size, end: Size) {
  claim fails == is_cited_from_outside(@claims, start, end)

  for citer, item in @claims {
    if start <= citer < end { continue }
    for c in 1..item.wording.citations.size {
      for target in item.wording.citations[c].targets {
        if start <= target < end { fail Refusal.still_cited(citer, target) }
      }
    }
  }
}

// Whether a claim would come after each one that it cites, of those that stay.
spec fn follows_cited(citer: Size, words: Wording, renumbering: Renumbering) -> Bool {
  every citation in words.citations {
    every target in citation.targets {
      not renumbering.keeps(target)
        or renumbering.new_position(target) < renumbering.new_position(citer)
    }
  }
}

fn check_order(citer: Size, words: Wording, renumbering: Renumbering) {
  require renumbering.keeps(citer)

  claim succeeds == follows_cited(citer, words, renumbering)

  for citation in words.citations {
    for target in citation.targets {
      if target == citer { fail Refusal.cites_itself(citer) }
      if not renumbering.keeps(target) { continue }
      if renumbering.new_position(target) > renumbering.new_position(citer) {
        fail Refusal.cites_later(citer, target)
      }
    }
  }
}

// Each claim on the circle would depend on the next, and the last on the first.
fn refusal_of_circle(edited: Size, circle: [Size]) -> Refusal {
  index = circle.find(edited) else panic("there was no circle before the edit")
  if circle.size == 1 {
    :cites_itself(edited)
  } else {
    :own_branch(edited, circle[(index + 1) % circle.size])
  }
}
