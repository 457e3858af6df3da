// The tree of claims. It's kept as a list in the order of their numbers, in which each claim is
// followed by all of its descendants. Together they're its branch.
import ./renumbering { Renumbering }
import ./wording { Citation, Wording }

pub data Claim { wording: Wording, introduces: List<Text> = [], mentions: List<Text> = [] }

pub type Outline { pub readonly claims: List<Claim> = [] }
  // Every claim is numbered after its parent.
  claim every i in 0..@claims.size { parent_at(@claims, i) < i }
  // Every reference names a claim that exists.
  claim every i in 0..@claims.size { cites_below(@claims[i].wording, @claims.size) }
  // Only a claim's descendants come between it and one of its children.
  claim every i in 0..@claims.size {
    every k in 0..i {
      parent_at(@claims, i) >= k or parent_at(@claims, k) >= parent_at(@claims, i)
    }
  }

// The position of the parent, or -1 for an independent claim.
pub spec fn parent_in(words: Wording) -> Int {
  if words.citations.size == 0 { -1 } else { words.citations[0].target }
}

pub spec fn parent_at(claims: [Claim], at: Int) -> Int {
  if 0 <= at < claims.size { parent_in(claims[at].wording) } else { -1 }
}

spec fn cites_below(words: Wording, count: Int) -> Bool {
  every c in 0..words.citations.size { words.citations[c].target < count }
}

// Whether two wordings are the same, but for each reference following its claim to a new position.
spec fn is_rewritten(before: Wording, after: Wording, renumbering: Renumbering) -> Bool {
  after.opening == before.opening
    and after.citations.size == before.citations.size
    and every c in 0..before.citations.size {
      after.citations[c].after == before.citations[c].after
        and after.citations[c].target == renumbering.new_position(before.citations[c].target)
    }
}

// Whether `after` has the same claims as `before`, renumbered, with new words for the one that
// moved.
spec fn is_moved(
  before: [Claim],
  after: [Claim],
  words: Wording,
  renumbering: Renumbering,
) -> Bool {
  after.size == before.size and every i in 0..before.size {
    to = renumbering.new_position(i)
    source = if i == renumbering.start { words } else { before[i].wording }
    to < after.size
      and is_rewritten(source, after[to].wording, renumbering)
      and after[to].introduces == before[i].introduces
      and after[to].mentions == before[i].mentions
  }
}

// Why the outline can't be changed as asked.
pub type Refusal = no_such_claim(Size)

pub Refusal is Shown {
  fn text(self) -> Text {
    match self {
      :no_such_claim(at) => "there's no claim {at + 1}"
    }
  }
}

pub fn Outline.new() -> Outline { Outline {} }

pub fn Outline.size(self) -> Size { @claims.size }

pub fn Outline.parent(self, at: Size) -> Size? { @claims[at].wording.parent() }

// Returns the position just past the last descendant of the claim at `at`.
pub fn Outline.branch_end(self, at: Size) -> Size {
  require at < @claims.size

  claim at < result <= @claims.size
  claim every k in at + 1..result { parent_at(@claims, k) >= at }
  claim every k in result..@claims.size { not at <= parent_at(@claims, k) < result }
  claim parent_at(@claims, result) < at

  var end = at + 1
  while end < @claims.size and @parent(end) is some(parent) and parent >= at {
    invariant every k in at + 1..end { parent_at(@claims, k) >= at }

    end += 1
  }

  end
}

// Adds a claim as the last child of the one that it cites first, and returns its position.
pub fn Outline.add(edit self, words: Wording) -> Size {
  claim if fails { @claims == old @claims }

  @check_citations(words)
  gap = @end_of_children(words.parent())
  last = @claims.size
  @claims.push(Claim { wording: Wording { opening: "" } })
  @relocate(last, words, gap).new_position(last)
}

fn Outline.check_citations(self, words: Wording) {
  claim succeeds == cites_below(words, @claims.size)

  if words.citations.first_where(citation => citation.target >= @claims.size) is some(citation) {
    fail Refusal.no_such_claim(citation.target)
  }
}

fn Outline.end_of_children(self, parent: Size?) -> Size {
  if parent is some(at) { @branch_end(at) } else { @claims.size }
}

// Whether a child of `parent` could go just before `gap` without splitting another branch.
spec fn is_gap_under(claims: [Claim], parent: Int, gap: Int) -> Bool {
  parent < gap <= claims.size
    and every k in parent + 1..gap { parent_at(claims, k) >= parent }
    and parent_at(claims, gap) <= parent
}

// Gives the claim at `at` new words, which may name a new parent, and moves its branch to just
// before `gap`. Every change to the order of the claims goes through here.
fn Outline.relocate(edit self, at: Size, words: Wording, gap: Size) -> Renumbering {
  proved require at < @claims.size and cites_below(words, @claims.size)
  proved require is_gap_under(@claims, parent_in(words), gap)
  proved require parent_in(words) < at
    or any k in at + 1..=parent_in(words) { parent_at(@claims, k) < at }

  claim result.start == at and result.gap == gap and is_moved(old @claims, @claims, words, result)

  renumbering = Renumbering { start: at, end: @branch_end(at), gap }
  @claims = List.filled_by(@claims.size, to => {
    from = renumbering.old_position(to)
    source = if from == at { words } else { @claims[from].wording }
    Claim { ..@claims[from], wording: rewritten(source, renumbering) }
  })

  renumbering
}

fn rewritten(words: Wording, renumbering: Renumbering) -> Wording {
  claim is_rewritten(words, result, renumbering)

  citations = words.citations.map(citation => {
    Citation { ..citation, target: renumbering.new_position(citation.target) }
  })

  Wording { opening: words.opening, citations }
}
