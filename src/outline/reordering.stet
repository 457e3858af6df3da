// Carries out an edit: it puts the claims in their new order, and rewrites their references.
part of outline

// Gives the claim at `at` new words, which may name a new parent, and moves its branch to just
// before `gap`.
fn Outline.move_branch(edit self, at: Size, words: Wording, gap: Size) -> Renumbering {
  proved require can_go(self, at, words, gap)

  spec before = old self
  spec is_alone =
    has_no_forks(before.claims) or words.alternatives() == before.claims[at].wording.alternatives()
  spec is_in_order = stays_in_order(before.claims, words, before.shift(at, gap))
  claim if succeeds { is_moved(before.claims, @claims, at, words, result) }
  claim if is_alone and succeeds { is_in_order and is_branch_sent(before, at, gap, result) }
  claim if is_alone and is_in_order and has_no_phrases(before.claims) and has_only_numbers(words) {
    succeeds
  }

  claim if fails { @claims == old @claims }

  moved = @shift(at, gap)
  var renumbering = moved.renumbering(@claims.size)
  if words.alternatives() != @claims[at].wording.alternatives() {
    renumbering = @settled(at, words, renumbering)
  }

  @carry_out(moved, Claim { ..copy @claims[at], wording: words }, renumbering)
  renumbering
}

// Follows up the move or the deletion of the branch at `at`, by moving each other claim that it
// gives a new parent. Only a fork can get one.
fn Outline.settled(self, at: Size, words: Wording, take shifted: Renumbering) -> Renumbering {
  claim if has_no_forks(@claims) { succeeds and identical(result, old shifted) }
  claim if succeeds {
    result.size() == (old shifted).size()
      and every position: Size { result.keeps(position) == (old shifted).keeps(position) }
  }

  if not @claims.any(item => item.wording.has_several_alternatives()) { return shifted }

  origins = shifted.old_positions
  nodes =
    origins.map(from => Node.of(if from == at { words } else { @claims[from].wording }, shifted))
  parents = placement.parents(nodes) catch circle {
    fail refusal_of_circle(at, circle.members.map(index => origins[index]))
  }

  is_displaced = List.filled_by(nodes.size, index => {
    origins[index] != at
      and parents[index].map(parent => origins[parent]) != @parents[origins[index]]
  })

  order = sibling_order.after_edit(nodes, parents, is_displaced) catch e {
    if e.citer == e.cited { fail Refusal.cites_itself(origins[e.citer]) }
    fail Refusal.cites_later(origins[e.citer], origins[e.cited])
  }

  shifted.reordered(order)
}

// Ends each edit that adds, moves or deletes a branch, which has `edited` at its top. In a list
// with no forks, `renumbering` is just that of `moved`.
fn Outline.carry_out(edit self, moved: Shift, edited: Claim, renumbering: Renumbering) {
  proved require moved.start <= @claims.size and cites_below(edited.wording, @claims.size)
  proved require not has_no_forks(@claims)
    or (is_branch_shift(self, new_level(self, moved.start, edited.wording, renumbering), moved)
      and is_renumbering_of(moved, max(@claims.size, moved.end), renumbering))

  ordered = rearranged(@claims, moved.start, edited, renumbering)
  prove if has_no_forks(@claims) { is_in_outline_order(ordered) } by {
    spec parent = new_level(self, moved.start, edited.wording, renumbering)
    a_shift_leaves_an_outline(self, edited.wording, parent, moved, renumbering, ordered)
  }

  @replace_claims(ordered)
}

// The parent that these words give the claim at `at`, or -1 if it has none or is deleted.
spec fn new_level(tree: Outline, at: Size, words: Wording, renumbering: Renumbering) -> Int {
  is_placed = renumbering.keeps(at) and cites_below(words, tree.claims.size)
  if is_placed { level_of(tree.parent_for(words)) } else { -1 }
}

// In a list with no forks, the caller has to prove that each branch is still together, so only in
// other lists can the check fail.
fn Outline.replace_claims(edit self, take ordered: List<Claim>) {
  proved require not has_no_forks(@claims) or is_in_outline_order(ordered)

  claim @claims == old ordered

  self = Outline.of(ordered) else panic("each branch is together")
}

// Returns the claims in their new order, unless any would then cite itself or a later one. `edited`
// stands in for the claim at `at`, or is a new one if that's past the end. Every edit to the order
// of the claims goes through here.
fn rearranged(claims: [Claim], at: Size, edited: Claim, renumbering: Renumbering) -> List<Claim> {
  spec count = max(claims.size, at + 1)
  spec is_in_order = every i in 0..count {
    not renumbering.keeps(i)
      or follows_cited(i, item_at(claims, at, edited, i).wording, renumbering)
  }

  proved require at <= claims.size

  claim if succeeds { is_in_order and result.size == renumbering.size() }
  claim if succeeds {
    every i in 0..count {
      item = item_at(claims, at, edited, i)
      not renumbering.keeps(i)
        or is_kept(item, item.wording, result[renumbering.new_position(i)], renumbering)
    }
  }

  claim if is_in_order and every i in 0..count {
    not renumbering.keeps(i)
      or needs_no_new_words(item_at(claims, at, edited, i).wording, renumbering)
  } {
    succeeds
  }

  for citer in 0..max(claims.size, at + 1) {
    item = if citer == at { edited } else { claims[citer] }
    if renumbering.keeps(citer) { check_order(citer, item.wording, renumbering) }
  }

  var ordered = List<read Claim>()
  for from in renumbering.old_positions {
    ordered.push(if from == at { edited } else { claims[from] })
  }

  renumbered(ordered, renumbering) catch e { fail Refusal.unwritable(e.position) }
}

// Rewrites the references of claims that are in their new order, for an edit or for a file.
pub fn renumbered(ordered: [read Claim], renumbering: Renumbering) -> List<Claim> {
  require ordered.size == renumbering.size()

  claim if succeeds {
    result.size == ordered.size and every i in 0..ordered.size {
      is_kept(ordered[i], ordered[i].wording, result[i], renumbering)
    }
  }

  claim if every i in 0..ordered.size { needs_no_new_words(ordered[i].wording, renumbering) } {
    succeeds
  }

  numbers = positions(ordered.size)
  var claims = List<Claim>()
  for own, item in ordered {
    claims.push(
      item.renumbered(renumbering, Scope { own, positions: numbers })
        else fail Unwritable { position: renumbering.old_positions[own] }
    )
  }

  claims
}

fn Claim.renumbered(self, renumbering: Renumbering, scope: Scope) -> Claim? {
  claim if result is some(changed) { is_kept(self, @wording, changed, renumbering) }
  claim if needs_no_new_words(@wording, renumbering) { result is not none }

  Claim { ..self, wording: try @wording.renumbered(renumbering, scope) }
}
