// The edits that can change the claims' order. Each picks new words and a place, and leaves the
// rest to reordering.stet.
part of outline

// Adds a claim as the last child of its parent, and returns its position.
pub fn Outline.add(edit self, words: Wording) -> Size {
  spec is_in_order = cites_below(words, old @claims.size)
    and cites_below(words, (old self).end_of_children((old self).parent_for(words)))
  claim if succeeds { is_in_order }
  claim if is_in_order and has_no_phrases(old @claims) and has_only_numbers(words) { succeeds }
  claim if succeeds {
    count = old @claims.size
    renumbering = Shift { start: count, end: count + 1, gap: result }.renumbering(count + 1)
    result == (old self).end_of_children((old self).parent_for(words))
      and is_moved(old @claims + [Claim { wording: words }], @claims, count, words, renumbering)
  }

  claim if fails { @claims == old @claims }

  @check_citations(words)
  gap = @end_of_children(@parent_for(words))
  if words.first_cited_from(gap) is some(cited) { fail Refusal.new_claim_cites_later(cited) }

  last = @claims.size
  added = Shift { start: last, end: last + 1, gap }
  @carry_out(added, Claim { wording: words }, added.renumbering(last + 1))
  gap
}

// Replaces a claim's words. If they give it another parent, its branch moves there. Nothing moves
// if the list is in order as it stands, even where other claims get a new parent too.
pub fn Outline.reword(edit self, at: Size, words: Wording) -> Renumbering {
  require at < @claims.size

  // A file opens as an outline. If there's one with just these new words, that's the outcome.
  spec before = old self
  claim every opened: Outline {
    if is_reworded(before.claims, opened.claims, at, words) {
      succeeds and @claims == opened.claims and result.old_positions == positions(@claims.size)
    }
  }

  claim if is_simple(before.claims) and has_only_numbers(words) {
    succeeds
      == (has_place(before, at, words)
        and stays_in_order(
          before.claims,
          words,
          before.shift(at, before.gap_once_reworded(at, words)),
        ))
  }

  claim if succeeds {
    has_place(before, at, words)
      and is_sent_if_alone(before, at, before.gap_once_reworded(at, words), result)
      and is_moved(before.claims, @claims, at, words, result)
  }

  claim if fails { @claims == old @claims }

  @check_place(at, words)
  gap = @gap_once_reworded(at, words)
  var reworded = copy @claims
  reworded[at].wording = words
  if Outline.of(reworded) is some(tree) {
    renumbering = Renumbering.of(positions(@claims.size))
    proof an_outline_in_order_has_no_move(self, tree, at, words, renumbering)
    self = tree
    return renumbering
  }

  @move_branch(at, words, gap)
}

// Makes a claim the last child of `parent`, or makes it the last independent claim. It leaves a
// claim where it is if that's already its parent.
pub fn Outline.move_under(edit self, at: Size, parent: Size?) -> Renumbering {
  require at < @claims.size

  spec before = old self
  claim if is_simple(before.claims) {
    succeeds
      == (with_parent(before.claims[at].wording, parent) is some(moved)
        and level_of(parent) < before.claims.size
        and not at <= level_of(parent) < before.branch_end(at)
        and stays_in_order(before.claims, moved, before.shift(at, before.gap_for(at, moved))))
  }

  claim if succeeds {
    with_parent(before.claims[at].wording, parent) is some(moved)
      and is_sent_if_alone(before, at, before.gap_for(at, moved), result)
      and is_moved(before.claims, @claims, at, moved, result)
  }

  claim if fails { @claims == old @claims }

  @check_movable(at)
  words = @words_under(at, parent)
  @check_place(at, words)
  @move_branch(at, words, @gap_for(at, words))
}

// Makes a claim the last child of the sibling before it.
pub fn Outline.indent(edit self, at: Size) -> Renumbering {
  require at < @claims.size

  // The branch is already just after the sibling's, so in a simple list no number changes, and
  // nothing that another claim cites can stand in the way.
  spec before = old self
  claim if is_simple(before.claims) {
    succeeds
      == (before.previous_sibling(at) is some(above)
        and with_parent(before.claims[at].wording, above) is not none)
  }

  claim if succeeds {
    with_parent(before.claims[at].wording, before.previous_sibling(at)) is some(moved)
      and is_sent_if_alone(before, at, at, result)
      and is_moved(before.claims, @claims, at, moved, result)
  }

  claim if fails { @claims == old @claims }

  @check_movable(at)
  sibling = @previous_sibling(at) else fail Refusal.first_sibling
  @move_under(at, sibling)
}

// Makes a claim the next sibling of its parent.
pub fn Outline.outdent(edit self, at: Size) -> Renumbering {
  require at < @claims.size

  spec before = old self
  claim if is_simple(before.claims) {
    succeeds
      == (before.parent(at) is some(above)
        and with_parent(before.claims[at].wording, before.parent(above)) is some(moved)
        and stays_in_order(before.claims, moved, before.shift(at, before.branch_end(above))))
  }

  claim if succeeds {
    before.parent(at) is some(above)
      and with_parent(before.claims[at].wording, before.parent(above)) is some(moved)
      and is_sent_if_alone(before, at, before.branch_end(above), result)
      and is_moved(before.claims, @claims, at, moved, result)
  }

  claim if fails { @claims == old @claims }

  @check_movable(at)
  parent = @parent(at) else fail Refusal.independent
  @move_branch(at, @words_under(at, @parent(parent)), @branch_end(parent))
}

// Swaps a claim's branch with that of the sibling before it.
pub fn Outline.move_up(edit self, at: Size) -> Renumbering {
  require at < @claims.size

  spec before = old self
  spec words = before.claims[at].wording
  claim if has_no_phrases(before.claims) {
    succeeds
      == (before.previous_sibling(at) is some(above)
        and stays_in_order(before.claims, words, before.shift(at, above)))
  }

  claim if succeeds {
    before.previous_sibling(at) is some(above)
      and is_branch_sent(before, at, above, result)
      and is_moved(before.claims, @claims, at, words, result)
  }

  claim if succeeds { result.new_position(at) < at }
  claim if fails { @claims == old @claims }

  sibling = @previous_sibling(at) else fail Refusal.first_sibling
  @move_branch(at, @claims[at].wording, sibling)
}

// Swaps a claim's branch with that of the sibling after it.
pub fn Outline.move_down(edit self, at: Size) -> Renumbering {
  require at < @claims.size

  spec before = old self
  spec words = before.claims[at].wording
  claim if has_no_phrases(before.claims) {
    succeeds
      == (before.next_sibling(at) is some(below)
        and stays_in_order(before.claims, words, before.shift(at, before.branch_end(below))))
  }

  claim if succeeds {
    before.next_sibling(at) is some(below)
      and is_branch_sent(before, at, before.branch_end(below), result)
      and is_moved(before.claims, @claims, at, words, result)
  }

  claim if succeeds { result.new_position(at) > at }
  claim if fails { @claims == old @claims }

  sibling = @next_sibling(at) else fail Refusal.last_sibling
  @move_branch(at, @claims[at].wording, @branch_end(sibling))
}

// Removes a claim and its descendants, and takes them out of the alternatives that others depend
// on. None of those is left with no alternative, since it would have been a descendant.
pub fn Outline.remove(edit self, at: Size) -> Renumbering {
  require at < @claims.size

  spec before = old @claims
  spec end = old @branch_end(at)
  claim if is_cited_from_outside(before, at, end) { fails }
  claim if is_simple(before) and not is_cited_from_outside(before, at, end) { succeeds }
  claim if succeeds and has_no_forks(before) {
    every i in 0..before.size {
      at <= i < end or result.new_position(i) == if i < at { i } else { i - (end - at) }
    }
  }

  claim if succeeds {
    @claims.size == before.size - (end - at) and every i in 0..before.size {
      result.keeps(i) == not at <= i < end
        and (at <= i < end
          or is_kept(before[i], before[i].wording, @claims[result.new_position(i)], result))
    }
  }

  claim if fails { @claims == before }

  removed = @shift(at, @claims.size)
  @check_not_cited(at, removed.end)
  shifted = removed.renumbering(@claims.size - (removed.end - at))
  renumbering = @settled(at, @claims[at].wording, shifted)
  @carry_out(removed, @claims[at], renumbering)
  renumbering
}
