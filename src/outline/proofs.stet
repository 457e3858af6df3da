// The lemmas behind two rules: that a rewording moves nothing in a list that's in order with it,
// and that an edit keeps each branch together. The last one says when nothing can stop a move.
part of outline

// Two lists of parents that agree as far as some alternatives give them the same nearest claim.
proof fn only_one_is_nearest(a: [Size?], b: [Size?], alternatives: [Size], in_a: Int, in_b: Int) {
  require is_nearest(a, alternatives, in_a) and is_nearest(b, alternatives, in_b)
  require every alternative in alternatives {
    every k in 0..=alternative { parent_at(a, k) == parent_at(b, k) }
  }

  claim in_a == in_b

  prove every top: Int {
    every alternative in alternatives {
      is_in_branch(a, top, alternative) == is_in_branch(b, top, alternative)
    }
  }
}

// A claim that names just one other has that one for its parent.
proof fn a_lone_alternative_is_the_parent(parents: [Size?], words: Wording, parent: Int) {
  require not words.has_several_alternatives() and is_nearest(parents, words.alternatives(), parent)

  claim parent == level_of(words.alternatives().first())
}

// If a list is in order with some new words, the rule for a rewording would have moved nothing.
proof fn an_outline_in_order_has_no_move(
  before: Outline,
  after: Outline,
  at: Size,
  words: Wording,
  renumbering: Renumbering,
) {
  require at < before.claims.size and is_reworded(before.claims, after.claims, at, words)
  require has_place(before, at, words)
  require renumbering.size() == before.claims.size
  require every i in 0..before.claims.size { renumbering.old_positions[i] == i }

  spec gap = before.gap_once_reworded(at, words)
  claim is_moved(before.claims, after.claims, at, words, renumbering)
  claim if has_no_forks(before.claims) { gap == at or gap == before.branch_end(at) }

  prove every i in 0..before.claims.size {
    renumbering.keeps(i) and renumbering.new_position(i) == i
  }

  if has_no_forks(before.claims) {
    prove every i in 0..before.claims.size {
      i == at or parent_at(after.parents, i) == parent_at(before.parents, i)
    }

    spec parent = level_of(before.parent_for(words))
    only_one_is_nearest(
      before.parents,
      after.parents,
      words.alternatives(),
      parent,
      parent_at(after.parents, at),
    )
  }
}

// Whether `moved` takes a whole branch, or a new claim from past the end, to a place under
// `parent`.
spec fn is_branch_shift(tree: Outline, parent: Int, moved: Shift) -> Bool {
  -1 <= parent
    and is_gap_under(tree.parents, parent, moved.gap)
    and not moved.start <= parent < moved.end
    and if moved.start < tree.claims.size {
      moved.end == tree.branch_end(moved.start)
    } else {
      moved.start == tree.claims.size and moved.end == moved.start + 1
    }
}

// The parent of the claim at `from`, once the one at `at` has `parent`.
spec fn parent_with(parents: [Size?], at: Int, parent: Int, from: Int) -> Int {
  if from == at { parent } else { parent_at(parents, from) }
}

// A move that gives no other claim a new parent leaves each branch together. `after` has the
// parents in their new order, and may leave out the last of them.
proof fn a_move_splits_no_branch(tree: Outline, parent: Int, moved: Shift, after: [Size?]) {
  require is_branch_shift(tree, parent, moved) and after.size <= max(tree.claims.size, moved.end)
  require every to in 0..after.size {
    above = parent_with(tree.parents, moved.start, parent, moved.old_position(to))
    parent_at(after, to) == if above < 0 { -1 } else { moved.new_position(above) }
  }

  claim has_whole_branches(after)
}

// The position that a claim had, or -1 for the top level.
spec fn origin_of(renumbering: Renumbering, at: Int) -> Int {
  if 0 <= at < renumbering.size() { renumbering.old_positions[at] } else { -1 }
}

// Whether each of the first `count` claims has the same claim for its parent as it had before.
spec fn keeps_parents(
  before: [Size?],
  after: [Size?],
  renumbering: Renumbering,
  count: Int,
) -> Bool {
  has_whole_branches(before)
    and has_whole_branches(after)
    and count <= after.size == renumbering.size()
    and every to in 0..count {
      origin_of(renumbering, to) < before.size
        and origin_of(renumbering, parent_at(after, to))
          == parent_at(before, origin_of(renumbering, to))
    }
}

// Claims that keep their parents keep their ancestors.
proof fn ancestors_are_kept(
  before: [Size?],
  after: [Size?],
  renumbering: Renumbering,
  count: Int,
  top: Int,
  at: Int,
) {
  require keeps_parents(before, after, renumbering, count)
    and -1 <= top < after.size
    and -1 <= at < count

  claim is_in_branch(after, top, at)
    == is_in_branch(before, origin_of(renumbering, top), origin_of(renumbering, at))
  decreases at + 1

  if at >= 0 {
    ancestors_are_kept(before, after, renumbering, count, top, parent_at(after, at))
  }
}

// So the nearest claim above some of them is the same one as before.
proof fn the_nearest_is_kept(
  before: [Size?],
  after: [Size?],
  renumbering: Renumbering,
  count: Int,
  named: [Size],
  renamed: [Size],
  parent: Int,
) {
  require keeps_parents(before, after, renumbering, count) and -1 <= parent < count
  require every to in renamed {
    to < count and any from in named { from == origin_of(renumbering, to) }
  }

  require every from in named {
    any to in renamed { from == origin_of(renumbering, to) }
  }

  require is_nearest(before, named, origin_of(renumbering, parent))

  claim is_nearest(after, renamed, parent)

  prove every top in -1..count {
    every at in -1..count {
      is_in_branch(after, top, at)
        == is_in_branch(before, origin_of(renumbering, top), origin_of(renumbering, at))
    }
  } by {
    ancestors_are_kept(before, after, renumbering, count, top, at)
  }

  if renamed.size > 0 {
    prove every top in parent + 1..=renamed[0] {
      any to in renamed { not is_in_branch(after, top, to) }
    } by {
      prove not is_in_branch(before, origin_of(renumbering, top), origin_of(renumbering, parent))
    }
  }
}

// The parents in their new order, once the claim at `at` has `parent`.
spec fn followed_parents(
  parents: [Size?],
  at: Int,
  parent: Int,
  renumbering: Renumbering,
) -> [Size?] {
  claim result.size == renumbering.size()

  origins = renumbering.old_positions
  origins.map(from => origins.find_where(other => other == parent_with(parents, at, parent, from)))
}

// Whether `renumbering` is that of `moved`, for a list of `count` claims. It may delete the branch.
spec fn is_renumbering_of(moved: Shift, count: Int, renumbering: Renumbering) -> Bool {
  (renumbering.size() == count
      or (moved.gap == count and renumbering.size() == count - (moved.end - moved.start)))
    and every from: Size {
      renumbering.keeps(from) == (moved.new_position(from) < renumbering.size())
        and (not renumbering.keeps(from)
          or renumbering.new_position(from) == moved.new_position(from))
    }
}

// Each parent that stays is found where the shift took it.
proof fn the_parents_follow(tree: Outline, parent: Int, moved: Shift, renumbering: Renumbering) {
  require is_branch_shift(tree, parent, moved)
  require is_renumbering_of(moved, max(tree.claims.size, moved.end), renumbering)

  spec after = followed_parents(tree.parents, moved.start, parent, renumbering)
  claim after.size == renumbering.size()
  claim every to in 0..after.size {
    above = parent_with(tree.parents, moved.start, parent, moved.old_position(to))
    renumbering.old_positions[to] == moved.old_position(to)
      and origin_of(renumbering, parent_at(after, to)) == above
      and parent_at(after, to) == if above < 0 { -1 } else { moved.new_position(above) }
  } by {
    spec from = renumbering.old_positions[to]
    spec up = parent_with(tree.parents, moved.start, parent, from)
    if up >= 0 { prove renumbering.keeps(up) }
  }
}

// Renumbered words cite only earlier claims, and have the same alternatives, of those that stay.
proof fn the_references_follow(
  citer: Size,
  before: Wording,
  after: Wording,
  renumbering: Renumbering,
) {
  require renumbering.keeps(citer) and follows_cited(citer, before, renumbering)
  require is_rewritten(before, after, renumbering)

  claim cites_below(after, renumbering.new_position(citer))
  claim (after.alternatives().size == 0) == (before.alternatives().size == 0)
  claim every to in after.alternatives() {
    to < renumbering.new_position(citer)
      and any from in before.alternatives() { from == origin_of(renumbering, to) }
  }

  claim every from in before.alternatives() {
    not renumbering.keeps(from)
      or any to in after.alternatives() { from == origin_of(renumbering, to) }
  }
}

// In a list with no forks, an edit that adds, moves or deletes one branch leaves an outline.
// The claim at the top of that branch gets `words`, which may make it a fork.
proof fn a_shift_leaves_an_outline(
  tree: Outline,
  words: Wording,
  parent: Int,
  moved: Shift,
  renumbering: Renumbering,
  ordered: [Claim],
) {
  spec at = moved.start
  spec count = max(tree.claims.size, moved.end)

  require has_no_forks(tree.claims) and is_branch_shift(tree, parent, moved)
  require is_renumbering_of(moved, count, renumbering) and ordered.size == renumbering.size()
  require not renumbering.keeps(at) or is_nearest(tree.parents, words.alternatives(), parent)
  require every from in 0..count {
    source = item_at(tree.claims, at, Claim { wording: words }, from).wording
    not renumbering.keeps(from)
      or (follows_cited(from, source, renumbering)
        and is_rewritten(source, ordered[renumbering.new_position(from)].wording, renumbering))
  }

  require cites_below(words, tree.claims.size)

  claim is_in_outline_order(ordered)

  spec after = followed_parents(tree.parents, at, parent, renumbering)
  the_parents_follow(tree, parent, moved, renumbering)
  a_move_splits_no_branch(tree, parent, moved, after)
  prove every to in 0..ordered.size {
    cites_below(ordered[to].wording, to)
      and is_nearest(after, ordered[to].wording.alternatives(), parent_at(after, to))
  } by {
    spec from = renumbering.old_positions[to]
    spec source = item_at(tree.claims, at, Claim { wording: words }, from).wording
    prove from < count and renumbering.keeps(from) and renumbering.new_position(from) == to
    prove from == moved.old_position(to)
    the_references_follow(from, source, ordered[to].wording, renumbering)
    if from == at {
      the_nearest_is_kept(
        tree.parents,
        after,
        renumbering,
        to,
        words.alternatives(),
        ordered[to].wording.alternatives(),
        parent_at(after, to),
      )
    } else {
      spec above = parent_at(tree.parents, from)
      a_lone_alternative_is_the_parent(tree.parents, source, above)
    }
  }
}

// Whether a wording names just one claim, or none.
spec fn cites_one_at_most(words: Wording) -> Bool {
  words.citations.size <= 1 and words.alternatives().size <= 1
}

// Only a second reference or alternative can stand in a move's way. Without one, any branch can go
// anywhere in the tree that's outside itself.
pub proof fn single_references_allow_every_move(
  tree: Outline,
  at: Size,
  words: Wording,
  gap: Size,
) {
  require can_go(tree, at, words, gap) and cites_one_at_most(words)
  require every item in tree.claims { cites_one_at_most(item.wording) }

  claim stays_in_order(tree.claims, words, tree.shift(at, gap))
}
