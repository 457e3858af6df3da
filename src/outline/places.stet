// Where a branch goes. A gap is the position of the claim that it's put just before.
part of outline

// Whether a child of `parent` could go just before `gap` without splitting another branch.
spec fn is_gap_under(parents: [Size?], parent: Int, gap: Int) -> Bool {
  parent < gap <= parents.size
    and every k in parent + 1..gap { parent_at(parents, k) >= parent }
    and parent_at(parents, gap) <= parent
}

// Whether the claim at `at` could have these words, and go just before `gap`, in a proper tree.
spec fn can_go(tree: Outline, at: Int, words: Wording, gap: Int) -> Bool {
  if not (0 <= at < tree.claims.size and cites_below(words, tree.claims.size)) { return false }

  parent = level_of(tree.parent_for(words))
  is_gap_under(tree.parents, parent, gap) and not is_in_branch(tree.parents, at, parent)
}

// Returns the place of a new last child, or of a new last claim at the top level.
fn Outline.end_of_children(self, parent: Size?) -> Size {
  spec above = if parent is some(at) { Int(at) } else { -1 }
  claim is_gap_under(@parents, above, result)
  claim every k in result..@claims.size { parent_at(@parents, k) != above }

  if parent is some(at) { @branch_end(at) } else { @claims.size }
}

// Where a claim's branch goes to be the last child of the parent that these words name. It stays
// where it is if that's already its parent.
fn Outline.gap_for(self, at: Size, words: Wording) -> Size {
  proved require cites_below(words, @claims.size)

  spec stays = @parent_for(words) == @parent(at)
  claim result == if stays { at } else { @end_of_children(@parent_for(words)) }

  if @parent_for(words) == @parent(at) { at } else { @end_of_children(@parent_for(words)) }
}

// Whether the words cite a claim in `start..end`.
spec fn cites_within(words: Wording, start: Int, end: Int) -> Bool {
  any citation in words.citations {
    any target in citation.targets { start <= target < end }
  }
}

// Where a claim's branch goes once it's reworded. If it rises to a higher level, that's just after
// the branch that it leaves, or the last of the later ones there that it cites.
fn Outline.gap_once_reworded(self, at: Size, words: Wording) -> Size {
  require at < @claims.size
  proved require cites_below(words, @claims.size)

  spec above = level_of(@parent_for(words))
  spec last_gap = @end_of_children(@parent_for(words))
  spec rises = above < parent_at(@parents, at) and is_in_branch(@parents, above, at)
  claim if not rises { result == @gap_for(at, words) }

  // It's past all that it cites at its new level, and passes no sibling that it needn't.
  claim if rises {
    at < result
      and is_gap_under(@parents, above, result)
      and not cites_within(words, result, last_gap)
      and every k in at + 1..result {
        parent_at(@parents, k) != above or cites_within(words, k, last_gap)
      }
  }

  parent = @parent_for(words)
  if parent == @parent(at) or not @is_below(at, parent) { return @gap_for(at, words) }

  end = @end_of_children(parent)
  var gap = (words.cited().filter(cited => at < cited < end).max() else at) + 1
  while gap < end and @parent(gap) != parent { gap += 1 }

  gap
}

// Every claim is below the top level.
fn Outline.is_below(self, at: Size, ancestor: Size?) -> Bool {
  if ancestor is some(top) { top < at < @branch_end(top) } else { true }
}

fn Outline.shift(self, at: Size, gap: Size) -> Shift {
  Shift { start: at, end: @branch_end(at), gap }
}
