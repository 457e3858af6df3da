// The lemmas that the outline's claims rest on.
part of outline

// Two lists of parents that agree as far as some alternatives give them the same nearest claim.
proof fn only_one_is_nearest(a: [Size?], b: [Size?], alternatives: [Size], in_a: Int, in_b: Int) {
  require is_nearest(a, alternatives, in_a) and is_nearest(b, alternatives, in_b)
  require every alternative in alternatives {
    every k in 0..=alternative { parent_at(a, k) == parent_at(b, k) }
  }

  claim in_a == in_b

  prove every top: Int {
    every alternative in alternatives {
      is_in_branch(a, top, alternative) == is_in_branch(b, top, alternative)
    }
  }
}

// With no alternatives, a claim's parent is the one that it names.
proof fn a_lone_alternative_is_the_parent(parents: [Size?], words: Wording, parent: Int) {
  require not words.has_several_alternatives() and is_nearest(parents, words.alternatives(), parent)

  claim parent == level_of(words.alternatives().first())
}

// If a list is in order with some new words, the rule for a rewording would have moved nothing.
proof fn an_outline_in_order_has_no_move(
  before: Outline,
  after: Outline,
  at: Size,
  words: Wording,
  renumbering: Renumbering,
) {
  require at < before.claims.size and is_reworded(before.claims, after.claims, at, words)
  require has_place(before, at, words)
  require renumbering.size() == before.claims.size
  require every i in 0..before.claims.size { renumbering.old_positions[i] == i }

  spec gap = before.gap_once_reworded(at, words)
  claim is_moved(before.claims, after.claims, at, words, renumbering)
  claim if has_no_forks(before.claims) { gap == at or gap == before.branch_end(at) }

  prove every i in 0..before.claims.size {
    renumbering.keeps(i) and renumbering.new_position(i) == i
  } by {
    prove renumbering.old_positions[i] == i
  }

  if has_no_forks(before.claims) {
    prove every i in 0..before.claims.size {
      i == at or parent_at(after.parents, i) == parent_at(before.parents, i)
    } by {
      if i != at {
        a_lone_alternative_is_the_parent(
          before.parents,
          before.claims[i].wording,
          parent_at(before.parents, i),
        )
        a_lone_alternative_is_the_parent(
          after.parents,
          before.claims[i].wording,
          parent_at(after.parents, i),
        )
      }
    }

    spec parent = level_of(before.parent_for(words))
    prove cites_below(words, at)
    only_one_is_nearest(
      before.parents,
      after.parents,
      words.alternatives(),
      parent,
      parent_at(after.parents, at),
    )
    prove parent < at
    prove is_in_branch(before.parents, parent, at - 1)
    spec end = before.branch_end(at)
    prove parent_at(after.parents, end) <= parent
    prove parent_at(before.parents, end) <= parent
  }
}
