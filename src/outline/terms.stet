// The terms that the claims on edits are written in. None of this is built into the program.
part of outline

// A fork is a claim that has several alternatives. With none, an edit only ever moves one branch.
pub spec fn has_no_forks(claims: [Claim]) -> Bool {
  every item in claims { not item.wording.has_several_alternatives() }
}

// Whether a wording has no range, and no phrase such as "any preceding claim".
spec fn has_only_numbers(words: Wording) -> Bool {
  every citation in words.citations { citation.form is :numbers(_, _) }
}

spec fn has_no_phrases(claims: [Claim]) -> Bool {
  every item in claims { has_only_numbers(item.wording) }
}

// Whether it's what README.md calls a simple list.
spec fn is_simple(claims: [Claim]) -> Bool { has_no_phrases(claims) and has_no_forks(claims) }

spec fn needs_no_new_words(words: Wording, renumbering: Renumbering) -> Bool {
  every citation in words.citations { stays_in_place(citation, renumbering) }
}

pub spec fn is_kept(before: Claim, words: Wording, after: Claim, renumbering: Renumbering) -> Bool {
  is_rewritten(words, after.wording, renumbering)
    and after.introduces == before.introduces
    and after.mentions == before.mentions
}

// Whether two lists are the same, but for the claim at `at` having these words in `after`.
spec fn is_reworded(before: [Claim], after: [Claim], at: Int, words: Wording) -> Bool {
  after.size == before.size and every i in 0..before.size {
    after[i] == if i == at { Claim { ..before[i], wording: words } } else { before[i] }
  }
}

// Whether `after` has the claims of `before`, renumbered, with `words` for the one at `at`.
spec fn is_moved(
  before: [Claim],
  after: [Claim],
  at: Int,
  words: Wording,
  renumbering: Renumbering,
) -> Bool {
  after.size == before.size and every i in 0..before.size {
    source = if i == at { words } else { before[i].wording }
    renumbering.keeps(i)
      and renumbering.new_position(i) < after.size
      and is_kept(before[i], source, after[renumbering.new_position(i)], renumbering)
  }
}

// Whether each claim would still follow all that it cites, with `words` for the one that moved.
spec fn stays_in_order(claims: [Claim], words: Wording, moved: Shift) -> Bool {
  every i in 0..claims.size {
    source = if i == moved.start { words } else { claims[i].wording }
    every citation in source.citations {
      every target in citation.targets { moved.new_position(target) < moved.new_position(i) }
    }
  }
}

// Whether the branch of the claim at `at` went, whole, to just before the claim that was at `gap`.
spec fn is_branch_sent(before: Outline, at: Size, gap: Size, renumbering: Renumbering) -> Bool {
  every i in 0..before.claims.size {
    renumbering.keeps(i) and renumbering.new_position(i) == before.shift(at, gap).new_position(i)
  }
}

// The same, unless other branches may have had to move too.
spec fn is_sent_if_alone(before: Outline, at: Size, gap: Size, renumbering: Renumbering) -> Bool {
  not has_no_forks(before.claims) or is_branch_sent(before, at, gap, renumbering)
}

spec fn item_at(claims: [Claim], at: Int, edited: Claim, position: Int) -> Claim {
  if position != at and 0 <= position < claims.size { claims[position] } else { edited }
}
