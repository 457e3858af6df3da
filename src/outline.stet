// The tree of claims. It's kept as a list in the order of their numbers, in which each claim is
// followed by all of its descendants. Together they're its branch. A claim's parent is the
// nearest one that all of its routes pass through.
part outline/places, outline/proofs, outline/refusals, outline/tags, outline/terms

import ./citation { Scope, stays_in_place }
import ./placement { Node }
import ./renumbering { Renumbering }
import ./shift { Shift }
import ./sibling_order
import ./wording { Wording, is_rewritten }

pub data Claim { wording: Wording, introduces: List<Text> = [], mentions: List<Text> = [] }

// The two ways that a claim can be tagged with a feature.
pub type Role = introduces | mentions

pub fn Claim.tags(self, role: Role) -> [Text] {
  match role {
    :introduces => @introduces
    :mentions => @mentions
  }
}

pub fn Claim.renumbered(self, renumbering: Renumbering, scope: Scope) -> Claim? {
  claim if result is some(changed) { is_kept(self, @wording, changed, renumbering) }
  claim if needs_no_new_words(@wording, renumbering) { result is not none }

  Claim { ..self, wording: try @wording.renumbered(renumbering, scope) }
}

pub type Outline { pub readonly claims: List<Claim> = [], pub readonly parents: List<Size?> = [] }
  // Every claim is numbered after every claim that it cites.
  claim every i in 0..@claims.size { cites_below(@claims[i].wording, i) }
  claim @parents.size == @claims.size and has_whole_branches(@parents)
  claim every i in 0..@claims.size {
    is_nearest(@parents, @claims[i].wording.alternatives(), parent_at(@parents, i))
  }

// Whether these claims and parents would make an Outline.
spec fn is_outline(claims: [Claim], parents: [Size?]) -> Bool {
  parents.size == claims.size and has_whole_branches(parents) and every i in 0..claims.size {
    cites_below(claims[i].wording, i)
      and is_nearest(parents, claims[i].wording.alternatives(), parent_at(parents, i))
  }
}

// Whether each claim follows all that it cites, with each branch together.
spec fn is_in_outline_order(claims: [Claim]) -> Bool {
  any parents: List<Size?> { is_outline(claims, parents) }
}

// The position of the parent, or -1 at the top level.
pub spec fn parent_at(parents: [Size?], at: Int) -> Int {
  if 0 <= at < parents.size { level_of(parents[at]) } else { -1 }
}

spec fn level_of(parent: Size?) -> Int {
  if parent is some(at) { at } else { -1 }
}

// Whether each claim follows its parent, with only that one's descendants between them.
spec fn has_whole_branches(parents: [Size?]) -> Bool {
  every i in 0..parents.size {
    parent_at(parents, i) < i and every k in 0..i {
      parent_at(parents, i) >= k or parent_at(parents, k) >= parent_at(parents, i)
    }
  }
}

// Whether the claim at `at` is the one at `top`, or one of its descendants.
pub spec fn is_in_branch(parents: [Size?], top: Int, at: Int) -> Bool {
  top <= at and every k in top + 1..=at { parent_at(parents, k) >= top }
}

// Whether the branch of `parent` is the smallest that has all of the alternatives.
spec fn is_nearest(parents: [Size?], alternatives: [Size], parent: Int) -> Bool {
  if alternatives.size == 0 { return parent == -1 }

  every alternative in alternatives { is_in_branch(parents, parent, alternative) }
    and every top in parent + 1..=alternatives[0] {
      any alternative in alternatives { not is_in_branch(parents, top, alternative) }
    }
}

spec fn cites_below(words: Wording, count: Int) -> Bool {
  every citation in words.citations {
    every target in citation.targets { target < count }
  }
}

pub fn Outline.new() -> Outline { Outline {} }

// Returns none unless the claims are already in outline order, and each cites only earlier ones.
pub fn Outline.of(take claims: List<Claim>) -> Outline? {
  claim if result is some(tree) { tree.claims == old claims }
  claim if is_in_outline_order(old claims) { result is not none }

  var parents = List<Size?>()
  for at, item in claims {
    invariant every known: List<Size?> {
      if is_outline(claims, known) {
        every i in 0..at { parent_at(parents, i) == parent_at(known, i) }
      }
    }

    invariant parents.size == at and has_whole_branches(parents)
    invariant every i in 0..at { cites_below(claims[i].wording, i) }
    invariant every i in 0..at {
      is_nearest(parents, claims[i].wording.alternatives(), parent_at(parents, i))
    }

    if item.wording.first_cited_from(at) is not none { return none }
    parent = common_parent(parents, item.wording.alternatives())
    prove every known: List<Size?> {
      if is_outline(claims, known) { level_of(parent) == parent_at(known, at) }
    } by {
      only_one_is_nearest(
        parents,
        known,
        item.wording.alternatives(),
        level_of(parent),
        parent_at(known, at),
      )
    }

    if parent is some(top) and common_parent(parents, [top, at - 1]) != top { return none }
    parents.push(parent)
  }

  Outline { claims, parents }
}

// Returns the nearest claim whose branch has all of the alternatives.
fn common_parent(parents: [Size?], alternatives: [Size]) -> Size? {
  proved require has_whole_branches(parents)
  proved require every alternative in alternatives { alternative < parents.size }

  claim is_nearest(parents, alternatives, level_of(result))

  lowest = try alternatives.min()
  highest = try alternatives.max()
  var above = highest
  while above > lowest {
    invariant is_in_branch(parents, above, highest)

    above = try parents[above]
  }

  above
}

// A claim is below another just if all of its alternatives are in that one's branch.
pub proof fn branches_follow_alternatives(tree: Outline, top: Int, at: Int) {
  require 0 <= top < at < tree.claims.size

  spec alternatives = tree.claims[at].wording.alternatives()
  claim is_in_branch(tree.parents, top, at)
    == (alternatives.size > 0
      and every next in alternatives { is_in_branch(tree.parents, top, next) })
}

pub fn Outline.size(self) -> Size { @claims.size }

pub fn Outline.parent(self, at: Size) -> Size? { @parents[at] }

// Reads a wording that's typed for the claim at `at`. A new claim's position is past the end.
pub fn Outline.parse(self, typed: Str, at: Size) -> Wording {
  Wording.parse(typed, Scope { own: at, positions: positions(@claims.size) })
}

pub fn positions(count: Size) -> List<Size> { List.filled_by(count, at => at) }

// Returns the parent that a claim with these words would have.
fn Outline.parent_for(self, words: Wording) -> Size? {
  proved require cites_below(words, @claims.size)

  claim is_nearest(@parents, words.alternatives(), level_of(result))
  claim if not words.has_several_alternatives() { result == words.alternatives().first() }

  common_parent(@parents, words.alternatives())
}

// Returns the position just past the last descendant of the claim at `at`.
pub fn Outline.branch_end(self, at: Size) -> Size {
  require at < @claims.size

  claim at < result <= @claims.size
  claim every k in at + 1..result { parent_at(@parents, k) >= at }
  claim every k in result..@claims.size { not at <= parent_at(@parents, k) < result }
  claim parent_at(@parents, result) < at

  var end = at + 1
  while end < @claims.size and @parent(end) is some(parent) and parent >= at { end += 1 }

  end
}

// Adds a claim as the last child of its parent, and returns its position.
pub fn Outline.add(edit self, words: Wording) -> Size {
  spec is_in_order = cites_below(words, old @claims.size)
    and cites_below(words, (old self).end_of_children((old self).parent_for(words)))
  claim if succeeds { is_in_order }
  claim if is_in_order and has_no_phrases(old @claims) and has_only_numbers(words) { succeeds }
  claim if succeeds {
    count = old @claims.size
    renumbering = Shift { start: count, end: count + 1, gap: result }.renumbering(count + 1)
    result == (old self).end_of_children((old self).parent_for(words))
      and is_moved(old @claims + [Claim { wording: words }], @claims, count, words, renumbering)
  }

  claim if fails { @claims == old @claims }

  @check_citations(words)
  gap = @end_of_children(@parent_for(words))
  if words.first_cited_from(gap) is some(cited) { fail Refusal.new_claim_cites_later(cited) }

  last = @claims.size
  added = Shift { start: last, end: last + 1, gap }
  renumbering = added.renumbering(last + 1)
  ordered = rearranged(@claims, last, Claim { wording: words }, renumbering)
  prove if has_no_forks(@claims) { is_in_outline_order(ordered) } by {
    a_shift_leaves_an_outline(
      self,
      words,
      level_of(@parent_for(words)),
      added,
      renumbering,
      ordered,
    )
  }

  @replace_claims(ordered)
  gap
}

// Replaces a claim's words. If they give it another parent, its branch moves there. Nothing moves
// if the list is in order as it stands, even where other claims get a new parent too.
pub fn Outline.reword(edit self, at: Size, words: Wording) -> Renumbering {
  require at < @claims.size

  // A file opens as an outline. If there's one with just these new words, that's the outcome.
  spec before = old self
  claim every opened: Outline {
    if is_reworded(before.claims, opened.claims, at, words) {
      succeeds and @claims == opened.claims and result.old_positions == positions(@claims.size)
    }
  }

  claim if is_plain(before.claims) and has_only_numbers(words) {
    succeeds
      == (has_place(before, at, words)
        and stays_in_order(
          before.claims,
          words,
          before.shift(at, before.gap_once_reworded(at, words)),
        ))
  }

  claim if succeeds {
    has_place(before, at, words)
      and is_sent_if_alone(before, at, before.gap_once_reworded(at, words), result)
      and is_moved(before.claims, @claims, at, words, result)
  }

  claim if fails { @claims == old @claims }

  @check_place(at, words)
  gap = @gap_once_reworded(at, words)
  var reworded = copy @claims
  reworded[at].wording = words
  if Outline.of(reworded) is some(tree) {
    renumbering = Renumbering.of(positions(@claims.size))
    proof an_outline_in_order_has_no_move(self, tree, at, words, renumbering)
    self = tree
    return renumbering
  }

  @move_branch(at, words, gap)
}

// Makes a claim the last child of `parent`, or makes it the last independent claim. It leaves a
// claim where it is if that's already its parent.
pub fn Outline.move_under(edit self, at: Size, parent: Size?) -> Renumbering {
  require at < @claims.size

  spec before = old self
  claim if is_plain(before.claims) {
    succeeds
      == (before.claims[at].wording.with_parent(parent) is some(moved)
        and level_of(parent) < before.claims.size
        and not at <= level_of(parent) < before.branch_end(at)
        and stays_in_order(before.claims, moved, before.shift(at, before.gap_for(at, moved))))
  }

  claim if succeeds {
    before.claims[at].wording.with_parent(parent) is some(moved)
      and is_sent_if_alone(before, at, before.gap_for(at, moved), result)
      and is_moved(before.claims, @claims, at, moved, result)
  }

  claim if fails { @claims == old @claims }

  @check_movable(at)
  words = @words_under(at, parent)
  @check_place(at, words)
  @move_branch(at, words, @gap_for(at, words))
}

// Makes a claim the last child of the sibling before it.
pub fn Outline.indent(edit self, at: Size) -> Renumbering {
  require at < @claims.size

  // The branch is already just after the sibling's, so in a plain list no number changes, and
  // nothing that another claim cites can stand in the way.
  spec before = old self
  claim if is_plain(before.claims) {
    succeeds
      == (before.previous_sibling(at) is some(above)
        and before.claims[at].wording.with_parent(above) is not none)
  }

  claim if succeeds {
    before.claims[at].wording.with_parent(before.previous_sibling(at)) is some(moved)
      and is_sent_if_alone(before, at, at, result)
      and is_moved(before.claims, @claims, at, moved, result)
  }

  claim if fails { @claims == old @claims }

  @check_movable(at)
  sibling = @previous_sibling(at) else fail Refusal.first_sibling
  @move_under(at, sibling)
}

// Makes a claim the next sibling of its parent.
pub fn Outline.outdent(edit self, at: Size) -> Renumbering {
  require at < @claims.size

  spec before = old self
  claim if is_plain(before.claims) {
    succeeds
      == (before.parent(at) is some(above)
        and before.claims[at].wording.with_parent(before.parent(above)) is some(moved)
        and stays_in_order(before.claims, moved, before.shift(at, before.branch_end(above))))
  }

  claim if succeeds {
    before.parent(at) is some(above)
      and before.claims[at].wording.with_parent(before.parent(above)) is some(moved)
      and is_sent_if_alone(before, at, before.branch_end(above), result)
      and is_moved(before.claims, @claims, at, moved, result)
  }

  claim if fails { @claims == old @claims }

  @check_movable(at)
  parent = @parent(at) else fail Refusal.independent
  @move_branch(at, @words_under(at, @parent(parent)), @branch_end(parent))
}

// Swaps a claim's branch with that of the sibling before it.
pub fn Outline.move_up(edit self, at: Size) -> Renumbering {
  require at < @claims.size

  spec before = old self
  spec words = before.claims[at].wording
  claim if has_no_phrases(before.claims) {
    succeeds
      == (before.previous_sibling(at) is some(above)
        and stays_in_order(before.claims, words, before.shift(at, above)))
  }

  claim if succeeds {
    before.previous_sibling(at) is some(above)
      and is_branch_sent(before, at, above, result)
      and is_moved(before.claims, @claims, at, words, result)
  }

  claim if succeeds { result.new_position(at) < at }
  claim if fails { @claims == old @claims }

  sibling = @previous_sibling(at) else fail Refusal.first_sibling
  @move_branch(at, @claims[at].wording, sibling)
}

// Swaps a claim's branch with that of the sibling after it.
pub fn Outline.move_down(edit self, at: Size) -> Renumbering {
  require at < @claims.size

  spec before = old self
  spec words = before.claims[at].wording
  claim if has_no_phrases(before.claims) {
    succeeds
      == (before.next_sibling(at) is some(below)
        and stays_in_order(before.claims, words, before.shift(at, before.branch_end(below))))
  }

  claim if succeeds {
    before.next_sibling(at) is some(below)
      and is_branch_sent(before, at, before.branch_end(below), result)
      and is_moved(before.claims, @claims, at, words, result)
  }

  claim if succeeds { result.new_position(at) > at }
  claim if fails { @claims == old @claims }

  sibling = @next_sibling(at) else fail Refusal.last_sibling
  @move_branch(at, @claims[at].wording, @branch_end(sibling))
}

// Removes a claim and its descendants, and takes them out of the alternatives that others depend
// on. None of those is left with no alternative, since it would have been a descendant.
pub fn Outline.remove(edit self, at: Size) -> Renumbering {
  require at < @claims.size

  spec before = old @claims
  spec end = old @branch_end(at)
  claim if is_cited_from_outside(before, at, end) { fails }
  claim if is_plain(before) and not is_cited_from_outside(before, at, end) { succeeds }
  claim if succeeds and has_no_forks(before) {
    every i in 0..before.size {
      at <= i < end or result.new_position(i) == if i < at { i } else { i - (end - at) }
    }
  }

  claim if succeeds {
    @claims.size == before.size - (end - at) and every i in 0..before.size {
      result.keeps(i) == not at <= i < end
        and (at <= i < end
          or is_kept(before[i], before[i].wording, @claims[result.new_position(i)], result))
    }
  }

  claim if fails { @claims == before }

  removed = @shift(at, @claims.size)
  @check_not_cited(at, removed.end)
  shifted = removed.renumbering(@claims.size - (removed.end - at))
  renumbering = @settled(at, @claims[at].wording, shifted)
  ordered = rearranged(@claims, at, @claims[at], renumbering)
  prove if has_no_forks(@claims) { is_in_outline_order(ordered) } by {
    a_shift_leaves_an_outline(self, @claims[at].wording, -1, removed, renumbering, ordered)
  }

  @replace_claims(ordered)
  renumbering
}

// Claims at the top level count as siblings too.
spec fn are_siblings(parents: [Size?], a: Int, b: Int) -> Bool {
  parent_at(parents, a) == parent_at(parents, b)
}

pub fn Outline.next_sibling(self, at: Size) -> Size? {
  require at < @claims.size

  claim if result is some(below) {
    at < below < @claims.size and are_siblings(@parents, at, below)
  }

  claim every k in at + 1..(result else @claims.size) { not are_siblings(@parents, at, k) }

  next = @branch_end(at)
  if next < @claims.size and @parent(next) == @parent(at) { next } else { none }
}

fn Outline.previous_sibling(self, at: Size) -> Size? {
  require at < @claims.size

  claim if result is some(above) { above < at and are_siblings(@parents, at, above) }
  claim every k in 0..at {
    if are_siblings(@parents, at, k) { result is some(above) and k <= above }
  }

  @parents[..at].find_last_where(parent => parent == @parents[at])
}

// Gives the claim at `at` new words, which may name a new parent, and moves its branch to just
// before `gap`.
fn Outline.move_branch(edit self, at: Size, words: Wording, gap: Size) -> Renumbering {
  proved require can_go(self, at, words, gap)

  spec before = old self
  spec is_alone =
    has_no_forks(before.claims) or words.alternatives() == before.claims[at].wording.alternatives()
  spec is_in_order = stays_in_order(before.claims, words, before.shift(at, gap))
  claim if succeeds { is_moved(before.claims, @claims, at, words, result) }
  claim if is_alone and succeeds { is_in_order and is_branch_sent(before, at, gap, result) }
  claim if is_alone and is_in_order and has_no_phrases(before.claims) and has_only_numbers(words) {
    succeeds
  }

  claim if fails { @claims == old @claims }

  var renumbering = @shift(at, gap).renumbering(@claims.size)
  if words.alternatives() != @claims[at].wording.alternatives() {
    renumbering = @settled(at, words, renumbering)
  }

  ordered = rearranged(@claims, at, Claim { ..copy @claims[at], wording: words }, renumbering)
  prove if has_no_forks(@claims) { is_in_outline_order(ordered) } by {
    a_shift_leaves_an_outline(
      self,
      words,
      level_of(@parent_for(words)),
      @shift(at, gap),
      renumbering,
      ordered,
    )
  }

  @replace_claims(ordered)
  renumbering
}

// Ends each edit that can change the order of the claims. In a list with no alternatives, the edit
// has to prove that each branch is still together, so only in other lists can the check fail.
fn Outline.replace_claims(edit self, take ordered: List<Claim>) {
  proved require not has_no_forks(@claims) or is_in_outline_order(ordered)

  claim @claims == old ordered

  self = Outline.of(ordered) else panic("each branch is together")
}

// Follows up the move or the deletion of the branch at `at`, by moving each other claim that it
// gives a new parent. Only one that has several alternatives can get one.
fn Outline.settled(self, at: Size, words: Wording, take shifted: Renumbering) -> Renumbering {
  claim if has_no_forks(@claims) { succeeds and identical(result, old shifted) }
  claim if succeeds {
    result.size() == (old shifted).size()
      and every position: Size { result.keeps(position) == (old shifted).keeps(position) }
  }

  if not @claims.any(item => item.wording.has_several_alternatives()) { return shifted }

  origins = shifted.old_positions
  nodes =
    origins.map(from => Node.of(if from == at { words } else { @claims[from].wording }, shifted))
  parents = placement.parents(nodes) catch circle {
    fail refusal_of_circle(at, circle.members.map(index => origins[index]))
  }

  is_displaced = List.filled_by(nodes.size, index => {
    origins[index] != at
      and parents[index].map(parent => origins[parent]) != @parents[origins[index]]
  })

  order = sibling_order.after_edit(nodes, parents, is_displaced) catch e {
    if e.citer == e.cited { fail Refusal.cites_itself(origins[e.citer]) }
    fail Refusal.cites_later(origins[e.citer], origins[e.cited])
  }

  shifted.reordered(order)
}

// Returns the claims in their new order, unless any would then cite itself or a later one. `edited`
// stands in for the claim at `at`, or is a new one if that's past the end. Every edit to the order
// of the claims goes through here.
fn rearranged(claims: [Claim], at: Size, edited: Claim, renumbering: Renumbering) -> List<Claim> {
  spec count = max(claims.size, at + 1)
  spec is_in_order = every i in 0..count {
    not renumbering.keeps(i)
      or follows_cited(i, item_at(claims, at, edited, i).wording, renumbering)
  }

  proved require at <= claims.size

  claim if succeeds { is_in_order and result.size == renumbering.size() }
  claim if succeeds {
    every i in 0..count {
      item = item_at(claims, at, edited, i)
      not renumbering.keeps(i)
        or is_kept(item, item.wording, result[renumbering.new_position(i)], renumbering)
    }
  }

  claim if is_in_order and every i in 0..count {
    not renumbering.keeps(i)
      or needs_no_new_words(item_at(claims, at, edited, i).wording, renumbering)
  } {
    succeeds
  }

  for citer in 0..max(claims.size, at + 1) {
    item = if citer == at { edited } else { claims[citer] }
    if renumbering.keeps(citer) { check_order(citer, item.wording, renumbering) }
  }

  numbers = positions(renumbering.size())
  var ordered = List<Claim>()
  for own, from in renumbering.old_positions {
    invariant ordered.size == own and every to in 0..own {
      source = item_at(claims, at, edited, renumbering.old_positions[to])
      is_kept(source, source.wording, ordered[to], renumbering)
    }

    item = if from == at { edited } else { claims[from] }
    ordered.push(
      item.renumbered(renumbering, Scope { own, positions: numbers })
        else fail Refusal.unwritable(from)
    )
  }

  ordered
}
