// The tree of claims. It's kept as a list in the order of their numbers, in which each claim is
// followed by all of its descendants. Together they're its branch. A claim's parent is the
// nearest one that all of its routes pass through.
//
// This file has the tree and the ways to look around it. The parts below change it.
part outline/edits, outline/tags, outline/places, outline/refusals, outline/reordering
part outline/terms, outline/proofs

import ./citation { Scope, stays_in_place }
import ./placement { Node }
import ./renumbering { Renumbering }
import ./reparenting { with_parent }
import ./shift { Shift }
import ./sibling_order
import ./wording { Wording, is_rewritten }

pub data Claim { wording: Wording, introduces: List<Text> = [], mentions: List<Text> = [] }

// The two ways that a claim can be tagged with a feature.
pub type Role = introduces | mentions

pub fn Claim.tags(self, role: Role) -> [Text] {
  match role {
    :introduces => @introduces
    :mentions => @mentions
  }
}

pub type Outline { pub readonly claims: List<Claim> = [], pub readonly parents: List<Size?> = [] }
  // Every claim is numbered after every claim that it cites.
  claim every i in 0..@claims.size { cites_below(@claims[i].wording, i) }
  claim @parents.size == @claims.size and has_whole_branches(@parents)
  claim every i in 0..@claims.size {
    is_nearest(@parents, @claims[i].wording.alternatives(), parent_at(@parents, i))
  }

// Whether these claims and parents would make an Outline.
spec fn is_outline(claims: [Claim], parents: [Size?]) -> Bool {
  parents.size == claims.size and has_whole_branches(parents) and every i in 0..claims.size {
    cites_below(claims[i].wording, i)
      and is_nearest(parents, claims[i].wording.alternatives(), parent_at(parents, i))
  }
}

// Whether each claim follows all that it cites, with each branch together.
spec fn is_in_outline_order(claims: [Claim]) -> Bool {
  any parents: List<Size?> { is_outline(claims, parents) }
}

// The position of the parent, or -1 at the top level.
pub spec fn parent_at(parents: [Size?], at: Int) -> Int {
  if 0 <= at < parents.size { level_of(parents[at]) } else { -1 }
}

spec fn level_of(parent: Size?) -> Int {
  if parent is some(at) { at } else { -1 }
}

// Whether each claim follows its parent, with only that one's descendants between them.
spec fn has_whole_branches(parents: [Size?]) -> Bool {
  every i in 0..parents.size {
    parent_at(parents, i) < i and every k in 0..i {
      parent_at(parents, i) >= k or parent_at(parents, k) >= parent_at(parents, i)
    }
  }
}

// Whether the claim at `at` is the one at `top`, or one of its descendants.
pub spec fn is_in_branch(parents: [Size?], top: Int, at: Int) -> Bool {
  top <= at and every k in top + 1..=at { parent_at(parents, k) >= top }
}

// Whether the branch of `parent` is the smallest that has all of the alternatives.
spec fn is_nearest(parents: [Size?], alternatives: [Size], parent: Int) -> Bool {
  if alternatives.size == 0 { return parent == -1 }

  every alternative in alternatives { is_in_branch(parents, parent, alternative) }
    and every top in parent + 1..=alternatives[0] {
      any alternative in alternatives { not is_in_branch(parents, top, alternative) }
    }
}

spec fn cites_below(words: Wording, count: Int) -> Bool {
  every citation in words.citations {
    every target in citation.targets { target < count }
  }
}

pub fn Outline.new() -> Outline { Outline {} }

// Returns none unless the claims are already in outline order, and each cites only earlier ones.
pub fn Outline.of(take claims: List<Claim>) -> Outline? {
  claim if result is some(tree) { tree.claims == old claims }
  claim if is_in_outline_order(old claims) { result is not none }

  var parents = List<Size?>()
  for at, item in claims {
    invariant every known: List<Size?> {
      if is_outline(claims, known) {
        every i in 0..at { parent_at(parents, i) == parent_at(known, i) }
      }
    }

    invariant parents.size == at and has_whole_branches(parents)
    invariant every i in 0..at { cites_below(claims[i].wording, i) }
    invariant every i in 0..at {
      is_nearest(parents, claims[i].wording.alternatives(), parent_at(parents, i))
    }

    if item.wording.first_cited_from(at) is not none { return none }
    parent = common_parent(parents, item.wording.alternatives())
    prove every known: List<Size?> {
      if is_outline(claims, known) { level_of(parent) == parent_at(known, at) }
    } by {
      only_one_is_nearest(
        parents,
        known,
        item.wording.alternatives(),
        level_of(parent),
        parent_at(known, at),
      )
    }

    if parent is some(top) and common_parent(parents, [top, at - 1]) != top { return none }
    parents.push(parent)
  }

  Outline { claims, parents }
}

// Returns the nearest claim whose branch has all of the alternatives. This is proved, but needs the
// claims in outline order. So it checks the order that `placement.meeting_point` helped to find.
fn common_parent(parents: [Size?], alternatives: [Size]) -> Size? {
  proved require has_whole_branches(parents)
  proved require every alternative in alternatives { alternative < parents.size }

  claim is_nearest(parents, alternatives, level_of(result))

  lowest = try alternatives.min()
  highest = try alternatives.max()
  var above = highest
  while above > lowest {
    invariant is_in_branch(parents, above, highest)

    above = try parents[above]
  }

  above
}

// A claim is below another just if all of its alternatives are in that one's branch.
pub proof fn branches_follow_alternatives(tree: Outline, top: Int, at: Int) {
  require 0 <= top < at < tree.claims.size

  spec alternatives = tree.claims[at].wording.alternatives()
  claim is_in_branch(tree.parents, top, at)
    == (alternatives.size > 0
      and every next in alternatives { is_in_branch(tree.parents, top, next) })
}

pub fn Outline.size(self) -> Size { @claims.size }

pub fn Outline.parent(self, at: Size) -> Size? { @parents[at] }

// Reads a wording that's typed for the claim at `at`. A new claim's position is past the end.
pub fn Outline.parse(self, typed: Str, at: Size) -> Wording {
  Wording.parse(typed, Scope { own: at, positions: positions(@claims.size) })
}

pub fn positions(count: Size) -> List<Size> { List.filled_by(count, at => at) }

// Returns the parent that a claim with these words would have.
fn Outline.parent_for(self, words: Wording) -> Size? {
  proved require cites_below(words, @claims.size)

  claim is_nearest(@parents, words.alternatives(), level_of(result))
  claim if not words.has_several_alternatives() { result == words.alternatives().first() }

  common_parent(@parents, words.alternatives())
}

// Returns the position just past the last descendant of the claim at `at`.
pub fn Outline.branch_end(self, at: Size) -> Size {
  require at < @claims.size

  claim at < result <= @claims.size
  claim every k in at + 1..result { parent_at(@parents, k) >= at }
  claim every k in result..@claims.size { not at <= parent_at(@parents, k) < result }
  claim parent_at(@parents, result) < at

  var end = at + 1
  while end < @claims.size and @parent(end) is some(parent) and parent >= at { end += 1 }

  end
}

// Claims at the top level count as siblings too.
spec fn are_siblings(parents: [Size?], a: Int, b: Int) -> Bool {
  parent_at(parents, a) == parent_at(parents, b)
}

pub fn Outline.next_sibling(self, at: Size) -> Size? {
  require at < @claims.size

  claim if result is some(below) {
    at < below < @claims.size and are_siblings(@parents, at, below)
  }

  claim every k in at + 1..(result else @claims.size) { not are_siblings(@parents, at, k) }

  next = @branch_end(at)
  if next < @claims.size and @parent(next) == @parent(at) { next } else { none }
}

fn Outline.previous_sibling(self, at: Size) -> Size? {
  require at < @claims.size

  claim if result is some(above) { above < at and are_siblings(@parents, at, above) }
  claim every k in 0..at {
    if are_siblings(@parents, at, k) { result is some(above) and k <= above }
  }

  @parents[..at].find_last_where(parent => parent == @parents[at])
}
