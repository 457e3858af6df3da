// The edits that change tags, and no claim's words or number.
part of outline

pub fn Outline.set_tags(edit self, at: Size, role: Role, take features: List<Text>) {
  require at < @claims.size

  spec before = old @claims
  claim @claims.size == before.size and every i in 0..before.size {
    @claims[i].wording == before[i].wording
      and @claims[i].introduces
        == (if i == at and role is :introduces { old features } else { before[i].introduces })
      and @claims[i].mentions
        == (if i == at and role is :mentions { old features } else { before[i].mentions })
  }

  match role {
    :introduces => @claims[at].introduces = features
    :mentions => @claims[at].mentions = features
  }
}

// Whether the parent of the claim at `at` has come to introduce a feature that the claim now only
// mentions, with nothing else changed.
pub spec fn is_lifted(before: [Claim], after: [Claim], at: Int, parent: Int, feature: Str) -> Bool {
  after.size == before.size
    and 0 <= parent < at
    and before[at].introduces.has(feature)
    and every i in 0..before.size {
      after[i].wording == before[i].wording and every other: Text {
        is_from = i == at and other == feature
        is_to = i == parent and other == feature
        after[i].introduces.has(other)
            == (is_to or (before[i].introduces.has(other) and not is_from))
          and after[i].mentions.has(other) == (is_from or before[i].mentions.has(other))
      }
    }
}

// Has a claim's parent introduce one of its features. The claim's words still name that feature,
// so it goes on mentioning it.
pub fn Outline.lift(edit self, at: Size, feature: Str) {
  require at < @claims.size and @claims[at].introduces.has(feature)

  claim succeeds == (parent_at(old @parents, at) >= 0)
  claim if succeeds {
    is_lifted(old @claims, @claims, at, parent_at(old @parents, at), feature)
  }

  claim if fails { @claims == old @claims }

  parent = @parent(at) else fail Refusal.independent
  @claims[at].introduces.retain(other => other != feature)
  @claims[at].mentions.push_unique(feature)
  @claims[parent].introduces.push_unique(feature)
}
