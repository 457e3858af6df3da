# Notes

## Open questions
- **Does a feature that a claim only mentions count as its own?** Here it does, since a claim that speaks of "the lid" needs a lid. That only changes the chart while the mention is flagged.
- **What becomes of a lifted feature in the child?** The child's words still name it, so here the child goes on mentioning it, and is flagged if it's later moved away from that parent. No wording is changed by a lift.
- **What about "claim 1 or 2"?** SPEC.md says that claims form a tree, so the first claim that a wording cites is its one parent. Other citations are renumbered too, but nothing is inherited from them.

## Rules that must always hold
1. A claim matches an example exactly when the example has all of the claim's own and inherited features.
2. Every claim is numbered after its parent.
3. A feature is flagged exactly when a claim mentions it, and neither that claim nor an ancestor introduces it.
4. Renumbering never changes what a claim says: each reference still names the same claim, apart from the parent of the claim that I moved.
5. Lifting a feature never changes what the claim that it came from covers, and never makes any claim cover more.
6. What I save is what I get back, and my work is never lost or overwritten without my say.
