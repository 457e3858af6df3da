# Reviews

## 2027-01-09, at 614848d
I ran the built program on a terminal, and tried:
- About 80 ways of writing a reference, and about 20 claims made dependent or independent.
- 150 random sessions of edits, undo and resizing. In each, `claim-chart.csv` agreed with a separate reading of the saved file.
- `c` onto a folder, a pipe, hard and soft links, the file of claims and a chart with remarks, and with odd characters in names and wordings.
- Saving through a link, two copies at once, a file cut short, printing what was printed, pasting, a wording of 60,000 characters, and signals.
- 1,000 claims in a chain, and 1,000 that each depend on all before them, with 40 examples. Opening, deleting and `c` each took under 0.2 s.

I found no fault in `c`, and no panic. All five bugs are in how a claim's words are read or rewritten.

### Bugs, worst first
**1. "Any of the previous composition claims" is charted as an independent claim.** Open this, and press `c`:

    1. A composition comprising a resin.
       introduces: resin
    2. The composition of any of the previous composition claims, further comprising a dye.
       introduces: dye

    Product: Ink
       has: dye

- Right: the file is refused, or claim 2 doesn't match Ink, which has no resin. SPEC.md has a claim match only with all that it inherits, and NOTES.md refuses any other range. With "preceding composition claims" or "previous method claims" it is refused.
- Seen: it opens with no message. The chart has `no` for claim 1 and `yes` for claim 2, so it would tell a licensee that Ink is covered. The same goes for "any of the above composition claims", "one of the previous device claims" and the misspelled "any of the preceeding claims". README.md only warns in general that a reference put "in yet another way" is missed.

**2. Renumbering turns "all of claims 1 to 3" into "all of any one of".** Open `1. A pot.`, `2. A lid.`, `3. A stand.` and `4. A kit comprising the parts of all of claims 1 to 3.` On claim 1, press `a`, type `with a spout.`, press `Enter`, and save.
- Right: the kit still has the parts of all three claims, or the edit is refused. Rule 4 says that renumbering never changes what a claim says.
- Seen: `5. A kit comprising the parts of all of any one of claims 1, 3 or 4.` The message is just that claim 2 was added. "Each of claims 1 to 3" likewise becomes "each of any one of claims …".

**3. Moving a claim under another can put the reference in the middle of its subject, or of a word.** Open `1. A medium.` and `2. A non-transitory, computer-readable medium comprising code.` Press `↓` and `>`, and save.
- Right: `2. The non-transitory, computer-readable medium of claim 1, comprising code.`, or a refusal, as "A 1:1 mixture" gets. SPEC.md has the program save the claims with their references rewritten, and this is no longer a claim to a medium.
- Seen: `2. The non-transitory of claim 1, computer-readable medium comprising code.`, with just "Claim 2 is under claim 1." With `v`, "An Nd:YAG laser comprising a rod." becomes "The Nd of claim 1:YAG laser comprising a rod." On those two claims, `a` suggests "The non-transitory of claim 2," and "The Nd of claim 2,".

**4. "Claim 2 (or claim 3)" is charted by claim 2 alone.** Open this, and press `c`:

    1. A pot.
       introduces: pot
    2. The pot of claim 1, with a lid.
       introduces: lid
    3. The pot of claim 1, with a spout.
       introduces: spout
    4. The pot of claim 2 (or claim 3), with a knob.
       introduces: knob

    Product: Pourer
       has: pot; spout; knob

- Right: claim 4 matches Pourer, as it does without the parentheses, or the file is refused. NOTES.md says that claims joined by "or" are alternatives unless other words come between.
- Seen: claims 2 and 3 change places, and claim 4 has `no`. So it does with "claim 2; or claim 3". "Claim 2 (or 3)" is refused with the advice to put "claim" before each number.

**5. A claim that's made independent can keep part of its reference.** Open `1. A pot.` and `2. The pot of claim 1 step (b), with a lid.` Press `↓` and `<`.
- Right: a refusal. NOTES.md says so of a move that would keep part of the reference, as it would of "claim 1(a)".
- Seen: `2. A pot step (b), with a lid.` "Claim 1, part (b)," leaves "A pot, part (b),".

### For the owner to decide
These follow NOTES.md or README.md, or neither rules them out, but each could hurt. I saw each one.
- **Alternatives that are missed.** In bug 4's file, claim 4 also has `no` with "either of claims 2 and 3", "one or more of claims 2 and 3", "any of claim 2 and claim 3" and "claim 2 or the pot of claim 3". "Either one of claims 2 and 3" has `yes`.
- **A range that means all of its claims.** "The parts of claims 1 to 3 together" is renumbered as "the parts of any one of claims … together".
- **A number that's left stale.** When claims 10 to 40 become 1 to 4, "claims 10 to 40 except 30" becomes "any one of claims 1 to 4 except 30". A scan's "clairn 20" isn't a reference at all.
- **Two claims on one line** still become one if the first ends in a quotation: `2. The pot of claim 1, marked "hot." 3. The pot of claim 1, with a knob.`
- **Features that are run together.** Three features that are pasted on three lines become the one feature "base lid handle". `has: pot, lid` is one feature too. "Co" and "CO" are one, and give a false match.
- **A misspelled tag** under a claim that has no period joins its wording, as in `1. A pot introduce: lid`.
- **A file that's cut short** opens with no warning. The kettle example, cut inside Borealis's features, has lost both earlier inventions and four matches.
- **Printing drops the marks,** so "to \claim 1 prize" is a reference if the printed list is opened again.
- **Unsaved work is lost** if the terminal closes while `recovered-claims/` can't be made, since it's then printed to that terminal. It's also lost at SIGUSR1 or SIGALRM. It's kept at SIGINT, SIGTERM, SIGHUP and SIGQUIT.
- **A link between `claim-chart.csv` and a file of claims that doesn't exist yet,** in either direction, has `c` write the chart where the claims will go. The first save does ask before it replaces the chart.
