# Reviews

## 2027-01-09, at 614848d
I ran the built program on a terminal, and tried:
- About 80 ways of writing a reference, and about 20 claims made dependent or independent.
- 150 random sessions of edits, undo and resizing. In each, `claim-chart.csv` agreed with a separate reading of the saved file.
- `c` onto a folder, a pipe, hard and soft links, the file of claims and a chart with remarks, and with odd characters in names and wordings.
- Saving through a link, two copies at once, a file cut short, printing what was printed, pasting, a wording of 60,000 characters, and signals.
- 1,000 claims in a chain, and 1,000 that each depend on all before them, with 40 examples. Opening, deleting and `c` each took under 0.2 s.

I found no fault in `c`, and no panic. All five bugs are in how a claim's words are read or rewritten.

### Bugs, worst first
**1. "Any of the previous composition claims" is charted as an independent claim.** Open this, and press `c`:

    1. A composition comprising a resin.
       introduces: resin
    2. The composition of any of the previous composition claims, further comprising a dye.
       introduces: dye

    Product: Ink
       has: dye

- Right: the file is refused, or claim 2 doesn't match Ink, which has no resin. SPEC.md has a claim match only with all that it inherits, and NOTES.md refuses any other range. With "preceding composition claims" or "previous method claims" it is refused.
- Seen: it opens with no message. The chart has `no` for claim 1 and `yes` for claim 2, so it would tell a licensee that Ink is covered. The same goes for "any of the above composition claims", "one of the previous device claims" and the misspelled "any of the preceeding claims". README.md only warns in general that a reference put "in yet another way" is missed.

**2. Renumbering turns "all of claims 1 to 3" into "all of any one of".** Open `1. A pot.`, `2. A lid.`, `3. A stand.` and `4. A kit comprising the parts of all of claims 1 to 3.` On claim 1, press `a`, type `with a spout.`, press `Enter`, and save.
- Right: the kit still has the parts of all three claims, or the edit is refused. Rule 4 says that renumbering never changes what a claim says.
- Seen: `5. A kit comprising the parts of all of any one of claims 1, 3 or 4.` The message is just that claim 2 was added. "Each of claims 1 to 3" likewise becomes "each of any one of claims …".

**3. Moving a claim under another can put the reference in the middle of its subject, or of a word.** Open `1. A medium.` and `2. A non-transitory, computer-readable medium comprising code.` Press `↓` and `>`, and save.
- Right: `2. The non-transitory, computer-readable medium of claim 1, comprising code.`, or a refusal, as "A 1:1 mixture" gets. SPEC.md has the program save the claims with their references rewritten, and this is no longer a claim to a medium.
- Seen: `2. The non-transitory of claim 1, computer-readable medium comprising code.`, with just "Claim 2 is under claim 1." With `v`, "An Nd:YAG laser comprising a rod." becomes "The Nd of claim 1:YAG laser comprising a rod." On those two claims, `a` suggests "The non-transitory of claim 2," and "The Nd of claim 2,".

**4. "Claim 2 (or claim 3)" is charted by claim 2 alone.** Open this, and press `c`:

    1. A pot.
       introduces: pot
    2. The pot of claim 1, with a lid.
       introduces: lid
    3. The pot of claim 1, with a spout.
       introduces: spout
    4. The pot of claim 2 (or claim 3), with a knob.
       introduces: knob

    Product: Pourer
       has: pot; spout; knob

- Right: claim 4 matches Pourer, as it does without the parentheses, or the file is refused. NOTES.md says that claims joined by "or" are alternatives unless other words come between.
- Seen: claims 2 and 3 change places, and claim 4 has `no`. So it does with "claim 2; or claim 3". "Claim 2 (or 3)" is refused with the advice to put "claim" before each number.

**5. A claim that's made independent can keep part of its reference.** Open `1. A pot.` and `2. The pot of claim 1 step (b), with a lid.` Press `↓` and `<`.
- Right: a refusal. NOTES.md says so of a move that would keep part of the reference, as it would of "claim 1(a)".
- Seen: `2. A pot step (b), with a lid.` "Claim 1, part (b)," leaves "A pot, part (b),".

### For the owner to decide
These follow NOTES.md or README.md, or neither rules them out, but each could hurt. I saw each one.
- **Alternatives that are missed.** In bug 4's file, claim 4 also has `no` with "either of claims 2 and 3", "one or more of claims 2 and 3", "any of claim 2 and claim 3" and "claim 2 or the pot of claim 3". "Either one of claims 2 and 3" has `yes`.
- **A range that means all of its claims.** "The parts of claims 1 to 3 together" is renumbered as "the parts of any one of claims … together".
- **A number that's left stale.** When claims 10 to 40 become 1 to 4, "claims 10 to 40 except 30" becomes "any one of claims 1 to 4 except 30". A scan's "clairn 20" isn't a reference at all.
- **Two claims on one line** still become one if the first ends in a quotation: `2. The pot of claim 1, marked "hot." 3. The pot of claim 1, with a knob.`
- **Features that are run together.** Three features that are pasted on three lines become the one feature "base lid handle". `has: pot, lid` is one feature too. "Co" and "CO" are one, and give a false match.
- **A misspelled tag** under a claim that has no period joins its wording, as in `1. A pot introduce: lid`.
- **A file that's cut short** opens with no warning. The kettle example, cut inside Borealis's features, has lost both earlier inventions and four matches.
- **Printing drops the marks,** so "to \claim 1 prize" is a reference if the printed list is opened again.
- **Unsaved work is lost** if the terminal closes while `recovered-claims/` can't be made, since it's then printed to that terminal. It's also lost at SIGUSR1 or SIGALRM. It's kept at SIGINT, SIGTERM, SIGHUP and SIGQUIT.
- **A link between `claim-chart.csv` and a file of claims that doesn't exist yet,** in either direction, has `c` write the chart where the claims will go. The first save does ask before it replaces the chart.

## 2027-01-09, at cd2e004
The code is as it was at the review above, so its bugs aren't repeated. I ran the built program on a terminal, and tried:
- Numbers that only stand near a reference, such as numbered steps and chemical names, and lists with cancelled claims or a PDF's line breaks.
- The screen, in windows from 30 by 3 to 80 by 24, with a long claim, Japanese text, control keys, typing ahead and a stray paste.
- Ctrl-Z, followed by `fg`, `bg`, `kill`, `exit` or a closed terminal. Ctrl-C while typing, at the question on quitting, and after undoing past a save.
- Saving into a missing or renamed folder and through a dangling link, deleting everything and getting it back, and files with a byte order mark or in other encodings.
- 400 random sessions of 60 steps, with odd text in wordings, names and features, and a save after each step. None panicked, and no save was refused.
- The time that each key takes in long lists with mentions and alternatives, and signals while the program is busy.

I ran as root, so denied permissions still haven't been tried.

### Bugs, worst first
**1. The number of a step or an item is renumbered as if it were a claim.** Open this. On claim 1, press `a`, type `with a spout.`, press `Enter`, and save.

    1. A pot.
    2. A pan.
    3. The pan of claim 2, with a lid.
    4. A kit comprising: 1) the pan of claim 3, 2) a cup, and 3) a tray.

- Right: `1) the pan of claim 4, 2) a cup, and 3) a tray.`, or the file is refused, as it is with "claim 3; 2) a cup". Rule 4 says that renumbering never changes what a claim says.
- Seen: `5. A kit comprising: 1) the pan of claim 4, 3) a cup, and 3) a tray.` The message is just that claim 2 was added. "Claim 3 and 2) a cup" and "claim 3, 2. a cup" are renumbered too. With `3. A kit comprising 1) the pot of claim 1, or 2) a cup.`, deleting claim 2 leaves `A kit comprising 1) the pot of claim 1) a cup.` README.md warns of quantities, but not of these.

**2. A chemical's number is taken for a claim, which changes the compound and gives a false match.** Open this, and press `c`. Then add a claim under claim 1, and save.

    1. An oil.
       introduces: oil
    2. A wax.
       introduces: wax
    3. A blend of water and the oil of claim 1 or 2'-deoxyuridine.
       introduces: water

    Product: Polish
       has: wax; water

- Right: the file is refused. NOTES.md says so of a cited number with "more of a term after it", and "claim 1 or 2-propanol" is refused.
- Seen: it opens with no message, and claim 3 has `yes` for Polish, which has no oil. The save has "claim 1 or 3'-deoxyuridine", which is another compound. "2-(methylamino)ethanol", "2H-pyran" and "2‑propanol" with a non-breaking hyphen (U+2011) do the same. Deleting claim 2 instead leaves "the oil of claim 1'-deoxyuridine".

**3. Unsaved work is lost if the program is stopped while it's busy.** Make a file of 500 claims. Claims 1 and 2 are like the first of these, and all the rest are like the second:

    1. An antibody.
       introduces: a; b; c
    3. The antibody of any preceding claim.
       mentions: a; b; c

Open it, and add a product with `p`. Press `n`, type 40 characters at five a second, and send SIGTERM.
- Right: the draft and the typed text are in `recovered-claims/`. Rule 6 and README.md promise that after SIGTERM or a closed terminal.
- Seen, both times: it ends five seconds later with "stopped: the grace period after a signal ran out". Nothing is kept or printed. With 1,000 claims, pressing `j` once before the signal is enough, and closing the terminal loses the work too. So it does with 300 such claims and six products, if a sentence arrives all at once as keys.

**4. In such a list, typing one sentence takes a minute.** Open bug 3's file, press `n`, type a wording of 79 characters, and press `Enter`.
- Right: each letter appears at once. With just one independent claim in that file, all of this takes 0.02 s. The ticket has a case of 500 claims.
- Seen: 61 s, or about 0.75 s for each key. With 200 claims it's 4 s. With 1,000 claims and six products, opening takes 11 s, and moving down one claim takes over 7 s.

**5. Renumbering doubles "any one of".** Open `1. A pot.`, `2. A pan.`, `3. A lid.` and `4. The device of any one of the device claims 1 to 3, in steel.` Add a claim under claim 1, and save.
- Right: `The device of any one of claims 1, 3 or 4, in steel.`, or a refusal. NOTES.md says that a reference that's written afresh takes in words such as "any one of".
- Seen: `5. The device of any one of the device any one of claims 1, 3 or 4, in steel.`, with no warning. So it is with "any one of the above-mentioned claims 1 to 3". This is near to bug 2 of the review above, but here the claims really are alternatives.

**6. `<` can leave two commas.** Open `1. A pot.` and `2. The pot, as claimed in claim 1, wherein it is red.` Press `↓` and `<`, and save.
- Right: `2. A pot, wherein it is red.`
- Seen: `2. A pot,, wherein it is red.`

### For the owner to decide
I saw each of these.
- **A cancelled claim matches everything.** `3. (Cancelled)` has no features, so its row in the spreadsheet has `yes` for a product that has none. It's renumbered like any other claim, and a next line of `4-6. (Cancelled)` joins its wording.
- **`a` suggests the wrong subject** under `2. A composition comprising a carrier and a compound of claim 1.` It offers "A composition comprising a carrier and a compound of claim 2,", though claim 2 is a composition.
- **A claim that's typed with its number keeps it.** `n` accepts `2. The pot of claim 1, with a lid.`, and it's saved as `2. 2. The pot of …`.
- **A PDF's line breaks change a claim with no warning.** "Cla-" and "im 2" on two lines isn't a reference, so that claim is independent. A margin's line number joins the wording, as in "The pot of 10 claim 1".
- **A claim with no space after its number,** as in `3.The pot of claim 1`, joins the claim above if that one ends in a quotation, as `marked "hot."` does.
- **Other words that lose a parent.** "The pot of any of the above", "the pot of the last-mentioned claim" and "the pot of clause 3" all open as independent claims.
- **A long wording crowds out a claim's features.** At 80 by 24, a claim of 1,200 characters shows one of its eight features, and then "…". `Enter` shows them all.
- **A save goes to a new file,** so a hard link to the old one keeps the old claims.
- **The chart is less private than the claims.** With a file of claims that only its owner can read, `claim-chart.csv` has every wording, and others can read it.
- **A mistyped folder is only noticed at the first save.** `no/claims.txt` opens as an empty draft, and there's no key to save it elsewhere. Ctrl-C does keep it, but the message doesn't say so.
