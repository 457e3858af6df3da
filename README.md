# Patent Claim Tree

A full-screen outline of patent claims. It tracks the features that each claim inherits, flags those that are mentioned before they're introduced, and charts which products and earlier inventions each claim matches. Move a claim or lift a feature, and the chart, the numbers and the references all follow.

    stet build
    cp examples/kettle.txt my-claims.txt
    tmp/main my-claims.txt            # a file that doesn't exist yet starts empty
    tmp/main --print my-claims.txt    # the claims alone, with no tags, examples or marks

```
│ ● covers a product  ▲ matches an earlier invention            P1  P2  E1  E2 │
│   1. An electric kettle comprising a vessel and a heater be…  ●   ●   ▲   ·  │
│   ├ 2. The electric kettle of claim 1, further comprising a…  ●   ●   ·   ·  │
│   │ └ 3. The electric kettle of claim 2, wherein the lid ca…  ●   ·   ·   ·  │
│   ├ 4. The electric kettle of claim 1, wherein the vessel h…  ·   ●   ·   ·  │
│ ! └ 5. The electric kettle of claim 1, further comprising a…  ·   ●   ·   ·  │
```

Here claim 1 matches an earlier invention, and claim 5 is flagged for mentioning a lid that only its sibling introduces. Press `↓`, `l` and `Enter` to lift the lid from claim 2 into claim 1, which mends both. A `+` or `-` marks each cell that the edit changed.

## Keys
| Key | Does |
|-|-|
| `↑` `↓`, `←` `→` | Choose a claim, and an example. `Enter` shows the claim in full. |
| `n`, `a` | Add an independent claim, or one that depends on this one. |
| `e`, `d` | Edit the claim's wording, or delete it and its dependents. |
| `i`, `m` | Tag the features that it introduces, or mentions. |
| `l` | Lift one of its features into its parent. |
| `v` | Move it under any other claim, or make it independent. |
| `<` `>`, `K` `J` | Move it out or in a level, or up or down among its siblings. |
| `p`, `P` | Add a product, or an earlier invention. |
| `f`, `E`, `D` | List the example's features, rename it, or delete it. |
| `!` | Go to the next flag. |
| `c` | Write the chart to `claim-chart.csv`, for a spreadsheet. |
| `u`, `U` | Undo, and redo. |
| `s`, `q`, `?` | Save, quit, and list the keys. |

An edit is refused if any claim would then cite itself or a later one, and the message names the two. To put a claim under another that it already cites, edit its wording.

A new wording changes no number if the list would open from a file that way. Otherwise, if it takes a claim up to a higher level, as "claim 1 or 2" does in place of "claim 2", it goes just after the branch that it leaves, or after the last later branch there that it cites. Under any other new parent, it's the last child. Its dependents go with it.

When a claim is made independent, its "The" becomes "A" or "An". That goes by spelling: it's "An" before a small a, e, i, o or u, but "A" before a word that begins with "use", "uti", "eu", or "uni" other than "unin". Where that's wrong, as in "A hourglass" or "An one-way valve", edit the wording.

Your file changes only when you save. After Ctrl-C, a signal such as SIGTERM or a closed terminal, unsaved work is put in `recovered-claims/`, in the working folder. So is any text that you were typing, at least as far as the screen had shown it. If you've typed ahead of the screen, the program goes on with those keys for two seconds after a signal, and drops the rest.

## The file
It's plain text, so a numbered list of claims can be pasted into it and opened. A claim depends on what its first reference names. Later references are only renumbered.

    1. A kettle comprising a vessel and a heater.
       introduces: vessel; heater

    2. The kettle of claim 1, with a lid on the vessel.
       introduces: lid
       mentions: vessel

    Product: Acme QuickBoil
       has: vessel; heater; lid

    Earlier invention: Open pan
       has: vessel; heater

A claim may run over several lines, up to its period. If one of them could be a tag, an example or another claim, as "product: a pot." or a step numbered "1." could, the file is refused until you join that line to the one above, or begin it with a backslash.

Each claim begins on a line of its own. So a wording is refused if it has a period, a space, a number, a period and a space in a row, as "A pan. 2. A lid." does. If that number isn't a claim's, put a backslash before it, as in `Heating. \2. Stirring.`

Cite claims in digits. A range needs "claims", so "claim 1 to 3" is refused, and so is a count that looks like one, as in "joining the pot of claim 1 to 2 pipes". Also refused are "claim two", and a number that could be either a claim or a quantity, as in "claim 1, 2 or 3 cups". "Claim 1 or claim 2," is always understood.

A listed number that has no "claim" of its own is refused if it runs straight into a letter, an apostrophe, a prime, any hyphen that doesn't make a range, or a ")" that closes nothing. That's the 2 of "claim 1 or 2H-pyran", "claim 1 or 2'-deoxyuridine" and "1) the pan of claim 3, 2) a cup". Mark it, as in `\2) a cup`, or put "claim" before it. "(See claim 1 or 2)" and "claim 1(a) or 2(b)" name alternatives.

The whole word "claim" or "claims", in any case, is refused wherever it isn't part of a reference, unless it's marked, or the word or number next to it is. So "any of the previous composition claims" and "the last-mentioned claim" are refused, and so is "an insurance claim" until you write `an insurance \claim` or `an \insurance claim`. A mark that's beyond a comma or a semicolon doesn't count. "Reclaimed" and "claimant" are other words.

You have the last word. A backslash at the start of a word or a number marks it as ordinary text, as in `any \claim below` or `claim 1, \2 or \3 cups`. What's marked is never part of a reference or a range, never begins another claim, and is never renumbered or refused. The backslash is saved and shown on the screen, and `--print` leaves it out. Any other backslash, as in `a\b`, is an ordinary character. To print one at the start of a word, write two, as in `C:\\temp`.

Opening or printing a file puts it in outline order, with each claim's dependents straight after it, and every claim after all that it cites. Some lists have no such order, even though each claim refers back: say that a claim under 2 has a later reference to 3, and a claim under 3 has one to a claim under 2. Such a file is refused with exit code 1 and left as it is, and so is one in which a claim cites itself. The message names a claim and the one that it can't follow, by the file's numbers.

## The spreadsheet
`c` writes the whole chart, with any unsaved edits, to `claim-chart.csv` in the working folder. It needs a claim and an example. It isn't a save, or a step for undo.

    Claim,P1 Acme QuickBoil,"E1 Open pan, 1891",Remarks
    1. A kettle comprising a vessel and a heater.,yes,yes,
    "2. The kettle of claim 1, with a lid on the vessel.",yes,no,

Each claim is worded as `--print` gives it, and the last cell is for your remarks. A cell is quoted only if it has a comma or a double quote. The file is UTF-8 with a byte order mark, and its rows end with CR LF.

So that your remarks aren't lost, `c` asks before it replaces a file that you've changed, or a different chart from an earlier run. `o` overwrites it, remarks and all. To keep them, press `Esc` and rename that file first.

## Multiple dependent claims
A reference can name alternatives: "claim 2 or 3", "claim 1 or claim 2", "any one of claims 1 to 3", "any of claims 1-3 and 5", "either of claims 2 and 3", "one or more of claims 2 and 3" or "any preceding claim". Plain "claims 1 and 2" depends on claim 1, and only cites claim 2.

A range always names alternatives, so one that comes straight after "all", "each", "every" or "both" is refused, with or without "of" or "one of". Write "any one of claims 1 to 3", or list the claims, as in "all of claims 1, 2 and 3".

A *route* runs from a claim up to an independent one, taking one alternative at each step. A claim matches an example that has every feature along some route, and a mention is flagged if any route lacks its introduction. The details name the alternatives behind a match or a flag. "Inherits" and "lacks" list what every route needs, so an example can lack none of that while no route fits it.

A claim's parent is the nearest claim that all its routes pass through, and a lift goes there. With none, it stands at the top level. To move a claim that has several alternatives under another, edit its wording. It also moves by itself if an edit to another claim gives it a new parent. Deleting a branch takes its claims out of the alternatives that others depend on, but any later reference to one of them blocks the deletion.

A list of single numbers is renumbered in place, and a range or "any preceding claim" stays while those very words name the right claims. Otherwise, or if a list loses a claim, the reference is written afresh, as "claim 1", "claim 1 or 3" or "any one of claims 1 to 3, 5 or 6".

## Limits
- An edit or a file is refused if a reference would be misread once it was written afresh. "Any preceding claim holds tea" would become "claim 1 or 3 holds tea", where the 3 could be a quantity, and "claim 1(a) or 2(b)" would lose its parts. The message names the claim. Put a comma after its reference, or reword it.
- "The pot of claim 1 or the pan of claim 2" has two references, so it's charted by claim 1 alone. Write "the pot or pan of claim 1 or 2". Words that narrow a reference, as in "any preceding claim except claim 3", don't change its alternatives.
- Words after a range are missed. "The parts of claims 1 to 3 together" is charted as a choice of those claims, and may be rewritten as "any one of claims 1, 3 or 4 together". So is a range that other words part from its "all", as in "all three of claims 1 to 3". List such claims with "and".
- A claim needn't end with a period. So a pasted claim is cut short if it breaks before a line that's laid out like a saved tag or example: three spaces and "introduces:" or "mentions:", or a blank line and "Product:" or "Earlier invention:". A line with no period of its own, such as "introduces: a gas", is taken for a tag too. Join that line to the one above, or put a backslash before its first word.
- A cited number needn't have its own "claim", so a list is read by the words around it, and that can go wrong with no warning. The 2 of "claim 1 and 2 inhibits" isn't renumbered, and nor is the 1 of "claim 3 when dependent on 1". Put "claim" before such a number. The quantities of "claim 1 or 2 steel cups", "any one of claims 1 to 3, 5 or 6 steel cups" and "to claim 3 prizes" are renumbered, and so is the step of "claim 3, 2. a cup". Mark them, as in `to claim \3 prizes`.
- A file with a refused phrase doesn't open, even if an earlier version saved it. The message gives the line, and a backslash is the way in, as in `the first \claim`.
- A reference without the word "claim" is missed. "The pot of any of the above" and "the pot of clause 3" are charted as independent claims, with no warning.
- After a signal, the program has a minute to finish the key that it's on and keep your work. The slowest lists are those in which every claim depends on all before it. There that took under 10 seconds with 1,000 claims of 20 features each and 50 examples, and with 5,000 claims of three features each and two examples. Beyond those sizes it can't be promised, so save often. Nor can it if whatever sent the signal kills the program sooner.
- Case doesn't tell features apart. "CO" and "Co" are one feature, so the chart can show a false match, and a save keeps just the first spelling. Spell such names out, as in "cobalt".

## What's proved
The proofs start from the references and tags that were found in your claims. Finding them is only tested, and a reference that's missed makes the chart wrong with no warning. The proofs follow which claims a reference names, and not whether a rewritten claim still reads well or means the same, so read the claims after an edit.

A *simple list* is one in which no claim depends on several, and none has a range or "preceding". A *branch* is a claim and all those that stand beneath it.

**The chart**
- A claim matches an example exactly when the example has every feature that's tagged along one whole route. So a claim never matches something that its parent doesn't.
- A feature is flagged exactly when a claim mentions it, and some route has no claim that introduces it.
- A claim's details list just the features that every route needs, each with a claim or claims that bring it in. An example "lacks" just those of them that it doesn't have. One that matches lacks none, and in a simple list, one that lacks none matches.
- The details name just the alternatives through which an example matches, or which cause a flag.
- The spreadsheet has a row for each claim, with `yes` for just the examples that it matches, `no` for the others, and an empty last cell. Turning those rows into the file's text is only tested.
- After a lift no claim matches more than before, and the claim that the feature came from matches the same examples.

**What an edit keeps**
- Adding, rewording, moving or deleting a claim keeps the tags of every claim that stays. Tagging changes only that one list of that one claim.
- Every claim keeps its words outside its references, unless it's the one that you reword or give a new parent. Each of those references names the same claims as before, apart from alternatives that were deleted. A list of single numbers that loses none changes only in those numbers.
- A move from one parent to another changes only the parent's number, if the reference has a number. It never makes two references name the same claim if they didn't before.
- A claim that becomes dependent or independent keeps the rest of its text. It only gains or loses the reference and a link such as "of", and may gain a comma, or swap "A" or "An" and "The". It isn't proved that the reference goes in at a sensible place, or even between two words, nor that all of it comes out.
- An edit that's refused leaves the claims as they were. The draft from before an edit is kept, and undo and redo bring back the one that was kept.

**Where claims go**
- Every claim is numbered after every claim that it cites, whatever edits are made. It stands under the nearest claim that all its routes pass through, or at the top level if there's none.
- A new claim goes last among its siblings.
- `K` and `J` swap two whole branches, and leave the other claims in order.
- A rewording is accepted if the list, with the new words, has each branch together and each claim after all that it cites. It then changes no number and no other claim.
- In a simple list:
  - Every edit leaves each branch together, even if the new words have alternatives.
  - `v`, `<` and `>` move a whole branch to the place that the key names, and leave the other claims in order.
  - A claim that's reworded to a higher level goes just after the branch that it leaves, or after the last later branch there that it cites. Under any other new parent, it's the last child.

**When an edit is refused**
- `v`, `<` and `>` never move a claim that has several alternatives.
- A deletion is refused if a claim that would stay cites one that would go, other than in its first reference. In a simple list, nothing else stops one.
- In a simple list, a new wording whose references were read as single numbers is refused only if it cites a claim that doesn't exist, or some claim would then cite itself or a later one.
- In a simple list, a move is refused only for one of these reasons:
  - There's no such place, or some claim would then cite itself or a later one.
  - The claim already cites its new parent, or has a second reference and would become independent.
  - It would be misread once it had gained or lost its reference.
  - The program finds that part of the reference would be left behind. It never finds that after a known link, such as "of" or "according to", unless "one" or "any" comes before the link, or a letter, a parenthesis or "above" comes straight after the number.

**Files**
- When a file's claims get their new numbers, each keeps its tags and its words outside its references, and each reference still names the same claims.
- Only a save or writing the chart can replace a file. Keeping unsaved work makes a new one, and `--print` changes none.
- A save doesn't overwrite a file that differs from what the program remembers of it, unless you've been asked and pressed `o`. A draft that differs from the remembered one counts as unsaved, and so does one whose save failed. That the program remembers the file rightly, from opening it until a save, is only tested.
- Quitting follows a save that succeeded, a look that found nothing unsaved, or your `x` when asked.
- Writing the chart changes no claim, tag or example, nothing that undo or redo would bring back, and not whether the draft is saved.
- `c` writes only `claim-chart.csv`, or the file that it links to, and first checks that this isn't your file of claims. The check misses a link to a file of claims that you haven't saved yet.
- A `claim-chart.csv` that holds anything but the new chart, or the last one that this run wrote, isn't overwritten unless you've been asked and pressed `o`.
- If the program is interrupted and gets to finish, unsaved edits and any text that's being typed are put in `recovered-claims/`, or else printed. It gets to finish after Ctrl-C, SIGTERM or a closed terminal, but that isn't proved. After `kill -9`, some other signals or a power cut, they're lost.

## What's checked each time
- Before a save writes anything, its text is read back, and has to give the same draft. If it didn't, the file would be left alone. That it always does is only tested, and the copy in `recovered-claims/` isn't checked.
- The order that's chosen for a file or an edit has every claim once, after all that it cites, with each branch together. For an edit to a simple list, the check of its branches is proved never to fail.
- A wording whose reference is written afresh is read back, and has to name the same claims.

## What's only tested
- Finding the references in a claim's words, which claims a range or "preceding" takes in, and writing references out as text. NOTES.md says which are found and which are refused. One that's put in yet another way is taken for ordinary words, and isn't renumbered.
- That the word "claim" is refused outside a reference, unless there's a mark on it or next to it.
- That what's marked is never taken for a reference, that invisible characters are dropped, and that two claims on one line are refused.
- Splitting a file into claims, tags and examples, and writing or printing them.
- Where in a claim's words a new reference goes, which links are known, whether any other reference can be taken out whole, the choice of "A" or "An", and which claims a refusal names. Random edits are compared with a plain model.
- In a list that isn't simple, where an edit puts each branch, and that it's refused only when it should be. The same model lists every route, and covers ranges and "preceding".
- That a rewording which cites only lower-numbered claims is never refused for their order, if no claim has a second reference. Every one is tried, in every such list of up to six claims.
- The order that a file's claims are put in, and that a file is only refused for its order if it has none. Random files are compared with a plain model.
- The spreadsheet's heading, each claim's words in it, its quoting, and that it's refused with no claims or no examples. After random edits, its cells are compared with the screen's. Writing it is tried with a failing disk, and with two copies at once.
- That a busy program stops in time to keep your work. The built program is stopped with keys waiting, in lists of 500 and 1,000 claims.
- Saving with a full disk, a power cut or two copies at once, and noticing at the end that the file has changed.
- The screen, its count of flags, where `!` goes, which edit each key makes, the order of the lists of features, and treating names that differ in case or in invisible characters as one feature.

The chart goes by the tags. Nothing checks that they agree with a claim's words.
