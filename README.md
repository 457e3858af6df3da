# Patent Claim Tree

Patent Claim Tree is a terminal program for a university's licensing officer, or anyone else who has to know what a patent's claims cover. You tag the features that each claim introduces or mentions, and list the features of some *examples*, which are products and earlier inventions. The program charts which examples each claim matches, and flags any feature that's mentioned before it's introduced. When you move a claim, it renumbers the list and rewrites the references.

## From a pasted list to printed claims
Build the program, paste your numbered claims into a text file, and open it. A file that doesn't exist yet starts empty, and examples/kettle.txt is a longer one to try.

```sh
stet build
cat > claims.txt <<'END'
1. A kettle comprising a vessel and a heater.
2. The kettle of claim 1, with a whistle in the lid.
3. The kettle of claim 1, with a lid.
END
tmp/main claims.txt
```

**Tag the claims.** `Enter` accepts what you've typed, and a second `Enter` closes the list of features. In that list, `n` adds a feature.
1. Press `i`, type `vessel; heater`, and press `Enter` twice.
2. Press `↓`, `i` and `n`, type `whistle`, and press `Enter` twice.
3. Claim 2 also mentions a lid. Press `m` and `n`, type `lid`, and press `Enter` twice.
4. Press `↓`, `i` and `n`, type `lid`, and press `Enter` twice.

**Add a product and an earlier invention.**

5. Press `p`, type `Acme`, and press `Enter`. Press `f` and `n`, type `vessel; heater; lid`, and press `Enter` twice.
6. Press `P`, type `Open pan`, and press `Enter`. Press `f` and `n`, type `vessel; heater`, and press `Enter` twice.

```
│ ● covers a product  ▲ matches an earlier invention                    P1  E1 │
│   1. A kettle comprising a vessel and a heater.                       ●   ▲+ │
│ ! ├ 2. The kettle of claim 1, with a whistle in the lid.              ·   ·  │
│   └ 3. The kettle of claim 1, with a lid.                             ●   ·  │
```

**Read the chart.** Claims 1 and 3 cover the product, but claim 1 also matches the earlier invention. Claim 2 has a `!`, because only its sibling introduces the lid. A `+` or a `-` marks each cell that the last edit changed.

7. Press `↑`, `v`, `↓` and `Enter` to move the whistle's claim under the lid's. The flag goes away.
8. Press `s` to save, and `q` to quit.

**Print the claims,** with no tags or examples.

```
$ tmp/main --print claims.txt
1. A kettle comprising a vessel and a heater.

2. The kettle of claim 1, with a lid.

3. The kettle of claim 2, with a whistle in the lid.
```

## The file
The saved file is still plain UTF-8 text, which you can edit by hand. Each claim begins on a line of its own, and may run over several lines, up to its period. Semicolons separate features.

```
1. A kettle comprising a vessel and a heater.
   introduces: vessel; heater

2. The kettle of claim 1, with a lid.
   introduces: lid

3. The kettle of claim 2, with a whistle in the lid.
   introduces: whistle
   mentions: lid

Product: Acme
   has: vessel; heater; lid

Earlier invention: Open pan
   has: vessel; heater
```

## Keys
| Key | What it does |
|-|-|
| `↑` `↓`, or `k` `j` | Choose a claim, or a row of a list. |
| `PageUp` `PageDown`, `Home` `End` | Go ten rows up or down, or to the first or last row. |
| `←` `→` | Choose an example. |
| `r` or `Enter` | Read the claim in full, against every example. `Esc`, `Enter` or `q` closes the page. |
| `n`, `a` | Add an independent claim, or one that depends on this one. |
| `e`, `d` | Edit the claim's wording, or delete it and its dependents. |
| `i`, `m` | Tag the features that it introduces, or mentions. |
| `l` | Lift one of its features into its parent. Choose the feature, and press `Enter`. |
| `v` | Move it. Choose its new parent and press `Enter`, or press `t` to make it independent. |
| `<` `>`, `K` `J` | Move it out or in a level, or up or down among its siblings. |
| `p`, `P` | Add a product, or an earlier invention. |
| `f`, `E`, `D` | List the example's features, rename it, or delete it. |
| `Space`, `n` | In a list of features, check or uncheck one, or type new ones. `Enter` and `Esc` both close the list and keep the changes. |
| `Esc` | Drop what you're typing, or cancel a move, a lift or a question. |
| `!` | Go to the next flagged claim. |
| `c` | Write the chart to `claim-chart.csv`. |
| `u`, `U` | Undo, and redo. |
| `s`, `q` | Save, and quit. With unsaved changes `q` asks first, and `s` then saves them, while `x` drops them. |
| `o` | Overwrite a file, when you're asked. |
| `?` | List the keys. |
| `Ctrl-C` | Stop at once, and keep unsaved work apart. |

## Rules
NOTES.md has the fine points.

**References.** A claim depends on what its first reference names, and later references are only renumbered. A reference can name *alternatives*, as "claim 2 or 3", "any one of claims 1 to 3" and "any preceding claim" do. "Claims 1 and 2" depends on claim 1, and only cites claim 2.

**Matches and flags.** A *route* runs from a claim up to an independent one, taking one alternative at each step. A claim matches an example that has every feature that's introduced or mentioned along some route, so a claim with no features matches everything. A mention is flagged if any route lacks its introduction. "Inherits" and "lacks" list what every route needs, so an example can lack none of that while no route fits it.

**Order.** A claim's *parent* is the nearest claim that all its routes pass through. With none, it stands at the top level. A *branch* is a claim and all those beneath it. Claims are numbered from 1, with each branch together and each claim after all that it cites, and opening or printing a file puts it in that order.

**Edits.** An edit is refused if any claim would then cite itself or a later one. A new wording can give a claim another parent, and its branch goes with it. That's the only way to choose a parent for a claim that has several alternatives, or to put a claim under another that it already cites. A claim that's moved gains or loses its "of claim N" as it needs to. Deleting a branch takes its claims out of other claims' alternatives, but a later reference to one of them blocks it. Only a feature that a claim introduces can be lifted, and the claim goes on mentioning it.

**Renumbering.** A list of single numbers is renumbered in place, and a range or "any preceding claim" stays while those very words name the right claims. Otherwise, or if a list loses a claim, the reference is written afresh, as "claim 1", "claim 1 or 3" or "any one of claims 1 to 3, 5 or 6".

**Refused wording.** The program refuses words that it can't be sure of renumbering:
- Numbers have to be in digits, and a range needs "claims", so "claim two" and "claim 1 to 3" are refused.
- A number that could be a quantity is refused, as in "claim 1, 2 or 3 cups". "Claim 1 or claim 2," is always understood.
- A range always names alternatives, so "all of claims 1 to 3" is refused. Write "all of claims 1, 2 and 3".
- The word "claim" is refused outside a reference, as in "an insurance claim", unless it's marked or the word next to it is.
- Two claims on one line are refused, as in "A pan. 2. A lid."

**Marks.** A backslash before a word or a number marks it as ordinary text, as in `an insurance \claim` or `claim 1, \2 or \3 cups`. What's marked is never renumbered or refused, and never begins another claim. The backslash is saved and shown on the screen, but isn't printed.

**Refused files.** A file is refused with exit code 1, and left as it is, if it has a refused wording, a line that isn't understood, a repeated number, a reference to a missing claim or claims that can't be put in order. The message names the line or the claim. If a claim's next line could be a tag, an example or another claim, join it to the line above, or begin it with a backslash.

**Saving.** Your file changes only when you save, and a save asks first if something else has changed it. After Ctrl-C, a signal such as SIGTERM or a closed terminal, unsaved work and any text that you were typing are put in `recovered-claims/`, in the working folder. If that fails, they're printed.

**The spreadsheet.** `c` writes the whole chart, with any unsaved edits, to `claim-chart.csv` in the working folder. It needs a claim and an example, and isn't a save or a step for undo. Each row has a claim as it's printed, `yes` or `no` for each example, and a cell for your remarks. `c` asks before it replaces a file that you've changed, or a different chart from an earlier run. Remarks aren't carried over, so to keep them, press `Esc` and rename that file first.

## Limits
The chart goes by your tags, and nothing checks that they agree with a claim's words. Most of the following happens with no warning, so read the claims after you open or edit them.

**References that are misread**
- "Claim 2 (or claim 3)", "claim 2; or claim 3", "any of claim 2 and claim 3" and "the pot of claim 2 or the pan of claim 3" are charted by claim 2 alone. Write "claim 2 or 3".
- A reference without the whole word "claim" is missed, so "the pot of any of the above", "the pot of clause 3" and a PDF's "cla- im 2" are charted as independent. Write "claim" and its number.
- Words that narrow a reference are ignored, as in "any preceding claim except claim 3". List the claims that you mean.
- "The parts of claims 1 to 3 together" and "all three of claims 1 to 3" are charted as a choice, and may be rewritten as "any one of" those claims. List such claims with "and".
- The 2 of "claim 1 and 2 inhibits" isn't renumbered, and nor is the 1 of "claim 3 when dependent on 1". Put "claim" before such a number.
- The quantities of "claim 1 or 2 steel cups", "any one of claims 1 to 3, 5 or 6 steel cups" and "to claim 3 prizes" are renumbered, and so is the step of "claim 3, 2. a cup". Mark them.

**Wording that's badly rewritten**
- `>`, `v` and `a` put the reference inside "A non-transitory, computer-readable medium" or "An Nd:YAG laser", as in "The Nd of claim 1:YAG laser". Type the reference yourself with `e`, or correct the words that `a` suggests.
- `<` leaves the "step (b)" of "claim 1 step (b)", and both commas of "The pot, as claimed in claim 1, wherein". It chooses "A" or "An" by spelling, and so gives "A hourglass". Correct the wording with `e`.
- "Any one of the device claims 1 to 3" is rewritten with "any one of" twice. Write "any one of claims 1 to 3".
- An edit or a file is refused if a reference would be misread once it was written afresh. "Any preceding claim holds tea" would become "claim 1 or 3 holds tea", and "claim 1(a) or 2(b)" would lose its parts. Put a comma after the reference, or reword it.

**Pasted lists and features**
- A claim that ends in a quotation swallows the next one on its line, as in `marked "hot." 3. The pot`. Put each claim on a line of its own.
- A claim is cut short if it breaks before a line that's laid out like a saved tag or example, or before one such as "introduces: a gas" that has no period. Join that line to the one above, or begin it with a backslash.
- A misspelled tag joins the wording of a claim that has no period. End each claim with one.
- "(Cancelled)" has no features, so it matches everything. Delete that claim, or tag it with a feature that no example has.
- `has: pot, lid` is one feature. Write `has: pot; lid`.
- Names that differ only in case are one feature, spelled as it was first, so "CO" can match "Co". Spell such names out, as in "cobalt".

**Files**
- Others may be able to read `claim-chart.csv` when they can't read the claims. Run `umask 077` before you start the program, or `chmod 600 claim-chart.csv` afterward.
- Printing drops the marks, and a file that's been cut short opens as if it were whole. Keep the saved file, and a copy of it.
- A save makes a new file, so a hard link keeps the old claims. Use a symbolic link.
- A mistyped folder is only noticed at the first save. Make the folder, or press Ctrl-C to keep your work.
- Unsaved work is lost after `kill -9`, some other signals or a power cut, or if the terminal closes while `recovered-claims/` can't be made. After SIGTERM, the program has a minute to finish its key and keep your work. Where every claim depends on all before it, that took under 10 seconds with 1,000 claims of 20 features each and 50 examples, and with 5,000 claims of three features each and two examples. Beyond those sizes it can't be promised, so save often.

## What's proved
The proofs start from the references and tags that were found in your claims, and finding those is only tested. They follow which claims a reference names, and not whether a rewritten claim still reads well or means the same. A *simple list* is one in which no claim has several alternatives, a range or "preceding".

**The chart**
- Matches and flags are exactly as the rules above say, so a claim never matches something that its parent doesn't. Each claim's count of flags is right, and the search behind `!` finds the next claim that has one.
- The details list just the features that every route needs, those of them that an example lacks, and the alternatives that give a match or cause a flag.
- The spreadsheet has a row for each claim, with `yes` for just the examples that it matches.
- After a lift no claim matches more, and the claim that the feature came from matches the same examples.

**Edits**
- Every claim is numbered after all that it cites, and stands under its parent.
- Adding, rewording, moving, deleting and opening keep the tags of every claim that stays. Each claim that you don't reword or give a new parent keeps its words outside its references, and those name the same claims, apart from deleted alternatives.
- A move to another parent keeps those words too. A claim that becomes dependent or independent only gains or loses the reference and a link such as "of", and may gain a comma or change its article.
- A new claim goes last among its siblings, and `K` and `J` swap two whole branches. A rewording that leaves the list in order is accepted, and changes no number and no other claim.
- In a simple list, every edit leaves each branch together, and a moved or reworded claim's branch goes where the rules say, with the other claims still in order.
- In a simple list, only a later reference from outside a branch stops its deletion. A new wording of single numbers is refused only for citing a missing claim, or if some claim would cite itself or a later one. A move is refused only for that, for having no such place, or because the claim's reference can't be put in, changed or taken out cleanly.
- A refused edit leaves the claims as they were, and undo and redo bring back the drafts that were kept.

**Files**
- Only a save or `c` can replace a file. Unless you've been asked and pressed `o`, a save doesn't overwrite a file that differs from what the program remembers, and `c` overwrites only the same chart or the last one that this run wrote.
- Quitting follows a save that succeeded, a look that found nothing unsaved, or your `x` when asked.
- `c` changes nothing in the draft or its history, and first checks that `claim-chart.csv` isn't your file of claims. The check misses a link to one that you haven't saved yet.
- If the program is interrupted and gets to finish, unsaved edits and typed text are put in `recovered-claims/`, or else printed.

## What's checked each time
- Before a save writes anything, its text is read back, and has to give the same draft. That it always does is only tested, and the copy in `recovered-claims/` isn't checked.
- The order that's chosen for a file or an edit has every claim once, after all that it cites, with each branch together.
- A wording whose reference is written afresh is read back, and has to name the same claims.

## What's only tested
- Reading and writing words is only tested. That covers finding and refusing references, what a range or "preceding" takes in, marks, invisible characters, two claims on one line, where a new reference goes, whether an old one comes out whole, and "A" or "An".
- So is splitting a file into claims, tags and examples, writing and printing them, and treating two names as one feature.
- Random files and edits are compared with plain models. Those check the order that a file is put in, which claims a refusal names, and, in a list that isn't simple, where each branch goes and when an edit is refused.
- Every rewording that cites only lower-numbered claims is tried in every list of up to six claims that has no second reference, and is accepted.
- The spreadsheet's heading, words and CSV text are tested, and after random edits its cells are compared with the screen's.
- Saving and `c` are tried with a failing disk and with two copies at once, and saving with a power cut too. That the program remembers your file rightly, and notices that it has changed, is only tested.
- The built program is stopped with keys waiting, in lists of 500 and 1,000 claims, to see that it gets to keep your work.
- The screen is only tested. That covers which edit each key makes, the order of the lists of features, and adding up the claims' flags for the title.
