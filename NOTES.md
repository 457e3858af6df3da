# Notes

## Rules that must always hold
1. A claim matches an example exactly when the example has every feature along one whole route. A route runs from the claim up to an independent one, taking one alternative at each step.
2. Every claim that I see, save or print is numbered after every claim that it cites.
3. A feature is flagged exactly when a claim mentions it, and some route from that claim has no introduction of it.
4. Renumbering never changes what a claim says. A claim's alternatives stay the same claims through every edit, save and print, unless I reword or move it, or delete one of them, and its other references always do. It never touches a word or number that I've marked.
5. Lifting a feature never changes what the claim that it came from covers, and never makes any claim cover more.
6. What I save is what I get back, marks included, and my work is never lost or overwritten without my say, even when the program is busy.
7. A rewording is accepted, and changes no number and no other claim's words, if the list would then open from a file with no renumbering. One that cites only lower-numbered claims is never refused for the order of the claims, unless it or some claim has a second reference.
8. Writing the chart changes no claim, tag or example. Each `yes` and `no` agrees with the chart on the screen, even where that's scrolled out of view.
9. A wording that has the word "claim" or "claims" is never taken as independent, unless each use is marked or next to a mark. A mark beyond a comma or a semicolon isn't next to the word.

## Other rules
README.md has the main ones, and these are the fine points.

### References
- A reference is a number in digits after "claim" or "claims", in any case and with or without "no." or "#". So is each number of "claim 1, 2 or 4" and "claim 1 and 2, with a lid", but not the 2 of "claim 1 and 2 cups" or "claim 1 and 2-propanol". "Claim II", "claim (2)", "cl. 2", "ofclaim 2" and "claim 1 or two" are refused. "Reclaimed" and "claimant" are other words.
- A number could be a quantity, and so is refused, if it's cited and has a common unit or more of a term after it ("claim 3 days", "claim 1 or 2-propanol"), is the last of a list and seems to count something, or is joined to a reference but has no unit or plural ("claim 1 and 2 heated", "claim 1 (or 2)"). "Any one of claims 1, 2 or 4 housed in a box" isn't in doubt, since that's how a reference is written afresh.
- A listed number with no "claim" of its own is also refused if it runs straight into a letter, an apostrophe, a prime, any dash that doesn't make a range, or a ")" that closes nothing. That's the 2 of "claim 1 or 2H-pyran", "claim 1 or 2—wherein" and "1) the pan of claim 3, 2) a cup", but not of "(see claim 1 or 2)" or "claim 1(a) or 2(b)".
- Claims are alternatives if they're joined by "or" or "and/or", even with a link repeated, as in "or according to claim 2". So are those of a list after "claims" that has a range, or follows "any of", "any one of", "one of", "either of" or "one or more of". In any other list an "and" begins another reference.
- A range follows "claims", and has "to", "through" or a dash between two claims that exist, the lower first. It takes in the claims whose numbers lie between them. Any other range is refused: two numbers that are joined by a word such as "until" or by any symbol but a dash, "&" and ordinary punctuation, "between claims 1 and 3", "claim 1 et seq", and "claims" with one number that doesn't end its clause. "Claim 1 to 90" and "claim 1 to 2 pipes" count as ranges, unless a common unit such as "degrees" follows.
- "Any preceding claim" names every lower-numbered claim, or in a new claim every claim, and is refused if there's none. So does "the preceding claims" after "any of", "any one of" or "one of", and each with "previous" or "foregoing". After "either of" or "one or more of" it's refused.
- After "all", "each", "every" or "both", with or without "of", "one of", "the" or "said", a range is refused wherever it stands in its list, and so is "the preceding claims". Single numbers are accepted there, but are never written afresh, so a deletion that would take one out of "every one of claims 1, 2 and 3" is refused.
- A reference that's written afresh takes in the words that lead up to it, such as "any one of", "either of", "one or more of" and "the preceding".

### Marks
- A backslash is a mark if a letter or a digit comes straight after it, and none comes straight before it. It marks one word or number, with any parts that hyphens join to it. Any other backslash, as in `a\b`, is an ordinary character, so it takes two to print one at the start of a word, as in `C:\\temp`.
- A mark ends a list of claims, so neither quantity of "claim 1, \2 or 3 cups" is a reference, and "claims 1 \to 3" cites just claim 1. Marking the words after a number doesn't settle what that number is, so "claim 3 \days" is still refused.

### Edits
- If a new wording takes a claim to the top level, or to a parent that it already stood beneath, its branch goes just after the one that it leaves, or after the last later sibling's branch that the wording cites. With any other new parent, it becomes the last child.
- If an edit gives another claim a new parent, that claim's branch goes just after the last new sibling's branch that anything in it cites. If a deletion leaves it one alternative, and it cites no new sibling's branch, it becomes that claim's last child. Those that go to the same place keep their order. Rule 7 comes before this rule and the one above.
- No claim can be made to depend on one that has a route through it. A wording that I type or open may name one claim twice, though a move can't make it do so.
- A move is refused if the claim would then cite the wrong claim, or keep part of the reference that it loses, as it would of "claim 1(a)" or an uncommon link such as "as laid out in".
- A claim that's made independent begins with "An" before a small a, e, i, o or u, but with "A" before "use", "uti", "eu", or "uni" other than "unin".
- A refusal names claims as they're numbered now, or says "the new claim", and any typed text stays, to be corrected. A deletion's message names the claims that lost an alternative.
- A lift changes no wording, and nothing can be lifted from a claim at the top level.

### Names and files
- Features whose names differ only in how many spaces part their words are one feature. Invisible characters, such as soft hyphens, are dropped from wordings and features, whether they're opened or typed.
- Any of Unicode's line breaks ends a line of a file, and a claim's wording is saved on one line. A line that begins with a mark goes on with the wording above it, even after a period.
- A claim needn't end with a period. Until it has, a line that begins like a tag or an example has the file refused if it ends with a period, or begins "product:" or "earlier invention:" in lower case, unless it's laid out just as a save writes it. So does a numbered line after one that ends with a colon, a semicolon, a comma, "and" or "or", since it could be a step.
- A wording has two claims in it if it has a period, a space, a number, a period and a space in a row.
- A file is renumbered or refused by today's rules, even if an earlier version saved it.
- As a file is put in order, the next among siblings, or at the top level, is the earliest in the file whose branch cites nothing in a sibling's branch that's still to be placed. A list can refer only backward and still have no order: say that a claim under 2 has a later reference to 3, and a claim under 3 has one to a claim under 2. The message names a claim and the one that it can't follow, by the file's numbers.
- The draft counts as unsaved if its file was renumbered as it was opened, and after any save that fails. If I've made edits, it also does if the file turns out to have changed or gone when I quit or the program is stopped.
- After a signal, the program goes on for two seconds with keys that were typed ahead of the screen, and drops the rest. Text that I'm still typing isn't part of the draft, so it's kept in a file of its own, on one line, at least as far as the screen had shown it.
- `claim-chart.csv` is UTF-8 with a byte order mark, its rows end with CR LF, and a cell is quoted only if it has a comma or a double quote. `c` doesn't ask about one that already has this very chart. It's refused if that's the file of claims itself, even before its first save, or is a link to that file once it exists.

### The screen
- In a short window the chart drops its border, and then its heading, to show the chosen claim. If there's still no room for that claim's number and a cell, the screen says that the window is too small, and the keys go on working.
- A claim that's too deep for the window's width is indented no further, and its row begins with "…".
