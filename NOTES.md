# Notes

## Open questions
- Is a marked word "next to" the word "claim" if a comma or a semicolon comes between them? Today it isn't. Otherwise the marks of "the previous composition claims, \2 or \3 mm thick" would have that claim charted as independent, with no message.

## Rules that must always hold
1. A claim matches an example exactly when the example has every feature along one whole route. A route runs from the claim up to an independent one, taking one alternative at each step.
2. Every claim that I see, save or print is numbered after every claim that it cites.
3. A feature is flagged exactly when a claim mentions it, and some route from that claim has no introduction of it.
4. Renumbering never changes what a claim says. A claim's alternatives stay the same claims through every edit, save and print, unless I reword or move it, or delete one of them, and its other references always do. It never touches a word or number that I've marked.
5. Lifting a feature never changes what the claim that it came from covers, and never makes any claim cover more.
6. What I save is what I get back, marks included, and my work is never lost or overwritten without my say, even when the program is busy.
7. In a list where no claim has a second reference, and nor does my new wording, a rewording that cites only lower-numbered claims is never refused for the order of the claims.
8. If a list with my new wording would open from a file with no renumbering, the rewording is accepted, and changes no number and no other claim's words.
9. Each `yes` and `no` in `claim-chart.csv` agrees with the chart on the screen, for the same claim and example, even those that are scrolled out of view.
10. Writing the chart changes no claim, tag or example.
11. A wording that has the word "claim" or "claims" is never taken as independent, unless each use is marked or next to a mark.

## Other rules
- Claims are numbered from 1 in outline order, with each claim's dependents straight after it. A file with gaps or another order is renumbered as it's opened or printed, even one that the program saved, and then counts as unsaved. Among siblings, and at the top level, the next is the earliest in the file whose branch cites nothing in a sibling's branch that's still to be placed.
- A reference is a number in digits after "claim" or "claims", in any case and with or without "no." or "#". So is each number of "claim 1, 2 or 4", "claims 1 and 2" and "claim 1 and 2, with a lid", but not the 2 of "claim 1 and 2 cups".
- A number that could be either a claim or a quantity is refused. That's a cited one with a common unit or more of a term after it ("claim 3 days", "claim 1 or 2-propanol"), the last of a list if it seems to count something ("claim 1, 2 or 3 cups"), and one that's joined to a reference but has no unit or plural ("claim 1 and 2 heated", "claim 1 (or 2)"). "Any one of claims 1, 2 or 4 housed in a box" isn't in doubt, since that's how a reference is written afresh.
- A number that's only near a reference, as in "claim 1 and 2-propanol", isn't a listed one, so it's neither renumbered nor refused for its hyphen. Every dash counts as a hyphen, so "claim 1 or 2—wherein" is refused.
- A reference that's written another way is refused: "claim two", "claim II", "claim (2)", "cl. 2", "ofclaim 2" or "claim 1 or two".
- A reference names alternatives if its claims are joined by "or" or "and/or", as in "claim 1, 2 or 4", "claim 1 or claim 2" and "claim 1 or any of claims 3 to 5". So does a list after "claims" that has a range, or follows "any of", "any one of", "one of", "either of" or "one or more of". In any other list an "and" begins another reference. A link may be repeated after the "or", as in "or according to claim 2", but other words begin another reference, as in "claim 1 or the pan of claim 2".
- A range follows "claims", and has "to", "through" or a dash between two claims that exist, the lower first. It takes in the claims whose numbers lie between them.
- "Any preceding claim" names every lower-numbered claim, or in a new claim every claim, and is refused if there's none. So does "the preceding claims" after "any of", "any one of" or "one of", and each with "previous" or "foregoing". After "either of" or "one or more of" it's refused.
- Any other range is refused, and a file that has one isn't opened until it's mended. That's "claim 1 to 3", and two numbers that are joined by a word such as "until", or by any symbol other than a dash, "&" and ordinary punctuation. "Claim 1 to 90" is a range unless a common unit follows, such as "degrees". Also refused are "between claims 1 and 3", "claim 1 et seq", and "claims" with one number that doesn't end its clause.
- A range after "all", "each", "every" or "both" is refused wherever it stands in its list, as in "all of claims 1 and 3 to 5", and with "the" or "said" before "claims". So is "each one of the preceding claims". Single numbers are accepted there, but are never written afresh, so a deletion that would take one out of "every one of claims 1, 2 and 3" is refused.
- A claim depends on each alternative of its first reference, and inherits what all of its routes have. Its later references are only renumbered.
- A claim's parent is the nearest claim that all of its routes pass through. With none, it's at the top level, and nothing can be lifted from it.
- If an edit gives another claim a new parent, that claim's branch goes just after the last new sibling's branch that anything in it cites. If a deletion leaves it one alternative, and it cites no new sibling's branch, it becomes that claim's last child. Those that go to the same place keep their order. Rule 8 comes first, so after a rewording that leaves the list in order, none of them moves.
- `v`, `<` and `>` refuse a claim that has several alternatives. No claim can be made to depend on one that has a route through it.
- A list of single numbers is renumbered in place, unless it loses a claim. A range or a "preceding" phrase stays only while its very words, numbers included, name just the right claims. Otherwise the whole reference is written afresh, as "claim 1", "claim 1 or 3" or "any one of claims 1 to 3, 5 or 6". That takes in words such as "any one of", "either of", "one or more of" and "the preceding".
- A backslash is a mark if a letter or a digit comes straight after it, and none comes straight before it. It marks one word or number, with any parts that hyphens join to it.
- A mark ends a list of claims, so neither quantity of "claim 1, \2 or 3 cups" is a reference, and "claims 1 \to 3" cites just claim 1. Marking the words after a number doesn't settle what that number is, so "claim 3 \days" is still refused.
- In a file, a line that begins with a mark goes on with the wording above it, even after a period.
- A claim that becomes independent loses its "of claim N", and one that becomes dependent gains it. If the result would cite the wrong claim, or keep part of the reference, as it would of "claim 1(a)" or an uncommon link such as "as laid out in", the move is refused.
- If a new wording gives a claim another parent, and that's the top level or a claim that it already stood beneath, its branch goes just after the one that it leaves. If any reference in the wording cites a later sibling's branch, it goes just after the last of those. With any other new parent, it becomes the last child.
- Adding, rewording or moving is refused if any claim would then cite itself or a later one. The message names the two claims as they're numbered now, or says "the new claim". Nothing changes, and typed text stays, to be corrected.
- Moving a claim under another one that a later reference of its own cites is refused, and I'm told to edit the wording instead. A wording that I type or open may still name one claim twice.
- Deleting a branch takes its claims out of the alternatives that others depend on, and the message names those others. It's refused while a later reference outside the branch cites one of its claims, or if a claim would then cite a later one.
- A feature that a claim only mentions counts toward matching.
- A claim that has no features, of its own or inherited, matches every example.
- Only a feature that a claim introduces can be lifted. A lift leaves a mention of it in that claim, and changes no wording.
- Features are separated by semicolons. Names that differ only in case, or in how many spaces part their words, are one feature, spelled as it was first.
- Invisible characters, such as soft hyphens, are dropped from wordings and features, whether they're opened or typed.
- A claim's wording is kept on one line. In a file it may run over several, up to one that ends with a period. Until then, a line that begins like a tag or an example has the file refused if it ends with a period, or begins "product:" or "earlier invention:" in lower case, unless it's laid out just as a save writes it. So does a numbered line after one that ends with a colon, a semicolon, a comma, "and" or "or", since it could be a step.
- Any of Unicode's line breaks ends a line of a file.
- A file with a line that isn't understood, a repeated number, a reference to a missing claim or claims that depend on each other in a circle is refused with exit code 1, and left as it is.
- In a short window the chart drops its border, and then its heading, to show the chosen claim. If there's still no room for that claim's number and a cell, the screen says that the window is too small, and the keys go on working.
- If something else has changed the file since it was read, a save asks before overwriting it.
- `c` doesn't ask about a `claim-chart.csv` that already has this very chart, or is just as `c` last wrote it since the program started. It asks about any other, even an untouched one from an earlier run, and carries no remarks over.
- `c` is refused if `claim-chart.csv` is the file of claims itself, even before its first save, or is a link to that file once it exists.
- The draft counts as unsaved after any save that fails. If I've made edits, it also does if the file turns out to have changed or gone when I quit or the program is stopped.
- Text that I'm still typing isn't part of the draft, so if the program is stopped it's kept in a file of its own, on one line. Esc drops it.
- If unsaved work can't be put in `recovered-claims/`, it's printed.
