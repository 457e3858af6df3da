# Patent Claim Tree

A full-screen outline of patent claims. It tracks the features that each claim inherits, flags those that are mentioned before they're introduced, and charts which products and earlier inventions each claim matches. Move a claim or lift a feature, and the chart, the numbers and the references all follow.

    stet build
    cp examples/kettle.txt my-claims.txt
    tmp/main my-claims.txt            # a file that doesn't exist yet starts empty
    tmp/main --print my-claims.txt    # the claims alone, with no tags or examples

```
│ ● covers a product  ▲ matches an earlier invention            P1  P2  E1  E2 │
│   1. An electric kettle comprising a vessel and a heater be…  ●   ●   ▲   ·  │
│   ├ 2. The electric kettle of claim 1, further comprising a…  ●   ●   ·   ·  │
│   │ └ 3. The electric kettle of claim 2, wherein the lid ca…  ●   ·   ·   ·  │
│   ├ 4. The electric kettle of claim 1, wherein the vessel h…  ·   ●   ·   ·  │
│ ! └ 5. The electric kettle of claim 1, further comprising a…  ·   ●   ·   ·  │
```

Here claim 1 matches an earlier invention, and claim 5 is flagged for mentioning a lid that only its sibling introduces. Press `↓`, `l` and `Enter` to lift the lid from claim 2 into claim 1, which mends both. A `+` or `-` marks each cell that the edit changed.

## Keys
| Key | Does |
|-|-|
| `↑` `↓`, `←` `→` | Choose a claim, and an example. `Enter` shows the claim in full. |
| `n`, `a` | Add an independent claim, or one that depends on this one. |
| `e`, `d` | Edit the claim's wording, or delete it and its dependents. |
| `i`, `m` | Tag the features that it introduces, or mentions. |
| `l` | Lift one of its features into its parent. |
| `v` | Move it under any other claim, or make it independent. |
| `<` `>`, `K` `J` | Move it out or in a level, or up or down among its siblings. |
| `p`, `P` | Add a product, or an earlier invention. |
| `f`, `E`, `D` | List the example's features, rename it, or delete it. |
| `!` | Go to the next flag. |
| `u`, `U` | Undo, and redo. |
| `s`, `q`, `?` | Save, quit, and list the keys. |

An edit is refused if any claim would then cite itself or a later one, and the message names the two. To put a claim under another that it already cites, edit its wording.

Your file changes only when you save. After Ctrl-C, a signal such as SIGTERM or a closed terminal, unsaved work is put in `recovered-claims/`, in the working folder.

## The file
It's plain text, so a numbered list of claims can be pasted into it and opened. A claim's parent is the first claim that its wording cites.

    1. A kettle comprising a vessel and a heater.
       introduces: vessel; heater

    2. The kettle of claim 1, with a lid on the vessel.
       introduces: lid
       mentions: vessel

    Product: Acme QuickBoil
       has: vessel; heater; lid

    Earlier invention: Open pan
       has: vessel; heater

Opening or printing a file puts it in outline order, with each claim's dependents straight after it, and every claim after all that it cites. Some lists have no such order, even though each claim refers back: say that a claim under 2 also cites 3, and a claim under 3 also cites one under 2. Such a file is refused with exit code 1 and left as it is, and so is one in which a claim cites itself. The message names a claim and the one that it can't follow, by the file's numbers.

## What's proved
- A claim matches an example exactly when the example has every feature that the claim or an ancestor is tagged with. So a claim never matches something that its parent doesn't.
- Every claim is numbered after every claim that it cites, whatever edits are made. For a file that's being opened, this is checked each time.
- Once its wording has been read, a new or reworded claim is refused only if it cites a claim that doesn't exist, or some claim would then cite itself or a later one. An edit that's refused leaves the claims as they were.
- A feature is flagged exactly when a claim mentions it, and neither that claim nor an ancestor introduces it.
- Adding, rewording, moving or deleting a claim keeps the words and tags of every claim that stays, and their references still name the same claims. Only the claim that was edited or moved can get new words or a new parent, and a move from one parent to another changes only that number. A move never makes two references that named different claims name the same one.
- When a file's claims have been put in order and get their new numbers, each reference still names the same claim.
- After a lift no claim matches more than before, and the claim that the feature came from matches the same examples.

## What's only tested
- Finding the references in a claim's words, writing them out as text, and rewording a claim that becomes dependent or independent.
- That a new or moved claim ends up at the right place among its siblings, that a move is only refused when it has to be, and which claims a refusal names. Random edits are compared with a plain model.
- The order that a file's claims are put in, that none is lost on the way, and that a file is only refused for its order if it has none. Random files are compared with a plain model.
- Reading and saving the file, including a full disk, a power cut and two copies that save at once, and keeping unsaved work.
- The screen, the keys and undo, the lists of inherited and lacking features, and treating names that differ in case as one feature.

The chart goes by the tags. Nothing checks that they agree with a claim's words.
