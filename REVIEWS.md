# Reviews

## 2027-01-08, at 5d84541
**No bug found.**

### What I tried
All of it was from a separate program that adds the package with `stet add`.
- README.md's example, which prints what it says.
- 420,000 random adds, moves, removals and merges of 9 nodes over 12 dates, against a new model in Python. About 5,600 accepted adds and temporary moves named a merged parent. Every refusal's text, and the links, merges, outlines, `periods_under` and three kinds of total, agreed, with saves and loads through JSON in between.
- Empty and odd names, and ids that are tuples or optionals. Times that are Texts, tuples, Moments, infinite floats, and the first and last Int, u8 and Date.
- Saved JSON and bytes, cut short at every length. None was read.
- 200,000 mixed changes in no order of date to a company of 100,000; 100,000 teams merged into one; a tree 10,000 deep; 10,000 merges in a row on one day; and a team that's merged and reopened 1,000 times. Each was then loaded as saved, reversed and shuffled. No step took 3 seconds.

### For the owner to decide
README.md or NOTES.md names each of these, so I don't count them as bugs, but each could hurt a user. The examples start from Co, with North, South and East under it and Lyon and Lille under North, all from 2020 on.

1. **A transfer out of a team that's due to merge is undone at the merge, with no warning.** Merge North into South in 2026, and then move Lyon to East in 2025. Lyon is under East for 2025 alone, and under South from 2026 on, though it was no longer in North. In the other order, it stays under East. The same now happens to a node that's added under North after the merge is entered. Should `move` run through a link that only a merge made?
2. **Long rows of merges can take minutes, where another order of the same calls takes seconds.** Take 1,000 teams, each merged into the next on successive dates. Adding 5,000 nodes under the first takes 187 s after the merges are entered. Adding them first and then merging takes 9 s, for the same five million links. With eight members in each team, the merges take 109 s newest first, and 8 s oldest first. With a row of 100 and 10,000 adds, it's only 3.7 s against 0.9 s. Does anyone have rows so long, such as a queue that's rolled into the next each day?
3. **A load doesn't notice a misspelled or missing merge, and totals can then be wrong with no warning.** Save with North merged into South in 2026, and change the row's target to "Suoth", or load without the merges. The load succeeds. With `:on_or_inherited(2030)`, North's facts of 2025 go to Co alone, and not to South. `:on(2030)` does refuse them.
4. **A planned merge can't be called off in one step.** After that merge, `remove("North", Period.since(2026))` is refused. Adding North again from 2026 on ends the merge, but leaves Lyon and Lille under South, and no call says which of South's children came from the merge.
5. **A backdated move can lose or outlast a later one.** Move Lyon to South in 2028, to South in 2026, and to East in 2027. It stays under East forever, and the move of 2028 is gone. Lend it to South for 2030 instead, and move it to East in 2027. It goes back to North in 2031. The owner has accepted both as rules.
