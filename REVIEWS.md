# Reviews

## 2027-01-08, at 5d84541
**No bug found.**

### What I tried
All of it was from a separate program that adds the package with `stet add`.
- README.md's example, which prints what it says.
- 420,000 random adds, moves, removals and merges of 9 nodes over 12 dates, against a new model in Python. About 5,600 accepted adds and temporary moves named a merged parent. Every refusal's text, and the links, merges, outlines, `periods_under` and three kinds of total, agreed, with saves and loads through JSON in between.
- Empty and odd names, and ids that are tuples or optionals. Times that are Texts, tuples, Moments, infinite floats, and the first and last Int, u8 and Date.
- Saved JSON and bytes, cut short at every length. None was read.
- 200,000 mixed changes in no order of date to a company of 100,000; 100,000 teams merged into one; a tree 10,000 deep; 10,000 merges in a row on one day; and a team that's merged and reopened 1,000 times. Each was then loaded as saved, reversed and shuffled. No step took 3 seconds.

### For the owner to decide
README.md or NOTES.md names each of these, so I don't count them as bugs, but each could hurt a user. The examples start from Co, with North, South and East under it and Lyon and Lille under North, all from 2020 on.

1. **A transfer out of a team that's due to merge is undone at the merge, with no warning.** Merge North into South in 2026, and then move Lyon to East in 2025. Lyon is under East for 2025 alone, and under South from 2026 on, though it was no longer in North. In the other order, it stays under East. The same now happens to a node that's added under North after the merge is entered. Should `move` run through a link that only a merge made?
2. **Long rows of merges can take minutes, where another order of the same calls takes seconds.** Take 1,000 teams, each merged into the next on successive dates. Adding 5,000 nodes under the first takes 187 s after the merges are entered. Adding them first and then merging takes 9 s, for the same five million links. With eight members in each team, the merges take 109 s newest first, and 8 s oldest first. With a row of 100 and 10,000 adds, it's only 3.7 s against 0.9 s. Does anyone have rows so long, such as a queue that's rolled into the next each day?
3. **A load doesn't notice a misspelled or missing merge, and totals can then be wrong with no warning.** Save with North merged into South in 2026, and change the row's target to "Suoth", or load without the merges. The load succeeds. With `:on_or_inherited(2030)`, North's facts of 2025 go to Co alone, and not to South. `:on(2030)` does refuse them.
4. **A planned merge can't be called off in one step.** After that merge, `remove("North", Period.since(2026))` is refused. Adding North again from 2026 on ends the merge, but leaves Lyon and Lille under South, and no call says which of South's children came from the merge.
5. **A backdated move can lose or outlast a later one.** Move Lyon to South in 2028, to South in 2026, and to East in 2027. It stays under East forever, and the move of 2028 is gone. Lend it to South for 2030 instead, and move it to East in 2027. It goes back to North in 2031. The owner has accepted both as rules.

## 2027-01-08, a second review, at ee3dbc7
**No bug found.**

### What I tried
I looked where the review above didn't, also from a separate program that adds the package.
- 60,000 loads of shuffled rows, many of them split, missing or wrong, against a new model in Python. The 28,622 refusals named the fault and the period that NOTES.md's order gives.
- About 314,000 pairs of changes to the hierarchies that did load, each made to a copy that was then kept or dropped. Links, merges, outlines, inherited chains and their order all agreed. So did all of this when it was built as JavaScript.
- JSON round trips with Moments a microsecond or 30,000 years apart, infinite times, months and records as times, and variants, lists and optionals as ids. A saved period that's empty, backward or NaN isn't read.
- Totals of 83,521 lists of awkward F64s and F32s, which equal plain `+` and never panic. A u8, a u64, a distinct Int and a Duration each panic just past their limit.
- A million Int ids with a common stride, a million nodes added and erased, and changes under a parent with 3,650 later moves. None took 5 seconds.
- `stet release` of the package, and of a program that uses it.

### For the owner to decide
These are in addition to the five above, and start from the same company. Each follows from what README.md or NOTES.md says, so I don't count them as bugs.

6. **Making a loan permanent is accepted, and does nothing.** Lend Lyon to South from 2025 until 2027, and then move it to South in 2026. It still goes back to North in 2027, with no warning. A move to East in 2026 is likewise undone in 2027. This is 5's rule, but here the move is dated within the loan, so it needn't be backdated. Should a `move` during a loan cancel the return?
7. **Reusing a merged team's name takes its old facts back from the target.** North has 100 of its own in 2025, and Lyon has 1. Merge North into South in 2026, and `:on(2029)` gives South 101. Add a new team called North under East from 2028 on, and the same call gives South 1 and East 100. README.md says that adding the source again gives no children back, but not that it does take the facts. Should it warn against reusing an id?
8. **`children` is slow for a parent with high turnover.** A depot has 100 new parcels each day for ten years, each for one day. Asking for its children on each of the 3,650 days takes 64 s, where loading all 365,000 links takes 0.24 s.
9. **README.md's way to make several changes or none copies the whole hierarchy each time, and its Speed section doesn't say so.** In a company of 100,000, about 10,000 swaps of two people take 92 s with a draft for each, which is dropped if a move is refused. Without drafts they take 0.02 s.
10. **A row of merges on one day is costly too, if the teams have members.** Merging each of 4,000 teams of eight into the next takes 30 s and 4.4 GB, and both grow with the square of the row. Merging each straight into the last takes 0.02 s and 21 MB. Either way there are 68,000 links, so unlike in 2, the cost isn't for links that are kept.
11. **A late fact's refusal names a date that isn't the trouble.** Close East from 2024 on, and total a fact of East's from 2025 with `:on_or_inherited(2030)`. The message is "fact 0 can't be counted, as East isn't alive on 2030", which is just the case that this credit is meant to allow. The trouble is that East wasn't alive in 2025.
