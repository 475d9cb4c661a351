# hierarchy
A Stet package for things that get moved around a tree, such as teams, sales territories and product categories. It keeps each node's lifetime and parents over time, so a move can take effect last spring or next year. On every date the living nodes form a forest, and a change that would leave a loop or an orphan on any date is refused with the period concerned.

Add it to a program with `stet add DIR me/hierarchy`, where DIR is this folder.

```stet
import me/hierarchy { Fact, Hierarchy, Period }

fn main() {
  // Nodes are named by Texts here, and time is counted in years.
  var org = Hierarchy<Text, Int>.new()
  org.add("North", none, Period.since(2020))
  org.add("South", none, Period.since(2020))
  org.add("Lyon", "North", Period.since(2020))
  org.move("Lyon", "South", 2026)

  // Prints "moving South under Lyon would form a loop from 2026 on".
  org.move("South", "Lyon", 2022) catch refusal { Console.print("{refusal}") }

  // Prints "[from 2020 until 2026]".
  Console.print("{org.periods_under("Lyon", "North")}")

  sales: List<Fact<Text, Int, Int>> = [
    Fact { node: "Lyon", date: 2025, amount: 40 },
    Fact { node: "Lyon", date: 2026, amount: 2 },
  ]

  Console.print("{org.totals(sales, :then).total("South")}")  // 2
  Console.print("{org.totals(sales, :on(2026)).total("South")}")  // 42
}
```

A node's id can be anything that's a key of a Map. A time can be of any ordered type, such as a `time.Date`, a Moment, a number or a `(year, quarter)` tuple. demo/main.stet is a longer example, with dates and money.

## Periods
`Period.since(start)` never ends. `Period.between(start, end)` includes its start and not its end, and fails with `EmptyPeriod` unless the start comes first. A period has `start`, `end`, `has(date)` and `overlap(other)`.

## Changes
A parent of `none` makes the node a root. A node that moves takes its descendants with it. An add or a move follows its parent's merges, as described under Merges.

| Call | What it does |
|-|-|
| `add(node, parent, period)` | Brings a node to life. It can be added again for a period when it isn't alive. |
| `move(node, parent, date)` | Changes its parent from that date until its life ends or its parent next changes, other than to that parent's successor. |
| `move_during(node, parent, period)` | Changes its parent for exactly that period, in place of any moves in it. |
| `remove(node, period)` | Takes it out for that period. `Period.since(date)` closes it for good. |
| `merge(source, target, date)` | Folds the source into the target, as described under Merges. |

So a backdated `move` leaves later moves in force, with two exceptions. One is a move on the date of a merge, as described under Merges. For the other, the hierarchy keeps each node's parent on each date, and not the calls that you made, so a move leaves no trace once the node has the same parent just before it. Say that Lyon is under North. Move it to South in 2028, and then to South in 2026, and it has one link to South, from 2026 on. A move to East in 2027 then lasts forever, and not until 2028. To choose when a move ends, use `move_during`.

The return at the end of a `move_during` counts as a later move. If Lyon is lent from North to South for 2030, and is then moved to East in 2027, it still goes back to North in 2031.

Each change may fail with a `Refusal`, which prints as a sentence, and has a `period` and a `reason`:

| Reason | During that period |
|-|-|
| `:cycle(node, parent)` | The node would be under itself, by way of the parent or its successor. |
| `:orphan(child, parent)` | The child would be alive, and its parent wouldn't be, nor have a successor to take the child. A removal or a load looks for no successor. |
| `:already_alive(node)` | The node to be added, or the source of a merge to be loaded, is alive. |
| `:not_alive(node)` | The node to be moved, removed, merged or merged into isn't. |
| `:merge_cycle(source, target)` | The source would be merged into itself, or into something under it. |
| `:already_merged(source)` | A merge to be loaded overlaps another of its source. |

Each change has to leave a forest by itself, so move a node's children before you close it, or merge it instead. To make several changes or none, make them to a copy (`var draft = org`), and then keep it (`org = draft`).

## Merges
`org.merge("North", "South", 2026)` folds North into South. The merge's period runs from that date until the source's next life or merge that's already recorded, or else forever. In that period the source isn't alive, and whatever was directly under it is under the target's successor instead, including children that were due to arrive later.

On any date, a living node is its own successor, a merged node has its target's successor, and any other node has none. `successor(node, date)` returns it.

A merge is refused for the first of these that applies:
1. The source isn't alive on the date: `:not_alive(source)`, until it next is.
2. The source is the target: `:merge_cycle`.
3. The target isn't alive on the date: `:not_alive(target)`.
4. A child would be orphaned, because the target has no successor then: `:orphan(child, target)`.
5. The target, or a node that it's merged into, is the source or is under it: `:merge_cycle`.

Adding the source again, or removing it, replaces the merge during that change's period, and gives no children back. The target can be closed or merged like any other node.

`add`, `move` and `move_during` may name a parent that's merged, or is going to be. On each date of the change's period, the node goes under the successor that this parent has before the change. So after the merge above, `org.add("Nice", "North", Period.since(2024))` puts Nice under North until 2026, and under South from then on. If the parent has no successor on some date, the change is refused with `:orphan`, and if its successor is the node or is under it, with `:cycle`. Both name the parent as you gave it.

A `move` out of a parent that's due to merge outlasts the merge. It runs through each date on which the node only passes from its parent to that parent's successor, as things stand before the move. So moving Lyon or Nice from North to East in 2025 keeps it there after 2026, and is refused if East closes in 2028. `next_change` still gives the date of the merge, and `move_during` keeps to its period.

Only the links and merges decide this, and not the calls that made them. So **a move that you entered to that same successor, on the very date of the merge, is run through too.** If you move Lyon to South in 2026, merge North into South in 2026, and then move Lyon to East in 2025, it stays under East.

## Questions
| Call | What it returns |
|-|-|
| `tree_on(date)` | The whole tree, with `roots`, `children(node)` and `outline()`, which lists each node and its depth as an indented report would. |
| `place(node, date)` | `:absent`, `:root` or `:under(parent)`. A merged node is absent. There are also `is_alive(node, date)` and `next_change(node, date)`. |
| `chain(node, date)` | The node and then its ancestors, or an empty list if it isn't alive. |
| `children(node, date)` | The nodes directly under it. |
| `lifetime(node)` | The periods when it's alive. |
| `periods_under(node, ancestor)` | The periods when it's anywhere under that ancestor. |
| `links_of(node)`, `links()` | One node's links, or everyone's, each with a `node`, a `parent` and a `period`. |
| `successor(node, date)` | The living node that stands for it, or none. |
| `merges()` | Every `Merge`, each with a `source`, a `target` and a `period`. |

To save a hierarchy, store its `links()` and its `merges()` in tables, or in a record of yours that's Json or Bytes. `Hierarchy.from_links(links, merges)` loads them in any order. It refuses links that overlap or don't form a forest, and merges that overlap a life or another merge of their source, or lead in a circle. It doesn't follow merges, so a link's parent has to be alive. Links that were saved without merges load by `from_links(links)`, so **start saving the merges before you make one,** or its source will come back as simply closed. To keep the order of roots and siblings, load them in the order that `links()` gave.

## Totals
`totals(facts, credit)` adds up facts whose amounts are Ints, Decimals, floats or Durations. In its result, `total(node)` includes what's under the node, `own(node)` doesn't, and `nodes()` lists all that were credited, including any that have since closed.

| Credit | A fact counts toward |
|-|-|
| `:then` | Its node's successor on the fact's date, and the ancestors that this had then. |
| `:on(date)` | Its node's successor on that date, and the ancestors that this has then. |
| `:on_or_inherited(date)` | The same. But if there's no such successor, the fact passes up the chain that `:then` would give it, to the first node that has a successor on that date, and counts toward that successor. |

A fact is never dropped. If one has no chain, the call fails with `Unplaced`, which gives its position in the list, its own node, and a date on which that node has no successor. That's the fact's own date for `:then`, and the chosen one for `:on`. For `:on_or_inherited`, it's the fact's own date if its node has no successor then, and otherwise the chosen one. `credited_chain(node, date, credit)` returns one fact's chain, so you can set such facts aside first, or work out something other than a sum.

Amounts are added with `+`, in the order of the list. The call panics if a running total of integers, Decimals or Durations overflows, even if later facts would bring it back. A Duration holds about 320 million hours, which 100,000 people work in two years, so total such times as Ints of seconds. A total of floats is rounded, and can reach infinity.

## Speed
A fact or a `chain` takes one lookup for each ancestor. A move climbs from the new parent once for each time that its chain changes during the period. `tree_on` looks at every node. `children`, `remove` and `merge` look at the children of their own date or period, and at most 128 others. They skip the links of other times in batches, so ten years of daily lists for a depot that gets 100 new parcels a day take well under a second. A backdated change takes longer for each later move of its node or its parent, so enter old history oldest first. `from_links` does that itself, whatever order the links are in. In bench/main.stet, a company of 100,000 nodes takes 200,000 moves in about half a second, and totals a million facts in a little over two.

A `successor`, or a fact, takes one more lookup for each merge that it follows. A merge writes a link for each of the source's children each time that the target's successor changes. Ten thousand merges of small teams in a company of 100,000 take about a tenth of a second. Long rows of teams that are each merged into the next cost more, since every member needs a link to each later team. A row of 1,000 teams of eight makes four million links, and takes 600 MB and from 2 to 5 seconds, whichever merge is entered first. If a row's merges are all on one date, few links are kept, but each merge still hands over everyone so far. A row of 2,000 teams of eight takes about 4 seconds and 30 MB.

An add or a move under a merged parent writes a link each time that the parent's successor changes. Adding 100,000 nodes under teams that merge, and moving each to another, takes about 0.4 seconds. Adding 1,000 nodes under the first of a row of 1,000 merges on different dates makes a million links, and takes about half a second, before or after the merges are entered.

## What's proved
The proofs are for Ints as ids, times and amounts. The calls that the demo makes are also proved for Texts, dates and Decimals. Other types, such as Moments, tuples, floats and Durations, run the same code, but aren't proved.

Each rule says what's true once a call has returned or been refused. The rules don't show that a call can't panic or run forever.

Always:
- On every date, no living node is under itself or under a parent that isn't alive, whatever calls were made. Nor do merges lead in a circle, and no node is both alive and merged.
- A refused change or merge affects nothing.

Adds, moves and removals:
- On each date of its period, an add or a move puts its node under the successor that its parent had before the change, or makes it a root if it was given no parent. A removal takes its node out. Each ends any merge of the node for that period, and changes no other place or merge.
- A `move` lasts until the first change of its node's place that isn't from a parent to that parent's successor, and changes nothing from then on.
- Each is refused exactly when it would leave a loop or an orphan, add a node that's alive, move one that isn't, or remove nothing.
- If the parent is alive throughout the period, merges make no difference to where the node goes, or to whether the change is refused.
- A refusal gives a true reason, and the whole of the first stretch of the change's period in which that reason holds. An add's or a move's refusal names the parent as you gave it.
- If several things are wrong, the node's own lifetime is reported first, then a parent with no successor, and then a loop. Only an add gives `:already_alive`, and only a move gives `:cycle`.
- If a removal would orphan several children, it names one of those that would be orphaned first. The period is that child's alone, so others may be orphans for longer.

Merges:
- A merge takes its source out, and records its target, for just the period that's described under Merges. The source's children of each date go under the target's successor, and no other place or merge changes.
- In that period the source has the target's successor. Outside it, no node's successor changes.
- A merge is refused exactly when one of its five reasons holds. The refusal gives the first of them, with the whole of its first stretch. If several children would be orphaned, it names one of the first, with that child's period alone.

Questions:
- `successor` gives a living node itself, a merged node its target's successor, and any other node none.
- `tree_on`, `chain`, `children`, `lifetime` and `periods_under` agree with each node's parent on every date. No node is listed twice. Periods come in order, and never touch or overlap.
- A date's `outline` has each living node once and no other. Roots have a depth of 0, and every other node is indented one step under its parent.

Saving and loading:
- `links` and `links_of` give a node exactly one link for each date when it's alive, with its parent of that date, and none for any other date. Those of `links_of` are in order, and only touch if their parents differ.
- `merges` gives a node exactly one row for each date when it's merged, with its target of that date, and none for any other date.
- `from_links` accepts links and merges, in any order, exactly when no node has two rows for one date, the links always form a forest, and the merges never lead in a circle. What it builds has those links and merges, and no others.
- A refused load names a real fault, which lasts for all of the period that it gives, and perhaps longer.
- A hierarchy's own links and merges always load, and give each node the same place and successor on every date.

Totals:
- Each fact is credited to one whole chain, as the table under Totals says. Each node's `total` and `own` are the sums of exactly the facts that are credited to it, and `nodes` lists just the credited nodes, once each.
- `totals` fails exactly when a fact has no chain. It names the first such fact, with the date that's described under Totals, on which its node has no successor.

## What's only tested
These are compared with a plain model that keeps a whole tree for each date, or checked by examples:
- The order of roots and siblings, in a tree and in its outline, and that a merge, a save and a load keep it.
- That the rows of `merges` are in order, and are joined where they touch and have the same target.
- Which fault a load is refused for if it has several, and how much of its period is named.
- Writing links and merges as JSON or bytes, and reading them back.
- The text of messages.
- That a total of Durations is exact unless it panics, and that one of floats is what `+` gives.
- How long a load takes, for a few shapes of long history with their links in several orders, how long 10,000 merges take, and how long adds and moves under merged parents take.
- That a long row of merges takes about as long in either order.
- How long it takes to find children where turnover is high, and that overwritten links give back their memory.
- That calls other than `chain` and `successor` come to an end, and that no call panics except as below.

Two things are checked at run time, and panic: a sum of integers, Decimals or Durations that overflows, and a period that's built by hand with no dates in it, or that starts at NaN. Each has a test.
