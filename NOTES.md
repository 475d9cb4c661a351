# Notes

## Rules that must always hold
1. On every date the living nodes form a forest: none is under itself, or under a parent that isn't alive.
2. On no date do merges lead in a circle, and on no date is a node both alive and merged.
3. A change affects only its own node, and only during its own period. A merge also moves the source's children, and changes no node's place or successor outside its period. A refused change affects nothing.
4. A change is refused only for a real reason, and the refusal names the whole of the first stretch of the change's period in which that reason holds.
5. An add or a move whose parent is alive throughout its period has the same result as if that parent had no merges.
6. A move cancels no later change of parent but one to the old parent's successor, and has the same result after a save and a load as without one.
7. The tree on a date, and the periods that one node lay under another, agree with the links on every date.
8. Each fact is counted once for one living node and once for each ancestor in that node's chain. No fact is dropped or counted twice. A total of anything but floats is exact, or else the call panics.
9. A hierarchy's own links and merges always load, and keep each node's place and successor on every date. Other links are refused exactly when they overlap or don't form a forest, and other merges exactly when they overlap a life or another merge of their source, or lead in a circle.

## Other rules
Changes:
- A change goes by successors as they stand before it. So a merged node may be added again under itself, or under a node that's merged into it: if North is merged into South, adding North under North puts it under South.
- A move runs through each date on which its node only passes from its parent to that parent's successor, and the whole of that period is checked. It ends at any other change, including one from that successor back to a parent that lives again, or on to that parent's next target. `next_change` gives the date of a merge all the same.
- A move to the parent that a node already has is accepted, and records nothing.
- A removal takes out whatever part of its period the node is alive for. It's refused if there's none, even if the node is merged then, so that a misspelled name is noticed.
- Adding or removing a merge's source replaces the merge during that change's period, and gives no children back. Outside that period, a merge outlasts even the removal of all of its source's or its target's life.
- A merge also takes the children that were due to arrive later in its period. Touching merges with the same source and target are joined.

Refusals:
- An add, a move or a removal is refused for the first of these, even if another comes earlier in time: the node's own lifetime (`:already_alive` or `:not_alive`), a move that names the node as its own parent (`:cycle`), a parent with no successor or a removed node with a child (`:orphan`), and a move whose parent's successor is the node or is under it (`:cycle`).
- A merge is refused for the first of these five: the source isn't alive on the date (`:not_alive`, until it next is), it's the target (`:merge_cycle`), the target isn't alive on the date (`:not_alive`), a child would be orphaned as the target has no successor (`:orphan`), and the target, or a node that it's merged into, is the source or is under it (`:merge_cycle`).
- A refusal names the parent or the target as it was given, and its stretch runs on through any change of successor. If North merges into South in 2026, moving South to North in 2024 gets "moving South under North would form a loop from 2026 on".
- If a removal or a merge would orphan several children, the refusal names one of the earliest, with that child's stretch alone. Which of several tied ones it names isn't promised.

Totals:
- With `:on(date)`, a fact's own date isn't looked at, so it may be from before its node began.
- `Unplaced` gives the first fact that has no chain, by its position and its own node. Its date is the fact's own for `:then`, and the chosen one for `:on`. For `:on_or_inherited`, it's the fact's own if the node has no successor then, as when the fact is from after the node closed, and otherwise the chosen one.
- Amounts are added in the order of the list. A total of floats rounds without warning, and can reach infinity.

Loading and asking:
- A load is refused for an overlap of links if there's one, and otherwise for the first link that lacks its parent or closes a loop. If the links are right, it's refused for the first merge that overlaps a life, overlaps another merge (`:already_merged`) or closes a circle. Each list is taken in the order of its starts, and ties in the order given.
- A refused load names a period that lies within one link or merge, so the fault may begin earlier or last longer.
- A load doesn't follow merges, so it refuses a link to a parent that isn't alive, even if that parent is merged.
- A question about a node that was never added gets an empty answer, and isn't a failure.
- Periods and a node's links come in order. Those with no gap between them are joined, unless they're links with different parents.
- Roots and siblings in a tree are in the order in which they were first added, or after a load, that of their first links. A node that's removed or merged for its whole life is forgotten, so it comes last if it's added again.
