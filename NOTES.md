# Notes

## Rules that must always hold
1. On no date is a node under itself, directly or through others.
2. On no date is a living node under a parent that isn't alive.
3. A change affects only its own node, and only during its own period. A merge also moves the source's children, and changes no node's place or successor outside its period. A refused change affects nothing.
4. A change is refused only for a real reason, and the refusal names the whole of the first stretch of the change's period in which that reason holds. If a merge's source isn't alive, that stretch lasts until it next is.
5. The tree on a date, and the periods that one node lay under another, agree with the links on every date.
6. Each fact is counted once for one living node and once for each ancestor in that node's chain. No fact is dropped or counted twice. A total of anything but floats is exact, or else the call panics.
7. A hierarchy's own links and merges always load, and keep each node's place and successor on every date. Other links are refused exactly when they overlap or don't form a forest, and other merges exactly when they overlap a life or another merge of their source, or lead in a circle.
8. On no date do merges lead in a circle, and on no date is a node both alive and merged.
9. An add or a move whose parent is alive throughout its period has the same result as if that parent had no merges.
10. A move cancels no later change of parent but one to the old parent's successor, and has the same result after a save and a load as without one.

## Other rules
Changes:
- A node can live more than once, so a lifetime may have gaps.
- On each date of its period, an add, a move or a temporary move puts the node under the successor of the parent that it names, as things stand before the change. That parent may be merged already.
- If that parent has no successor on some date of the period, the change is refused as an orphan. The refusal names the parent as it was given, and the whole first stretch in which it has no successor.
- A move is refused as a loop if the parent's successor is the node, or is under it. That refusal names the parent as it was given too, and its stretch runs on through any change of successor. If North merges into South in 2026, moving South to North in 2024 gets "moving South under North would form a loop from 2026 on".
- A move runs through each date on which its node only passes from its parent to that parent's successor, as things stand before the move. It ends at any other change of parent, or when the node's life ends, and the whole of that period is checked. To replace later moves, give the move a period.
- Only the links and merges decide where a move ends. So it also runs through a move to the old parent's successor that was entered for the very date of the merge. It ends where the node goes from that successor back to a parent that lives again, or on to that parent's next target.
- A move isn't remembered once it no longer changes the parent. So a move to the parent that a node already has is accepted, and records nothing. Stretches with the same parent are joined, and a later `move` runs through the date where they met.
- After a temporary move, a node goes back to the parent that it had when that move was entered, even if it has since been given an earlier move.
- If an add, a move or a removal has several things wrong with it, the refusal is for the first of these in this order, even if another comes earlier in time: the node's own lifetime, a node that's named as its own new parent, a parent with no successor, and any other loop.
- If a removal or a merge would orphan several children, the refusal names one of those that would be orphaned first. Which one isn't promised.
- A merged node may be added again under itself, or under a node that's merged into it, since the parent's successors are those from before the change. If North is merged into South, adding North under North puts it under South. Adding a node under itself is refused as an orphan if it has no successor at some time in the period.
- A removal is refused if the node isn't alive at any time in its period, so that a misspelled name is noticed. If it's alive for part of the period, that part is removed.

Merges:
- A merge runs from its date until the source's next life or merge that's already recorded, or else forever. In that period the source isn't alive, and is merged into the target. Touching stretches with the same target are joined.
- On any date, a living node is its own successor, a merged node has its target's successor, and any other node has none.
- On each date of a merge's period, whatever was directly under the source is under the target's successor instead.
- A merge is refused for the first of these, each judged as things stand before it: the source isn't alive on the date; it's the target; the target isn't alive on the date; a child would be orphaned as the target has no successor; the target, or a node that it's merged into, is the source or is under it. The fourth names the target, and one of the children orphaned first.
- If a merge would orphan several children, its refusal gives the stretch of the one child that it names, even if another would be an orphan for longer.
- Adding or removing the source replaces its merge during that change's period, and gives no children back. A removal of just a time when it's merged is refused, since it isn't alive then.
- A node that's merged from the first date of its only life counts as removed for its whole life. A merge outlasts the removal of all of its source's or its target's life.

Totals:
- A fact is credited to its node's successor, on the fact's date or on the chosen one. If there's none, the totals are refused, naming the fact's own node.
- With inheritance, a fact whose node has no successor on the chosen date goes up the chain that it had on its own date, to the first node that does have one, and is credited to that successor. A fact that's dated after its node closed without a merge has no such chain, so it's refused even then, and the refusal gives the fact's own date.
- With `:on(date)`, a fact's own date isn't looked at, so it may be from before its node began.
- A total that overflows is a panic, and not a failure, even if later facts would bring it back.
- Floats are allowed as amounts, and round without warning.

Loading and asking:
- A load is refused for an overlap of links if there's one, and otherwise for the first link that lacks its parent or closes a loop. If the links are right, it's refused for the first merge that overlaps a life, overlaps another merge or closes a circle. Rows are taken in the order of their starts, and those that start together in the order of their list.
- A load doesn't follow merges, so it refuses a link to a parent that isn't alive, even if that parent is merged.
- A load accepts a merge whose source or target has no links. So a misspelled name in a hand-edited merge isn't noticed by the load.
- A refused load names a period that lies within one link or merge, so the fault may begin earlier or last longer.
- Links that are loaded without their merges give the same trees, with each source simply closed.
- A question about a node that was never added gets an empty answer, and isn't a failure.
- Roots and siblings in a tree are in the order in which they were first added, also after a merge. A node that's removed for its whole life is forgotten, so it comes last if it's added again. A load takes the nodes in the order of their first links, so links that are loaded as `links` gave them keep the order. The order of `Hierarchy.children` isn't promised.
