# Notes

## Open questions about the spec
- **If a merge would orphan several children, whose stretch does its refusal name?** Here it's that of the one child that's named, as for a removal, even if another child would be an orphan for longer. Otherwise the refusal would be false of that child for part of its period.
- **Should a load refuse a merge whose source or target has no links?** Here it doesn't, since a node can be removed for its whole life after a merge, and what's saved always has to load. So a misspelled name in a hand-edited merge isn't noticed until a fact has no chain.

## Rules that must always hold
1. On no date is a node under itself, directly or through others.
2. On no date is a living node under a parent that isn't alive.
3. A change affects only its own node, and only during its own period. A merge also moves the source's children, and changes no node's place or successor outside its period. A refused change affects nothing.
4. A change is refused only for a real reason, and the refusal names the whole of the first stretch of the change's period in which that reason holds. If a merge's source isn't alive, that stretch lasts until it next is.
5. The tree on a date, and the periods that one node lay under another, agree with the links on every date.
6. Each fact is counted once for one living node and once for each ancestor in that node's chain. No fact is dropped or counted twice. A total of anything but floats is exact, or else the call panics.
7. A hierarchy's own links and merges always load, and keep each node's place and successor on every date. Other links are refused exactly when they overlap or don't form a forest, and other merges exactly when they overlap a life or another merge of their source, or lead in a circle.
8. On no date do merges lead in a circle, and on no date is a node both alive and merged.

## Other rules
Changes:
- A node can live more than once, so a lifetime may have gaps.
- A backdated move lasts until the node's next recorded change, and cancels no later move. To replace those, give the move a period.
- A move isn't remembered once it no longer changes the parent. So a move to the parent that a node already has is accepted, and records nothing. Stretches with the same parent are joined, and a later `move` runs through the date where they met.
- After a temporary move, a node goes back to the parent that it had when that move was entered, even if it has since been given an earlier move.
- If an add, a move or a removal has several things wrong with it, the refusal is for the first of these in this order, even if another comes earlier in time: the node's own lifetime, a node that's its own new parent, the parent's lifetime, and any other loop.
- If a removal would orphan several children, the refusal names one of those that would be orphaned first.
- Adding a node under itself is refused as an orphan, since that parent isn't alive.
- A removal is refused if the node isn't alive at any time in its period, so that a misspelled name is noticed. If it's alive for part of the period, that part is removed.

Merges:
- A merge runs from its date until the source's next life or merge that's already recorded, or else forever. In that period the source isn't alive, and is merged into the target. Touching stretches with the same target are joined.
- On any date, a living node is its own successor, a merged node has its target's successor, and any other node has none.
- On each date of a merge's period, whatever was directly under the source is under the target's successor instead. Those are ordinary links, so a backdated move of such a child ends where they begin.
- A merge is refused for the first of these, each judged as things stand before it: the source isn't alive on the date; it's the target; the target isn't alive on the date; a child would be orphaned as the target has no successor; the target, or a node that it's merged into, is the source or is under it. The fourth names the target, and one of the children orphaned first.
- Adding or removing the source replaces its merge during that change's period, and gives no children back. A removal of just a time when it's merged is refused, since it isn't alive then.
- A node that's merged from the first date of its only life counts as removed for its whole life. A merge outlasts the removal of all of its source's or its target's life.

Totals:
- A fact is credited to its node's successor, on the fact's date or on the chosen one. If there's none, the totals are refused, naming the fact's own node.
- With inheritance, a fact whose node has no successor on the chosen date goes up the chain that it had on its own date, to the first node that does have one, and is credited to that successor. A fact that's dated after its node closed without a merge has no such chain, so it's refused even then.
- With `:on(date)`, a fact's own date isn't looked at, so it may be from before its node began.
- A total that overflows is a panic, and not a failure, even if later facts would bring it back.
- Floats are allowed as amounts, and round without warning.

Loading and asking:
- A load is refused for an overlap of links if there's one, and otherwise for the first link that lacks its parent or closes a loop. If the links are right, it's refused for the first merge that overlaps a life, overlaps another merge or closes a circle. Rows are taken in the order of their starts, and those that start together in the order of their list.
- A refused load names a period that lies within one link or merge, so the fault may begin earlier or last longer.
- Links that are loaded without their merges give the same trees, with each source simply closed.
- A question about a node that was never added gets an empty answer, and isn't a failure.
- Roots and siblings in a tree are in the order in which they were first added, also after a merge. A node that's removed for its whole life is forgotten, so it comes last if it's added again. A load takes the nodes in the order of their first links, so links that are loaded as `links` gave them keep the order. The order of `Hierarchy.children` isn't promised.
