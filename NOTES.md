# Notes

## Open questions about the spec
- **Where does a fact go if its node doesn't exist on the chosen date,** as when last year's sales are restated after their team has closed? The spec only says that each fact has exactly one chain. Dropping the fact would lose money, and placing it would be a guess, so the totals are refused. A caller may ask instead that it go to the nearest of its ancestors of the time that does exist on that date. A fact that's dated after its node closed, such as a late refund, has no such ancestors, so it's refused even then. It could go to the node's last ones instead.
- **Does a move dated last spring cancel the moves that were recorded after it?** Here it doesn't: it lasts until the node's next recorded change. A caller who wants to replace those gives the move a period.
- **Should a move be remembered once it no longer changes the parent?** Here it isn't, since the spec stores parents over periods, and not events. If a move planned for 2028 is brought forward to 2026, nothing is left at 2028, and a move in 2027 runs through that date. Remembering it would mean keeping and saving links that touch and have the same parent.
- **Where does a node go back to after a temporary move?** Here it's the parent that it had when that move was entered. Lend Lyon from North to South for 2030, and then move it to East in 2027, and it returns to North in 2031, with no warning. Returning it to East would mean keeping and saving which moves are temporary.
- **Should a total that overflows be a failure that the caller can catch?** Here it's a panic, even if later facts would bring it back. Real data can get there: two years of 100,000 people's hours don't fit in a Duration. A failure would need a checked sum for each type of amount.
- **Should floats be allowed as amounts?** Here they are, and they round without warning, so 20 million F32 facts of 1 total 16,777,216. Refusing them would leave only exact totals.
- **Should a refused load name the whole of its fault?** Here it names a part that lies within one link. If a node's links for 2020 until 2022 and for 2022 on both lack their parent, it names 2020 until 2022. Naming all of it would take a second pass over the links.
- **Can a node live more than once?** Here it can, so a lifetime may have gaps, as when a territory is closed and later reopened.

## Rules that must always hold
1. On no date is a node under itself, directly or through others.
2. On no date is a living node under a parent that isn't alive.
3. A change affects only its own node, and only during its own period. A refused change affects nothing.
4. A change is refused only for a real reason, and the refusal names the whole of the first stretch of the change's period in which that reason holds.
5. The tree on a date, and the periods that one node lay under another, agree with the links on every date.
6. Each fact is counted once for its node and once for each ancestor in one chain. No fact is dropped or counted twice. A total of anything but floats is exact, or else the call panics.
7. A hierarchy's own links always load, and keep each node's place on every date. Other links are refused exactly when they overlap or don't form a forest.

## Other rules
- If a change has several things wrong with it, the refusal is for the first of these in this order, even if another comes earlier in time: the node's own lifetime, a node that's its own new parent, the parent's lifetime, and any other loop.
- If a removal would orphan several children, the refusal names one of those that would be orphaned first.
- A load is refused for an overlap if there's one, and otherwise for the first link that lacks its parent or closes a loop. Links are taken in the order of their starts, and those that start together in the order of the list. The period lies within that one link, so the fault may begin earlier or last longer.
- Adding a node under itself is refused as an orphan, since that parent isn't alive.
- A removal is refused if the node isn't alive at any time in its period, so that a misspelled name is noticed. If it's alive for part of the period, that part is removed.
- A move to the parent that a node already has is accepted, and records nothing. Stretches with the same parent are joined, so a later `move` runs through the date where they met.
- With `:on(date)`, a fact's own date isn't looked at, so it may be from before its node began.
- A question about a node that was never added gets an empty answer, and isn't a failure.
- Roots and siblings in a tree are in the order in which they were first added. A node that's removed for its whole life is forgotten, so it comes last if it's added again. A load takes the nodes in the order of their first links, so links that are loaded as `links` gave them keep the order. The order of `Hierarchy.children` isn't promised.
