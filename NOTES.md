# Notes

## Open questions about the spec
- **Where does a fact go if its node doesn't exist on the chosen date,** as when last year's sales are restated after their team has closed? The spec only says that each fact has exactly one chain. Dropping the fact would lose money, and placing it would be a guess, so the totals are refused. A caller may ask instead that it go to the nearest of its ancestors of the time that does exist on that date.
- **Does a move dated last spring cancel the moves that were recorded after it?** Here it doesn't: it lasts until the node's next recorded change. A caller who wants to replace those gives the move a period.
- **Can a node live more than once?** Here it can, so a lifetime may have gaps, as when a territory is closed and later reopened.

## Rules that must always hold
1. On no date is a node under itself, directly or through others.
2. On no date is a living node under a parent that isn't alive.
3. A change affects only its own node, and only during its own period. A refused change affects nothing.
4. A change is refused only for a real reason, and the reason holds on every date of the period that the refusal names.
5. The tree on a date, and the periods that one node lay under another, agree with the links on every date.
6. Each fact is counted once for its node and once for each ancestor in one chain. No fact is dropped or counted twice.
