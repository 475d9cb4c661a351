# hierarchy
This is a Stet package for things that get moved around a tree, such as teams, sales territories and product categories. It keeps each node's lifetime and parents over time, so a move can take effect last spring or next year. You can ask for the tree on any date, and total dated facts under the ancestors that they had then or have on a date that you choose.

On every date the living nodes form a forest. A change that would leave a loop or an orphan, even years later, is refused with the period concerned.

## An example
Add the package to your program with `stet add DIR me/hierarchy`, where DIR is this folder.

```stet
import me/hierarchy { Fact, Hierarchy, Period }

fn main() {
  // Nodes are named by Texts here, and time is counted in years.
  var org = Hierarchy<Text, Int>.new()
  org.add("Co", none, Period.since(2020))
  org.add("North", "Co", Period.since(2020))
  org.add("South", "Co", Period.since(2020))
  org.add("Lyon", "North", Period.since(2020))
  org.move("Lyon", "South", 2026)
  Console.print("In 2027, Lyon's chain is {org.chain("Lyon", 2027).join(", ")}")

  // This would be harmless in 2022, but not once Lyon has moved.
  org.move("South", "Lyon", 2022) catch refusal { Console.print("Refused: {refusal}") }

  sales: List<Fact<Text, Int, Int>> = [
    Fact { node: "Lyon", date: 2025, amount: 40 },
    Fact { node: "Lyon", date: 2026, amount: 2 },
  ]

  Console.print("South sold {org.totals(sales, :then).total("South")}")
  Console.print("Restated for 2026, it sold {org.totals(sales, :on(2026)).total("South")}")
}
```

It prints this:

```text
In 2027, Lyon's chain is Lyon, South, Co
Refused: moving South under Lyon would form a loop from 2026 on
South sold 2
Restated for 2026, it sold 42
```

An id can be anything that's a key of a Map, and a time can be of any ordered type, such as a `time.Date` or a `(year, quarter)` tuple. demo/main.stet is a longer example, with dates and money, and `stet doc hierarchy.stet -v` describes every call.

## Making changes
`Period.since(start)` never ends. `Period.between(start, end)` leaves out its end, and fails unless the start comes first. A parent of `none` makes a node a root, and a node that moves takes its descendants with it.

| Call | What it does |
|-|-|
| `add(node, parent, period)` | It brings a node to life, for any period when it isn't alive already. |
| `move(node, parent, date)` | It changes the parent from that date until the node's next move, or the end of its life. |
| `move_during(node, parent, period)` | It changes the parent for exactly that period, in place of any moves in it, as for a loan. |
| `remove(node, period)` | It takes the node out for that period. Move its children away first. |
| `merge(source, target, date)` | It closes the source and gives its children to the target, until the source's next life or merge, if one is recorded. |

A change that's refused affects nothing. It fails with a `Refusal`, which prints as a sentence and has a `reason` and a `period`. To make several changes or none, make them to a draft (`var draft = org`), and then keep it (`org = draft`).

A node's *successor* is the living node that stands for it on a date. A living node is its own successor, a merged node has its target's, and any other node has none. Children go to the successor, so if North merges into South in 2026, a node that you add or move under North is under South from 2026 on. A node that you move out of North in 2025 stays where you sent it.

## Asking questions
| Call | What it returns |
|-|-|
| `tree_on(date)` | The whole tree, with `roots`, `children(node)` and an `outline()` of each node and its depth. |
| `place(node, date)` | `:absent`, `:root` or `:under(parent)`. See also `is_alive` and `next_change`. |
| `chain(node, date)` | The node and then its ancestors, or nothing if it isn't alive. |
| `children(node, date)` | The nodes directly under it, in no promised order. |
| `successor(node, date)` | Its successor, or none. |
| `lifetime(node)` | The periods when it's alive. |
| `periods_under(node, ancestor)` | The periods when it's anywhere under that ancestor. |
| `links_of(node)` | Its parents, each with a period. |

## Totaling facts
`totals(facts, credit)` adds up Ints, Decimals, floats or Durations. In its result, `total(node)` includes what's under the node, `own(node)` doesn't, and `nodes()` lists all that were credited.

| Credit | A fact counts toward |
|-|-|
| `:then` | Its node's successor on the fact's date, and the ancestors that this had then. |
| `:on(date)` | Its node's successor on the chosen date, and the ancestors that this has then. |
| `:on_or_inherited(date)` | The same. If there's no such successor, the fact passes up its `:then` chain to the first node that has one, and counts toward that successor and its ancestors. |

A fact is never dropped. If one has no chain to count toward, the call fails with `Unplaced`, which names it. `credited_chain(node, date, credit)` returns one fact's chain, so you can set such facts aside first.

## Saving and loading
Store `links()` and `merges()` in tables, or in a record of yours that's Json or Bytes. `Hierarchy.from_links(links, merges)` loads them in any order, and refuses any that overlap or would leave a loop or an orphan. Load them in the order that `links()` gave to keep the order of roots and siblings. If there are no merges, `from_links(links)` is enough.

## Surprises
The hierarchy keeps each node's parent on each date, and not the calls that you made. That explains most of these.

- **A move that's dated within a loan ends with the loan.** If Lyon is lent from North until 2027, and you then move it to East in 2026, it still goes back to North in 2027. It does that after a move that's dated before the loan, too. To make a loan permanent, give the move a period, as in `move_during("Lyon", "South", Period.since(2026))`.
- **A move that no longer changes the parent is forgotten.** Move Lyon to South in 2028, and then to South in 2026. A move to East in 2027 now lasts forever, and not until 2028.
- **A move on the date of a merge can be taken for part of it.** Move Lyon to South in 2026, and merge North into South in 2026. If you then move Lyon to East in 2025, it stays under East.
- **A new team needs a new id.** Adding a merged id again takes its old facts back from the target, in totals on any date in its new life.
- **Calling off a merge doesn't bring the children back.** Add the source again from the merge's date, and then move each child back yourself.
- **A load doesn't notice a misspelled or missing merge.** Its source then has no successor, so `:on` refuses the source's facts, and `:on_or_inherited` gives them to an ancestor with no warning. Always save the merges with the links.
- **A draft copies the whole hierarchy,** so making one for each small change is slow.
- **A running total that overflows panics,** even if later facts would bring it back. A Duration holds about 320 million hours, which 100,000 people work in two years, so total such times as Ints of seconds.

## Speed
In bench/main.stet, a company of 100,000 nodes takes 200,000 moves in about half a second, and totals a million facts in about two. A backdated change takes longer for each later move of its node or its parent, so enter old history oldest first, as `from_links` does by itself. Finding a parent's children stays quick however many it has had at other times.

A long series of teams that each merge into the next is costly, since every member needs a link to each later team. A series of 1,000 teams of eight takes 600 MB and from 2 to 5 seconds. If the merges are all on one date it takes little memory, but the time still grows with the square of its length.

## What's proved
The proofs are for Ints as ids, times and amounts. The calls that the demo makes are also proved for Texts, dates and Decimals. Other types run the same code, but aren't proved. Each proof is about a call that returns or is refused.

- Whatever calls are made, the living nodes form a forest on every date, merges never lead in a circle, and no node is both alive and merged.
- Each add, move, removal and merge does what's described above for just its own period, and changes nothing else. If it's refused, it changes nothing at all.
- An add, a move or a removal is refused exactly when it would leave a loop or an orphan, add a node that's alive, move one that isn't, or remove nothing. A merge is refused exactly when one of the five reasons in NOTES.md holds.
- A refused change gives the first reason that holds, in the order in NOTES.md, with the whole of its first stretch. An orphan that it names is one of the earliest.
- `successor`, `tree_on`, `chain`, `children`, `lifetime`, `periods_under`, `links_of`, `links` and `merges` agree with each node's parent or target on every date, and list nothing twice. The periods of a node's life, or under an ancestor, come in order and never touch. An outline has each living node once, one step under its parent.
- A hierarchy's own links and merges always load, and give each node the same place and successor on every date. Others load exactly when no node has two of them for one date and they leave no loop or orphan. A refused load names a real fault.
- Each fact is credited to the one whole chain that the table above gives it, and each total is the sum of exactly the facts that are credited to its node. `totals` fails exactly when a fact has no chain, and names the first such fact, with a date on which its node has no successor.

## What's only tested
These are compared with a plain model that keeps a whole tree for each date, or checked by examples and scripts:
- Roots and siblings keep their order, also through a merge, a save and a load.
- `merges` gives its periods in order, and joins those that touch and have the same target.
- A load with several faults is refused for the one that NOTES.md says, and names the expected part of its period.
- Links and merges can be written as JSON or bytes and read back, and messages have the expected text.
- A total of Durations is exact unless it panics, and one of floats is what `+` gives.
- Loads, merges, changes under merged parents and searches for children finish in good time at large sizes, and overwritten links give back their memory.
- Calls come to an end, which is only proved of `chain` and `successor`.
- No call panics, except for a total that overflows, or a period that's built by hand and is empty or starts at NaN. Those are checked at run time.
