# hierarchy
A Stet package for things that get moved around a tree, such as teams, sales territories and product categories. It keeps each node's lifetime and parents over time, so a move can take effect last spring or next year. On every date the living nodes form a forest, and a change that would leave a loop or an orphan on any date is refused with the period concerned.

Add it to a program with `stet add DIR me/hierarchy`, where DIR is this folder.

```stet
import me/hierarchy { Fact, Hierarchy, Period }

fn main() {
  // Nodes are named by Texts here, and time is counted in years.
  var org = Hierarchy<Text, Int>.new()
  org.add("North", none, Period.since(2020))
  org.add("South", none, Period.since(2020))
  org.add("Lyon", "North", Period.since(2020))
  org.move("Lyon", "South", 2026)

  // Prints "moving South under Lyon would form a loop from 2026 on".
  org.move("South", "Lyon", 2022) catch refusal { Console.print("{refusal}") }

  // Prints "[from 2020 until 2026]".
  Console.print("{org.periods_under("Lyon", "North")}")

  sales: List<Fact<Text, Int, Int>> = [
    Fact { node: "Lyon", date: 2025, amount: 40 },
    Fact { node: "Lyon", date: 2026, amount: 2 },
  ]

  Console.print("{org.totals(sales, :then).total("South")}")  // 2
  Console.print("{org.totals(sales, :on(2026)).total("South")}")  // 42
}
```

A node's id can be anything that's a key of a Map. A time can be of any ordered type, such as a `time.Date`, a Moment, a number or a `(year, quarter)` tuple. demo/main.stet is a longer example, with dates and money.

## Periods
`Period.since(start)` never ends. `Period.between(start, end)` includes its start and not its end, and fails with `EmptyPeriod` unless the start comes first. A period has `start`, `end`, `has(date)` and `overlap(other)`.

## Changes
A parent of `none` makes the node a root. A node that moves takes its descendants with it.

| Call | What it does |
|-|-|
| `add(node, parent, period)` | Brings a node to life. It can be added again for a period when it isn't alive. |
| `move(node, parent, date)` | Changes its parent from that date until the next date when its parent changes or its life ends, which is `next_change(node, date)`. |
| `move_during(node, parent, period)` | Changes its parent for exactly that period, in place of any moves in it. |
| `remove(node, period)` | Takes it out for that period. `Period.since(date)` closes it for good. |

So a backdated `move` leaves later moves in force, with one exception. The hierarchy keeps each node's parent on each date, and not the calls that you made, so a move leaves no trace once the node has the same parent just before it. Say that Lyon is under North. Move it to South in 2028, and then to South in 2026, and it has one link to South, from 2026 on. A move to East in 2027 then lasts forever, and not until 2028. To choose when a move ends, use `move_during`.

The return at the end of a `move_during` counts as a later move. If Lyon is lent from North to South for 2030, and is then moved to East in 2027, it still goes back to North in 2031.

Each change may fail with a `Refusal`, which prints as a sentence, and has a `period` and a `reason`:

| Reason | During that period |
|-|-|
| `:cycle(node, parent)` | The node would be under itself. |
| `:orphan(child, parent)` | The child would be alive, and its parent wouldn't. |
| `:already_alive(node)` | The node to be added is alive. |
| `:not_alive(node)` | The node to be moved or removed isn't. |

Each change has to leave a forest by itself, so move a node's children before you close it. To make several changes or none, make them to a copy (`var draft = org`), and then keep it (`org = draft`).

## Questions
| Call | What it returns |
|-|-|
| `tree_on(date)` | The whole tree, with `roots`, `children(node)` and `outline()`, which lists each node and its depth as an indented report would. |
| `place(node, date)` | `:absent`, `:root` or `:under(parent)`. There are also `is_alive(node, date)` and `next_change(node, date)`. |
| `chain(node, date)` | The node and then its ancestors, or an empty list if it isn't alive. |
| `children(node, date)` | The nodes directly under it. |
| `lifetime(node)` | The periods when it's alive. |
| `periods_under(node, ancestor)` | The periods when it's anywhere under that ancestor. |
| `links_of(node)`, `links()` | One node's links, or everyone's, each with a `node`, a `parent` and a `period`. |

To save a hierarchy, store its `links()` in a table, or in a record of yours that's Json or Bytes. `Hierarchy.from_links(links)` loads them in any order, and refuses them if they overlap or don't form a forest. To keep the order of roots and siblings, load them in the order that `links()` gave.

## Totals
`totals(facts, credit)` adds up facts whose amounts are Ints, Decimals, floats or Durations. In its result, `total(node)` includes what's under the node, `own(node)` doesn't, and `nodes()` lists all that were credited, including any that have since closed.

| Credit | A fact counts toward |
|-|-|
| `:then` | Its node, and the ancestors that it had on the fact's date. |
| `:on(date)` | Its node, and the ancestors that it has on that date. |
| `:on_or_inherited(date)` | The same. But if its node isn't alive on that date, the fact passes to the nearest of its ancestors of the time that is. |

A fact is never dropped. If one has no chain, the call fails with `Unplaced`, which gives its position in the list. `credited_chain(node, date, credit)` returns one fact's chain, so you can set such facts aside first, or work out something other than a sum.

Amounts are added with `+`, in the order of the list. The call panics if a running total of integers, Decimals or Durations overflows, even if later facts would bring it back. A Duration holds about 320 million hours, which 100,000 people work in two years, so total such times as Ints of seconds. A total of floats is rounded, and can reach infinity.

## Speed
A fact or a `chain` takes one lookup for each ancestor. A move climbs from the new parent once for each time that its chain changes during the period. `tree_on` looks at every node, and `children` and `remove` look at every node that was ever a child of theirs. A backdated change takes longer for each later move of its node or its parent, so enter old history oldest first. `from_links` does that itself, whatever order the links are in. In bench/main.stet, a company of 100,000 nodes takes 200,000 moves in about half a second, and totals a million facts in a little over two.

## What's proved
Changes:
- On every date, no living node is under itself or under a parent that isn't alive, whatever calls were made.
- A change puts its node where it was asked to for its period, and affects no other node or date. A refused change affects nothing.
- A change is refused exactly when making it would leave a loop or an orphan, add a node that's alive, move one that isn't, or remove nothing.
- A refusal's period is the whole of the first stretch, within the change's period, in which its reason holds.
- The reason fits the call, so only `add` gives `:already_alive`, and only a move gives `:cycle`. The node's own lifetime is reported before its parent's, and that before a loop. A removal names a child that would be orphaned no later than any other.

Questions:
- `tree_on`, `chain`, `children`, `lifetime` and `periods_under` agree with each node's parent on every date. No node is listed twice. Periods come in order, and never touch or overlap.
- A date's `outline` has each living node once and no other. A root's depth is 0, and any other row is one deeper than the nearest shallower row above it, which is its parent's.

Saving and loading:
- `links` and `links_of` give a node exactly one link for each date when it's alive, with its parent of that date, and none for any other date. Those of `links_of` are in order, and only touch if their parents differ.
- `from_links` accepts links, in any order, exactly when they don't overlap and form a forest on every date. What it builds has those links and no others. If it refuses them, they have the fault that it names on every date of the period that it names, though that may be only part of the time when they have it.
- So a hierarchy's own links always load, and put each node where it was on every date.

Totals:
- Each fact is credited to one whole chain, as the table above says. Each node's `total` and `own` are the sums of exactly the facts that are credited to it, and `nodes` lists just the credited nodes, once each.
- `totals` fails exactly when a fact has no chain. It names the first such fact, with the fact's own date for `:then`, and otherwise the chosen date.

The proofs are checked with Ints for ids, times and amounts, and also with Texts, dates and Decimals for the calls that the demo makes. They don't cover floats or Durations. They're about calls that return.

## What's only tested
These are compared with a plain model that keeps a whole tree for each date, or checked by examples:
- The order of roots and siblings, in a tree and in its outline, and that a save and a load keep it.
- Which fault a load is refused for if it has several, and how much of its period is named.
- Writing links as JSON or bytes, and reading them back.
- The text of messages.
- That a total of Durations is exact unless it panics, and that one of floats is what `+` gives.
- How long a load takes, for a few shapes of long history with their links in several orders.
- That calls come to an end. Only the climb from a node to its root is proved to.

Two things are checked at run time, and panic: a sum of integers, Decimals or Durations that overflows, and a period that's built by hand with no dates in it, or that starts at NaN. Each has a test.
