// Times the package on a large company, and on shapes that are hard for it.

import hierarchy { Fact, Hierarchy, Period }
import random

type Org = Hierarchy<Text, Int>

const node_count = 100_000
const days = 3650

fn name(number: Int) -> Text { "team {number}" }

fn timed(
  title: Str,
  work: fn() -> Int fails hierarchy.Refusal<Text, Int> | hierarchy.Unplaced<Text, Int>,
) {
  start = Clock.monotonic()
  answer = work()
  Console.print("{title}: {answer} in {(Clock.monotonic() - start).ms()} ms")
}

// Each node is under the one whose number is its own divided by `width`.
fn grow(edit org: Org, width: Int) -> Int {
  org.add(name(0), none, Period.since(0))
  for number in 1..node_count {
    org.add(name(number), name((number - 1) / width), Period.since(0))
  }

  node_count
}

fn company() {
  var org = Org.new(), rng = random.new(1)
  timed("nodes added", () => grow(edit org, 5))
  timed("moves made", () => {
    for _ in 0..200_000 {
      number = 6 + rng.below(node_count - 6)
      org.move(name(number), name(number / 5 - rng.below(number / 10 + 1)), rng.below(days))
    }

    200_000
  })

  facts = List.filled_by(1_000_000, _ => Fact {
    node: name(rng.below(node_count)),
    date: rng.below(days),
    amount: 1,
  })

  timed("facts totaled as they were", () => org.totals(facts, :then).total(name(0)))
  timed("facts restated", () => org.totals(facts, :on(days)).total(name(0)))
  timed("rows outlined", () => org.tree_on(days / 2).outline().size)
  timed("links reloaded", () => Org.from_links(org.links()).links().size)
  timed("nodes closed", () => {
    for number in reverse 0..node_count { org.remove(name(number), Period.since(days)) }
    node_count
  })
}

fn single_file() {
  var org = Org.new()
  timed("nodes added in one chain", () => grow(edit org, 1))
  timed("rows outlined", () => org.tree_on(0).outline().size)
  timed("links reloaded", () => Org.from_links(org.links()).links().size)
  timed("loop refused from day", () => {
    org.move(name(0), name(node_count - 1), 7) catch refusal { return refusal.period.start }
    panic("that's a loop")
  })
}

fn restless() {
  var org = Org.new()
  _ = grow(edit org, 5)
  timed("moves of one node", () => {
    for day in 0..100_000 { org.move(name(9), name(1 + day % 2), day) }
    100_000
  })

  timed("periods under one parent", () => org.periods_under(name(9), name(1)).size)
}

fn reentered() {
  var org = Org.new(), rng = random.new(1)
  _ = grow(edit org, node_count)
  timed("nodes erased and added again", () => {
    for _ in 0..100_000 {
      node = name(1 + rng.below(node_count - 1))
      org.remove(node, Period.since(0))
      org.add(node, name(0), Period.since(0))
    }

    100_000
  })

  timed("rows outlined", () => org.tree_on(0).outline().size)
}

fn main() {
  company()
  single_file()
  restless()
  reentered()
}
