// Checks that a load takes about as long for each link, however long a node's history is, whatever
// is under that node, and in whatever order the links come.

import hierarchy { Link, Period }
import random
import ./support/harness { Org, Stopwatch, report }

const link_count = 40_000

// This leaves room for a busy machine. Work that grows with the square of the links is far over it.
const max_slowdown = 20

// In each, a barge moves between two ports every day.
type Shape = empty | laid_up_every_night | with_crates | with_boxes_in_crates
type Order = as_saved | oldest_first | newest_first | by_name | shuffled

fn build(shape: Shape) -> Org {
  var org = Org.new()
  for node in ["east", "west", "barge"] { org.add(node, none, Period.since(0)) }

  (days, crates) = match shape {
    :empty | :laid_up_every_night => (link_count, 0)
    :with_crates | :with_boxes_in_crates => (link_count / 10, link_count / 2)
  }

  for crate in 0..crates {
    org.add("crate {crate}", "barge", Period.since(0))
    if shape == :with_boxes_in_crates { org.add("box {crate}", "crate {crate}", Period.since(0)) }
  }

  for day in 0..days {
    org.move("barge", if day % 2 == 0 { "east" } else { "west" }, day * 24)
    if shape == :laid_up_every_night {
      org.remove("barge", Period.between(day * 24 + 12, day * 24 + 24))
    }
  }

  org
}

fn links_in_order(org: Org, order: Order) -> List<Link<Text, Int>> {
  var links = org.links(), rng = random.new(1)
  match order {
    :as_saved => {}
    :oldest_first => links.sort_by(link => link.period.start)
    :newest_first => links.sort_by(link => -link.period.start)
    :by_name => links.sort_by(link => link.node[..])
    :shuffled => rng.shuffle(edit links)
  }

  links
}

fn time_to_load(links: [Link<Text, Int>]) -> Duration {
  watch = Stopwatch.new()
  org = Org.from_links(links)
  elapsed = watch.elapsed()
  if org.links().size != links.size { panic("the load lost links") }
  elapsed
}

// How many times slower these links load than as many nodes that have one link each.
fn slowdown(links: [Link<Text, Int>]) -> Int {
  var plain = Org.new()
  plain.add("0", none, Period.since(0))
  for node in 1..links.size { plain.add("{node}", "0", Period.since(0)) }
  time_to_load(links) / time_to_load(plain.links())
}

fn problem_of(shape: Shape) -> Text? {
  org = build(shape)
  for order in Order.all {
    links = links_in_order(org, order)

    // One slow load may be the machine's fault, so it gets a second try.
    if slowdown(links) <= max_slowdown { continue }
    times = slowdown(links)
    if times > max_slowdown { return "{order} is {times} times slower than plain links" }
  }

  none
}

fn main() -> u8 { report(Shape.all, problem_of) }
