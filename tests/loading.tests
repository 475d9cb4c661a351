// Loads links and merges that may be wrong, and judges the outcome by looking at each date in turn.

import hierarchy { Link, Merge, Period, Reason }
import random
import ./model { Date, Model, Node, Org, date_count, node_count, random_period }

test "any links load exactly if they're a forest" (links: List<Link<Node, Date>>) {
  _ = expect_right_load(links, [])
}

// Generated links nearly always overlap or lack a parent, so they seldom get as far as a loop.
test "links that are nearly right load exactly if they're a forest" {
  var outcomes = Set<Text>(), rng = random.new(1)
  for _ in 0..500 {
    outcomes.add(expect_right_load(nearly_right_links(edit rng), []))
  }

  expect outcomes == Set.of(["loaded", "overlap", "orphan", "own parent", "loop"])
}

test "any links and merges load exactly if they're right" (
  links: List<Link<Node, Date>>,
  merges: List<Merge<Node, Date>>,
) {
  _ = expect_right_load(links, merges)
}

test "a few merges load exactly if they overlap nothing and lead in no circle" {
  var outcomes = Set<Text>(), rng = random.new(1)
  for _ in 0..2000 {
    links = [Link<Node, Date> { node: 0, parent: none, period: random_period(edit rng) }]
    var merges = List<Merge<Node, Date>>()
    for _ in 0..4 {
      source: Node = rng.below(node_count)
      merges.push(Merge { source, target: rng.below(node_count), period: random_period(edit rng) })
    }

    outcomes.add(expect_right_load(links, merges))
  }

  expect outcomes == Set.of(["loaded", "overlap", "merged twice", "own target", "circle"])
}

// Each node has two links that meet, and is under lower nodes, apart from a few slips.
fn nearly_right_links(edit rng: random.Rng) -> List<Link<Node, Date>> {
  var links = List<Link<Node, Date>>()
  for node in 0..node_count {
    moved: Date = 1 + rng.below(date_count - 1)
    for period in [Period<Date> { start: 0, end: moved }, Period.since(moved)] {
      link = Link<Node, Date> { node, parent: Node.of(rng.below(node + 1) - 1), period }
      match rng.below(40) {
        0 => {}
        1 => links.push(Link { ..link, period: Period<Date>.since(rng.below(date_count)) })
        2..=7 => links.push(Link { ..link, parent: Node.of(rng.below(node_count)) })
        else => links.push(link)
      }
    }
  }

  rng.shuffle(edit links)
  links
}

// Returns what kind of outcome the load had.
fn expect_right_load(links: [Link<Node, Date>], merges: [Merge<Node, Date>]) -> Text {
  var plain = Model.new()
  for link in links {
    for date in link.period.start..(link.period.end else date_count) {
      plain.places[date][link.node] = if link.parent is some(above) { :under(above) } else { :root }
    }
  }

  // Of two merges that overlap, this keeps the older, as a load would have when it met a circle.
  for merge in reverse merges.sorted_by(merge => merge.period.start) {
    for date in merge.period.start..(merge.period.end else date_count) {
      plain.targets[date][merge.source] = merge.target
    }
  }

  org = Org.from_links(links, merges) catch refusal {
    for date in refusal.period.start..(refusal.period.end else date_count) {
      expect faults(links, merges, plain, date).has(refusal.reason)
    }

    return match refusal.reason {
      :already_alive(_) => "overlap"
      :already_merged(_) => "merged twice"
      :not_alive(_) => "not alive"
      :orphan(_, _) => "orphan"
      :cycle(node, parent) => if node == parent { "own parent" } else { "loop" }
      :merge_cycle(source, target) => if source == target { "own target" } else { "circle" }
    }
  }

  for date in 0..date_count {
    expect faults(links, merges, plain, date).is_empty()
    for node in 0..node_count {
      expect org.place(node, date) == plain.places[date][node]
      expect org.successor(node, date) == plain.successor(node, date)
    }
  }

  "loaded"
}

fn faults(
  links: [Link<Node, Date>],
  merges: [Merge<Node, Date>],
  plain: Model,
  date: Date,
) -> List<Reason<Node>> {
  var found = List<Reason<Node>>()
  for node in 0..node_count {
    if links.count(link => link.node == node and link.period.has(date)) > 1 {
      found.push(:already_alive(node))
    }

    if merges.count(merge => merge.source == node and merge.period.has(date)) > 1 {
      found.push(:already_merged(node))
    }

    if plain.targets[date][node] is some(target) {
      if plain.is_alive(node, date) { found.push(:already_alive(node)) }
      if plain.merged_into(node, date).has(node) { found.push(:merge_cycle(node, target)) }
    }

    :under(parent) = plain.places[date][node] else continue
    if not plain.is_alive(parent, date) { found.push(:orphan(node, parent)) }
    if plain.ancestors(node, date).has(node) { found.push(:cycle(node, parent)) }
  }

  found
}
