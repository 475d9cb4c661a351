// Which links and merges load, and what the others are refused for.

import hierarchy { Link, Merge, Period, Reason, Refusal }
import random
import ./helpers {
  Org, between, co, co_with_merge, complaint, link, merge, refusal, refused, sale, since,
}
import ./model { Date, Model, Node, SmallOrg, date_count, kind_of, node_count, random_period }

fn load_refusal(links: [Link<Text, Int>], merges: [Merge<Text, Int>] = []) -> Refusal<Text, Int>? {
  refused(() => { _ = Org.from_links(links, merges) })
}

test "links load even if each of two nodes was once the other's parent" {
  org = Org.from_links([
    link("a", "b", between(2020, 2022)),
    link("a", none, since(2022)),
    link("b", "a", since(2022)),
    link("b", none, between(2020, 2022)),
  ])
  expect org.chain("a", 2021) == ["a", "b"] and org.chain("b", 2022) == ["b", "a"]
}

test "links that overlap, lack a parent or form a loop don't load" {
  expect load_refusal([link("a", none, between(2020, 2023)), link("a", none, since(2022))])
    == refusal(:already_alive("a"), between(2022, 2023))
  expect load_refusal([link("a", "b", since(2020)), link("b", none, since(2021))])
    == refusal(:orphan("a", "b"), between(2020, 2021))
  expect load_refusal([link("a", "b", since(2020)), link("b", "a", since(2020))])
    == refusal(:cycle("b", "a"), since(2020))
}

test "no links load as an empty hierarchy, and a link that's repeated is refused" {
  expect Org.from_links([]).links().is_empty()
  expect load_refusal([link("a", none, since(2020)), link("a", none, since(2020))])
    == refusal(:already_alive("a"), since(2020))
}

test "a load is refused for an overlap first, and else for the oldest link that can't be made" {
  orphans = [link("a", "b", since(2022)), link("a", "b", between(2020, 2022))].list()
  expect load_refusal(orphans) == refusal(:orphan("a", "b"), between(2020, 2022))
  expect load_refusal(orphans.reversed()) == refusal(:orphan("a", "b"), between(2020, 2022))
  expect load_refusal(orphans + [link("a", none, since(2030))])
    == refusal(:already_alive("a"), since(2030))
}

test "a merge loads after its target has closed, but not while its source is alive" {
  var org = co()
  org.merge("East", "South", 2026)
  org.remove("South", since(2030))
  expect Org.from_links(org.links(), org.merges()).merges() == [merge("East", "South", since(2026))]
  expect load_refusal(org.links(), [merge("East", "South", since(2025))])
    == refusal(:already_alive("East"), between(2025, 2026))
}

test "a merge loads even if its source and its target have no life left" {
  var org = co()
  org.merge("East", "South", 2020)
  org.remove("South", since(2020))
  var loaded = Org.from_links(org.links(), org.merges())
  loaded.add("South", "Co", since(2030))
  expect loaded.successor("East", 2029) is none and loaded.successor("East", 2030) == "South"
}

test "a merge with a misspelled target loads, and inherited facts then go to an ancestor" {
  saved = co_with_merge()
  org = Org.from_links(
    saved.links(),
    saved.merges().map(right => Merge { ..right, target: "Suoth" }),
  )
  expect org.place("Lyon", 2030) == :under("South") and org.successor("North", 2030) is none
  expect complaint(org, sale("North", 2025, 1), :on(2030))
    == "fact 0 can't be counted, as North isn't alive on 2030"
  expect org.totals([sale("North", 2025, 1)], :on_or_inherited(2030)).nodes() == ["Co"]
}

test "merges that overlap or lead in a circle don't load" {
  expect load_refusal(co().links(), [
    merge("a", "Co", since(2022)),
    merge("a", "Co", between(2020, 2023)),
  ]) == refusal(:already_merged("a"), between(2022, 2023))
  expect load_refusal(co().links(), [merge("a", "a", since(2020))])
    == refusal(:merge_cycle("a", "a"), since(2020))
  expect load_refusal(co().links(), [
    merge("c", "a", since(2022)),
    merge("a", "b", between(2020, 2024)),
    merge("b", "c", since(2020)),
  ]) == refusal(:merge_cycle("c", "a"), between(2022, 2024))
  expect "{refusal(:already_merged("a"), since(2020))}" == "a is already merged from 2020 on"
}

test "a link to a parent that's merged doesn't load" {
  org = co_with_merge()
  expect load_refusal(org.links() + [link("Nice", "North", since(2024))], org.merges())
    == refusal(:orphan("Nice", "North"), since(2026))
}

// These three take far longer than a test may if a load's work grows faster than its links do.
test "a ship that has moved daily for ten years loads with 100,000 crates aboard" {
  var org = Org.new()
  for node in ["east", "west", "ship"] { org.add(node, none, since(0)) }
  for crate in 0..100_000 { org.add("{crate}", "ship", since(0)) }
  for day in 0..3650 {
    org.move("ship", if day % 2 == 0 { "east" } else { "west" }, day)
  }

  links = org.links()
  expect Org.from_links(links).links() == links
}

test "a node's 100,000 links load with the newest first" {
  var org = Org.new()
  for node in ["east", "west", "van"] { org.add(node, none, since(0)) }
  for hour in 0..100_000 {
    org.move("van", if hour % 2 == 0 { "east" } else { "west" }, hour)
  }

  expect Org.from_links(org.links().reversed()).links_of("van") == org.links_of("van")
}

test "a chain of 100,000 nodes that was closed and reopened loads" {
  var org = Org.new()
  for period in [between(0, 1), since(2)] {
    org.add("0", none, period)
    for depth in 1..100_000 { org.add("{depth}", "{depth - 1}", period) }
  }

  links = org.links()
  expect Org.from_links(links).links() == links
}

test "any links load exactly if they're a forest" (links: List<Link<Node, Date>>) {
  _ = expect_right_load(links, [])
}

// Generated links nearly always overlap or lack a parent, so they seldom get as far as a loop.
test "links that are nearly right load exactly if they're a forest" {
  var outcomes = Set<Text>(), rng = random.new(1)
  for _ in 0..500 {
    outcomes.add(expect_right_load(nearly_right_links(edit rng), []))
  }

  expect outcomes == Set.of(["loaded", "already alive", "orphan", "own parent", "loop"])
}

test "any links and merges load exactly if they're right" (
  links: List<Link<Node, Date>>,
  merges: List<Merge<Node, Date>>,
) {
  _ = expect_right_load(links, merges)
}

test "a few merges load exactly if they overlap nothing and lead in no circle" {
  var outcomes = Set<Text>(), rng = random.new(1)
  for _ in 0..2000 {
    links = [Link<Node, Date> { node: 0, parent: none, period: random_period(edit rng) }]
    var merges = List<Merge<Node, Date>>()
    for _ in 0..4 {
      source: Node = rng.below(node_count)
      merges.push(Merge { source, target: rng.below(node_count), period: random_period(edit rng) })
    }

    outcomes.add(expect_right_load(links, merges))
  }

  expect outcomes
    == Set.of(["loaded", "already alive", "already merged", "own target", "merge loop"])
}

// Each node has two links that meet, and is under lower nodes, apart from a few slips.
fn nearly_right_links(edit rng: random.Rng) -> List<Link<Node, Date>> {
  var links = List<Link<Node, Date>>()
  for node in 0..node_count {
    moved: Date = 1 + rng.below(date_count - 1)
    for period in [Period<Date> { start: 0, end: moved }, Period.since(moved)] {
      link = Link<Node, Date> { node, parent: Node.of(rng.below(node + 1) - 1), period }
      match rng.below(40) {
        0 => {}
        1 => links.push(Link { ..link, period: Period<Date>.since(rng.below(date_count)) })
        2..=7 => links.push(Link { ..link, parent: Node.of(rng.below(node_count)) })
        else => links.push(link)
      }
    }
  }

  rng.shuffle(edit links)
  links
}

// Judges a load by looking at each date in turn, and returns what kind of outcome it had.
fn expect_right_load(links: [Link<Node, Date>], merges: [Merge<Node, Date>]) -> Text {
  var plain = Model.new()
  for link in links {
    for date in link.period.start..(link.period.end else date_count) {
      plain.places[date][link.node] = if link.parent is some(above) { :under(above) } else { :root }
    }
  }

  // Of two merges that overlap, this keeps the older, as a load would have when it met a circle.
  for merge in reverse merges.sorted_by(merge => merge.period.start) {
    for date in merge.period.start..(merge.period.end else date_count) {
      plain.targets[date][merge.source] = merge.target
    }
  }

  org = SmallOrg.from_links(links, merges) catch refusal {
    for date in refusal.period.start..(refusal.period.end else date_count) {
      expect faults(links, merges, plain, date).has(refusal.reason)
    }

    return kind_of(refusal.reason)
  }

  for date in 0..date_count {
    expect faults(links, merges, plain, date).is_empty()
    for node in 0..node_count {
      expect org.place(node, date) == plain.places[date][node]
      expect org.successor(node, date) == plain.successor(node, date)
    }
  }

  "loaded"
}

fn faults(
  links: [Link<Node, Date>],
  merges: [Merge<Node, Date>],
  plain: Model,
  date: Date,
) -> List<Reason<Node>> {
  var found = List<Reason<Node>>()
  for node in 0..node_count {
    if links.count(link => link.node == node and link.period.has(date)) > 1 {
      found.push(:already_alive(node))
    }

    if merges.count(merge => merge.source == node and merge.period.has(date)) > 1 {
      found.push(:already_merged(node))
    }

    if plain.targets[date][node] is some(target) {
      if plain.is_alive(node, date) { found.push(:already_alive(node)) }
      if plain.merged_into(node, date).has(node) { found.push(:merge_cycle(node, target)) }
    }

    :under(parent) = plain.places[date][node] else continue
    if not plain.is_alive(parent, date) { found.push(:orphan(node, parent)) }
    if plain.ancestors(node, date).has(node) { found.push(:cycle(node, parent)) }
  }

  found
}
