import bytes { Bytes }
import hierarchy { Hierarchy, Link, Period }
import json { Json }
import time { Date }
import ./helpers { Org, between, co, link, refusal, refused, since }

test "a node's links are joined where its parent stays the same" {
  var org = co()
  org.move("Lyon", "North", 2022)
  org.move("Lyon", none, 2024)
  org.remove("Lyon", between(2026, 2027))
  expect org.links_of("Lyon") == [
    link("Lyon", "North", between(2020, 2024)),
    link("Lyon", none, between(2024, 2026)),
    link("Lyon", none, since(2027)),
  ]
}

test "links load even if each of two nodes was once the other's parent" {
  org = Org.from_links([
    link("a", "b", between(2020, 2022)),
    link("a", none, since(2022)),
    link("b", "a", since(2022)),
    link("b", none, between(2020, 2022)),
  ])
  expect org.chain("a", 2021) == ["a", "b"] and org.chain("b", 2022) == ["b", "a"]
}

test "a node that's removed for its whole life and added again comes last, saved or not" {
  var org = Org.new()
  for node in ["a", "b", "c"] { org.add(node, none, since(2020)) }
  org.remove("a", since(2020))
  if each(false, true) { org = Org.from_links(org.links()) }
  org.add("a", none, since(2020))
  expect org.tree_on(2020).roots == ["b", "c", "a"]
  expect org.links().map(saved => saved.node) == ["b", "c", "a"]
}

test "a node that's closed and reopened keeps its position, saved or not" {
  var org = Org.new()
  for node in ["a", "b", "c"] { org.add(node, none, since(2020)) }
  org.remove("a", since(2021))
  if each(false, true) { org = Org.from_links(org.links()) }
  org.add("a", none, since(2022))
  expect org.tree_on(2022).roots == ["a", "b", "c"]
}

fn load_refusal(links: [Link<Text, Int>]) -> hierarchy.Refusal<Text, Int>? {
  refused(() => { _ = Org.from_links(links) })
}

test "links that overlap, lack a parent or form a loop don't load" {
  expect load_refusal([link("a", none, between(2020, 2023)), link("a", none, since(2022))])
    == refusal(:already_alive("a"), between(2022, 2023))
  expect load_refusal([link("a", "b", since(2020)), link("b", none, since(2021))])
    == refusal(:orphan("a", "b"), between(2020, 2021))
  expect load_refusal([link("a", "b", since(2020)), link("b", "a", since(2020))])
    == refusal(:cycle("b", "a"), since(2020))
}

test "no links load as an empty hierarchy, and a link that's repeated is refused" {
  expect Org.from_links([]).links().is_empty()
  expect load_refusal([link("a", none, since(2020)), link("a", none, since(2020))])
    == refusal(:already_alive("a"), since(2020))
}

test "a load is refused for an overlap first, and else for the oldest link that can't be made" {
  orphans = [link("a", "b", since(2022)), link("a", "b", between(2020, 2022))].list()
  expect load_refusal(orphans) == refusal(:orphan("a", "b"), between(2020, 2022))
  expect load_refusal(orphans.reversed()) == refusal(:orphan("a", "b"), between(2020, 2022))
  expect load_refusal(orphans + [link("a", none, since(2030))])
    == refusal(:already_alive("a"), since(2030))
}

data Saved { links: List<Link<Text, Date>> }
Saved is Json, Bytes

test "links can be saved as JSON or bytes, and an empty period isn't read back" {
  var org = Hierarchy<Text, Date>.new()
  org.add("Co", none, Period.since(Date { year: 2020, month: 1, day: 1 }))
  text = json.encode(Saved { links: org.links() })
  expect Hierarchy.from_links(json.decode<Saved>(text).links).links() == org.links()
  expect bytes.try_decode<Saved>(bytes.encode(Saved { links: org.links() }))?.links == org.links()

  empty = `{"links":[{"node":"Co","period":{"start":"2020-01-01","end":"2020-01-01"}}]}`
  expect json.decode<Saved>(empty) fails _
  expect json.decode<Saved>(empty.replace(`"end":"2020`, `"end":"2021`)).links.size == 1
}
