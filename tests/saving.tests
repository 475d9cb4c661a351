// What `links` and `merges` give, and what a save and a load keep.

import bytes { Bytes }
import hierarchy { Hierarchy, Link, Merge, Period }
import json { Json }
import time { Date }
import ./helpers { Org, between, co, link, merge, sale, since }

test "a node's links are joined where its parent stays the same" {
  var org = co()
  org.move("Lyon", "North", 2022)
  org.move("Lyon", none, 2024)
  org.remove("Lyon", between(2026, 2027))
  expect org.links_of("Lyon") == [
    link("Lyon", "North", between(2020, 2024)),
    link("Lyon", none, between(2024, 2026)),
    link("Lyon", none, since(2027)),
  ]
}

test "merges are joined where they touch and have the same target" {
  var org = co()
  org.merge("East", "South", 2028)
  org.merge("East", "North", 2026)
  org.merge("East", "North", 2024)
  expect org.merges()
    == [merge("East", "North", between(2024, 2028)), merge("East", "South", since(2028))]
}

test "one merge after another survives a save and a load, also in reverse order" {
  var org = co()
  org.merge("South", "East", 2028)
  org.merge("North", "South", 2026)
  loaded = if each(false, true) {
    Org.from_links(org.links().reversed(), org.merges().reversed())
  } else {
    Org.from_links(org.links(), org.merges())
  }

  expect loaded.periods_under("Lyon", "South") == [between(2026, 2028)]
  expect loaded.periods_under("Lyon", "East") == [since(2028)]
  expect [2025, 2026, 2028].filter_map(year => loaded.successor("North", year))
    == ["North", "South", "East"]
  expect loaded.totals([sale("North", 2024, 100)], :on(2029)).own("East") == 100
}

test "a node that's removed for its whole life and added again comes last, saved or not" {
  var org = Org.new()
  for node in ["a", "b", "c"] { org.add(node, none, since(2020)) }
  org.remove("a", since(2020))
  if each(false, true) { org = Org.from_links(org.links()) }
  org.add("a", none, since(2020))
  expect org.tree_on(2020).roots == ["b", "c", "a"]
  expect org.links().map(saved => saved.node) == ["b", "c", "a"]
}

test "a node that's closed and reopened keeps its position, saved or not" {
  var org = Org.new()
  for node in ["a", "b", "c"] { org.add(node, none, since(2020)) }
  org.remove("a", since(2021))
  if each(false, true) { org = Org.from_links(org.links()) }
  org.add("a", none, since(2022))
  expect org.tree_on(2022).roots == ["a", "b", "c"]
}

data SavedLinks { links: List<Link<Text, Date>> }
SavedLinks is Json, Bytes

test "links can be saved as JSON or bytes, and an empty period isn't read back" {
  var org = Hierarchy<Text, Date>.new()
  org.add("Co", none, Period.since(Date { year: 2020, month: 1, day: 1 }))
  text = json.encode(SavedLinks { links: org.links() })
  expect Hierarchy.from_links(json.decode<SavedLinks>(text).links).links() == org.links()
  expect bytes.try_decode<SavedLinks>(bytes.encode(SavedLinks { links: org.links() }))?.links
    == org.links()

  empty = `{"links":[{"node":"Co","period":{"start":"2020-01-01","end":"2020-01-01"}}]}`
  expect json.decode<SavedLinks>(empty) fails _
  expect json.decode<SavedLinks>(empty.replace(`"end":"2020`, `"end":"2021`)).links.size == 1
}

data Saved { links: List<Link<Text, Int>>, merges: List<Merge<Text, Int>> = [] }
Saved is Json, Bytes

test "merges can be saved as JSON or bytes, and links that were saved without any still load" {
  var org = co()
  org.merge("North", "South", 2026)
  saved = Saved { links: org.links(), merges: org.merges() }
  expect json.decode<Saved>(json.encode(saved)) == saved
  expect bytes.try_decode<Saved>(bytes.encode(saved)) == saved

  older =
    json.decode<Saved>(`{"links":[{"node":"Co","parent":null,"period":{"start":2020,"end":null}}]}`)
  expect Org.from_links(older.links, older.merges).successor("Co", 2020) == "Co"
}
