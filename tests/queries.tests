import ./helpers { Org, acme, between, outline, since }

// The fair is held three times, twice in a row in the north, and then in the south.
fn with_fair() -> Org {
  var org = acme()
  org.add("fair", "oslo", between(2021, 2022))
  org.add("fair", "north", between(2022, 2023))
  org.add("fair", "south", since(2025))
  org
}

test "a chain runs from a node up to its root" {
  org = with_fair()
  expect org.chain("fair", 2021) == ["fair", "oslo", "north", "acme"]
  expect org.chain("fair", 2025) == ["fair", "south", "acme"]
  expect org.chain("acme", 2025) == ["acme"]
  expect org.chain("fair", 2024).is_empty() and org.chain("unknown", 2024).is_empty()
}

test "a lifetime is broken by a gap, and not by a change of parent" {
  expect with_fair().lifetime("fair") == [between(2021, 2023), since(2025)]
  expect with_fair().lifetime("unknown").is_empty()
}

test "a period under an ancestor runs on while the route to it changes" {
  org = with_fair()
  expect org.periods_under("fair", "oslo") == [between(2021, 2022)]
  expect org.periods_under("fair", "north") == [between(2021, 2023)]
  expect org.periods_under("fair", "acme") == [between(2021, 2023), since(2025)]
}

test "a node is never under itself, its child or a stranger" {
  expect with_fair().periods_under("north", each("north", "oslo", "south", "unknown")).is_empty()
  expect with_fair().periods_under("unknown", "acme").is_empty()
}

test "the tree on a date has the nodes that are alive then, under their parents of the time" {
  var org = with_fair()
  org.move("north", none, 2026)
  expect outline(org, 2019) == ""
  expect outline(org, 2021) == "acme -north --oslo ---fair -south"
  expect outline(org, 2024) == "acme -north --oslo -south"
  expect outline(org, 2026) == "acme -south --fair north -oslo"
}

test "a node's children leave out those of other times" {
  org = with_fair()
  expect org.children("north", 2022).sorted() == ["fair", "oslo"]
  expect org.children("north", 2023) == ["oslo"]
  expect org.children("fair", 2022).is_empty()
}

test "a tree that's too deep for recursion can be outlined and climbed" {
  var org = Org.new()
  org.add("0", none, since(2020))
  for depth in 1..=100_000 { org.add("{depth}", "{depth - 1}", since(2020)) }
  expect org.tree_on(2020).outline().last()?.depth == 100_000
  expect org.chain("100000", 2020).size == 100_001
}
