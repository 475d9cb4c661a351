import ./helpers { Org, between, co, outline, since }

// The fair is held three times, twice in a row under North, and then under South.
fn with_fair() -> Org {
  var org = co()
  org.add("Fair", "Lyon", between(2021, 2022))
  org.add("Fair", "North", between(2022, 2023))
  org.add("Fair", "South", since(2025))
  org
}

test "a chain runs from a node up to its root" {
  org = with_fair()
  expect org.chain("Fair", 2021) == ["Fair", "Lyon", "North", "Co"]
  expect org.chain("Fair", 2025) == ["Fair", "South", "Co"]
  expect org.chain("Co", 2025) == ["Co"]
  expect org.chain("Fair", 2024).is_empty() and org.chain("unknown", 2024).is_empty()
}

test "a lifetime is broken by a gap, and not by a change of parent" {
  expect with_fair().lifetime("Fair") == [between(2021, 2023), since(2025)]
  expect with_fair().lifetime("unknown").is_empty()
}

test "a period under an ancestor runs on while the route to it changes" {
  org = with_fair()
  expect org.periods_under("Fair", "Lyon") == [between(2021, 2022)]
  expect org.periods_under("Fair", "North") == [between(2021, 2023)]
  expect org.periods_under("Fair", "Co") == [between(2021, 2023), since(2025)]
}

test "a node is never under itself, its child or a stranger" {
  expect with_fair().periods_under("North", each("North", "Lyon", "South", "unknown")).is_empty()
  expect with_fair().periods_under("unknown", "Co").is_empty()
}

test "the tree on a date has the nodes that are alive then, under their parents of the time" {
  var org = with_fair()
  org.move("North", none, 2026)
  expect outline(org, 2019) == ""
  expect outline(org, 2021) == "Co -North --Lyon ---Fair --Lille -South -East"
  expect outline(org, 2024) == "Co -North --Lyon --Lille -South -East"
  expect outline(org, 2026) == "Co -South --Fair -East North -Lyon -Lille"
}

test "a node's children leave out those of other times" {
  org = with_fair()
  expect org.children("North", 2022).sorted() == ["Fair", "Lille", "Lyon"]
  expect org.children("North", 2023).sorted() == ["Lille", "Lyon"]
  expect org.children("Fair", 2022).is_empty()
}

test "a tree that's too deep for recursion can be outlined and climbed" {
  var org = Org.new()
  org.add("0", none, since(2020))
  for depth in 1..=100_000 { org.add("{depth}", "{depth - 1}", since(2020)) }
  expect org.tree_on(2020).outline().last()?.depth == 100_000
  expect org.chain("100000", 2020).size == 100_001
}
