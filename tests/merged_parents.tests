// Adds and moves that name a parent that is merged, or is going to be.

import ./helpers { Org, between, co, link, refusal, refused, since }

// North merges into South in 2026.
fn planned() -> Org {
  var org = co()
  org.merge("North", "South", 2026)
  org
}

test "an add follows its parent's merge, whichever was entered first" {
  var org = planned(), other = co()
  org.add("Nice", "North", since(2024))
  expect org.links_of("Nice")
    == [link("Nice", "North", between(2024, 2026)), link("Nice", "South", since(2026))]

  other.add("Nice", "North", since(2024))
  other.merge("North", "South", 2026)
  expect org.links() == other.links()
}

test "an add may name a parent that's merged already" {
  var org = planned()
  org.add("Nice", "North", since(2027))
  expect org.links_of("Nice") == [link("Nice", "South", since(2027))]
  expect org.periods_under("Nice", "North").is_empty()
}

test "an add that ends as the merge begins is only under its parent" {
  var org = planned()
  org.add("Nice", "North", between(2024, 2026))
  expect org.links_of("Nice") == [link("Nice", "North", between(2024, 2026))]
}

test "an add is under its parent while that lives again" {
  var org = planned()
  org.add("North", "Co", between(2028, 2030))
  org.add("Nice", "North", since(2027))
  expect org.links_of("Nice") == [
    link("Nice", "South", between(2027, 2028)),
    link("Nice", "North", between(2028, 2030)),
    link("Nice", "South", since(2030)),
  ]
}

test "an add can't outlast its parent's successors" {
  var org = co()
  org.merge("East", "South", 2026)
  org.remove("South", since(2030))
  expect refused(() => org.add("Nice", "East", since(2024)))
    == refusal(:orphan("Nice", "East"), since(2030))
  expect org.lifetime("Nice").is_empty()

  org.add("Nice", "East", between(2024, 2030))
  expect org.links_of("Nice")
    == [link("Nice", "East", between(2024, 2026)), link("Nice", "South", between(2026, 2030))]
}

test "an orphan's stretch runs on while the parent passes from one closed target to another" {
  var org = co()
  org.merge("East", "South", 2030)
  org.merge("East", "Lyon", 2026)
  org.remove("Lyon", since(2028))
  org.remove("South", between(2029, 2032))
  expect refused(() => org.add("Nice", "East", since(2024)))
    == refusal(:orphan("Nice", "East"), between(2028, 2032))
}

test "a node that's added again goes under the successor that its parent had before" {
  var org = planned()
  org.merge("South", "East", 2028)
  org.add("South", each("North", "South"), between(2029, 2031))
  expect org.links_of("South")
    == [link("South", "Co", between(2020, 2028)), link("South", "East", between(2029, 2031))]
  expect org.successor("North", 2029) == "South"
}

test "a closed node can't be added under one that's merged into it" {
  var org = co()
  org.merge("East", "South", 2026)
  org.remove("South", since(2028))
  expect refused(() => org.add("South", "East", since(2029)))
    == refusal(:orphan("South", "East"), since(2029))
}

test "a move follows one merge after another, and is the same after a save and a load" {
  var org = co()
  org.add("Metz", "Co", since(2020))
  org.merge("South", "East", 2028)
  org.merge("North", "South", 2026)
  if each(false, true) { org = Org.from_links(org.links(), org.merges()) }
  org.move("Metz", "North", 2024)
  expect org.links_of("Metz") == [
    link("Metz", "Co", between(2020, 2024)),
    link("Metz", "North", between(2024, 2026)),
    link("Metz", "South", between(2026, 2028)),
    link("Metz", "East", since(2028)),
  ]
  expect Org.from_links(org.links(), org.merges()).links() == org.links()
}

test "a temporary move follows its parent's merge, and then goes back" {
  var org = planned()
  org.move_during("East", "North", between(2025, 2027))
  expect org.links_of("East") == [
    link("East", "Co", between(2020, 2025)),
    link("East", "North", between(2025, 2026)),
    link("East", "South", between(2026, 2027)),
    link("East", "Co", since(2027)),
  ]
}

test "a backdated move runs through the links by which an add followed a merge" {
  var org = planned()
  org.add("Nice", "North", since(2024))
  org.move("Nice", "East", 2025)
  expect org.links_of("Nice")
    == [link("Nice", "North", between(2024, 2025)), link("Nice", "East", since(2025))]
}

test "a move to a merged parent whose successor the node is under records nothing" {
  var org = planned()
  org.move("Lyon", "North", 2028)
  expect org.links() == planned().links()
}

test "a move is refused if its parent's successor is the node, or is under it" {
  var org = planned()
  expect refused(() => org.move("South", "North", 2024))
    == refusal(:cycle("South", "North"), since(2026))

  // The loop is through North until 2026, and then through South.
  org.move_during("North", "East", between(2025, 2026))
  org.move_during("South", "East", between(2026, 2029))
  before = org.links()
  expect refused(() => org.move("East", "North", 2024))
    == refusal(:cycle("East", "North"), between(2025, 2029))
  expect org.links() == before
}

test "a move is refused for a parent with no successor, ahead of an earlier loop" {
  var org = co()
  org.merge("East", "South", 2028)
  org.merge("East", "North", 2026)
  org.remove("South", between(2030, 2032))
  expect refused(() => org.move("North", "East", 2024))
    == refusal(:orphan("North", "East"), between(2030, 2032))
}
