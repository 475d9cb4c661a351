// Adds, under parents that are alive and under those that are merged.

import ./helpers { Org, between, co, co_with_merge, link, refusal, refused, since }

test "a node is alive for the period that it was added for" {
  var org = co()
  org.add("Fair", "South", between(2022, 2024))
  expect org.place("Fair", 2021) == :absent and org.place("Fair", 2024) == :absent
  expect org.place("Fair", 2022) == :under("South") and org.place("Co", 2022) == :root
  expect org.place("unknown", 2022) == :absent
}

test "a node can live again, but not twice at once" {
  var org = co()
  org.add("Fair", "South", between(2022, 2024))
  org.add("Fair", "North", between(2026, 2028))
  expect refused(() => org.add("Fair", "Co", since(2023)))
    == refusal(:already_alive("Fair"), between(2023, 2024))
  expect not org.is_alive("Fair", 2025)
}

test "a node can't be added before its parent begins, or outlast it" {
  var org = co()
  org.add("Fair", "South", between(2022, 2024))
  expect refused(() => org.add("Stall", "Fair", between(2021, 2023)))
    == refusal(:orphan("Stall", "Fair"), between(2021, 2022))
  expect refused(() => org.add("Stall", "Fair", since(2022)))
    == refusal(:orphan("Stall", "Fair"), since(2024))
  org.add("Stall", "Fair", between(2022, 2024))
}

test "a node can't be added under itself, or under one that was never added" {
  var org = Org.new()
  parent = each("Fair", "unknown")
  expect refused(() => org.add("Fair", parent, since(2020)))
    == refusal(:orphan("Fair", parent), since(2020))
}

test "an add follows its parent's merge, whichever was entered first" {
  var org = co_with_merge(), other = co()
  org.add("Nice", "North", since(2024))
  expect org.links_of("Nice")
    == [link("Nice", "North", between(2024, 2026)), link("Nice", "South", since(2026))]

  other.add("Nice", "North", since(2024))
  other.merge("North", "South", 2026)
  expect org.links() == other.links()
}

test "an add may name a parent that's merged already" {
  var org = co_with_merge()
  org.add("Nice", "North", since(2027))
  expect org.links_of("Nice") == [link("Nice", "South", since(2027))]
  expect org.periods_under("Nice", "North").is_empty()
}

test "an add that ends as the merge begins is only under its parent" {
  var org = co_with_merge()
  org.add("Nice", "North", between(2024, 2026))
  expect org.links_of("Nice") == [link("Nice", "North", between(2024, 2026))]
}

test "an add is under its parent while that lives again" {
  var org = co_with_merge()
  org.add("North", "Co", between(2028, 2030))
  org.add("Nice", "North", since(2027))
  expect org.links_of("Nice") == [
    link("Nice", "South", between(2027, 2028)),
    link("Nice", "North", between(2028, 2030)),
    link("Nice", "South", since(2030)),
  ]
}

test "an add can't outlast its parent's successors" {
  var org = co()
  org.merge("East", "South", 2026)
  org.remove("South", since(2030))
  expect refused(() => org.add("Nice", "East", since(2024)))
    == refusal(:orphan("Nice", "East"), since(2030))
  expect org.lifetime("Nice").is_empty()

  org.add("Nice", "East", between(2024, 2030))
  expect org.links_of("Nice")
    == [link("Nice", "East", between(2024, 2026)), link("Nice", "South", between(2026, 2030))]
}

test "an orphan's stretch runs on while the parent passes from one closed target to another" {
  var org = co()
  org.merge("East", "South", 2030)
  org.merge("East", "Lyon", 2026)
  org.remove("Lyon", since(2028))
  org.remove("South", between(2029, 2032))
  expect refused(() => org.add("Nice", "East", since(2024)))
    == refusal(:orphan("Nice", "East"), between(2028, 2032))
}

test "a node that's added again goes under the successor that its parent had before" {
  var org = co_with_merge()
  org.merge("South", "East", 2028)
  org.add("South", each("North", "South"), between(2029, 2031))
  expect org.links_of("South")
    == [link("South", "Co", between(2020, 2028)), link("South", "East", between(2029, 2031))]
  expect org.successor("North", 2029) == "South"
}

test "a closed node can't be added under one that's merged into it" {
  var org = co()
  org.merge("East", "South", 2026)
  org.remove("South", since(2028))
  expect refused(() => org.add("South", "East", since(2029)))
    == refusal(:orphan("South", "East"), since(2029))
}
