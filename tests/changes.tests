import ./helpers { Org, acme, between, refusal, refused, since }

test "a node is alive for the period that it was added for" {
  var org = acme()
  org.add("fair", "south", between(2022, 2024))
  expect org.place("fair", 2021) == :absent and org.place("fair", 2024) == :absent
  expect org.place("fair", 2022) == :under("south") and org.place("acme", 2022) == :root
  expect org.place("unknown", 2022) == :absent
}

test "a node can live again, but not twice at once" {
  var org = acme()
  org.add("fair", "south", between(2022, 2024))
  org.add("fair", "north", between(2026, 2028))
  expect refused(() => org.add("fair", "acme", since(2023)))
    == refusal(:already_alive("fair"), between(2023, 2024))
  expect not org.is_alive("fair", 2025)
}

test "a node can't be added before its parent begins, or outlast it" {
  var org = acme()
  org.add("fair", "south", between(2022, 2024))
  expect refused(() => org.add("stall", "fair", between(2021, 2023)))
    == refusal(:orphan("stall", "fair"), between(2021, 2022))
  expect refused(() => org.add("stall", "fair", since(2022)))
    == refusal(:orphan("stall", "fair"), since(2024))
  org.add("stall", "fair", between(2022, 2024))
}

test "a node can't be added under itself, or under one that was never added" {
  var org = Org.new()
  parent = each("fair", "unknown")
  expect refused(() => org.add("fair", parent, since(2020)))
    == refusal(:orphan("fair", parent), since(2020))
}

test "a refusal says what's wrong, and when" {
  expect "{refusal(:already_alive("oslo"), since(2020))}" == "oslo is already alive from 2020 on"
  expect "{refusal(:orphan("oslo", "north"), between(2020, 2021))}"
    == "oslo would be left without its parent north from 2020 until 2021"
}
