import ./helpers { Org, acme, between, refusal, refused, since }

test "a node is alive for the period that it was added for" {
  var org = acme()
  org.add("fair", "south", between(2022, 2024))
  expect org.place("fair", 2021) == :absent and org.place("fair", 2024) == :absent
  expect org.place("fair", 2022) == :under("south") and org.place("acme", 2022) == :root
  expect org.place("unknown", 2022) == :absent
}

test "a node can live again, but not twice at once" {
  var org = acme()
  org.add("fair", "south", between(2022, 2024))
  org.add("fair", "north", between(2026, 2028))
  expect refused(() => org.add("fair", "acme", since(2023)))
    == refusal(:already_alive("fair"), between(2023, 2024))
  expect not org.is_alive("fair", 2025)
}

test "a node can't be added before its parent begins, or outlast it" {
  var org = acme()
  org.add("fair", "south", between(2022, 2024))
  expect refused(() => org.add("stall", "fair", between(2021, 2023)))
    == refusal(:orphan("stall", "fair"), between(2021, 2022))
  expect refused(() => org.add("stall", "fair", since(2022)))
    == refusal(:orphan("stall", "fair"), since(2024))
  org.add("stall", "fair", between(2022, 2024))
}

test "a node can't be added under itself, or under one that was never added" {
  var org = Org.new()
  parent = each("fair", "unknown")
  expect refused(() => org.add("fair", parent, since(2020)))
    == refusal(:orphan("fair", parent), since(2020))
}

test "a move takes the node's descendants with it, and leaves the past alone" {
  var org = acme()
  org.move("north", "south", 2024)
  expect org.chain("oslo", 2023) == ["oslo", "north", "acme"]
  expect org.chain("oslo", 2024) == ["oslo", "north", "south", "acme"]
  org.move("north", none, 2025)
  expect org.chain("oslo", 2025) == ["oslo", "north"]
}

test "a backdated move lasts until the next one, or until the node's end" {
  var org = acme()
  org.add("fair", "north", between(2020, 2030))
  org.move("fair", "oslo", 2026)
  org.move("fair", "south", 2022)
  expect org.periods_under("fair", "south") == [between(2022, 2026)]
  expect org.periods_under("fair", "oslo") == [between(2026, 2030)]
}

test "a backdated move runs through a later one that no longer changes the parent" {
  var org = acme()
  org.move("oslo", "south", 2028)
  org.move("oslo", "south", 2026)
  expect org.next_change("oslo", 2027) is none
  org.move("oslo", "acme", 2027)
  expect org.periods_under("oslo", "south") == [between(2026, 2027)]
  expect org.place("oslo", 2028) == :under("acme")
}

test "a move for a period replaces the moves in it, and then gives way" {
  var org = acme()
  org.move("oslo", "acme", 2023)
  org.move_during("oslo", "south", between(2022, 2025))
  expect org.periods_under("oslo", "south") == [between(2022, 2025)]
  expect org.place("oslo", 2025) == :under("acme")
}

test "the return from a move for a period stays, even if the node moves before it" {
  var org = acme()
  org.move_during("oslo", "south", between(2030, 2031))
  org.move("oslo", "acme", 2027)
  expect org.place("oslo", 2029) == :under("acme")
  expect org.place("oslo", 2031) == :under("north")
}

test "a move that would form a loop years later is refused, with those years" {
  var org = acme()
  org.move_during("south", "oslo", between(2040, 2045))
  expect refused(() => org.move("north", "south", 2024))
    == refusal(:cycle("north", "south"), between(2040, 2045))
  expect org.place("north", 2024) == :under("acme")
}

test "two nodes can each be under the other, at different times" {
  var org = acme()
  org.move("south", "north", 2030)
  org.move_during("north", "south", between(2020, 2030))
  expect org.chain("north", 2029) == ["north", "south", "acme"]
  expect org.chain("south", 2030) == ["south", "north", "acme"]
}

test "a node can't be its own parent" {
  var org = acme()
  expect refused(() => org.move("oslo", "oslo", 2024))
    == refusal(:cycle("oslo", "oslo"), since(2024))
}

test "a move needs both nodes alive throughout" {
  var org = acme()
  org.add("fair", "south", between(2022, 2024))
  expect refused(() => org.move("fair", "north", 2021))
    == refusal(:not_alive("fair"), between(2021, 2022))
  expect refused(() => org.move_during("fair", "north", since(2023)))
    == refusal(:not_alive("fair"), since(2024))
  expect refused(() => org.move("oslo", "fair", 2023))
    == refusal(:orphan("oslo", "fair"), since(2024))
}

test "closing a node keeps its past, and cancels its later moves" {
  var org = acme()
  org.move("oslo", "south", 2030)
  org.remove("oslo", since(2025))
  expect org.lifetime("oslo") == [between(2020, 2025)]
  expect org.periods_under("oslo", "south").is_empty()
  org.remove("south", since(2025))
}

test "a node can be taken out for a while, or altogether" {
  var org = acme()
  org.remove("oslo", between(2022, 2023))
  expect org.lifetime("oslo") == [between(2020, 2022), since(2023)]
  org.remove("oslo", since(1900))
  expect org.lifetime("oslo").is_empty()
}

test "a node can't be closed if it has a child years later, and the earliest is named" {
  var org = acme()
  org.add("fair", "south", between(2050, 2051))
  org.move_during("oslo", "south", between(2040, 2045))
  expect refused(() => org.remove("south", since(2025)))
    == refusal(:orphan("oslo", "south"), between(2040, 2045))
}

test "a node can close on the date that its last child leaves" {
  var org = acme()
  org.move("oslo", "south", 2025)
  expect refused(() => org.remove("north", since(2024)))
    == refusal(:orphan("oslo", "north"), between(2024, 2025))
  org.remove("north", since(2025))
}

test "a removal that would remove nothing is refused" {
  var org = acme()
  expect refused(() => org.remove("olso", since(2025))) == refusal(:not_alive("olso"), since(2025))
  expect refused(() => org.remove("oslo", between(2010, 2020)))
    == refusal(:not_alive("oslo"), between(2010, 2020))
}

test "a refusal says what's wrong, and when" {
  expect "{refusal(:already_alive("oslo"), since(2020))}" == "oslo is already alive from 2020 on"
  expect "{refusal(:not_alive("oslo"), since(2020))}" == "oslo isn't alive from 2020 on"
  expect "{refusal(:cycle("north", "oslo"), since(2020))}"
    == "moving north under oslo would form a loop from 2020 on"
  expect "{refusal(:orphan("oslo", "north"), between(2020, 2021))}"
    == "oslo would be left without its parent north from 2020 until 2021"
}

test "changes to a copy can be kept or dropped together" {
  var org = acme()
  var draft = org
  draft.move("oslo", "south", 2025)
  draft.remove("north", since(2025))
  expect org.place("oslo", 2025) == :under("north")
  org = draft
  expect org.place("oslo", 2025) == :under("south") and not org.is_alive("north", 2025)
}
