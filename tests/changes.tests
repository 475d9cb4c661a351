import ./helpers { Org, between, co, refusal, refused, since }

test "a node is alive for the period that it was added for" {
  var org = co()
  org.add("Fair", "South", between(2022, 2024))
  expect org.place("Fair", 2021) == :absent and org.place("Fair", 2024) == :absent
  expect org.place("Fair", 2022) == :under("South") and org.place("Co", 2022) == :root
  expect org.place("unknown", 2022) == :absent
}

test "a node can live again, but not twice at once" {
  var org = co()
  org.add("Fair", "South", between(2022, 2024))
  org.add("Fair", "North", between(2026, 2028))
  expect refused(() => org.add("Fair", "Co", since(2023)))
    == refusal(:already_alive("Fair"), between(2023, 2024))
  expect not org.is_alive("Fair", 2025)
}

test "a node can't be added before its parent begins, or outlast it" {
  var org = co()
  org.add("Fair", "South", between(2022, 2024))
  expect refused(() => org.add("Stall", "Fair", between(2021, 2023)))
    == refusal(:orphan("Stall", "Fair"), between(2021, 2022))
  expect refused(() => org.add("Stall", "Fair", since(2022)))
    == refusal(:orphan("Stall", "Fair"), since(2024))
  org.add("Stall", "Fair", between(2022, 2024))
}

test "a node can't be added under itself, or under one that was never added" {
  var org = Org.new()
  parent = each("Fair", "unknown")
  expect refused(() => org.add("Fair", parent, since(2020)))
    == refusal(:orphan("Fair", parent), since(2020))
}

test "a move takes the node's descendants with it, and leaves the past alone" {
  var org = co()
  org.move("North", "South", 2024)
  expect org.chain("Lyon", 2023) == ["Lyon", "North", "Co"]
  expect org.chain("Lyon", 2024) == ["Lyon", "North", "South", "Co"]
  org.move("North", none, 2025)
  expect org.chain("Lyon", 2025) == ["Lyon", "North"]
}

test "a backdated move lasts until the next one, or until the node's end" {
  var org = co()
  org.add("Fair", "North", between(2020, 2030))
  org.move("Fair", "Lyon", 2026)
  org.move("Fair", "South", 2022)
  expect org.periods_under("Fair", "South") == [between(2022, 2026)]
  expect org.periods_under("Fair", "Lyon") == [between(2026, 2030)]
}

test "a backdated move runs through a later one that no longer changes the parent" {
  var org = co()
  org.move("Lyon", "South", 2028)
  org.move("Lyon", "South", 2026)
  expect org.next_change("Lyon", 2027) is none
  org.move("Lyon", "Co", 2027)
  expect org.periods_under("Lyon", "South") == [between(2026, 2027)]
  expect org.place("Lyon", 2028) == :under("Co")
}

test "a move for a period replaces the moves in it, and then gives way" {
  var org = co()
  org.move("Lyon", "Co", 2023)
  org.move_during("Lyon", "South", between(2022, 2025))
  expect org.periods_under("Lyon", "South") == [between(2022, 2025)]
  expect org.place("Lyon", 2025) == :under("Co")
}

test "the return from a move for a period stays, even if the node moves before it" {
  var org = co()
  org.move_during("Lyon", "South", between(2030, 2031))
  org.move("Lyon", "Co", 2027)
  expect org.place("Lyon", 2029) == :under("Co")
  expect org.place("Lyon", 2031) == :under("North")
}

test "a move that would form a loop years later is refused, with those years" {
  var org = co()
  org.move_during("South", "Lyon", between(2040, 2045))
  expect refused(() => org.move("North", "South", 2024))
    == refusal(:cycle("North", "South"), between(2040, 2045))
  expect org.place("North", 2024) == :under("Co")
}

test "two nodes can each be under the other, at different times" {
  var org = co()
  org.move("South", "North", 2030)
  org.move_during("North", "South", between(2020, 2030))
  expect org.chain("North", 2029) == ["North", "South", "Co"]
  expect org.chain("South", 2030) == ["South", "North", "Co"]
}

test "a node can't be its own parent" {
  var org = co()
  expect refused(() => org.move("Lyon", "Lyon", 2024))
    == refusal(:cycle("Lyon", "Lyon"), since(2024))
}

test "a move needs both nodes alive throughout" {
  var org = co()
  org.add("Fair", "South", between(2022, 2024))
  expect refused(() => org.move("Fair", "North", 2021))
    == refusal(:not_alive("Fair"), between(2021, 2022))
  expect refused(() => org.move_during("Fair", "North", since(2023)))
    == refusal(:not_alive("Fair"), since(2024))
  expect refused(() => org.move("Lyon", "Fair", 2023))
    == refusal(:orphan("Lyon", "Fair"), since(2024))
}

test "closing a node keeps its past, and cancels its later moves" {
  var org = co()
  org.move("Lyon", "South", 2030)
  org.remove("Lyon", since(2025))
  expect org.lifetime("Lyon") == [between(2020, 2025)]
  expect org.periods_under("Lyon", "South").is_empty()
  org.remove("South", since(2025))
}

test "a node can be taken out for a while, or altogether" {
  var org = co()
  org.remove("Lyon", between(2022, 2023))
  expect org.lifetime("Lyon") == [between(2020, 2022), since(2023)]
  org.remove("Lyon", since(1900))
  expect org.lifetime("Lyon").is_empty()
}

test "a node can't be closed if it has a child years later, and the earliest is named" {
  var org = co()
  org.add("Fair", "South", between(2050, 2051))
  org.move_during("Lyon", "South", between(2040, 2045))
  expect refused(() => org.remove("South", since(2025)))
    == refusal(:orphan("Lyon", "South"), between(2040, 2045))
}

test "a node can close on the date that its last child leaves" {
  var org = co()
  org.move("Lille", "South", 2024)
  org.move("Lyon", "South", 2025)
  expect refused(() => org.remove("North", since(2024)))
    == refusal(:orphan("Lyon", "North"), between(2024, 2025))
  org.remove("North", since(2025))
}

test "a removal that would remove nothing is refused" {
  var org = co()
  expect refused(() => org.remove("Loyn", since(2025))) == refusal(:not_alive("Loyn"), since(2025))
  expect refused(() => org.remove("Lyon", between(2010, 2020)))
    == refusal(:not_alive("Lyon"), between(2010, 2020))
}

test "a refusal says what's wrong, and when" {
  expect "{refusal(:already_alive("Lyon"), since(2020))}" == "Lyon is already alive from 2020 on"
  expect "{refusal(:not_alive("Lyon"), since(2020))}" == "Lyon isn't alive from 2020 on"
  expect "{refusal(:cycle("North", "Lyon"), since(2020))}"
    == "moving North under Lyon would form a loop from 2020 on"
  expect "{refusal(:orphan("Lyon", "North"), between(2020, 2021))}"
    == "Lyon would be left without its parent North from 2020 until 2021"
}

test "changes to a copy can be kept or dropped together" {
  var org = co()
  var draft = org
  for city in ["Lyon", "Lille"] { draft.move(city, "South", 2025) }
  draft.remove("North", since(2025))
  expect org.place("Lyon", 2025) == :under("North")
  org = draft
  expect org.place("Lyon", 2025) == :under("South") and not org.is_alive("North", 2025)
}
