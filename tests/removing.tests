// Removals, for good or for a while.

import ./helpers { between, co, refusal, refused, since }

test "closing a node keeps its past, and cancels its later moves" {
  var org = co()
  org.move("Lyon", "South", 2030)
  org.remove("Lyon", since(2025))
  expect org.lifetime("Lyon") == [between(2020, 2025)]
  expect org.periods_under("Lyon", "South").is_empty()
  org.remove("South", since(2025))
}

test "a node can be taken out for a while, or altogether" {
  var org = co()
  org.remove("Lyon", between(2022, 2023))
  expect org.lifetime("Lyon") == [between(2020, 2022), since(2023)]
  org.remove("Lyon", since(1900))
  expect org.lifetime("Lyon").is_empty()
}

test "a node can't be closed if it has a child years later, and the earliest is named" {
  var org = co()
  org.add("Fair", "South", between(2050, 2051))
  org.move_during("Lyon", "South", between(2040, 2045))
  expect refused(() => org.remove("South", since(2025)))
    == refusal(:orphan("Lyon", "South"), between(2040, 2045))
}

test "a node can close on the date that its last child leaves" {
  var org = co()
  org.move("Lille", "South", 2024)
  org.move("Lyon", "South", 2025)
  expect refused(() => org.remove("North", since(2024)))
    == refusal(:orphan("Lyon", "North"), between(2024, 2025))
  org.remove("North", since(2025))
}

test "a removal that would remove nothing is refused" {
  var org = co()
  expect refused(() => org.remove("Loyn", since(2025))) == refusal(:not_alive("Loyn"), since(2025))
  expect refused(() => org.remove("Lyon", between(2010, 2020)))
    == refusal(:not_alive("Lyon"), between(2010, 2020))
}
