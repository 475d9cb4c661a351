// What all kinds of change have in common.

import ./helpers { between, co, refusal, since }

test "a refusal says what's wrong, and when" {
  expect "{refusal(:already_alive("Lyon"), since(2020))}" == "Lyon is already alive from 2020 on"
  expect "{refusal(:not_alive("Lyon"), since(2020))}" == "Lyon isn't alive from 2020 on"
  expect "{refusal(:cycle("North", "Lyon"), since(2020))}"
    == "moving North under Lyon would form a loop from 2020 on"
  expect "{refusal(:orphan("Lyon", "North"), between(2020, 2021))}"
    == "Lyon would be left without its parent North from 2020 until 2021"
}

test "a merge's loop is told as a merge" {
  expect "{refusal(:merge_cycle("North", "South"), between(2029, 2031))}"
    == "merging North into South would form a loop from 2029 until 2031"
}

test "changes to a copy can be kept or dropped together" {
  var org = co()
  var draft = org
  for city in ["Lyon", "Lille"] { draft.move(city, "South", 2025) }
  draft.remove("North", since(2025))
  expect org.place("Lyon", 2025) == :under("North")
  org = draft
  expect org.place("Lyon", 2025) == :under("South") and not org.is_alive("North", 2025)
}
