import sim
import tasks
import time

test "a period has its start and not its end" {
  period = Period.between(3, 5)
  expect [2, 3, 4, 5].map(date => period.has(date)) == [false, true, true, false]
}

test "a period with no end lasts forever" {
  expect Period.since(3).has(Int.max_value()) and not Period.since(3).has(2)
}

test "a period can't be empty or run backward" {
  expect Period.between(3, 3) fails EmptyPeriod {}
  expect Period.between(3, 2) fails EmptyPeriod {}
  expect Period.between(0.0, 0.0 / 0.0) fails EmptyPeriod {}
}

test "periods that only touch don't overlap" {
  expect Period.between(1, 3).overlap(Period.since(3)) is none
  expect Period.between(1, 4).overlap(Period.since(3)) == Period.between(3, 4)
  expect Period.since(1).overlap(Period.since(3)) == Period.since(3)
}

test "a period prints its dates" {
  march = time.Date { year: 2026, month: 3, day: 1 }
  june = time.Date { year: 2026, month: 6, day: 1 }
  expect "{Period.since(march)}" == "from 2026-03-01 on"
  expect "{Period.between(march, june)}" == "from 2026-03-01 until 2026-06-01"
}

test "an empty period says what's wrong" {
  expect "{EmptyPeriod {}}" == "a period has to start before it ends"
}

test "a period that's built by hand can't be empty" {
  end = each(3, 2)
  sim.allow_panics(1)
  expect tasks.isolated(() => Period<Int> { start: 3, end }) fails tasks.StopReport {
    reason: :panic,
    ..,
  }
}

// NaN is neither before nor after any date, so a write at it would wipe out a node's history.
test "a period can't start at NaN" {
  sim.allow_panics(1)
  expect tasks.isolated(() => Period.since(0.0 / 0.0)) fails tasks.StopReport { .. }
  expect tasks.isolated(() => Period.since(F64.infinity())).start > 0.0
}
