// Totals of amounts that are near their type's limits.

import hierarchy { Fact }
import sim
import tasks
import ./helpers { co }

type Usd = Decimal(2)

// Co's total, if the first amount is Lyon's and the second is another node's.
fn total_of<Amount: Addable>(first: Amount, other: Str, second: Amount) -> Amount {
  facts: List<Fact<Text, Int, Amount>> = [
    Fact { node: "Lyon", date: 2021, amount: first },
    Fact { node: other, date: 2021, amount: second },
  ]

  co().totals(facts, :then).total("Co")
}

test "a total that overflows panics, whether it's a node's own or only an ancestor's" {
  other = each("Lyon", "South")
  (limit, step) = each((Int.max_value(), 1), (Int.min_value(), -1))
  expect total_of(limit - step, other, step) == limit

  sim.allow_panics(1)
  expect tasks.isolated(() => total_of(limit, other, step)) fails tasks.StopReport {
    reason: :panic,
    ..,
  }
}

test "a total of money or of small integers panics at its own type's limit" {
  most = Usd.units(Int.max_value())
  expect total_of(u8(254), "South", u8(1)) == 255
  expect total_of(most - 0.01, "South", 0.01) == most

  sim.allow_panics(2)
  expect tasks.isolated(() => total_of(u8(255), "South", u8(1))) fails tasks.StopReport {
    reason: :panic,
    ..,
  }

  expect tasks.isolated(() => total_of(most, "South", 0.01)) fails tasks.StopReport {
    reason: :panic,
    ..,
  }
}

test "a total of floats is what their + gives, and never panics" (first: F64, second: F64) {
  expect total_of(F64.max_value(), "South", F64.max_value()) == F64.infinity()

  total = total_of(first, "South", second)
  expect total == first + second or (total.is_nan() and (first + second).is_nan())
}

test "a total of Durations can reach their limit, and panics beyond it" {
  expect total_of(1h, "South", 30m) == 90m

  longest = Duration.from_ms(Int.max_value())
  expect total_of(longest - 1h, "South", 1h) == longest

  sim.allow_panics(1)
  expect tasks.isolated(() => total_of(longest, "South", 1h)) fails tasks.StopReport {
    reason: :panic,
    ..,
  }
}

test "a large company's hours are never totaled as less than its divisions'" {
  // Each division has 50,000 people, who work 1,800 hours a year for two years.
  division = 1800h * 50_000 * 2
  sim.allow_panics(1)
  expect tasks.isolated(() => total_of(division, "South", division)) fails tasks.StopReport {
    reason: :panic,
    ..,
  }
}

table Team | node: Str {
  north    | "North"
  lyon     | "Lyon"
  south    | "South"
}

// An amount is some halves of the largest one, and a few units more or less.
data Drawn { team: Team, halves: Small, units: Small }
type Small = Int where -2 <= it <= 2

test "a total of Durations is exact, or else the call panics" (drawn: List<Drawn>) {
  expect_exact(drawn, -(1 << 60), 1 << 60, micros => micros * 1us)
}

test "a total of integers or Decimals is exact, or else the call panics" (drawn: List<Drawn>) {
  expect_exact<i8>(drawn, -128, 127, number => i8(number))
  expect_exact(drawn, Int.min_value(), Int.max_value(), number => number)
  expect_exact(drawn, Int.min_value(), Int.max_value(), cents => Usd.units(cents))
}

// Compares the totals with sums in a wider type. The amounts' type holds from `low` to `high`
// units, and the call may only panic if a running sum doesn't fit.
fn expect_exact<Amount: Addable>(drawn: [Drawn], low: Int, high: Int, of_units: fn(Int) -> Amount) {
  org = co()
  var facts = List<Fact<Text, Int, Amount>>(), own = Map<Text, i128>(), total = Map<Text, i128>()
  var do_all_fit = true
  for one in drawn {
    units = Int((i128(high) * one.halves / 2 + one.units).clamp(low, high))
    facts.push(Fact { node: one.team.node, date: 2021, amount: of_units(units) })
    own.get_or_insert(one.team.node, 0) += units
    for node in org.chain(one.team.node, 2021) { total.get_or_insert(node, 0) += units }
    if (own.values() + total.values()).any(sum => not low <= sum <= high) { do_all_fit = false }
  }

  if not do_all_fit {
    sim.allow_panics(1)
    expect tasks.isolated(() => org.totals(facts, :then).nodes()) fails tasks.StopReport {
      reason: :panic,
      ..,
    }

    return
  }

  totals = org.totals(facts, :then)
  for node, sum in own { expect totals.own(node) == of_units(Int(sum)) }
  for node, sum in total { expect totals.total(node) == of_units(Int(sum)) }
}
