// Totals amounts that are near their type's limits, and compares them with sums in a wider type.

import hierarchy { Fact }
import sim
import tasks
import ./helpers { co }

type Usd = Decimal(2)

table Team | node: Str {
  north    | "North"
  lyon     | "Lyon"
  south    | "South"
}

// An amount is some halves of the largest one, and a few units more or less.
data Drawn { team: Team, halves: Small, units: Small }
type Small = Int where -2 <= it <= 2

test "a total of Durations is exact, or else the call panics" (drawn: List<Drawn>) {
  expect_exact(drawn, -(1 << 60), 1 << 60, micros => micros * 1us)
}

test "a total of integers or Decimals is exact, or else the call panics" (drawn: List<Drawn>) {
  expect_exact<i8>(drawn, -128, 127, number => i8(number))
  expect_exact(drawn, Int.min_value(), Int.max_value(), number => number)
  expect_exact(drawn, Int.min_value(), Int.max_value(), cents => Usd.units(cents))
}

// The type holds from `low` to `high` units. The call may only panic if a running sum doesn't fit.
fn expect_exact<Amount: Addable>(drawn: [Drawn], low: Int, high: Int, of_units: fn(Int) -> Amount) {
  org = co()
  var facts = List<Fact<Text, Int, Amount>>(), own = Map<Text, i128>(), total = Map<Text, i128>()
  var do_all_fit = true
  for one in drawn {
    units = Int((i128(high) * one.halves / 2 + one.units).clamp(low, high))
    facts.push(Fact { node: one.team.node, date: 2021, amount: of_units(units) })
    own.get_or_insert(one.team.node, 0) += units
    for node in org.chain(one.team.node, 2021) { total.get_or_insert(node, 0) += units }
    if (own.values() + total.values()).any(sum => not low <= sum <= high) { do_all_fit = false }
  }

  if not do_all_fit {
    sim.allow_panics(1)
    expect tasks.isolated(() => org.totals(facts, :then).nodes()) fails tasks.StopReport {
      reason: :panic,
      ..,
    }

    return
  }

  totals = org.totals(facts, :then)
  for node, sum in own { expect totals.own(node) == of_units(Int(sum)) }
  for node, sum in total { expect totals.total(node) == of_units(Int(sum)) }
}
