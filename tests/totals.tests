import hierarchy { Fact, Refusal, Unplaced }
import ./helpers { Org, acme, between, since }

type Usd = Decimal(2)

fn sale(node: Str, date: Int, amount: Int) -> Fact<Text, Int, Int> { Fact { node, date, amount } }

// Oslo moves from the north to the south in 2024.
fn reorganized() -> Org {
  var org = acme()
  org.move("oslo", "south", 2024)
  org
}

test "a fact goes to the ancestors of its own date, which on the day of a move are the new ones" {
  sales = [sale("oslo", 2024, 20), sale("oslo", 2023, 1), sale("north", 2025, 300)]
  totals = reorganized().totals(sales, :then)
  expect totals.total("north") == 301 and totals.own("north") == 300
  expect totals.total("south") == 20 and totals.own("south") == 0
  expect totals.total("oslo") == 21 and totals.total("acme") == 321
}

test "facts can be restated under a later tree, or an earlier one" {
  sales = [sale("oslo", 2023, 1), sale("oslo", 2024, 20)]
  later = reorganized().totals(sales, :on(2030))
  expect later.total("north") == 0 and later.total("south") == 21
  earlier = reorganized().totals(sales, :on(2020))
  expect earlier.total("north") == 21 and earlier.total("south") == 0
}

test "a fact from outside its node's life has no ancestors of its own, but can be restated" {
  sales = [sale("oslo", 2021, 1), sale("oslo", 2019, 20)]
  expect acme().totals(sales, :then) fails Unplaced { index: 1, node: "oslo", date: 2019 }
  expect acme().totals(sales, :on(2021)).total("north") == 21
}

test "a closed node's facts are refused, unless they may be inherited" {
  var org = acme()
  org.remove("oslo", since(2024))
  org.move("north", "south", 2025)
  sales = [sale("oslo", 2021, 5)]
  expect org.totals(sales, :on(2026)) fails Unplaced { index: 0, node: "oslo", date: 2026 }

  totals = org.totals(sales, :on_or_inherited(2026))
  expect totals.nodes() == ["north", "south", "acme"]
  expect totals.own("north") == 5 and totals.total("south") == 5
}

test "a fact that nobody is left to inherit is refused" {
  var org = acme()
  org.add("venture", none, between(2020, 2022))
  expect org.totals([sale("venture", 2021, 5)], :on_or_inherited(2026)) fails Unplaced {
    index: 0,
    node: "venture",
    date: 2026,
  }
}

test "money adds up exactly, and a refund cancels a sale" {
  amounts: List<Usd> = [0.10, 0.20, -0.30]
  totals =
    acme().totals(amounts.map(amount => Fact { node: Text("oslo"), date: 2021, amount }), :then)
  expect totals.total("acme") == 0 and totals.nodes() == ["oslo", "north", "acme"]
}

test "an unplaced fact says which it is" {
  expect "{Unplaced<Text, Int> { index: 3, node: "oslo", date: 2019 }}"
    == "fact 3 can't be counted, as oslo isn't alive on 2019"
}

test "a caller can tell a refused change from an unplaced fact" {
  var org = acme()
  parent = each("south", "unknown")
  problem = {
    org.move("oslo", parent, 2024)
    _ = org.totals([sale("oslo", 2019, 1)], :then)
    "nothing"
  } catch failure {
    match failure {
      Refusal(_) => "refused"
      Unplaced(_) => "unplaced"
    }
  }

  expect problem == if parent == "south" { "unplaced" } else { "refused" }
}
