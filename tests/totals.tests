import hierarchy { Fact, Refusal, Unplaced }
import ./helpers { Org, between, co, co_with_merge, complaint, sale, since }

type Usd = Decimal(2)

// Lyon moves from North to South in 2024.
fn reorganized() -> Org {
  var org = co()
  org.move("Lyon", "South", 2024)
  org
}

test "a fact goes to the ancestors of its own date, which on the day of a move are the new ones" {
  sales = [sale("Lyon", 2024, 20), sale("Lyon", 2023, 1), sale("North", 2025, 300)]
  totals = reorganized().totals(sales, :then)
  expect totals.total("North") == 301 and totals.own("North") == 300
  expect totals.total("South") == 20 and totals.own("South") == 0
  expect totals.total("Lyon") == 21 and totals.total("Co") == 321
}

test "facts can be restated under a later tree, or an earlier one" {
  sales = [sale("Lyon", 2023, 1), sale("Lyon", 2024, 20)]
  later = reorganized().totals(sales, :on(2030))
  expect later.total("North") == 0 and later.total("South") == 21
  earlier = reorganized().totals(sales, :on(2020))
  expect earlier.total("North") == 21 and earlier.total("South") == 0
}

test "a fact from outside its node's life has no ancestors of its own, but can be restated" {
  sales = [sale("Lyon", 2021, 1), sale("Lyon", 2019, 20)]
  expect co().totals(sales, :then) fails Unplaced { index: 1, node: "Lyon", date: 2019 }
  expect co().totals(sales, :on(2021)).total("North") == 21
}

test "a closed node's facts are refused, unless they may be inherited" {
  var org = co()
  org.remove("Lyon", since(2024))
  org.move("North", "South", 2025)
  sales = [sale("Lyon", 2021, 5)]
  expect org.totals(sales, :on(2026)) fails Unplaced { index: 0, node: "Lyon", date: 2026 }

  totals = org.totals(sales, :on_or_inherited(2026))
  expect totals.nodes() == ["North", "South", "Co"]
  expect totals.own("North") == 5 and totals.total("South") == 5
}

test "a fact that nobody is left to inherit is refused" {
  var org = co()
  org.add("Venture", none, between(2020, 2022))
  expect org.totals([sale("Venture", 2021, 5)], :on_or_inherited(2026)) fails Unplaced {
    index: 0,
    node: "Venture",
    date: 2026,
  }
}

test "a fact from after its node closed has nobody to inherit it" {
  var org = co()
  org.remove("Lyon", since(2024))
  expect org.totals([sale("Lyon", 2025, -5)], :on_or_inherited(2026)) fails Unplaced {
    index: 0,
    node: "Lyon",
    date: 2025,
  }
}

test "a late fact that can't be inherited is refused for its own date" {
  var org = co()
  org.remove("East", since(2024))
  expect complaint(org, sale("East", 2025, 1), :on_or_inherited(2030))
    == "fact 0 can't be counted, as East isn't alive on 2025"
  expect complaint(org, sale("East", 2025, 1), :on(2030))
    == "fact 0 can't be counted, as East isn't alive on 2030"
  expect org.totals([sale("East", 2023, 1)], :on_or_inherited(2030)).own("Co") == 1
}

test "a fact whose whole chain has closed is refused for the chosen date, even if it was merged" {
  var org = co()
  org.add("Solo", none, between(2020, 2024))
  expect complaint(org, sale("Solo", 2023, 1), :on_or_inherited(2030))
    == "fact 0 can't be counted, as Solo isn't alive on 2030"

  org.merge("East", "Solo", 2022)
  expect complaint(org, sale("East", 2023, 1), :on_or_inherited(2030))
    == "fact 0 can't be counted, as East isn't alive on 2030"
}

test "a merged node's facts go to its successor, on their own date or a chosen one" {
  var org = co()
  org.merge("North", "South", 2026)
  sales = [sale("North", 2024, 100), sale("Lyon", 2024, 40), sale("North", 2027, -5)]

  then = org.totals(sales, :then)
  expect then.total("North") == 140 and then.total("South") == -5 and then.total("Co") == 135

  after = org.totals(sales, :on(2026))
  expect after.own("South") == 95 and after.total("South") == 135 and after.total("Co") == 135
  expect not after.nodes().has("North")

  before = org.totals(sales, :on(2025))
  expect before.own("North") == 95 and before.total("North") == 135
}

test "a fact follows one merge after another" {
  var org = co()
  org.merge("South", "East", 2028)
  org.merge("North", "South", 2026)
  expect org.totals([sale("North", 2024, 100)], :on(2029)).own("East") == 100
}

test "a merged node that's added again takes its old facts back, on dates in its new life" {
  var org = co_with_merge()
  sales = [sale("North", 2025, 100), sale("Lyon", 2025, 1)]
  expect org.totals(sales, :on(2029)).total("South") == 101

  org.add("North", "East", since(2028))
  totals = org.totals(sales, :on(2029))
  expect totals.total("South") == 1 and totals.total("East") == 100 and totals.total("Co") == 101
  expect org.totals(sales, :on(2027)).total("South") == 101
}

test "a closed node's fact is inherited by its merged parent's successor" {
  var org = co()
  org.remove("Lille", since(2025))
  org.merge("North", "South", 2026)
  sales = [sale("Lille", 2024, 7)]
  expect org.totals(sales, :on(2026)) fails Unplaced { index: 0, node: "Lille", date: 2026 }
  expect org.totals(sales, :on_or_inherited(2026)).own("South") == 7
}

test "a merged node's fact is refused once its target closes, unless it may be inherited" {
  var org = co()
  org.merge("East", "South", 2026)
  org.remove("South", since(2030))
  expect org.successor("East", 2030) is none
  sales = [sale("East", 2027, 3)]
  expect org.totals(sales, :on(2030)) fails Unplaced { index: 0, node: "East", date: 2030 }
  expect org.totals(sales, :on_or_inherited(2030)).own("Co") == 3
}

test "money adds up exactly, and a refund cancels a sale" {
  amounts: List<Usd> = [0.10, 0.20, -0.30]
  totals =
    co().totals(amounts.map(amount => Fact { node: Text("Lyon"), date: 2021, amount }), :then)
  expect totals.total("Co") == 0 and totals.nodes() == ["Lyon", "North", "Co"]
}

test "an unplaced fact says which it is" {
  expect "{Unplaced<Text, Int> { index: 3, node: "Lyon", date: 2019 }}"
    == "fact 3 can't be counted, as Lyon isn't alive on 2019"
}

test "a caller can tell a refused change from an unplaced fact" {
  var org = co()
  parent = each("South", "unknown")
  problem = {
    org.move("Lyon", parent, 2024)
    _ = org.totals([sale("Lyon", 2019, 1)], :then)
    "nothing"
  } catch failure {
    match failure {
      Refusal(_) => "refused"
      Unplaced(_) => "unplaced"
    }
  }

  expect problem == if parent == "South" { "unplaced" } else { "refused" }
}
