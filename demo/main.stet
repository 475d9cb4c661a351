// Reorganizes a company's sales territories, and reports the same sales in three ways.

import hierarchy { Credit, Fact, Hierarchy, Period }
import time { Date }

type Usd = Decimal(2)
type Territories = Hierarchy<Text, Date>
type Sale = Fact<Text, Date, Usd>

fn first_of(year: time.Year, month: time.Month) -> Date { Date { year, month, day: 1 } }

fn report(title: Str, territories: Territories, sales: [Sale], credit: Credit<Date>, date: Date) {
  totals = territories.totals(sales, credit)
  Console.print("\n{title}")
  for row in territories.tree_on(date).outline() {
    label = "  ".repeat(row.depth + 1) + row.node
    Console.print(label.pad_end(16) + "{totals.total(row.node)}".pad_start(8))
  }
}

fn main() {
  var territories = Territories.new()
  always = Period.since(first_of(2025, 1))
  territories.add("World", none, always)
  territories.add("North", "World", always)
  territories.add("South", "World", always)
  territories.add("Oslo", "North", always)
  territories.add("Lyon", "North", always)

  // One move is planned years ahead, and another is recorded after it took effect.
  territories.move_during("South", "North", Period.between(first_of(2030, 1), first_of(2031, 1)))
  territories.move("Lyon", "South", first_of(2026, 4))
  for period in territories.periods_under("Lyon", "North") {
    Console.print("Lyon is under North {period}")
  }

  // Neither of these would do any harm in 2027.
  territories.move("North", "Lyon", first_of(2027, 1)) catch refusal {
    Console.print("Refused: {refusal}")
  }

  territories.move("Oslo", "World", first_of(2027, 1))
  territories.remove("North", Period.since(first_of(2027, 1))) catch refusal {
    Console.print("Refused: {refusal}")
  }

  // The links and merges are all that a program has to save between runs.
  territories = Territories.from_links(territories.links(), territories.merges())

  sales: List<Sale> = [
    Fact { node: "Oslo", date: first_of(2026, 2), amount: 100.00 },
    Fact { node: "Lyon", date: first_of(2026, 2), amount: 40.00 },
    Fact { node: "Lyon", date: first_of(2026, 9), amount: 2.50 },
  ]

  december = first_of(2026, 12)
  report("Sales in 2026, as they were made", territories, sales, :then, december)
  report("Restated for December's territories", territories, sales, :on(december), december)

  // Lyon's own sales pass to Oslo.
  merged = first_of(2028, 1)
  territories.merge("Lyon", "Oslo", merged)
  successor = territories.successor("Lyon", merged) else "nobody"
  report("Restated once Lyon is part of {successor}", territories, sales, :on(merged), merged)
}
