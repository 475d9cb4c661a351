import hierarchy { Credit, Fact, Hierarchy, Link, Merge, Period, Reason, Refusal }

// The examples count time in years.
pub type Org = Hierarchy<Text, Int>

pub fn since(year: Int) -> Period<Int> { Period.since(year) }

pub fn between(start: Int, end: Int) -> Period<Int> { Period { start, end } }

pub fn refusal(reason: Reason<Text>, period: Period<Int>) -> Refusal<Text, Int> {
  Refusal { reason, period }
}

// From 2020 on, Co has North, South and East under it, and North has Lyon and Lille.
pub fn co() -> Org {
  var org = Org.new()
  org.add("Co", none, since(2020))
  for region in ["North", "South", "East"] { org.add(region, "Co", since(2020)) }
  for city in ["Lyon", "Lille"] { org.add(city, "North", since(2020)) }
  org
}

// The same, with North due to merge into South in 2026.
pub fn co_with_merge() -> Org {
  var org = co()
  org.merge("North", "South", 2026)
  org
}

// Tries a change, and returns its refusal if there was one.
pub fn refused(change: fn() fails Refusal<Text, Int>) -> Refusal<Text, Int>? {
  change() catch problem { return problem }
  none
}

pub fn link(node: Str, parent: Text?, period: Period<Int>) -> Link<Text, Int> {
  Link { node, parent, period }
}

pub fn merge(source: Str, target: Str, period: Period<Int>) -> Merge<Text, Int> {
  Merge { source, target, period }
}

pub fn outline(org: Org, year: Int) -> Text {
  org.tree_on(year).outline().map(row => "{"-".repeat(row.depth)}{row.node}").join(" ")
}

pub fn sale(node: Str, date: Int, amount: Int) -> Fact<Text, Int, Int> {
  Fact { node, date, amount }
}

// What's said when one fact can't be counted.
pub fn complaint(org: Org, fact: Fact<Text, Int, Int>, credit: Credit<Int>) -> Text {
  _ = org.totals([fact], credit) catch unplaced { return "{unplaced}" }
  "nothing"
}
