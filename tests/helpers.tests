import hierarchy { Hierarchy, Period, Reason, Refusal }

// The examples count time in years.
pub type Org = Hierarchy<Text, Int>

pub fn since(year: Int) -> Period<Int> { Period.since(year) }

pub fn between(start: Int, end: Int) -> Period<Int> { Period { start, end } }

pub fn refusal(reason: Reason<Text>, period: Period<Int>) -> Refusal<Text, Int> {
  Refusal { reason, period }
}

// From 2020 on, acme has north and south under it, and north has oslo.
pub fn acme() -> Org {
  var org = Org.new()
  org.add("acme", none, since(2020))
  org.add("north", "acme", since(2020))
  org.add("south", "acme", since(2020))
  org.add("oslo", "north", since(2020))
  org
}

// Tries a change, and returns its refusal if there was one.
pub fn refused(change: fn() fails Refusal<Text, Int>) -> Refusal<Text, Int>? {
  change() catch problem { return problem }
  none
}
