import hierarchy { Refusal }
import ./helpers { Org, between, co, co_with_merge, link, outline, refusal, refused, since }

// A node's successor in each of these years, with "-" for none.
fn successors(org: Org, node: Str, years: [Int]) -> Text {
  years.map(year => org.successor(node, year) else "-").join(" ")
}

// Tries a merge that has to be refused, and checks that it changed nothing.
fn refused_merge(org: Org, source: Str, target: Str, year: Int) -> Refusal<Text, Int>? {
  var tried = org
  problem = refused(() => tried.merge(source, target, year))
  expect tried.links() == org.links() and tried.merges() == org.merges()
  problem
}

test "a merge gives the source's children to the target, and leaves the past alone" {
  var org = co()
  org.merge("North", "South", 2026)
  expect outline(org, 2025) == "Co -North --Lyon --Lille -South -East"
  expect outline(org, 2026) == "Co -South --Lyon --Lille -East"
  expect org.lifetime("North") == [between(2020, 2026)] and org.place("North", 2026) == :absent
  expect successors(org, "North", [2019, 2025, 2026]) == "- North South"
  expect org.successor("unknown", 2026) is none
}

test "a merge takes children that return or arrive later, and leaves a loan in force" {
  var org = co()
  org.move_during("Lyon", "East", between(2028, 2029))
  org.add("Nice", "North", since(2030))
  org.merge("North", "South", 2026)
  expect org.links_of("Lyon") == [
    link("Lyon", "North", between(2020, 2026)),
    link("Lyon", "South", between(2026, 2028)),
    link("Lyon", "East", between(2028, 2029)),
    link("Lyon", "South", since(2029)),
  ]
  expect org.links_of("Nice") == [link("Nice", "South", since(2030))]
}

test "a child that comes after 200 others is found by a removal and by a merge" {
  var org = co()
  shops = List.filled_by(200, number => "Shop {number}")
  for shop in shops { org.add(shop, "East", since(2030)) }
  org.add("Metz", "East", between(2025, 2027))
  problem = refused(() => org.remove("East", since(2024))) else panic("East was closed")
  expect "{problem}" == "Metz would be left without its parent East from 2025 until 2027"

  org.merge("East", "South", 2026)
  expect org.children("South", 2026) == ["Metz"]
  expect org.children("South", 2030).sorted() == shops.sorted()
}

test "children follow the target's own merge, whichever was entered first" {
  var org = co()
  merges = [("South", "East", 2028), ("North", "South", 2026)].list()
  for (source, target, year) in each(merges, merges.reversed()) { org.merge(source, target, year) }
  expect org.periods_under("Lyon", "South") == [between(2026, 2028)]
  expect org.periods_under("Lyon", "East") == [since(2028)]
  expect successors(org, "North", [2025, 2026, 2028]) == "North South East"
}

// This takes far longer than a test may if each merge goes through the whole of a child's history.
test "a van that has moved 100,000 times is handed over by 20,000 merges" {
  var org = Org.new()
  for depot in 0..=20_000 { org.add("depot {depot}", none, since(0)) }
  org.add("van", none, since(0))
  for hour in 0..=100_000 { org.move("van", "depot {hour % 2}", hour) }
  for depot in 0..20_000 {
    org.merge("depot {depot}", "depot {depot + 1}", 100_001 + depot)
  }

  expect org.place("van", 120_000) == :under("depot 20000")
}

test "a merge is refused for a loop, a target that isn't alive or an orphan" {
  var org = co()
  expect refused_merge(org, "North", "North", 2026)
    == refusal(:merge_cycle("North", "North"), since(2026))
  expect refused_merge(org, "North", "Suoth", 2026) == refusal(:not_alive("Suoth"), since(2026))

  org.move_during("South", "Lyon", between(2029, 2031))
  expect refused_merge(org, "North", "South", 2026)
    == refusal(:merge_cycle("North", "South"), between(2029, 2031))

  org.remove("South", since(2028))
  expect refused_merge(org, "North", "South", 2026)
    == refusal(:orphan("Lyon", "South"), since(2028))
}

test "a merge can't close a circle, and ends at the source's next merge" {
  var org = co()
  org.merge("East", "South", 2028)
  expect refused_merge(org, "South", "East", 2026)
    == refusal(:merge_cycle("South", "East"), since(2028))

  org.merge("East", "North", 2026)
  expect successors(org, "East", [2025, 2026, 2027, 2028]) == "East North North South"
}

test "a circle is refused even for a time when none of its nodes would be alive" {
  var org = co()
  org.merge("East", "South", 2030)
  org.remove("South", since(2028))
  expect refused_merge(org, "South", "East", 2026)
    == refusal(:merge_cycle("South", "East"), since(2030))
}

test "a source that isn't alive is refused until it next is, and so is a merged target" {
  var org = co()
  org.merge("East", "South", 2028)
  org.remove("East", between(2026, 2028))
  org.add("East", "Co", since(2030))
  expect refused_merge(org, "East", "North", 2027)
    == refusal(:not_alive("East"), between(2027, 2030))
  expect refused_merge(org, "North", "East", 2028)
    == refusal(:not_alive("East"), between(2028, 2030))
}

test "a merge runs through the source's closing, until its next life" {
  var org = co()
  org.remove("East", between(2028, 2030))
  org.merge("East", "South", 2026)
  expect successors(org, "East", [2026, 2029, 2030]) == "South South East"
}

test "adding the source again replaces the merge for that period, and gives no children back" {
  var org = co()
  org.merge("North", "South", 2026)
  org.add("North", "Co", between(2028, 2030))
  expect successors(org, "North", [2027, 2028, 2030]) == "South North South"
  expect org.place("Lyon", 2028) == :under("South")
}

test "a merge is called off by adding its source from its date, and moving the children back" {
  var org = co_with_merge()
  org.add("North", "Co", since(2026))
  expect org.merges().is_empty() and org.lifetime("North") == [since(2020)]
  for city in ["Lyon", "Lille"] {
    expect org.periods_under(city, "South") == [since(2026)]
    org.move(city, "North", 2026)
  }

  expect org.links() == co().links()
}

test "a source that's merged for its whole life comes last if it's added again" {
  var org = co()
  org.merge("North", "South", 2020)
  expect org.lifetime("North").is_empty() and org.successor("North", 2020) == "South"
  org.add("North", "Co", since(2030))
  expect org.tree_on(2030).children("Co") == ["South", "East", "North"]
}

test "removing the source replaces the merge too, but only along with some of its life" {
  var org = co()
  org.merge("East", "South", 2026)
  expect refused(() => org.remove("East", since(2026))) == refusal(:not_alive("East"), since(2026))
  org.remove("East", between(2025, 2028))
  expect successors(org, "East", [2024, 2025, 2027, 2028]) == "East - - South"
}
