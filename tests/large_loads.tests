// Loads that take far longer than a test may if their work grows faster than their links do.

import ./helpers { Org, between, since }

test "a ship that has moved daily for ten years loads with 100,000 crates aboard" {
  var org = Org.new()
  for node in ["east", "west", "ship"] { org.add(node, none, since(0)) }
  for crate in 0..100_000 { org.add("{crate}", "ship", since(0)) }
  for day in 0..3650 {
    org.move("ship", if day % 2 == 0 { "east" } else { "west" }, day)
  }

  links = org.links()
  expect Org.from_links(links).links() == links
}

test "a node's 100,000 links load with the newest first" {
  var org = Org.new()
  for node in ["east", "west", "van"] { org.add(node, none, since(0)) }
  for hour in 0..100_000 {
    org.move("van", if hour % 2 == 0 { "east" } else { "west" }, hour)
  }

  expect Org.from_links(org.links().reversed()).links_of("van") == org.links_of("van")
}

test "a chain of 100,000 nodes that was closed and reopened loads" {
  var org = Org.new()
  for period in [between(0, 1), since(2)] {
    org.add("0", none, period)
    for depth in 1..100_000 { org.add("{depth}", "{depth - 1}", period) }
  }

  links = org.links()
  expect Org.from_links(links).links() == links
}
