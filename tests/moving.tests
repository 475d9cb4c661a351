// Moves: how long they last, how they follow a new parent's merges and outlast an old parent's, and
// when they're refused.

import random
import ./helpers { Org, between, co, co_with_merge, link, refusal, refused, since }

test "a move takes the node's descendants with it, and leaves the past alone" {
  var org = co()
  org.move("North", "South", 2024)
  expect org.chain("Lyon", 2023) == ["Lyon", "North", "Co"]
  expect org.chain("Lyon", 2024) == ["Lyon", "North", "South", "Co"]
  org.move("North", none, 2025)
  expect org.chain("Lyon", 2025) == ["Lyon", "North"]
}

test "a backdated move lasts until the next one, or until the node's end" {
  var org = co()
  org.add("Fair", "North", between(2020, 2030))
  org.move("Fair", "Lyon", 2026)
  org.move("Fair", "South", 2022)
  expect org.periods_under("Fair", "South") == [between(2022, 2026)]
  expect org.periods_under("Fair", "Lyon") == [between(2026, 2030)]
}

test "a backdated move runs through a later one that no longer changes the parent" {
  var org = co()
  org.move("Lyon", "South", 2028)
  org.move("Lyon", "South", 2026)
  expect org.next_change("Lyon", 2027) is none
  org.move("Lyon", "Co", 2027)
  expect org.periods_under("Lyon", "South") == [between(2026, 2027)]
  expect org.place("Lyon", 2028) == :under("Co")
}

test "a move for a period replaces the moves in it, and then gives way" {
  var org = co()
  org.move("Lyon", "Co", 2023)
  org.move_during("Lyon", "South", between(2022, 2025))
  expect org.periods_under("Lyon", "South") == [between(2022, 2025)]
  expect org.place("Lyon", 2025) == :under("Co")
}

test "the return from a move for a period stays, even if the node moves before it" {
  var org = co()
  org.move_during("Lyon", "South", between(2030, 2031))
  org.move("Lyon", "Co", 2027)
  expect org.place("Lyon", 2029) == :under("Co")
  expect org.place("Lyon", 2031) == :under("North")
}

test "a move within a loan ends with the loan, and a move for a period makes the loan permanent" {
  var org = co()
  org.move_during("Lyon", "South", between(2025, 2027))
  org.move("Lyon", "East", 2026)
  expect org.links_of("Lyon") == [
    link("Lyon", "North", between(2020, 2025)),
    link("Lyon", "South", between(2025, 2026)),
    link("Lyon", "East", between(2026, 2027)),
    link("Lyon", "North", since(2027)),
  ]

  org.move_during("Lyon", "South", since(2026))
  expect org.links_of("Lyon")
    == [link("Lyon", "North", between(2020, 2025)), link("Lyon", "South", since(2025))]
}

test "a move that would form a loop years later is refused, with those years" {
  var org = co()
  org.move_during("South", "Lyon", between(2040, 2045))
  expect refused(() => org.move("North", "South", 2024))
    == refusal(:cycle("North", "South"), between(2040, 2045))
  expect org.place("North", 2024) == :under("Co")
}

test "two nodes can each be under the other, at different times" {
  var org = co()
  org.move("South", "North", 2030)
  org.move_during("North", "South", between(2020, 2030))
  expect org.chain("North", 2029) == ["North", "South", "Co"]
  expect org.chain("South", 2030) == ["South", "North", "Co"]
}

test "a node can't be its own parent" {
  var org = co()
  expect refused(() => org.move("Lyon", "Lyon", 2024))
    == refusal(:cycle("Lyon", "Lyon"), since(2024))
}

test "a move needs both nodes alive throughout" {
  var org = co()
  org.add("Fair", "South", between(2022, 2024))
  expect refused(() => org.move("Fair", "North", 2021))
    == refusal(:not_alive("Fair"), between(2021, 2022))
  expect refused(() => org.move_during("Fair", "North", since(2023)))
    == refusal(:not_alive("Fair"), since(2024))
  expect refused(() => org.move("Lyon", "Fair", 2023))
    == refusal(:orphan("Lyon", "Fair"), since(2024))
}

test "a move follows one merge after another, and is the same after a save and a load" {
  var org = co()
  org.add("Metz", "Co", since(2020))
  org.merge("South", "East", 2028)
  org.merge("North", "South", 2026)
  if each(false, true) { org = Org.from_links(org.links(), org.merges()) }
  org.move("Metz", "North", 2024)
  expect org.links_of("Metz") == [
    link("Metz", "Co", between(2020, 2024)),
    link("Metz", "North", between(2024, 2026)),
    link("Metz", "South", between(2026, 2028)),
    link("Metz", "East", since(2028)),
  ]
  expect Org.from_links(org.links(), org.merges()).links() == org.links()
}

test "a temporary move follows its parent's merge, and then goes back" {
  var org = co_with_merge()
  org.move_during("East", "North", between(2025, 2027))
  expect org.links_of("East") == [
    link("East", "Co", between(2020, 2025)),
    link("East", "North", between(2025, 2026)),
    link("East", "South", between(2026, 2027)),
    link("East", "Co", since(2027)),
  ]
}

test "a backdated move runs through the links by which an add followed a merge" {
  var org = co_with_merge()
  org.add("Nice", "North", since(2024))
  org.move("Nice", "East", 2025)
  expect org.links_of("Nice")
    == [link("Nice", "North", between(2024, 2025)), link("Nice", "East", since(2025))]
}

test "a move to a merged parent whose successor the node is under records nothing" {
  var org = co_with_merge()
  org.move("Lyon", "North", 2028)
  expect org.links() == co_with_merge().links()
}

test "a move is refused if its parent's successor is the node, or is under it" {
  var org = co_with_merge()
  expect refused(() => org.move("South", "North", 2024))
    == refusal(:cycle("South", "North"), since(2026))

  // The loop is through North until 2026, and then through South.
  org.move_during("North", "East", between(2025, 2026))
  org.move_during("South", "East", between(2026, 2029))
  before = org.links()
  expect refused(() => org.move("East", "North", 2024))
    == refusal(:cycle("East", "North"), between(2025, 2029))
  expect org.links() == before
}

test "a move is refused for a parent with no successor, ahead of an earlier loop" {
  var org = co()
  org.merge("East", "South", 2028)
  org.merge("East", "North", 2026)
  org.remove("South", between(2030, 2032))
  expect refused(() => org.move("North", "East", 2024))
    == refusal(:orphan("North", "East"), between(2030, 2032))
}

test "a transfer outlasts its old parent's merge, whichever was entered first" {
  var org = co(), other = co()
  org.merge("North", "South", 2026)
  if each(false, true) { org = Org.from_links(org.links(), org.merges()) }
  org.move("Lyon", "East", 2025)
  expect org.links_of("Lyon")
    == [link("Lyon", "North", between(2020, 2025)), link("Lyon", "East", since(2025))]
  expect org.links_of("Lille")
    == [link("Lille", "North", between(2020, 2026)), link("Lille", "South", since(2026))]

  other.move("Lyon", "East", 2025)
  other.merge("North", "South", 2026)
  expect org.links() == other.links()
}

test "a move runs through one merge after another, until the node's own next move" {
  var org = co_with_merge()
  org.merge("South", "East", 2028)
  org.add("Nice", "North", since(2024))
  org.move("Nice", "Lille", 2030)
  expect org.next_change("Nice", 2025) == 2026

  org.move("Nice", "Co", 2025)
  expect org.links_of("Nice") == [
    link("Nice", "North", between(2024, 2025)),
    link("Nice", "Co", between(2025, 2030)),
    link("Nice", "Lille", since(2030)),
  ]
}

test "a move ends at a move elsewhere on the date of the merge" {
  var org = co_with_merge()
  org.move("Lille", "East", 2026)
  org.move("Lille", "Co", 2025)
  expect org.links_of("Lille") == [
    link("Lille", "North", between(2020, 2025)),
    link("Lille", "Co", between(2025, 2026)),
    link("Lille", "East", since(2026)),
  ]
}

test "a move runs through a later one only if that's to the successor, on the date of the merge" {
  var org = co()
  org.move("Lyon", "South", 2026)
  var merged = copy org
  org.move("Lyon", "East", 2025)
  expect org.links_of("Lyon")[1..]
    == [link("Lyon", "East", between(2025, 2026)), link("Lyon", "South", since(2026))]

  merged.merge("North", "South", 2026)
  merged.move("Lyon", "East", 2025)
  expect merged.links_of("Lyon")[1..] == [link("Lyon", "East", since(2025))]
}

test "a move is checked beyond the merge, and a temporary move isn't made longer" {
  var org = co_with_merge()
  org.remove("East", since(2028))
  before = org.links()
  expect refused(() => org.move("Lyon", "East", 2025))
    == refusal(:orphan("Lyon", "East"), since(2028))
  expect org.links() == before

  org.move_during("Lyon", "East", between(2025, 2026))
  expect org.links_of("Lyon")[1..]
    == [link("Lyon", "East", between(2025, 2026)), link("Lyon", "South", since(2026))]
}

test "a move is refused for a loop that comes after its old parent's merge" {
  var org = co()
  org.move("East", "Lyon", 2028)
  org.merge("North", "South", 2026)
  before = copy org
  problem = refused(() => org.move("Lyon", "East", 2025)) else panic("the move was made")
  expect "{problem}" == "moving Lyon under East would form a loop from 2028 on"
  expect org.links() == before.links() and org.merges() == before.merges()
}

test "a move outlasts its old parent's merge, and follows its new parent's" {
  var org = co_with_merge()
  org.merge("East", "Co", 2028)
  org.move("Lyon", "East", 2025)
  expect org.links_of("Lyon") == [
    link("Lyon", "North", between(2020, 2025)),
    link("Lyon", "East", between(2025, 2028)),
    link("Lyon", "Co", since(2028)),
  ]
}

test "a move that runs through a merge ends with the node's life" {
  var org = co_with_merge()
  org.remove("Lyon", between(2028, 2030))
  org.move("Lyon", "East", 2025)
  expect org.links_of("Lyon")[1..]
    == [link("Lyon", "East", between(2025, 2028)), link("Lyon", "South", since(2030))]
}

test "a move ends where the node goes back to a parent that lives again" {
  var org = co_with_merge()
  org.add("North", "Co", since(2028))
  org.add("Nice", "North", since(2024))
  org.move("Nice", "East", 2025)
  expect org.links_of("Nice")[1..]
    == [link("Nice", "East", between(2025, 2028)), link("Nice", "North", since(2028))]
}

const team_count = 6

type Team = Int where 0 <= it < team_count
type Year = Int where 0 <= it <= team_count

data Transfer { from: Team, to: Team, year: Year }

// Each team that's drawn as a source merges into a later one, in the year after its own number.
test "everyone ends up where their transfer sent them, in any order of entry" (
  pairs: List<(Team, Team)>,
  transfers: List<Transfer>,
  seed: u8,
) {
  targets = Map.of_pairs(pairs.filter(((source, target)) => source < target))
  var org = Org.new(), rng = random.new(seed)
  for team in 0..team_count { org.add("team {team}", none, since(0)) }
  for member, transfer in transfers { org.add("{member}", "team {transfer.from}", since(0)) }

  var turns = List.filled_by(transfers.size + team_count, turn => turn)
  rng.shuffle(edit turns)
  for turn in turns {
    if transfers.get(turn) is some(transfer) {
      org.move("{turn}", "team {transfer.to}", transfer.year)
    } else {
      source: Team = turn - transfers.size
      target = targets.get(source) else continue
      org.merge("team {source}", "team {target}", source + 1)
    }
  }

  for member, transfer in transfers {
    for year in 0..=team_count {
      var team = if year < transfer.year { transfer.from } else { transfer.to }
      while team < year and targets.get(team) is some(target) { team = target }
      expect org.place("{member}", year) == :under("team {team}")
    }
  }
}
