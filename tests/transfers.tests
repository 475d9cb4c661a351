// Moves out of a parent that's due to merge.

import random
import ./helpers { Org, between, co, link, refusal, refused, since }

test "a transfer outlasts its old parent's merge, whichever was entered first" {
  var org = co(), other = co()
  org.merge("North", "South", 2026)
  if each(false, true) { org = Org.from_links(org.links(), org.merges()) }
  org.move("Lyon", "East", 2025)
  expect org.links_of("Lyon")
    == [link("Lyon", "North", between(2020, 2025)), link("Lyon", "East", since(2025))]
  expect org.links_of("Lille")
    == [link("Lille", "North", between(2020, 2026)), link("Lille", "South", since(2026))]

  other.move("Lyon", "East", 2025)
  other.merge("North", "South", 2026)
  expect org.links() == other.links()
}

test "a move runs through one merge after another, until the node's own next move" {
  var org = co()
  org.merge("North", "South", 2026)
  org.merge("South", "East", 2028)
  org.add("Nice", "North", since(2024))
  org.move("Nice", "Lille", 2030)
  expect org.next_change("Nice", 2025) == 2026

  org.move("Nice", "Co", 2025)
  expect org.links_of("Nice") == [
    link("Nice", "North", between(2024, 2025)),
    link("Nice", "Co", between(2025, 2030)),
    link("Nice", "Lille", since(2030)),
  ]
}

test "a move ends at a move elsewhere on the date of the merge" {
  var org = co()
  org.merge("North", "South", 2026)
  org.move("Lille", "East", 2026)
  org.move("Lille", "Co", 2025)
  expect org.links_of("Lille") == [
    link("Lille", "North", between(2020, 2025)),
    link("Lille", "Co", between(2025, 2026)),
    link("Lille", "East", since(2026)),
  ]
}

test "a move runs through a later one only if that's to the successor, on the date of the merge" {
  var org = co()
  org.move("Lyon", "South", 2026)
  var merged = copy org
  org.move("Lyon", "East", 2025)
  expect org.links_of("Lyon")[1..]
    == [link("Lyon", "East", between(2025, 2026)), link("Lyon", "South", since(2026))]

  merged.merge("North", "South", 2026)
  merged.move("Lyon", "East", 2025)
  expect merged.links_of("Lyon")[1..] == [link("Lyon", "East", since(2025))]
}

test "a move is checked beyond the merge, and a temporary move isn't made longer" {
  var org = co()
  org.merge("North", "South", 2026)
  org.remove("East", since(2028))
  before = org.links()
  expect refused(() => org.move("Lyon", "East", 2025))
    == refusal(:orphan("Lyon", "East"), since(2028))
  expect org.links() == before

  org.move_during("Lyon", "East", between(2025, 2026))
  expect org.links_of("Lyon")[1..]
    == [link("Lyon", "East", between(2025, 2026)), link("Lyon", "South", since(2026))]
}

test "a move that runs through a merge ends with the node's life" {
  var org = co()
  org.merge("North", "South", 2026)
  org.remove("Lyon", between(2028, 2030))
  org.move("Lyon", "East", 2025)
  expect org.links_of("Lyon")[1..]
    == [link("Lyon", "East", between(2025, 2028)), link("Lyon", "South", since(2030))]
}

test "a move ends where the node goes back to a parent that lives again" {
  var org = co()
  org.merge("North", "South", 2026)
  org.add("North", "Co", since(2028))
  org.add("Nice", "North", since(2024))
  org.move("Nice", "East", 2025)
  expect org.links_of("Nice")[1..]
    == [link("Nice", "East", between(2025, 2028)), link("Nice", "North", since(2028))]
}

const team_count = 6

type Team = Int where 0 <= it < team_count
type Year = Int where 0 <= it <= team_count

data Transfer { from: Team, to: Team, year: Year }

// Each team that's drawn as a source merges into a later one, in the year after its own number.
test "everyone ends up where their transfer sent them, in any order of entry" (
  pairs: List<(Team, Team)>,
  transfers: List<Transfer>,
  seed: u8,
) {
  targets = Map.of_pairs(pairs.filter(((source, target)) => source < target))
  var org = Org.new(), rng = random.new(seed)
  for team in 0..team_count { org.add("team {team}", none, since(0)) }
  for member, transfer in transfers { org.add("{member}", "team {transfer.from}", since(0)) }

  var turns = List.filled_by(transfers.size + team_count, turn => turn)
  rng.shuffle(edit turns)
  for turn in turns {
    if transfers.get(turn) is some(transfer) {
      org.move("{turn}", "team {transfer.to}", transfer.year)
    } else {
      source: Team = turn - transfers.size
      target = targets.get(source) else continue
      org.merge("team {source}", "team {target}", source + 1)
    }
  }

  for member, transfer in transfers {
    for year in 0..=team_count {
      var team = if year < transfer.year { transfer.from } else { transfer.to }
      while team < year and targets.get(team) is some(target) { team = target }
      expect org.place("{member}", year) == :under("team {team}")
    }
  }
}
