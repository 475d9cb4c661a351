// Checks that memory goes by the links that a hierarchy has, and not by those that it once had.

import hierarchy { Hierarchy, Period }
import unix { Process }

type Org = Hierarchy<Text, Int>

const team_count = 2000
const team_size = 8
const memory_limit = 100_000_000

fn team(number: Int) -> Text { "team {number}" }

// In each, everyone passes through a row of teams on one date, and only the last link is kept.
type Shape = merged | moved

fn pass_along(shape: Shape) {
  var org = Org.new(), members = List<Text>()
  for number in 0..team_count {
    org.add(team(number), none, Period.since(0))
    for seat in 0..team_size {
      member = "member {number}.{seat}"
      org.add(member, team(number), Period.since(0))
      members.push(member)
    }
  }

  for number in 1..team_count {
    match shape {
      :merged => org.merge(team(number - 1), team(number), 1)
      :moved => {
        for member in members[..team_count] { org.move(member, team(number), 1) }
      }
    }
  }

  arrived = org.children(team(team_count - 1), 1).size
  expected = if shape == :merged { members.size } else { team_count + team_size }
  if arrived != expected { panic("a member was lost") }
}

fn main() -> u8 {
  for shape in Shape.all {
    pass_along(shape)
    :ok(_, _, peak) = Process.resource_usage() else panic("the memory can't be measured")
    if peak >= memory_limit {
      Console.print("{shape}: {peak} bytes")
      return 1
    }
  }

  0
}
